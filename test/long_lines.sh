#!/bin/sh
# An exact match passes however long its lines are, even with the least memory that can be allowed.
set -eu

mkdir -p answers class/ann
head -c 20000000 /dev/zero | tr '\0' 7 > answers/digits.out
for size in 30000 130000 270000 530000 1050000 2100000 4200000 9000000; do
  for rule in 'ignore case' 'ignore spacing' 'ignore line order' 'absolute error 1'; do
    head -c "$size" /dev/zero | tr '\0' 7 > line
    cp line "answers/$size alone, $rule.out"
    { seq 30000; cat line; echo; cat line; seq 30000; } > "answers/$size among others, $rule.out"
    for layout in alone 'among others'; do echo "$rule" > "answers/$size $layout, $rule.policy"; done
  done

  for byte in 7 '*' .; do
    for rule in 'ignore case' 'ignore line order'; do
      name="answers/$size of $byte split, $rule"
      tr 7 "$byte" < "answers/$size among others, $rule.out" > "$name.out"
      printf 'split punctuation\n%s\n' "$rule" > "$name.policy"
    done
  done
done

cp answers/*.out class/ann
"$PROGRAM" class answers class --memory-mb 1
for output in class/ann/*.out; do
  name=$(basename "$output" .out)
  "$PROGRAM" check --memory-mb 1 answers "$name" "$output"
  cat "$output" | "$PROGRAM" check --memory-mb 1 answers "$name"
done
