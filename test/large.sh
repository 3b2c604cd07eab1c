#!/bin/sh
# Grades outputs of a million lines under each kind of policy.
set -eu

# Prints the rows in the format $1, going through them in strides of $2. Row $3 is wrong, if given.
rows() {
  awk -v format="$1" -v stride="$2" -v wrong="${3:-0}" 'BEGIN {
    for (i = 0; i < 1000000; i++) {
      row = i * stride % 1000000 + 1
      printf format, row, sqrt(row) + (row == wrong)
    }
  }'
}

# Checks the verdict on the file $1 under the policy $2.
expect_verdict() {
  printf '%b' "$2" > answers/roots.policy
  verdict=$("$PROGRAM" check answers roots "$1") || [ $? = 1 ]
  [ "$verdict" = "$3" ] || { echo "$1: expected '$3', but got '$verdict'"; exit 1; }
}

mkdir -p answers class/ann class/bob class/cy class/dee
rows 'root %d %.6f\n' 1 > answers/roots.out
rows 'root %d %.6f\n' 7919 > shuffled
rows 'ROOT  %d\t%.9f\r\n' 1 > sloppy
rows 'ROOT  %d\t%.9f\r\n' 1 810000 > wrong
rows 'ROOT  %d\t%.9f\r\n' 7919 > sloppy_shuffled
rows 'root %d %.9f\n' 999999 810000 > wrong_reversed

loose='ignore spacing\nignore case\nabsolute error 1e-6\n'
any_order='ignore line order\n'
expect_verdict answers/roots.out '' pass
expect_verdict shuffled "$any_order" pass
expect_verdict sloppy_shuffled "$loose$any_order" pass
expect_verdict wrong_reversed "$loose$any_order" 'FAIL  line 810000: "root 810000 900.000000" is '\
'missing, and "root 810000 901.000000000" is left over [output line 190002]'
expect_verdict wrong "$loose" \
  'FAIL  line 810000, token 3: expected "900.000000", but found "901.000000000" (not close enough)'

cp answers/roots.out class/ann/roots.out
mv sloppy class/bob/roots.out
mv wrong class/cy/roots.out
sed '810000s/ 900.*//' answers/roots.out > class/dee/roots.out
"$PROGRAM" class answers class > report || [ $? = 1 ]
grep -qx 'roots: 2 of 4 passed' report
grep -qx '    line 810000, token 3  2 students  cy, dee' report

# Shuffled outputs are streamed too. With two exercises, one is prepared while the other is graded.
printf '%b' "$loose$any_order" > answers/shuffled.policy
cp answers/roots.out answers/shuffled.out
cp answers/roots.out class/ann/shuffled.out
mv sloppy_shuffled class/bob/shuffled.out
mv wrong_reversed class/cy/shuffled.out
sed '/^root 810000 /d' shuffled > class/dee/shuffled.out
"$PROGRAM" class answers class --memory-mb 4 > report || [ $? = 1 ]
grep -qx 'roots: 2 of 4 passed' report
grep -qx 'shuffled: 2 of 4 passed' report
grep -qx '    line 810000  2 students  cy, dee' report

# Here each line is close enough to thousands of others.
sed 's/.* //' answers/roots.out > crowded
mv crowded answers/roots.out
awk '{ printf "%.6f\n", $3 + 0.9 }' shuffled > too_high
expect_verdict too_high "absolute error 1\n$any_order" pass

# A class of 30, whose punctuation is split. No output fits in the limit, so they have to be streamed.
nodes() {
  awk -v format="$1" -v stride="$2" 'BEGIN {
    for (i = 0; i < 200000; i++) {
      row = i * stride % 200000
      printf format, row, sqrt(row), -row / 4
    }
  }'
}

mkdir -p split/answers
nodes 'Node(%d): x=%.6f, y=%.6f\n' 1 | tee split/answers/ordered.out > split/answers/shuffled.out
printf '%b' "split punctuation\n$loose" > split/answers/ordered.policy
printf '%b' "split punctuation\n$loose$any_order" > split/answers/shuffled.policy
nodes 'node (%d) : x = %.9f,y = %.2f\n' 1 > split/ordered.out
nodes 'node (%d) : x = %.9f,y = %.2f\n' 7919 > split/shuffled.out
for student in $(seq 30); do
  mkdir -p "split/class/$student"
  ln split/*.out "split/class/$student"
done

timeout 60 "$PROGRAM" class split/answers split/class --memory-mb 4 > report
