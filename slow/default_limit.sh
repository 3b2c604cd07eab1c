#!/bin/sh
# Runaway outputs fail under the default limit too. This takes over 2 GB. Run it in an empty folder,
# with the built program's path in PROGRAM.
set -eu

mkdir -p answers class/ann
printf 'apple 1.5\npear 2.5\n' > answers/x.out
printf 'ignore line order\nabsolute error 0.01\n' > answers/x.policy
yes 'apple 1.5' | head -c 400000000 > class/ann/x.out

verdict='FAIL  too large to compare, and has extra tokens'
"$PROGRAM" class answers class | grep -x "  ann  $verdict"
"$PROGRAM" check answers x class/ann/x.out | grep -x "$verdict"
cat class/ann/x.out | "$PROGRAM" check answers x | grep -x "$verdict"
yes 'apple 1.5' | "$PROGRAM" check answers x | grep -x "$verdict"

echo 'split punctuation' > answers/x.policy
yes '*' | tr -d '\n' | "$PROGRAM" check answers x | grep -x "$verdict"
