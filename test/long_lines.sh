#!/bin/sh
# An exact match passes however long its lines are, even with the least memory that can be allowed.
set -eu

mkdir -p answers class/ann
head -c 20000000 /dev/zero | tr '\0' 7 > answers/digits.out
cp answers/*.out class/ann
"$PROGRAM" class answers class --memory-mb 1
