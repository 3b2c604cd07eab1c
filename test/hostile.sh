#!/bin/sh
# Grades a class whose students have left links, pipes, control codes and a huge file.
set -eu

mkdir answers class elsewhere
echo 42 > answers/sum.out
echo 42 > elsewhere/sum.out
cd class
mkdir escape folder hard honest huge pipe soft
printf '\033[2J\n' > escape/sum.out
mkdir folder/sum.out
ln ../answers/sum.out hard/sum.out
echo 42 > honest/sum.out
truncate -s 1G huge/sum.out
ln -s ../elsewhere moved
mkfifo pipe/sum.out
ln -s ../honest/sum.out soft/sum.out
cd ..

code=0
"$PROGRAM" class answers class --memory-mb 16 > report || code=$?
[ "$code" = 1 ]

cat > expected << 'END'
sum: 1 of 8 passed
  escape  FAIL      line 1, token 1: expected "42", but found "\u001b[2J"
  folder  UNGRADED  class/folder/sum.out: it's a folder
  hard    UNGRADED  it's a hard link
  honest  pass
  huge    UNGRADED  it needs more than --memory-mb allows
  moved   UNGRADED  class/moved: it's a symbolic link, which isn't followed
  pipe    UNGRADED  class/pipe/sum.out: it's a pipe, a socket or a device that can't be used here
  soft    UNGRADED  class/soft/sum.out: it's a symbolic link, which isn't followed
END
head -n 9 report | diff expected -
