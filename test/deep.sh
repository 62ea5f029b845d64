#!/bin/sh
# Fails with about as many calls in progress as a run's 10 million steps allow.
set -eu

cat > deep.asm <<'PROGRAM'
routine main
  input r0
  call1 r0, r0, down
routine down
  div r1, r0, r0
  addi r0, r0, -1
  call1 r0, r0, down
PROGRAM
code=0
"$PROGRAM" run deep.asm 3333000 2> errors || code=$?
test "$code" = 1

cat > expected <<'LINES'
1 backport: the program didn't handle error 1
1   at deep.asm:5 in down
3333000   at deep.asm:7 in down
1   at deep.asm:3 in main
LINES
uniq -c errors | sed 's/^ *//' | diff expected -
