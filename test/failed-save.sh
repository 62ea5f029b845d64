#!/bin/sh
# Puts something in the last build's place, after more than 64 MiB of builds.
set -eu

{
  printf 'generation g1\nadd\n'
  seq -f 'generation g%g
g1' 2 6
  printf 'trusted recipe mul d, a, b\n'
  yes 'add d, a, b' | head -n 1000
} > t.table
{
  echo 'routine main'
  yes 'mul r0, r1, r2' | head -n 5000
} > p.asm

mkdir out
for i in 1 2 3 4 5; do echo old > "out/g$i.tbc"; done
for make in mkdir mkfifo 'ln -s g1.tbc'; do
  $make out/g6.tbc
  code=0
  "$PROGRAM" build p.asm t.table -o out 2> errors || code=$?
  test "$code" = 2
  test "$(cat out/g[1-5].tbc | wc -c)" -eq 20
  test "$(ls -A out | wc -l)" -eq 6
  grep -q '^backport: out/g6.tbc: [^;]*$' errors
  rm -r out/g6.tbc
done

"$PROGRAM" build p.asm t.table -o out
test "$(cat out/g[1-5].tbc | wc -c)" -gt $((64 << 20))
