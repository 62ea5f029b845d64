#!/bin/sh
# Tries the recipe that has the most trials, with each of them as long as it may be.
set -eu

printf 'routine main\n  halt\n' > halt.asm
cat > slow.table <<'TABLE'
generation old
  halt

recipe call3 d, a, b, c, f
  li count, 4999
again:
  addi count, count, -1
  jnz count, again
  call3 d, a, b, c, f
TABLE
"$PROGRAM" build halt.asm slow.table -o out

# Recipes are tried on several cores, and the wrong ones still come in the table's order.
awk 'BEGIN {
  print "generation old\nhalt"
  for (i = 0; i < 20000; i++) print "recipe jnz a, to\nrecipe nop"
}' > wrong.table
code=0
"$PROGRAM" build halt.asm wrong.table -o refused 2> errors || code=$?
test "$code" = 2
test ! -e refused
seq 3 2 40001 > expected
cut -d : -f 3 errors | diff expected -
