#!/bin/sh
# Builds a chain of recipes that each have 15 registers, with from 1 to 15 registers free.
set -eu

# A recipe for $1 that passes its value through 12 more names, by steps of $2, and then does $3.
recipe() {
  echo "recipe $1 d, t0"
  for i in $(seq 12); do echo "$2 t$i, t$((i - 1))"; done
  printf '%b\n' "$3"
}

{
  printf 'generation bare\ninput output li add sub jlt call1\n'
  printf 'recipe neg d, a\nli d, 0\nsub d, d, a\n'
  recipe bnot neg 'li z, -1\nsub d, z, t12'
  recipe abs bnot 'li z, 0\nadd d, t12, z\njlt z, d, done\nsub d, z, d\ndone:'
} > t.table

{
  echo 'routine main'
  seq -f 'call1 r0, r0, free%g' 15
  for free in $(seq 15); do
    echo "routine free$free"
    seq -f 'input r%g' 0 $((15 - free))
    echo 'abs r0, r0'
    seq -f 'output r%g' 0 $((15 - free))
  done
} > p.asm

"$PROGRAM" build p.asm t.table -o out
"$PROGRAM" run p.asm $(seq -120 -1) > expected
test "$(wc -l < expected)" -eq 120
"$PROGRAM" run out/bare.tbc $(seq -120 -1) | diff expected -
