#!/bin/sh
# Builds a million routines, of which half are twins, and the same program without them.
set -eu

table=$(dirname "$0")/../examples/terminals.table

# With $1 as b, each routine has a twin just after it, and main calls that. With a, it has none.
generate() {
  awk -v called="$1" 'BEGIN {
    print "routine main\ninput r1"
    for (i = 0; i < 500000; i++) print "call1 r0, r1, " called i
    for (i = 0; i < 500000; i++) {
      body = "addi r0, r0, " i "\nrem r0, r0, r0"
      print "routine a" i "\n" body
      if (called == "b") print "routine b" i "\n" body
    }
  }'
}

generate b > twins.asm
generate a > by-hand.asm
"$PROGRAM" build by-hand.asm "$table" -o by-hand | sed 's/$/, 500,000 twins dropped/' > expected
test "$(wc -l < expected)" -eq 4
"$PROGRAM" build twins.asm "$table" -o out | diff expected -
diff -r by-hand out

"$PROGRAM" explain twins.asm "$table" gen1 > explained
test "$(grep -c '^routine [0-9]*, a\([0-9]*\): [0-9]* bytes, also for b\1$' explained)" -eq 500000

# The last twin divides by 0.
"$PROGRAM" run twins.asm -499999 2>&1 | sed -n 's/^  at //p' > expected
grep -q 'in b499999$' expected
places=$("$PROGRAM" run out/gen1.tbc -499999 --steps 1000000000 2>&1 | awk '$1 == "at" { print $2 }')
"$PROGRAM" where twins.asm "$table" out/gen1.tbc $places | grep -v '^helper' | diff expected -

# Without its caller, a place could be in either twin.
"$PROGRAM" where twins.asm "$table" out/gen1.tbc $(seq -f '%g:0' 490001 500000) > either
test "$(grep -c '^twins.asm:[0-9]* in a\([0-9]*\), or twins.asm:[0-9]* in b\1$' either)" -eq 10000
