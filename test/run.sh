#!/bin/sh
# Builds the example with the built program, $PROGRAM, and runs each generation's build.
set -eu

examples=$(dirname "$0")/../examples
"$PROGRAM" build "$examples/bill.asm" "$examples/terminals.table" -o out
test "$(ls -A out | paste -s -d ' ' -)" = 'gen1.tbc gen2.tbc gen3.tbc gen4.tbc'
printf '%s\n' 3450 345 248 3353 838 1 > expected
for generation in gen1 gen2 gen3 gen4; do
  "$PROGRAM" run "out/$generation.tbc" 4 1250 3 475 2 | diff expected -
done

# The newest build is the program as bytecode, and gives the same builds as its assembly.
"$PROGRAM" build out/gen4.tbc "$examples/terminals.table" -o again
diff -r out again

grep -v '^recipe nop' "$examples/terminals.table" > no-nop.table
printf 'routine main\n  nop\n' > nop.asm
code=0
"$PROGRAM" build nop.asm no-nop.table -o refused 2> errors || code=$?
test "$code" = 1
test ! -e refused
grep -q "gen2: can't build nop" errors
