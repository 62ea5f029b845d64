#!/bin/sh
# Builds a program whose oldest build almost fills a terminal, and one that overflows it.
# It explains the first, and traces places in it.
set -eu

table=$(dirname "$0")/../examples/terminals.table

# One routine of $1 blocks that use all the registers, inside a loop and a handler's range.
generate() {
  awk -v blocks="$1" 'BEGIN {
    print "routine main\nhandle again, end, failed"
    for (r = 0; r < 16; r++) print "li r" r ", " 1000 * r + 7
    print "again: input r0"
    for (i = 0; i < blocks; i++) {
      a = "r" i % 16; b = "r" (i * 7 + 3) % 16; c = "r" (i * i) % 13
      print "addi", a, a, i
      print (i % 8 ? "max" : "percent"), c, a, b
      print "jlt", a, b, "skip" i
      print "bxor", b, b, c
      print "neg", c, c
      print "skip" i ":"
    }
    print "jmp again\nend:\nfailed:"
    for (r = 0; r < 16; r++) print "output r" r
  }'
}

generate 590000 > large.asm
"$PROGRAM" build large.asm "$table" -o out
test "$(wc -c < out/gen1.tbc)" -gt 16000000
"$PROGRAM" run large.asm 5 -9 > expected
test "$(wc -l < expected)" -eq 16
for generation in gen1 gen2 gen3 gen4; do
  "$PROGRAM" run "out/$generation.tbc" 5 -9 --steps 1000000000 > actual
  diff expected actual
done

"$PROGRAM" explain large.asm "$table" gen1 > explained
test "$(grep -c '^  0:' explained)" -eq 2950000
sizes=$(grep '^routine' explained | tr -d , | sed 's/.*: \([0-9]*\) bytes.*/\1/' | paste -s -d + -)
test $((5 + $sizes)) -eq "$(wc -c < out/gen1.tbc)"
grep -q '^routine 1, helper bxor: 19 bytes, 590,001 calls, needed, ' explained

# Where each of the last 10,000 expansions starts leads back to its line.
grep '^  0:' explained | tail -n 10000 > last
awk '{ print $2, "in main" }' last > expected
"$PROGRAM" where large.asm "$table" out/gen1.tbc $(awk '{ print $1 }' last) | diff expected -

generate 610000 > too-large.asm
code=0
"$PROGRAM" build too-large.asm "$table" -o refused --only gen1 2> errors || code=$?
test "$code" = 1
grep -q 'gen1: the build would be larger than 16 MiB' errors
code=0
"$PROGRAM" explain too-large.asm "$table" gen1 2> explain-errors || code=$?
test "$code" = 1
diff errors explain-errors
