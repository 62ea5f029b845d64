# Four generations of order terminal, oldest first, and the recipes that bridge them.

generation gen1
  halt ret call3 throw caught push pop input output load store
  li add sub band shr lt jmp jz

generation gen2
  gen1
  call2 mov addi bor bxor shl jnz

generation gen3
  gen2
  nop call1 clear neg bnot mul div eq jlt jge jeq

generation gen4
  gen3
  check addc abs muli madd rem percent min max clamp select jeqi

# Moves and calls

recipe nop

recipe clear d
  sub d, d, d

recipe mov d, a
  band d, a, a

recipe call1 d, a, f
  clear zero
  call2 d, a, zero, f

recipe call2 d, a, b, f
  clear zero
  call3 d, a, b, zero, f

# Bits

recipe bnot d, a
  li ones, -1
  sub d, ones, a

recipe bor d, a, b
  band both, a, b
  sub rest, a, both
  add d, rest, b

recipe bxor d, a, b
  band both, a, b
  bor either, a, b
  sub d, either, both

recipe shl d, a, b
  li count, 31
  band count, count, b
  mov d, a
again:
  jz count, done
  add d, d, d
  addi count, count, -1
  jmp again
done:

# Arithmetic

recipe addi d, a, k
  li t, k
  add d, a, t

recipe addc d, a, b
  add sum, a, b
  bxor x, sum, a
  bxor y, sum, b
  band x, x, y  # The sign is set if the sum's differs from both of theirs.
  clear y
  jge x, y, fits
  li x, 2
  throw x
fits:
  mov d, sum

# These two each lead to the other's instruction. That's harmless, since every terminal has sub.
recipe neg d, a
  clear zero
  sub d, zero, a

recipe sub d, a, b
  neg t, b
  add d, a, t

recipe neg d, a
  bnot t, a
  addi d, t, 1

recipe abs d, a
  neg t, a
  max d, a, t

recipe abs d, a
  clear zero
  mov d, a
  jge d, zero, done
  sub d, zero, d
done:

recipe mul d, a, b
  mov x, a
  mov bits, b
  clear d
  li one, 1
again:
  band t, bits, one
  jz t, even
  add d, d, x
even:
  add x, x, x
  shr bits, bits, one
  jnz bits, again

recipe muli d, a, k
  li t, k
  mul d, a, t

recipe madd d, a, b, c
  mul t, a, b
  add d, t, c

# Long division. The bits of n move out into rest, and those of the quotient move in.
recipe div d, a, b
  li one, 1
  jnz b, divide
  throw one
divide:
  bxor sign, a, b
  abs n, a
  abs m, b
  clear zero
  clear rest
  li count, 32
again:
  lt t, n, zero
  add rest, rest, rest
  add rest, rest, t
  add n, n, n
  sub t, rest, m
  jlt t, zero, smaller
  mov rest, t
  add n, n, one
smaller:
  sub count, count, one
  jnz count, again
  mov d, n
  jge sign, zero, done
  sub d, zero, d
done:

recipe rem d, a, b
  div t, a, b
  mul t, t, b
  sub d, a, t

recipe percent d, a, b
  li t, 50
  madd t, a, b, t
  li hundred, 100
  div d, t, hundred

# Comparisons

recipe eq d, a, b
  sub t, a, b
  li d, 1
  jz t, done
  clear d
done:

recipe check a, b
  clear zero
  jlt a, zero, outside
  jlt a, b, inside
outside:
  li code, 3
  throw code
inside:

# Where d is also b, the second of each pair needs no extra move.
recipe min d, a, b
  mov d, a
  jge b, d, done
  mov d, b
done:

recipe min d, a, b
  mov d, b
  jge a, d, done
  mov d, a
done:

recipe max d, a, b
  mov d, a
  jge d, b, done
  mov d, b
done:

recipe max d, a, b
  mov d, b
  jge d, a, done
  mov d, a
done:

recipe clamp d, a, low, high
  max t, a, low
  min d, t, high

recipe select d, test, a, b
  mov d, b
  jz test, done
  mov d, a
done:

# Jumps

recipe jnz a, to
  jz a, done
  jmp to
done:

recipe jlt a, b, to
  lt t, a, b
  jnz t, to

recipe jge a, b, to
  lt t, a, b
  jz t, to

recipe jeq a, b, to
  sub t, a, b
  jz t, to

recipe jeqi a, k, to
  li t, k
  jeq a, t, to
