# Both recipes are right, but each needs the other's instruction.
generation old
  halt input output caught li add

recipe neg d, a
  li zero, 0
  sub d, zero, a

recipe sub d, a, b
  neg t, b
  add d, a, t
