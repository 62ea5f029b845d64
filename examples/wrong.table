generation old
  halt input output caught li sub

# This subtracts the wrong way round.
recipe neg d, a
  li zero, 0
  sub d, a, zero
