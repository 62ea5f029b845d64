# Splits the bills for lunch and for dinner.
#
# Input: lunch's bill in cents and its number of guests, and then the same for dinner.
# Output: for each meal, a guest's share and the cents that are left over.

routine main
  input r0
  input r1
  call2 r0, r0, r1, lunch
  input r0
  input r1
  call2 r0, r0, r1, dinner

routine lunch
  div r2, r0, r1
  output r2
  rem r2, r0, r1
  output r2

# This is a twin of lunch, so a build has only one of them.
routine dinner
  div r2, r0, r1
  output r2
  rem r2, r0, r1
  output r2
