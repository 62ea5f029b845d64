# Prints the bill for a table, in cents.
#
# Input: the number of guests, and then a price and a quantity for each item.
# Output: the subtotal, the discount, the tax, the total, each guest's share, and the cents that
# are left over. If the order is impossible, it prints minus the error's code.

routine main
  handle reading, read, order_ended
  handle start, end, refused
start:
  input r8                 # guests
  clear r1                 # subtotal
reading:
  input r2                 # price
read:
  input r3                 # quantity
  call2 r2, r2, r3, line_total
  addc r1, r1, r2
  jmp reading

order_ended:
  output r1
  li r4, 10                # 10% off, up to $15
  percent r4, r1, r4
  li r5, 1500
  min r4, r4, r5
  output r4
  sub r1, r1, r4
  li r4, 8                 # 8% tax
  percent r4, r1, r4
  output r4
  addc r1, r1, r4
  output r1
  div r4, r1, r8
  output r4
  rem r4, r1, r8
  output r4
end:
  halt

refused:
  caught r0
  neg r0, r0
  output r0

# The price of r1 items at r0 each. Every third one is free.
routine line_total
  li r2, 100
  check r1, r2
  li r2, 100000
  check r0, r2
  li r2, 3
  div r2, r1, r2
  sub r1, r1, r2
  mul r0, r0, r1
  ret r0
