generation old
  halt input output caught li add sub
generation new
  old neg  # This has all that old has, and neg.

recipe neg d, a
  li zero, 0
  sub d, zero, a
