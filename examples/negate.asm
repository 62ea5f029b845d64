routine main
  handle start, end, failed  # An error from start up to end goes to failed.
start:
  input r1
  neg r1, r1
  output r1
end:
  halt
failed:
  caught r0
  output r0
