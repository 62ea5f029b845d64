// Programs and tables that the tests of several commands use.
import server/scenarios { run_command, write_file }
import ../main { printed }

pub const bill: [u8] = embed "../../examples/bill.asm"

pub const handled_rem = "handle start, end, failed; li r0, 42; input r1; input r2"
  + "; start:; rem r0, r1, r2; end:; output r0; halt; failed:; output r0"

pub const spare_program = """
  routine main
    input r1
    input r2
    call2 r1, r1, r2, spare
    output r1

  routine spare
    rem r2, r0, r1
    rem r2, r2, r0
    rem r0, r1, r2
    ret r0
  """

const spare_table = """
  generation old
    input output sub mul div call3 ret

  recipe clear d
    sub d, d, d

  recipe call2 d, a, b, f
    clear zero
    call3 d, a, b, zero, f

  recipe rem d, a, b
    div t, a, b
    mul t, t, b
    sub d, a, t

  generation new
    old call2 rem
  """

pub fn build_spare() {
  write_file("p.asm", spare_program)
  write_file("t.table", spare_table)
  expect run_command("build p.asm t.table -o out") == printed([
    "old: 49 bytes, 4 instructions replaced, helpers for rem",
    "new: 30 bytes, 0 instructions replaced, no helpers",
  ])
}

pub const void_program = """
  routine main
    input r1
    call1 r2, r1, void_food
    output r2
    call1 r2, r1, void_drink
    output r2
    call1 r2, r1, double
    output r2

  routine void_food
    neg r0, r0
    ret r0

  routine void_drink
    neg r0, r0  # The same as for food, so far.
    ret r0

  routine double
    li r1, 0
    max r0, r0, r1
    add r0, r0, r0
    ret r0
  """

pub const twins_table = """
  generation old
    input output li add sub lt jz jmp call1 call2 ret

  generation new
    old neg max

  recipe neg d, a
    li zero, 0
    sub d, zero, a

  recipe max d, a, b
    lt less, a, b
    li zero, 0
    jz less, first
    add d, b, zero
    jmp done
  first:
    add d, a, zero
  done:
  """

pub fn build_voids() {
  write_file("p.asm", void_program)
  write_file("t.table", twins_table)
  expect run_command("build p.asm t.table -o out") == printed([
    "old: 61 bytes, 2 instructions replaced, no helpers, 1 twin dropped",
    "new: 43 bytes, 0 instructions replaced, no helpers, 1 twin dropped",
  ])
}
