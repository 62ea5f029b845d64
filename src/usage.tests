import ./bytecode { Ops }
import ./samples { outputs }

// What a program's first missing instruction uses, if there are these helpers.
fn used_by(source: Str, lines: Str, helpers: [Op] = []) -> Text {
  setup = samples.setup_of(lines)
  program = samples.program_of(source)
  planner = setup.planner(program)
  var wanted = Ops {}
  for op in helpers { wanted.add(op) }
  node = planner.surveys[0].missing[0].site_ref.node
  planned = planner.plan(wanted)
  text(planned.graph, planned.choices, [node], setup.known)
}

test "each recipe is named once, before those for its steps" {
  lines = "generation g; add; recipe bor d a b; add d a b; recipe band d a b; bor d a b"
    + "; recipe shl d a b; add d b a; recipe mul d a b; band d a b; shl d d d; bor d d d"
  expect used_by("mul r0 r1 r2", lines) == ", mul@9, band@5, bor@3, shl@7"
}

test "the recipe that's named is the one for that place" {
  lines = "generation g; mov jge"
    + "; recipe min d a b; mov d a; jge b d done; mov d b; done:"
    + "; recipe min d a b; mov d b; jge a d done; mov d a; done:"
  expect used_by("min r0 r0 r1", lines) == ", min@3"
  expect used_by("min r0 r1 r0", lines) == ", min@8"
}

test "an idle move uses no recipe" {
  lines = "generation g; add band; recipe mov d a; band d a a; recipe neg d a; mov d a; add d d d"
  expect used_by("mov r1 r1", lines) == ""
  expect used_by("neg r1 r1", lines) == ", neg@5"
  expect used_by("neg r1 r2", lines) == ", neg@5, mov@3"
}

test "the moves and jumps that the tool adds have their recipes named" {
  lines = "generation g; push pop output band div li jz; recipe mov d a; band d a a"
    + "; recipe jmp to; li z 0; jz z to; recipe rem d a b; div d a b; div d d a"
    + "; recipe check a b; div t a b; div u b a; div t t u; div t t a"
  expect used_by("rem r0 r0 r1; {outputs(first: 1)}", lines) == ", rem@8, mov@3, borrows"
  expect used_by("handle a b b; a: check r0 r1; b: {outputs(first: 1)}", lines)
    == ", check@11, jmp@5, borrows"
}

test "a helper is named, and what it uses isn't" {
  lines = "generation g; add ret call2; recipe bor d a b; add d a b; add d d d"
    + "; recipe band d a b; add d a b; recipe mul d a b; bor d a b; band d d d; bor d d d"
  expect used_by("mul r0 r1 r2", lines, [:bor]) == ", mul@8, helper bor, band@6"
  expect used_by("mul r0 r1 r2", lines, [:bor, :mul]) == ", helper mul"
}

test "recipes that come to nothing are named, though they have trillions of steps" {
  ops: [Op] = [:mul, :band, :bor, :shl, :shr, :lt, :eq, :min, :max, :add]
  var lines = "generation g; halt"
  for i in 1..ops.size {
    lines.add("; recipe {ops[i - 1]} d a b; {ops[i]} d a b{"; {ops[i]} d d d".repeat(29)}")
  }

  expect used_by("mul r0 r0 r0", "{lines}; recipe add d a b; mov d a")
    == List.filled_by(ops.size, i => ", {ops[i]}@{3 + 31 * i}").join("")
}
