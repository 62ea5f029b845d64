import random
import ./machine
import ./samples {
  Setup, edge_values, example_catalog, expect_same_runs, outputs, program_of, setup_of, short_mul,
}

// Returns the build as a terminal would load it, having checked that it can.
fn built(program: Program, setup: Setup) -> Program {
  loaded = image.decode(setup.make(program).bytes)
  for routine in loaded.routines {
    expect routine.code.all(instruction => setup.supported.has(instruction.op))
  }

  loaded
}

fn built_for_table(source: Str, lines: Str) -> Program {
  built(program_of(source), setup_of(lines))
}

test "jumps and handlers follow the code that they belong to" {
  source = "handle a b b; top: nop; a: neg r0 r1; input r2; b: jz r0 top"
  recipes = "generation g; li sub input jz; recipe nop; recipe neg d a; li t 0; sub d t a"
  expect built_for_table(source, recipes)
    == program_of("handle a b b; a: li r2 0; sub r0 r2 r1; input r2; b: jz r0 a")
}

test "an input that isn't needed again is worked on where it is, with no move" {
  lines = "generation g; add mov output; recipe neg d a; mov t a; add t t t; add d t t"
  expect built_for_table("neg r0 r1", lines) == program_of("add r1 r1 r1; add r0 r1 r1")
  expect built_for_table("neg r0 r1; output r1", lines)
    == program_of("mov r2 r1; add r2 r2 r2; add r0 r2 r2; output r1")
}

test "a move from a register to itself is left out, whatever else is needed" {
  output = each("output r1", "output r2")
  expect built_for_table("mov r1 r1; {output}", "generation g; push pop output")
    == program_of(output)
}

test "a handler is dropped if its instructions expand to nothing" {
  expect built_for_table(
    "handle a b b; a: check r0 r1; b: halt",
    "generation g; halt; recipe check a b",
  ) == program_of("halt")
}

test "a generation that understands everything gets the program unchanged" (seed: u32) {
  var rng = random.new(seed)
  program = samples.random_program(edit rng, Op.all)
  example = example_catalog()
  expect make(program, example.generations[3].supported, example.recipes).bytes
    == image.encode(program)
}

test "each of the example's instructions gives the same answers on the oldest terminal" {
  op = each(Op.all.filter(op => op.number is :absent and op.inputs > 0))
  var operands = List.filled_by(op.registers(), i => "r{i + 1 - Int(op.has_result)}")
  if op.flow.jumps { operands.push("skip") }
  original = program_of(
    "handle top skip failed; top: input r1; input r2; input r3; li r0 5"
      + "; {op} {operands.join(" ")}; output r0; skip: output r1; jmp top"
      + "; failed: caught r0; output r0; jeqi r0 4 end; jmp top; end:"
  )

  var input = List<i32>()
  for i, a in edge_values {
    for j, b in edge_values {
      input.extend([a, b, edge_values[(i + 2 * j) % edge_values.size]])
    }
  }

  expected = machine.run(original, input, 10_000)
  expect expected.ending == :finished
  rebuilt = built(original, samples.oldest_example())
  expect machine.run(rebuilt, input, 1_000_000) == expected
}

test "a build of any program does what the program does" (seed: u32) {
  var rng = random.new(seed)
  for _ in 0..5 {
    original = samples.random_program(edit rng, Op.all)
    setup = samples.random_setup(edit rng)
    expect_same_runs(edit rng, original, built(original, setup))
  }
}

test "each instruction that can't be built is named once, at its first place" {
  source = "add r0 r0 r0; mul r0 r0 r0; mul r1 r1 r1; routine other; neg r0 r0"
  expect built_for_table(source, "generation g; add; recipe neg d a; neg d a") fails :unbuildable([
    Obstacle { op: :mul, routine: 0, at: 1, reason: :missing([:mul]) },
    Obstacle { op: :neg, routine: 1, at: 0, reason: :circular([:neg, :neg]) },
  ])
}

test "bad recipes don't matter if the program doesn't need them" {
  expect built_for_table("halt", "generation g; halt; recipe neg d a; neg d a")
    == program_of("halt")
}

test "a build is refused rather than overwrite a value" {
  lines = "generation g; li sub output; recipe neg d a; li t 0; sub d t a"
  expect built_for_table("neg r0 r0; {outputs(last: 14)}", lines) succeeds
  expect built_for_table("neg r0 r0; {outputs()}", lines) fails :unbuildable([
    Obstacle { op: :neg, reason: :no_room(_), .. },
  ])
}

test "nothing is borrowed or refused where the result and the scratch can change places" {
  lines = "generation g; clear mov jge sub output {each("", "push pop")}"
    + "; recipe abs d a; clear zero; mov d a; jge d zero done; sub d zero d; done:"
  expect built_for_table("abs r1 r0; {outputs(first: 1)}", lines)
    == program_of("clear r1; jge r0 r1 done; sub r0 r1 r0; done: mov r1 r0; {outputs(first: 1)}")
}

test "a step that ignores its input takes whichever register suits its own recipe" {
  lines = "generation g; band add sub output; recipe clear d; bxor d unset unset"
    + "; recipe bxor d a b; band t a b; add t t t; sub t a t; add d t b"
  expect built_for_table("clear r0; {outputs()}", lines)
    == program_of("band r0 r1 r1; add r0 r0 r0; sub r0 r1 r0; add r0 r0 r1; {outputs()}")
}

// Recipes in which each instruction takes 30 of the next.
fn tower(ops: [Op], operands: Str) -> Text {
  var lines = ""
  for i in 1..ops.size {
    lines.add("; recipe {ops[i - 1]} {operands}")
    lines.add("; {ops[i]} {operands}".repeat(30))
  }

  lines
}

test "an expansion that no terminal could hold is refused before it's written out" {
  lines = tower([:addi, :muli], "d a k").replace("muli d a k", "mul d a a")
    + tower([:mul, :band, :bor, :shl, :shr, :lt, :eq, :min, :add], "d a b")
  expect built_for_table("addi r0 r1 5", "generation g; add{lines}") fails :too_large
}

fn helpers_used(source: Str, lines: Str) -> Text {
  made = setup_of(lines).make(program_of(source))
  Op.all.filter(op => made.helpers.has(op)).map(op => op.name).join(" ")
}

test "a helper is used from the first place where it saves a byte, and not for a tie" {
  expect helpers_used("mul r0 r1 r2;".repeat(5), short_mul()) == ""
  expect helpers_used("mul r0 r1 r2;".repeat(6), short_mul()) == "mul"
}

test "a helper that seems to pay is dropped if its real position makes calls longer" {
  lines = "{short_mul()}; recipe bor d a b; add d a b; add d d d"
  source = "mul r0 r1 r2; bor r0 r1 r2;".repeat(6)
  others = List.filled_by(126, i => "routine other{i}").join(";")
  expect helpers_used(source, lines) == "mul bor"
  expect helpers_used("{source}; {others}", lines).words().count() == 1
}

test "a generation that can't call or can't return gets no helpers" {
  expect helpers_used("mul r0 r1 r2;".repeat(50), short_mul().replace(each("ret", "call2"), ""))
    == ""
}

test "helpers that call helpers bring an enormous expansion down to size" {
  lines = tower([:min, :eq, :lt, :shr, :shl, :bor, :band, :mul, :add], "d a b")
  program = built_for_table("min r0 r1 r2", "generation g; add ret call2{lines}")
  expect image.encode(program).size < 1100
}

test "a helper isn't kept for another that could call a third" {
  lines = "generation g; add ret call2"
    + "; recipe bor d a b; add d a b; add d d d; add d d d"
    + "; recipe div d a b; add d a b{"; add d d d".repeat(9)}"
    + "; recipe mul d a b; bor d a b{"; bor d d d".repeat(3)}"
    + "; recipe mul d a b; div d a b; add d d d"
  expect helpers_used("mul r0 r1 r2; div r0 r1 r2;".repeat(30), lines) == "mul div"
}

test "helpers never call each other in a circle" {
  lines = "generation g; add ret call2 li output"
    + "; recipe mul d a b; bor d a b; recipe bor d a b; mul d a b"
    + "; recipe bor d a b; add d a b{"; add d d d".repeat(9)}"
  source = "li r1 1; {"mul r0 r1 r1; bor r2 r1 r0;".repeat(9)} output r2"
  expect machine.run(built_for_table(source, lines), [], 1000).output == [1025 * 512]
}

test "each helper makes the file smaller, and so do all of them together" (seed: u32) {
  var rng = random.new(seed)
  program = samples.random_program(edit rng, Op.all)
  setup = samples.random_setup(edit rng)
  made = setup.make(program)
  planner = setup.planner(program)
  expect planner.plan(made.helpers).could_fit(made.bytes.size)
  for op in Op.all.filter(op => made.helpers.has(op)) {
    for fewer in [made.helpers.toggled(op), Ops {}] {
      expect image.encode(planner.carry_out(planner.plan(fewer))).size > made.bytes.size
    }
  }
}
