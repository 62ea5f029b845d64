import random
import ./assembly
import ./image
import ./samples { program_of }

// The names of the routines that are kept.
fn kept_of(source: Str) -> Text {
  program = program_of(source)
  merge(program).program().routines.map(routine => copy routine.name).join(" ")
}

test "routines are twins whatever their names, labels, comments and spacing" {
  expect kept_of(
    "halt; routine a; handle x y y; x: li r1, 5; jz r0, x; y:"
      + "; routine b;; spare: top:   li r1 +5  # The same.; jz r0 top; end:; handle top end end"
  ) == "main a"
}

test "routines that differ in an instruction or a handler aren't twins" {
  body = "handle a b c; handle a c c; a: li r1 5; b: jz r0 c; c: call1 r0 r2 main; madd r0 r1 r2 r3"
  (part, other) = each(
    ("li r1", "li r2"),
    ("r1 5", "r1 -5"),
    ("jz", "jnz"),
    ("r0 c", "r0 b"),
    ("r2 main", "r2 f"),
    ("r2 r3", "r2 r4"),
    ("r2 r3", "r2 r3; nop"),
    ("li r1 5; b: jz r0 c", "jz r0 c; b: li r1 5"),
    ("handle a b c", "handle a b b"),
    ("handle a c c", "handle b c c"),
    ("handle a b c", "handle a c c"),
    ("handle a b c; ", ""),
    ("handle a b c; handle a c c", "handle a c c; handle a b c"),
  )

  expect kept_of("routine f; {body}; routine g; {body}") == "main f"
  expect kept_of("routine f; {body}; routine g; {body.replace(part, other)}") == "main f g"
}

test kept_of {
  "routine a; routine b"                                  => "main"
  "nop; routine a; halt; routine b; nop; routine c; halt" => "main a"
  "routine a; call1 r0 r0 a; routine b; call1 r0 r0 b"    => "main a b"
  "routine a; call1 r0 r0 b; routine b; call1 r0 r0 a"    => "main a b"
  "routine a; call1 r0 r0 b; routine b; call1 r0 r0 b"    => "main a"
  "routine a; routine b; call1 r0 r0 a; routine c; call1 r0 r0 main" => "main b c"
}

test "calls follow their routines, and a constant that looks like one stays" {
  program = program_of(
    "call1 r0 r0 b; call2 r0 r0 r0 c; li r0 3; routine a; call3 r0 r0 r0 r0 b"
      + "; routine b; call3 r0 r0 r0 r0 b; routine c; ret r0"
  )

  expect merge(program).program() == program_of(
    "call1 r0 r0 a; call2 r0 r0 r0 c; li r0 3; routine a; call3 r0 r0 r0 r0 a; routine c; ret r0"
  )
}

test "routines in bytecode are twins even if one pads a number" {
  // Both routines are `li r0, 7`.
  program = image.decode([0xb7, 'T', 'B', 'C', 2, 4, 15, 0, 0x8e, 0, 0, 3, 15, 0, 0x0e, 0])
  expect merge(program).dropped() == 1
}

// Deletes the twins from a program's text, and renames their calls, as its author would.
fn by_hand(program: Program) -> Program {
  var firsts = Map<Text, Text>(), text = "", renamings = List<(Text, Text)>()
  for routine in assembly.print(program).split_text("routine ").list()[1..] {
    (name, some(body)) = routine.cut('\n') else panic("a routine has a heading")
    if firsts.get(body.trim()) is some(first) {
      renamings.push((", {name}\n", ", {first}\n"))
    } else {
      firsts[body.trim()] = name
      text.add("routine {routine}")
    }
  }

  for (from, to) in renamings { text = text.replace(from, to) }
  assembly.parse(text)
}

test "any program loses what its author would delete, and does what it did" (seed: u32) {
  var rng = random.new(seed)
  drawn = samples.calling_program(edit rng)
  expect merge(drawn).program() == by_hand(drawn)

  program = samples.with_copies(edit rng, drawn)
  merged = merge(program)
  expect merged.program() == by_hand(program)
  expect merged.dropped() == program.routines.size - by_hand(program).routines.size
  samples.expect_same_runs(edit rng, program, merged.program())
}
