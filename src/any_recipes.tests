// Tries builds with random recipes, which compute nonsense and use their registers in every way.
// What a recipe should do is found by running its text as a routine, with registers of its own.
import random { Rng }
import ./any_generation
import ./assembly
import ./build
import ./bytecode { Handler, Instruction, Op, Ops, Program, Routine }
import ./catalog
import ./image
import ./machine
import ./plan { Planner }
import ./recipe { Recipe }
import ./samples

const plain: [Op] = [:add, :sub, :bxor, :mov, :mov, :addc, :jz]

// Each one's recipe may use those before it.
const replaced: [Op] = [:madd, :jlt, :check, :div, :rem]

// The inputs are r0 to r2, the result is r3, and the jump's target is `to`.
fn random_body(edit rng: Rng, op: Op, usable: [Op]) -> Text {
  var body = "", set = List.filled_by(Int(op.inputs), i => i)
  scratch = if rng.chance(0.2) { 12 } else { 3 }
  for line in 0..1 + rng.below(2 * scratch) {
    step = usable[rng.below(usable.size)]
    if step.can_fail and not op.can_fail { continue }
    inputs = List.filled_by(Int(step.inputs), _ => "r{set[rng.below(set.size)]}").join(" ")
    if step.has_result {
      written = 3 + rng.below(scratch)
      body.add("{step} r{written} {inputs}\n")
      set.push_unique(written)
    } else if not step.flow.jumps {
      body.add("{step} {inputs}\n")
    } else if op.flow.jumps and rng.chance(0.5) {
      body.add("{step} {inputs} to\n")
    } else if set.size > op.inputs {
      body.add("{step} {inputs} skip{line}\nadd r{set[set.size - 1]} r0 r1\nskip{line}:\n")
    }
  }

  if not op.has_result { return body }
  if not set.has(3) { body.add("mov r3 r0\n") }
  for register in set {
    if rng.chance(0.7) { body.add("add r3 r3 r{register}\n") }
  }

  body
}

fn head(op: Op) -> Text {
  inputs = List.filled_by(Int(op.inputs), i => "r{i}").join(" ")
  "recipe {op} {if op.has_result { "r3" } else { "" }} {inputs} {if op.flow.jumps { "to" } else { "" }}\n"
}

// Returns the result, or whether to jump, or else the first input unchanged.
fn as_routine(op: Op, body: Str) -> Routine {
  ending = if op.flow.jumps {
    "li r3 0\nret r3\nto: li r3 1\nret r3"
  } else if op.has_result {
    "ret r3"
  } else {
    "ret r0"
  }

  assembly.parse("routine {op}\n{body}{ending}").routines[0]
}

// Every instruction becomes six, so that positions are easy to work out.
fn with_calls(routine: Routine, first_recipe: Size) -> Routine {
  var code = List<Instruction>()
  for at, instruction in routine.code {
    Instruction { op, registers, target, .. } = instruction
    if replaced.find(op) is some(index) {
      [a, b, _, _] = registers
      call = Instruction {
        op: :call3,
        registers: if op.has_result { registers } else { [a, a, b, b] },
        number: i32(first_recipe + index),
      }

      if op.flow.jumps {
        pop = Instruction { op: :pop, registers: [a, 0, 0, 0] }
        code.extend([Instruction { ..pop, op: :push }, call])
        code.extend([Instruction { ..pop, op: :jz, target: u32(6 * at + 5) }, pop])
        code.extend([Instruction { op: :jmp, target: 6 * target }, pop])
      } else {
        code.push(call)
      }
    } else {
      code.push(Instruction { ..instruction, target: 6 * target })
    }

    code.grow_to(6 * (at + 1), Instruction { op: :nop })
  }

  handlers =
    routine.handlers.map(h => Handler { start: 6 * h.start, end: 6 * h.end, target: 6 * h.target })
  Routine { name: routine.name, code, handlers }
}

// Random recipes, and the same as routines.
data Table { recipes: List<Recipe>, routines: List<Routine> }

fn random_table(edit rng: Rng) -> Table {
  var source = "generation g\n", routines = List<Routine>()
  for i, op in replaced {
    body = random_body(edit rng, op, plain + replaced[..i])
    source.add(head(op) + body)
    routines.push(as_routine(op, body))
  }

  Table { recipes: catalog.parse(source).recipes, routines }
}

// Has all but these, the replaced instructions and, half of the time, the calls.
fn generation_without(edit rng: Rng, lacking: [Op]) -> Ops {
  has_calls = rng.chance(0.5)
  var supported = Ops {}
  for op in Op.all {
    if replaced.has(op) or lacking.has(op) { continue }
    if has_calls or op.number is not :routine { supported.add(op) }
  }

  supported
}

fn expect_as_recipes_say(edit rng: Rng, program: Program, drawn: Table, rebuilt: Program) {
  count = program.routines.size
  reference = Program {
    routines: (program.routines + drawn.routines).map(r => with_calls(r, count)),
  }

  for _ in 0..4 {
    input = List.filled_by(16, _ => samples.random_value(edit rng))
    expected = machine.run(reference, input, 10_000)
    if expected.ending is :out_of_steps { continue }
    expect machine.run(rebuilt, input, 1_000_000) == expected
  }
}

test "no recipe, however it uses its registers, overwrites a value that's needed" (seed: u32) {
  var rng = random.new(seed)
  drawn = random_table(edit rng)
  supported = generation_without(edit rng, [])
  for _ in 0..3 {
    program = samples.random_program(edit rng, replaced + [:add, :push, :pop])
    rebuilt = image.decode(build.make(program, supported, drawn.recipes).bytes)
    expect_as_recipes_say(edit rng, program, drawn, rebuilt)
  }
}

// The routines that a run could get to, if it could get to any of the first `count`.
fn called_from(program: Program, count: Size) -> Set<Int> {
  var called = Set.of(List.filled_by(count, i => i))
  for _ in program.routines {
    for i in called.keys() {
      calls = program.routines[i].code.filter(it => it.op.number is :routine)
      called.extend(calls.map(call => Int(call.number)))
    }
  }

  called
}

test "with any recipes, helpers are called, and beat a generation that can't call" (seed: u32) {
  var rng = random.new(seed)
  recipes = random_table(edit rng).recipes
  program = samples.random_program(edit rng, replaced + [:add])
  without_calls = generation_without(edit rng, [:call1, :call2, :call3])
  with_a_call = without_calls.toggled([Op.call1, :call2, :call3][rng.below(3)])
  in_place = build.make(program, without_calls, recipes)
  made = build.make(program, with_a_call, recipes)
  if made.helpers == Ops {} {
    expect made.bytes == in_place.bytes
  } else {
    expect made.bytes.size < in_place.bytes.size
  }

  loaded = image.decode(made.bytes)
  count = program.routines.size
  expect loaded.routines.size == count + Op.all.count(op => made.helpers.has(op))
  expect called_from(loaded, count).size == loaded.routines.size
}

// A build is only written out for comparison if this bound says that it might be no larger.
test "no file is smaller than its plan's least size, whatever its helpers" (seed: u32) {
  var rng = random.new(seed)
  recipes = random_table(edit rng).recipes
  program = samples.random_program(edit rng, replaced + [:add])
  planner = Planner(program, generation_without(edit rng, []), recipes)
  for _ in 0..4 {
    planned = planner.plan(Ops { bits: rng.next() })
    least = planned.least_size else panic("the generation can move and borrow")
    expect least <= image.encode(planner.carry_out(planned)).size
  }
}

// Nothing else has these constants, so they show where a move or a jump was replaced.
const marked_recipes = "generation g; recipe mov d a; li t 11; add d a t; sub d d t"
  + "; recipe jmp to; li t 22; jnz t to"
  + "; recipe jz a to; jeqi a 0 to; recipe li d k; clear d; addi d d k"

// Returns a checked build for a generation that lacks these too, or none if it's rightly refused.
fn build_without(edit rng: Rng, lacking: [Op]) -> Program? {
  drawn = random_table(edit rng)
  recipes = drawn.recipes + samples.catalog_of(marked_recipes).recipes
  program = samples.random_program(edit rng, replaced + [:add, :add])
  rebuilt =
    try any_generation.checked_build(program, generation_without(edit rng, lacking), recipes)
  expect_as_recipes_say(edit rng, program, drawn, rebuilt)
  rebuilt
}

test "needed values are kept if moves and jumps are replaced, or nothing can be borrowed" (
  seed: u32,
) {
  var rng = random.new(seed)
  lacking = [Op.mov, :jmp].filter(_ => rng.chance(0.6))
    + [Op.li, :jz, :push, :pop].filter(_ => rng.chance(0.2))
  _ = build_without(edit rng, lacking)
}

fn has_constant(program: Program, constant: i32) -> Bool {
  program.routines.any(routine => routine.code.any(it => it.op is :li and it.number == constant))
}

// The programs and the random recipes have no jmp, so each one here was added by an expansion.
test "the random builds that lack jmp or mov replace it, and some that lack pop are refused" {
  var rng = random.new(1)
  lacking = each(Op.jmp, :mov, :pop)
  builds = List.filled_by(30, _ => build_without(edit rng, [lacking])).filter_map(it => it)
  match lacking {
    :jmp => expect builds.any(it => has_constant(it, 22))
    :mov => expect builds.any(it => has_constant(it, 11))
    else => expect 0 < builds.size < 30
  }
}
