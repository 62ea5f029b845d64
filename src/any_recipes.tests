// Tries builds with random recipes, which compute nonsense and use their registers in every way.
// What a recipe should do is found by running its text as a routine, with registers of its own.
import random { Rng }
import ./assembly
import ./build
import ./bytecode { Handler, Instruction, Op, Ops, Program, Routine }
import ./catalog
import ./image
import ./machine
import ./samples

const plain: [Op] = [:add, :sub, :bxor, :mov, :mov, :addc, :jz]

// Each one's recipe may use those before it.
const replaced: [Op] = [:madd, :jlt, :check, :div, :rem]

// The inputs are r0 to r2, the result is r3, and the jump's target is `to`.
fn random_body(edit rng: Rng, op: Op, usable: [Op]) -> Text {
  var body = "", set = List.filled_by(Int(op.inputs), i => i)
  scratch = if rng.chance(0.2) { 12 } else { 3 }
  for line in 0..1 + rng.below(2 * scratch) {
    step = usable[rng.below(usable.size)]
    if step.can_fail and not op.can_fail { continue }
    inputs = List.filled_by(Int(step.inputs), _ => "r{set[rng.below(set.size)]}").join(" ")
    if step.has_result {
      written = 3 + rng.below(scratch)
      body.add("{step} r{written} {inputs}\n")
      set.push_unique(written)
    } else if not step.flow.jumps {
      body.add("{step} {inputs}\n")
    } else if op.flow.jumps and rng.chance(0.5) {
      body.add("{step} {inputs} to\n")
    } else if set.size > op.inputs {
      body.add("{step} {inputs} skip{line}\nadd r{set[set.size - 1]} r0 r1\nskip{line}:\n")
    }
  }

  if not op.has_result { return body }
  if not set.has(3) { body.add("mov r3 r0\n") }
  for register in set {
    if rng.chance(0.7) { body.add("add r3 r3 r{register}\n") }
  }

  body
}

fn head(op: Op) -> Text {
  inputs = List.filled_by(Int(op.inputs), i => "r{i}").join(" ")
  "recipe {op} {if op.has_result { "r3" } else { "" }} {inputs} {if op.flow.jumps { "to" } else { "" }}\n"
}

// Returns the result, or whether to jump, or else the first input unchanged.
fn as_routine(op: Op, body: Str) -> Routine {
  ending = if op.flow.jumps {
    "li r3 0\nret r3\nto: li r3 1\nret r3"
  } else if op.has_result {
    "ret r3"
  } else {
    "ret r0"
  }

  assembly.parse("routine {op}\n{body}{ending}").routines[0]
}

// Every instruction becomes six, so that positions are easy to work out.
fn with_calls(routine: Routine, first_recipe: Size) -> Routine {
  var code = List<Instruction>()
  for at, instruction in routine.code {
    Instruction { op, registers, target, .. } = instruction
    if replaced.find(op) is some(index) {
      [a, b, _, _] = registers
      call = Instruction {
        op: :call3,
        registers: if op.has_result { registers } else { [a, a, b, b] },
        number: i32(first_recipe + index),
      }

      if op.flow.jumps {
        pop = Instruction { op: :pop, registers: [a, 0, 0, 0] }
        code.extend([Instruction { ..pop, op: :push }, call])
        code.extend([Instruction { ..pop, op: :jz, target: u32(6 * at + 5) }, pop])
        code.extend([Instruction { op: :jmp, target: 6 * target }, pop])
      } else {
        code.push(call)
      }
    } else {
      code.push(Instruction { ..instruction, target: 6 * target })
    }

    code.grow_to(6 * (at + 1), Instruction { op: :nop })
  }

  handlers =
    routine.handlers.map(h => Handler { start: 6 * h.start, end: 6 * h.end, target: 6 * h.target })
  Routine { name: routine.name, code, handlers }
}

test "no recipe, however it uses its registers, overwrites a value that's needed" (seed: u32) {
  var rng = random.new(seed), source = "generation g\n", as_routines = List<Routine>()
  for i, op in replaced {
    body = random_body(edit rng, op, plain + replaced[..i])
    source.add(head(op) + body)
    as_routines.push(as_routine(op, body))
  }

  recipes = catalog.parse(source).recipes
  has_calls = rng.chance(0.5)
  var supported = Ops {}
  for op in Op.all {
    if not replaced.has(op) and (has_calls or op.number is not :routine) { supported.add(op) }
  }

  for _ in 0..3 {
    program = samples.random_program(edit rng, replaced + [:add, :push, :pop])
    count = program.routines.size
    reference = Program {
      routines: (program.routines + as_routines).map(r => with_calls(r, count)),
    }

    rebuilt = image.decode(build.make(program, supported, recipes).bytes)
    for _ in 0..4 {
      input = List.filled_by(16, _ => samples.random_value(edit rng))
      expected = machine.run(reference, input, 10_000)
      if expected.ending is :out_of_steps { continue }
      expect machine.run(rebuilt, input, 1_000_000) == expected
    }
  }
}
