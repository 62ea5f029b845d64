// Tables and programs for other modules' tests.
import random { Rng }
import ./assembly
import ./build { Build }
import ./bytecode { Handler, Instruction, Op, Ops, Program, Routine, register_count }
import ./catalog { Catalog }
import ./machine
import ./plan { Planner }
import ./recipe { Recipe }

pub const example_table: [u8] = embed "../examples/terminals.table"

pub fn example_catalog() -> Catalog { catalog.parse(example_table.utf8_lossy()) }

// These two take lines that are separated by semicolons.
pub fn catalog_of(source: Str) -> Catalog { catalog.parse(source.replace(";", "\n")) }

pub fn program_of(source: Str) -> Program {
  assembly.parse("routine main\n{source.replace(";", "\n")}")
}

// A generation's instructions, and the table whose recipes it's built with.
pub data Setup { supported: Ops, known: Catalog }

fn first_generation(take known: Catalog) -> Setup {
  Setup { supported: known.generations[0].supported, known }
}

pub fn setup_of(source: Str) -> Setup { first_generation(catalog_of(source)) }

pub fn oldest_example() -> Setup { first_generation(example_catalog()) }

pub fn Setup.make(self, program: Program) -> Build {
  build.make(program, @supported, @known.recipes)
}

pub fn Setup.planner(self, program: Program) -> Planner {
  Planner(program, @supported, @known.recipes)
}

// Lines that read these registers, so that none of them is free for scratch.
pub fn outputs_of(registers: [Int]) -> Text { registers.map(it => "output r{it}").join(";") }

pub fn outputs(first: Int = 0, last: Int = 15) -> Text {
  outputs_of(List.filled_by(last + 1 - first, i => first + i))
}

// In place, this mul takes 6 bytes. A call takes 4, and the helper 10 with its ret and its header.
// The generation `also` has these instructions.
pub fn short_mul(also: Str = "") -> Text {
  "generation g; add ret call2 {also}; recipe mul d a b; add d a b; add d d d"
}

// Four of this mul pay for a helper, which calls one for bor.
pub const nested_mul = "generation g; add ret call2"
  + "; recipe bor d a b; add d a b; add d d d; add d d d"
  + "; recipe mul d a b; bor d a b; bor d d d; bor d d d"

// True recipes for what every generation of the example has. Most of them need scratch.
pub fn basic_recipes() -> List<Recipe> {
  catalog_of(
    "generation unused"
      + "; recipe li d k; clear d; addi d d k"
      + "; recipe mov d a; clear zero; add d a zero"
      + "; recipe jmp to; clear zero; jz zero to"
      + "; recipe jmp to; li one 1; jnz one to"
      + "; recipe jz a to; jnz a done; jmp to; done:"
      + "; recipe jz a to; clear zero; jeq a zero to"
      + "; recipe add d a b; neg t b; sub d a t"
      + "; recipe band d a b; bnot x a; bnot y b; bor d x y; bnot d d"
      + "; recipe lt d a b; li d 1; jlt a b done; clear d; done:"
  ).recipes
}

pub fn pick<T: Copy>(edit rng: Rng, choices: [T]) -> T { choices[rng.below(choices.size)] }

pub const edge_values: [i32] = [0, 1, -1, 2, 7, -100, 33, 2147483647, -2147483648]

pub fn random_value(edit rng: Rng) -> i32 {
  if rng.chance(0.7) { edge_values[rng.below(edge_values.size)] } else { i32.wrap(rng.next()) }
}

pub fn expect_same_runs(edit rng: Rng, original: Program, rebuilt: Program) {
  for _ in 0..4 {
    input = List.filled_by(60, _ => random_value(edit rng))
    expected = machine.run(original, input, 400)
    if expected.ending is :out_of_steps { continue }
    expect machine.run(rebuilt, input, 2_000_000) == expected
  }
}

// The example's oldest generation, with some other instructions too.
pub fn random_setup(edit rng: Rng) -> Setup {
  var setup = oldest_example()
  share = rng.float() * rng.float()
  for op in Op.all {
    if rng.chance(share) { setup.supported.add(op) }
  }

  setup
}

pub fn random_program(edit rng: Rng, ops: [Op]) -> Program {
  count = 1 + rng.below(2)
  Program { routines: List.filled_by(count, index => random_routine(edit rng, ops, index, count)) }
}

// Random routines, which are likely to call the next one, and to fail.
pub fn calling_program(edit rng: Rng) -> Program {
  // With few kinds of instruction, each is common enough to get a helper.
  plain = Op.all.filter(op => op.number is not :routine)
  ops = List.filled_by(rng.below(8), _ => plain[rng.below(plain.size)]) + [:div, :rem, :clear]
  count = 1 + rng.below(4)
  routines = List.filled_by(count, index => {
    random_routine(edit rng, ops + [:call1, :call2, :call3], index, count)
  })

  Program { routines }
}

// Adds copies of routines, anywhere after the first, and points each call at any copy of its
// routine. So some copies are twins, and some differ only in which twin they call.
pub fn with_copies(edit rng: Rng, program: Program) -> Program {
  var sources = List.filled_by(program.routines.size, i => i)
  for _ in 0..1 + rng.below(12) { sources.push(rng.below(program.routines.size)) }
  rng.shuffle(edit sources[1..])

  copies = List.filled_by(program.routines.size, source => {
    List.filled_by(sources.size, i => i).filter(i => sources[i] == source)
  })

  var routines = List<Routine>()
  for i, source in sources {
    var routine = Routine { ..program.routines[source], name: "f{i}" }
    calls_last = rng.chance(0.7)
    for edit call in routine.code {
      if call.op.number is not :routine { continue }
      callees = copies[call.number]
      call.number =
        i32(callees[if calls_last { callees.size - 1 } else { rng.below(callees.size) }])
    }

    routines.push(routine)
  }

  Program { routines }
}

// Reads every register, runs random code, and prints some registers. Often it prints all of them,
// which leaves none for scratch. Its jumps and handlers print others, or resume in the code.
pub fn random_routine(edit rng: Rng, ops: [Op], index: Size, routine_count: Size) -> Routine {
  var code = List.filled_by(register_count, register => on_register(:input, register))
  start = code.size
  end = start + 1 + rng.below(14)
  registers_used = if rng.chance(0.5) { 3 } else { register_count }
  while code.size < end {
    var instruction = Instruction { op: ops[rng.below(ops.size)] }
    for i in 0..instruction.op.registers() {
      instruction.registers[i] = u8(rng.below(registers_used))
    }

    if instruction.op.number is :constant { instruction.number = random_value(edit rng) }
    if instruction.op.number is :routine {
      if index + 1 == routine_count { continue }
      instruction.number = i32(index + 1)
    }

    if instruction.op.flow.jumps {
      earliest = if rng.chance(0.2) { start } else { code.size + 1 }
      instruction.target = u32(earliest + rng.below(end + 1 - earliest))
    }

    code.push(instruction)
  }

  add_ending(edit rng, edit code)
  for at in start..end {
    if not code[at].op.flow.jumps or rng.chance(0.5) { continue }
    code[at].target = u32(code.size)
    add_ending(edit rng, edit code)
  }

  var handlers = List<Handler>()
  for _ in 0..rng.below(4) {
    first = start + rng.below(end - start) * rng.below(2)
    last = first + rng.below(end - first)
    target = if rng.chance(0.3) { last + 1 } else { code.size }
    handlers.push(Handler { start: u32(first), end: u32(last + 1), target: u32(target) })
    code.push(on_register(:caught, rng.below(register_count)))
    add_ending(edit rng, edit code)
  }

  Routine { name: "f{index}", code, handlers }
}

fn add_ending(edit rng: Rng, edit code: List<Instruction>) {
  share = [1.0, 1.0, 0.85, 0.3][rng.below(4)]
  for register in 0..register_count {
    if rng.chance(share) { code.push(on_register(:output, register)) }
  }

  code.push(on_register(:ret, rng.below(register_count)))
}

fn on_register(op: Op, register: Int) -> Instruction {
  Instruction { op, registers: [u8(register), 0, 0, 0] }
}
