// Tries generations that may lack anything, even what expansions add to keep values safe. Each
// build either does what its program does, or is refused for a reason that's true of the table.
import random { Rng }
import ./build { Obstacle }
import ./bytecode { Instruction, Op, Ops, Program, Register, Routine }
import ./image
import ./machine
import ./recipe { Recipe }
import ./samples { outputs }

// Whether some chain leads from each instruction to those in `known`. No chain has to be longer
// than there are instructions.
fn expressible(known: [Op], recipes: [Recipe]) -> Set<Op> {
  var found = Set.of(known)
  for _ in Op.all {
    for way in recipes {
      if not found.has(way.op) and way.code.all(step => found.has(step.op)) { found.add(way.op) }
    }
  }

  found
}

fn expect_true_chain(chain: [Op], op: Op, within_reach: Set<Op>, recipes: [Recipe]) {
  expect chain[0] == op and not chain.any(link => within_reach.has(link))
  expect Set.of(chain[..chain.size - 1]).size == chain.size - 1
  for i in 1..chain.size {
    expect recipes.any(way => way.op == chain[i - 1] and way.code.any(step => step.op == chain[i]))
  }
}

fn expect_true_obstacle(obstacle: Obstacle, program: Program, known: [Op], recipes: [Recipe]) {
  Obstacle { op, routine, at, reason } = obstacle
  expect program.routines[routine].code[at].op == op
  expect not known.has(op)

  within_reach = expressible(known, recipes)
  match reason {
    :missing(chain) => {
      expect_true_chain(chain, op, within_reach, recipes)
      expect not recipes.any(way => way.op == chain[chain.size - 1])
    }
    :circular(chain) => {
      expect_true_chain(chain, op, within_reach, recipes)
      expect chain[..chain.size - 1].has(chain[chain.size - 1])
    }
    :no_room(lacking) => {
      // So with complete recipes and these four instructions, a build is never refused.
      expect within_reach.has(op) and not lacking.is_empty()
      expect lacking == [Op.mov, :push, :pop, :jmp].filter(other => not known.has(other))
    }
  }
}

// Each instruction that's out of reach has to be named at its first place. A move may turn out to
// be idle, so this supposes that the generation has one.
fn expect_all_named(obstacles: [Obstacle], program: Program, known: [Op], recipes: [Recipe]) {
  var settled = expressible(known + [Op.mov], recipes)
  for i, routine in program.routines {
    for at, instruction in routine.code {
      if settled.has(instruction.op) { continue }
      settled.add(instruction.op)
      expect obstacles.any(it => (it.op, it.routine, it.at) == (instruction.op, i, at))
    }
  }
}

// Returns the build as a terminal would load it, or none if it's refused. Either is checked first.
pub fn checked_build(program: Program, supported: Ops, recipes: [Recipe]) -> Program? {
  known = Op.all.filter(op => supported.has(op))
  made = build.make(program, supported, recipes) catch :unbuildable(obstacles) {
    expect not obstacles.is_empty() and Set.of(obstacles.map(it => it.op)).size == obstacles.size
    for obstacle in obstacles { expect_true_obstacle(obstacle, program, known, recipes) }
    expect_all_named(obstacles, program, known, recipes)
    return none
  }

  expect_all_named([], program, known, recipes)
  loaded = image.decode(made.bytes)
  expect loaded.routines.all(routine => routine.code.all(it => known.has(it.op)))
  loaded
}

// The samples need these to read and print their registers.
const essential: [Op] = [:input, :output, :ret, :caught]

fn random_generation(edit rng: Rng) -> Ops {
  var supported = Ops {}
  share = 0.4 + 0.5 * rng.float()
  for op in Op.all {
    if essential.has(op) or rng.chance(share) { supported.add(op) }
  }

  supported
}

test "whatever a generation and its table lack, a build is right or rightly refused" (seed: u32) {
  var rng = random.new(seed)
  all_recipes = samples.example_catalog().recipes + samples.basic_recipes()
  for _ in 0..4 {
    share = if rng.chance(0.5) { 1.0 } else { 0.8 }
    var recipes = all_recipes.filter(_ => rng.chance(share))
    rng.shuffle(edit recipes)
    supported = random_generation(edit rng)

    // Programs of fewer kinds of instruction are refused less often.
    ops = List.filled_by(2 + rng.below(8), _ => Op.all[rng.below(Op.all.size)])
    program = samples.random_program(edit rng, ops + [:add])
    rebuilt = checked_build(program, supported, recipes) else continue
    samples.expect_same_runs(edit rng, program, rebuilt)
  }
}

test "with no recipe, only an idle move is built, whichever registers are in use" {
  op = each(Op.all.filter(op => op is not :output))
  supported = Ops { bits: u64.max_value() }.toggled(op)
  operands: List<[Register; 4]> = [[1, 1, 1, 1], [1, 2, 1, 1], [0, 1, 2, 3]]
  for registers in operands {
    for in_use in [0, 2, 16] {
      reads = List.filled_by(in_use, i => Instruction { op: :output, registers: [u8(i), 0, 0, 0] })
      var first = Instruction { op, target: u32(op.flow.jumps) }
      first.registers[..op.registers()].copy_from(registers[..op.registers()])
      program = Program { routines: [Routine { name: "main", code: [first] + reads }] }
      is_idle = op is :mov and registers[0] == registers[1]
      expect checked_build(program, supported, []).map(built => copy built.routines[0].code)
        == if is_idle { reads } else { none }
    }
  }
}

// Each of these takes two scratch registers, so it borrows one. Only r0 is then left for the jumps
// that the borrowing adds, since nothing needs it afterward.
const without_jmp = "generation g; input output ret li lt add sub div jz jnz push pop"
  + "; recipe jmp to; sub z z z; jz z to"
  + "; recipe jlt a b to; lt t a b; sub u a a; add u u t; lt t a b; jnz u to"
  + "; recipe check a b; li t 0; lt u a b; div u t u; add t a t"

test "the jumps that an expansion adds are replaced too, on every way out" {
  inputs = List.filled_by(16, i => "input r{i}").join(";")
  line = each("jlt r0 r1 away", "handle at after away; at: check r0 r1; after:")
  source = "{inputs}; {line}; output r1; away: {outputs(first: 1)}"
  setup = samples.setup_of(without_jmp)
  program = samples.program_of(source)
  rebuilt =
    checked_build(program, setup.supported, setup.known.recipes) else panic("it was refused")

  expect rebuilt.routines[0].code.any(it => it.op is :push)
  var input = List.filled_by(16, i => i32(100 + i))
  input[0] = each(0, 200)
  expect machine.run(rebuilt, input, 1000) == machine.run(program, input, 1000)
}
