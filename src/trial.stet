// Runs a recipe and its instruction on sample values, and compares all that a program could notice.
import ./bytecode { Instruction, Op }
import ./machine { Address, Frame, Machine, memory_words }
import ./recipe { Recipe }

const samples: [i32] = [0, 1, -1, 2, 7, -7, 31, 32, 100, 65535, 65536, 2147483647, -2147483648]

// An instruction with one or two values has so few combinations that it's tried on these too.
const small_numbers: List<i32> =
  List.filled_by(33, i => i32(i - 16)).filter(n => not samples.has(n))

pub const max_steps = 10_000

pub data Trial {
  values: [i32; 3],  // The instruction's inputs in order, and then its constant.
  world: World,
  is_failing: Bool,  // There's no more input, and a call fails.
}

// Decides the answers of `load`, `caught`, `input` and calls. Over all the worlds, each answer is
// each of the samples. In the last world no two are the same, so none can pass for another.
pub data World { index: Size }

const world_count = samples.size + 1

fn World.answer(self, question: Size) -> i32 {
  if @index < samples.size { return samples[(@index + question) % samples.size] }
  i32.wrap(question + 1) *% -1_640_531_527
}

fn World.word(self, address: Address) -> i32 { @answer(address) }

pub fn World.last_error(self) -> i32 { @answer(memory_words) }

// What a call returns, or the error that it fails with.
pub fn World.reply(self) -> i32 { @answer(memory_words + 1) }

fn World.next(self) -> World { World { index: (@index + 1) % world_count } }

// An instruction reads at most one number, so a second is enough to show a recipe that reads more.
pub fn Trial.input(self) -> List<i32> {
  if @is_failing {
    []
  } else {
    [@world.answer(memory_words + 2), @world.answer(memory_words + 3)]
  }
}

// All that a program could notice. The tool itself keeps the other registers safe.
pub data Behavior {
  calls: List<[i32; 3]> = [],  // What arrives in r0, r1 and r2.
  numbers_read: Size = 0,
  output: List<i32> = [],
  changed: Map<Address, i32> = Map(),  // The words that are left with other values than they had.
  ending: Ending = :still_running,
}

pub type Ending = goes_on(result: i32?) | jumps | halts | raises(i32) | still_running

// `first_loaded` is only for explaining a mistake.
pub data Run { behavior: Behavior, first_loaded: (Address, i32)? = none }

fn run(recipe: Recipe, trial: Trial) -> Run {
  Recipe { op, code, numbers, .. } = recipe
  input = trial.input()
  var world = trial.world, seen = Behavior {}, first_loaded: (Address, i32)? = none
  var machine = Machine { frame: Frame { routine: 0 }, input, last_error: world.last_error() }
  for i in 0..Int(op.inputs) {
    machine.frame.registers[Int(op.has_result) + i] = trial.values[i]
  }

  for _ in 0..max_steps {
    at = machine.frame.at
    if at >= code.size or seen.ending is not :still_running { break }
    var step = code[at]
    if numbers[at] is :inherited and op.number is :constant {
      step.number = trial.values[op.inputs]
    }

    match machine.execute(step) {
      :next => machine.frame.at += 1
      :value(value) => machine.frame.finish(step, value)
      :load(address) => {
        word = seen.changed.get(address) else world.word(address)
        if first_loaded is none { first_loaded = (address, word) }
        machine.frame.finish(step, word)
      }
      :store(address, word) => {
        seen.changed[address] = word
        if word == world.word(address) { _ = seen.changed.swap_remove(address) }
        machine.frame.at += 1
      }
      :jump_if(is_taken) => machine.frame.at = if is_taken { step.target } else { at + 1 }
      :call => {
        [r0, r1, r2, ..] = machine.frame.callee(step).registers
        seen.calls.push([r0, r1, r2])

        // A routine that fails here does so at once, which shows the memory that it was given. One
        // that returns has rewritten all of the memory, and has handled an error of its own.
        if trial.is_failing {
          seen.ending = :raises(world.reply())
        } else {
          machine.frame.finish(step, world.reply())
          world = world.next()
          seen.changed.clear()
          machine.last_error = world.last_error()
        }
      }
      :leave(_) => panic("ret can't be in a recipe")
      :raise(error) => seen.ending = :raises(error)
      :halt => seen.ending = :halts
    }
  }

  Frame { at, registers, .. } = machine.frame
  if at == code.size {
    seen.ending = :goes_on(if op.has_result { registers[0] } else { none })
  }

  if at > code.size { seen.ending = :jumps }
  seen.numbers_read = input.size - machine.input.size
  seen.output = take machine.output
  Run { behavior: seen, first_loaded }
}

// The instruction as a recipe of one step.
fn itself(op: Op) -> Recipe {
  var step = Instruction { op, target: if op.flow.jumps { 2 } else { 0 } }
  for i in 0..op.registers() { step.registers[i] = u8(i) }
  Recipe(op, [step], [:inherited], op.registers())
}

// Whether the instruction, or a step of its recipe, is one of these.
pub fn involves(recipe: Recipe, ops: [Op]) -> Bool {
  ops.has(recipe.op) or recipe.code.any(step => ops.has(step.op))
}

// How many of a trial's values the instruction takes.
pub fn value_count(op: Op) -> Size { Int(op.inputs) + Int(op.number is :constant) }

// Those of just the samples come first, so a mistake that they show is explained by one of them.
fn trials(recipe: Recipe) -> List<Trial> {
  first = trials_of(recipe, samples)
  if value_count(recipe.op) is not 1..=2 { return first }
  more = trials_of(recipe, samples + small_numbers)
  first + more.filter(trial => trial.values.any(value => not samples.has(value)))
}

// Every combination of these values, in each world that could make a difference.
fn trials_of(recipe: Recipe, values: [i32]) -> List<Trial> {
  choices = List.filled_by(3, i => if i < value_count(recipe.op) { values } else { values[..1] })
  can_be_failed = involves(recipe, [:input, :call1, :call2, :call3])
  worlds = if can_be_failed or involves(recipe, [:load, :store, :caught]) { world_count } else { 1 }

  var all = List<Trial>()
  for failing in 0..=Int(can_be_failed) {
    for index in 0..worlds {
      for a in choices[0] {
        for b in choices[1] {
          for c in choices[2] {
            all.push(Trial { values: [a, b, c], world: World { index }, is_failing: failing == 1 })
          }
        }
      }
    }
  }

  all
}

pub data Difference { trial: Trial, of_recipe: Run, of_instruction: Run }

pub spec fn passes_every_trial(recipe: Recipe) -> Bool {
  every trial in trials(recipe) {
    run(recipe, trial).behavior == run(itself(recipe.op), trial).behavior
  }
}

// Returns the first trial in which the recipe doesn't do what its instruction does.
pub fn first_difference(recipe: Recipe) -> Difference? {
  claim (result is none) == passes_every_trial(recipe)

  instruction = itself(recipe.op)
  for trial in trials(recipe) {
    of_recipe = run(recipe, trial)
    of_instruction = run(instruction, trial)
    if of_recipe.behavior != of_instruction.behavior {
      return Difference { trial, of_recipe, of_instruction }
    }
  }

  none
}
