// The smallest of three models, beside register_model.tests and size_model.tests. It tries every
// way to give one recipe its registers, and compares the pushes and moves in real builds with the
// best. No step is replaced in turn, and no bytes are counted.
//
// So it catches a push, a move or a refusal that one recipe didn't need. If it fails along with the
// register model, the fault shows without any chain. It takes none of its rules from the tool.
import random { Rng }
import ./image
import ./samples { outputs_of }

// A recipe for `div`. Variable 0 is the result, 1 and 2 are the inputs, and the rest are scratch.
const variable_count = 6

// This is an `add`, or with nothing written, a `check`.
data Line { written: Int?, first: Int, second: Int }

data Place {
  operands: List<Int>,     // These are among r0 to r2.
  kept: List<Int>,         // The registers that are read afterward.
  for_handler: List<Int>,  // Those of r0 to r2 that a handler reads.
  can_move: Bool,
  can_borrow: Bool,
}

// Whether every read finds its variable, and every way out finds the values that it needs.
fn works(lines: [Line], place: Place, homes: [Int]) -> Bool {
  var is_written = [false; 16], holds = [false, true, true, false, false, false]
  for line in lines {
    if not holds[line.first] or not holds[line.second] { return false }
    if line.written is some(written) {
      is_written[homes[written]] = true
      for variable, home in homes {
        if home == homes[written] { holds[variable] = variable == written }
      }
    } else if place.for_handler.any(register => is_written[register]) {
      return false
    }
  }

  holds[0]
}

// Returns the fewest pushes, and then the fewest moves, with which the recipe works.
fn best(lines: [Line], place: Place) -> (Int, Int)? {
  registers = List.filled_by(16, i => i)
  free = registers.filter(it => it == place.operands[0] or not place.kept.has(it))
  for pushes in 0..=if place.can_borrow { 4 } else { 0 } {
    usable = free + registers[12..12 + pushes]
    for moves in 0..=Int(place.can_move) {
      for result in usable.filter(it => (it != place.operands[0]) == (moves == 1)) {
        if can_finish(lines, place, usable, [result] + place.operands[1..]) {
          return (pushes, moves)
        }
      }
    }
  }

  none
}

fn can_finish(lines: [Line], place: Place, usable: [Int], homes: List<Int>) -> Bool {
  if homes.size == variable_count { return works(lines, place, homes) }
  usable.any(home => can_finish(lines, place, usable, homes + [home]))
}

fn random_lines(edit rng: Rng) -> List<Line> {
  var lines = List<Line>(), set: List<Int> = [1, 2]
  while not set.has(0) or rng.chance(0.7) {
    written: Int? = if rng.chance(0.15) { none } else { [0, 3, 4, 5][rng.below(4)] }
    lines.push(Line { written, first: set[rng.below(set.size)], second: set[rng.below(set.size)] })
    if written is some(variable) { set.push_unique(variable) }
  }

  lines
}

fn random_place(edit rng: Rng) -> Place {
  operands = List.filled_by(3, _ => Int(rng.below(3)))
  first_kept = 3 + rng.below(2) * rng.below(3)
  Place {
    kept: List.filled_by(16, i => i).filter(it => {
      if operands.has(it) { rng.chance(0.3) } else { it < 3 or it >= first_kept }
    }),
    for_handler: operands.filter(_ => rng.chance(0.2)),
    operands,
    can_move: rng.chance(0.7),
    can_borrow: rng.chance(0.7),
  }
}

// Returns the pushes and the moves in the tool's build, unless it's refused.
fn built(lines: [Line], place: Place) -> (Int, Int)? {
  var source = "generation g; add check output halt pop jmp"
  if place.can_move { source.add(" mov") }
  if place.can_borrow { source.add(" push") }
  source.add("; recipe div v0 v1 v2")
  for line in lines {
    head = line.written.map(variable => "add v{variable}") else "check"
    source.add("; {head} v{line.first} v{line.second}")
  }

  program = samples.program_of(
    "handle at after failed; at: div {place.operands.map(it => "r{it}").join(" ")}"
      + "; after: {outputs_of(place.kept)}; halt; failed: {outputs_of(place.for_handler)}"
  )

  made = samples.setup_of(source).make(program) catch :unbuildable(_) { return none }

  code = image.decode(made.bytes).routines[0].code
  (code.count(it => it.op is :push), code.count(it => it.op is :mov))
}

test "a recipe borrows as few registers as it can, and is refused only if it can't fit" (
  seed: u32,
) {
  var rng = random.new(seed)
  for _ in 0..20 {
    lines = random_lines(edit rng)
    place = random_place(edit rng)
    expect built(lines, place) == best(lines, place)
  }
}
