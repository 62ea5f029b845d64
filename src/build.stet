// Makes one generation's build of a program.
import ./bytecode { Op, Ops, Program }
import ./chains { Graph }
import ./image
import ./recipe { Recipe }
import ./refusal { Reason }
import ./rewrite

// Terminals have 24-bit addresses.
pub const max_bytes = 1 << 24

pub data Build { bytes: List<u8>, replaced: Size }

pub type Refusal = unbuildable(List<Obstacle>) | too_large

// The first place where one kind of instruction can't be built. `at` counts from 0.
pub data Obstacle { op: Op, routine: Text, at: Size, reason: Reason }

pub fn make(program: Program, supported: Ops, recipes: [Recipe]) -> Build fails Refusal {
  var graph = Graph(supported, recipes)
  surveys = program.routines.map(routine => rewrite.survey(edit graph, routine))
  choices = graph.solve()

  var obstacles = List<Obstacle>(), expanded_bytes = 0
  for i, routine in program.routines {
    for place in surveys[i].places {
      op = routine.code[place.at].op
      if choices[place.placement.node] is some(choice) {
        expanded_bytes += choice.size
      } else if not obstacles.any(known => known.op == op) {
        reason = refusal.explain(op, supported, recipes)
        obstacles.push(Obstacle { op, routine: routine.name, at: place.at, reason })
      }
    }
  }

  if not obstacles.is_empty() { fail :unbuildable(obstacles) }
  if expanded_bytes > max_bytes { fail :too_large }

  routines = List.filled_by(surveys.size, i => {
    rewrite.expand(program.routines[i], surveys[i], graph, choices)
  })

  bytes = image.encode(Program { routines })
  if bytes.size > max_bytes { fail :too_large }
  Build { bytes, replaced: surveys.sum(survey => survey.places.size) }
}

pub fn Build.summary(self) -> Text {
  "{@bytes.size.with_noun("byte", "bytes")}, {@replaced.with_noun("instruction", "instructions")} replaced"
}

pub fn Refusal.lines(self) -> List<Text> {
  match self {
    :too_large => ["the build would be larger than {max_bytes >> 20} MiB"]
    :unbuildable(obstacles) => obstacles.map(obstacle => {
      Obstacle { op, routine, at, reason } = obstacle
      "can't build {op} (instruction {at + 1} of {routine}): {reason.message()}"
    })
  }
}
