// Leads from the bytes of a build back to the program that it was made from.
import ./build { Build }
import ./bytecode { Op, Position }
import ./image { Loaded }
import ./plan { Plan, Planner }
import ./recipe { Recipe }
import ./source { Source }
import ./twins { Merged, Twins }

pub type Trace {
  pub readonly made: read Build,
  pub readonly merged: read Merged,
  pub readonly twins: Twins,
  pub readonly planner: Planner,
  pub readonly plan: Plan,
  pub readonly file: Loaded,  // The build's bytes, read back.

  // For each routine that's kept, the position in the build where each instruction starts.
  starts: List<List<u32>>,
}
  // It's the very file and the very plan of the build.
  claim @made.is_made_by(@planner) and @planner.program == @merged.program()
  claim if @planner.plan(@made.wanted) returns plan { identical(@plan, plan) }
  claim image.load(@made.bytes) returns loaded and @file == loaded
  claim if @planner.starts(@plan) returns starts { @starts == starts }

// An instruction's position is that in the given program, which has its twins.
pub type Origin = instruction(Position) | helper(Op)

pub fn Origin.text(self, given: Source) -> Text {
  match self {
    :instruction(position) => given.place_in_routine(position)
    :helper(op) => "helper {op}"
  }
}

// This plans the program again, so that a build needn't keep what only a trace would use.
pub fn Trace.new(made: Build, merged: Merged, recipes: [Recipe]) -> Trace {
  proved require made.is_made_from(merged.program(), recipes)
  claim identical(result.made, made) and identical(result.merged, merged)

  planner = Planner(merged.program(), made.supported, recipes)
  plan = planner.plan(made.wanted)
  starts = planner.starts(plan)
  file = image.load(made.bytes) catch _ { panic("a terminal can load any build") }
  Trace { made, merged, twins: Twins(merged), planner, plan, file, starts }
}

// Returns none if no instruction of the build starts at this place.
pub fn Trace.origin(self, routine: Int, offset: Int) -> Origin? {
  // An answer is for a place where an instruction starts, in the bytes that came from its origin.
  claim if result is some(found) {
    offsets = @file.offsets[routine]
    any built_at in 0..offsets.size - 1 {
      offsets[built_at] == offset and match found {
        :instruction(position) => position.routine == @merged.kept[routine]
          and @starts[routine][position.at] <= built_at
          and if @starts[routine].get(position.at + 1) is some(next) { built_at < next }
        :helper(_) => routine >= @planner.program.routines.size
      }
    }
  }

  offsets = try @file.offsets.get(routine)
  built_at = offsets.partition_point(it => it < offset)
  if built_at >= offsets.size - 1 or offsets[built_at] != offset { return none }
  if @helper_at(routine) is some(op) { return :helper(op) }

  // An instruction that came to nothing starts where the next one does, so this takes the last.
  at = @starts[routine].partition_point(it => it <= built_at) - 1
  :instruction(@merged.original(Position { routine, at }))
}

// Returns the origin in each twin that could have been running. Twins share their code, so only a
// call tells them apart, and a failed run lists each place just before the call that led to it.
pub fn Trace.in_twins(self, origin: Origin, next: Origin?) -> List<Origin> {
  :instruction(position) = origin else return [origin]
  caller: Position? = if next is some(:instruction(call)) { call } else { none }
  @twins.could_be(position.routine, caller)
    .map(routine => { Origin.instruction(Position { routine, at: position.at }) })
}

// The offsets in the build where one of the merged program's instructions starts and ends.
pub fn Trace.span(self, position: Position) -> (u32, u32) {
  Position { routine, at } = position
  offsets = @file.offsets[routine]
  (offsets[@starts[routine][at]], offsets[@starts[routine][at + 1]])
}

// Returns none for one of the program's own routines.
fn Trace.helper_at(self, routine: Size) -> Op? {
  body = try @plan.bodies.get(routine - @planner.program.routines.size)
  @planner.candidates[body.candidate].op
}
