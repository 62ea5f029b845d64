// Makes one generation's build of a program.
import ./bytecode { Op, Ops, Position, Program, uses_only }
import ./image { max_bytes }
import ./plan { Plan, Planner, has_gap, is_gap }
import ./recipe { Recipe }
import ./refusal { Reason }
import ./source { Source }
import ./twins { Merged }

pub type Build {
  pub readonly bytes: List<u8>,
  pub readonly supported: Ops,
  pub readonly replaced: Size,
  pub readonly helpers: Ops,

  // A trace makes the build's plan again, so it has to ask for the same helpers. `helpers` won't
  // do, since trying one that was then left out can change which registers the others get.
  pub readonly wanted: Ops,
}
  // A terminal that loads these bytes finds only instructions that it understands.
  claim if image.decode(@bytes) returns loaded {
    every routine in loaded.routines { uses_only(routine.code, @supported) }
  }

// Whether the bytes are what this planner writes for the build's plan.
pub spec fn Build.is_made_by(self, planner: Planner) -> Bool {
  @supported == planner.supported()
    and if planner.plan(@wanted) returns planned {
      @helpers == planned.helpers
        and planned.can_build_for(@supported)
        and if image.encode(planner.carry_out(planned)) returns bytes { @bytes == bytes }
    }
}

pub spec fn Build.is_made_from(self, program: Program, recipes: [Recipe]) -> Bool {
  if Planner(program, @supported, recipes) returns planner { @is_made_by(planner) }
}

pub type Refusal = unbuildable(List<Obstacle>) | too_large

// The first place where one kind of instruction can't be built. Positions count from 0.
pub data Obstacle { op: Op, routine: Size, at: Size, reason: Reason }

// Whether the program has the instruction there, the generation lacks it, and the reason is true.
spec fn Obstacle.is_true_of(self, program: Program, supported: Ops, recipes: [Recipe]) -> Bool {
  @routine < program.routines.size
    and @at < program.routines[@routine].code.size
    and program.routines[@routine].code[@at].op == @op
    and not supported.has(@op)
    and @reason.is_true_of(@op, supported, recipes)
}

pub fn make(program: Program, supported: Ops, recipes: [Recipe]) -> Build fails Refusal {
  // A terminal is never given an instruction that it doesn't understand.
  claim before image.encode(built) {
    every routine in built.routines { uses_only(routine.code, supported) }
  }

  claim if succeeds {
    result.supported == supported and result.is_made_from(program, recipes)
  }

  // A refusal names at least one instruction, and says only what's true.
  claim if fails :unbuildable(found) {
    not found.is_empty()
      and every obstacle in found { obstacle.is_true_of(program, supported, recipes) }
  }

  // The build can't be made as small without any one of its helpers, or without them all.
  claim if succeeds {
    every op: Op {
      if result.helpers.has(op) {
        planned = Planner(program, supported, recipes)
        build_within(planned, result.helpers.toggled(op), result.bytes.size) is none
          and build_within(planned, Ops {}, result.bytes.size) is none
      }
    }
  }

  planner = Planner(program, supported, recipes)
  var every_helper = Ops {}
  for candidate in planner.candidates { every_helper.add(candidate.op) }

  // If this plan can't build an instruction, no plan can.
  generous = planner.plan(every_helper)
  if generous.least_size is none {
    fail :unbuildable(obstacles(program, planner, generous, supported, recipes))
  }

  // Helpers that call each other may only pay together, or only apart, so search from both ends.
  from_all = improve(planner, generous)
  from_none = improve(planner, planner.plan(Ops {}, :quick))
  best = if is_smaller(from_all, from_none) { from_all } else { from_none }
  chosen = planner.plan(best.helpers)
  if not chosen.could_fit(max_bytes) { fail :too_large }

  // The first build may be too large, and still fit once its idle helpers are gone.
  made = drop_idle_helpers(planner, Build(planner, chosen))
  if made.bytes.size > max_bytes { fail :too_large }
  made
}

fn obstacles(
  program: Program,
  planner: Planner,
  failed: Plan,
  supported: Ops,
  recipes: [Recipe],
) -> List<Obstacle> {
  proved require planner.program == program and planner.supported() == supported
  claim if has_gap(planner.surveys, failed.choices) { not result.is_empty() }
  claim every obstacle in result { obstacle.is_true_of(program, supported, recipes) }

  var found = List<Obstacle>()
  for i, routine in program.routines {
    for done, lacked in planner.surveys[i].missing {
      invariant every it in planner.surveys[i].missing[..done] {
        not is_gap(it, failed.choices) or not found.is_empty()
      }

      op = routine.code[lacked.at].op
      if failed.choices[lacked.site_ref.node] is none and not found.any(known => known.op == op) {
        reason = refusal.reason_for(op, supported, recipes)
        found.push(Obstacle { op, routine: i, at: lacked.at, reason })
      }
    }
  }

  found
}

fn is_smaller(first: Plan, second: Plan) -> Bool {
  size = first.least_size else return false
  not second.could_fit(size)
}

// Adds or removes one helper at a time, for as long as that lowers a quick plan's size.
fn improve(planner: Planner, take start: Plan) -> Plan {
  var best = start
  loop {
    before = best.helpers
    for candidate in planner.candidates {
      other = planner.plan(best.helpers.toggled(candidate.op), :quick)
      if is_smaller(other, best) { best = other }
    }

    if best.helpers == before { return best }
  }
}

// A plan's size leaves out long jumps, so it's the real files that settle whether a helper stays.
// The result is smaller than a build without any one of its helpers, and than one without them all.
fn drop_idle_helpers(planner: Planner, take start: Build) -> Build {
  proved require start.is_made_by(planner)
  claim result.is_made_by(planner) and result.bytes.size <= (old start).bytes.size
  claim every op: Op {
    if result.helpers.has(op) {
      build_within(planner, result.helpers.toggled(op), result.bytes.size) is none
        and build_within(planner, Ops {}, result.bytes.size) is none
    }
  }

  var best = start
  while with_fewer_helpers(planner, best) is some(leaner) { best = leaner }
  best
}

// Returns a build with fewer helpers that's no larger, if it finds one.
fn with_fewer_helpers(planner: Planner, current: Build) -> Build? {
  claim if result is some(leaner) {
    leaner.is_made_by(planner) and leaner.bytes.size <= current.bytes.size
  }

  claim every op: Op {
    if result is none and current.helpers.has(op) {
      build_within(planner, current.helpers.toggled(op), current.bytes.size) is none
        and build_within(planner, Ops {}, current.bytes.size) is none
    }
  }

  var subsets = Op.all.filter(op => current.helpers.has(op)).map(op => current.helpers.toggled(op))
  if not subsets.is_empty() { subsets.push_unique(Ops {}) }
  prove every op: Op {
    if current.helpers.has(op) {
      subsets.has(current.helpers.toggled(op)) and subsets.has(Ops {})
    }
  }

  for subset in subsets {
    if build_within(planner, subset, current.bytes.size) is some(leaner) { return leaner }
  }

  none
}

// Returns the build with at most these helpers, unless there's none or it has more bytes than this.
fn build_within(planner: Planner, helpers: Ops, bytes: Size) -> Build? {
  claim if result is some(made) {
    made.is_made_by(planner) and made.bytes.size <= bytes and every op: Op {
      if made.helpers.has(op) { helpers.has(op) }
    }
  }

  claim if result is none and planner.plan(helpers).least_size is some(least) and least <= bytes {
    image.encode(planner.carry_out(planner.plan(helpers))).size > bytes
  }

  chosen = planner.plan(helpers)
  if not chosen.could_fit(bytes) { return none }
  made = Build(planner, chosen)
  if made.bytes.size <= bytes { made } else { none }
}

// This takes the plan, so that its graphs are freed before the next one is made.
fn Build.new(planner: Planner, take chosen: Plan) -> Build {
  proved require chosen.can_build_for(planner.supported())
    and if planner.plan(chosen.wanted) returns planned { identical(planned, chosen) }
  claim result.is_made_by(planner) and result.wanted == (old chosen).wanted

  built = planner.carry_out(chosen)
  bytes = image.encode(built)
  proof image.reads_back(built)  // So what a terminal loads has only supported instructions too.
  Build {
    bytes,
    supported: planner.supported(),
    replaced: planner.surveys.sum(survey => survey.missing.size),
    helpers: chosen.helpers,
    wanted: chosen.wanted,
  }
}

// How much larger the file would be with just the other helpers, or none if there'd be no such
// file.
pub fn saving(planner: Planner, made: Build, helper: Op) -> Int? {
  without = try build_within(planner, made.helpers.toggled(helper), max_bytes)
  without.bytes.size - made.bytes.size
}

pub fn Build.summary(self, merged: Merged) -> Text {
  size = @bytes.size.with_noun("byte", "bytes")
  replaced = @replaced.with_noun("instruction", "instructions")
  names = Op.all.filter(op => @helpers.has(op)).map(op => op.name)
  helpers = if names.is_empty() { "no helpers" } else { "helpers for {names.join(" ")}" }
  line = "{size}, {replaced} replaced, {helpers}"
  dropped = merged.dropped()
  if dropped == 0 { line } else { "{line}, {dropped.with_noun("twin", "twins")} dropped" }
}

pub fn Refusal.lines(self, given: Source, merged: Merged) -> List<Text> {
  match self {
    :too_large => ["the build would be larger than {max_bytes >> 20} MiB"]
    :unbuildable(obstacles) => obstacles.map(obstacle => {
      Obstacle { op, routine, at, reason } = obstacle
      position = merged.original(Position { routine, at })
      name = given.program.routines[position.routine].name
      place = given.place(position)
      "can't build {op} (instruction {at + 1} of {name}, {place}): {reason.message()}"
    })
  }
}
