// One of three models, beside borrowing_model.tests and size_model.tests. It finds a place's
// smallest chain by trying every register for every name of every recipe, at every depth, and
// compares the tool's sizes with that. Its recipes finish with their inputs and their scratch at
// any point.
//
// So it catches a choice of registers that suits a recipe but not its steps' own recipes, which is
// what refit.stet is for. Its recipes have no circles, labels or long constants, and it doesn't
// judge which helpers are chosen. It takes none of its rules from the tool.
import random { Rng }
import ./bytecode { Op, Ops }
import ./image
import ./samples { outputs_of, pick }
import ./size_model { short_sizes }

const always_there: [Op] = [:li, :add, :add, :check, :jlt]

// Each one's recipes may use those before it.
const lacked: [Op] = [:neg, :div, :jge, :mul, :bnot, :rem, :jeq, :madd]

// In a recipe, the operands are names: its instruction's own in order, and then scratch. Any jump
// goes to its instruction's target.
data Line { op: Op, operands: List<Int> }

data Way { op: Op, lines: List<Line>, names: Int }

// The operands are the lowest registers, and `free` more come after them. The rest are needed on
// every way out. The three lists say which operands are.
data Place {
  op: Op,
  operands: List<Int>,
  free: Int,
  next: List<Int>,
  jump: List<Int>,
  error: List<Int>?,
}

fn Line.written(self) -> Int? {
  if @op.has_result { @operands[0] } else { none }
}

fn Line.inputs(self) -> [Int] { @operands[Int(@op.has_result)..] }

fn Place.visible(self) -> Int { Set.of(@operands).size + @free }

// ## The rules

// Whether every read finds its name's value, and every way out finds the values that it needs.
fn works(way: Way, place: Place, homes: [Int]) -> Bool {
  var holds = List.filled_by(way.names, name => Int(way.op.has_result) <= name < way.op.registers())
  var written = List<Int>()
  for line in way.lines {
    if line.inputs().any(name => not holds[name]) { return false }
    if line.op.can_fail and (place.error else []).any(it => written.has(it)) { return false }
    name = line.written() else continue
    written.push(homes[name])
    for other, home in homes {
      if home == homes[name] { holds[other] = other == name }
    }
  }

  kept = place.jump + place.next.filter(it => not way.op.has_result or it != place.operands[0])
  (holds[0] or not way.op.has_result) and not kept.any(it => written.has(it))
}

// The place of a step, given what's needed after it, and how many registers the recipe can see.
fn place_of(line: Line, next: [Int], jump: [Int], error: List<Int>?, visible: Int) -> Place {
  own = Set.of(line.operands).keys()
  Place {
    op: line.op,
    operands: line.operands.filter_map(it => own.find(it)),
    free: visible - Set.of(own + next + jump + (error else [])).size,
    next: positions(own, next),
    jump: positions(own, jump),
    error: error.map(kept => positions(own, kept)),
  }
}

fn positions(own: [Int], needed: [Int]) -> List<Int> {
  List.filled_by(own.size, i => i).filter(i => needed.has(own[i]))
}

// A recipe's own move that's idle takes `idle_size` bytes, or if that's none, can't be built.
data Model {
  ways: List<Way>,
  can_move: Bool,
  can_borrow: Bool,
  idle_size: Int?,
  helpers: Ops = Ops {},
  sizes: Map<Place, Int?> = Map(),
}

fn Model.smallest(edit self, place: Place) -> Int? {
  op = place.op
  if op is :mov and place.operands[0] == place.operands[1] { return @idle_size }
  if op is :mov {
    return if @can_move { 2 } else { none }
  }

  if not lacked.has(op) {
    return if op is :check { 2 } else { 3 }
  }

  if @sizes.get(place) is some(known) { return known }

  // Only instructions with a result have helpers here, and a call3 takes 4 bytes.
  var best: Int? = if @helpers.has(op) { 4 } else { none }
  for way in @ways.filter(it => it.op == op) {
    is_handled = place.error is not none and way.lines.any(line => line.op.can_fail)
    for borrowed in 0..=if @can_borrow { 16 - place.visible() } else { 0 } {
      // A push, and a pop on each way out. A second way out has two jumps, and perhaps a handler.
      around = if borrowed > 0 and (op.flow.jumps or is_handled) {
        6 * borrowed + 4 + 3 * Int(is_handled)
      } else {
        4 * borrowed
      }

      if best is some(size) and around >= size { break }
      inside = @by_any_homes(way, Place { ..place, free: place.free + borrowed }, []) else continue
      best = min(best else around + inside, around + inside)
    }
  }

  @sizes[place] = best
  best
}

// Free registers are all alike, so of those that no name has yet, this tries only the first.
fn Model.by_any_homes(edit self, way: Way, place: Place, homes: List<Int>) -> Int? {
  name = homes.size
  if name == way.names { return @by_homes(way, place, homes) }
  if Int(way.op.has_result) <= name < way.op.registers() {
    return @by_any_homes(way, place, homes + [place.operands[name]])
  }

  first_unused = 1 + ((homes + place.operands).max() else -1)
  var sizes = List<Int?>()
  for home in 0..min(first_unused + 1, place.visible()) {
    sizes.push(@by_any_homes(way, place, homes + [home]))
  }

  sizes.filter_map(size => size).min()
}

fn Model.by_homes(edit self, way: Way, place: Place, homes: [Int]) -> Int? {
  if not works(way, place, homes) { return none }
  var size = 0, next = copy place.next
  if way.op.has_result {
    next = next.filter(it => it != place.operands[0]) + [homes[0]]
    if homes[0] != place.operands[0] and not @can_move { return none }
    if homes[0] != place.operands[0] { size += 2 }
  }

  for named in way.lines.reversed() {
    line = Line { op: named.op, operands: named.operands.map(name => homes[name]) }
    jump: List<Int> = if line.op.flow.jumps { place.jump } else { [] }
    error: List<Int>? = if line.op.can_fail { place.error } else { none }
    size += try @smallest(place_of(line, next, jump, error, place.visible()))
    next = next.filter(it => it != line.written()) + line.inputs() + jump + (error else [])
  }

  size
}

// ## Drawing tables and places, and writing them as text

fn random_way(edit rng: Rng, op: Op, plain: [Op], earlier: [Op]) -> Way {
  first_scratch = op.registers()
  names = first_scratch + 1 + rng.below(3)
  writable = List.filled_by(names, i => i).filter(i => i >= first_scratch or i < Int(op.has_result))
  var set = List.filled_by(Int(op.inputs), i => Int(op.has_result) + i), lines = List<Line>()
  while (op.has_result and not set.has(0)) or lines.size < 2 or rng.chance(0.5) {
    step = pick(edit rng, if earlier.is_empty() or rng.chance(0.3) { plain } else { earlier })
    if (step.can_fail and not op.can_fail) or (step.flow.jumps and not op.flow.jumps) { continue }

    // Reading the latest values leaves many that are last read by a step that's replaced.
    latest = if rng.chance(0.6) { set.last_items(2) } else { set[..] }
    var operands = List.filled_by(Int(step.inputs), _ => pick(edit rng, latest))
    if step.has_result {
      operands.insert(0, pick(edit rng, writable))
      set.push(operands[0])
    }

    lines.push(Line { op: step, operands })
  }

  Way { op, lines, names }
}

fn random_place(edit rng: Rng) -> Place {
  op = pick(edit rng, lacked)
  operands = List.filled_by(op.registers(), _ => Int(rng.below(3)))
  next = operands.filter(_ => rng.chance(0.3))
  jump = operands.filter(_ => op.flow.jumps and rng.chance(0.3))
  kept = operands.filter(_ => rng.chance(0.3))
  error: List<Int>? = if op.can_fail and rng.chance(0.7) { kept } else { none }
  visible = Set.of(operands).size + pick(edit rng, [0, 0, 1, 1, 1, 2, 2, 3, 5])
  place_of(Line { op, operands }, next, jump, error, visible)
}

fn Line.source(self) -> Text {
  last = if @op.flow.jumps { "to" } else if @op is :li { "1" } else { "" }
  "{@op} {@operands.map(it => "r{it}").join(" ")} {last}"
}

fn Model.source(self) -> Text {
  var text = "generation g; li add check jlt output halt jmp"
  if @can_move { text.add(" mov") }
  if @can_borrow { text.add(" push pop") }
  for way in @ways {
    head = Line { op: way.op, operands: List.filled_by(way.op.registers(), i => i) }
    text.add("; recipe {head.source()}; {way.lines.map(line => line.source()).join("; ")}")
  }

  text
}

fn Place.line(self) -> Text { Line { op: @op, operands: @operands }.source() }

fn Place.source(self, line: Str) -> Text {
  others = List.filled_by(16, i => i)[@visible()..].map(it => it)
  var text = "at: {line}"
  for (label, needed) in [("after", @next), ("to", @jump), ("failed", @error else [])] {
    text.add("; {label}: {outputs_of(needed + others)}; halt")
  }

  if @error is none { text } else { "handle at to failed; {text}" }
}

// The bytes that the tool gives the place, with short jumps, unless it's refused.
fn built_size(table: Str, place: Place) -> Int? {
  program = samples.program_of(place.source(place.line()))
  made = samples.setup_of(table).make(program) catch :unbuildable(_) { return none }

  short_sizes(image.decode(made.bytes))[0] - short_sizes(samples.program_of(place.source("")))[0]
}

fn random_model(edit rng: Rng, plain: [Op]) -> Model {
  var ways = List<Way>()
  for i, op in lacked {
    for _ in 0..1 + rng.below(2) { ways.push(random_way(edit rng, op, plain, lacked[..i])) }
  }

  Model { ways, can_move: rng.chance(0.6), can_borrow: rng.chance(0.5), idle_size: 0 }
}

// ## The tests

test "no choice of registers makes a chain smaller, or fits one that's refused" (seed: u32) {
  set_time_limit(120s)
  var rng = random.new(seed)
  var model = random_model(edit rng, always_there)
  table = model.source()
  Log.line("table {table}")
  for _ in 0..8 {
    place = random_place(edit rng)
    expect (place, built_size(table, place)) == (place, model.smallest(place))
  }
}

test "with moves in recipes, no choice of registers does better unless it makes those idle" (
  seed: u32,
) {
  set_time_limit(120s)
  var rng = random.new(seed)
  var lucky = random_model(edit rng, always_there + [:mov, :mov])
  var plain = Model { ..lucky, idle_size: if lucky.can_move { 2 } else { none } }
  table = plain.source()
  Log.line("table {table}")
  for _ in 0..8 {
    place = random_place(edit rng)
    built = built_size(table, place)
    if plain.smallest(place) is some(most) { expect built is some(size) and size <= most }
    expect (built is none) == (lucky.smallest(place) is none)
    if built is some(size) {
      expect lucky.smallest(place) is some(least) and least <= size
    }
  }
}

test "with any set of helpers, no choice of registers makes a chain smaller" (seed: u32) {
  set_time_limit(120s)
  var rng = random.new(seed)
  var model = random_model(edit rng, always_there)
  setup = samples.setup_of(model.source().replace("halt", "halt call3 ret"))
  places = List.filled_by(12, _ => random_place(edit rng))
  routines = List.filled_by(places.size, i => "{places[i].source(places[i].line())}; routine f{i}")
  program = samples.program_of(routines.join(";"))
  planner = setup.planner(program)
  planned = planner.plan(Ops { bits: rng.next() & rng.next() })
  model.helpers = planned.helpers
  for i, place in places {
    node = planner.surveys[i].missing[0].site_ref.node
    expect (place, planned.choices[node]?.size) == (place, model.smallest(place))
  }
}
