// One of three models, beside borrowing_model.tests and register_model.tests. It works out the
// smallest builds from the rules alone, and compares real files with them.
//
// So it catches miscounted bytes, a wrong choice among recipes that may lead in circles, and a
// helper that doesn't pay. It can't tell which register is best. Its recipes keep their inputs and
// all their scratch in use to the end, so all that matters of a place is how many registers are
// free. It takes none of its rules from the tool.
import random { Rng }
import ./assembly
import ./build
import ./bytecode { Op, Program }
import ./catalog
import ./image
import ./samples { pick }

const always_there = "li add store input output"
const lacked: [Op] = [:mul, :bor, :div, :rem, :check, :addi, :muli, :jlt, :jge]

// What else a generation has. A move takes 2 bytes, or 3 by its recipe.
data Means { move_size: Int?, can_borrow: Bool, can_jump: Bool }

table Constant | value: Int | size: Int {
  small        | -64        | 1
  medium       | 64         | 2
  large        | 2147483647 | 5
}

// A recipe computes its result last, moves it from scratch last, or starts writing it first.
type Ending = computed | moved | early

data Use {
  op: Op,
  is_in_place: Bool,    // Its result is also its first input.
  constant: Constant?,  // If this is none, it takes the constant of the recipe's own instruction.
}

// Each scratch register starts as a constant, or if that's none, as the instruction's own.
data Way { op: Op, scratch: List<Constant?>, uses: List<Use>, ending: Ending }

data Place {
  op: Op,
  operands: Int,  // How many different registers it names.
  free: Int,
  is_in_place: Bool,
  is_handled: Bool,
  handler_reads_result: Bool,
  constant: Constant,
}

// ## The rules

// The opcode, two registers to a byte, the constant and a short jump's distance.
fn plain_size(op: Op, constant: Constant) -> Int {
  constant_size = if op.number is :constant { constant.size } else { 0 }
  1 + op.registers().ceil_div(2) + constant_size + Int(op.flow.jumps)
}

// A push, and a pop on each way out. Each further way out has its own jump, and is jumped over.
fn borrowing_size(count: Int, place: Place, means: Means) -> Int? {
  if count == 0 { return 0 }
  if not means.can_borrow { return none }
  if not place.op.flow.jumps and not place.is_handled { return 4 * count }
  if not means.can_jump { return none }
  handler_size = if place.is_handled { 3 } else { 0 }
  6 * count + 4 + handler_size
}

// The smallest size found so far for each place.
data Model {
  ways: List<Way>,
  means: Means,
  helpers: List<Op> = [],
  sizes: Map<Place, Int?> = Map(),
}

fn Model.known(edit self, place: Place) -> Int? { @sizes.get_or_insert(place, none) }

fn Model.by_recipe(edit self, way: Way, place: Place) -> Int? {
  has_result = place.op.has_result
  is_result_busy = place.is_in_place or place.handler_reads_result
  is_early = has_result and way.ending is :early
  wanted = way.scratch.size + Int(is_early)
  available = place.free + Int(has_result and not is_result_busy)
  borrowed = max(wanted - available, 0)

  var size = try borrowing_size(borrowed, place, @means)
  size += way.scratch.sum(constant => plain_size(:li, constant else place.constant) + 2)
  if is_early { size += plain_size(:li, :small) }
  size += 2 * Int(place.op.inputs)
  if has_result and way.ending is not :moved { size += 3 }
  if has_result and is_result_busy and way.ending is not :computed { size += try @means.move_size }

  for step in way.uses {
    size += 2 + try @known(Place {
      op: step.op,
      operands: if step.is_in_place and step.op.inputs == 1 { 1 } else { 2 },
      free: available + borrowed - wanted,
      is_in_place: step.is_in_place,
      is_handled: place.is_handled and step.op.can_fail,
      handler_reads_result: false,
      constant: step.constant else place.constant,
    })
  }

  size
}

fn Model.by_borrowing_first(edit self, place: Place) -> Int? {
  var sizes = List<Int>()
  for count in 1..=16 - place.free - place.operands {
    around = try borrowing_size(count, place, @means)
    if @known(Place { ..place, free: place.free + count }) is some(size) {
      sizes.push(around + size)
    }

    // With one way out, borrowing one at a time costs the same.
    if not place.op.flow.jumps and not place.is_handled { break }
  }

  sizes.min()
}

// A call2 takes 4 bytes, and needs a register for its result even if that's not wanted.
fn Model.by_helper(self, place: Place) -> Int? {
  if not @helpers.has(place.op) { return none }
  4 + try borrowing_size(Int(not place.op.has_result and place.free == 0), place, @means)
}

// Tries everything at every place, again and again, until nothing gets smaller.
fn Model.smallest(edit self, wanted: Place) -> Int? {
  _ = @known(wanted)
  loop {
    before = copy @sizes
    for place, _ in before {
      var sizes: List<Int?> = [@by_borrowing_first(place), @by_helper(place)]
      for way in @ways.filter(it => it.op == place.op) { sizes.push(@by_recipe(way, place)) }
      @sizes[place] = sizes.filter_map(size => size).min()
    }

    if @sizes == before { return @known(wanted) }
  }
}

// The size of a file with one routine of these places, and these helpers, of which each may call
// those before it. This is exact if there are no jumps or handlers.
fn file_size(ways: [Way], means: Means, places: [Place], helpers: [Op]) -> Int? {
  var code_sizes = List<Int>()
  for i, op in helpers {
    var model = Model { ways, means, helpers: helpers[..i] }
    body = Place {
      op,
      operands: op.registers(),
      free: 16 - op.registers(),
      is_in_place: false,
      is_handled: false,
      handler_reads_result: false,
      constant: :small,
    }

    ret_size = if op.has_result { 2 } else { 0 }
    code_sizes.push(ret_size + try model.smallest(body))
  }

  var model = Model { ways, means, helpers }, main_size = 0
  for place in places { main_size += place.other_bytes() + try model.smallest(place) }
  code_sizes.push(main_size)
  5 + code_sizes.sum(size => size + if size < 128 { 2 } else if size < 16_384 { 3 } else { 4 })
}

// Every helper that can be built, in an order that lets it be.
fn possible_helpers(ways: [Way], means: Means, ops: [Op]) -> List<Op> {
  var helpers = List<Op>()
  for _ in ops {
    for op in ops {
      if op.number is not :absent or helpers.has(op) { continue }
      if file_size(ways, means, [], helpers + [op]) is not none { helpers.push(op) }
    }
  }

  helpers
}

fn orders_of(ops: [Op]) -> List<List<Op>> {
  if ops.is_empty() { return [[]] }
  ops.flat_map(first => orders_of(ops.filter(op => op != first)).map(rest => [first] + rest))
}

fn smallest_in_any_order(ways: [Way], means: Means, places: [Place], helpers: [Op]) -> Int? {
  orders_of(helpers).filter_map(order => file_size(ways, means, places, order)).min()
}

// ## Drawing tables and programs, and writing them as text

fn random_constant(edit rng: Rng, op: Op) -> Constant? {
  if op.number is :constant and rng.chance(0.6) { none } else { pick(edit rng, Constant.all) }
}

fn random_ways(edit rng: Rng, ops: [Op]) -> List<Way> {
  List.filled_by(3 * ops.size, _ => {
    op = pick(edit rng, ops)
    uses = List.filled_by(rng.below(3), _ => {
      step = pick(edit rng, ops)
      Use {
        op: step,
        is_in_place: step.has_result and rng.chance(0.5),
        constant: random_constant(edit rng, op),
      }
    })

    // A recipe with no steps to replace is the longer for it, or it would always win.
    scratch_count = 1 + rng.below(if uses.is_empty() { 7 } else { 2 })
    scratch = List.filled_by(scratch_count, _ => random_constant(edit rng, op))
    Way { op, scratch, uses, ending: pick(edit rng, Ending.all) }
  })
}

fn comes_before(ops: [Op], first: Op, second: Op) -> Bool {
  ops.find(second) is some(end) and ops[..end].has(first)
}

fn random_means(edit rng: Rng) -> Means {
  Means {
    move_size: if rng.chance(0.2) { none } else { 2 + rng.below(2) },
    can_borrow: rng.chance(0.8),
    can_jump: rng.chance(0.8),
  }
}

fn random_place(edit rng: Rng, ops: [Op]) -> Place {
  op = pick(edit rng, ops)
  is_handled = op.can_fail and rng.chance(0.5)
  is_in_place = op.has_result and rng.chance(0.5)
  Place {
    op,
    operands: op.registers() - Int(is_in_place),
    free: pick(edit rng, [0, 0, 1, 2, 3, 5, 13]),
    is_in_place,
    is_handled,
    handler_reads_result: is_handled and op.has_result and rng.chance(0.5),
    constant: pick(edit rng, Constant.all),
  }
}

fn line(op: Op, result: Str, inputs: [Text], constant: Str, label: Str) -> Text {
  var words: List<Text> = ["{op}"]
  if op.has_result { words.push(result) }
  words.extend(inputs[..Int(op.inputs)])
  if op.number is :constant { words.push(constant) }
  if op.flow.jumps { words.push(label) }
  words.join(" ") + "\n"
}

fn constant_source(constant: Constant?) -> Text { constant.map(it => "{it.value}") else "k" }

fn Way.source(self) -> Text {
  var text = "recipe " + line(@op, "d", ["a", "b"], "k", "to")
  for i, constant in @scratch { text.add("li t{i} {constant_source(constant)}\n") }
  if @op.has_result and @ending is :early { text.add("li d 0\n") }
  for i, step in @uses {
    inputs: List<Text> = [if step.is_in_place or not step.op.has_result { "t0" } else { "a" }, "a"]
    label = if @op.flow.jumps and i == 0 { "to" } else { "after{i}" }
    text.add(
      line(step.op, "t0", inputs, constant_source(step.constant), label) + "after{i}: store t0 t0\n"
    )
  }

  for i in 0..@scratch.size { text.add("store t{i} t{i}\n") }
  for input in ["a", "b"][..Int(@op.inputs)] { text.add("store {input} {input}\n") }
  if not @op.has_result { return text }
  text + match @ending {
    :computed => "add d t0 t0\n"
    :moved => "mov d t0\n"
    :early => "add d d t0\n"
  }
}

fn table_source(ways: [Way], means: Means) -> Text {
  var text = "generation g\n{always_there}\n"
  if means.can_borrow { text.add("push pop\n") }
  if means.can_jump { text.add("jmp\n") }
  if means.move_size == 2 { text.add("mov\n") }
  if means.move_size == 3 { text.add("band\nrecipe mov d a\nband d a a\n") }
  text + ways.map(way => way.source()).join("")
}

// Reads every register, has the place's instruction, and prints all the registers that aren't free.
// That's 33 lines, less one for each free register.
fn Place.source(self, edit rng: Rng, id: Int) -> Text {
  var names = List.filled_by(16, i => "r{i}")
  var text = names.map(name => "input {name}\n").join("")
  rng.shuffle(edit names)
  if @is_handled {
    text.add("handle at{id} all{id} {if @handler_reads_result { "all" } else { "others" }}{id}\n")
  }

  first_input = Int(@op.has_result and not @is_in_place)
  text.add("at{id}: " + line(@op, names[0], names[first_input..], "{@constant.value}", "all{id}"))
  text.add("all{id}: ")
  if not @op.has_result { text.add("others{id}: ") }
  for i, name in names[..16 - @free] {
    text.add("output {name}\n")
    if i == 0 and @op.has_result { text.add("others{id}: ") }
  }

  text
}

fn Place.other_bytes(self) -> Int {
  2 * (32 - @free) + if @is_handled { 3 } else { 0 }
}

fn program_source(edit rng: Rng, routines: [List<Place>]) -> Text {
  var text = ""
  for i, places in routines {
    text.add("routine f{i}\n")
    for id, place in places { text.add(place.source(edit rng, id)) }
  }

  text
}

fn make(edit rng: Rng, routines: [List<Place>], table: Str) -> build.Build {
  parsed = catalog.parse(table)
  program = assembly.parse(program_source(edit rng, routines))
  build.make(program, parsed.generations[parsed.generations.size - 1].supported, parsed.recipes)
}

// Each routine's bytes, counting every jump and handler at its shortest.
pub fn short_sizes(program: Program) -> List<Int> {
  program.routines.map(
    routine => 3 * routine.handlers.size + routine.code.sum(instruction => {
      number = instruction.number
      plain_size(
        instruction.op,
        if -64 <= number < 64 { :small } else if number < 8192 { :medium } else { :large },
      )
    })
  )
}

// ## The tests

test "each place gets its smallest chain, and only those that have none are refused" (seed: u32) {
  var rng = random.new(seed)
  ways = random_ways(edit rng, lacked)
  means = random_means(edit rng)
  table = table_source(ways, means)
  var model = Model { ways, means }
  places = List.filled_by(12, _ => random_place(edit rng, lacked))

  var possible = List<List<Place>>(), sizes = List<Int>()
  var obstacles = List<(Op, Int)>(), at = 16
  for place in places {
    if model.smallest(place) is some(size) {
      possible.push([place])
      sizes.push(size + place.other_bytes())
    } else if not obstacles.any(((op, _)) => op == place.op) {
      obstacles.push((place.op, at))
    }

    at += 33 - place.free
  }

  if not possible.is_empty() {
    expect short_sizes(image.decode(make(edit rng, possible, table).bytes)) == sizes
  }

  var refused = List<(Op, Int)>()
  _ = make(edit rng, [places], table) catch :unbuildable(found) {
    refused = found.map(obstacle => (obstacle.op, Int(obstacle.at)))
  }

  expect refused == obstacles
}

test "a file is larger without any one of its helpers, and without them all" (seed: u32) {
  set_time_limit(120s)
  var rng = random.new(seed)
  ops: List<Op> = [:mul, :bor, :div, :check, :addi]
  ways = random_ways(edit rng, ops)
  means = random_means(edit rng)
  places = List.filled_by(1 + rng.below(14), _ => {
    Place { ..random_place(edit rng, ops), is_handled: false, handler_reads_result: false }
  })

  table = "{table_source(ways, means)}generation with_calls\ng call2 ret"
  made = make(edit rng, [places], table) catch :unbuildable(_) {
    expect file_size(ways, means, places, possible_helpers(ways, means, ops)) is none
    return
  }

  // The file doesn't say which helper is which, so try each order that gives its size.
  size = made.bytes.size
  expect orders_of(ops.filter(op => made.helpers.has(op))).any(order => {
    fewer = order.flat_map(dropped => [order.filter(op => op != dropped), []])
    file_size(ways, means, places, order) == size
      and fewer.filter_map(rest => file_size(ways, means, places, rest)).all(other => other > size)
  })
}

test "without circles, no other order of the same or fewer helpers does better" (seed: u32) {
  set_time_limit(120s)
  var rng = random.new(seed), ops: List<Op> = [:mul, :bor, :div, :check]
  rng.shuffle(edit ops)
  ways = (random_ways(edit rng, ops) + random_ways(edit rng, ops)).filter(
    way => way.uses.all(step => comes_before(ops, step.op, way.op))
  )
  means = random_means(edit rng)
  places = List.filled_by(14, _ => {
    Place { ..random_place(edit rng, ops), is_handled: false, handler_reads_result: false }
  })

  table = "{table_source(ways, means)}generation with_calls\ng call2 ret"
  made = make(edit rng, [places], table) catch :unbuildable(_) {
    expect file_size(ways, means, places, possible_helpers(ways, means, ops)) is none
    return
  }

  helpers = ops.filter(op => made.helpers.has(op))
  expect smallest_in_any_order(ways, means, places, helpers) == made.bytes.size
  for dropped in helpers {
    fewer = smallest_in_any_order(ways, means, places, helpers.filter(op => op != dropped))
    if fewer is some(size) { expect size > made.bytes.size }
  }
}
