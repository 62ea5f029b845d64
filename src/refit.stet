// Finds the choices of registers that make chains smaller, and adds them to the graph.
//
// A graph starts with a few choices for each recipe, made without regard to its steps' own recipes.
// There are far too many to list the rest. So this looks only at the sites where registers have
// cost something, searches for each one's best choice at its steps' present sizes, and does that
// again until no site gets smaller.
import ./bytecode { Instruction, Ops, Renaming, register_count }
import ./chains { Choice, Expansion, Graph, enormous }
import ./coloring { Budget, Toll, Tolled }
import ./draft { Draft, Step }
import ./helper
import ./ideal { Ideals }
import ./layout
import ./liveness { Needs }
import ./recipe { Recipe, kept_for_handler }
import ./registers { all_registers, no_registers, only, read_by, written_by }
import ./site { Site }

// Returns a choice for each node. For those that are wanted, no other registers make one where
// there's none, or make a smaller one except by making a recipe's own move idle.
pub fn solve(edit graph: Graph, wanted: [u32], helpers: Ops) -> List<Choice?> {
  claim graph.only_grew_from(old graph)
  claim result == graph.solve(helpers)

  plain = Ideals(graph, helpers, are_moves_idle: false)
  lucky = Ideals(graph, helpers, are_moves_idle: true)
  loop {
    invariant graph.only_grew_from(old graph)

    choices = graph.solve(helpers)
    var round = Round { helpers, plain, lucky, choices }
    for node in wanted { round.visit(node) }
    before = graph.size()
    while round.waiting.pop() is some(node) { round.improve(edit graph, node) }
    if graph.size() == before { return choices }
  }
}

type Round {
  helpers: Ops,
  plain: read Ideals,
  lucky: read Ideals,  // No chain is smaller than these.
  choices: [Choice?],  // A node that's added in this round has none until the next.
  visited: Set<u32> = Set(),
  waiting: List<u32> = [],
  cramped: Map<u32, Bool> = Map(),
}

fn Round.visit(edit self, node: u32) {
  if node >= @choices.size or @visited.has(node) { return }
  @visited.add(node)
  @waiting.push(node)
}

fn Round.size_of(self, node: u32) -> Size {
  if @choices.get(node) is some(some(choice)) { choice.size } else { enormous }
}

// Whether the node has no chain, or one to which a move or a push was added.
fn Round.is_cramped(edit self, graph: Graph, node: u32) -> Bool {
  if @cramped.get(node) is some(known) { return known }
  choice = @choices[node] else return true
  Expansion { steps, has_added_steps, .. } = graph.expansions[choice.expansion]
  found = has_added_steps
    or steps.any(step => step.placement is some(part) and @is_cramped(graph, part.node))
  @cramped[node] = found
  found
}

fn Round.improve(edit self, edit graph: Graph, node: u32) {
  claim graph.only_grew_from(old graph)

  Site { instruction, number_size, needs } = graph.nodes[node].site
  op = instruction.op
  var size = @size_of(node)
  if size <= @plain.of(op, number_size) and not @is_cramped(graph, node) { return }

  recipes = copy graph.recipes
  for i, way in recipes.value {
    if way.op == op { size = @refit(edit graph, node, way, i, size) }
  }

  if instruction.cancels_its_inputs() {
    for input in u8(0)..register_count {
      size = @offer(edit graph, node, draft.with_input(instruction, needs, input), none, size)
    }
  }

  if @helpers.has(op) and helper.call_recipe(op, graph.supported) is some(call) {
    _ = @refit(edit graph, node, call, none, size)
  }
}

// A push and a pop.
const least_to_borrow = 4

// Offers the recipe's smallest draft.
fn Round.refit(
  edit self,
  edit graph: Graph,
  node: u32,
  way: Recipe,
  position: Size?,
  size: Size,
) -> Size {
  claim graph.only_grew_from(old graph)

  found = graph.nodes[node].site
  Site { instruction, number_size, needs } = found
  ideal = @lucky.of_recipe(way, number_size)
  can_borrow = graph.supported.has(:push) and graph.supported.has(:pop)
  var least = size
  for borrow_count in 0..if can_borrow { register_count } else { 1 } {
    if ideal + least_to_borrow * borrow_count >= least { break }
    sample = draft.cheapest(way, instruction, needs, borrow_count, Budget {}) else continue
    prices = @price(edit graph, found, way, sample)
    tolls = prices.tolls.map((step, sizes) => Toll { step, sizes })
    budget = Budget { tolls, limit: least - prices.fixed }
    fitted = draft.cheapest(way, instruction, needs, borrow_count, budget) else continue
    least = @offer(edit graph, node, fitted, position, least)
  }

  least
}

// `sample` is any one of the recipe's drafts. They all have as many values live at a step, so all
// that can differ there is which register the result shares. An input that cancels can differ too,
// but `improve` makes all of those sites equally small.
fn Round.price(edit self, edit graph: Graph, parent: Site, way: Recipe, sample: Draft) -> Prices {
  claim graph.only_grew_from(old graph)

  var prices = Prices { fixed: chains.cleanup_size(sample) }
  for step in sample.steps {
    match step.role {
      :body(at) if step.instruction.op.has_result =>
        @price_step(edit graph, edit prices, parent, way, way.code[at], step)
      :body(_) | :borrowing => prices.fixed += @step_size(edit graph, parent, step)
      :result_move => {}  // This is priced below, whether or not the sample has one.
    }
  }

  // A result that's built in any other register takes a move.
  var next = parent.needs.next
  for step in sample.steps {
    if step.instruction.op is :push { next = next.without(only(step.instruction.registers[0])) }
  }

  if way.op.has_result and all_registers.without(next).lowest() is some(other) {
    home = parent.instruction.registers[0]
    instruction = Instruction { op: :mov, registers: [home, other, 0, 0] }
    move = Step { instruction, number: :own, needs: Needs { next }, role: :result_move }
    var sizes: [Size?; 8] = [none; 8]
    sizes[..2].copy_from([@step_size(edit graph, parent, move), 0])
    prices.add(Tolled { result: 0, inputs: no_registers, watched: only(home) }, sizes)
  }

  prices
}

// Tries the step's result in each register that it could have. `named` is the step in its recipe.
fn Round.price_step(
  edit self,
  edit graph: Graph,
  edit prices: Prices,
  parent: Site,
  way: Recipe,
  named: Instruction,
  step: Step,
) {
  claim graph.only_grew_from(old graph)

  result = named.registers[0]
  watched = step.needs.error else no_registers
  tolled = Tolled { result, inputs: read_by(named), watched }
  var homes: Renaming = [0; register_count]
  for i in 0..named.op.registers() { homes[named.registers[i]] = step.instruction.registers[i] }

  kept = step.needs.next.without(written_by(step.instruction))
  var taken =
    kept.union(if way.conflicts[result].has(kept_for_handler) { watched } else { no_registers })
  for input in tolled.inputs.members() {
    if way.conflicts[result].has(input) { taken.add(homes[input]) }
  }

  var sizes: [Size?; 8] = [none; 8]
  for register in all_registers.without(taken).members() {
    homes[result] = register
    case = tolled.case(homes)
    if sizes[case] is not none { continue }
    needs = Needs { ..step.needs, next: kept.union(only(register)) }
    moved = Step { ..step, instruction: named.renamed(homes), needs }
    sizes[case] = @step_size(edit graph, parent, moved)
  }

  prices.add(tolled, sizes)
}

// The bytes that a recipe takes whatever its registers, and the tolls on top of those.
type Prices { fixed: Int, tolls: Map<Tolled, [Size; 8]> = Map() }

// A case has no size if it can't arise.
fn Prices.add(edit self, step: Tolled, sizes: [Size?; 8]) {
  least = sizes.filter_map(size => size).min() else enormous
  @fixed += least
  if sizes.all(size => size is none or size == least) { return }
  edit total = @tolls.get_or_insert(step, [0; 8])
  for case, size in sizes { total[case] += size.map(it => it - least) else enormous }
}

// Adds the draft if it's smaller than `to_beat`, and returns the smaller of the two sizes.
fn Round.offer(
  edit self,
  edit graph: Graph,
  node: u32,
  fitted: Draft,
  position: Size?,
  to_beat: Size,
) -> Size {
  proved require node < graph.nodes.size
    and fitted.keeps_needed_values(graph.nodes[node].site.instruction, graph.nodes[node].site.needs)
    and fitted.passes_needs_on(graph.nodes[node].site.needs)
  claim graph.only_grew_from(old graph)

  parent = graph.nodes[node].site
  var size = chains.cleanup_size(fitted)
  for step in fitted.steps { size += @step_size(edit graph, parent, step) }
  if size < to_beat { graph.add_expansion(node, fitted, position) }
  min(size, to_beat)
}

// If the generation lacks the step, its site is added to the graph and improved in turn.
fn Round.step_size(edit self, edit graph: Graph, parent: Site, step: Step) -> Size {
  claim graph.only_grew_from(old graph)

  Step { instruction, number, needs, .. } = step
  number_size = number.size(instruction, parent.number_size, graph.first_helper)
  if instruction.is_idle_move() { return 0 }
  if graph.supported.has(instruction.op) {
    return layout.shortest_size(instruction.op, number_size)
  }

  node = graph.add(instruction, number_size, needs).node
  @visit(node)
  @size_of(node)
}
