// Finds the choices of registers that make chains smaller, and adds them to the graph.
//
// ## How registers are chosen
//
// A recipe's names are its variables, and each needs a register at the site where it's used.
// scratch.stet assigns them, and draft.stet adds the move, pushes and pops that the assignment
// needs. Those two are proved to keep needed values safe, whichever way the registers were chosen.
// Everything else here only decides how small a chain is, or whether one is found.
//
// 1. The quick way, `draft.fit_quickly`, gives every site in the graph its first expansions.
//    scratch.stet assigns registers greedily, and if that borrows any, asks coloring.stet for any
//    choice that borrows fewer. This ignores what the steps' own recipes will then take.
// 2. The search, which is this module, mends the sites where that has cost something. There are far
//    too many choices to add them all, so for each site it does this:
//    - It leaves the site alone if its chain has no added step, and is as small as ideal.stet says
//      it would be with registers to spare.
//    - For each recipe and each number of borrowed registers, it measures what the steps take with
//      their results in different registers. costs.stet has the form of those measurements.
//    - It passes them to `draft.fit_by_search`, which has coloring.stet find the cheapest choice,
//      and it adds that draft to the graph if it's smaller.
//
// Measuring a step can add its site to the graph, and a smaller site changes its users' costs. So
// the search goes in rounds, until one adds nothing.
import ./bytecode { Instruction, Ops, Renaming, register_count }
import ./chains { Choice, Expansion, Graph }
import ./coloring { Goal }
import ./costs { ByCase, Case, RecipeCost, StepVariables }
import ./draft { Draft, Step }
import ./helper
import ./ideal { Ideals }
import ./layout
import ./liveness { Needs }
import ./recipe { Recipe, kept_for_handler }
import ./registers { all_registers, no_registers, only, read_by, written_by }
import ./site { Site }

// Returns a choice for each node. For those that are wanted, no other registers make one where
// there's none, or make a smaller one except by making a recipe's own move idle.
pub fn solve(edit graph: Graph, wanted: [u32], helpers: Ops) -> List<Choice?> {
  claim graph.only_grew_from(old graph)
  claim result == graph.solve(helpers)

  ideal_with_moves = Ideals(graph, helpers, are_moves_idle: false)
  ideal_without_moves = Ideals(graph, helpers, are_moves_idle: true)
  loop {
    invariant graph.only_grew_from(old graph)

    choices = graph.solve(helpers)
    var round = Round { helpers, ideal_with_moves, ideal_without_moves, choices }
    for node in wanted { round.visit(node) }
    before = graph.size()
    while round.waiting.pop() is some(node) { round.improve(edit graph, node) }
    if graph.size() == before { return choices }
  }
}

type Round {
  helpers: Ops,
  ideal_with_moves: read Ideals,     // A chain this small is left alone, unless it's cramped.
  ideal_without_moves: read Ideals,  // No chain is smaller than these.
  choices: [Choice?],                // A node that's added in this round has none until the next.
  visited: Set<u32> = Set(),
  waiting: List<u32> = [],
  cramped: Map<u32, Bool> = Map(),
}

fn Round.visit(edit self, node: u32) {
  if node >= @choices.size or @visited.has(node) { return }
  @visited.add(node)
  @waiting.push(node)
}

fn Round.size_of(self, node: u32) -> Size {
  if @choices.get(node) is some(some(choice)) { choice.size } else { layout.enormous }
}

// Whether the node has no chain, or one to which a move or a push was added.
fn Round.is_cramped(edit self, graph: Graph, node: u32) -> Bool {
  if @cramped.get(node) is some(known) { return known }
  choice = @choices[node] else return true
  Expansion { steps, has_added_steps, .. } = graph.expansions[choice.expansion]
  found = has_added_steps
    or steps.any(step => step.site_ref is some(part) and @is_cramped(graph, part.node))
  @cramped[node] = found
  found
}

fn Round.improve(edit self, edit graph: Graph, node: u32) {
  claim graph.only_grew_from(old graph)

  Site { instruction, number_size, needs } = graph.nodes[node].site
  op = instruction.op
  var size = @size_of(node)
  if size <= @ideal_with_moves.of(op, number_size) and not @is_cramped(graph, node) { return }

  recipes = copy graph.recipes
  for i, way in recipes.value {
    if way.op == op { size = @try_recipe(edit graph, node, way, i, size) }
  }

  if instruction.cancels_its_inputs() {
    for input in u8(0)..register_count {
      size = @offer(edit graph, node, draft.with_input(instruction, needs, input), none, size)
    }
  }

  if @helpers.has(op) and helper.call_recipe(op, graph.supported) is some(call) {
    _ = @try_recipe(edit graph, node, call, none, size)
  }
}

// A push and a pop.
const least_to_borrow = 4

// Offers the recipe's smallest draft, and returns the smaller of its size and `to_beat`.
fn Round.try_recipe(
  edit self,
  edit graph: Graph,
  node: u32,
  way: Recipe,
  position: Size?,
  to_beat: Size,
) -> Size {
  claim graph.only_grew_from(old graph)

  found = graph.nodes[node].site
  Site { instruction, number_size, needs } = found
  ideal = @ideal_without_moves.of_recipe(way, number_size)
  can_borrow = graph.supported.has(:push) and graph.supported.has(:pop)
  var least = to_beat
  for borrow_count in 0..if can_borrow { register_count } else { 1 } {
    if ideal + least_to_borrow * borrow_count >= least { break }
    sample = draft.fit_by_search(way, instruction, needs, borrow_count, :any_choice) else continue
    cost = @measure(edit graph, found, way, sample)
    step_costs = cost.step_costs()
    goal = Goal.fewest_extra_bytes(step_costs, least - cost.fixed)
    fitted = draft.fit_by_search(way, instruction, needs, borrow_count, goal) else continue
    least = @offer(edit graph, node, fitted, position, least)
  }

  least
}

// Works out the costs of all the recipe's drafts that borrow as many registers as `sample` does.
// They leave out which register a canceled input has, as `improve` makes all of those equally
// small.
fn Round.measure(
  edit self,
  edit graph: Graph,
  parent: Site,
  way: Recipe,
  sample: Draft,
) -> RecipeCost {
  claim graph.only_grew_from(old graph)

  var cost = RecipeCost()
  cost.add_fixed(chains.cleanup_size(sample))
  for step in sample.steps {
    match step.role {
      :body(at) if step.instruction.op.has_result =>
        @measure_step(edit graph, edit cost, parent, way, way.code[at], step)
      :body(_) | :borrowing => cost.add_fixed(@step_size(edit graph, parent, step))
      :result_move => {}  // This comes next, whether or not the sample has one.
    }
  }

  if way.op.has_result { @measure_result_move(edit graph, edit cost, parent, sample) }
  cost
}

// Tries the step's result in each register that it could have. `named` is the step in its recipe.
fn Round.measure_step(
  edit self,
  edit graph: Graph,
  edit cost: RecipeCost,
  parent: Site,
  way: Recipe,
  named: Instruction,
  step: Step,
) {
  claim graph.only_grew_from(old graph)

  result = named.registers[0]
  watched = step.needs.error else no_registers
  variables = StepVariables { result, inputs: read_by(named), watched }
  var homes: Renaming = [0; register_count]
  for i in 0..named.op.registers() { homes[named.registers[i]] = step.instruction.registers[i] }

  kept = step.needs.next.without(written_by(step.instruction))
  var taken =
    kept.union(if way.conflicts[result].has(kept_for_handler) { watched } else { no_registers })
  for input in variables.inputs.members() {
    if way.conflicts[result].has(input) { taken.add(homes[input]) }
  }

  var sizes = ByCase<Size?>.filled(none)
  for register in all_registers.without(taken).members() {
    homes[result] = register
    case = variables.case(homes)
    if sizes.at(case) is not none { continue }
    needs = Needs { ..step.needs, next: kept.union(only(register)) }
    moved = Step { ..step, instruction: named.renamed(homes), needs }
    sizes.at(case) = @step_size(edit graph, parent, moved)
  }

  cost.add_step(variables, sizes)
}

// A result that's built anywhere but in the instruction's own register takes a move. So this counts
// as a step that watches that register.
fn Round.measure_result_move(
  edit self,
  edit graph: Graph,
  edit cost: RecipeCost,
  parent: Site,
  sample: Draft,
) {
  claim graph.only_grew_from(old graph)

  var next = parent.needs.next
  for step in sample.steps {
    if step.instruction.op is :push { next = next.without(only(step.instruction.registers[0])) }
  }

  other = all_registers.without(next).lowest() else return
  home = parent.instruction.registers[0]
  instruction = Instruction { op: :mov, registers: [home, other, 0, 0] }
  move = Step { instruction, number: :own, needs: Needs { next }, role: :result_move }

  var sizes = ByCase<Size?>.filled(none)
  sizes.at(Case { shares: :no_input, is_watched: true }) = 0
  sizes.at(Case { shares: :no_input, is_watched: false }) = @step_size(edit graph, parent, move)
  cost.add_step(StepVariables { result: 0, inputs: no_registers, watched: only(home) }, sizes)
}

// Adds the draft if it's smaller than `to_beat`, and returns the smaller of the two sizes.
fn Round.offer(
  edit self,
  edit graph: Graph,
  node: u32,
  fitted: Draft,
  position: Size?,
  to_beat: Size,
) -> Size {
  proved require node < graph.nodes.size
    and fitted.keeps_needed_values(graph.nodes[node].site.instruction, graph.nodes[node].site.needs)
    and fitted.passes_needs_on(graph.nodes[node].site.needs)
  claim graph.only_grew_from(old graph)

  parent = graph.nodes[node].site
  var size = chains.cleanup_size(fitted)
  for step in fitted.steps { size += @step_size(edit graph, parent, step) }
  if size < to_beat { graph.add_expansion(node, fitted, position) }
  min(size, to_beat)
}

// If the generation lacks the step, its site is added to the graph and improved in turn.
fn Round.step_size(edit self, edit graph: Graph, parent: Site, step: Step) -> Size {
  claim graph.only_grew_from(old graph)

  match graph.step_size(parent, step) {
    :known(size) => size
    :lacking(number_size) => {
      node = graph.add(step.instruction, number_size, step.needs).node
      @visit(node)
      @size_of(node)
    }
  }
}
