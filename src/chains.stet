// Every way in which one generation can chain recipes, and the smallest way for each site.
//
// A site leads to drafts of each of its recipes, and each step of a draft that the generation
// lacks leads to another site. Circular recipes only make this graph circular, and it's finite
// since there are only so many sites.
part proofs/chains

import ./bytecode { Handler, Instruction, Op, Ops, Renaming }
import ./draft { Draft }
import ./helper
import ./layout
import ./liveness { Needs }
import ./recipe { NumberSource, Recipe }
import ./site { Site }

pub type Graph {
  pub readonly supported: Ops,
  pub readonly nodes: List<Node> = [],
  pub readonly expansions: List<Expansion> = [],
  tallies: List<Tally> = [],  // One for each expansion.
  pub readonly recipes: Frozen<List<Recipe>>,
  // The position that the first helper would have among the routines.
  pub readonly first_helper: i32,
  ids: Map<Site, u32> = Map(),
}
  claim every found, node in @ids { node < @nodes.size and @nodes[node].site == found }
  claim @tallies.size == @expansions.size
  claim every i, expansion in @expansions {
    @tallies[i].node < @nodes.size
      and @tallies[i].unsized_parts == expansion.steps.count(step => step.site_ref is not none)
      and every step in expansion.steps {
        if step.site_ref is some(part) { part.node < @nodes.size }
      }
  }
  claim every node in 0..@nodes.size {
    (every user in @nodes[node].users { user < @expansions.size })
      and every i, expansion in @expansions {
        @nodes[node].users.count(user => user == i) == times_used(expansion.steps, node)
      }
  }

spec fn times_used(steps: [Step], node: Int) -> Int {
  steps.count(step => step.site_ref is some(part) and part.node == node)
}

// Whether this graph extends the earlier one, and can only differ from it by being larger. So if
// `size()` is as it was, nothing has changed, and choices that were solved before still hold.
pub spec fn Graph.only_grew_from(self, earlier: Graph) -> Bool {
  @extends(earlier)
    and @expansions.size >= earlier.expansions.size
    and (@size() > earlier.size() or identical(self, earlier))
}

pub fn Graph.size(self) -> Int { @nodes.size + @expansions.size }

// Whether this has the earlier graph's generation, and its sites at the same nodes.
pub spec fn Graph.extends(self, earlier: Graph) -> Bool {
  @supported == earlier.supported
    and @nodes.size >= earlier.nodes.size
    and every node in 0..earlier.nodes.size { @nodes[node].site == earlier.nodes[node].site }
}

pub spec fn Graph.refers_to(
  self,
  site_ref: SiteRef,
  instruction: Instruction,
  needs: Needs,
) -> Bool {
  site_ref.node < @nodes.size
    and @nodes[site_ref.node].site.stands_for(site_ref.registers, instruction, needs)
}

spec fn Graph.refers_to_steps(self, steps: [Step], drafted: [draft.Step]) -> Bool {
  steps.size == drafted.size and every at, step in steps {
    step.instruction == drafted[at].instruction
      and if step.site_ref is some(part) { @refers_to(part, step.instruction, drafted[at].needs) }
  }
}

// `users` has an expansion once for each of its steps that is this site.
pub data Node { site: Site, users: List<u32> = [] }

// A site's node, and the real register for each of the site's own.
pub data SiteRef { node: u32, registers: Renaming }

// `recipe` is a position among the table's recipes. The tool's own expansions have none.
pub data Expansion { steps: List<Step>, cleanup: Handler?, recipe: Size?, has_added_steps: Bool }

// What `solve` needs to know of an expansion. Its parts are the steps that the generation lacks.
type Tally {
  node: u32,
  unsized_parts: u32 = 0,
  size: Size,  // The bytes of its cleanup's handler, its supported steps and its sized parts.
  helper: Op? = none,
}

// A step refers to a site if the generation lacks it.
pub data Step { instruction: Instruction, number: NumberSource, site_ref: SiteRef? }

// A node's smallest expansion, and its size with short jumps.
pub data Choice { expansion: Size, size: Size }

const shortest_handler = 3

pub fn cleanup_size(fitted: Draft) -> Size {
  if fitted.cleanup is none { 0 } else { shortest_handler }
}

pub fn Graph.new(supported: Ops, recipes: [Recipe], routine_count: Size) -> Graph {
  Graph { supported, recipes: Frozen.of(copy recipes), first_helper: i32(routine_count) }
}

// Adds the site of an instruction that the generation lacks, and all that it leads to.
pub fn Graph.add(edit self, instruction: Instruction, number_size: Size, needs: Needs) -> SiteRef {
  claim @only_grew_from(old self) and @refers_to(result, instruction, needs)

  var unexplored = @nodes.size
  site_ref = @find_or_add(instruction, number_size, needs)
  while unexplored < @nodes.size {
    @explore(unexplored)
    unexplored += 1
  }

  site_ref
}

fn Graph.find_or_add(
  edit self,
  instruction: Instruction,
  number_size: Size,
  needs: Needs,
) -> SiteRef {
  claim @only_grew_from(old self) and @refers_to(result, instruction, needs)

  (found, registers) = site.of(instruction, number_size, needs)
  node = @ids.get_or_insert(found, u32(@nodes.size))
  if node == @nodes.size { @nodes.push(Node { site: found }) }
  SiteRef { node, registers }
}

fn Graph.explore(edit self, node: Size) {
  claim @only_grew_from(old self)

  Site { instruction, needs, .. } = @nodes[node].site
  if instruction.is_idle_move() { @add_expansion(node, Draft { steps: [], cleanup: none }) }
  recipes = copy @recipes
  for i, candidate in recipes.value {
    if candidate.op != instruction.op { continue }
    for fitted in draft.fit_quickly(candidate, instruction, needs) {
      @add_expansion(node, fitted, recipe: i)
    }
  }

  if draft.make_room(instruction, needs) is some(roomier) { @add_expansion(node, roomier) }
  if helper.call_recipe(instruction.op, @supported) is some(call) {
    for fitted in draft.fit_quickly(call, instruction, needs) { @add_expansion(node, fitted) }
  }
}

// The size of a step that the generation lacks depends on its own site, and so on its number's
// size.
pub type StepSize = known(Size) | lacking(number_size: Size)

// `parent` is the site that the step helps to replace. Jumps count at their shortest.
pub fn Graph.step_size(self, parent: Site, step: draft.Step) -> StepSize {
  draft.Step { instruction, number, .. } = step

  // This is never written out, but stays among the steps so that they keep their positions.
  if instruction.is_idle_move() { return :known(0) }

  number_size = number.size(instruction, parent.number_size, @first_helper)
  if not @supported.has(instruction.op) { return :lacking(number_size) }
  :known(layout.shortest_size(instruction.op, number_size))
}

// Any step's site that's new to the graph is left for the caller to explore.
pub fn Graph.add_expansion(edit self, node: Size, fitted: Draft, recipe: Size? = none) {
  // Every expansion in the graph keeps the values that its site needs.
  proved require node < @nodes.size
    and fitted.keeps_needed_values(@nodes[node].site.instruction, @nodes[node].site.needs)
    and fitted.passes_needs_on(@nodes[node].site.needs)
  claim @only_grew_from(old self)

  // The site of each step that the generation lacks needs all that the step does.
  claim @expansions.last() is some(added) and @refers_to_steps(added.steps, fitted.steps)

  parent = @nodes[node].site
  var tally = Tally { node: u32(node), size: cleanup_size(fitted) }

  var steps = List<Step>()
  for step in fitted.steps {
    invariant tally.unsized_parts == steps.count(done => done.site_ref is not none)
    invariant every done in steps {
      if done.site_ref is some(part) { part.node < @nodes.size }
    }

    draft.Step { instruction, number, needs, .. } = step
    if number is :helper { tally.helper = parent.instruction.op }
    var site_ref: SiteRef? = none
    match @step_size(parent, step) {
      :known(size) => tally.size += size
      :lacking(number_size) => {
        site_ref = @find_or_add(instruction, number_size, needs)
        tally.unsized_parts += 1
      }
    }

    steps.push(Step { instruction, number, site_ref })
  }

  add_user(edit @nodes, u32(@expansions.size), steps)
  has_added_steps = fitted.has_added_steps()
  @expansions.push(Expansion { steps, cleanup: fitted.cleanup, recipe, has_added_steps })
  @tallies.push(tally)
}

fn add_user(edit nodes: [Node], user: u32, steps: [Step]) {
  claim every node in 0..nodes.size {
    has_user_added(nodes[node], (old nodes)[node], user, times_used(steps, node))
  }

  for at, step in steps {
    invariant every node in 0..nodes.size {
      has_user_added(nodes[node], (old nodes)[node], user, times_used(steps[..at], node))
    }

    if step.site_ref is some(part) { nodes[part.node].users.push(user) }
  }
}

// For each opcode, its own instruction and the missing ones that its chains may pass through.
pub fn Graph.reach(self) -> List<Ops> {
  var reach = Op.all.map(op => Ops {}.toggled(op))
  for i, expansion in @expansions {
    op = @nodes[@tallies[i].node].site.instruction.op
    for step in expansion.steps {
      if step.site_ref is not none { reach[Int(op)].add(step.instruction.op) }
    }
  }

  for middle in Op.all {
    beyond = reach[Int(middle)]
    for edit reached in reach {
      if reached.has(middle) { reached.bits |= beyond.bits }
    }
  }

  reach
}

spec fn choice_for(step: Step, choices: [Choice?]) -> Choice? {
  if step.site_ref is some(part) and part.node < choices.size { choices[part.node] } else { none }
}

spec fn unsized_count(steps: [Step], choices: [Choice?]) -> Int {
  steps.count(step => step.site_ref is not none and choice_for(step, choices) is none)
}

spec fn parts_size(steps: [Step], choices: [Choice?]) -> Int {
  steps.sum(step => if choice_for(step, choices) is some(choice) { choice.size } else { 0 })
}

// The expansion's size, if it calls no other helper than these and all of its parts have choices.
spec fn Graph.size_of(self, expansion: Int, helpers: Ops, choices: [Choice?]) -> Int? {
  if not 0 <= expansion < @expansions.size { return none }
  steps = @expansions[expansion].steps
  tally = @tallies[expansion]
  if unsized_count(steps, choices) > 0 or (tally.helper is some(op) and not helpers.has(op)) {
    return none
  }

  min(tally.size + parts_size(steps, choices), layout.enormous)
}

// Returns a choice for each node that can be built with these helpers.
//
// This is Dijkstra's algorithm, as Knuth extended it to grammars. Nodes are settled smallest first,
// and an expansion only competes once its parts are settled, so choices never lead in a circle.
pub fn Graph.solve(self, helpers: Ops) -> List<Choice?> {
  claim result.size == @nodes.size

  // A node has a choice if any of its expansions can be built, and none of them is smaller. As that
  // holds of their parts too, no chain is smaller.
  claim every expansion, tally in @tallies {
    if @size_of(expansion, helpers, result) is some(size) {
      result[tally.node] is some(choice) and choice.size <= size
    }
  }

  // A choice is one of its node's own expansions, can be built, and has the size that it says.
  claim every node, chosen in result {
    if chosen is some(choice) {
      @size_of(choice.expansion, helpers, result) is some(size)
        and size == choice.size
        and @tallies[choice.expansion].node == node
    }
  }

  var search = Search(helpers, @nodes.size)
  var tallies = copy @tallies
  for expansion, tally in tallies {
    invariant search.helpers == helpers and search.choices.size == @nodes.size and search.floor == 0
    invariant every choice in search.settled { choice is none }
    invariant search.has_weighed(tallies[..expansion])

    search.offer(expansion, tally)
  }

  prove every i in 0..tallies.size { @is_tallied(tallies, i, search.settled, 0, 0) } by {
    nothing_settled(@expansions[i].steps, search.settled)
  }

  loop {
    invariant search.helpers == helpers and search.choices.size == @nodes.size
    invariant tallies.size == @tallies.size and search.has_weighed(tallies)
    invariant every i in 0..tallies.size { @is_tallied(tallies, i, search.settled, 0, 0) }

    spec before = search.settled
    (size, node) = search.settle_next() else break
    spec after = search.settled
    for done, user in @nodes[node].users {
      invariant search.helpers == helpers and search.choices.size == @nodes.size
      invariant search.floor == size and search.settled == after
      invariant tallies.size == @tallies.size and search.has_weighed(tallies)
      invariant every i in 0..tallies.size {
        @is_tallied(tallies, i, before, @nodes[node].users[..done].count(it => it == i), size)
      }

      edit tally = tallies[user]
      tally.size += size
      tally.unsized_parts -= 1
      search.offer(user, tally)
    }

    prove every i in 0..tallies.size { @is_tallied(tallies, i, search.settled, 0, 0) } by {
      one_more_settled(@expansions[i].steps, before, search.settled, node, size)
    }
  }

  prove search.settled == search.choices
  search.choices
}

type Search {
  helpers: Ops,
  choices: List<Choice?>,
  queue: Heap<(Size, u32)> = Heap(),
  settled: ProofOnly<List<Choice?>>,       // The choices that are final.
  floor: ProofOnly<Size> = proof_only(0),  // The size of the latest of those.
}
  claim @settled.size == @choices.size and @floor <= layout.enormous
  claim is_heap(@queue.items(), (a, b) => a < b)
  claim every offer in @queue.items() {
    offer.0 >= @floor
      and offer.1 < @choices.size
      and @choices[offer.1] is some(best)
      and best.size <= offer.0
  }
  // A choice is in the queue once, until it's settled.
  claim every node, chosen in @choices {
    (if @settled[node] is some(final) { chosen == final and final.size <= @floor })
      and if chosen is some(choice) {
        choice.size <= layout.enormous
          and @queue.items().count(offer => offer.0 == choice.size and offer.1 == node)
            == Int(@settled[node] is none)
      }
  }

fn Search.new(helpers: Ops, node_count: Size) -> Search {
  choices = List<Choice?>.filled(node_count, none)
  Search { helpers, settled: proof_only(choices), choices }
}

fn Search.offer(edit self, expansion: Size, tally: Tally) {
  proved require tally.size >= @floor
  claim @helpers == old @helpers and @settled == old @settled and @floor == old @floor
  claim @choices.size == old @choices.size
  claim if @can_use(tally) {
    tally.node < @choices.size
      and @choices[tally.node] is some(best)
      and best.size <= min(tally.size, layout.enormous)
  }

  claim every node, chosen in @choices {
    chosen == (old @choices)[node]
      or (node == tally.node
        and @can_use(tally)
        and chosen is some(choice)
        and choice.expansion == expansion
        and choice.size == min(tally.size, layout.enormous)
        and if (old @choices)[node] is some(worse) { choice.size < worse.size })
  }

  if tally.unsized_parts > 0 or (tally.helper is some(op) and not @helpers.has(op)) { return }
  size = min(tally.size, layout.enormous)
  if @choices[tally.node] is some(best) and best.size <= size { return }
  @choices[tally.node] = Choice { expansion, size }
  @queue.push((size, tally.node), (a, b) => a < b)
}

// Returns the smallest node that isn't settled yet, and its size, which nothing can now improve on.
fn Search.settle_next(edit self) -> (Size, u32)? {
  claim @helpers == old @helpers and @choices == old @choices
  claim if result is some((size, node)) {
    node < @choices.size
      and (old @settled)[node] is none
      and @choices[node]?.size == size
      and @settled == (old @settled).with_item_at(node, @choices[node])
      and @floor == size
  } else {
    @settled == @choices and @settled == old @settled
  }

  while @queue.pop((a, b) => a < b) is some((size, node)) {
    invariant @settled == old @settled

    if @choices[node]?.size != size { continue }  // It has had a better offer since.
    @settled = proof_only(@settled.with_item_at(node, @choices[node]))
    @floor = proof_only(size)
    return (size, node)
  }

  none
}
