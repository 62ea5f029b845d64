// Every way in which one generation can chain recipes, and the smallest way for each site.
//
// A site leads to a draft for each of its recipes, and each step of a draft that the generation
// lacks leads to another site. Circular recipes only make this graph circular, and it's finite
// since there are only so many sites.
import ./bytecode { Handler, Instruction, Op, Ops, Renaming }
import ./draft { Draft }
import ./helper
import ./layout
import ./liveness { Needs }
import ./recipe { NumberSource, Recipe }
import ./site { Site }

pub type Graph {
  pub readonly supported: Ops,
  pub readonly nodes: List<Node> = [],
  pub readonly expansions: List<Expansion> = [],
  tallies: List<Tally> = [],  // One for each expansion.
  recipes: [Recipe],
  first_helper: i32,  // The position that the first helper would have among the routines.
  ids: Map<Site, u32> = Map(),
}

// `users` has an expansion once for each of its steps that is this site.
pub data Node { site: Site, users: List<u32> = [] }

// A site's node, and the real register for each of the site's own.
pub data Placement { node: u32, registers: Renaming }

pub data Expansion { steps: List<Step>, cleanup: Handler? }

// What `solve` needs to know of an expansion. Its parts are the steps that the generation lacks.
type Tally {
  node: u32,
  unsized_parts: u32 = 0,
  size: Size,  // The bytes of its cleanup's handler, its supported steps and its sized parts.
  helper: Op? = none,
}

// A step has a placement if the generation lacks it.
pub data Step { instruction: Instruction, number: NumberSource, placement: Placement? }

// A node's smallest expansion, and its size with short jumps.
pub data Choice { expansion: Size, size: Size }

// Sizes stop growing here. Nested recipes can multiply a size beyond any integer.
pub const enormous = 1 << 30

const shortest_handler = 3

pub fn Graph.new(supported: Ops, recipes: [Recipe], routine_count: Size) -> Graph {
  Graph { supported, recipes, first_helper: i32(routine_count) }
}

// Adds the site of an instruction that the generation lacks, and all that it leads to.
pub fn Graph.add(edit self, instruction: Instruction, needs: Needs) -> Placement {
  var unexplored = @nodes.size
  placement = @place(instruction, layout.number_size(instruction.op, instruction.number), needs)
  while unexplored < @nodes.size {
    @explore(unexplored)
    unexplored += 1
  }

  placement
}

fn Graph.place(edit self, instruction: Instruction, number_size: Size, needs: Needs) -> Placement {
  (found, registers) = site.of(instruction, number_size, needs)
  node = @ids.get_or_insert(found, u32(@nodes.size))
  if node == @nodes.size { @nodes.push(Node { site: found }) }
  Placement { node, registers }
}

fn Graph.explore(edit self, node: Size) {
  Site { instruction, needs, .. } = @nodes[node].site
  var drafts = List<Draft>()
  for candidate in @recipes {
    if candidate.op == instruction.op { drafts.push(draft.fit(candidate, instruction, needs)) }
  }

  if draft.make_room(instruction, needs) is some(roomier) { drafts.push(roomier) }
  if helper.call_recipe(instruction.op, @supported) is some(call) {
    drafts.push(draft.fit(call, instruction, needs))
  }

  for fitted in drafts { @add_expansion(node, fitted) }
}

fn Graph.add_expansion(edit self, node: Size, fitted: Draft) {
  parent = @nodes[node].site
  var tally = Tally {
    node: u32(node),
    size: if fitted.cleanup is none { 0 } else { shortest_handler },
  }

  var steps = List<Step>()
  for step in fitted.steps {
    draft.Step { instruction, number, needs } = step
    number_size = match number {
      :own => layout.number_size(instruction.op, instruction.number)
      :inherited => Int(parent.number_size)
      :helper => layout.number_size(instruction.op, @first_helper)
    }

    if number is :helper { tally.helper = parent.instruction.op }
    var placement: Placement? = none
    if instruction.is_idle_move() {
      // This is never written out, but stays so that the steps keep their positions.
    } else if @supported.has(instruction.op) {
      tally.size += layout.shortest_size(instruction.op, number_size)
    } else {
      part = @place(instruction, number_size, needs)
      @nodes[part.node].users.push(u32(@expansions.size))
      tally.unsized_parts += 1
      placement = part
    }

    steps.push(Step { instruction, number, placement })
  }

  @expansions.push(Expansion { steps, cleanup: fitted.cleanup })
  @tallies.push(tally)
}

// Returns a choice for each node that can be built with these helpers.
//
// This is Dijkstra's algorithm, as Knuth extended it to grammars. Nodes are settled smallest first,
// and an expansion only competes once its parts are settled, so choices never lead in a circle.
pub fn Graph.solve(self, helpers: Ops) -> List<Choice?> {
  var search = Search { helpers, choices: List.filled(@nodes.size, none) }
  var tallies = copy @tallies
  for expansion, tally in tallies { search.offer(expansion, tally) }

  while search.queue.pop((a, b) => a < b) is some((size, node)) {
    if search.choices[node]?.size != size { continue }  // It has had a better offer since.
    for user in @nodes[node].users {
      edit tally = tallies[user]
      tally.size += size
      tally.unsized_parts -= 1
      search.offer(user, tally)
    }
  }

  search.choices
}

type Search { helpers: Ops, choices: List<Choice?>, queue: Heap<(Size, u32)> = Heap() }

fn Search.offer(edit self, expansion: Size, tally: Tally) {
  if tally.unsized_parts > 0 or (tally.helper is some(op) and not @helpers.has(op)) { return }
  size = min(tally.size, enormous)
  if @choices[tally.node] is some(best) and best.size <= size { return }
  @choices[tally.node] = Choice { expansion, size }
  @queue.push((size, tally.node), (a, b) => a < b)
}
