// Every way in which one generation can chain recipes, and the smallest way for each site.
//
// A site leads to a draft for each of its recipes, and each step of a draft that the generation
// lacks leads to another site. Circular recipes only make this graph circular, and it's finite
// since there are only so many sites.
import ./bytecode { Handler, Instruction, Op, Ops, Renaming }
import ./draft { Draft }
import ./helper
import ./layout
import ./liveness { Needs }
import ./recipe { NumberSource, Recipe }
import ./site { Site }

pub type Graph {
  pub readonly supported: Ops,
  pub readonly nodes: List<Node> = [],
  recipes: [Recipe],
  first_helper: i32,  // The position that the first helper would have among the routines.
  ids: Map<Site, u32> = Map(),
}

pub data Node { site: Site, expansions: List<Expansion> = [] }

// A site's node, and the real register for each of the site's own.
pub data Placement { node: u32, registers: Renaming }

pub data Expansion {
  steps: List<Step>,
  cleanup: Handler?,
  own_size: Size,    // The bytes of its supported steps and its cleanup's handler.
  parts: List<u32>,  // The nodes of its other steps.
  calls_helper: Bool = false,
}

// A step has a placement if the generation lacks it.
pub data Step { instruction: Instruction, number: NumberSource, placement: Placement? }

// A node's smallest expansion, and its size with short jumps.
pub data Choice { expansion: Size, size: Size }

// Sizes stop growing here. Nested recipes can multiply a size beyond any integer.
pub const enormous = 1 << 30

const shortest_handler = 3

pub fn Graph.new(supported: Ops, recipes: [Recipe], routine_count: Size) -> Graph {
  Graph { supported, recipes, first_helper: i32(routine_count) }
}

// Adds the site of an instruction that the generation lacks, and all that it leads to.
pub fn Graph.add(edit self, instruction: Instruction, needs: Needs) -> Placement {
  var unexplored = @nodes.size
  placement = @place(instruction, layout.number_size(instruction.op, instruction.number), needs)
  while unexplored < @nodes.size {
    @explore(unexplored)
    unexplored += 1
  }

  placement
}

fn Graph.place(edit self, instruction: Instruction, number_size: Size, needs: Needs) -> Placement {
  (found, registers) = site.of(instruction, number_size, needs)
  node = @ids.get_or_insert(found, u32(@nodes.size))
  if node == @nodes.size { @nodes.push(Node { site: found }) }
  Placement { node, registers }
}

fn Graph.explore(edit self, node: Size) {
  found = @nodes[node].site
  Site { instruction, needs, .. } = found
  var drafts = List<Draft>()
  for candidate in @recipes {
    if candidate.op == instruction.op { drafts.push(draft.fit(candidate, instruction, needs)) }
  }

  if draft.make_room(instruction, needs) is some(roomier) { drafts.push(roomier) }
  if helper.call_recipe(instruction.op, @supported) is some(call) {
    drafts.push(draft.fit(call, instruction, needs))
  }

  for fitted in drafts {
    expansion = @expand(found, fitted)
    @nodes[node].expansions.push(expansion)
  }
}

fn Graph.expand(edit self, parent: Site, fitted: Draft) -> Expansion {
  own_size = if fitted.cleanup is none { 0 } else { shortest_handler }
  var expansion = Expansion { steps: [], cleanup: fitted.cleanup, own_size, parts: [] }
  for step in fitted.steps {
    draft.Step { instruction, number, needs } = step
    number_size = match number {
      :own => layout.number_size(instruction.op, instruction.number)
      :inherited => Int(parent.number_size)
      :helper => layout.number_size(instruction.op, @first_helper)
    }

    if number is :helper { expansion.calls_helper = true }
    var placement: Placement? = none
    if instruction.is_idle_move() {
      // This is never written out, but stays so that the steps keep their positions.
    } else if @supported.has(instruction.op) {
      expansion.own_size += layout.shortest_size(instruction.op, number_size)
    } else {
      part = @place(instruction, number_size, needs)
      expansion.parts.push(part.node)
      placement = part
    }

    expansion.steps.push(Step { instruction, number, placement })
  }

  expansion
}

// Returns a choice for each node that can be built with these helpers. A choice is only ever
// replaced by a smaller one, so following choices never leads in a circle.
pub fn Graph.solve(self, helpers: Ops) -> List<Choice?> {
  var choices = List<Choice?>.filled(@nodes.size, none), has_improved = true
  while has_improved {
    has_improved = false

    // A node's parts were mostly found after it.
    for id, node in reverse @nodes {
      for index, expansion in node.expansions {
        if expansion.calls_helper and not helpers.has(node.site.instruction.op) { continue }
        size = expansion.size(choices) else continue
        if choices[id] is some(best) and best.size <= size { continue }
        choices[id] = Choice { expansion: index, size }
        has_improved = true
      }
    }
  }

  choices
}

fn Expansion.size(self, choices: [Choice?]) -> Size? {
  var size = @own_size
  for part in @parts { size += (try choices[part]).size }
  min(size, enormous)
}
