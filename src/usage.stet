// The recipes and helpers that chosen expansions are made of.
import ./bytecode { Op }
import ./catalog { Catalog }
import ./chains { Choice, Graph }

type Means = recipe(Size) | helper(Op)

type Walk {
  graph: read Graph,
  choices: [Choice?],
  visited: Set<u32> = Set(),  // There can be exponentially many empty steps, but few nodes.
  used: Set<Means> = Set(),   // In order of first use.
  borrows: Bool = false,
}

// Names each once, with a comma before each, as in ", neg@4, helper mul, borrows".
pub fn text(graph: Graph, choices: [Choice?], nodes: [u32], known: Catalog) -> Text {
  var walk = Walk { graph, choices }, out = ""
  for node in nodes { walk.visit(node) }
  for means in walk.used {
    out.add(match means {
      :recipe(i) => ", {known.recipes[i].op}@{known.headings[i].line}"
      :helper(op) => ", helper {op}"
    })
  }

  if walk.borrows { out.add(", borrows") }
  out
}

fn Walk.visit(edit self, node: u32) {
  if @visited.has(node) { return }
  @visited.add(node)
  choice = @choices[node] else panic("a chosen expansion's parts have choices too")
  expansion = @graph.expansions[choice.expansion]
  if expansion.recipe is some(i) { @used.add(:recipe(i)) }
  for step in expansion.steps {
    if step.instruction.op is :push { @borrows = true }
    if step.number is :helper { @used.add(:helper(@graph.nodes[node].site.instruction.op)) }
    if step.site_ref is some(part) { @visit(part.node) }
  }
}
