// Why liveness finds each path through a recipe.
part of recipe

proof fn wanted_is_read(
  op: Op,
  graph: FlowGraph,
  exits: [Registers],
  at: Int,
  variable: Register,
  steps: Int,
) {
  require exits.size == 3 and (exits[0].has(0) or not op.has_result)
  claim if is_wanted(op, graph.code, at, variable, steps) {
    graph.is_read_within(exits, at, variable, steps)
  }

  decreases steps

  if 0 <= at < graph.code.size and steps > 0 {
    wanted_is_read(op, graph, exits, at + 1, variable, steps - 1)
    wanted_is_read(op, graph, exits, graph.code[at].target, variable, steps - 1)
  }
}

proof fn failing_is_read(graph: FlowGraph, exits: [Registers], at: Int, steps: Int) {
  require exits.size == 3 and exits[2].has(kept_for_handler)
  require graph.error_targets.size == graph.code.size
  require every target in graph.error_targets { target is some(to) and to == graph.code.size + 2 }
  require every step in graph.code { not writes(step, kept_for_handler) }
  claim if may_fail(graph.code, at, steps) {
    graph.is_read_within(exits, at, kept_for_handler, steps)
  }

  decreases steps

  if 0 <= at < graph.code.size and steps > 0 {
    failing_is_read(graph, exits, at + 1, steps - 1)
    failing_is_read(graph, exits, graph.code[at].target, steps - 1)
  }
}
