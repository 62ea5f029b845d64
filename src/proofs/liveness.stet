// Why sets that no instruction can add to cover every path.
part of liveness

// Whether the instruction at `at` reads the register, or passes it on to where `live` has it.
spec fn FlowGraph.passes_on(self, live: [Registers], at: Int, register: Register) -> Bool {
  require 0 <= at < @code.size

  instruction = @code[at]
  op = instruction.op
  reads(instruction, register)
    or (op.flow.continues and not writes(instruction, register) and has_at(live, at + 1, register))
    or (op.flow.jumps and has_at(live, instruction.target, register))
    or (op.can_fail and @error_target(at) is some(target) and has_at(live, target, register))
}

spec fn FlowGraph.is_settled_at(self, live: [Registers], at: Int) -> Bool {
  require 0 <= at < @code.size

  every register: Register {
    if @passes_on(live, at, register) { has_at(live, at, register) }
  }
}

proof fn settled_covers_paths(
  graph: FlowGraph,
  exits: [Registers],
  live: [Registers],
  at: Int,
  register: Register,
  steps: Int,
) {
  require live.size == graph.code.size + exits.size
  require every i in 0..exits.size { live[graph.code.size + i] == exits[i] }
  require every i in 0..graph.code.size { graph.is_settled_at(live, i) }
  claim if graph.is_read_within(exits, at, register, steps) { has_at(live, at, register) }
  decreases steps

  if 0 <= at < graph.code.size and steps > 0 {
    settled_covers_paths(graph, exits, live, at + 1, register, steps - 1)
    settled_covers_paths(graph, exits, live, graph.code[at].target, register, steps - 1)
    if graph.error_target(at) is some(target) {
      settled_covers_paths(graph, exits, live, target, register, steps - 1)
    }
  }
}

// Whether `link` is the last source before `end` that leads to the target.
spec fn is_link(targets: [u32?], link: u32?, target: Int, end: Int) -> Bool {
  (if link is some(source) {
    source < targets.size and targets[source] is some(to) and to == target
  })
    and every other in 0..min(end, targets.size) {
      if targets[other] is some(to) and to == target { link is some(source) and other <= source }
    }
}

spec fn is_among(positions: [u32], at: Int) -> Bool {
  any position in positions { position == at }
}
