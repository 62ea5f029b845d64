// What a program's build would be with a given set of helpers.
import ./bytecode { Op, Ops, Program, Routine, uses_only }
import ./chains { Choice, Graph }
import ./helper
import ./layout
import ./recipe { Recipe }
import ./refit
import ./rewrite { Missing, Survey }

// All that doesn't depend on which helpers there are.
pub type Planner {
  pub readonly program: read Program,
  pub readonly surveys: List<Survey>,
  graph: Frozen<Graph>,
  count_by_node: List<Size>,  // How many of the program's instructions each node is the site of.
  kept_bytes: Size,  // Those of the instructions that the generation has, with short jumps.

  // A helper may only call those before it, so helpers never call each other in a circle.
  pub readonly candidates: List<Candidate>,
  // This is far smaller than `graph`, and is solved far more often.
  helper_graph: Frozen<Graph>,
}
  claim @helper_graph.supported == @graph.supported
  claim @surveys.size == @program.routines.size
  claim every i, survey in @surveys { survey.is_of(@program.routines[i], @graph.supported) }
  claim every node, count in @count_by_node {
    if count > 0 {
      any survey in @surveys {
        any lacked in survey.missing { lacked.site_ref.node == node }
      }
    }
  }

pub fn Planner.supported(self) -> Ops { @graph.supported }

pub data Candidate { op: Op, routine: Routine, survey: Survey }

pub data Plan {
  wanted: Ops,
  helpers: Ops,  // A wanted helper is left out if it can't be built without one that isn't wanted.

  // The planner's graphs, with any choices of registers that were found for these helpers. A quick
  // plan finds none, so it shares them with the planner.
  graph: Frozen<Graph>,
  helper_graph: Frozen<Graph>,

  choices: List<Choice?>,
  bodies: List<Body>,

  // The build has at least this many bytes. It's none if some instruction can't be built.
  least_size: Size?,
}

pub fn Plan.can_build_for(self, supported: Ops) -> Bool {
  @least_size is not none and @graph.supported == supported and @helper_graph.supported == supported
}

// Returns false if the plan already shows that there's no build of at most so many bytes. Otherwise
// only the file can tell, since a plan counts each jump at its shortest.
pub fn Plan.could_fit(self, bytes: Size) -> Bool { @least_size is some(size) and size <= bytes }

pub type Effort =
  | thorough  // Searches for the registers that are best with the plan's helpers.
  | quick     // Keeps to those that the planner has, which is good enough to choose helpers by.

pub data Body { candidate: Size, choices: List<Choice?> }

// A routine's size and its number of handlers take at least a byte each.
const routine_overhead = 2

pub fn Planner.new(program: Program, supported: Ops, recipes: [Recipe]) -> Planner {
  claim result.supported() == supported and result.program == program

  var graph = Graph(supported, recipes, program.routines.size)
  var surveys = List<Survey>()
  for at, routine in program.routines {
    invariant graph.supported == supported and surveys.size == at

    surveys.push(rewrite.survey(edit graph, routine))
  }

  var count_by_node = List<Size>.filled(graph.nodes.size, 0)
  for survey in surveys {
    for lacked in survey.missing { count_by_node[lacked.site_ref.node] += 1 }
  }

  // Most choices of registers that are best with no helpers are best with any.
  _ = refit.solve(edit graph, used_nodes(count_by_node), Ops {})

  var helper_graph = Graph(supported, recipes, program.routines.size)
  candidates = find_candidates(graph, edit helper_graph)
  kept_bytes = program.routines.sum(routine => bytes_kept(routine, supported))
  Planner {
    program,
    surveys,
    graph: Frozen.of(graph),
    count_by_node,
    kept_bytes,
    candidates,
    helper_graph: Frozen.of(helper_graph),
  }
}

fn used_nodes(count_by_node: [Size]) -> List<u32> {
  List.filled_by(count_by_node.size, node => u32(node)).filter(node => count_by_node[node] > 0)
}

// Each helper comes after all that it could call, as those reach fewer instructions than it does.
// Helpers in a circle reach the same ones, and of those the smallest body goes first.
fn find_candidates(graph: Graph, edit helper_graph: Graph) -> List<Candidate> {
  var needed = Ops {}
  for node in graph.nodes { needed.add(node.site.instruction.op) }

  var waiting = List<Candidate>(), ordered = List<Candidate>(), earlier = Ops {}
  for op in Op.all {
    if not needed.has(op) or helper.call_recipe(op, graph.supported) is none { continue }
    routine = helper.routine(op)
    waiting.push(Candidate { op, routine, survey: rewrite.survey(edit helper_graph, routine) })
  }

  reach = helper_graph.reach()
  loop {
    choices = refit.solve(edit helper_graph, waiting.flat_map(it => it.survey.nodes()), earlier)
    ranks = waiting.map(candidate => {
      reached = reach[Int(candidate.op)].bits.count_ones()
      candidate.size(graph.supported, choices).map(size => (reached, size))
    })

    lowest = ranks.filter_map(rank => rank).min() else return ordered
    next = waiting.remove(ranks.find(lowest) else panic("the lowest rank is one of them"))
    earlier.add(next.op)
    ordered.push(next)
  }
}

fn bytes_kept(routine: Routine, supported: Ops) -> Size {
  routine_overhead + routine.code.sum(instruction => {
    op = instruction.op
    if supported.has(op) {
      layout.shortest_size(op, layout.number_size(op, instruction.number))
    } else {
      0
    }
  })
}

fn Candidate.size(self, supported: Ops, choices: [Choice?]) -> Size? {
  var size = bytes_kept(@routine, supported)
  for lacked in @survey.missing { size += (try choices[lacked.site_ref.node]).size }
  size
}

// Whether some missing instruction has no choice.
pub spec fn has_gap(surveys: [Survey], choices: [Choice?]) -> Bool {
  any survey in surveys {
    any lacked in survey.missing { is_gap(lacked, choices) }
  }
}

pub spec fn is_gap(lacked: Missing, choices: [Choice?]) -> Bool {
  lacked.site_ref.node < choices.size and choices[lacked.site_ref.node] is none
}

pub fn Planner.plan(self, wanted: Ops, effort: Effort = :thorough) -> Plan {
  claim result.wanted == wanted and every op: Op {
    if result.helpers.has(op) { wanted.has(op) }
  }

  claim if result.least_size is none { has_gap(@surveys, result.choices) }
  claim result.can_build_for(@supported()) == (result.least_size is not none)

  var graph = copy @graph, helper_graph = copy @helper_graph
  var helpers = Ops {}, bodies = List<Body>(), helper_bytes = 0
  for index, candidate in @candidates {
    if not wanted.has(candidate.op) { continue }
    choices = solve(edit helper_graph, candidate.survey.nodes(), helpers, effort)
    size = candidate.size(@graph.supported, choices) else continue
    helper_bytes += size
    helpers.add(candidate.op)
    bodies.push(Body { candidate: index, choices })
  }

  choices = solve(edit graph, used_nodes(@count_by_node), helpers, effort)
  least_size = @least_size(choices, helper_bytes)
  Plan { wanted, helpers, graph, helper_graph, choices, bodies, least_size }
}

fn solve(edit graph: Frozen<Graph>, nodes: [u32], helpers: Ops, effort: Effort) -> List<Choice?> {
  claim graph.extends((old graph).value) and result.size == graph.nodes.size

  match effort {
    :thorough => graph.edit_value(own => refit.solve(edit own, nodes, helpers))
    :quick => graph.solve(helpers)
  }
}

fn Planner.least_size(self, choices: [Choice?], helper_bytes: Size) -> Size? {
  claim if result is none { has_gap(@surveys, choices) }

  var total = @kept_bytes + helper_bytes
  for node, count in @count_by_node {
    if count > 0 { total += count * (try choices[node]).size }
  }

  total
}

// The helpers come after the program's own routines, so its calls stay as they are.
pub fn Planner.carry_out(self, plan: Plan) -> Program {
  require plan.can_build_for(@supported())
  claim every routine in result.routines { uses_only(routine.code, @supported()) }
  claim result.routines.size == @program.routines.size + plan.bodies.size
  claim every i, routine in @program.routines {
    result.routines[i]
      == rewrite.expand(
        routine,
        @surveys[i],
        plan.graph,
        plan.choices,
        @helper_positions(plan),
      ).routine
  }

  positions = @helper_positions(plan)
  var routines = List<Routine>()
  for i, routine in @program.routines {
    routines.push(rewrite.expand(routine, @surveys[i], plan.graph, plan.choices, positions).routine)
  }

  for body in plan.bodies {
    Candidate { routine, survey, .. } = @candidates[body.candidate]
    routines.push(
      rewrite.expand(routine, survey, plan.helper_graph, body.choices, positions).routine
    )
  }

  Program { routines }
}

// Where `carry_out` starts each instruction of each of the program's own routines.
pub fn Planner.starts(self, plan: Plan) -> List<List<u32>> {
  claim result.size == @program.routines.size
  claim if plan.can_build_for(@supported()) {
    if @carry_out(plan) returns built {
      every i, starts in result {
        rewrite.are_starts(starts, @program.routines[i].code, built.routines[i].code, @supported())
      }
    }
  }

  positions = @helper_positions(plan)
  List.filled_by(@program.routines.size, i => {
    rewrite.expand(@program.routines[i], @surveys[i], plan.graph, plan.choices, positions).starts
  })
}

fn Planner.helper_positions(self, plan: Plan) -> List<i32?> {
  var positions = List<i32?>.filled(Op.all.size, none)
  for i, body in plan.bodies {
    positions[Int(@candidates[body.candidate].op)] = i32(@program.routines.size + i)
  }

  positions
}
