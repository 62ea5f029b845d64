// Writes a routine out with its missing instructions expanded, and its jumps and handlers repaired.
import ./bytecode { Handler, Instruction, Ops, Register, Routine, uses_only }
import ./chains { Choice, Graph, SiteRef }
import ./layout
import ./liveness { FlowGraph, is_error_target }
import ./registers { no_registers }

// What has to be known about a routine before its expansions are chosen.
pub data Survey {
  missing: List<Missing>,  // In order.
  error_targets: List<u32?>,
}

// An instruction that the generation lacks, by its position in the routine's code.
pub data Missing { at: u32, site_ref: SiteRef }

pub fn Survey.nodes(self) -> List<u32> { @missing.map(lacked => lacked.site_ref.node) }

// Whether the instruction's site needs each register that the routine can go on to read, by any way
// out.
spec fn knows_needs(graph: Graph, flow: FlowGraph, lacked: Missing) -> Bool {
  Missing { at, site_ref } = lacked
  if at >= flow.code.size or at >= flow.error_targets.size or site_ref.node >= graph.nodes.size {
    return false
  }

  Instruction { op, target, .. } = flow.code[at]
  needs = graph.nodes[site_ref.node].site.needs
  every own: Register {
    every steps: Size {
      real = site_ref.registers[own]
      (if op.flow.continues and flow.is_read_within([no_registers], at + 1, real, steps) {
        needs.next.has(own)
      })
        and (if op.flow.jumps and flow.is_read_within([no_registers], target, real, steps) {
          needs.jump.has(own)
        })
        and if op.can_fail
            and flow.error_targets[at] is some(handler)
            and flow.is_read_within([no_registers], handler, real, steps) {
              needs.error is some(kept) and kept.has(own)
            }
    }
  }
}

// Whether `missing` has just the instructions that the generation lacks.
pub spec fn Survey.is_of(self, routine: Routine, supported: Ops) -> Bool {
  (every lacked in @missing {
    lacked.at < routine.code.size and not supported.has(routine.code[lacked.at].op)
  })
    and every at, instruction in routine.code {
      supported.has(instruction.op) or any lacked in @missing { lacked.at == at }
    }
}

pub fn survey(edit graph: Graph, routine: Routine) -> Survey {
  claim graph.extends(old graph) and result.is_of(routine, graph.supported)
  claim result.error_targets.size == routine.code.size
  claim every at, target in result.error_targets { is_error_target(routine.handlers, at, target) }
  claim every lacked in result.missing {
    knows_needs(
      graph,
      FlowGraph { code: routine.code, error_targets: result.error_targets },
      lacked,
    )
  }

  error_targets = liveness.error_targets(routine)
  flow = FlowGraph { code: routine.code, error_targets }
  live = flow.live([no_registers])
  var missing = List<Missing>()
  for at, instruction in routine.code {
    invariant every lacked in missing { knows_needs(graph, flow, lacked) }
    invariant every lacked in missing {
      lacked.at < at and not graph.supported.has(routine.code[lacked.at].op)
    }

    if graph.supported.has(instruction.op) { continue }
    number_size = layout.number_size(instruction.op, instruction.number)
    site_ref = graph.add(instruction, number_size, flow.needs(live, at))
    missing.push(Missing { at: u32(at), site_ref })
  }

  Survey { missing, error_targets }
}

// Until the end, targets are labels. The first labels are the original routine's positions.
type Writer {
  graph: read Graph,
  choices: [Choice?],
  helpers: [i32?],
  code: List<Instruction> = [],
  cleanups: List<Handler> = [],
  positions: List<u32>,  // Where each label is in `code`.
}

// `starts` has the position in `routine` where each original instruction starts, and then the end.
pub data Expanded { routine: Routine, starts: List<u32> }

// Whether each written instruction belongs to just one original, in order.
pub spec fn are_starts(
  starts: [u32],
  original: [Instruction],
  written: [Instruction],
  supported: Ops,
) -> Bool {
  starts.size == original.size + 1
    and starts[0] == 0
    and starts[original.size] == written.size
    and every at, instruction in original {
      is_span_of(instruction, written, starts[at], starts[at + 1], supported)
    }
}

// Whether this is a range of the code, which has just the instruction itself if that's kept.
spec fn is_span_of(
  original: Instruction,
  code: [Instruction],
  start: Int,
  end: Int,
  supported: Ops,
) -> Bool {
  0 <= start <= end <= code.size
    and if supported.has(original.op) {
      end == start + 1
        and code[start].op == original.op
        and code[start].registers == original.registers
        and code[start].number == original.number
    }
}

// Every missing instruction has to have a choice. `helpers` has the position of each opcode's
// helper, if any.
pub fn expand(
  routine: Routine,
  surveyed: Survey,
  graph: Graph,
  choices: [Choice?],
  helpers: [i32?],
) -> Expanded {
  claim uses_only(result.routine.code, graph.supported)
  claim are_starts(result.starts, routine.code, result.routine.code, graph.supported)

  var writer = Writer { graph, choices, helpers, positions: List.filled(routine.code.size + 1, 0) }
  var replaced = 0
  for at, instruction in routine.code {
    writer.mark(at)
    if graph.supported.has(instruction.op) {
      writer.code.push(instruction)
    } else {
      writer.replace(instruction, surveyed.missing[replaced].site_ref, surveyed.error_targets[at])
      replaced += 1
    }
  }

  writer.mark(routine.code.size)
  Writer { code, cleanups, positions, .. } = take writer
  var repaired = code
  for edit instruction in repaired {
    if instruction.op.flow.jumps { instruction.target = positions[instruction.target] }
  }

  // Cleanups go first, innermost first, since the first handler that covers an error takes it.
  handlers = (cleanups + routine.handlers).filter_map(handler => moved(handler, positions))
  var starts = positions
  starts.truncate(routine.code.size + 1)
  Expanded { routine: Routine { name: routine.name, code: repaired, handlers }, starts }
}

// Returns none if all that the handler covered has expanded to nothing.
fn moved(handler: Handler, positions: [u32]) -> Handler? {
  start = positions[handler.start]
  end = positions[handler.end]
  if start < end { Handler { start, end, target: positions[handler.target] } } else { none }
}

// Whether the earlier code and labels are still as they were.
spec fn Writer.extends(self, earlier: Writer) -> Bool {
  @code.starts_with(earlier.code) and @positions.starts_with(earlier.positions)
}

fn Writer.mark(edit self, label: Size) { @positions[label] = u32(@code.size) }

// `on_error` is the label where the instruction's errors go.
fn Writer.replace(edit self, instruction: Instruction, site_ref: SiteRef, on_error: u32?) {
  claim @graph.supported == old @graph.supported
  claim if uses_only(old @code, @graph.supported) { uses_only(@code, @graph.supported) }
  claim @extends(old self)

  choice = @choices[site_ref.node] else panic("a chosen expansion's parts have choices too")
  if choice.size == 0 { return }  // There can be exponentially many empty steps.

  expansion = @graph.expansions[choice.expansion]
  first_label = u32(@positions.size)
  step_count = expansion.steps.size
  @positions.grow_by(step_count + 1, 0)

  for at, step in expansion.steps {
    @mark(first_label + at)
    if step.instruction.is_idle_move() { continue }
    var real = step.instruction.renamed(site_ref.registers)
    match step.number {
      :own => {}
      :inherited => real.number = instruction.number
      :helper =>
        real.number = @helpers[Int(instruction.op)] else panic("only planned helpers are chosen")
    }

    if real.op.flow.jumps {
      real.target = if real.target <= step_count {
        first_label + real.target
      } else if real.target == step_count + 1 {
        instruction.target
      } else {
        on_error else panic("only an instruction with a handler gets a cleanup")
      }
    }

    if @graph.supported.has(real.op) {
      @code.push(real)
      continue
    }

    part = step.site_ref else panic("a step that the generation lacks refers to its site")
    var registers = part.registers
    for edit register in registers { register = site_ref.registers[register] }
    var step_on_error = on_error
    if expansion.cleanup is some(cleanup) and cleanup.start <= at < cleanup.end {
      step_on_error = first_label + cleanup.target
    }

    @replace(real, SiteRef { node: part.node, registers }, step_on_error)
  }

  @mark(first_label + step_count)
  if expansion.cleanup is some(Handler { start, end, target }) {
    @cleanups.push(Handler {
      start: first_label + start,
      end: first_label + end,
      target: first_label + target,
    })
  }
}
