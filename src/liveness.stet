// Which registers hold a value that's still needed. This serves routines, recipes and expansions.
import ./bytecode { Instruction, Routine }
import ./registers { Registers, no_registers, read_by, written_by }

// The registers that are needed on each way out of an instruction.
pub data Needs {
  next: Registers = no_registers,
  jump: Registers = no_registers,
  error: Registers? = none,  // This is none if no handler in the routine can get an error from it.
}

pub fn Needs.anywhere(self) -> Registers { @next.union(@jump).union(@error else no_registers) }

// Code, and where each instruction's errors go. A position of `code.size` or more is an exit.
pub data FlowGraph { code: [Instruction], error_targets: [u32?] }

// `live` has the registers that are needed at each position.
pub fn FlowGraph.needs(self, live: [Registers], at: Size) -> Needs {
  instruction = @code[at]
  op = instruction.op
  Needs {
    next: if op.flow.continues { live[at + 1] } else { no_registers },
    jump: if op.flow.jumps { live[instruction.target] } else { no_registers },
    error: if op.can_fail { @error_targets[at].map(target => live[target]) } else { none },
  }
}

// An instruction that fails writes nothing, so its handler can need the old value of its result.
pub fn needed_before(instruction: Instruction, needs: Needs) -> Registers {
  read_by(instruction)
    .union(needs.next.without(written_by(instruction)))
    .union(needs.jump)
    .union(needs.error else no_registers)
}

// Returns the registers that are needed at each position, followed by those at the exits.
pub fn FlowGraph.live(self, exits: [Registers]) -> List<Registers> {
  var live = List.filled(@code.size, no_registers)
  live.extend(exits)

  var jumps = Arrivals(live.size), errors = Arrivals(live.size)
  for at, instruction in @code {
    if instruction.op.flow.jumps { jumps.add(at, instruction.target) }
    if @error_targets[at] is some(target) { errors.add(at, target) }
  }

  // A set only grows, so each position comes back at most once for each register and successor.
  var pending = List.filled_by(@code.size, at => u32(at))
  while pending.pop() is some(at) {
    needed = needed_before(@code[at], @needs(live, at))
    if needed == live[at] { continue }
    live[at] = needed
    if at > 0 { pending.push(at - 1) }
    jumps.push_sources(at, edit pending)
    errors.push_sources(at, edit pending)
  }

  live
}

// For each position, a linked list of the instructions that lead to it.
type Arrivals { first: List<u32?>, next: List<u32?> }

fn Arrivals.new(size: Size) -> Arrivals {
  Arrivals { first: List.filled(size, none), next: List.filled(size, none) }
}

fn Arrivals.add(edit self, source: Size, target: u32) {
  @next[source] = replace(edit @first[target], u32(source))
}

fn Arrivals.push_sources(self, target: u32, edit out: List<u32>) {
  var link = @first[target]
  while link is some(source) {
    out.push(source)
    link = @next[source]
  }
}

// Returns the target of the first handler that covers each instruction.
pub fn error_targets(routine: Routine) -> List<u32?> {
  handlers = routine.handlers
  by_start = List.filled_by(handlers.size, i => i).sorted_by(i => handlers[i].start)
  var started = 0, open = Heap<Int>(), targets = List<u32?>()
  for at in 0..routine.code.size {
    while by_start.get(started) is some(i) and handlers[i].start == at {
      open.push(i, (a, b) => a < b)
      started += 1
    }

    while open.peek() is some(i) and handlers[i].end <= at { _ = open.pop((a, b) => a < b) }
    targets.push(open.peek().map(i => handlers[i].target))
  }

  targets
}
