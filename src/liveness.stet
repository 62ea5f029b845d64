// Which registers hold a value that's still needed. This serves routines, recipes and expansions.
part proofs/liveness

import ./bytecode { Handler, Instruction, Register, Routine }
import ./registers { Registers, no_registers, read_by, reads, writes, written_by }

// The registers that are needed on each way out of an instruction.
pub data Needs {
  next: Registers = no_registers,
  jump: Registers = no_registers,
  error: Registers? = none,  // This is none if no handler in the routine can get an error from it.
}

pub fn Needs.anywhere(self) -> Registers { @next.union(@jump).union(@error else no_registers) }

// Code, and where each instruction's errors go. A position of `code.size` or more is an exit.
pub data FlowGraph { code: [Instruction], error_targets: [u32?] }

// `live` has the registers that are needed at each position.
pub fn FlowGraph.needs(self, live: [Registers], at: Size) -> Needs {
  instruction = @code[at]
  op = instruction.op
  Needs {
    next: if op.flow.continues { live[at + 1] } else { no_registers },
    jump: if op.flow.jumps { live[instruction.target] } else { no_registers },
    error: if op.can_fail { @error_targets[at].map(target => live[target]) } else { none },
  }
}

// An instruction that fails writes nothing, so its handler can need the old value of its result.
pub fn needed_before(instruction: Instruction, needs: Needs) -> Registers {
  read_by(instruction)
    .union(needs.next.without(written_by(instruction)))
    .union(needs.jump)
    .union(needs.error else no_registers)
}

// Whether some path from `at` reads the register before it writes it, or leaves by an exit that
// needs it. The path has at most `steps` instructions, and may follow jumps and errors.
pub spec fn FlowGraph.is_read_within(
  self,
  exits: [Registers],
  at: Int,
  register: Register,
  steps: Int,
) -> Bool {
  decreases steps

  if at >= @code.size { return has_at(exits, at - @code.size, register) }
  if at < 0 or steps <= 0 { return false }
  instruction = @code[at]
  op = instruction.op
  reads(instruction, register)
    or (op.flow.continues
      and not writes(instruction, register)
      and @is_read_within(exits, at + 1, register, steps - 1))
    or (op.flow.jumps and @is_read_within(exits, instruction.target, register, steps - 1))
    or (op.can_fail
      and @error_target(at) is some(target)
      and @is_read_within(exits, target, register, steps - 1))
}

spec fn FlowGraph.error_target(self, at: Int) -> u32? {
  if 0 <= at < @error_targets.size { @error_targets[at] } else { none }
}

pub spec fn has_at(sets: [Registers], at: Int, register: Register) -> Bool {
  0 <= at < sets.size and sets[at].has(register)
}

// Returns the registers that are needed at each position, followed by those at the exits.
pub fn FlowGraph.live(self, exits: [Registers]) -> List<Registers> {
  // No register that a path goes on to read is missed.
  claim every at in 0..result.size {
    every register: Register {
      every steps: Size {
        if @is_read_within(exits, at, register, steps) { result[at].has(register) }
      }
    }
  }

  claim result.size == @code.size + exits.size

  var live = List.filled(@code.size, no_registers)
  live.extend(exits)

  var jumps = Arrivals(live.size), errors = Arrivals(live.size)
  for at, instruction in @code {
    invariant jumps.targets.size == live.size and errors.targets.size == live.size
    invariant every i in 0..at {
      errors.targets[i] == @error_target(i)
        and if @code[i].op.flow.jumps { jumps.targets[i] == @code[i].target }
    }

    if instruction.op.flow.jumps { jumps.add(at, instruction.target) }
    if @error_targets[at] is some(target) { errors.add(at, target) }
  }

  // A set only grows, so each position comes back at most once for each register and successor.
  var pending = List.filled_by(@code.size, at => u32(at))
  while pending.pop() is some(at) {
    invariant every i in 0..@code.size { @is_settled_at(live, i) or is_among(pending, i) }

    needed = needed_before(@code[at], @needs(live, at))
    prove every register: Register { needed.has(register) == @passes_on(live, at, register) }
    if needed == live[at] { continue }
    live[at] = needed
    if at > 0 { pending.push(at - 1) }
    jumps.push_sources(at, edit pending)
    errors.push_sources(at, edit pending)
  }

  prove every at in 0..live.size {
    every register: Register {
      every steps: Size {
        if @is_read_within(exits, at, register, steps) { live[at].has(register) }
      }
    }
  } by {
    settled_covers_paths(self, exits, live, at, register, steps)
  }

  live
}

// For each position, a linked list of the instructions that lead to it.
type Arrivals { first: List<u32?>, next: List<u32?>, targets: ProofOnly<List<u32?>> }
  claim @next.size == @first.size and @targets.size == @first.size
  // Each list starts at its latest source, and skips none on its way back.
  claim every target in 0..@first.size { is_link(@targets, @first[target], target, @targets.size) }
  claim every source in 0..@targets.size {
    if @targets[source] is some(target) { is_link(@targets, @next[source], target, source) }
  }

fn Arrivals.new(size: Size) -> Arrivals {
  claim result.targets.size == size and every target in result.targets { target is none }

  first = List<u32?>.filled(size, none)
  Arrivals { targets: proof_only(first), next: List.filled(size, none), first }
}

fn Arrivals.add(edit self, source: Size, target: u32) {
  proved require every later in source..@targets.size { @targets[later] is none }
  claim source < @targets.size and @targets == (old @targets).with_item_at(source, target)

  @next[source] = replace(edit @first[target], u32(source))
  @targets = proof_only(@targets.with_item_at(source, target))
}

fn Arrivals.push_sources(self, target: u32, edit out: List<u32>) {
  claim every at in old out { out.has(at) }
  claim every source in 0..@targets.size {
    if @targets[source] == target { is_among(out, source) }
  }

  var link = @first[target]
  while link is some(source) {
    invariant if link is some(at) { at < @targets.size and @targets[at] == target }
    invariant every other in 0..@targets.size {
      if @targets[other] == target { is_among(out, other) or (link is some(at) and other <= at) }
    }

    out.push(source)
    link = @next[source]
  }
}

pub spec fn is_error_target(handlers: [Handler], at: Int, target: u32?) -> Bool {
  if handlers.find_where(handler => handler.start <= at < handler.end) is some(first) {
    target == handlers[first].target
  } else {
    target is none
  }
}

// Returns the target of the first handler that covers each instruction.
pub fn error_targets(routine: Routine) -> List<u32?> {
  claim result.size == routine.code.size
  claim every at, target in result { is_error_target(routine.handlers, at, target) }

  handlers = routine.handlers
  by_start = List.filled_by(handlers.size, i => i).sorted_by(i => handlers[i].start)
  var started = 0, open = Heap<Int>(), targets = List<u32?>()

  for at in 0..routine.code.size {
    invariant targets.size == at and 0 <= started <= by_start.size
    invariant is_heap(open.items(), (a, b) => a < b)
    invariant every i in open.items() { 0 <= i < handlers.size and handlers[i].start <= at }
    invariant every k in started..by_start.size { handlers[by_start[k]].start >= at }
    invariant every k in 0..started {
      handlers[by_start[k]].end <= at or open.items().has(by_start[k])
    }

    while by_start.get(started) is some(i) and handlers[i].start == at {
      open.push(i, (a, b) => a < b)
      started += 1
    }

    while open.peek() is some(i) and handlers[i].end <= at {
      invariant every j in open.items() { 0 <= j < handlers.size and handlers[j].start <= at }
      invariant every k in 0..started {
        handlers[by_start[k]].end <= at or open.items().has(by_start[k])
      }

      _ = open.pop((a, b) => a < b)
    }

    prove every j in 0..handlers.size {
      if handlers[j].start <= at < handlers[j].end { open.items().has(j) }
    }

    targets.push(open.peek().map(i => handlers[i].target))
  }

  targets
}
