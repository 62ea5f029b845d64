// One way to express an instruction through others.
part proofs/recipe

import ./bytecode { Instruction, Op, Register, register_count }
import ./layout
import ./liveness { FlowGraph }
import ./registers { Registers, no_registers, only, reads, writes }

// A step's number is its own, that of the instruction that's being replaced, or the position of
// that instruction's helper.
pub type NumberSource = own | inherited | helper

// The bytes that a step's number takes, supposing that its helper would be the first.
pub fn NumberSource.size(self, step: Instruction, inherited: Size, first_helper: i32) -> Size {
  match self {
    :own => layout.number_size(step.op, step.number)
    :inherited => inherited
    :helper => layout.number_size(step.op, first_helper)
  }
}

// The registers in `code` stand for variables: the instruction's own operands in order, and then
// scratch. A target of `code.size` is the next instruction, and `code.size + 1` the jump's target.
pub type Recipe {
  pub readonly op: Op,
  pub readonly code: List<Instruction>,
  pub readonly numbers: List<NumberSource>,
  pub readonly variable_count: Size,

  // For each variable, those that can't share its register.
  pub readonly conflicts: [Registers; register_count],

  // The variables whose values at the start matter.
  pub readonly needed_at_start: Registers,
}
  claim @op.registers() <= @variable_count <= max_variables
  claim every step in @code { may_be_step(step, @op, @variable_count, @code.size) }
  claim has_every_conflict(@op, @code, @conflicts)

// A step leaves the inputs and the stack alone, and only jumps out if its instruction may.
pub fn may_be_step(step: Instruction, op: Op, variable_count: Size, size: Size) -> Bool {
  written = step.registers[0]
  step.op is not :push | :pop
    and (not step.op.has_result or (written < variable_count and not is_input(op, written)))
    and (not step.op.flow.jumps or step.target <= size or op.flow.jumps)
}

// Whether the variable's value at `at` is read, or becomes the result, within so many steps.
pub spec fn is_wanted(
  op: Op,
  code: [Instruction],
  at: Int,
  variable: Register,
  steps: Int,
) -> Bool {
  decreases steps

  if at >= code.size { return at == code.size and op.has_result and variable == 0 }
  if at < 0 or steps <= 0 { return false }
  step = code[at]
  reads(step, variable)
    or (step.op.flow.continues
      and not writes(step, variable)
      and is_wanted(op, code, at + 1, variable, steps - 1))
    or (step.op.flow.jumps and is_wanted(op, code, step.target, variable, steps - 1))
}

// Whether the code can raise an error within so many steps of `at`.
pub spec fn may_fail(code: [Instruction], at: Int, steps: Int) -> Bool {
  decreases steps

  if at < 0 or at >= code.size or steps <= 0 { return false }
  step = code[at]
  step.op.can_fail
    or (step.op.flow.continues and may_fail(code, at + 1, steps - 1))
    or (step.op.flow.jumps and may_fail(code, step.target, steps - 1))
}

pub spec fn clash(conflicts: [Registers; register_count], a: Register, b: Register) -> Bool {
  conflicts[a].has(b) and conflicts[b].has(a)
}

// What a step writes conflicts with all that's wanted after it.
pub spec fn has_every_conflict(
  op: Op,
  code: [Instruction],
  conflicts: [Registers; register_count],
) -> Bool {
  every at, step in code {
    every other: Register {
      every steps: Size {
        if step.op.has_result
            and other != step.registers[0]
            and (is_wanted(op, code, at + 1, other, steps)
              or (other == kept_for_handler and may_fail(code, at + 1, steps))) {
          clash(conflicts, step.registers[0], other)
        }
      }
    }
  }
}

// This stands for any value that an error handler needs. It's live wherever a step may yet fail.
pub const kept_for_handler: Register = 15

pub const max_variables = 15

pub fn Recipe.new(
  op: Op,
  take code: List<Instruction>,
  take numbers: List<NumberSource>,
  variable_count: Size,
) -> Recipe {
  require numbers.size == code.size, op.registers() <= variable_count <= max_variables
  require every step in code { may_be_step(step, op, variable_count, code.size) }
  claim result.op == op

  error_targets = List<u32?>.filled(code.size, u32(code.size + 2))
  graph = FlowGraph { code, error_targets }
  at_end = if op.has_result { only(0) } else { no_registers }
  exits = [at_end, no_registers, only(kept_for_handler)]
  live = graph.live(exits)
  prove every at in 0..=code.size {
    every other: Register {
      every steps: Size {
        if is_wanted(op, code, at, other, steps) { live[at].has(other) }
      }
    }
  } by {
    wanted_is_read(op, graph, exits, at, other, steps)
  }

  prove every at in 0..=code.size {
    every steps: Size {
      if may_fail(code, at, steps) { live[at].has(kept_for_handler) }
    }
  } by {
    failing_is_read(graph, exits, at, steps)
  }

  var conflicts = [no_registers; register_count]
  for at, step in code {
    invariant every i in 0..at {
      every other: Register {
        if code[i].op.has_result and other != code[i].registers[0] and live[i + 1].has(other) {
          clash(conflicts, code[i].registers[0], other)
        }
      }
    }

    if step.op.has_result {
      add_conflicts(edit conflicts, step.registers[0], live[at + 1])
    }
  }

  needed_at_start = live[0].without(only(kept_for_handler))
  Recipe { op, code, numbers, variable_count, conflicts, needed_at_start }
}

fn add_conflicts(edit conflicts: [Registers; register_count], written: Register, live: Registers) {
  claim every other: Register {
    if other != written and live.has(other) { clash(conflicts, written, other) }
  }

  claim every a: Register {
    every b: Register {
      if (old conflicts)[a].has(b) { conflicts[a].has(b) }
    }
  }

  for other in u8(0)..register_count {
    if other == written or not live.has(other) { continue }
    conflicts[written].add(other)
    conflicts[other].add(written)
  }
}

// The variables that some step copies to this one, or from it.
pub fn Recipe.move_partners(self, variable: Register) -> Registers {
  var partners = no_registers
  for step in @code {
    if step.op is not :mov { continue }
    if step.registers[0] == variable { partners.add(step.registers[1]) }
    if step.registers[1] == variable { partners.add(step.registers[0]) }
  }

  partners
}

pub fn is_input(op: Op, variable: Int) -> Bool { Int(op.has_result) <= variable < op.registers() }
