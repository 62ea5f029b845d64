// One way to express an instruction through others.
import ./bytecode { Instruction, Op, Register, register_count }
import ./liveness { FlowGraph }
import ./registers { Registers, no_registers, only }

// A step's number is its own, that of the instruction that's being replaced, or the position of
// that instruction's helper.
pub type NumberSource = own | inherited | helper

// The registers in `code` stand for variables: the instruction's own operands in order, and then
// scratch. A target of `code.size` is the next instruction, and `code.size + 1` the jump's target.
pub type Recipe {
  pub readonly op: Op,
  pub readonly code: List<Instruction>,
  pub readonly numbers: List<NumberSource>,
  pub readonly variable_count: Size,

  // For each variable, those that can't share its register.
  pub readonly conflicts: [Registers; register_count],

  // The variables whose values at the start matter.
  pub readonly needed_at_start: Registers,
}

// This stands for any value that an error handler needs. It's live wherever a step may yet fail.
pub const kept_for_handler: Register = 15

pub const max_variables = 15

pub fn Recipe.new(
  op: Op,
  take code: List<Instruction>,
  take numbers: List<NumberSource>,
  variable_count: Size,
) -> Recipe {
  require numbers.size == code.size, variable_count <= max_variables

  error_targets = List<u32?>.filled(code.size, u32(code.size + 2))
  graph = FlowGraph { code, error_targets }
  at_end = if op.has_result { only(0) } else { no_registers }
  live = graph.live([at_end, no_registers, only(kept_for_handler)])

  var conflicts = [no_registers; register_count]
  for at, step in code {
    if not step.op.has_result { continue }
    written = step.registers[0]
    for other in u8(0)..register_count {
      if other == written or not live[at + 1].has(other) { continue }
      conflicts[written].add(other)
      conflicts[other].add(written)
    }
  }

  needed_at_start = live[0].without(only(kept_for_handler))
  Recipe { op, code, numbers, variable_count, conflicts, needed_at_start }
}

// The variables that some step copies to this one, or from it.
pub fn Recipe.move_partners(self, variable: Register) -> Registers {
  var partners = no_registers
  for step in @code {
    if step.op is not :mov { continue }
    if step.registers[0] == variable { partners.add(step.registers[1]) }
    if step.registers[1] == variable { partners.add(step.registers[0]) }
  }

  partners
}

pub fn is_input(op: Op, variable: Int) -> Bool { Int(op.has_result) <= variable < op.registers() }
