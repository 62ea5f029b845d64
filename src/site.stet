// Places where an instruction has to be replaced. Two places that differ only in the names of their
// registers are the same site, so even a huge program has few, and each is solved once.
import ./bytecode { Instruction, Register, Renaming, register_count }
import ./liveness { Needs }
import ./registers { Registers, no_registers, written_by }

// The operands have the lowest registers, then come the free ones, and then those in use.
pub data Site { instruction: Instruction, number_size: u8, needs: Needs }

// Returns the site, and the real register for each of its own.
pub fn of(instruction: Instruction, number_size: Size, needs: Needs) -> (Site, Renaming) {
  op = instruction.op
  var real: Renaming = [0; register_count], standard: Renaming = [0; register_count]
  var operands = no_registers, count = 0
  for register in instruction.registers[..op.registers()] {
    if operands.has(register) { continue }
    operands.add(register)
    standard[register] = u8(count)
    real[count] = register
    count += 1
  }

  operand_count = count
  in_use = needs.anywhere().without(operands)
  add_members(Registers { bits: ~in_use.union(operands).bits }, edit real, edit count)
  others = Registers { bits: u16.wrap(0xffff << count) }
  add_members(in_use, edit real, edit count)

  // Treating a register as needed is always safe. So one that isn't an operand counts as needed on
  // every way out or on none, and a result always does.
  real_operands = real[..operand_count]
  next = needs.next.union(written_by(instruction))
  site = Site {
    instruction: Instruction { op, registers: instruction.renamed(standard).registers },
    number_size: u8(number_size),
    needs: Needs {
      next: if op.flow.continues { among(real_operands, next).union(others) } else { no_registers },
      jump: if op.flow.jumps {
        among(real_operands, needs.jump).union(others)
      } else {
        no_registers
      },
      error: needs.error.map(kept => among(real_operands, kept).union(others)),
    },
  }

  (site, real)
}

fn add_members(set: Registers, edit list: Renaming, edit count: Int) {
  var left = set.bits
  while left != 0 {
    list[count] = u8(left.trailing_zeros())
    count += 1
    left &= left - 1
  }
}

// Returns the positions of those operands that are in the set.
fn among(operands: [Register], set: Registers) -> Registers {
  var found = no_registers
  for position, register in operands {
    if set.has(register) { found.add(u8(position)) }
  }

  found
}
