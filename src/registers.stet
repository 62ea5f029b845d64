// Sets of registers, a bit for each.
import ./bytecode { Instruction, Register, register_count }

pub data Registers { bits: u16 = 0 }

pub const no_registers = Registers {}
pub const all_registers = Registers { bits: 0xffff }

pub fn only(register: Register) -> Registers { Registers { bits: u16(1) << register } }

pub fn Registers.has(self, register: Register) -> Bool { (@bits >> register) & 1 == 1 }

pub fn Registers.is_empty(self) -> Bool { @bits == 0 }

pub fn Registers.size(self) -> Int { @bits.count_ones() }

pub fn Registers.members(self) -> List<Register> {
  claim every register: Register { result.has(register) == @has(register) }

  var found = List<Register>()
  for register in u8(0)..register_count {
    if @has(register) { found.push(register) }
  }

  found
}

pub fn Registers.lowest(self) -> Register? { Register.of(@bits.trailing_zeros()) }

pub fn Registers.add(edit self, register: Register) { @bits |= only(register).bits }

pub fn Registers.union(self, other: Registers) -> Registers {
  Registers { bits: @bits | other.bits }
}

pub fn Registers.intersection(self, other: Registers) -> Registers {
  Registers { bits: @bits & other.bits }
}

pub fn Registers.without(self, other: Registers) -> Registers {
  Registers { bits: @bits & ~other.bits }
}

pub fn Registers.overlaps(self, other: Registers) -> Bool { @bits & other.bits != 0 }

pub spec fn writes(instruction: Instruction, register: Register) -> Bool {
  instruction.op.has_result and instruction.registers[0] == register
}

// Whether the register's value can make a difference to the instruction.
pub spec fn reads(instruction: Instruction, register: Register) -> Bool {
  Instruction { op, registers, .. } = instruction
  cancels_out = op is :sub | :bxor and registers[1] == registers[2]
  first = Int(op.has_result)
  not cancels_out
    and ((op.inputs > 0 and registers[first] == register)
      or (op.inputs > 1 and registers[first + 1] == register)
      or (op.inputs > 2 and registers[first + 2] == register))
}

pub fn written_by(instruction: Instruction) -> Registers {
  claim every register: Register { result.has(register) == writes(instruction, register) }

  if instruction.op.has_result { only(instruction.registers[0]) } else { no_registers }
}

// The registers whose values matter to the instruction.
pub fn read_by(instruction: Instruction) -> Registers {
  claim every register: Register { result.has(register) == reads(instruction, register) }

  if instruction.cancels_its_inputs() { return no_registers }
  op = instruction.op
  var inputs = no_registers
  for i in Int(op.has_result)..op.registers() { inputs.add(instruction.registers[i]) }
  inputs
}
