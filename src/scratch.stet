// Finds a register for each of a recipe's variables, at one place in a program.
import ./bytecode { Instruction, Register, Renaming, register_count }
import ./liveness { Needs }
import ./recipe { Recipe, is_input, kept_for_handler }
import ./registers { Registers, no_registers, only, written_by }

pub data Assignment {
  homes: Renaming,           // Each variable's register.
  borrowed: List<Register>,  // These have to be pushed first, and popped on every way out.
}

type Allocator {
  occupants: [Registers; register_count] = [no_registers; register_count],  // Variables.
  operands: Registers = no_registers,
  reserved: Registers,  // Their values have to outlast the whole recipe.
  borrowed: List<Register> = [],
}

// The result's home is the instruction's own result register, unless writing there early would
// lose an input or a value that a handler needs.
pub fn assign(recipe: Recipe, instruction: Instruction, needs: Needs) -> Assignment {
  op = instruction.op
  var allocator = Allocator(instruction, needs)
  var homes: Renaming = [0; register_count], homeless = List<Register>()
  for operand in 0..op.registers() { homes[operand] = instruction.registers[operand] }
  if op.has_result and not allocator.try_place(recipe, 0, homes[0]) { homeless.push(0) }
  for variable in op.registers()..recipe.variable_count { homeless.push(u8(variable)) }

  // Sharing a register can cost a step's own expansion a move, so it's avoided if there's room.
  must_share = allocator.unused_count() < homeless.size
  for variable in homeless {
    homes[variable] = allocator.place(recipe, variable, must_share)
  }

  Assignment { homes, borrowed: allocator.borrowed }
}

fn Allocator.new(instruction: Instruction, needs: Needs) -> Allocator {
  op = instruction.op
  var allocator = Allocator {
    reserved: needs.next.without(written_by(instruction)).union(needs.jump),
  }

  for operand in 0..op.registers() {
    register = instruction.registers[operand]
    allocator.operands.add(register)
    if is_input(op, operand) { allocator.occupants[register].add(u8(operand)) }
  }

  for register in u8(0)..register_count {
    if needs.error is some(kept) and kept.has(register) {
      allocator.occupants[register].add(kept_for_handler)
    }
  }

  allocator
}

fn Allocator.unused_count(self) -> Int {
  var count = 0
  for register in u8(0)..register_count {
    count += Int(@occupants[register].is_empty() and not @reserved.has(register))
  }

  count
}

fn Allocator.try_place(edit self, recipe: Recipe, variable: Register, register: Register) -> Bool {
  if @reserved.has(register) or @occupants[register].overlaps(recipe.conflicts[variable]) {
    return false
  }

  @occupants[register].add(variable)
  true
}

fn Allocator.place(edit self, recipe: Recipe, variable: Register, must_share: Bool) -> Register {
  // A move between two variables disappears if they have the same register.
  partners = recipe.move_partners(variable)
  for register in u8(0)..register_count {
    if @occupants[register].overlaps(partners) and @try_place(recipe, variable, register) {
      return register
    }
  }

  for wants_occupied in [must_share, not must_share] {
    for register in u8(0)..register_count {
      if @occupants[register].is_empty() == wants_occupied { continue }
      if @try_place(recipe, variable, register) { return register }
    }
  }

  for register in u8(0)..register_count {
    holds_variables = not @occupants[register].without(only(kept_for_handler)).is_empty()
    if holds_variables or @operands.has(register) { continue }
    @borrowed.push(register)
    @reserved = @reserved.without(only(register))
    @occupants[register] = only(variable)
    return register
  }

  panic("a recipe has fewer variables than the machine has registers")
}
