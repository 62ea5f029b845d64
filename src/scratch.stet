// Finds a register for each of a recipe's variables, at one place in a program.
import ./bytecode { Instruction, Register, Renaming, register_count }
import ./liveness { Needs }
import ./recipe { Recipe, is_input, kept_for_handler }
import ./registers { Registers, no_registers, only, written_by }

pub data Assignment {
  homes: Renaming,           // Each variable's register.
  borrowed: List<Register>,  // These have to be pushed first, and popped on every way out.
}

type Allocator {
  occupants: [Registers; register_count] = [no_registers; register_count],  // Variables.
  operands: Registers = no_registers,
  reserved: Registers,  // Their values have to outlast the whole recipe.
  borrowed: List<Register> = [],
}

// The result's home is the instruction's own result register, unless writing there early would
// lose an input or a value that a handler needs.
pub fn assign(recipe: Recipe, instruction: Instruction, needs: Needs) -> Assignment {
  // A recipe only writes to a register whose value is needed afterward if it has borrowed it.
  claim every variable in 0..min(recipe.variable_count, register_count) {
    if not is_input(instruction.op, variable) {
      home = result.homes[variable]
      not outlasts(instruction, needs, home) or result.borrowed.has(home)
    }
  }

  op = instruction.op
  var allocator = Allocator(instruction, needs)
  var homes: Renaming = [0; register_count]
  for operand in 0..op.registers() { homes[operand] = instruction.registers[operand] }
  result_needs_home = op.has_result and not allocator.try_place(recipe, 0, homes[0])

  // Sharing a register can cost a step's own expansion a move, so it's avoided if there's room.
  first_scratch = op.registers()
  homeless = Int(result_needs_home) + recipe.variable_count - first_scratch
  must_share = allocator.unused_count() < homeless
  if result_needs_home { homes[0] = allocator.place(recipe, 0, must_share) }
  for variable in first_scratch..recipe.variable_count {
    homes[variable] = allocator.place(recipe, u8(variable), must_share)
  }

  Assignment { homes, borrowed: allocator.borrowed }
}

// Whether the value that's in a register before the instruction is still needed after it.
spec fn outlasts(instruction: Instruction, needs: Needs, register: Register) -> Bool {
  is_result = instruction.op.has_result and instruction.registers[0] == register
  needs.jump.has(register) or (needs.next.has(register) and not is_result)
}

fn Allocator.new(instruction: Instruction, needs: Needs) -> Allocator {
  claim every register: Register {
    result.reserved.has(register) == outlasts(instruction, needs, register)
  }

  op = instruction.op
  var allocator = Allocator {
    reserved: needs.next.without(written_by(instruction)).union(needs.jump),
  }

  for operand in 0..op.registers() {
    register = instruction.registers[operand]
    allocator.operands.add(register)
    if is_input(op, operand) { allocator.occupants[register].add(u8(operand)) }
  }

  for register in u8(0)..register_count {
    if needs.error is some(kept) and kept.has(register) {
      allocator.occupants[register].add(kept_for_handler)
    }
  }

  allocator
}

fn Allocator.unused_count(self) -> Int {
  var count = 0
  for register in u8(0)..register_count {
    count += Int(@occupants[register].is_empty() and @may_write(register))
  }

  count
}

fn Allocator.may_write(self, register: Register) -> Bool {
  not @reserved.has(register) or @borrowed.has(register)
}

fn Allocator.try_place(edit self, recipe: Recipe, variable: Register, register: Register) -> Bool {
  claim if result { @may_write(register) }
  claim @reserved == old @reserved and @borrowed == old @borrowed

  if not @may_write(register) or @occupants[register].overlaps(recipe.conflicts[variable]) {
    return false
  }

  @occupants[register].add(variable)
  true
}

fn Allocator.place(edit self, recipe: Recipe, variable: Register, must_share: Bool) -> Register {
  claim @may_write(result) and @reserved == old @reserved
  claim every register in old @borrowed { @borrowed.has(register) }

  // A move between two variables disappears if they have the same register.
  partners = recipe.move_partners(variable)
  for register in u8(0)..register_count {
    if @occupants[register].overlaps(partners) and @try_place(recipe, variable, register) {
      return register
    }
  }

  for wants_occupied in [must_share, not must_share] {
    for register in u8(0)..register_count {
      if @occupants[register].is_empty() == wants_occupied { continue }
      if @try_place(recipe, variable, register) { return register }
    }
  }

  for register in u8(0)..register_count {
    holds_variables = not @occupants[register].without(only(kept_for_handler)).is_empty()
    if holds_variables or @operands.has(register) { continue }
    @borrowed.push(register)
    @occupants[register] = only(variable)
    return register
  }

  panic("a recipe has fewer variables than the machine has registers")
}
