// Finds a register for each of a recipe's variables, at one place in a program, either greedily or
// by a search. The top of refit.stet says when each is used.
part proofs/scratch

import ./bytecode { Instruction, Register, Renaming, register_count }
import ./coloring { Goal }
import ./liveness { Needs }
import ./recipe { Recipe, clash, is_input, is_wanted, kept_for_handler, may_fail }
import ./registers { Registers, all_registers, no_registers, only, written_by }

pub data Assignment {
  homes: Renaming,           // Each variable's register.
  borrowed: List<Register>,  // These have to be pushed first, and popped on every way out.
}

type Allocator {
  occupants: [Registers; register_count] = [no_registers; register_count],  // Variables.
  operands: Registers = no_registers,
  reserved: Registers,  // Their values have to outlast the whole recipe.
  borrowed: List<Register> = [],
}

// Whether the recipe can run on these registers and lose no value.
pub spec fn Assignment.suits(self, recipe: Recipe, instruction: Instruction, needs: Needs) -> Bool {
  // A recipe only writes to a register whose value is needed afterward if it has borrowed it.
  (every variable in 0..min(recipe.variable_count, register_count) {
    if not is_input(instruction.op, variable) {
      home = @homes[variable]
      not outlasts(instruction, needs, home) or @borrowed.has(home)
    }
  })
    // Inputs are read where they are, and no step overwrites one that's still to be read, or
    // scratch or a result that is.
    and (every variable in 0..instruction.op.registers() {
      if is_input(instruction.op, variable) { @homes[variable] == instruction.registers[variable] }
    })
    and (every at, step in recipe.code {
      every other in u8(0)..u8(recipe.variable_count) {
        every steps: Size {
          if step.op.has_result
              and other != step.registers[0]
              and is_wanted(recipe.op, recipe.code, at + 1, other, steps) {
            @homes[other] != @homes[step.registers[0]]
          }
        }
      }
    })
    // Nor does one overwrite a value that only a handler reads, while there may yet be an error.
    and spares_needs(recipe.code, self, instruction, needs)
    // So restoring a register never undoes the result.
    and every operand in 0..instruction.op.registers() {
      not @borrowed.has(instruction.registers[operand])
    }
}

// Returns the greedy assignment, and then one for each smaller number of borrowed registers that
// will do. Those may take more moves, so it's left to their sizes to decide.
pub fn assignments(recipe: Recipe, instruction: Instruction, needs: Needs) -> List<Assignment> {
  require recipe.op == instruction.op
  claim every assignment in result { assignment.suits(recipe, instruction, needs) }

  greedy = assign_greedily(recipe, instruction, needs)
  var found: List<Assignment> = [greedy]
  for count in reverse 0..greedy.borrowed.size {
    borrowed = greedy.borrowed[..count]
    tighter = search(recipe, instruction, needs, borrowed, may_move_result: false)
      else search(recipe, instruction, needs, borrowed, may_move_result: true)
      else break
    found.push(tighter)
  }

  found
}

// Returns an assignment that borrows just these registers, if there's one that meets the goal.
pub fn search(
  recipe: Recipe,
  instruction: Instruction,
  needs: Needs,
  borrowed: [Register],
  may_move_result: Bool,
  goal: Goal = :any_choice,
) -> Assignment? {
  proved require recipe.op == instruction.op and every operand in 0..instruction.op.registers() {
    not borrowed.has(instruction.registers[operand])
  }

  claim if result is some(found) { found.suits(recipe, instruction, needs) }

  var variables = no_registers, options = [no_registers; register_count]
  for variable in u8(0)..u8(recipe.variable_count) {
    invariant every done in u8(0)..variable {
      variables.has(done) and every register: Register {
        if options[done].has(register) {
          may_hold(recipe, instruction, needs, borrowed, done, register)
        }
      }
    }

    variables.add(variable)
    options[variable] = possible_homes(recipe, instruction, needs, borrowed, variable)
  }

  if instruction.op.has_result and not may_move_result {
    options[0].bits &= written_by(instruction).bits
  }

  found = try coloring.find(variables, options, recipe.conflicts, goal)
  Assignment { homes: found.homes, borrowed }
}

// The registers that the variable could have, if it were the only one.
fn possible_homes(
  recipe: Recipe,
  instruction: Instruction,
  needs: Needs,
  borrowed: [Register],
  variable: Register,
) -> Registers {
  claim every register: Register {
    result.has(register) == may_hold(recipe, instruction, needs, borrowed, variable, register)
  }

  if is_input(instruction.op, variable) { return only(instruction.registers[variable]) }
  var open = all_registers.without(needs.next.without(written_by(instruction))).without(needs.jump)
  if recipe.conflicts[variable].has(kept_for_handler) and needs.error is some(kept) {
    open = open.without(kept)
  }

  for register in borrowed { open.add(register) }
  open
}

// The result's home is the instruction's own result register, unless writing there early would
// lose an input or a value that a handler needs.
fn assign_greedily(recipe: Recipe, instruction: Instruction, needs: Needs) -> Assignment {
  require recipe.op == instruction.op
  claim result.suits(recipe, instruction, needs)

  op = instruction.op
  var allocator = Allocator(instruction, needs)
  var homes: Renaming = [0; register_count]
  for operand in 0..op.registers() { homes[operand] = instruction.registers[operand] }
  result_needs_home = op.has_result and not allocator.try_place(recipe, 0, homes[0])

  // Sharing a register can cost a step's own expansion a move, so it's avoided if there's room.
  first_scratch = op.registers()
  homeless = Int(result_needs_home) + recipe.variable_count - first_scratch
  must_share = allocator.unused_count() < homeless
  if result_needs_home { homes[0] = allocator.place(recipe, 0, must_share) }
  for variable in first_scratch..recipe.variable_count {
    invariant allocator.serves(instruction, needs)
    invariant every placed in u8(0)..u8(variable) {
      allocator.occupants[homes[placed]].has(placed)
        and if is_input(op, placed) {
          homes[placed] == instruction.registers[placed]
        } else {
          allocator.may_write(homes[placed])
            and (allocator.borrowed.has(homes[placed])
              or not handler_needs(needs, homes[placed])
              or not recipe.conflicts[placed].has(kept_for_handler))
        }
    }

    invariant every a in u8(0)..u8(variable) {
      every b in u8(0)..u8(variable) {
        if a != b and not is_input(op, a) and clash(recipe.conflicts, a, b) { homes[a] != homes[b] }
      }
    }

    homes[variable] = allocator.place(recipe, u8(variable), must_share)
  }

  Assignment { homes, borrowed: allocator.borrowed }
}

// Whether the value that's in a register before the instruction is still needed after it.
pub spec fn outlasts(instruction: Instruction, needs: Needs, register: Register) -> Bool {
  is_result = instruction.op.has_result and instruction.registers[0] == register
  needs.jump.has(register) or (needs.next.has(register) and not is_result)
}

pub spec fn handler_needs(needs: Needs, register: Register) -> Bool {
  needs.error is some(kept) and kept.has(register)
}

// Whether each step writes to a register that's borrowed, or that nothing after the body can need.
pub spec fn spares_needs(
  body: [Instruction],
  assignment: Assignment,
  instruction: Instruction,
  needs: Needs,
) -> Bool {
  every at, step in body {
    every steps: Size {
      home = assignment.homes[step.registers[0]]
      if step.op.has_result and not assignment.borrowed.has(home) {
        not outlasts(instruction, needs, home)
          and not (handler_needs(needs, home) and may_fail(body, at + 1, steps))
      }
    }
  }
}

fn Allocator.new(instruction: Instruction, needs: Needs) -> Allocator {
  claim result.serves(instruction, needs)
  claim every operand in u8(0)..u8(instruction.op.registers()) {
    if is_input(instruction.op, operand) {
      result.occupants[instruction.registers[operand]].has(operand)
    }
  }

  op = instruction.op
  var allocator = Allocator {
    reserved: needs.next.without(written_by(instruction)).union(needs.jump),
  }

  for operand in 0..op.registers() {
    register = instruction.registers[operand]
    allocator.operands.add(register)
    if is_input(op, operand) { allocator.occupants[register].add(u8(operand)) }
  }

  for register in u8(0)..register_count {
    if needs.error is some(kept) and kept.has(register) {
      allocator.occupants[register].add(kept_for_handler)
    }
  }

  allocator
}

fn Allocator.unused_count(self) -> Int {
  var count = 0
  for register in u8(0)..register_count {
    count += Int(@occupants[register].is_empty() and @may_write(register))
  }

  count
}

fn Allocator.may_write(self, register: Register) -> Bool {
  not @reserved.has(register) or @borrowed.has(register)
}

fn Allocator.try_place(edit self, recipe: Recipe, variable: Register, register: Register) -> Bool {
  claim @extends(old self)
  claim if result { @has_placed(old self, recipe, variable, register) } else { self == old self }

  if not @may_write(register) or @occupants[register].overlaps(recipe.conflicts[variable]) {
    return false
  }

  @occupants[register].add(variable)
  true
}

fn Allocator.place(edit self, recipe: Recipe, variable: Register, must_share: Bool) -> Register {
  claim @extends(old self) and @has_placed(old self, recipe, variable, result)

  // A move between two variables disappears if they have the same register.
  partners = recipe.move_partners(variable)
  for register in u8(0)..register_count {
    if @occupants[register].overlaps(partners) and @try_place(recipe, variable, register) {
      return register
    }
  }

  for wants_occupied in [must_share, not must_share] {
    for register in u8(0)..register_count {
      if @occupants[register].is_empty() == wants_occupied { continue }
      if @try_place(recipe, variable, register) { return register }
    }
  }

  for register in u8(0)..register_count {
    holds_variables = not @occupants[register].without(only(kept_for_handler)).is_empty()
    if holds_variables or @operands.has(register) { continue }
    @borrowed.push(register)
    @occupants[register] = only(variable)
    return register
  }

  panic("a recipe has fewer variables than the machine has registers")
}
