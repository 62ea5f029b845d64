// What's true of an allocator as it places variables.
part of scratch

// Whether the allocator knows all that the place needs, and has borrowed none of its operands.
spec fn Allocator.serves(self, instruction: Instruction, needs: Needs) -> Bool {
  (every register: Register {
    @reserved.has(register) == outlasts(instruction, needs, register)
      and if handler_needs(needs, register) {
        @occupants[register].has(kept_for_handler) or @borrowed.has(register)
      }
  })
    and (every operand in 0..instruction.op.registers() {
      @operands.has(instruction.registers[operand])
    })
    and every register in @borrowed { not @operands.has(register) }
}

// Whether this is the earlier allocator with more in it. Only borrowing turns a handler's value
// out.
spec fn Allocator.extends(self, earlier: Allocator) -> Bool {
  @reserved == earlier.reserved
    and @operands == earlier.operands
    and (every register in earlier.borrowed { @borrowed.has(register) })
    and (every register in @borrowed {
      earlier.borrowed.has(register) or not @operands.has(register)
    })
    and every register: Register {
      every occupant: Register {
        if earlier.occupants[register].has(occupant) {
          @occupants[register].has(occupant)
            or (occupant == kept_for_handler and @borrowed.has(register))
        }
      }
    }
}

// Whether the variable has been given the register, and conflicts with nothing that was there.
spec fn Allocator.has_placed(
  self,
  earlier: Allocator,
  recipe: Recipe,
  variable: Register,
  register: Register,
) -> Bool {
  @may_write(register) and @occupants[register].has(variable) and every occupant: Register {
    if earlier.occupants[register].has(occupant) and recipe.conflicts[variable].has(occupant) {
      occupant == kept_for_handler and @borrowed.has(register)
    }
  }
}

// Whether the variable can have the register without losing a value that's needed afterward.
spec fn may_hold(
  recipe: Recipe,
  instruction: Instruction,
  needs: Needs,
  borrowed: [Register],
  variable: Register,
  register: Register,
) -> Bool {
  if is_input(instruction.op, variable) { return register == instruction.registers[variable] }
  borrowed.has(register)
    or (not outlasts(instruction, needs, register)
      and not (handler_needs(needs, register) and recipe.conflicts[variable].has(kept_for_handler)))
}
