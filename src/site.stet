// A site is an instruction that has to be replaced, with what's needed after it. Two that differ
// only in the names of their registers are the same site, so even a huge program has few, and each
// is solved once.
import ./bytecode { Instruction, Register, Renaming, register_count }
import ./liveness { Needs }
import ./registers { Registers, no_registers, written_by }

// The operands have the lowest registers, then come the free ones, and then those in use.
pub data Site { instruction: Instruction, number_size: u8, needs: Needs }

// Whether this is the instruction, with all that it needs, once each register is replaced by
// `real`.
pub spec fn Site.stands_for(self, real: Renaming, instruction: Instruction, needs: Needs) -> Bool {
  op = instruction.op
  @instruction.op == op
    and (every i in 0..op.registers() {
      real[@instruction.registers[i]] == instruction.registers[i]
    })
    and (every b in 0..register_count {
      every a in 0..b { real[a] != real[b] }
    })
    and (@needs.error is none) == (needs.error is none)
    and every own: Register {
      (if op.flow.continues and needs.next.has(real[own]) { @needs.next.has(own) })
        and (if op.flow.jumps and needs.jump.has(real[own]) { @needs.jump.has(own) })
        and if needs.error is some(kept) and kept.has(real[own]) {
          @needs.error is some(still_kept) and still_kept.has(own)
        }
    }
}

// Whether the first `count` registers of the list are the set's members, once each.
spec fn lists(list: Renaming, count: Int, set: Registers) -> Bool {
  0 <= count <= register_count
    and count == set.bits.count_ones()
    and (every i in 0..count { set.has(list[i]) })
    and every b in 0..count {
      every a in 0..b { list[a] != list[b] }
    }
}

// Returns the site, and the real register for each of its own.
pub fn of(instruction: Instruction, number_size: Size, needs: Needs) -> (Site, Renaming) {
  claim result.0.stands_for(result.1, instruction, needs)

  op = instruction.op
  var real: Renaming = [0; register_count], standard: Renaming = [0; register_count]
  var operands = no_registers, count = 0
  for i, register in instruction.registers[..op.registers()] {
    // `real` lists the operands so far, and `standard` undoes it.
    invariant lists(real, count, operands) and count <= i
    invariant every j in 0..i { operands.has(instruction.registers[j]) }
    invariant every member: Register {
      if operands.has(member) {
        standard[member] < count and real[standard[member]] == member
      }
    }

    if operands.has(register) { continue }
    operands.add(register)
    standard[register] = u8(count)
    real[count] = register
    count += 1
  }

  operand_count = count
  in_use = needs.anywhere().without(operands)
  free = Registers { bits: ~in_use.union(operands).bits }
  add_members(free, edit real, edit count, proof_only(operands))
  others = Registers { bits: u16.wrap(0xffff << count) }
  add_members(in_use, edit real, edit count, proof_only(operands.union(free)))
  prove count == register_count

  // Treating a register as needed is always safe. So one that isn't an operand counts as needed on
  // every way out or on none, and a result always does.
  real_operands = real[..operand_count]
  next = needs.next.union(written_by(instruction))
  site = Site {
    instruction: Instruction { op, registers: instruction.renamed(standard).registers },
    number_size: u8(number_size),
    needs: Needs {
      next: if op.flow.continues { among(real_operands, next).union(others) } else { no_registers },
      jump: if op.flow.jumps {
        among(real_operands, needs.jump).union(others)
      } else {
        no_registers
      },
      error: needs.error.map(kept => among(real_operands, kept).union(others)),
    },
  }

  (site, real)
}

fn add_members(set: Registers, edit list: Renaming, edit count: Int, listed: ProofOnly<Registers>) {
  proved require lists(list, count, listed) and not set.overlaps(listed)
  claim lists(list, count, listed.union(set)) and count >= old count
  claim every i in 0..count {
    if i < old count { list[i] == (old list)[i] } else { set.has(list[i]) }
  }

  var left = set.bits
  while left != 0 {
    invariant left & set.bits == left and count >= old count
    invariant lists(list, count, listed.union(set.without(Registers { bits: left })))
    invariant every i in 0..count {
      if i < old count { list[i] == (old list)[i] } else { set.has(list[i]) }
    }

    list[count] = u8(left.trailing_zeros())
    count += 1
    left &= left - 1
  }
}

// Returns the positions of those operands that are in the set.
fn among(operands: [Register], set: Registers) -> Registers {
  claim every position, register in operands {
    if set.has(register) { position < register_count and result.has(u8(position)) }
  }

  var found = no_registers
  for position, register in operands {
    if set.has(register) { found.add(u8(position)) }
  }

  found
}
