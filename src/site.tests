test "a site keeps every register that its place needs" (instruction: Instruction, needs: Needs) {
  op = instruction.op
  (found, real) = of(instruction, 0, needs)
  expect Set.of(real).size == register_count
  expect found.instruction.renamed(real).registers[..op.registers()]
    == instruction.registers[..op.registers()]

  for register in u8(0)..register_count {
    if op.flow.continues and needs.next.has(real[register]) {
      expect found.needs.next.has(register)
    }

    if op.flow.jumps and needs.jump.has(real[register]) { expect found.needs.jump.has(register) }
    if needs.error is some(kept) and kept.has(real[register]) {
      expect found.needs.error is some(still_kept) and still_kept.has(register)
    }
  }
}

test "places that differ only in their registers' names are one site" {
  low = Instruction { op: :addi, registers: [0, 1, 0, 0], number: 5 }
  high = Instruction { op: :addi, registers: [9, 3, 0, 0], number: 6 }
  expect of(low, 1, Needs { next: Registers { bits: 0b0110 } }).0
    == of(high, 1, Needs { next: Registers { bits: 0b1001 } }).0
}
