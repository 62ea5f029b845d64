// A helper is a routine that does one missing instruction. A call has its own registers, so one
// helper serves every place, and it can't overwrite anything but its result.
import ./bytecode { Instruction, Op, Ops, Routine }
import ./recipe { Recipe }

// A constant or a jump's target can't be passed to a routine. Instructions that have one still gain
// from helpers for the steps of their recipes.
pub fn is_possible_for(op: Op) -> Bool { op.number is :absent and not op.flow.jumps }

// The helper's code, before it's expanded like any other routine.
pub fn routine(op: Op) -> Routine {
  require is_possible_for(op)

  var work = Instruction { op }
  for i in 0..Int(op.inputs) { work.registers[Int(op.has_result) + i] = u8(i) }
  if not op.has_result { return Routine { name: op.name, code: [work] } }

  work.registers[0] = 3
  Routine { name: op.name, code: [work, Instruction { op: :ret, registers: [3, 0, 0, 0] }] }
}

// A recipe that calls the helper, by the smallest call that the generation has for it.
pub fn call_recipe(op: Op, supported: Ops) -> Recipe? {
  if not is_possible_for(op) { return none }
  calls: [Op; 3] = [:call1, :call2, :call3]
  var call = Instruction {
    op: try calls.first_where(it => supported.has(it) and it.inputs >= op.inputs),
  }

  // A result that isn't wanted goes to scratch, and spare arguments repeat the last operand.
  last_operand = max(op.registers() - 1, 0)
  call.registers[0] = if op.has_result { 0 } else { op.inputs }
  for i in 0..Int(call.op.inputs) {
    call.registers[1 + i] = u8(min(Int(op.has_result) + i, last_operand))
  }

  Recipe(op, [call], [:helper], 1 + Int(op.inputs))
}
