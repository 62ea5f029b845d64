// A recipe fitted to one place: its steps on real registers, with the moves, pushes and pops that
// keep needed values safe. A step may still be one that the generation lacks.
import ./bytecode { Handler, Instruction, Register, Renaming, register_count }
import ./liveness { FlowGraph, Needs }
import ./recipe { NumberSource, Recipe }
import ./registers { no_registers, only }
import ./scratch { Assignment }

// As in a recipe, `steps.size` is the next instruction and `steps.size + 1` the jump's target.
// `steps.size + 2` is the handler of the instruction that's being replaced.
pub data Draft {
  steps: List<Step>,
  cleanup: Handler?,  // Restores borrowed registers before an error goes on to its handler.
}

pub data Step { instruction: Instruction, number: NumberSource, needs: Needs }

pub fn fit(recipe: Recipe, instruction: Instruction, needs: Needs) -> Draft {
  wrap(recipe.code, recipe.numbers, scratch.assign(recipe, instruction, needs), instruction, needs)
}

// Borrows one more register around the instruction itself. Doing that once can be smaller than
// having each step of its recipe borrow its own. Returns none if there's nothing left to borrow.
pub fn make_room(instruction: Instruction, needs: Needs) -> Draft? {
  op = instruction.op
  var homes: Renaming = [0; register_count], candidates = needs.anywhere()
  var itself = Instruction { op, target: if op.flow.jumps { 2 } else { 0 } }
  for operand, register in instruction.registers[..op.registers()] {
    itself.registers[operand] = u8(operand)
    homes[operand] = register
    candidates = candidates.without(only(register))
  }

  assignment = Assignment { homes, borrowed: [try candidates.lowest()] }
  wrap([itself], [:inherited], assignment, instruction, needs)
}

// In full, a draft has these parts. Without borrowed registers it needs only the body and the move.
//
//     push …                  each borrowed register
//     the recipe's body
//     mov                     if the result was built in another register
//     pop …, jmp next
//     pop …, jmp target       where the body's jumps out go instead
//     pop …, jmp handler      where the body's errors go instead
fn wrap(
  body: [Instruction],
  body_numbers: [NumberSource],
  assignment: Assignment,
  instruction: Instruction,
  needs: Needs,
) -> Draft {
  op = instruction.op
  Assignment { homes, borrowed } = assignment
  moves_result = op.has_result and homes[0] != instruction.registers[0]
  has_jump_out = op.flow.jumps and not borrowed.is_empty()
  has_cleanup =
    needs.error is not none and not borrowed.is_empty() and body.any(step => step.op.can_fail)
  skips_ways_out = op.flow.continues and (has_jump_out or has_cleanup)

  body_start = u32(borrowed.size)
  body_end = body_start + u32(body.size)
  way_out_size = u32(borrowed.size + 1)
  tail_size = if op.flow.continues {
    body_start + u32(moves_result) + u32(skips_ways_out)
  } else {
    0
  }

  jump_out = body_end + tail_size
  cleanup = jump_out + if has_jump_out { way_out_size } else { 0 }
  end = cleanup + if has_cleanup { way_out_size } else { 0 }

  var code = borrowed.map(register => Instruction { op: :push, registers: [register, 0, 0, 0] })
  for step in body {
    var placed = step.renamed(homes)
    if step.op.flow.jumps {
      placed.target = if step.target <= body.size {
        body_start + step.target
      } else if has_jump_out {
        jump_out
      } else {
        end + 1
      }
    }

    code.push(placed)
  }

  if moves_result {
    code.push(Instruction { op: :mov, registers: [instruction.registers[0], homes[0], 0, 0] })
  }

  if op.flow.continues {
    add_way_out(edit code, borrowed, if skips_ways_out { end } else { none })
  }

  if has_jump_out { add_way_out(edit code, borrowed, end + 1) }
  if has_cleanup { add_way_out(edit code, borrowed, end + 2) }

  var numbers = List.filled(code.size, NumberSource.own)
  numbers[body_start..body_end].copy_from(body_numbers)
  var error_targets = List<u32?>.filled(code.size, none)
  if needs.error is not none {
    error_targets[body_start..body_end].fill(if has_cleanup { cleanup } else { end + 2 })
  }

  graph = FlowGraph { code, error_targets }
  live = graph.live([needs.next, needs.jump, needs.error else no_registers])
  Draft {
    steps: List.filled_by(code.size, at => {
      Step { instruction: code[at], number: numbers[at], needs: graph.needs(live, at) }
    }),
    cleanup: if has_cleanup {
      Handler { start: body_start, end: body_end, target: cleanup }
    } else {
      none
    },
  }
}

fn add_way_out(edit code: List<Instruction>, borrowed: [Register], target: u32?) {
  for register in reverse borrowed {
    code.push(Instruction { op: :pop, registers: [register, 0, 0, 0] })
  }

  if target is some(to) { code.push(Instruction { op: :jmp, target: to }) }
}
