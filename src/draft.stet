// A recipe fitted to one place: its steps on real registers, with the moves, pushes and pops that
// keep needed values safe. A step may still be one that the generation lacks. The top of
// refit.stet says how the registers are chosen.
part proofs/draft

import ./bytecode { Handler, Instruction, Op, Register, Renaming, register_count }
import ./coloring { Goal }
import ./liveness { FlowGraph, Needs }
import ./recipe { NumberSource, Recipe, may_fail }
import ./registers { Registers, no_registers, only, reads, writes, written_by }
import ./scratch { Assignment, handler_needs, outlasts, spares_needs }

// As in a recipe, `steps.size` is the next instruction and `steps.size + 1` the jump's target.
// `steps.size + 2` is the handler of the instruction that's being replaced.
pub data Draft {
  steps: List<Step>,
  cleanup: Handler?,  // Restores borrowed registers before an error goes on to its handler.
}

pub data Step { instruction: Instruction, number: NumberSource, needs: Needs, role: Role }

// Why a draft has a step.
pub type Role =
  | body(at: u32)  // It's the step at this position in the recipe.
  | result_move    // The result was built in another register.
  | borrowing      // It's a push, a pop, or the jump that follows a way out's pops.

// Whether registers were so short that the recipe needed a move or a push.
pub fn Draft.has_added_steps(self) -> Bool { @steps.any(step => step.role is not :body(_)) }

// On every path through the draft, each needed register is left alone, or is pushed before it's
// written and popped before the path leaves. The stack ends as it began.
pub spec fn Draft.keeps_needed_values(self, instruction: Instruction, needs: Needs) -> Bool {
  every steps: Size {
    @keeps_from(Replaced { instruction, needs }, 0, [], no_registers, false, steps)
  }
}

// The instruction that a draft takes the place of, and what's needed after it.
spec data Replaced { instruction: Instruction, needs: Needs }

// Exits 0, 1 and 2 lead to the next instruction, the jump's target and the handler.
spec fn Replaced.needs_at(self, exit: Int, has_failed: Bool, register: Register) -> Bool {
  (exit == 0 and @needs.next.has(register) and not writes(@instruction, register))
    or (exit == 1 and @needs.jump.has(register))
    or (has_failed and handler_needs(@needs, register))
}

// Follows every path from `at` for so many steps. `stack` has the registers that have been pushed,
// and `spoiled` those that may no longer hold what they did before the draft.
spec fn Draft.keeps_from(
  self,
  replaced: Replaced,
  at: Int,
  stack: [Register],
  spoiled: Registers,
  has_failed: Bool,
  steps: Int,
) -> Bool {
  decreases steps

  exit = at - @steps.size

  // The recipe is wrong.
  if exit == 0 and not replaced.instruction.op.flow.continues { return true }
  if exit >= 0 {
    return stack.is_empty() and every register: Register {
      not (spoiled.has(register) and replaced.needs_at(exit, has_failed, register))
    }
  }

  if at < 0 or steps <= 0 { return true }
  step = @steps[at].instruction
  op = step.op
  first = step.registers[0]
  if op is :push {
    return not spoiled.has(first)
      and @keeps_from(replaced, at + 1, stack + [first], spoiled, has_failed, steps - 1)
  }

  if op is :pop {
    return stack.last() == first
      and @keeps_from(
        replaced,
        at + 1,
        stack[..stack.size - 1],
        spoiled.without(only(first)),
        has_failed,
        steps - 1,
      )
  }

  written = spoiled.union(written_by(step))
  (if op.flow.continues {
    @keeps_from(replaced, at + 1, stack, written, has_failed, steps - 1)
  })
    and (if op.flow.jumps {
      @keeps_from(replaced, step.target, stack, spoiled, has_failed, steps - 1)
    })
    and if op.can_fail and replaced.needs.error is not none {
      @keeps_from(replaced, @error_target(at), stack, spoiled, true, steps - 1)
    }
}

// Whether each step is told of every register that a later step reads, or that's needed after the
// draft. So a step's own expansion keeps those too.
pub spec fn Draft.passes_needs_on(self, needs: Needs) -> Bool {
  every at, step in @steps {
    every register: Register {
      every steps: Size {
        Instruction { op, target, .. } = step.instruction
        (if op.flow.continues and @is_read_within(needs, at + 1, register, steps) {
          step.needs.next.has(register)
        })
          and (if op.flow.jumps and @is_read_within(needs, target, register, steps) {
            step.needs.jump.has(register)
          })
          and if is_handled(op, needs)
              and @is_read_within(needs, @error_target(at), register, steps) {
                handler_needs(step.needs, register)
              }
      }
    }
  }
}

// A draft's pops can't fail, since they follow its pushes.
spec fn is_handled(step: Op, needs: Needs) -> Bool {
  step.can_fail and step is not :pop and needs.error is not none
}

spec fn Draft.is_read_within(self, needs: Needs, at: Int, register: Register, steps: Int) -> Bool {
  decreases steps

  exit = at - @steps.size
  if exit == 0 { return needs.next.has(register) }
  if exit == 1 { return needs.jump.has(register) }
  if exit == 2 { return handler_needs(needs, register) }
  if exit > 2 or at < 0 or steps <= 0 { return false }
  step = @steps[at].instruction
  reads(step, register)
    or (step.op.flow.continues
      and not writes(step, register)
      and @is_read_within(needs, at + 1, register, steps - 1))
    or (step.op.flow.jumps and @is_read_within(needs, step.target, register, steps - 1))
    or (is_handled(step.op, needs)
      and @is_read_within(needs, @error_target(at), register, steps - 1))
}

spec fn Draft.error_target(self, at: Int) -> Int {
  if @cleanup is some(cleanup) and cleanup.start <= at < cleanup.end { return cleanup.target }
  @steps.size + 2
}

// Returns a draft for each of a few choices of registers, which are often the best.
pub fn fit_quickly(recipe: Recipe, instruction: Instruction, needs: Needs) -> List<Draft> {
  claim every fitted in result {
    fitted.keeps_needed_values(instruction, needs) and fitted.passes_needs_on(needs)
  }

  scratch.assignments(recipe, instruction, needs).map(assignment => {
    wrap(recipe.code, recipe.numbers, assignment, instruction, needs)
  })
}

// Returns a draft that borrows so many registers, if there's one that meets the goal.
pub fn fit_by_search(
  recipe: Recipe,
  instruction: Instruction,
  needs: Needs,
  borrow_count: Size,
  goal: Goal,
) -> Draft? {
  require recipe.op == instruction.op
  claim if result is some(fitted) {
    fitted.keeps_needed_values(instruction, needs) and fitted.passes_needs_on(needs)
  }

  var spare = needs.anywhere()
  for register in instruction.registers[..instruction.op.registers()] {
    spare = spare.without(only(register))
  }

  if spare.size() < borrow_count { return none }
  borrowed = spare.members()[..borrow_count]
  assignment = try scratch.search(recipe, instruction, needs, borrowed, true, goal)
  wrap(recipe.code, recipe.numbers, assignment, instruction, needs)
}

// An instruction whose inputs cancel may as well read this register.
pub fn with_input(instruction: Instruction, needs: Needs, input: Register) -> Draft {
  require instruction.cancels_its_inputs() and needs.jump.is_empty()
  claim result.keeps_needed_values(instruction, needs) and result.passes_needs_on(needs)

  var homes: Renaming = [input; register_count]
  homes[0] = instruction.registers[0]
  itself = Instruction { op: instruction.op, registers: [0, 1, 1, 0] }
  wrap([itself], [:own], Assignment { homes, borrowed: [] }, instruction, needs)
}

// Borrows one more register around the instruction itself. Doing that once can be smaller than
// having each step of its recipe borrow its own. Returns none if there's nothing left to borrow.
pub fn make_room(instruction: Instruction, needs: Needs) -> Draft? {
  require instruction.op.flow.jumps or needs.jump.is_empty()
  claim if result is some(roomier) {
    roomier.keeps_needed_values(instruction, needs) and roomier.passes_needs_on(needs)
  }

  op = instruction.op
  if op is :push | :pop { return none }  // Borrowing takes both, and would be in their way.
  var homes: Renaming = [0; register_count], candidates = needs.anywhere()
  var itself = Instruction { op, target: if op.flow.jumps { 2 } else { 0 } }
  for operand, register in instruction.registers[..op.registers()] {
    invariant operand == 0 or (itself.registers[0] == 0 and homes[0] == instruction.registers[0])

    itself.registers[operand] = u8(operand)
    homes[operand] = register
    candidates = candidates.without(only(register))
  }

  assignment = Assignment { homes, borrowed: [try candidates.lowest()] }
  wrap([itself], [:inherited], assignment, instruction, needs)
}

// In full, a draft has these parts. Without borrowed registers it needs only the body and the move.
//
//     push …                  each borrowed register
//     the recipe's body
//     mov                     if the result was built in another register
//     pop …, jmp next
//     pop …, jmp target       where the body's jumps out go instead
//     pop …, jmp handler      where the body's errors go instead
fn wrap(
  body: [Instruction],
  body_numbers: [NumberSource],
  assignment: Assignment,
  instruction: Instruction,
  needs: Needs,
) -> Draft {
  proved require spares_needs(body, assignment, instruction, needs)
  proved require every step in body {
    step.op is not :push | :pop
      and (not step.op.flow.jumps or step.target <= body.size or instruction.op.flow.jumps)
  }

  claim result.keeps_needed_values(instruction, needs) and result.passes_needs_on(needs)

  op = instruction.op
  Assignment { homes, borrowed } = assignment
  moves_result = op.has_result and homes[0] != instruction.registers[0]
  has_jump_out = op.flow.jumps and not borrowed.is_empty()
  has_cleanup =
    needs.error is not none and not borrowed.is_empty() and body.any(step => step.op.can_fail)
  skips_ways_out = op.flow.continues and (has_jump_out or has_cleanup)

  body_start = u32(borrowed.size)
  body_end = body_start + u32(body.size)
  way_out_size = u32(borrowed.size + 1)
  tail_size = if op.flow.continues {
    body_start + u32(moves_result) + u32(skips_ways_out)
  } else {
    0
  }

  jump_out = body_end + tail_size
  cleanup = jump_out + if has_jump_out { way_out_size } else { 0 }
  end = cleanup + if has_cleanup { way_out_size } else { 0 }

  var code = borrowed.map(register => Instruction { op: :push, registers: [register, 0, 0, 0] })
  for at, step in body {
    invariant code.size == body_start + at

    invariant every i in 0..at {
      done = code[body_start + i]
      done.op == body[i].op
        and (if done.op.has_result { done.registers[0] == homes[body[i].registers[0]] })
        and if done.op.flow.jumps {
          done.target
            == if body[i].target <= body.size {
              body_start + body[i].target
            } else if has_jump_out {
              jump_out
            } else {
              end + 1
            }
        }
    }

    var placed = step.renamed(homes)
    if step.op.flow.jumps {
      placed.target = if step.target <= body.size {
        body_start + step.target
      } else if has_jump_out {
        jump_out
      } else {
        end + 1
      }
    }

    code.push(placed)
  }

  if moves_result {
    code.push(Instruction { op: :mov, registers: [instruction.registers[0], homes[0], 0, 0] })
  }

  if op.flow.continues {
    add_way_out(edit code, borrowed, if skips_ways_out { end } else { none })
  }

  if has_jump_out { add_way_out(edit code, borrowed, end + 1) }
  if has_cleanup { add_way_out(edit code, borrowed, end + 2) }

  prove code.size == end
  prove if has_jump_out { is_way_out(code, jump_out, borrowed, 1) }

  // An error leaves in the same way as a jump does.
  prove if has_cleanup { is_way_out(code, cleanup, borrowed, 2) }

  prove every at, step in code {
    body_start <= at < body_end or step.op is :push | :pop | :mov | :jmp
  }

  var numbers = List.filled(code.size, NumberSource.own)
  numbers[body_start..body_end].copy_from(body_numbers)
  var error_targets = List<u32?>.filled(code.size, none)
  if needs.error is not none {
    error_targets[body_start..body_end].fill(if has_cleanup { cleanup } else { end + 2 })
  }

  graph = FlowGraph { code, error_targets }
  exits = [needs.next, needs.jump, needs.error else no_registers]
  live = graph.live(exits)
  draft = Draft {
    steps: List.filled_by(code.size, at => {
      role: Role = if body_start <= at < body_end {
        :body(u32(at - body_start))
      } else if moves_result and at == body_end {
        :result_move
      } else {
        :borrowing
      }

      Step { instruction: code[at], number: numbers[at], needs: graph.needs(live, at), role }
    }),
    cleanup: if has_cleanup {
      Handler { start: body_start, end: body_end, target: cleanup }
    } else {
      none
    },
  }

  spec replaced = Replaced { instruction, needs }
  prove code_of(draft) == code
  prove every steps: Size {
    draft.keeps_from(replaced, 0, [], no_registers, false, steps)
  } by {
    pushes_keep(draft, replaced, body, assignment, 0, steps)
  }

  prove has_error_targets(draft, needs, graph)
  prove every at in 0..live.size {
    every register: Register {
      every steps: Size {
        if draft.is_read_within(needs, at, register, steps) { live[at].has(register) }
      }
    }
  } by {
    liveness_follows(draft, needs, graph, exits, at, register, steps)
  }

  draft
}

fn add_way_out(edit code: List<Instruction>, borrowed: [Register], target: u32?) {
  claim code.size == old code.size + borrowed.size + Int(target is not none)
  claim every i in 0..old code.size { code[i] == (old code)[i] }
  claim every i in old code.size..code.size { code[i].op is :pop | :jmp }
  claim every i in 0..borrowed.size {
    popped = code[old code.size + borrowed.size - 1 - i]
    popped.op is :pop and popped.registers[0] == borrowed[i]
  }

  claim if target is some(to) {
    code[code.size - 1].op is :jmp and code[code.size - 1].target == to
  }

  for register in reverse borrowed {
    code.push(Instruction { op: :pop, registers: [register, 0, 0, 0] })
  }

  if target is some(to) { code.push(Instruction { op: :jmp, target: to }) }
}
