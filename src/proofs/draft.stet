// Why a draft keeps what's needed. There's a lemma for each of its parts, from the last to the
// first.
part of draft

// Whether the steps from `at` pop these registers, and then leave by this exit.
spec fn is_way_out(code: [Instruction], at: Int, borrowed: [Register], exit: Int) -> Bool {
  after = at + borrowed.size
  0 <= at
    and after <= code.size
    and (every i in 0..borrowed.size {
      code[after - 1 - i].op is :pop and code[after - 1 - i].registers[0] == borrowed[i]
    })
    and if after == code.size {
      exit == 0
    } else {
      code[after].op is :jmp and code[after].target == code.size + exit
    }
}

spec fn code_of(draft: Draft) -> [Instruction] { draft.steps.map(step => step.instruction) }

proof fn way_out_keeps(
  draft: Draft,
  replaced: Replaced,
  at: Int,
  stack: [Register],
  exit: Int,
  spoiled: Registers,
  has_failed: Bool,
  steps: Int,
) {
  require 0 <= exit <= 2 and is_way_out(code_of(draft), at, stack, exit)
  require every register: Register {
    if spoiled.has(register) and replaced.needs_at(exit, has_failed, register) {
      stack.has(register)
    }
  }

  claim draft.keeps_from(replaced, at, stack, spoiled, has_failed, steps)
  decreases steps

  if steps > 0 and stack.last() is some(top) {
    rest = stack[..stack.size - 1]
    way_out_keeps(
      draft,
      replaced,
      at + 1,
      rest,
      exit,
      spoiled.without(only(top)),
      has_failed,
      steps - 1,
    )
  } else if steps > 0 {}
}

// Whether a body that gets to `at` goes on to restore all that it borrowed, and to leave by an exit
// that doesn't need the result's register to be as it was.
spec fn is_end_of_body(code: [Instruction], at: Int, borrowed: [Register], op: Op) -> Bool {
  is_way_out(code, at, borrowed, 0)
    or is_way_out(code, at, borrowed, 1)
    or is_way_out(code, at, borrowed, 2)
    or (at == code.size and not op.flow.continues)
}

// What `wrap` makes.
spec fn is_wrapped(
  draft: Draft,
  replaced: Replaced,
  body: [Instruction],
  assignment: Assignment,
) -> Bool {
  code = code_of(draft)
  borrowed = assignment.borrowed
  op = replaced.instruction.op
  start = borrowed.size
  end = start + body.size
  end <= code.size
    and (every i in 0..start { code[i].op is :push and code[i].registers[0] == borrowed[i] })
    and (every i in 0..body.size { is_placed(code, assignment, body, i) })
    and (is_end_of_body(code, end, borrowed, op)
      or (end < code.size
        and code[end].op is :mov
        and op.has_result
        and code[end].registers[0] == replaced.instruction.registers[0]
        and is_way_out(code, end + 1, borrowed, 0)))
    and if draft.cleanup is some(cleanup) {
      cleanup.start == start
        and cleanup.end == end
        and is_way_out(code, cleanup.target, borrowed, 2)
    } else {
      replaced.needs.error is none
        or borrowed.is_empty()
        or every step in body { not step.op.can_fail }
    }
}

spec fn is_placed(
  code: [Instruction],
  assignment: Assignment,
  body: [Instruction],
  i: Int,
) -> Bool {
  require 0 <= i < body.size and assignment.borrowed.size + body.size <= code.size

  Assignment { homes, borrowed } = assignment
  step = body[i]
  placed = code[borrowed.size + i]
  placed.op == step.op
    and (if step.op.has_result { placed.registers[0] == homes[step.registers[0]] })
    and if step.op.flow.jumps {
      if step.target <= body.size {
        placed.target == borrowed.size + step.target
      } else {
        (borrowed.is_empty() and placed.target == code.size + 1)
          or is_way_out(code, placed.target, borrowed, 1)
      }
    }
}

// Whether all that's spoiled will be restored, or is needed by nothing within reach of `at`.
spec fn is_harmless(
  spoiled: Registers,
  replaced: Replaced,
  borrowed: [Register],
  body: [Instruction],
  at: Int,
  steps: Int,
) -> Bool {
  every register: Register {
    if spoiled.has(register) and not borrowed.has(register) {
      not outlasts(replaced.instruction, replaced.needs, register)
        and not (handler_needs(replaced.needs, register) and may_fail(body, at, steps))
    }
  }
}

proof fn end_of_body_keeps(
  draft: Draft,
  replaced: Replaced,
  body: [Instruction],
  assignment: Assignment,
  spoiled: Registers,
  steps: Int,
) {
  require is_wrapped(draft, replaced, body, assignment)
  require is_harmless(spoiled, replaced, assignment.borrowed, body, body.size, steps)
  claim draft.keeps_from(
    replaced,
    assignment.borrowed.size + body.size,
    assignment.borrowed,
    spoiled,
    false,
    steps,
  )

  borrowed = assignment.borrowed
  code = code_of(draft)
  end = borrowed.size + body.size
  if is_way_out(code, end, borrowed, 0) {
    way_out_keeps(draft, replaced, end, borrowed, 0, spoiled, false, steps)
  } else if is_way_out(code, end, borrowed, 1) {
    way_out_keeps(draft, replaced, end, borrowed, 1, spoiled, false, steps)
  } else if is_way_out(code, end, borrowed, 2) {
    way_out_keeps(draft, replaced, end, borrowed, 2, spoiled, false, steps)
  } else if end < code.size {
    moved = spoiled.union(written_by(code[end]))
    way_out_keeps(draft, replaced, end + 1, borrowed, 0, moved, false, steps - 1)
  }
}

proof fn body_keeps(
  draft: Draft,
  replaced: Replaced,
  body: [Instruction],
  assignment: Assignment,
  at: Int,
  spoiled: Registers,
  steps: Size,
) {
  require is_wrapped(draft, replaced, body, assignment) and 0 <= at <= body.size
  require every step in body { step.op is not :push | :pop }
  require spares_needs(body, assignment, replaced.instruction, replaced.needs)
  require is_harmless(spoiled, replaced, assignment.borrowed, body, at, steps)
  claim draft.keeps_from(
    replaced,
    assignment.borrowed.size + at,
    assignment.borrowed,
    spoiled,
    false,
    steps,
  )
  decreases steps

  borrowed = assignment.borrowed
  code = code_of(draft)
  if at == body.size {
    end_of_body_keeps(draft, replaced, body, assignment, spoiled, steps)
  } else if steps > 0 {
    step = body[at]
    placed = code[borrowed.size + at]
    if step.op.flow.continues {
      written = spoiled.union(written_by(placed))
      body_keeps(draft, replaced, body, assignment, at + 1, written, steps - 1)
    }

    if step.op.flow.jumps {
      if step.target <= body.size {
        body_keeps(draft, replaced, body, assignment, step.target, spoiled, steps - 1)
      } else if is_way_out(code, placed.target, borrowed, 1) {
        way_out_keeps(draft, replaced, placed.target, borrowed, 1, spoiled, false, steps - 1)
      }
    }

    if step.op.can_fail and replaced.needs.error is not none {
      if draft.cleanup is some(cleanup) {
        way_out_keeps(draft, replaced, cleanup.target, borrowed, 2, spoiled, true, steps - 1)
      }
    }
  }
}

proof fn pushes_keep(
  draft: Draft,
  replaced: Replaced,
  body: [Instruction],
  assignment: Assignment,
  at: Int,
  steps: Size,
) {
  require is_wrapped(draft, replaced, body, assignment) and 0 <= at <= assignment.borrowed.size
  require every step in body { step.op is not :push | :pop }
  require spares_needs(body, assignment, replaced.instruction, replaced.needs)
  claim draft.keeps_from(replaced, at, assignment.borrowed[..at], no_registers, false, steps)
  decreases steps

  borrowed = assignment.borrowed
  if at == borrowed.size {
    body_keeps(draft, replaced, body, assignment, 0, no_registers, steps)
  } else if steps > 0 {
    pushes_keep(draft, replaced, body, assignment, at + 1, steps - 1)
  }
}

spec fn has_error_targets(draft: Draft, needs: Needs, graph: FlowGraph) -> Bool {
  graph.code == code_of(draft)
    and graph.error_targets.size == graph.code.size
    and every at, step in graph.code {
      if is_handled(step.op, needs) {
        graph.error_targets[at] is some(target) and target == draft.error_target(at)
      }
    }
}

proof fn liveness_follows(
  draft: Draft,
  needs: Needs,
  graph: FlowGraph,
  exits: [Registers],
  at: Int,
  register: Register,
  steps: Int,
) {
  require has_error_targets(draft, needs, graph)
  require exits == [needs.next, needs.jump, needs.error else no_registers]
  claim if draft.is_read_within(needs, at, register, steps) {
    graph.is_read_within(exits, at, register, steps)
  }

  decreases steps

  if 0 <= at < graph.code.size and steps > 0 {
    liveness_follows(draft, needs, graph, exits, at + 1, register, steps - 1)
    liveness_follows(draft, needs, graph, exits, graph.code[at].target, register, steps - 1)
    liveness_follows(draft, needs, graph, exits, draft.error_target(at), register, steps - 1)
  }
}
