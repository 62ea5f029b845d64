import ./bytecode { Handler, Op, Register, register_count }

type Target = u32 where it < 12

// The instructions cover each kind of flow, and use few registers so that they often meet.
table Sample | op: Op {
  add        | :add
  div        | :div
  li         | :li
  jz         | :jz
  jmp        | :jmp
  ret        | :ret
  throw      | :throw
}

type Few = Register where it < 4
data Line { sample: Sample, registers: [Few; 3], target: Target }

fn routine_of(lines: [Line], ranges: [(Target, Target, Target)]) -> Routine {
  size = u32(lines.size)
  code = lines.map(line => {
    [a, b, c] = line.registers
    Instruction { op: line.sample.op, registers: [a, b, c, 0], target: min(line.target, size) }
  })

  var handlers = List<Handler>()
  for (start, end, target) in ranges {
    if start < end <= size {
      handlers.push(Handler { start, end, target: min(target, size) })
    }
  }

  Routine { name: "main", code, handlers }
}

// Follows every path from a position, to see if one reads the register before it's written.
fn is_read_later(routine: Routine, from: Size, register: Register) -> Bool {
  var pending: List<Int> = [from], seen = Set<Int>()
  while pending.pop() is some(at) {
    if at == routine.code.size or seen.has(at) { continue }
    seen.add(at)
    Instruction { op, registers, target, .. } = routine.code[at]
    if registers[Int(op.has_result)..op.registers()].has(register) { return true }
    if op.flow.continues and not (op.has_result and registers[0] == register) {
      pending.push(at + 1)
    }

    if op.flow.jumps { pending.push(target) }
    if op.can_fail and routine.handlers.first_where(h => h.start <= at < h.end) is some(handler) {
      pending.push(handler.target)
    }
  }

  false
}

test "a register is live exactly when some path reads it" (
  lines: List<Line>,
  ranges: List<(Target, Target, Target)>,
) {
  routine = routine_of(lines, ranges)
  targets = error_targets(routine)
  live = FlowGraph { code: routine.code, error_targets: targets }.live([no_registers])
  for at, needed in live {
    for register in 0..register_count {
      expect needed.has(u8(register)) == is_read_later(routine, at, u8(register))
    }
  }
}

test "an error goes to the first handler that covers it" (ranges: List<(Target, Target, Target)>) {
  routine =
    routine_of(List.filled(12, Line { sample: :div, registers: [0, 0, 0], target: 0 }), ranges)
  for at, target in error_targets(routine) {
    expect target == routine.handlers.first_where(h => h.start <= at < h.end)?.target
  }
}

expect read_by(Instruction { op: :bxor, registers: [1, 2, 2, 0] }).is_empty()
expect read_by(Instruction { op: :sub, registers: [1, 2, 3, 0] }) == Registers { bits: 0b1100 }
