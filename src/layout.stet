// How many bytes each instruction takes. A jump's size depends on its distance, and so on the
// sizes of the jumps that it crosses.
part proofs/layout

import leb128
import ./bytecode { Instruction, Op }

// The bytes that a number takes in LEB128, which has seven bits in each.
pub fn unsigned_size(number: u64) -> Size {
  claim result == leb128.encoding(number).size

  proof encoding_size(number)
  ((number | 1).bit_width() + 6) / 7
}

fn signed_size(number: Int) -> Size {
  claim result == signed_bytes(number).size

  unsigned_size(leb128.zigzag(number))
}

pub fn number_size(op: Op, number: i32) -> Size {
  match op.number {
    :absent => 0
    :constant => signed_size(number)
    :routine => unsigned_size(u64(number))
  }
}

// The instruction's size if its jump is a short one.
pub fn shortest_size(op: Op, number_size: Size) -> Size {
  1 + (op.registers() + 1) / 2 + number_size + Int(op.flow.jumps)
}

pub spec fn signed_bytes(number: Int) -> [u8] {
  leb128.encoding(if number >= 0 { 2 * number } else { -2 * number - 1 })
}

pub spec fn number_bytes(instruction: Instruction) -> [u8] {
  match instruction.op.number {
    :absent => []
    :constant => signed_bytes(instruction.number)
    :routine => leb128.encoding(max(Int(instruction.number), 0))
  }
}

spec fn size_without_jump(instruction: Instruction) -> Int {
  1 + (instruction.op.registers() + 1) / 2 + number_bytes(instruction).size
}

// Whether each instruction has exactly the room that it takes, with its jump at its real distance.
pub spec fn is_layout(code: [Instruction], offsets: [Size]) -> Bool {
  offsets.size == code.size + 1 and offsets[0] == 0 and every at, instruction in code {
    room = offsets[at + 1] - offsets[at] - size_without_jump(instruction)
    if instruction.op.flow.jumps {
      instruction.target <= code.size
        and room == signed_bytes(offsets[instruction.target] - offsets[at]).size
    } else {
      room == 0
    }
  }
}

// `distance` is from the start of the jump to its target, if all jumps were short.
type Jump { distance: Int, jumps_before_target: Size, extra_bytes: Size = 0 }

// Returns the offset of each instruction and then of the end, with every jump as short as it can
// be.
pub fn offsets(code: [Instruction]) -> List<Size> {
  claim is_layout(code, result)

  var offsets = List<Size>.filled(code.size + 1, 0)
  var jumps_before = List.filled(code.size + 1, u32(0))
  for at, instruction in code {
    invariant is_short_layout(code, offsets, jumps_before, at)

    op = instruction.op
    offsets[at + 1] = offsets[at] + shortest_size(op, number_size(op, instruction.number))
    jumps_before[at + 1] = jumps_before[at] + u32(op.flow.jumps)
  }

  var jumps = List<Jump>()
  for at, instruction in code {
    invariant has_jumps(jumps, code, offsets, jumps_before, at)
    invariant every i, jump in jumps {
      jump.jumps_before_target <= jumps_before[code.size]
        and (jump.distance <= 0) == (jump.jumps_before_target <= i)
    }

    if not instruction.op.flow.jumps { continue }
    distance = offsets[instruction.target] - offsets[at]
    jumps.push(Jump { distance, jumps_before_target: jumps_before[instruction.target] })
  }

  // Jumps start short and only grow, so this ends at the smallest layout.
  var totals = List.filled(jumps.size + 1, 0)
  spec short = offsets
  while grow_backward_jumps(edit jumps, edit totals)
    | grow_forward_jumps(edit jumps, edit totals) {}

  prove has_jumps(jumps, code, short, jumps_before, code.size)
  totals[0] = 0
  for i, jump in jumps {
    invariant every k in 0..=i { totals[k] == extra_in(jumps, k) }

    totals[i + 1] = totals[i] + jump.extra_bytes
  }

  for at, count in jumps_before {
    invariant every i in 0..offsets.size {
      offsets[i] == short[i] + if i < at { extra_in(jumps, jumps_before[i]) } else { 0 }
    }

    offsets[at] += totals[count]
  }

  prove every at in 0..code.size {
    if code[at].op.flow.jumps { reaches(jumps, jumps_before[at]) }
  }

  offsets
}

// Each of these two passes visits the jumps that a jump crosses before the jump itself. So a chain
// of jumps that push each other out of range takes one pass, and not one for each link.
fn grow_backward_jumps(edit jumps: [Jump], edit extra_before: [Int]) -> Bool {
  proved require are_in_order(jumps) and extra_before.size == jumps.size + 1
  claim are_same_jumps(jumps, old jumps)
  claim if not result {
    jumps == old jumps and every i, jump in jumps { jump.distance > 0 or reaches(jumps, i) }
  }

  var has_grown = false
  extra_before[0] = 0
  for i in 0..jumps.size {
    invariant if not has_grown {
      jumps == old jumps
        and (every k in 0..=i { extra_before[k] == extra_in(old jumps, k) })
        and every k in 0..i { jumps[k].distance > 0 or reaches(old jumps, k) }
    }

    edit jump = jumps[i]
    if jump.distance <= 0 {
      crossed = extra_before[i] - extra_before[jump.jumps_before_target]
      has_grown |= jump.grow_to_reach(jump.distance - crossed)
    }

    extra_before[i + 1] = extra_before[i] + jump.extra_bytes
  }

  has_grown
}

fn grow_forward_jumps(edit jumps: [Jump], edit extra_from: [Int]) -> Bool {
  proved require are_in_order(jumps) and extra_from.size == jumps.size + 1
  claim are_same_jumps(jumps, old jumps)
  claim if not result {
    jumps == old jumps and every i, jump in jumps { jump.distance <= 0 or reaches(jumps, i) }
  }

  var has_grown = false
  extra_from[jumps.size] = 0
  for i in reverse 0..jumps.size {
    invariant if not has_grown {
      jumps == old jumps
        and (every k in i..=jumps.size {
          extra_from[k] == extra_in(old jumps, jumps.size) - extra_in(old jumps, k)
        })
        and every k in i..jumps.size { jumps[k].distance <= 0 or reaches(old jumps, k) }
    }

    edit jump = jumps[i]
    if jump.distance > 0 {
      crossed = jump.extra_bytes + extra_from[i + 1] - extra_from[jump.jumps_before_target]
      has_grown |= jump.grow_to_reach(jump.distance + crossed)
    }

    extra_from[i] = extra_from[i + 1] + jump.extra_bytes
  }

  has_grown
}

fn Jump.grow_to_reach(edit self, distance: Int) -> Bool {
  needed = signed_size(distance) - 1
  replace(edit @extra_bytes, needed) != needed
}

// Sizes stop growing here. Nested recipes can multiply a size beyond any integer.
pub const enormous = 1 << 30
