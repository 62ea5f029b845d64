// How many bytes each instruction takes. A jump's size depends on its distance, and so on the
// sizes of the jumps that it crosses.
import leb128
import ./bytecode { Instruction, Op }

// The bytes that a number takes in LEB128, which has seven bits in each.
pub fn unsigned_size(number: u64) -> Size { ((number | 1).bit_width() + 6) / 7 }

fn signed_size(number: Int) -> Size { unsigned_size(leb128.zigzag(number)) }

pub fn number_size(op: Op, number: i32) -> Size {
  match op.number {
    :absent => 0
    :constant => signed_size(number)
    :routine => unsigned_size(u64(number))
  }
}

// The instruction's size if its jump is a short one.
pub fn shortest_size(op: Op, number_size: Size) -> Size {
  1 + (op.registers() + 1) / 2 + number_size + Int(op.flow.jumps)
}

// `distance` is from the start of the jump to its target, if all jumps were short.
type Jump { distance: Int, jumps_before_target: Size, extra_bytes: Size = 0 }

// Returns the offset of each instruction and then of the end, with every jump as short as it can
// be.
pub fn offsets(code: [Instruction]) -> List<Size> {
  var offsets = List<Size>.filled(code.size + 1, 0)
  var jumps_before = List.filled(code.size + 1, u32(0))
  for at, instruction in code {
    op = instruction.op
    offsets[at + 1] = offsets[at] + shortest_size(op, number_size(op, instruction.number))
    jumps_before[at + 1] = jumps_before[at] + u32(op.flow.jumps)
  }

  var jumps = List<Jump>()
  for at, instruction in code {
    if not instruction.op.flow.jumps { continue }
    distance = offsets[instruction.target] - offsets[at]
    jumps.push(Jump { distance, jumps_before_target: jumps_before[instruction.target] })
  }

  // Jumps start short and only grow, so this ends at the smallest layout.
  var totals = List.filled(jumps.size + 1, 0)
  while grow_backward_jumps(edit jumps, edit totals)
    | grow_forward_jumps(edit jumps, edit totals) {}

  totals[0] = 0
  for i, jump in jumps { totals[i + 1] = totals[i] + jump.extra_bytes }
  for at, count in jumps_before { offsets[at] += totals[count] }
  offsets
}

// Each of these two passes visits the jumps that a jump crosses before the jump itself. So a chain
// of jumps that push each other out of range takes one pass, and not one for each link.
fn grow_backward_jumps(edit jumps: [Jump], edit extra_before: [Int]) -> Bool {
  var has_grown = false
  extra_before[0] = 0
  for i in 0..jumps.size {
    edit jump = jumps[i]
    if jump.distance <= 0 {
      crossed = extra_before[i] - extra_before[jump.jumps_before_target]
      has_grown |= jump.grow_to_reach(jump.distance - crossed)
    }

    extra_before[i + 1] = extra_before[i] + jump.extra_bytes
  }

  has_grown
}

fn grow_forward_jumps(edit jumps: [Jump], edit extra_from: [Int]) -> Bool {
  var has_grown = false
  extra_from[jumps.size] = 0
  for i in reverse 0..jumps.size {
    edit jump = jumps[i]
    if jump.distance > 0 {
      crossed = jump.extra_bytes + extra_from[i + 1] - extra_from[jump.jumps_before_target]
      has_grown |= jump.grow_to_reach(jump.distance + crossed)
    }

    extra_from[i] = extra_from[i + 1] + jump.extra_bytes
  }

  has_grown
}

fn Jump.grow_to_reach(edit self, distance: Int) -> Bool {
  needed = signed_size(distance) - 1
  replace(edit @extra_bytes, needed) != needed
}
