import random

// Grows whichever jumps don't reach, and starts again, until they all do.
fn plain_offsets(code: [Instruction]) -> List<Size> {
  var sizes = code.map(instruction => if instruction.op is :jmp { 2 } else { 1 })
  loop {
    var starts: List<Size> = [0]
    for at, size in sizes { starts.push(starts[at] + size) }
    before = copy sizes
    for at, instruction in code {
      if instruction.op is not :jmp { continue }
      distance = starts[instruction.target] - starts[at]
      sizes[at] = if -64 <= distance < 64 { 2 } else if -8192 <= distance < 8192 { 3 } else { 4 }
    }

    if sizes == before { return starts }
  }
}

test "jumps are as short as a plain search makes them" (seed: u32) {
  var rng = random.new(seed)
  code = List.filled_by(300, at => {
    target = u32((at + rng.below(90) - 45).clamp(0, 300))
    if rng.chance(0.5) { Instruction { op: :jmp, target } } else { Instruction { op: :nop } }
  })

  expect offsets(code) == plain_offsets(code)
}

test "a jump at the edge of each size is as short as it can be" {
  gap = each(60, 61, 62, 63, 64, 65, 8186, 8187, 8188, 8189, 8190)
  nops = List.filled(gap, Instruction { op: :nop })
  code = [Instruction { op: :jmp, target: u32(gap + 1) }] + nops + [Instruction { op: :jmp }]
  expect offsets(code) == plain_offsets(code)
}
