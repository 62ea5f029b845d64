// What's true at each stage of laying out jumps.
part of layout

proof fn encoding_size(number: u64) {
  claim leb128.encoding(number).size == ((number | 1).bit_width() + 6) / 7
  decreases number

  if number >= 128 { encoding_size(number / 128) }
}

spec fn extra_in(jumps: [Jump], count: Int) -> Int {
  require 0 <= count <= jumps.size

  if count == 0 { 0 } else { extra_in(jumps, count - 1) + jumps[count - 1].extra_bytes }
}

spec fn are_in_order(jumps: [Jump]) -> Bool {
  every i, jump in jumps {
    jump.jumps_before_target <= jumps.size
      and (jump.distance <= 0) == (jump.jumps_before_target <= i)
  }
}

spec fn are_same_jumps(jumps: [Jump], earlier: [Jump]) -> Bool {
  jumps.size == earlier.size and every i, jump in jumps {
    jump.distance == earlier[i].distance
      and jump.jumps_before_target == earlier[i].jumps_before_target
  }
}

// Whether the jump has exactly the bytes that it needs, given those of the others.
spec fn reaches(jumps: [Jump], i: Int) -> Bool {
  require 0 <= i < jumps.size

  Jump { distance, jumps_before_target, extra_bytes } = jumps[i]
  jumps_before_target <= jumps.size
    and 1 + extra_bytes
      == signed_bytes(distance + extra_in(jumps, jumps_before_target) - extra_in(jumps, i)).size
}

// Whether these are the offsets with short jumps, and the numbers of jumps before them, up to
// `end`.
spec fn is_short_layout(
  code: [Instruction],
  offsets: [Size],
  jumps_before: [u32],
  end: Int,
) -> Bool {
  offsets.size == code.size + 1
    and jumps_before.size == code.size + 1
    and 0 <= end <= code.size
    and offsets[0] == 0
    and jumps_before[0] == 0
    and (every at in 0..end {
      jump = Int(code[at].op.flow.jumps)
      offsets[at + 1] == offsets[at] + size_without_jump(code[at]) + jump
        and jumps_before[at + 1] == jumps_before[at] + jump
    })
    and every b in 0..=end {
      every a in 0..b {
        offsets[a] < offsets[b] and jumps_before[a + 1] <= jumps_before[b]
      }
    }
}

// Whether the list has each jump that comes before `end`.
spec fn has_jumps(
  jumps: [Jump],
  code: [Instruction],
  offsets: [Size],
  jumps_before: [u32],
  end: Int,
) -> Bool {
  require offsets.size == code.size + 1
    and jumps_before.size == code.size + 1
    and 0 <= end <= code.size

  jumps.size == jumps_before[end] and every at in 0..end {
    if code[at].op.flow.jumps {
      target = code[at].target
      target <= code.size
        and jumps_before[at] < jumps.size
        and jumps[jumps_before[at]].distance == offsets[target] - offsets[at]
        and jumps[jumps_before[at]].jumps_before_target == jumps_before[target]
    }
  }
}
