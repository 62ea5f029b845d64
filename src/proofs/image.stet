// The bytes of each part of a file. Its writer claims to append them, and its reader claims that if
// they come next, whatever it returns is the same part.
part of image

// A routine, and the offset of each of its instructions.
pub data LaidOut { routine: Routine, offsets: List<Size> }

spec fn LaidOut.is_sound(self) -> Bool {
  layout.is_layout(@routine.code, @offsets) and every handler in @routine.handlers {
    handler.end < @offsets.size and handler.target < @offsets.size
  }
}

spec fn LaidOut.offset(self, at: Int) -> Int {
  if 0 <= at < @offsets.size { @offsets[at] } else { 0 }
}

spec fn register_bytes(registers: [Register; 4], count: Int) -> [u8] {
  claim result.size == (count.clamp(0, 4) + 1) / 2

  low = registers[0] | (registers[1] << 4)
  high = registers[2] | (registers[3] << 4)
  if count > 2 { [low, high] } else if count > 0 { [low] } else { [] }
}

// All but a jump's distance.
spec fn head_bytes(instruction: Instruction) -> [u8] {
  Instruction { op, registers, .. } = instruction
  [u8(Int(op))] + register_bytes(registers, op.registers()) + number_bytes(instruction)
}

spec fn instruction_bytes(instruction: Instruction, distance: Int) -> [u8] {
  head_bytes(instruction) + if instruction.op.flow.jumps { signed_bytes(distance) } else { [] }
}

spec fn LaidOut.code_from(self, at: Int) -> [u8] {
  decreases @routine.code.size - at

  if not 0 <= at < @routine.code.size { return [] }
  instruction = @routine.code[at]
  instruction_bytes(instruction, @offset(instruction.target) - @offset(at)) + @code_from(at + 1)
}

spec fn LaidOut.handler_bytes(self, handler: Handler) -> [u8] {
  leb128.encoding(@offset(handler.start))
    + leb128.encoding(max(@offset(handler.end) - @offset(handler.start), 0))
    + leb128.encoding(@offset(handler.target))
}

spec fn LaidOut.handlers_from(self, i: Int) -> [u8] {
  decreases @routine.handlers.size - i

  if not 0 <= i < @routine.handlers.size { return [] }
  @handler_bytes(@routine.handlers[i]) + @handlers_from(i + 1)
}

spec fn LaidOut.bytes(self) -> [u8] {
  leb128.encoding(@offset(@routine.code.size))
    + @code_from(0)
    + leb128.encoding(@routine.handlers.size)
    + @handlers_from(0)
}

spec fn has_same_head(loaded: Instruction, written: Instruction) -> Bool {
  op = written.op
  loaded.op == op
    and (every i in 0..op.registers() { loaded.registers[i] == written.registers[i] })
    and (op.number is :absent
      or loaded.number == written.number
      or (op.number is :routine and written.number < 0))
}

// Whether a reader that had `before` left has read exactly these bytes.
spec fn has_read(before: [u8], bytes: [u8], input: Cursor) -> Bool { before == bytes + input.rest }

spec fn routines_from(file: [LaidOut], i: Int) -> [u8] {
  decreases file.size - i

  if 0 <= i < file.size { file[i].bytes() + routines_from(file, i + 1) } else { [] }
}

spec fn file_bytes(file: [LaidOut]) -> [u8] {
  magic[..] + leb128.encoding(file.size) + routines_from(file, 0)
}

spec fn is_file(bytes: [u8], file: [LaidOut]) -> Bool {
  bytes == file_bytes(file) and every laid in file { laid.is_sound() }
}

proof fn one_more_routine(file: [LaidOut], laid: LaidOut, i: Int) {
  require 0 <= i <= file.size
  claim routines_from(file + [laid], i) == routines_from(file, i) + laid.bytes()
  decreases file.size - i

  if i < file.size { one_more_routine(file, laid, i + 1) }
}

proof fn offsets_rise(laid: LaidOut, at: Int) {
  require laid.is_sound() and 0 <= at <= laid.routine.code.size
  claim laid.code_from(at).size == laid.offset(laid.routine.code.size) - laid.offsets[at]
  claim every later in at + 1..laid.offsets.size { laid.offsets[at] < laid.offsets[later] }
  decreases laid.routine.code.size - at

  if at < laid.routine.code.size { offsets_rise(laid, at + 1) }
}

// Whether the code of this routine comes next, and has this size.
spec fn LaidOut.comes_next(self, rest: [u8], size: Int) -> Bool {
  @is_sound() and size == @offset(@routine.code.size) and rest.starts_with(@code_from(0))
}

// Whether the offsets of the first `count` positions lead back to them.
spec fn LaidOut.has_positions(self, positions: [u32?], count: Int) -> Bool {
  every at in 0..min(count, @offsets.size) {
    @offsets[at] < positions.size and positions[@offsets[at]] is some(found) and found == at
  }
}

// Whether this is the start of the routine's code, with the targets of its jumps still in `jumps`.
spec fn LaidOut.starts_as(self, code: [Instruction], jumps: [OpenJump]) -> Bool {
  written = @routine.code
  code.size <= written.size
    and (every at, instruction in code {
      has_same_head(instruction, written[at])
        and if written[at].op.flow.jumps {
          any jump in jumps { jump.at == at }
        }
    })
    and every jump in jumps {
      jump.at < code.size
        and written[jump.at].op.flow.jumps
        and jump.target is some(offset)
        and offset == @offset(written[jump.at].target)
    }
}

spec fn is_loaded(routines: [Routine], file: [LaidOut], count: Int) -> Bool {
  routines.size == count
    and count <= file.size
    and every i, routine in routines { is_same_routine(routine, file[i].routine) }
}

// Whether these are the first `count` offsets.
spec fn LaidOut.has_offsets(self, offsets: [u32], count: Int) -> Bool {
  offsets.size == count and every at, offset in offsets { offset == @offset(at) }
}

// Whether these are the offsets and the sizes of the first `count` routines.
spec fn has_layouts(offsets: [List<u32>], sizes: [Size], file: [LaidOut], count: Int) -> Bool {
  offsets.size == count and sizes.size == count and count <= file.size and every i in 0..count {
    file[i].has_offsets(offsets[i], file[i].offsets.size) and sizes[i] == file[i].bytes().size
  }
}
