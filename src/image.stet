// Programs as the bytes that a terminal loads. Every number is in LEB128.
//
//   file         b7 'T' 'B' 'C', the number of routines, the routines
//   routine      the size of its code, the code, the number of handlers, the handlers
//   handler      the offset where its range starts, the range's size, the offset of its target
//   instruction  the opcode; its registers, two to a byte, low half first; a constant (zigzag) or
//                a routine's position; a jump's distance from the opcode (zigzag)
import cursor { Cursor }
import leb128
import ./bytecode { Handler, Instruction, Op, Program, Routine }
import ./layout

// Terminals have 24-bit addresses.
pub const max_bytes = 1 << 24

const magic: [u8; 4] = [0xb7, 'T', 'B', 'C']

pub table Problem | message: Str {
  not_bytecode    | "it isn't bytecode"
  too_large       | "it's larger than a terminal can hold"
  truncated       | "it's cut short"
  no_routines     | "it has no routines"
  bad_opcode      | "there's no such instruction"
  bad_operand     | "an operand is out of range"
  bad_jump        | "a jump doesn't land on an instruction"
  bad_handler     | "a handler's range or target is wrong"
  trailing_bytes  | "there's more after the last routine"
}

pub data Damage { offset: Size, problem: Problem }

// No text starts with the first byte of the magic number.
pub fn is_image(bytes: [u8]) -> Bool { bytes.starts_with(magic) }

pub fn encode(program: Program) -> List<u8> {
  var out = List<u8>()
  out.extend(magic)
  leb128.put(edit out, u64(program.routines.size))
  for routine in program.routines {
    offsets = layout.offsets(routine.code)
    leb128.put(edit out, u64(offsets[routine.code.size]))
    for at, instruction in routine.code {
      put_instruction(edit out, instruction, offsets[instruction.target] - offsets[at])
    }

    leb128.put(edit out, u64(routine.handlers.size))
    for handler in routine.handlers {
      leb128.put(edit out, u64(offsets[handler.start]))
      leb128.put(edit out, u64(offsets[handler.end] - offsets[handler.start]))
      leb128.put(edit out, u64(offsets[handler.target]))
    }
  }

  out
}

fn put_instruction(edit out: List<u8>, instruction: Instruction, distance: Int) {
  op = instruction.op
  out.push(u8(Int(op)))
  for i in 0..op.registers() by 2 {
    out.push(instruction.registers[i] | (instruction.registers[i + 1] << 4))
  }

  match op.number {
    :absent => {}
    :constant => leb128.put_zigzag(edit out, instruction.number)
    :routine => leb128.put(edit out, u64(instruction.number))
  }

  if op.flow.jumps { leb128.put_zigzag(edit out, distance) }
}

// The file has no names, so its routines are called main, f1, f2 and so on.
pub fn decode(bytes: [u8]) -> Program fails Damage {
  claim never panics

  if not is_image(bytes) { fail Damage { offset: 0, problem: :not_bytecode } }
  if bytes.size > max_bytes { fail Damage { offset: max_bytes, problem: :too_large } }
  var input = cursor.new(bytes)
  read_program(edit input) catch cursor.Error(e) {
    fail Damage {
      offset: e.offset,
      problem: if e.kind is :truncated { :truncated } else { :bad_operand },
    }
  }
}

fn read_program(edit input: Cursor) -> Program {
  _ = input.bytes(magic.size)
  count = input.varint_size()
  if count == 0 { fail Damage { offset: magic.size, problem: :no_routines } }

  var routines = List<Routine>()
  for index in 0..count {
    routines.push(read_routine(edit input, if index == 0 { "main" } else { "f{index}" }, count))
  }

  if not input.is_at_end() {
    fail Damage { offset: input.position(), problem: :trailing_bytes }
  }

  Program { routines }
}

// A jump whose target is still an offset in its routine's code.
type OpenJump { at: Size, file_offset: Size, target: Int? }

fn read_routine(edit input: Cursor, take name: Text, routine_count: Size) -> Routine {
  size = input.varint_size()
  start = input.position()
  if size > input.remaining() { fail Damage { offset: start, problem: :truncated } }

  // For each offset in the code, the position of the instruction that starts there.
  var positions = List<u32?>.filled(size + 1, none)
  var code = List<Instruction>(), jumps = List<OpenJump>()
  while input.position() < start + size {
    invariant code.size <= input.position() - start
    invariant every jump in jumps { jump.at < code.size }

    file_offset = input.position()
    offset = file_offset - start
    instruction = read_instruction(edit input, routine_count)
    if instruction.op.flow.jumps {
      target = input.zigzag_varint().checked_add(offset)
      jumps.push(OpenJump { at: code.size, file_offset, target })
    }

    if input.position() > start + size { fail Damage { offset: file_offset, problem: :truncated } }
    positions[offset] = u32(code.size)
    code.push(instruction)
  }

  positions[size] = u32(code.size)
  for jump in jumps {
    code[jump.at].target = position_at(positions, jump.target)
      else fail Damage { offset: jump.file_offset, problem: :bad_jump }
  }

  var handlers = List<Handler>()
  for _ in 0..input.varint_size() {
    offset = input.position()
    handlers.push(read_handler(edit input, positions)
      else fail Damage { offset, problem: :bad_handler })
  }

  Routine { name, code, handlers }
}

fn position_at(positions: [u32?], offset: Int?) -> u32? { try positions.get(try offset) }

// Reads all but a jump's distance.
fn read_instruction(edit input: Cursor, routine_count: Size) -> Instruction {
  offset = input.position()
  bad_operand = Damage { offset, problem: :bad_operand }
  op = Op.all.get(input.u8()) else fail Damage { offset, problem: :bad_opcode }
  var instruction = Instruction { op }
  for i in 0..op.registers() by 2 {
    pair = input.u8()
    if i + 1 == op.registers() and pair > 15 { fail bad_operand }
    instruction.registers[i] = pair & 15
    instruction.registers[i + 1] = pair >> 4
  }

  match op.number {
    :absent => {}
    :constant => instruction.number = i32.of(input.zigzag_varint()) else fail bad_operand
    :routine => {
      index = input.varint_size()
      if index >= routine_count { fail bad_operand }
      instruction.number = i32.of(index) else fail bad_operand
    }
  }

  instruction
}

fn read_handler(edit input: Cursor, positions: [u32?]) -> Handler? {
  start_offset = input.varint_size()
  size = input.varint_size()
  target = try position_at(positions, input.varint_size())
  start = try position_at(positions, start_offset)
  end = try position_at(positions, start_offset + size)
  if start < end { Handler { start, end, target } } else { none }
}
