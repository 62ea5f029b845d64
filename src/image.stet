// Programs as the bytes that a terminal loads. Every number is in LEB128.
//
//   file         b7 'T' 'B' 'C', the number of routines, the routines
//   routine      the size of its code, the code, the number of handlers, the handlers
//   handler      the offset where its range starts, the range's size, the offset of its target
//   instruction  the opcode; its registers, two to a byte, low half first; a constant (zigzag) or
//                a routine's position; a jump's distance from the opcode (zigzag)
part proofs/image

import cursor { Cursor }
import leb128
import ./bytecode { Handler, Instruction, Op, Program, Register, Routine }
import ./layout { number_bytes, signed_bytes }

// Terminals have 24-bit addresses.
pub const max_bytes = 1 << 24

const magic: [u8; 4] = [0xb7, 'T', 'B', 'C']

pub table Problem | message: Str {
  not_bytecode    | "it isn't bytecode"
  too_large       | "it's larger than a terminal can hold"
  truncated       | "it's cut short"
  no_routines     | "it has no routines"
  bad_opcode      | "there's no such instruction"
  bad_operand     | "an operand is out of range"
  bad_jump        | "a jump doesn't land on an instruction"
  bad_handler     | "a handler's range or target is wrong"
  trailing_bytes  | "there's more after the last routine"
}

pub data Damage { offset: Size, problem: Problem }

// No text starts with the first byte of the magic number.
pub fn is_image(bytes: [u8]) -> Bool { bytes.starts_with(magic) }

// Whether the two have the same operands, and each jump lands on the same instruction.
pub spec fn is_same_code(loaded: [Instruction], written: [Instruction]) -> Bool {
  loaded.size == written.size and every at, instruction in loaded {
    has_same_head(instruction, written[at])
      and if instruction.op.flow.jumps { instruction.target == written[at].target }
  }
}

pub spec fn is_same_routine(loaded: Routine, written: Routine) -> Bool {
  is_same_code(loaded.code, written.code) and loaded.handlers == written.handlers
}

// A terminal that loads the bytes gets these routines, all but their names.
pub proof fn reads_back(program: Program) {
  claim if decode(encode(program)) returns loaded {
    loaded.routines.size == program.routines.size
      and every i, routine in loaded.routines { is_same_routine(routine, program.routines[i]) }
  }
}

pub fn encode(program: Program) -> List<u8> {
  claim any file: List<LaidOut> {
    is_file(result, file) and file.map(laid => laid.routine) == program.routines
  }

  var out = List<u8>()
  out.extend(magic)
  leb128.put(edit out, u64(program.routines.size))
  spec var file = List<LaidOut>()
  for i, routine in program.routines {
    invariant file.size == i
      and every k, laid in file { laid.routine == program.routines[k] and laid.is_sound() }
    invariant out == magic[..] + leb128.encoding(program.routines.size) + routines_from(file, 0)

    offsets = layout.offsets(routine.code)
    put_routine(edit out, routine, offsets)
    proof one_more_routine(file, LaidOut { routine, offsets }, 0)
    spec file = file + [LaidOut { routine, offsets }]
  }

  out
}

fn put_routine(edit out: List<u8>, routine: Routine, offsets: List<Size>) {
  proved require offsets.size == routine.code.size + 1
  claim out == old out + LaidOut { routine, offsets }.bytes()
  claim every handler in routine.handlers {
    handler.end < offsets.size and handler.target < offsets.size
  }

  spec laid = LaidOut { routine, offsets }
  leb128.put(edit out, u64(offsets[routine.code.size]))
  spec before_code = out
  for at, instruction in routine.code {
    invariant out + laid.code_from(at) == before_code + laid.code_from(0)

    put_instruction(edit out, instruction, offsets[instruction.target] - offsets[at])
  }

  leb128.put(edit out, u64(routine.handlers.size))
  spec before_handlers = out
  for i, handler in routine.handlers {
    invariant out + laid.handlers_from(i) == before_handlers + laid.handlers_from(0)

    spec before = out
    leb128.put(edit out, u64(offsets[handler.start]))
    leb128.put(edit out, u64(offsets[handler.end] - offsets[handler.start]))
    leb128.put(edit out, u64(offsets[handler.target]))
    prove out == before + laid.handler_bytes(handler)
  }
}

fn put_instruction(edit out: List<u8>, instruction: Instruction, distance: Int) {
  claim out == old out + instruction_bytes(instruction, distance)

  op = instruction.op
  out.push(u8(Int(op)))
  put_registers(edit out, instruction.registers, op.registers())
  match op.number {
    :absent => {}
    :constant => put_signed(edit out, instruction.number)
    :routine => leb128.put(edit out, u64(instruction.number))
  }

  if op.flow.jumps { put_signed(edit out, distance) }
}

fn put_registers(edit out: List<u8>, registers: [Register; 4], count: Int) {
  claim out == old out + register_bytes(registers, count)

  if count > 0 { out.push(registers[0] | (registers[1] << 4)) }
  if count > 2 { out.push(registers[2] | (registers[3] << 4)) }
}

fn put_signed(edit out: List<u8>, number: Int) {
  claim out == old out + signed_bytes(number)

  leb128.put_zigzag(edit out, number)
}

// A program as one file has it, which may be with longer jumps or numbers than `encode` writes.
pub data Loaded {
  program: Program,
  offsets: List<List<u32>>,  // For each routine, that of each instruction and then of the end.
  sizes: List<Size>,         // Each routine's bytes, with its size field and its handlers.
}

// The file has no names, so its routines are called main, f1, f2 and so on.
pub fn decode(bytes: [u8]) -> Program fails Damage {
  claim never panics
  claim every file: List<LaidOut> {
    if succeeds and is_file(bytes, file) { is_loaded(result.routines, file, file.size) }
  }

  load(bytes).program
}

pub fn load(bytes: [u8]) -> Loaded fails Damage {
  claim never panics
  claim every file: List<LaidOut> {
    if succeeds and is_file(bytes, file) {
      is_loaded(result.program.routines, file, file.size)
        and has_layouts(result.offsets, result.sizes, file, file.size)
    }
  }

  if not is_image(bytes) { fail Damage { offset: 0, problem: :not_bytecode } }
  if bytes.size > max_bytes { fail Damage { offset: max_bytes, problem: :too_large } }
  var input = cursor.new(bytes)
  read_program(edit input) catch cursor.Error(e) {
    fail Damage {
      offset: e.offset,
      problem: if e.kind is :truncated { :truncated } else { :bad_operand },
    }
  }
}

fn read_program(edit input: Cursor) -> Loaded {
  claim every file: List<LaidOut> {
    if succeeds and is_file(old input.rest, file) {
      is_loaded(result.program.routines, file, file.size)
        and has_layouts(result.offsets, result.sizes, file, file.size)
    }
  }

  _ = input.bytes(magic.size)
  count = read_size(edit input)
  if count == 0 { fail Damage { offset: magic.size, problem: :no_routines } }

  var routines = List<Routine>(), offsets = List<List<u32>>(), sizes = List<Size>()
  for index in 0..count {
    invariant every file: List<LaidOut> {
      if is_file(old input.rest, file) {
        count == file.size
          and is_loaded(routines, file, index)
          and has_layouts(offsets, sizes, file, index)
          and input.rest == routines_from(file, index)
      }
    }

    name = if index == 0 { "main" } else { "f{index}" }
    before = input.remaining()
    (routine, starts) = read_routine(edit input, name, count)
    routines.push(routine)
    offsets.push(starts)
    sizes.push(before - input.remaining())
  }

  if not input.is_at_end() {
    fail Damage { offset: input.position(), problem: :trailing_bytes }
  }

  Loaded { program: Program { routines }, offsets, sizes }
}

// A jump whose target is still an offset in its routine's code.
type OpenJump { at: Size, file_offset: Size, target: Int? }

fn read_routine(edit input: Cursor, take name: Text, routine_count: Size) -> (Routine, List<u32>) {
  claim every laid: LaidOut {
    if succeeds and laid.is_sound() and (old input.rest).starts_with(laid.bytes()) {
      is_same_routine(result.0, laid.routine)
        and laid.has_offsets(result.1, laid.offsets.size)
        and has_read(old input.rest, laid.bytes(), input)
    }
  }

  size = read_size(edit input)
  if size > input.remaining() {
    fail Damage { offset: input.position(), problem: :truncated }
  }

  // For each offset in the code, the position of the instruction that starts there.
  var positions = List<u32?>.filled(size + 1, none)
  (code, offsets) = read_code(edit input, size, routine_count, edit positions)

  (Routine { name, code, handlers: read_handlers(edit input, positions) }, offsets)
}

fn read_code(
  edit input: Cursor,
  size: Size,
  routine_count: Size,
  edit positions: [u32?],
) -> (List<Instruction>, List<u32>) {
  require size <= input.remaining() <= max_bytes and positions.size == size + 1
  claim input.remaining() <= old input.remaining()
  claim every laid: LaidOut {
    if succeeds and laid.comes_next(old input.rest, size) {
      is_same_code(result.0, laid.routine.code)
        and laid.has_offsets(result.1, laid.offsets.size)
        and laid.has_positions(positions, laid.offsets.size)
        and has_read(old input.rest, laid.code_from(0), input)
    }
  }

  prove every laid: LaidOut {
    every at in 0..laid.offsets.size {
      if laid.is_sound() {
        laid.code_from(at).size == laid.offset(laid.routine.code.size) - laid.offsets[at]
          and every later in at + 1..laid.offsets.size { laid.offsets[at] < laid.offsets[later] }
      }
    }
  } by {
    offsets_rise(laid, at)
  }

  start = input.position()
  var code = List<Instruction>(), offsets = List<u32>(), jumps = List<OpenJump>()
  while input.position() < start + size {
    invariant code.size <= input.position() - start
    invariant every laid: LaidOut {
      if laid.comes_next(old input.rest, size) {
        laid.starts_as(code, jumps)
          and laid.has_positions(positions, code.size)
          and laid.has_offsets(offsets, code.size)
          and input.position() - start == laid.offsets[code.size]
          and input.rest == laid.code_from(code.size) + (old input.rest)[size..]
      }
    }

    file_offset = input.position()
    offset = file_offset - start
    spec at_head = input.rest
    prove every laid: LaidOut {
      if laid.comes_next(old input.rest, size) {
        code.size < laid.routine.code.size
          and at_head.starts_with(head_bytes(laid.routine.code[code.size]))
      }
    }

    instruction = read_instruction(edit input, routine_count)
    if instruction.op.flow.jumps {
      prove every laid: LaidOut {
        if laid.comes_next(old input.rest, size) {
          input.rest.starts_with(
            signed_bytes(laid.offset(laid.routine.code[code.size].target) - offset)
          )
        }
      }

      target = read_signed(edit input).checked_add(offset)
      jumps.push(OpenJump { at: code.size, file_offset, target })
    }

    if input.position() > start + size { fail Damage { offset: file_offset, problem: :truncated } }
    positions[offset] = u32(code.size)
    code.push(instruction)
    offsets.push(u32(offset))
  }

  positions[size] = u32(code.size)
  offsets.push(u32(size))

  close_jumps(edit code, jumps, positions)
  (code, offsets)
}

fn close_jumps(edit code: [Instruction], jumps: [OpenJump], positions: [u32?]) {
  require every jump in jumps { jump.at < code.size }
  claim every laid: LaidOut {
    if succeeds
        and laid.is_sound()
        and code.size == laid.routine.code.size
        and laid.starts_as(old code, jumps)
        and laid.has_positions(positions, laid.offsets.size) {
      is_same_code(code, laid.routine.code)
    }
  }

  for done, jump in jumps {
    invariant every laid: LaidOut {
      if laid.is_sound()
          and laid.starts_as(old code, jumps)
          and laid.has_positions(positions, laid.offsets.size) {
        every k in 0..done {
          code[jumps[k].at].target == laid.routine.code[jumps[k].at].target
        }
      }
    }

    code[jump.at].target = position_at(positions, jump.target)
      else fail Damage { offset: jump.file_offset, problem: :bad_jump }
  }
}

fn read_handlers(edit input: Cursor, positions: [u32?]) -> List<Handler> {
  claim input.remaining() <= old input.remaining()
  claim every laid: LaidOut {
    bytes = leb128.encoding(laid.routine.handlers.size) + laid.handlers_from(0)
    if succeeds
        and laid.is_sound()
        and laid.has_positions(positions, laid.offsets.size)
        and (old input.rest).starts_with(bytes) {
      result == laid.routine.handlers and has_read(old input.rest, bytes, input)
    }
  }

  var handlers = List<Handler>()
  count = read_size(edit input)
  for i in 0..count {
    invariant input.remaining() <= old input.remaining()
    invariant every laid: LaidOut {
      bytes = leb128.encoding(laid.routine.handlers.size) + laid.handlers_from(0)
      if laid.is_sound()
          and laid.has_positions(positions, laid.offsets.size)
          and (old input.rest).starts_with(bytes) {
        count == laid.routine.handlers.size
          and handlers == laid.routine.handlers[..i]
          and input.rest == laid.handlers_from(i) + (old input.rest)[bytes.size..]
      }
    }

    offset = input.position()
    handlers.push(read_handler(edit input, positions)
      else fail Damage { offset, problem: :bad_handler })
  }

  handlers
}

fn position_at(positions: [u32?], offset: Int?) -> u32? { try positions.get(try offset) }

// Reads all but a jump's distance.
fn read_instruction(edit input: Cursor, routine_count: Size) -> Instruction {
  claim if succeeds { input.remaining() < old input.remaining() }
  claim every written: Instruction {
    if succeeds and (old input.rest).starts_with(head_bytes(written)) {
      has_same_head(result, written) and has_read(old input.rest, head_bytes(written), input)
    }
  }

  offset = input.position()
  bad_operand = Damage { offset, problem: :bad_operand }
  op = Op.all.get(input.u8()) else fail Damage { offset, problem: :bad_opcode }
  spec after_op = input.rest
  registers = read_registers(edit input, op.registers()) else fail bad_operand
  spec after_registers = input.rest
  prove every written: Instruction {
    if (old input.rest).starts_with(head_bytes(written)) {
      op == written.op
        and after_op.starts_with(register_bytes(written.registers, op.registers()))
        and after_registers.starts_with(number_bytes(written))
    }
  }

  number = match op.number {
    :absent => 0
    :constant => read_signed(edit input)
    :routine => read_size(edit input)
  }

  if op.number is :routine and number >= routine_count { fail bad_operand }
  Instruction { op, registers, number: i32.of(number) else fail bad_operand }
}

// Returns none if a byte's spare half isn't 0.
fn read_registers(edit input: Cursor, count: Int) -> [Register; 4]? {
  require 0 <= count <= 4
  claim input.remaining() <= old input.remaining()
  claim every written: [Register; 4] {
    if succeeds
        and result is some(found)
        and (old input.rest).starts_with(register_bytes(written, count)) {
      has_read(old input.rest, register_bytes(written, count), input)
        and every i in 0..count { found[i] == written[i] }
    }
  }

  low = if count > 0 { input.u8() } else { 0 }
  high = if count > 2 { input.u8() } else { 0 }
  registers: [Register; 4] = [low & 15, low >> 4, high & 15, high >> 4]
  if count < 4 and registers[count] != 0 { none } else { registers }
}

fn read_size(edit input: Cursor) -> Size {
  claim input.remaining() <= old input.remaining()
  claim every written: Size {
    if succeeds and (old input.rest).starts_with(leb128.encoding(written)) {
      result == written and has_read(old input.rest, leb128.encoding(written), input)
    }
  }

  input.varint_size()
}

fn read_signed(edit input: Cursor) -> Int {
  claim input.remaining() <= old input.remaining()
  claim every written: Int {
    if succeeds and (old input.rest).starts_with(signed_bytes(written)) {
      result == written and has_read(old input.rest, signed_bytes(written), input)
    }
  }

  prove every written: Int {
    if input.rest.starts_with(signed_bytes(written)) {
      leb128.end(input.rest, 0) == signed_bytes(written).size
        and leb128.first(input.rest) == leb128.zigzag(written)
    }
  }

  leb128.from_zigzag(input.varint())
}

fn read_handler(edit input: Cursor, positions: [u32?]) -> Handler? {
  claim input.remaining() <= old input.remaining()
  claim every laid: LaidOut {
    every written in laid.routine.handlers {
      if succeeds
          and laid.is_sound()
          and laid.has_positions(positions, laid.offsets.size)
          and (old input.rest).starts_with(laid.handler_bytes(written)) {
        result == written and has_read(old input.rest, laid.handler_bytes(written), input)
      }
    }
  }

  prove every laid: LaidOut {
    every written in laid.routine.handlers {
      if laid.is_sound() { laid.offsets[written.start] < laid.offsets[written.end] }
    }
  } by {
    offsets_rise(laid, written.start)
  }

  start_offset = read_size(edit input)
  size = read_size(edit input)
  target = try position_at(positions, read_size(edit input))
  start = try position_at(positions, start_offset)
  end = try position_at(positions, start_offset + size)
  if start < end { Handler { start, end, target } } else { none }
}
