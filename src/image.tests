import ./assembly

const sample = """
  routine main
    handle start, end, end
  start:
    li r1, -65
    call3 r2, r1, r15, r3, f1
  end:
    jeqi r2, 1, start
  routine f1
  """

const sample_bytes: [u8] = [
  0xb7, 'T', 'B', 'C', 2,
  12, 15, 0x01, 0x81, 0x01, 5, 0x12, 0x3f, 1, 48, 0x02, 2, 15,
  1, 0, 8, 8,
  0, 0,
]

test "a file has the bytes that were worked out by hand, and reads back" {
  expect encode(assembly.parse(sample)) == sample_bytes
  expect decode(sample_bytes) == assembly.parse(sample)
}

test "offsets are those of the file, even if it isn't as short as it could be" {
  expect load(sample_bytes).offsets == [[0, 4, 8, 12], [0]]

  // A jump of 64 bytes takes three, and would be a jump of 63 if it took two.
  long_jump = concat([[0xb7, 'T', 'B', 'C', 1, 64, 42, 0x80, 1], List.filled(61, u8(0)), [0]])
  expect encode(decode(long_jump)).size == long_jump.size - 1
  expect load(long_jump).offsets[0][..3] == [0, 3, 4]
}

test "any code reads back the same" (instructions: List<Instruction>) {
  var code = List<Instruction>()
  for drawn in instructions {
    var instruction = Instruction { op: drawn.op }
    for i in 0..drawn.op.registers() { instruction.registers[i] = drawn.registers[i] }
    if drawn.op.number is :constant { instruction.number = drawn.number }
    if drawn.op.flow.jumps {
      instruction.target = drawn.target % u32(instructions.size + 1)
    }

    code.push(instruction)
  }

  program = Program { routines: [Routine { name: "main", code }] }
  expect decode(encode(program)) == program
  expect assembly.parse(assembly.print(program)) == program
}

test "a file that's cut short anywhere is refused" {
  for size in 4..sample_bytes.size {
    expect decode(sample_bytes[..size]) fails Damage { problem: :truncated, .. }
  }
}

fn damage_from(offset: Size, byte: u8) -> Text {
  var bytes = copy sample_bytes
  bytes[offset] = byte
  _ = decode(bytes) catch e { return "{e.problem} at {e.offset}" }
  "none"
}

test damage_from {
  0, 0    => "not_bytecode at 0"
  4, 0    => "no_routines at 4"
  5, 11   => "truncated at 14"
  6, 49   => "bad_opcode at 6"
  7, 0x11 => "bad_operand at 6"
  13, 2   => "bad_operand at 10"
  17, 13  => "bad_jump at 14"
  17, 17  => "bad_jump at 14"
  20, 0   => "bad_handler at 19"
  21, 13  => "bad_handler at 19"
}

expect decode(concat([sample_bytes, "x"])) fails Damage { offset: 24, problem: :trailing_bytes }

test "a file that no terminal could hold is refused" {
  expect decode(concat([sample_bytes, List.filled(max_bytes, u8(0))])) fails Damage {
    problem: :too_large,
    ..,
  }
}
