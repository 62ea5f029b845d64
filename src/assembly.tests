const sample = """
  # Comments and blank lines are skipped.

  routine main
    handle start, end, failed
  start: li r15, -2147483648  # So is the rest of a line.
    call1 r1, r15, twice
  end:
    jeqi r1, 7, start
    halt
  failed:
  routine twice
    add r0 r0 r0
  """

test "labels and routines become positions" {
  [first, second] = parse(sample).routines else panic("there are two routines")
  expect first.code == [
    Instruction { op: :li, registers: [15, 0, 0, 0], number: i32.min_value() },
    Instruction { op: :call1, registers: [1, 15, 0, 0], number: 1 },
    Instruction { op: :jeqi, registers: [1, 0, 0, 0], number: 7, target: 0 },
    Instruction { op: :halt },
  ]
  expect first.handlers == [Handler { start: 0, end: 2, target: 4 }]
  expect second == Routine { name: "twice", code: [Instruction { op: :add }] }
}

test "each instruction has its line, whatever ends the lines" {
  expect parse_with_lines(sample.replace("\n", each("\n", "\r", "\r\n"))).1 == [[5, 6, 8, 9], [12]]
}

test "a printed program reads back the same" { expect parse(print(parse(sample))) == parse(sample) }

test "Windows line ends and a byte-order mark are accepted" {
  expect parse("\u{feff}{sample.replace("\n", "\r\n")}") == parse(sample)
}

test "a comment ends at a carriage return" {
  expect parse("routine main # The till.\rhalt\r").routines[0].code == [Instruction { op: :halt }]
}

fn error_of(source: Str) -> Text {
  _ = parse(source) catch e { return "{e.line}: {e.message}" }
  "none"
}

test error_of {
  ""                                => "1: expected 'routine NAME'"
  "\nhalt"                          => "2: expected 'routine NAME'"
  "routine a\nroutine a"            => "2: routine 'a' is defined twice"
  "routine a\nx:\nx:"               => "3: label 'x' is defined twice"
  "routine a\njmp x\nroutine b\nx:" => "2: there's no label 'x'"
  "routine a\ncall1 r0, r0, b"      => "2: there's no routine 'b'"
  "routine a\nfrée r1"              => "2: there's no instruction 'frée'"
  "routine a\nmov r1"               => "2: mov takes 2 operands, not 1"
  "routine a\nret r16"              => "2: 'r16' isn't a register from r0 to r15"
  "routine a\nli r1, 2147483648"    => "2: '2147483648' isn't a whole number that fits in 32 bits"
  "routine a\nhandle x, x"          => "2: expected 'handle START, END, LABEL'"
  "routine a\nhandle x, x, x\nx:"   => "2: the handler covers no instruction"
  "routine 1a"                      => "1: '1a' isn't a name: use a to z, digits and _, and don't start with a digit"
}
