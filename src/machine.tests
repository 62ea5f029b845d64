import ./assembly
import ./bytecode { Op }
import ./registers { read_by }
import ./samples

fn outcome_of(source: Str, input: [i32] = []) -> Outcome {
  run(assembly.parse("routine main\n{source.replace(";", "\n")}"), input, 1000)
}

// Runs one instruction on inputs in r1, r2 and r3, and describes r0 or the error.
fn answer(instruction: Str, a: i32, b: i32, c: i32) -> Text {
  outcome = outcome_of("input r1; input r2; input r3; {instruction}; output r0", [a, b, c])
  if outcome.ending is :uncaught(code) { "error {code}" } else { "{outcome.output[0]}" }
}

test answer {
  "add r0 r1 r2", 2147483647, 1, 0            => "-2147483648"
  "addc r0 r1 r2", 2147483647, 1, 0           => "error 2"
  "div r0 r1 r2", -7, 2, 0                    => "-3"
  "div r0 r1 r2", -2147483648, -1, 0          => "-2147483648"
  "div r0 r1 r2", 1, 0, 0                     => "error 1"
  "rem r0 r1 r2", -7, 2, 0                    => "-1"
  "abs r0 r1", -2147483648, 0, 0              => "-2147483648"
  "madd r0 r1 r2 r3", 3, 4, 5                 => "17"
  "percent r0 r1 r2", 1250, 7, 0              => "88"
  "shl r0 r1 r2", 3, 33, 0                    => "6"
  "shr r0 r1 r2", -1, 31, 0                   => "1"
  "clamp r0 r1 r2 r3", 9, 1, 5                => "5"
  "select r0 r1 r2 r3", 0, 1, 5               => "5"
  "check r1 r2", 3, 3, 0                      => "error 3"
  "store r1 r2; load r0 r1", 65535, 9, 0      => "9"
  "load r0 r1", 65536, 0, 0                   => "error 3"
  "store r1 r2", -1, 0, 0                     => "error 3"
  "input r0", 0, 0, 0                         => "error 4"
  "push r1; push r2; pop r3; pop r0", 1, 2, 0 => "1"
  "jlt r1 r2 less; li r0 1; less:", -1, 0, 0  => "0"
}

test "a call has its own registers and stack" {
  source = "li r5 7; push r5; call1 r0 r5 f; output r0; output r5; call1 r0 r0 g"
    + "; routine f; output r5; addi r5 r0 1; ret r5; routine g; pop r0"
  expect outcome_of(source) == Outcome { output: [0, 8, 7], ending: :uncaught(5) }
}

test "an error goes to the first handler that covers the call, and writes no result" {
  source = "handle b c wrong; handle a b right; handle a c wrong; li r0 9; a: call1 r0 r0 f"
    + "; b: nop; c: wrong: halt; right: output r0; caught r0; output r0"
    + "; routine f; addi r0 r0 1; throw r0"
  expect outcome_of(source) == Outcome { output: [9, 10], ending: :finished }
}

// The positions that a run lists, as ROUTINE.INSTRUCTION.
fn trace_of(source: Str) -> Text {
  (_, trace) = run_with_trace(samples.program_of(source), [], 1000)
  trace.map(it => "{it.routine}.{it.at}").join(" ")
}

test trace_of {
  "nop; pop r0"                                => "0.1"
  "call1 r0 r0 g; routine f; nop; nop; pop r0; routine g; nop; call1 r0 r0 f" => "1.2 2.1 0.0"
  "call1 r0 r0 f; pop r0; routine f; nop"      => "0.1"
  "call1 r0 r0 f; routine f; halt"             => ""
  "call1 r0 r0 f; routine f; again: jmp again" => ""
  "handle a b b; a: call1 r0 r0 f; b:; routine f; pop r0" => ""
}

test "a trace has none of the calls that a handled error ended" {
  source = "call1 r0 r0 f; routine f; handle a b b; a: call1 r0 r0 g; b: throw r0"
    + "; routine g; call1 r0 r0 h; routine h; pop r0"
  expect trace_of(source) == "1.1 0.0"
}

test "an endless loop runs out of steps" {
  expect outcome_of("again: jmp again").ending == :out_of_steps
}

test "an instruction does the same whatever is in the registers that it isn't said to read" {
  instruction = Instruction { op: each(Op.all), registers: each([0, 1, 2, 3], [0, 1, 1, 2]) }
  ignored =
    List.filled_by(register_count, i => u8(i)).filter(it => not read_by(instruction).has(it))
  var first = Machine { frame: Frame { routine: 0 }, input: [] }
  for register in 0..register_count { first.frame.registers[register] = i32(register + 1) }
  var second = copy first
  other: i32 = each(0, -7, 1000)
  for register in ignored { second.frame.registers[register] = other }

  expect first.execute(instruction) == second.execute(instruction)
  expect first.output == second.output and first.frame.stack == second.frame.stack
}
