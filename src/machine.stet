// The reference terminal, which understands every instruction and so defines what each one means.
import ./bytecode { Instruction, Position, Program, register_count }

pub const memory_words = 65_536

// The errors that instructions raise by themselves.
table Fault     | code: i32 {
  zero_divisor  | 1
  overflow      | 2
  out_of_range  | 3
  no_more_input | 4
  empty_stack   | 5
}

pub type Ending = finished | uncaught(i32) | out_of_steps

pub data Outcome { output: List<i32>, ending: Ending }

// Each call has its own registers and its own stack.
pub data Frame {
  routine: Size,
  at: Size = 0,
  registers: [i32; register_count] = [0; register_count],
  stack: List<i32> = [],
}

pub data Machine {
  frame: Frame,
  callers: List<Frame> = [],
  memory: List<i32> = [],
  input: [i32],
  output: List<i32> = [],
  last_error: i32 = 0,
}

pub type Address = i32 where 0 <= it < memory_words

// What an instruction does to its result, the memory and the flow of control.
pub type Effect =
  | next
  | value(i32)
  | load(Address)
  | store(Address, word: i32)
  | jump_if(Bool)
  | call
  | leave(i32)
  | raise(i32)
  | halt

pub fn run(program: Program, input: [i32], max_steps: Size) -> Outcome {
  run_with_trace(program, input, max_steps).0
}

// If an error isn't handled, this also returns the instruction that raised it, and then each call
// that was in progress, innermost first.
pub fn run_with_trace(
  program: Program,
  input: [i32],
  max_steps: Size,
) -> (Outcome, List<Position>) {
  var machine = Machine { frame: Frame { routine: 0 }, memory: List.filled(memory_words, 0), input }
  for _ in 0..max_steps {
    ending = machine.step(program) else continue
    trace = if ending is :uncaught(_) { machine.trace() } else { List<Position>() }
    return (Outcome { output: machine.output, ending }, trace)
  }

  (Outcome { output: machine.output, ending: :out_of_steps }, [])
}

fn Machine.trace(self) -> List<Position> {
  var trace: List<Position> = [@frame.position()]
  for caller in reverse @callers { trace.push(caller.position()) }
  trace
}

fn Frame.position(self) -> Position { Position { routine: @routine, at: @at } }

fn Machine.step(edit self, program: Program) -> Ending? {
  // Reaching the end of a routine returns 0.
  instruction = program.routines[@frame.routine].code.get(@frame.at) else return @leave(program, 0)

  match @execute(instruction) {
    :next => @frame.at += 1
    :value(value) => @frame.finish(instruction, value)
    :load(address) => @frame.finish(instruction, @memory[address])
    :store(address, word) => {
      @memory[address] = word
      @frame.at += 1
    }
    :jump_if(is_taken) => @frame.at = if is_taken { instruction.target } else { @frame.at + 1 }
    :call => @callers.push(replace(edit @frame, @frame.callee(instruction)))
    :leave(value) => return @leave(program, value)
    :raise(code) => return @raise(program, code)
    :halt => return :finished
  }

  none
}

// An instruction that raises an error changes nothing else. The memory is left to the caller, so
// that a short run needn't have all of it.
pub fn Machine.execute(edit self, instruction: Instruction) -> Effect {
  // Liveness goes by the columns of `Op`, so they have to be true of what an instruction does.
  claim match result {
    :next | :store(_, _) => instruction.op.flow is :next and not instruction.op.has_result
    :value(_) | :load(_) => instruction.op.flow is :next and instruction.op.has_result
    :call => instruction.op.flow is :next and instruction.op.has_result and instruction.op.can_fail
    :jump_if(is_taken) => instruction.op.flow.jumps and (is_taken or instruction.op.flow.continues)
    :raise(_) => instruction.op.can_fail
    :leave(_) | :halt => instruction.op.flow is :stop
  }

  claim @frame.registers == old @frame.registers

  first = Int(instruction.op.has_result)
  a = @frame.registers[instruction.registers[first]]
  b = @frame.registers[instruction.registers[first + 1]]
  c = @frame.registers[instruction.registers[first + 2]]
  number = instruction.number
  match instruction.op {
    :nop => :next
    :halt => :halt
    :ret => :leave(a)
    :call1 | :call2 | :call3 => :call
    :throw => :raise(a)
    :caught => :value(@last_error)
    :check => if 0 <= a < b { :next } else { :raise(Fault.out_of_range.code) }
    :push => {
      @frame.stack.push(a)
      :next
    }
    :pop => value_or(@frame.stack.pop(), :empty_stack)
    :input => {
      value = @input.first() else return :raise(Fault.no_more_input.code)
      @input = @input[1..]
      :value(value)
    }
    :output => {
      @output.push(a)
      :next
    }
    :load => :load(Address.of(a) else return :raise(Fault.out_of_range.code))
    :store => :store(Address.of(a) else return :raise(Fault.out_of_range.code), b)
    :li => :value(number)
    :clear => :value(0)
    :mov => :value(a)
    :add => :value(a +% b)
    :addi => :value(a +% number)
    :addc => value_or(a.checked_add(b), :overflow)
    :sub => :value(a -% b)
    :neg => :value(i32(0) -% a)
    :abs => :value(i32.wrap(a.abs()))
    :mul => :value(a *% b)
    :muli => :value(a *% number)
    :madd => :value(a *% b +% c)
    :div => if b == 0 { :raise(Fault.zero_divisor.code) } else { :value(i32.wrap(Int(a) / b)) }
    :rem => if b == 0 { :raise(Fault.zero_divisor.code) } else { :value(i32(Int(a) % b)) }
    :percent => :value((a *% b +% 50) / 100)
    :band => :value(a & b)
    :bor => :value(a | b)
    :bxor => :value(a ^ b)
    :bnot => :value(~a)
    :shl => :value(i32.wrap(u32.wrap(a) <<% (b & 31)))
    :shr => :value(i32.wrap(u32.wrap(a) >> (b & 31)))
    :lt => :value(if a < b { 1 } else { 0 })
    :eq => :value(if a == b { 1 } else { 0 })
    :min => :value(min(a, b))
    :max => :value(max(a, b))
    :clamp => :value(min(max(a, b), c))
    :select => :value(if a != 0 { b } else { c })
    :jmp => :jump_if(true)
    :jz => :jump_if(a == 0)
    :jnz => :jump_if(a != 0)
    :jlt => :jump_if(a < b)
    :jge => :jump_if(a >= b)
    :jeq => :jump_if(a == b)
    :jeqi => :jump_if(a == number)
  }
}

fn value_or(value: i32?, fault: Fault) -> Effect {
  if value is some(found) { :value(found) } else { :raise(fault.code) }
}

pub fn Frame.finish(edit self, instruction: Instruction, value: i32) {
  @registers[instruction.registers[0]] = value
  @at += 1
}

// The arguments arrive in r0, r1 and r2, and the other registers start at 0.
pub fn Frame.callee(self, call: Instruction) -> Frame {
  var callee = Frame { routine: call.number }
  for i in 0..Int(call.op.inputs) { callee.registers[i] = @registers[call.registers[i + 1]] }
  callee
}

fn Machine.leave(edit self, program: Program, value: i32) -> Ending? {
  @frame = @callers.pop() else return :finished
  @frame.finish(program.routines[@frame.routine].code[@frame.at], value)
  none
}

// An error that a routine doesn't handle is raised again at the call of that routine. If none
// handles it, every frame stays as it was, for the trace.
fn Machine.raise(edit self, program: Program, code: i32) -> Ending? {
  @last_error = code
  if @frame.handler_target(program) is some(target) {
    @frame.at = target
    return none
  }

  for depth in reverse 0..@callers.size {
    target = @callers[depth].handler_target(program) else continue
    @callers.truncate(depth + 1)
    @frame = @callers.remove(depth)
    @frame.at = target
    return none
  }

  :uncaught(code)
}

fn Frame.handler_target(self, program: Program) -> u32? {
  handlers = program.routines[@routine].handlers
  handlers.first_where(handler => handler.start <= @at < handler.end)?.target
}
