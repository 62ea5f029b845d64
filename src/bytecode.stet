// The instruction set, and programs as the rest of the tool sees them.

pub const register_count = 16

pub type Register = u8 where it < register_count

// What an instruction's number stands for, if it has one.
pub type Number = absent | constant | routine

// Where control may go after an instruction that doesn't fail.
pub table Flow | continues: Bool | jumps: Bool {
  next         | true            | false
  branch       | true            | true
  jump         | false           | true
  stop         | false           | false
}

// An instruction's operands come in the order of these columns: the register for its result, the
// registers that it reads, its number and its jump's target. None both has a result and jumps.
// A row's position is its opcode, so add new rows at the end.
pub table Op | has_result: Bool | inputs: u8 | number: Number | flow: Flow | can_fail: Bool {
  nop        | false            | 0          | :absent        | :next      | false
  halt       | false            | 0          | :absent        | :stop      | false
  ret        | false            | 1          | :absent        | :stop      | false
  call1      | true             | 1          | :routine       | :next      | true
  call2      | true             | 2          | :routine       | :next      | true
  call3      | true             | 3          | :routine       | :next      | true
  throw      | false            | 1          | :absent        | :stop      | true
  caught     | true             | 0          | :absent        | :next      | false
  check      | false            | 2          | :absent        | :next      | true
  push       | false            | 1          | :absent        | :next      | false
  pop        | true             | 0          | :absent        | :next      | true
  input      | true             | 0          | :absent        | :next      | true
  output     | false            | 1          | :absent        | :next      | false
  load       | true             | 1          | :absent        | :next      | true
  store      | false            | 2          | :absent        | :next      | true
  li         | true             | 0          | :constant      | :next      | false
  clear      | true             | 0          | :absent        | :next      | false
  mov        | true             | 1          | :absent        | :next      | false
  add        | true             | 2          | :absent        | :next      | false
  addi       | true             | 1          | :constant      | :next      | false
  addc       | true             | 2          | :absent        | :next      | true
  sub        | true             | 2          | :absent        | :next      | false
  neg        | true             | 1          | :absent        | :next      | false
  abs        | true             | 1          | :absent        | :next      | false
  mul        | true             | 2          | :absent        | :next      | false
  muli       | true             | 1          | :constant      | :next      | false
  madd       | true             | 3          | :absent        | :next      | false
  div        | true             | 2          | :absent        | :next      | true
  rem        | true             | 2          | :absent        | :next      | true
  percent    | true             | 2          | :absent        | :next      | false
  band       | true             | 2          | :absent        | :next      | false
  bor        | true             | 2          | :absent        | :next      | false
  bxor       | true             | 2          | :absent        | :next      | false
  bnot       | true             | 1          | :absent        | :next      | false
  shl        | true             | 2          | :absent        | :next      | false
  shr        | true             | 2          | :absent        | :next      | false
  lt         | true             | 2          | :absent        | :next      | false
  eq         | true             | 2          | :absent        | :next      | false
  min        | true             | 2          | :absent        | :next      | false
  max        | true             | 2          | :absent        | :next      | false
  clamp      | true             | 3          | :absent        | :next      | false
  select     | true             | 3          | :absent        | :next      | false
  jmp        | false            | 0          | :absent        | :jump      | false
  jz         | false            | 1          | :absent        | :branch    | false
  jnz        | false            | 1          | :absent        | :branch    | false
  jlt        | false            | 2          | :absent        | :branch    | false
  jge        | false            | 2          | :absent        | :branch    | false
  jeq        | false            | 2          | :absent        | :branch    | false
  jeqi       | false            | 1          | :constant      | :branch    | false
}

// How many registers the instruction names, including its result's.
pub fn Op.registers(self) -> Int { Int(@has_result) + Int(@inputs) }

// A set of instructions, a bit for each.
pub data Ops { bits: u64 = 0 }

pub fn Ops.has(self, op: Op) -> Bool { (@bits >> Int(op)) & 1 == 1 }

pub fn Ops.add(edit self, op: Op) {
  claim every other: Op { @has(other) == (other == op or (old self).has(other)) }

  @bits |= u64(1) << Int(op)
}

pub fn Ops.toggled(self, op: Op) -> Ops {
  claim every other: Op { (result.has(other) != @has(other)) == (other == op) }

  Ops { bits: @bits ^ (u64(1) << Int(op)) }
}

claim every op: Op { not Ops {}.has(op) }

// Operands that `op` doesn't have are 0.
pub data Instruction {
  op: Op,
  registers: [Register; 4] = [0, 0, 0, 0],
  number: i32 = 0,
  target: u32 = 0,  // A position in the routine's code, which may be its end.
}

pub fn Instruction.is_idle_move(self) -> Bool { @op is :mov and @registers[0] == @registers[1] }

// `sub d, a, a` and `bxor d, a, a` give 0 whatever `a` holds, so a recipe may use them on a
// register that it hasn't set.
pub fn Instruction.cancels_its_inputs(self) -> Bool {
  @op is :sub | :bxor and @registers[1] == @registers[2]
}

// For each register, the one that takes its place.
pub type Renaming = [Register; register_count]

pub fn Instruction.renamed(self, renaming: Renaming) -> Instruction {
  var renamed = self
  for i in 0..@op.registers() { renamed.registers[i] = renaming[@registers[i]] }
  renamed
}

// An error in `code[start..end]` goes to `target`. All three are positions in a routine's code.
pub data Handler { start: u32, end: u32, target: u32 } where start < end

// If several handlers cover an instruction, the first of them takes its errors.
pub data Routine { name: Text, code: List<Instruction>, handlers: List<Handler> = [] }

// A run starts in the first routine.
pub data Program { routines: List<Routine> }

// The instruction `routines[routine].code[at]` of a program.
pub data Position { routine: Size, at: Size }

pub spec fn uses_only(code: [Instruction], supported: Ops) -> Bool {
  every instruction in code { supported.has(instruction.op) }
}
