// Drops the routines of a program that are copies of earlier ones.
import ./bytecode { Handler, Instruction, Position, Program, Routine }

// A program that has only the first of each set of twins, and how it matches the given one.
pub type Merged {
  pub readonly given: read Program,
  pub readonly kept: List<Size>,   // The given position of each routine that's kept.
  pub readonly homes: List<Size>,  // The new position of each given routine, or of its kept twin.
  shorter: Program?,               // A program with no twins isn't copied.
}

// All that counts of a routine. Labels are already positions, and so are called routines.
type Body { code: [Instruction], handlers: [Handler] }

pub fn merge(given: Program) -> Merged {
  var homes_by_body = Map<Body, Size>(), kept = List<Size>(), homes = List<Size>()
  for i, routine in given.routines {
    home = homes_by_body.get_or_insert(
      Body { code: routine.code, handlers: routine.handlers },
      kept.size,
    )
    if home == kept.size { kept.push(i) }
    homes.push(home)
  }

  if kept.size == homes.size { return Merged { given, kept, homes, shorter: none } }
  routines = kept.map(i => redirected(given.routines[i], homes))
  Merged { given, kept, homes, shorter: Program { routines } }
}

fn redirected(take routine: Routine, homes: [Size]) -> Routine {
  var changed = routine
  for edit instruction in changed.code {
    if instruction.op.number is :routine { instruction.number = i32(homes[instruction.number]) }
  }

  changed
}

pub fn Merged.program(self) -> read Program {
  if @shorter is some(program) { program } else { @given }
}

pub fn Merged.dropped(self) -> Size { @homes.size - @kept.size }

// Where the given program has this instruction of the merged one.
pub fn Merged.original(self, position: Position) -> Position {
  Position { routine: @kept[position.routine], at: position.at }
}

// Returns the same instruction in whichever twin of its routine is called at `caller`, or else the
// position as it is. All three are in the given program.
pub fn Merged.called_from(self, position: Position, caller: Position) -> Position {
  Instruction { op, number, .. } = @given.routines[caller.routine].code[caller.at]
  is_twin = op.number is :routine and @homes[number] == @homes[position.routine]
  if is_twin { Position { routine: number, at: position.at } } else { position }
}
