// A program, and where each of its instructions is in the file that it came from.
import ./bytecode { Position, Program }

pub data Source { program: Program, numbering: Numbering }

// The line or the offset of each instruction of each routine.
pub type Numbering = lines(file: Text, List<List<Int>>) | offsets(List<List<u32>>)

// FILE:LINE in assembly, and ROUTINE:OFFSET in bytecode.
pub fn Source.place(self, position: Position) -> Text {
  Position { routine, at } = position
  match @numbering {
    :lines(file, lines) => "{file}:{lines[routine][at]}"
    :offsets(offsets) => "{routine}:{offsets[routine][at]}"
  }
}

pub fn Source.place_in_routine(self, position: Position) -> Text {
  "{@place(position)} in {@program.routines[position.routine].name}"
}
