// A program, and where each of its instructions is in the file that it came from.
import ./bytecode { Position, Program }

pub data Source { program: Program, places: Places }

// Each has a list for each routine, with an item for each instruction.
pub type Places = lines(file: Text, List<List<Int>>) | offsets(List<List<u32>>)

// FILE:LINE in assembly, and ROUTINE:OFFSET in bytecode.
pub fn Source.place(self, position: Position) -> Text {
  Position { routine, at } = position
  match @places {
    :lines(file, lines) => "{file}:{lines[routine][at]}"
    :offsets(offsets) => "{routine}:{offsets[routine][at]}"
  }
}

pub fn Source.place_in_routine(self, position: Position) -> Text {
  "{@place(position)} in {@program.routines[position.routine].name}"
}
