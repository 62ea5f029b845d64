// Drops the routines of a program that are copies of earlier ones.
import ./bytecode { Handler, Instruction, Position, Program, Routine }

// A program that has only the first of each set of twins, and how it matches the given one.
pub type Merged {
  pub readonly given: read Program,
  pub readonly kept: List<Size>,   // The given position of each routine that's kept.
  pub readonly homes: List<Size>,  // The new position of each given routine, or of its kept twin.
  shorter: Program?,               // A program with no twins isn't copied.
}
  claim are_firsts(@given.routines, @kept, @homes)
  claim @program().routines.size == @kept.size
  claim every k, routine in @program().routines {
    is_redirected(routine, @given.routines[@kept[k]], @homes)
  }

spec fn are_twins(a: Routine, b: Routine) -> Bool { a.code == b.code and a.handlers == b.handlers }

// Whether just the first of each set of twins is kept, in order, and is the home of them all.
spec fn are_firsts(routines: [Routine], kept: [Size], homes: [Size]) -> Bool {
  homes.size == routines.size
    and (every i, home in homes {
      home < kept.size and kept[home] <= i and are_twins(routines[kept[home]], routines[i])
    })
    and (every k, i in kept {
      i < homes.size
        and homes[i] == k
        and every j in 0..i { not are_twins(routines[j], routines[i]) }
    })
    and every k in 1..kept.size { kept[k - 1] < kept[k] }
}

// Whether all that has changed is that each call goes to its routine's home.
spec fn is_redirected(routine: Routine, original: Routine, homes: [Size]) -> Bool {
  routine.handlers == original.handlers
    and routine.code.size == original.code.size
    and every at, now in routine.code { is_moved(now, original.code[at], homes) }
}

spec fn is_moved(now: Instruction, was: Instruction, homes: [Size]) -> Bool {
  now.op == was.op
    and now.registers == was.registers
    and now.target == was.target
    and if was.op.number is :routine and homes.get(was.number) is some(home) {
      now.number == home
    } else {
      now.number == was.number
    }
}

// All that counts of a routine. Labels are already positions, and so are called routines.
type Body { code: [Instruction], handlers: [Handler] }

fn body_of(routine: Routine) -> Body { Body { code: routine.code, handlers: routine.handlers } }

pub fn merge(given: Program) -> Merged {
  claim result.given == given

  // No code is lost, not even a dropped routine's, and a run starts in the same code.
  claim every i, home in result.homes {
    is_redirected(result.program().routines[home], given.routines[i], result.homes)
  }

  claim if not given.routines.is_empty() { result.homes[0] == 0 }

  // A program with no twins stays just as it is.
  claim if every i, a in given.routines {
    every b in given.routines[..i] { not are_twins(a, b) }
  } {
    result.program() == given and result.dropped() == 0
  }

  var homes_by_body = Map<Body, Size>(), kept = List<Size>(), homes = List<Size>()
  for i, routine in given.routines {
    invariant are_firsts(given.routines[..i], kept, homes)
    invariant if kept.size == i {
      every j, home in homes { home == j }
    }

    invariant every k, first in kept { homes_by_body.get(body_of(given.routines[first])) == k }
    invariant every body, home in homes_by_body {
      home < kept.size and body == body_of(given.routines[kept[home]])
    }

    home = homes_by_body.get_or_insert(body_of(routine), kept.size)
    if home == kept.size { kept.push(i) }
    homes.push(home)
  }

  if kept.size == homes.size { return Merged { given, kept, homes, shorter: none } }
  routines = kept.map(i => redirected(given.routines[i], homes))
  Merged { given, kept, homes, shorter: Program { routines } }
}

fn redirected(take routine: Routine, homes: [Size]) -> Routine {
  claim is_redirected(result, old routine, homes)

  var changed = routine
  for edit instruction in changed.code {
    if instruction.op.number is :routine { instruction.number = i32(homes[instruction.number]) }
  }

  changed
}

pub fn Merged.program(self) -> read Program {
  if @shorter is some(program) { program } else { @given }
}

pub fn Merged.dropped(self) -> Size { @homes.size - @kept.size }

// Where the given program has this instruction of the merged one.
pub fn Merged.original(self, position: Position) -> Position {
  Position { routine: @kept[position.routine], at: position.at }
}

// Who has which twins. Only a trace needs this.
pub type Twins {
  pub readonly merged: read Merged,
  dropped: Map<Size, List<Size>>,  // By the new position of the routine that was kept for them.
}
  claim lists_dropped(@dropped, @merged.kept, @merged.homes)

spec fn lists_dropped(dropped: Map<Size, List<Size>>, kept: [Size], homes: [Size]) -> Bool {
  (every i, home in homes {
    kept.get(home) == i or (dropped.get(home) is some(twins) and twins.has(i))
  })
    and every home, twins in dropped {
      every i in twins { homes.get(i) == home }
    }
}

pub fn Twins.new(merged: Merged) -> Twins {
  claim identical(result.merged, merged)

  var dropped = Map<Size, List<Size>>()
  for i, home in merged.homes {
    invariant lists_dropped(dropped, merged.kept, merged.homes[..i])

    if merged.kept[home] != i { dropped.get_or_insert(home, []).push(i) }
  }

  Twins { merged, dropped }
}

// The given positions of all the routines that share this one of the build, in order.
pub fn Twins.sharing(self, home: Size) -> List<Size> {
  claim every i: Size { result.has(i) == (@merged.homes.get(i) == home) }

  var all: List<Size> = [@merged.kept[home]]
  if @dropped.get(home) is some(twins) { all.extend(twins) }
  all
}

// Which routines could have been running this one's code, if `caller` led to it. All of these are
// in the given program.
pub fn Twins.could_be(self, routine: Size, caller: Position?) -> List<Size> {
  // A twin is only left out if the caller names another, or a run starts in this code.
  claim {
    routines = @merged.given.routines
    if caller is some(at)
        and routines[at.routine].code[at.at].op.number is :routine
        and are_twins(routines[routines[at.routine].code[at.at].number], routines[routine]) {
      result.size == 1 and result[0] == routines[at.routine].code[at.at].number
    } else if are_twins(routines[0], routines[routine]) {
      result == [0]
    } else {
      every i: Size {
        result.has(i) == (i < routines.size and are_twins(routines[i], routines[routine]))
      }
    }
  }

  home = @merged.homes[routine]
  if caller is some(at) {
    Instruction { op, number, .. } = @merged.given.routines[at.routine].code[at.at]
    if op.number is :routine and @merged.homes[number] == home { return [number] }
  }

  if home == 0 { [0] } else { @sharing(home) }
}
