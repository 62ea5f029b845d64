// What `where` makes of its arguments, and the lines that it answers with.
import ./source { Source }
import ./trace { Origin, Trace }

pub type BadPlace = malformed(place: Text) | no_instruction(place: Text)

pub fn BadPlace.message(self, build_path: Str) -> Text {
  match self {
    :malformed(place) => "'{place}' isn't a place: expected ROUTINE:OFFSET"
    :no_instruction(place) => "{build_path}: no instruction starts at {place}"
  }
}

// Returns none unless the file's name is GENERATION.tbc.
pub fn generation_of(build_path: Str) -> Text? {
  (before, after) = build_path.cut_last('/')
  name = after else before
  try name.strip_suffix(".tbc")
}

// Fails at the first bad place.
pub fn origins(traced: Trace, places: [Text]) -> List<Origin> fails BadPlace {
  places.map(place => {
    (routine, offset) = parse_place(place) else fail BadPlace.malformed(place)
    traced.origin(routine, offset) else fail BadPlace.no_instruction(place)
  })
}

// Reads ROUTINE:OFFSET.
fn parse_place(text: Str) -> (Int, Int)? {
  (routine, offset) = text.cut(':')
  (try Size.of(try routine.parse_digits(10)), try Size.of(try (try offset).parse_digits(10)))
}

// Each origin's line has every twin that it could be in, taking the next origin as its caller.
pub fn each_line<E>(traced: Trace, given: Source, found: [Origin], visit: fn(Str) fails E) {
  for i, origin in found {
    possible = traced.in_twins(origin, found.get(i + 1))
    visit(possible.map(it => it.text(given)).join(", or "))
  }
}
