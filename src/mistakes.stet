// Finds a table's wrong recipes, and says what's wrong with each.
import parallel
import ./catalog { Catalog, Heading }
import ./recipe { Recipe }
import ./trial { Behavior, Difference, involves, passes_every_trial }

pub data Mistake { line: Int, message: Text }

pub spec fn is_cleared(known: Catalog) -> Bool {
  every i, recipe in known.recipes {
    i < known.headings.size and (known.headings[i].is_trusted or passes_every_trial(recipe))
  }
}

// Returns one for each wrong recipe that isn't trusted, in the table's order.
pub fn find(known: Catalog) -> List<Mistake> {
  claim result.is_empty() == is_cleared(known)

  // No recipe is called wrong unless it failed a trial.
  claim every mistake in result {
    any i, recipe in known.recipes {
      i < known.headings.size
        and known.headings[i].line == mistake.line
        and not known.headings[i].is_trusted
        and not passes_every_trial(recipe)
    }
  }

  found =
    parallel.filled_by(known.recipes.size, i => mistake_in(known.recipes[i], known.headings[i]))
  found.filter_map(mistake => mistake)
}

fn mistake_in(recipe: Recipe, heading: Heading) -> Mistake? {
  if heading.is_trusted { return none }
  difference = try trial.first_difference(recipe)
  Mistake { line: heading.line, message: message_for(recipe, heading.operands, difference) }
}

fn message_for(recipe: Recipe, names: [Text], difference: Difference) -> Text {
  given = conditions(recipe, names, difference)
  opening = if given.is_empty() { "" } else { "with {listed(given)}, " }
  "this recipe for {recipe.op} is wrong: {opening}it {deeds(difference.of_recipe.behavior, names)}"
    + ", but {recipe.op} {deeds(difference.of_instruction.behavior, names)}"
}

// The trial's values, and those of its world's answers that could matter.
fn conditions(recipe: Recipe, names: [Text], difference: Difference) -> List<Text> {
  op = recipe.op
  tried = difference.trial
  var given = List.filled_by(trial.value_count(op), i => {
    "{names[Int(op.has_result) + i]} = {tried.values[i]}"
  })

  loaded = difference.of_recipe.first_loaded else difference.of_instruction.first_loaded
  if loaded is some((address, word)) { given.push("{word} at address {address}") }
  if involves(recipe, [:caught]) { given.push("error {tried.world.last_error()} as the latest") }
  if involves(recipe, [:input]) {
    given.push(if tried.is_failing { "no more input" } else { "the input {tried.input()}" })
  }

  if op.number is :routine {
    verb = if tried.is_failing { "fails with error" } else { "returns" }
    given.push("a routine that {verb} {tried.world.reply()}")
  }

  given
}

// `names` has the result's first, and a routine's last.
fn deeds(behavior: Behavior, names: [Text]) -> Text {
  Behavior { calls, numbers_read, output, changed, ending } = behavior
  var done = first_few(calls.map(arguments => "calls {names[names.size - 1]} with {arguments}"))
  if numbers_read > 0 {
    done.push("reads {numbers_read.with_noun("number", "numbers")}")
  }

  done.append(first_few(output.map(value => "prints {value}")))
  done.append(first_few(changed.map((address, word) => "leaves {word} at address {address}")))
  done.push(match ending {
    :goes_on(some(result)) => "sets {names[0]} to {result}"
    :goes_on(none) => "goes on"
    :jumps => "jumps"
    :halts => "halts"
    :raises(error) => "fails with error {error}"
    :still_running => "hasn't ended after {trial.max_steps.with_commas()} steps"
  })

  listed(done)
}

// A loop can do a thing thousands of times, and the message has one line.
fn first_few(take items: List<Text>) -> List<Text> {
  shown = 3
  if items.size <= shown { return items }
  items[..shown - 1] + ["{items[shown - 1]} (and {(items.size - shown).with_commas()} more)"]
}

fn listed(items: [Text]) -> Text {
  last = items.size - 1
  if last == 0 { items[0] } else { "{items[..last].join(", ")} and {items[last]}" }
}
