// The command line. It reads the files and prints the answers, and save.stet writes the builds.
import cli
import io
import parallel
import system
import ./assembly
import ./build { Build, Refusal }
import ./catalog { Catalog, Generation }
import ./explain
import ./image
import ./locate
import ./machine
import ./mistakes
import ./save { SaveError, save_all }
import ./source { Source }
import ./syntax
import ./trace { Trace }
import ./twins { Merged }

// A build is the only thing that's ever written.
claim never uses files except [files.read, save_all]
claim never uses save_all except [build_all]

// No build gets around the trying of its recipes.
claim never uses build.make except [attempt]

// Rewrites bytecode for older terminals.
type Command =
  | build(program: cli.File, recipes: cli.File, BuildOptions)  // write a build for each generation
  | show(program: cli.File)  // print a program as assembly
  | run(program: cli.File, input: List<i32>, RunOptions)  // run a program, and print its output
  // say where each ROUTINE:OFFSET of a build came from
  | where(program: cli.File, recipes: cli.File, build: cli.File, place: PlaceArguments)
  // say what takes a build's bytes
  | explain(program: cli.File, recipes: cli.File, generation: Text)

type PlaceArguments = List<Text> where it.size > 0

data BuildOptions {
  out: cli.File,          // the folder that gets GENERATION.tbc for each generation
  only: List<Text> = [],  // build just this generation
}

data RunOptions {
  steps: Size = 10_000_000,  // give up after this many instructions
}

Command is cli.Cli
BuildOptions is cli.Cli { out as "-o --out FOLDER", only as "--only GENERATION" }
RunOptions is cli.Cli

// Something that's wrong with what the user gave.
type BadInput { message: Text }

// The command has to stop, and has already said why.
type Reported { exit_code: u8 }

// The file may be bytecode or assembly.
fn read_source(file: cli.File) -> Source {
  path = file.path()
  bytes = io.read(path)
  if image.is_image(bytes) {
    loaded = image.load(bytes) catch e {
      fail BadInput { message: "{path}: damaged at byte {e.offset}: {e.problem.message}" }
    }

    return Source { program: take loaded.program, numbering: :offsets(take loaded.offsets) }
  }

  text = bytes.utf8() else fail BadInput { message: "{path}: it's neither bytecode nor text" }
  (program, lines) = assembly.parse_with_lines(text) catch e { fail bad_syntax(path, e) }

  // A place has the name as it was given, where a Path would drop a "./" in the middle.
  Source { program, numbering: :lines("{system.unquoted_line(file.text())}", lines) }
}

// This tries the recipes too.
fn read_catalog(path: Path) -> Catalog {
  claim if succeeds { mistakes.is_cleared(result) }

  text = io.read_text(path)
  known = catalog.parse(text) catch e { fail bad_syntax(path, e) }
  wrong = mistakes.find(known)
  for mistake in wrong { _ = report(2, "{path}:{mistake.line}: {mistake.message}") }
  if not wrong.is_empty() { fail Reported { exit_code: 2 } }
  known
}

// A program, and a table whose recipes have been tried.
type Inputs { given: Source, known: Catalog }
  claim mistakes.is_cleared(@known)

fn read_inputs(program: cli.File, table_path: Path) -> Inputs {
  given = read_source(program)
  Inputs { given, known: read_catalog(table_path) }
}

fn bad_syntax(path: Path, error: syntax.SyntaxError) -> BadInput {
  BadInput { message: "{path}:{error.line}: {error.message}" }
}

fn report(exit_code: u8, message: Str) -> u8 {
  io.report(exit_code, "backport: {system.unquoted_line(message)}")
}

type Attempt = built(Build) | refused(Refusal)

fn attempt(merged: Merged, generation: Generation, known: Catalog) -> Attempt {
  // A recipe that differs from its instruction in a trial gets into no build, unless it's trusted.
  proved require mistakes.is_cleared(known)
  claim before build.make(_, _, recipes) { identical(recipes, known.recipes[..]) }

  claim if result is :built(made) {
    made.supported == generation.supported and made.is_made_from(merged.program(), known.recipes)
  }

  program = merged.program()
  :built(build.make(program, generation.supported, known.recipes) catch e { return :refused(e) })
}

fn report_refusal(generation: Str, refusal: Refusal, given: Source, merged: Merged) {
  for line in refusal.lines(given, merged) { _ = report(1, "{generation}: {line}") }
}

// Returns the generations with these names, or all of them if there are no names.
fn chosen_generations(known: Catalog, names: [Text]) -> List<Generation> {
  if names.first_where(name => known.generation(name) is none) is some(name) {
    fail BadInput { message: "the table has no generation '{name}'" }
  }

  known.generations.filter(generation => names.is_empty() or names.has(generation.name))
}

fn build_all(program: cli.File, table_path: Path, options: BuildOptions) -> u8 {
  claim save_all.calls.size <= 1
  claim before save_all(folder, _, _, _) { identical(folder, options.out.path()) }

  Inputs { given, known } = read_inputs(program, table_path)
  generations = chosen_generations(known, options.only)
  merged = twins.merge(given.program)
  attempts = parallel.map(generations, generation => attempt(merged, generation, known))

  var builds = List<Build>()
  for i, outcome in take attempts {
    invariant if builds.size == i {
      every k, made in builds { made.supported == generations[k].supported }
    }

    match outcome {
      :built(made) => builds.push(made)
      :refused(refusal) => report_refusal(generations[i].name, refusal, given, merged)
    }
  }

  // One refusal stops them all, so that the folder never has new builds beside a stale one.
  if builds.size < generations.size { return 1 }

  save_all(options.out.path(), generations, builds, [program.path(), table_path])
  io.with_stdout(add => {
    for i, made in builds { add("{generations[i].name}: {made.summary(merged)}\n") }
  })

  0
}

fn show(program: cli.File) -> u8 {
  text = assembly.print(read_source(program).program)
  io.with_stdout(add => add(text))
  0
}

fn run(program: cli.File, input: [i32], max_steps: Size) -> u8 {
  given = read_source(program)
  (outcome, positions) = machine.run_with_trace(given.program, input, max_steps)
  io.with_stdout(add => {
    for value in outcome.output { add("{value}\n") }
  })

  match outcome.ending {
    :finished => 0
    :uncaught(code) => {
      _ = report(1, "the program didn't handle error {code}")

      // Millions of calls may be in progress, and standard error has no buffer.
      for some_positions in positions.chunks(1000) {
        io.print_error(some_positions.map(it => "  at {given.place_in_routine(it)}").join("\n"))
      }

      1
    }
    :out_of_steps => report(1, "the program was still running after {max_steps} steps")
  }
}

// One generation's build, made again so that `where` or `explain` can trace it.
type Rebuilt { inputs: read Inputs, merged: Merged, made: Build }
  claim @merged.given == @inputs.given.program
  claim @made.is_made_from(@merged.program(), @inputs.known.recipes)

// Makes what `build --only` would save.
fn rebuild(inputs: Inputs, name: Text) -> Rebuilt {
  claim if succeeds {
    identical(result.inputs, inputs) and any generation in inputs.known.generations {
      generation.name == name and generation.supported == result.made.supported
    }
  }

  merged = twins.merge(inputs.given.program)
  generation = chosen_generations(inputs.known, [name])[0]
  match attempt(merged, generation, inputs.known) {
    :built(made) => Rebuilt { inputs, merged, made }
    :refused(refusal) => {
      report_refusal(name, refusal, inputs.given, merged)
      fail Reported { exit_code: 1 }
    }
  }
}

fn Rebuilt.trace(self) -> Trace {
  claim identical(result.made, @made)

  Trace(@made, @merged, @inputs.known.recipes)
}

fn locate_places(program: cli.File, table_path: Path, build_path: Path, places: [Text]) -> u8 {
  // Nothing is printed unless the file has just the bytes that are built now.
  claim before io.with_stdout(_) {
    any rebuild(_, _) returned rebuilt {
      any io.read(path, _) returned found {
        identical(path, build_path) and found == rebuilt.made.bytes
      }
    }
  }

  inputs = read_inputs(program, table_path)
  name = locate.generation_of("{build_path}")
    else fail BadInput { message: "{build_path}: a build's name is GENERATION.tbc" }

  rebuilt = rebuild(inputs, name)
  if not holds(build_path, rebuilt.made.bytes) {
    fail BadInput {
      message: "{build_path}: this isn't the build of {program.path()} with {table_path}",
    }
  }

  traced = rebuilt.trace()
  origins = locate.origins(traced, places) catch e {
    fail BadInput { message: e.message("{build_path}") }
  }

  io.with_stdout(add => locate.each_line(traced, inputs.given, origins, line => add("{line}\n")))
  0
}

fn holds(path: Path, bytes: [u8]) -> Bool {
  found = io.read(path, max_bytes: bytes.size) catch io.Error { reason: :too_large, .. } {
    return false
  }

  found == bytes
}

fn explain_build(program: cli.File, table_path: Path, generation: Text) -> u8 {
  claim before explain.each_line(explained, _, _, _) {
    any rebuild(_, name) returned rebuilt {
      name == generation and identical(explained.made, rebuilt.made)
    }
  }

  inputs = read_inputs(program, table_path)
  rebuilt = rebuild(inputs, generation)
  traced = rebuilt.trace()
  io.with_stdout(add => {
    add("{generation}: {rebuilt.made.summary(rebuilt.merged)}\n")
    explain.each_line(traced, inputs.given, inputs.known, line => add("{line}\n"))
  })

  0
}

fn perform(command: Command) -> u8 {
  match command {
    :build(program, recipes, options) => build_all(program, recipes.path(), options)
    :show(program) => show(program)
    :run(program, input, options) => run(program, input, options.steps)
    :where(program, recipes, built, places) =>
      locate_places(program, recipes.path(), built.path(), places)
    :explain(program, recipes, generation) => explain_build(program, recipes.path(), generation)
  }
}

fn main() -> u8 {
  command = cli.read<Command>("backport") catch e { return cli.report(e) }
  perform(command) catch e {
    match e {
      BadInput(bad) => report(2, bad.message)
      SaveError(problem) => report(2, problem.message())
      Reported(stop) => stop.exit_code
      io.Error(reason) => report(2, reason.unquoted())
    }
  }
}
