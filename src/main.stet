// The command line. This is the only module that reads or writes anything.
import cli
import io
import system
import ./assembly
import ./bytecode { Program }
import ./image
import ./machine
import ./syntax

// Rewrites bytecode for older terminals.
type Command =
  | show(program: cli.File)                               // print a program as assembly
  | run(program: cli.File, input: List<i32>, RunOptions)  // run a program, and print its output

data RunOptions {
  steps: Size = 10_000_000,  // give up after this many instructions
}

Command is cli.Cli
RunOptions is cli.Cli

// Something wrong with a file's contents. The message names the file.
type BadInput { message: Text }

// The file may be bytecode or assembly.
fn read_program(path: Path) -> Program {
  bytes = io.read(path)
  if image.is_image(bytes) {
    return image.decode(bytes) catch e {
      fail BadInput { message: "{path}: damaged at byte {e.offset}: {e.problem.message}" }
    }
  }

  source = bytes.utf8() else fail BadInput { message: "{path}: it's neither bytecode nor text" }
  assembly.parse(source) catch e { fail located(path, e) }
}

fn located(path: Path, error: syntax.SyntaxError) -> BadInput {
  BadInput { message: "{path}:{error.line}: {error.message}" }
}

fn report(exit_code: u8, message: Str) -> u8 {
  io.report(exit_code, "backport: {system.unquoted_line(message)}")
}

fn show(path: Path) -> u8 {
  text = assembly.print(read_program(path))
  io.with_stdout(add => add(text))
  0
}

fn run(path: Path, input: [i32], max_steps: Size) -> u8 {
  outcome = machine.run(read_program(path), input, max_steps)
  io.with_stdout(add => {
    for value in outcome.output { add("{value}\n") }
  })

  match outcome.ending {
    :finished => 0
    :uncaught(code) => report(1, "the program didn't handle error {code}")
    :out_of_steps => report(1, "the program was still running after {max_steps} steps")
  }
}

fn perform(command: Command) -> u8 {
  match command {
    :show(program) => show(program.path())
    :run(program, input, options) => run(program.path(), input, options.steps)
  }
}

fn main() -> u8 {
  command = cli.read<Command>("backport") catch e { return cli.report(e) }
  perform(command) catch e {
    match e {
      BadInput(bad) => report(2, bad.message)
      io.Error(reason) => report(2, reason.unquoted())
    }
  }
}
