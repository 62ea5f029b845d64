// The command line. This is the only module that reads or writes anything.
import cli
import io
import system
import ./assembly
import ./bytecode { Program }
import ./syntax

// Rewrites bytecode for older terminals.
type Command =
  | show(program: cli.File)  // print a program as assembly

Command is cli.Cli

// Something wrong with a file's contents. The message names the file.
type BadInput { message: Text }

fn read_program(path: Path) -> Program {
  assembly.parse(io.read_text(path)) catch syntax.SyntaxError(e) {
    fail BadInput { message: "{path}:{e.line}: {e.message}" }
  }
}

fn report(exit_code: u8, message: Str) -> u8 {
  io.report(exit_code, "backport: {system.unquoted_line(message)}")
}

fn perform(command: Command) -> u8 {
  match command {
    :show(program) => {
      text = assembly.print(read_program(program.path()))
      io.with_stdout(add => add(text))
      0
    }
  }
}

fn main() -> u8 {
  command = cli.read<Command>("backport") catch e { return cli.report(e) }
  perform(command) catch e {
    match e {
      BadInput(bad) => report(2, bad.message)
      io.Error(reason) => report(2, reason.unquoted())
    }
  }
}
