// The command line. This is the only module that reads or prints anything.
import cli
import io
import system
import ./program
import ./sheet { Refusal, Sheet }
import ./translate

// Recovers loops and running values from a sheet of copied formulas.
data Options { command: Command }

type Command =
  | translate(sheet: cli.FileOrDash)  // print a sheet as a program
  | run(program: cli.FileOrDash)      // run a program, and print its values as CSV
  | values(sheet: cli.FileOrDash)     // calculate a sheet cell by cell, and print its values as CSV

Options is cli.Cli { command as "COMMAND" }

const refused = 1
const unreadable = 2
const output_lost = 3

fn read_text(file: cli.FileOrDash) -> Text {
  text = io.reader_or_stdin(file.path()).read_all().into_text()
    else fail Refusal { message: "the input isn't UTF-8" }
  text.trim_prefix("\u{feff}")
}

fn output_of(command: Command) -> Text {
  match command {
    :translate(file) => translate.translate(Sheet.parse(read_text(file)))
    :run(file) => sheet.to_csv(program.run(program.parse(read_text(file))))
    :values(file) => sheet.to_csv(Sheet.parse(read_text(file)).values)
  }
}

fn report(exit_code: u8, message: Str) -> u8 {
  io.report(exit_code, "unsheet: {system.unquoted_line(message)}")
}

fn main() -> u8 {
  // Nothing is printed until all of the output is ready.
  claim before io.with_stdout(_) { output_of returned _ }

  options = cli.read<Options>("unsheet") catch e { return cli.report(e) }
  output = output_of(options.command) catch e {
    return match e {
      Refusal(refusal) => report(refused, refusal.message)
      io.Error(reason) => report(unreadable, "{reason}")
    }
  }

  io.with_stdout(add => add(output)) catch e {
    return report(output_lost, "the output is incomplete: {e}")
  }

  0
}
