// The command line. This is the only module that reads or prints anything.
import cli
import io
import system
import ./number { Places }
import ./program
import ./reader
import ./sheet { Refusal, Sheet }
import ./translate

// Recovers loops and running values from a sheet of copied formulas.
data Options { command: Command }

type Command =
  // print a sheet as a program
  | translate(sheet: cli.FileOrDash, Figures)
  // run a program, and print its values as CSV
  | run(program: cli.FileOrDash, Figures)
  // calculate a sheet cell by cell, and print its values as CSV
  | values(sheet: cli.FileOrDash, Figures)

data Figures {
  places: Places = number.places,  // decimal places to print results to
}

Options is cli.Cli { command as "COMMAND" }
Figures is cli.Cli { places as "--places N" }

const refused = 1
const unreadable = 2
const output_lost = 3

fn read_text(file: cli.FileOrDash) -> Text {
  bytes = io.reader_or_stdin(file.path()).read_all()
  text = bytes.utf8()
    else fail Refusal { message: "line {first_bad_line(bytes)}: the input isn't UTF-8" }
  text.trim_prefix("\u{feff}")
}

fn first_bad_line(bytes: [u8]) -> Int {
  index = bytes.split('\n').list().find_where(line => line.utf8() is none)
    else panic("a line break can't be inside a character")
  index + 1
}

fn output_of(command: Command) -> Text {
  match command {
    :translate(file, figures) => translate.translate(Sheet.parse(read_text(file)), figures.places)
    :run(file, figures) => sheet.to_csv(program.run(reader.parse(read_text(file))), figures.places)
    :values(file, figures) => sheet.to_csv(Sheet.parse(read_text(file)).values, figures.places)
  }
}

fn report(exit_code: u8, message: Str) -> u8 {
  io.report(exit_code, "unsheet: {system.unquoted_line(message)}")
}

fn main() -> u8 {
  // Nothing is printed until all of the output is ready.
  claim before io.with_stdout(_) { output_of returned _ }

  // There's no other way to print, apart from the help, and success means that all was printed.
  claim never uses Stdout except [io.with_stdout, cli.read, cli.report]
  claim every output_of returned output {
    if result == 0 { io.printed() == output }
  }

  options = cli.read<Options>("unsheet", reject_repeats: true) catch e { return cli.report(e) }
  output = output_of(options.command) catch e {
    return match e {
      Refusal(refusal) => report(refused, refusal.message)
      io.Error(reason) => report(unreadable, "{reason}")
    }
  }

  io.with_stdout(add => add(output)) catch e {
    return report(output_lost, "the output is incomplete: {e}")
  }

  0
}
