// The command: it reads the files, and prints the report or says why there's none.
import cli
import io
import system
import ./contacts { Contacts }
import ./drawing { Drawing }
import ./finds { Find, read_finds }
import ./joining
import ./report
import ./sequence { Sequence }
import ./sheet { Sheet }

// Reads a drawing of a trench wall, and prints the order of its layers and pits, latest first,
// with the earliest date that the finds allow for each.
data Options {
  wall: cli.FileOrDash,  // the drawing, or - for standard input
  finds: cli.File?,      // a CSV file with the columns deposit, object and earliest
  contexts: cli.File?,   // a CSV file with the columns context, type, drawn and after
  no_cuts: Bool,         // leave the pits and cuts out of the table
}

Options is cli.Cli {
  wall as "WALL", finds as "FINDS", contexts as "--contexts SHEET"
}

// Why a run stopped, in words for the user.
data Failure { exit_code: u8, message: Text }

const bad_input_code: u8 = 1
const read_failed_code: u8 = 2
const write_failed_code: u8 = 3

fn bad_input(file_name: Str, message: Str) -> Failure {
  Failure { exit_code: bad_input_code, message: "{file_name}: {message}" }
}

fn read_text(path: Path?, file_name: Str) -> Text {
  bytes = io.reader_or_stdin(path).read_all() catch e {
    fail Failure { exit_code: read_failed_code, message: "{e.unquoted()}" }
  }

  bytes.into_text() else fail bad_input(file_name, "the file isn't UTF-8 text")
}

fn read_wall_file(file: cli.FileOrDash) -> (Contacts, Sequence) {
  name = if file.file() is none { "standard input" } else { file.text() }
  text = read_text(file.path(), name)
  wall = Drawing.read(text) catch e { fail bad_input(name, e.message()) }
  found = Contacts.of(wall) catch e { fail bad_input(name, e.message()) }
  sequence = Sequence.of(found) catch e { fail bad_input(name, e.message()) }
  (found, sequence)
}

fn read_sheet_file(file: cli.File, drawn: Contacts) -> (Sheet?, Sequence) {
  name = file.text()
  text = read_text(file.path(), name)
  sheet = Sheet.read(text, drawn.units) catch e { fail bad_input(name, e.message()) }
  sequence = joining.sequence_of(drawn, sheet) catch e {
    fail bad_input(name, joining.explain(e, sheet))
  }

  (sheet, sequence)
}

fn read_finds_file(file: cli.File, sequence: Sequence, sheet: Sheet?) -> List<Find> {
  text = read_text(file.path(), file.text())
  read_finds(text, sequence.units, sheet) catch e { fail bad_input(file.text(), e.message()) }
}

fn run(options: Options) {
  // The wall is put in sequence alone first, so that a loop of its own isn't blamed on the sheet.
  (drawn, wall_sequence) = read_wall_file(options.wall)
  (sheet, sequence) = if options.contexts is some(file) {
    read_sheet_file(file, drawn)
  } else {
    (none, wall_sequence)
  }

  listed_finds = if options.finds is some(file) {
    read_finds_file(file, sequence, sheet)
  } else {
    List<Find>()
  }

  output = report.sequence_table(sequence, listed_finds, options.no_cuts)
  io.with_stdout(print => print(output)) catch e {
    fail Failure { exit_code: write_failed_code, message: "the output is incomplete: {e.text()}" }
  }
}

fn main() -> u8 {
  options = cli.read<Options>("trench", reject_repeats: true) catch e { return cli.report(e) }
  run(options) catch failure {
    return io.report(failure.exit_code, "trench: {system.unquoted_line(failure.message)}")
  }

  0
}
