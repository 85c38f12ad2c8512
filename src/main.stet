// The command line. Only this module reads files and prints.
import cli
import io
import system
import time
import ./book { Book }
import ./book_syntax { read_file, read_lone_calendar }
import ./day { Length }
import ./report { Report, list_days, list_deadlines }
import ./stream { Stream, Walk }

// Derives court deadlines from files of calendars, rules and cases, which are read in order.
data Options {
  horizon: Length = 3660,  // search at most N days for each suitable day
  command: Command,
}

type Command =
  | deadlines(files: Files)   // list every case's deadlines
  | days(files: Files, Days)  // list the next days of a calendar

type Files = List<cli.File> where it.size > 0, "name at least one file"

data Days {
  calendar: Text,      // a calendar's name or formula
  court: Text?,        // whose closures and suspensions to use
  from: time.Date,     // the first day to look at
  count: Length = 10,  // how many days to list
}

Options is cli.Cli { command as "COMMAND" }

Days is cli.Cli {
  calendar as "--calendar CALENDAR", court as "--court NAME", from as "--from DATE", count as "-n"
}

table Trouble | exit_code: u8 {
  no_date     | 1
  bad_input   | 2
  lost_output | 3
}

data Failure { trouble: Trouble, message: Text }

fn bad_input(message: Str) -> Failure { Failure { trouble: :bad_input, message } }

fn add_file(edit book: Book, file: cli.File) {
  source = io.read_text(file.path()) catch e { fail bad_input(e.unquoted()) }
  read_file(edit book, source) catch e {
    fail bad_input("{file.text()}:{e.line}:{e.column}: {e.message}")
  }
}

fn load(files: Files) -> Book {
  var book = Book()
  for file in files { add_file(edit book, file) }
  book
}

fn print(report: Report) {
  io.with_stdout(add => add(report.text)) catch e {
    fail Failure { trouble: :lost_output, message: "the output is incomplete: {e.unquoted()}" }
  }

  if report.error is some(message) { fail Failure { trouble: :no_date, message } }
}

fn run_days(book: Book, options: Days, horizon: Length) {
  var calendar = read_lone_calendar(book, options.calendar) catch e {
    fail bad_input("--calendar: {e.message}")
  }

  if options.court is some(name) {
    court = book.court_named(name) else fail bad_input("there's no court named `{name}`")
    calendar = calendar.fill(book.listed_in(court))
  } else if calendar.depends_on_court() {
    fail bad_input("that calendar depends on the court, so name one with --court")
  }

  walk = Walk { origin: options.from.day_number(), direction: :forward }
  print(list_days(Stream(calendar, walk, 0, horizon), options.count))
}

fn run(options: Options) {
  match options.command {
    :deadlines(files) => print(list_deadlines(load(files), options.horizon))
    :days(files, days) => run_days(load(files), days, options.horizon)
  }
}

fn main() -> u8 {
  options = cli.read<Options>("prazo") catch e { return cli.report(e) }
  run(options) catch failure {
    return io.report(failure.trouble.exit_code, "prazo: {system.unquoted_line(failure.message)}")
  }

  0
}
