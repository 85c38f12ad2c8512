// The command line. Only this module reads files and prints.
import cli
import io
import system
import time
import ./agenda { DaysAhead, Query, list_agenda }
import ./book { Book, CourtId }
import ./book_syntax { Draft, read_lone_calendar }
import ./day { Length }
import ./explain { explain_case }
import ./moved { list_moved }
import ./report { Report, describe_errors, list_days, list_deadlines }
import ./stream { Stream, Walk }

// Derives court deadlines from files of calendars, rules and cases, which are read in order.
data Options {
  horizon: Length = 3660,  // search at most N days for each suitable day
  command: Command,
}

type Command =
  | deadlines(files: Files)         // list every case's deadlines
  | agenda(files: Files, Agenda)    // list the open deadlines that are overdue or coming up
  | explain(files: Files, Explain)  // print the day-by-day count
  | moved(Moved)                    // list the deadlines that an announcement moves
  | days(files: Files, Days)        // list the next days of a calendar

type Files = List<cli.File> where it.size > 0, "name at least one file"

data Agenda {
  today: time.Date,     // the agenda's date
  days: DaysAhead = 7,  // look N calendar days ahead
  court: Text?,         // keep to this court and those under it
}

data Explain {
  case: Text?,  // explain only this case
  step: Text?,  // explain only this date or deadline, and those that it needs
} where step is none or case is not none, "--step needs --case"

// The files are kept in the order given, to see whether one comes after --new.
data Moved { files: List<MovedFile> }

type MovedFile =
  | known(cli.File)
  | announcement(cli.File)  // a file of new closures or suspensions, named after the others

data Days {
  calendar: Text,      // a calendar's name or formula
  court: Text?,        // whose closures and suspensions to use
  from: time.Date,     // the first day to look at
  count: Length = 10,  // how many days to list
}

Options is cli.Cli { command as "COMMAND" }

Agenda is cli.Cli { today as "--today DATE", court as "--court NAME" }

Explain is cli.Cli { case as "--case NUMBER", step as "--step NAME" }

MovedFile is cli.Cli { known as "FILES", announcement as "--new FILE" }

Days is cli.Cli {
  calendar as "--calendar CALENDAR", court as "--court NAME", from as "--from DATE", count as "-n"
}

table Trouble | exit_code: u8 {
  no_date     | 1
  bad_input   | 2
  lost_output | 3
}

data Failure { trouble: Trouble, message: Text }

fn bad_input(message: Str) -> Failure { Failure { trouble: :bad_input, message } }

fn add_file(edit draft: Draft, file: cli.File) {
  source = io.read_text(file.path()) catch e { fail bad_input(e.unquoted()) }
  draft.read(source) catch e {
    fail bad_input("{file.text()}:{e.line}:{e.column}: {e.message}")
  }
}

fn load(files: Files) -> Book {
  var draft = Draft()
  for file in files { add_file(edit draft, file) }
  draft.finish()
}

fn print(text: Str) {
  io.with_stdout(add => add(text)) catch e {
    fail Failure { trouble: :lost_output, message: "the output is incomplete: {e.unquoted()}" }
  }
}

fn finish(report: Report) {
  print(report.text)
  if report.error is some(message) { fail Failure { trouble: :no_date, message } }
}

fn find_court(book: Book, name: Str) -> CourtId {
  book.court_named(name) else fail bad_input("there's no court named `{name}`")
}

fn run_agenda(book: Book, options: Agenda, horizon: Length) {
  court: CourtId? = if options.court is some(name) { find_court(book, name) } else { none }
  query = Query { today: options.today.day_number(), days: options.days, court, horizon }
  finish(list_agenda(book, query))
}

// Prints a case at a time, since the counts of thousands of cases are long.
fn run_explain(book: Book, options: Explain, horizon: Length) {
  numbers: List<Text> = if options.case is some(number) { [number] } else { book.cases.keys() }
  var errors = 0
  for index, number in numbers {
    case = book.cases.get(number) else fail bad_input("there's no case `{number}`")
    if options.step is some(name) and not case.steps.any(step => step.name == name) {
      fail bad_input("that case has no date or deadline named `{name}`")
    }

    explanation = explain_case(book, number, options.step, horizon)
    print(if index == 0 { explanation.text } else { "\n{explanation.text}" })
    errors += explanation.errors
  }

  finish(Report { text: "", error: describe_errors(errors) })
}

// Returns the files that were known, and the announcements.
fn split_files(options: Moved) -> (Files, Files) {
  var known = List<cli.File>(), announcements = List<cli.File>()
  for given in options.files {
    match given {
      :announcement(file) => announcements.push(file)
      :known(file) if announcements.is_empty() => known.push(file)
      // A wildcard gives --new just its first file, and the rest mustn't be taken as old news.
      :known(file) => fail bad_input(
        "{file.text()} comes after --new, so name it earlier, or give it a --new of its own"
      )
    }
  }

  (
    Files.of(known) else fail bad_input("name at least one file before --new"),
    Files.of(announcements) else fail bad_input("--new is needed"),
  )
}

fn run_moved(options: Moved, horizon: Length) {
  (files, announcements) = split_files(options)
  before = load(files)
  var after = Draft(before)
  for announcement in announcements {
    check_is_new(announcement, files)
    add_file(edit after, announcement)
    if after.case_count() > before.cases.size {
      fail bad_input("{announcement.text()}: an announcement can't add cases")
    }
  }

  finish(list_moved(before, after.finish(), horizon))
}

// A wildcard can easily name an announcement twice, and then it would seem to move nothing.
fn check_is_new(announcement: cli.File, known: Files) {
  for file in known {
    is_same = io.is_same_file(file.path(), announcement.path()) catch e {
      fail bad_input(e.unquoted())
    }

    if is_same {
      fail bad_input("{file.text()} is the announcement, so name it only after --new")
    }
  }
}

fn run_days(book: Book, options: Days, horizon: Length) {
  var calendar = read_lone_calendar(book, options.calendar) catch e {
    fail bad_input("--calendar: {e.message}")
  }

  if options.court is some(name) {
    calendar = calendar.fill(book.listed_in(find_court(book, name)))
  } else if calendar.depends_on_court() {
    fail bad_input("that calendar depends on the court, so name one with --court")
  }

  walk = Walk { origin: options.from.day_number(), direction: :forward }
  finish(list_days(Stream(calendar, walk, 0, horizon), options.count))
}

fn run(options: Options) {
  match options.command {
    :deadlines(files) => finish(list_deadlines(load(files), options.horizon))
    :agenda(files, agenda) => run_agenda(load(files), agenda, options.horizon)
    :explain(files, explain) => run_explain(load(files), explain, options.horizon)
    :moved(moved) => run_moved(moved, options.horizon)
    :days(files, days) => run_days(load(files), days, options.horizon)
  }
}

fn main() -> u8 {
  options = cli.read<Options>("prazo", reject_repeats: true) catch e { return cli.report(e) }
  run(options) catch failure {
    return io.report(failure.trouble.exit_code, "prazo: {system.unquoted_line(failure.message)}")
  }

  0
}
