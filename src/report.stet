// What the commands print.
import unicode
import ./book { Book }
import ./day { Length, date_of, show_day }
import ./evaluate { Outcome, deadlines_of }
import ./marks { Status }
import ./stream { Stream, describe_stop }

// Text for standard output, and a message if some of the dates in it couldn't be derived.
pub data Report { text: Text, error: Text? = none }

// Lists the first days of a stream.
pub fn list_days(take days: Stream, how_many: Int) -> Report {
  var text = ""
  for _ in 0..how_many {
    match days.next() {
      :day(day) => text.add("{show_day(day)}\n")
      :stopped(limit) => {
        return Report { text, error: describe_stop(limit, days.walk, days.position, days.horizon) }
      }
    }
  }

  Report { text }
}

pub fn list_deadlines(book: Book, horizon: Length) -> Report {
  var rows: List<List<Text>> = [["case", "court", "deadline", "due"]], errors = 0
  for number, case in book.cases {
    for deadline in deadlines_of(book, case, horizon) {
      due = show_outcome(deadline.name, deadline.outcome, deadline.status)
      rows.push([number, book.courts[case.court].name, deadline.name, due])
      if deadline.outcome is :error(_) { errors += 1 }
    }
  }

  Report { text: unicode.format_table(rows, []), error: describe_errors(errors) }
}

pub fn show_outcome(step: Str, outcome: Outcome, status: Status = :unmarked) -> Text {
  match outcome {
    :date(day) => show_day(day) + show_status(status)
    :error(problem) if problem.step == step => "ERROR: {problem.reason}"
    :error(problem) => "ERROR: depends on {problem.step}: {problem.reason}"
  }
}

fn show_status(status: Status) -> Text {
  match status {
    :unmarked => ""
    :met(day) => ", met {date_of(day)}"
    :met_late(day) => ", met LATE {date_of(day)}"
    :waived(day) => ", waived {date_of(day)}"
    :archived(day) => ", archived {date_of(day)}"
    :reopened => ", reopened"
  }
}

pub fn describe_errors(errors: Int) -> Text? {
  if errors == 0 { none } else { "{errors.with_noun("date", "dates")} couldn't be derived" }
}
