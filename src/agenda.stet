// Lists the open deadlines that are overdue, are coming up or have no date.
import unicode
import ./book { Book, CourtId }
import ./day { Day, Length, first_day }
import ./evaluate { Deadline, deadlines_of }
import ./report { Report, describe_errors, show_outcome }
import ./working_days { WorkingDays }

pub type DaysAhead = Int where 0 <= it <= 3660

// With no court, the agenda is the whole firm's.
pub data Query { today: Day, days: DaysAhead, court: CourtId?, horizon: Length }

data Item { case: Text, deadline: Deadline }

fn Query.wants(self, deadline: Deadline) -> Bool {
  :date(due) = deadline.outcome else return true
  due <= @today + @days and deadline.status is :unmarked | :reopened
}

// Returns the agenda's deadlines, in the order that `deadlines` has them.
fn find_open(book: Book, query: Query) -> List<Item> {
  var items = List<Item>()
  for number, case in book.cases {
    if query.court is some(court) and not book.is_within(case.court, court) { continue }
    for deadline in deadlines_of(book, case, query.horizon, query.today) {
      if query.wants(deadline) { items.push(Item { case: number, deadline }) }
    }
  }

  items
}

// A deadline with no date comes before any day.
fn Item.rank(self) -> Int {
  if @deadline.outcome is :date(due) { due } else { first_day - 1 }
}

pub fn list_agenda(book: Book, query: Query) -> Report {
  var items = find_open(book, query)
  items.sort_by_int(item => item.rank())
  var rows: List<List<Text>> = [["case", "court", "deadline", "left", "due"]]
  var working_days = WorkingDays(book, query.today)
  for item in items {
    case = book.cases[item.case]
    Deadline { name, outcome, status } = item.deadline
    left: Text = match outcome {
      :error(_) => "NO DATE"
      :date(due) if due < query.today => "OVERDUE"
      :date(due) if due == query.today => "TODAY"
      :date(due) => working_days.until(case, due).with_noun("working day")
    }

    due = show_outcome(name, outcome, status)
    rows.push([item.case, book.courts[case.court].name, name, left, due])
  }

  overdue = items.count(item => item.deadline.outcome is :date(due) and due < query.today)
  undated = items.count(item => item.deadline.outcome is :error(_))
  var text = if items.is_empty() { "" } else { unicode.format_table(rows, []) + "\n" }
  text.add("{items.size.with_commas()} open: {overdue.with_commas()} overdue, ")
  text.add("{undated.with_commas()} with no date.\n")
  Report { text, error: describe_errors(undated) }
}
