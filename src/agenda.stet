// Lists the open deadlines that are overdue, are coming up or have no date.
import unicode
import ./book { Book, Case, CourtId, is_under }
import ./day { Day, Length, first_day }
import ./evaluate { Deadline, deadlines_of }
import ./report { Report, describe_errors, show_outcome }
import ./working_days { WorkingDays }

pub type DaysAhead = Int where 0 <= it <= 3660

// With no court, the agenda is the whole firm's.
pub data Query { today: Day, days: DaysAhead, court: CourtId?, horizon: Length }

data Item { case: Text, deadline: Deadline }

spec fn Query.covers(self, book: Book, case: Case) -> Bool {
  if @court is some(court) { is_under(book.courts, Int(case.court), [court]) } else { true }
}

// A deadline is left off only if it has a date, and is either dealt with or beyond the window.
spec fn Query.leaves_off(self, deadline: Deadline) -> Bool {
  deadline.outcome is :date(due)
    and (deadline.status is :met(_) | :met_late(_) | :waived(_) | :archived(_)
      or due - @today > @days)
}

fn Query.wants(self, deadline: Deadline) -> Bool {
  claim result == not @leaves_off(deadline)

  :date(due) = deadline.outcome else return true
  due <= @today + @days and deadline.status is :unmarked | :reopened
}

// Returns the agenda's deadlines, in the order that `deadlines` has them.
fn find_open(book: Book, query: Query) -> List<Item> {
  // Each case has just its deadlines that aren't left off, so none is missing or listed twice.
  claim every number, case in book.cases {
    result.filter(item => item.case == number).map(item => item.deadline)
      == deadlines_of(book, case, query.horizon, query.today)
        .filter(deadline => query.covers(book, case) and not query.leaves_off(deadline))
  }

  claim every item in result { book.cases.has(item.case) }

  var items = List<Item>()
  for number, case in book.cases {
    if query.court is some(court) and not book.is_within(case.court, court) { continue }
    for deadline in deadlines_of(book, case, query.horizon, query.today) {
      if query.wants(deadline) { items.push(Item { case: number, deadline }) }
    }
  }

  items
}

// Puts those with no date first, and the rest by date. Ties keep their order.
fn sort_by_urgency(edit items: List<Item>) {
  claim is_permutation(items, old items)
  claim every at, item in items {
    every earlier in items[..at] {
      if earlier.deadline.outcome is :date(first) {
        item.deadline.outcome is :date(due) and first <= due
      }
    }
  }

  items.sort_by_int(item => if item.deadline.outcome is :date(due) { due } else { first_day - 1 })
}

pub fn list_agenda(book: Book, query: Query) -> Report {
  var items = find_open(book, query)
  sort_by_urgency(edit items)
  var rows: List<List<Text>> = [["case", "court", "deadline", "left", "due"]]
  var working_days = WorkingDays(book, query.today)
  for item in items {
    case = book.cases[item.case]
    Deadline { name, outcome, status } = item.deadline
    left: Text = match outcome {
      :error(_) => "NO DATE"
      :date(due) if due < query.today => "OVERDUE"
      :date(due) if due == query.today => "TODAY"
      :date(due) => working_days.until(case, due).with_noun("working day")
    }

    due = show_outcome(name, outcome, status)
    rows.push([item.case, book.courts[case.court].name, name, left, due])
  }

  overdue = items.count(item => item.deadline.outcome is :date(due) and due < query.today)
  undated = items.count(item => item.deadline.outcome is :error(_))
  var text = if items.is_empty() { "" } else { unicode.format_table(rows, []) + "\n" }
  text.add("{items.size.with_commas()} open: {overdue.with_commas()} overdue, ")
  text.add("{undated.with_commas()} with no date.\n")
  Report { text, error: describe_errors(undated) }
}
