// Finds the deadlines that an announcement moves, by deriving each one without it and with it.
import unicode
import ./book { Book }
import ./day { Day, Length }
import ./evaluate { Outcome, deadlines_of }
import ./marks { Status }
import ./report { Report, describe_errors, show_outcome }

pub data Comparison {
  case: Text,
  court: Text,
  deadline: Text,
  was: Outcome,
  now: Outcome,
  status: Status,  // This is what its marks come to now.
}

// Losing or gaining a date is a move. Going from one error to another isn't.
spec fn is_move(was: Outcome, now: Outcome) -> Bool {
  match (was, now) {
    (:date(from), :date(to)) => from != to
    (:error(_), :error(_)) => false
    else => true
  }
}

fn Comparison.has_moved(self) -> Bool {
  claim result == is_move(@was, @now)

  day_of(@was) != day_of(@now)
}

fn day_of(outcome: Outcome) -> Day? {
  if outcome is :date(day) { day } else { none }
}

// The two books have the same cases, and differ in what their courts list.
fn compare(before: Book, after: Book, horizon: Length) -> List<Comparison> {
  // Every deadline of every case is there, with the outcomes that `deadlines` gives in each book.
  claim every number, case in before.cases {
    every index, was in deadlines_of(before, case, horizon) {
      deadlines_of(after, case, horizon).get(index) is some(now)
        and now.name == was.name
        and result.has(Comparison {
          case: number,
          court: before.courts[case.court].name,
          deadline: was.name,
          was: was.outcome,
          now: now.outcome,
          status: now.status,
        })
    }
  }

  // Nothing else is.
  claim every it in result {
    before.cases.get(it.case) is some(case)
      and it.court == before.courts[case.court].name
      and any index, was in deadlines_of(before, case, horizon) {
        was.name == it.deadline
          and was.outcome == it.was
          and deadlines_of(after, case, horizon).get(index) is some(now)
          and now.name == it.deadline
          and now.outcome == it.now
          and now.status == it.status
      }
  }

  var comparisons = List<Comparison>()
  for number, case in before.cases {
    court = before.courts[case.court].name
    now = deadlines_of(after, case, horizon)
    for index, was in deadlines_of(before, case, horizon) {
      comparisons.push(Comparison {
        case: number,
        court,
        deadline: was.name,
        was: was.outcome,
        now: now[index].outcome,
        status: now[index].status,
      })
    }
  }

  comparisons
}

data Moves { moved: List<Comparison>, deadlines: Size, undated: Size }

fn find_moves(before: Book, after: Book, horizon: Length) -> Moves {
  claim result.moved == compare(before, after, horizon).filter(it => is_move(it.was, it.now))

  all = compare(before, after, horizon)
  Moves {
    moved: all.filter(comparison => comparison.has_moved()),
    deadlines: all.size,
    undated: all.count(comparison => comparison.was is :error(_) and comparison.now is :error(_)),
  }
}

pub fn list_moved(before: Book, after: Book, horizon: Length) -> Report {
  Moves { moved, deadlines, undated } = find_moves(before, after, horizon)
  var rows: List<List<Text>> = [["case", "court", "deadline", "change", "was", "now"]]
  for move in moved {
    was = if move.was is :error(_) { "no date" } else { show_outcome(move.deadline, move.was) }
    rows.push([
      move.case,
      move.court,
      move.deadline,
      describe_change(move),
      was,
      show_outcome(move.deadline, move.now, move.status),
    ])
  }

  var text = if moved.is_empty() { "" } else { unicode.format_table(rows, []) + "\n" }
  text.add("{moved.size.with_commas()} of {deadlines.with_noun("deadline", "deadlines")} moved.\n")
  if undated > 0 {
    text.add("{undated.with_commas()} had no date before, and still can't be derived.\n")
  }

  Report { text, error: describe_errors(moved.count(move => move.now is :error(_))) }
}

// A deadline that's counted backward can move earlier, which mustn't be missed.
fn describe_change(move: Comparison) -> Text {
  claim if is_move(move.was, move.now) {
    result.ends_with("EARLIER") == (move.was is :date(from) and move.now is :date(to) and to < from)
  }

  :date(now) = move.now else return "LOST ITS DATE"
  :date(was) = move.was else return "gained a date"
  "{(now - was).abs().with_noun("day", "days")} {if now > was { "later" } else { "EARLIER" }}"
}
