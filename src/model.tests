// Writes random courts and cases out as source text, and compares what the commands print with a
// plain model that was written from the rules. The model's days are counted from Monday 2027-03-01.
import time
import ./book { Book }
import ./book_syntax { read_file }
import ./explain { explain_case }
import ./moved { list_moved }
import ./report { list_deadlines }

type Nearby = Int where 0 <= it <= 30
type Few = Int where 1 <= it <= 7
type Horizon = Int where 1 <= it <= 25
type Scope = parent_court | own_court | other_court | this_case

data Closure { from: Nearby, days: Few, is_suspension: Bool, scope: Scope }

data Term {
  start: Nearby?,  // With none, it follows the term before it.
  length: Few,
  is_business: Bool,
  is_backward: Bool,
  includes_start: Bool,
  ignores_suspensions: Bool,
  restarts: List<Nearby>,
} where restarts.size <= 2

data World { closures: List<Closure>, terms: List<Term>, horizon: Horizon }
  where 1 <= terms.size <= 4

fn date(day: Int) -> Text {
  "{time.Date { year: 2027, month: 3, day: 1 }.plus_days(day) else panic("it's near 2027")}"
}

fn World.covers(self, day: Int, is_suspension: Bool) -> Bool {
  @closures.any(
    closure => closure.is_suspension == is_suspension
      and closure.scope is not :other_court
      and closure.from <= day < closure.from + closure.days
  )
}

fn World.is_counted(self, term: Term, day: Int) -> Bool {
  is_closed = day.floor_mod(7) >= 5 or @covers(day, false)
  not (term.is_business and is_closed) and (term.ignores_suspensions or not @covers(day, true))
}

// Returns the days that a count passes over, or none if it finds too long a gap.
fn World.walk(self, term: Term, start: Int) -> List<Int>? {
  step = if term.is_backward { -1 } else { 1 }
  var day = if term.includes_start { start } else { start + step }
  var passed = List<Int>(), left: Int = term.length, gap = 0
  while left > 0 {
    passed.push(day)
    if @is_counted(term, day) {
      left -= 1
      gap = 0
    } else {
      gap += 1
    }

    if gap == @horizon { return none }
    day += step
  }

  passed
}

// Returns the days of each term's last count.
fn World.walks(self) -> List<List<Int>?> {
  var walks = List<List<Int>?>(), previous: Int? = 0
  for term in @terms {
    start: Int? = if term.start is some(day) { day } else { previous }
    var passed: List<Int>? = none
    if start is some(first) {
      var latest = first
      if not term.is_backward {
        for restart in term.restarts { latest = max(latest, restart) }
      }

      passed = @walk(term, latest)
    }

    previous = passed?.last()
    walks.push(passed)
  }

  walks
}

fn World.due(self) -> List<Text> {
  @walks().map(passed => if passed?.last() is some(day) { date(day) } else { "ERROR:" })
}

fn listing(closure: Closure) -> Text {
  name = if closure.is_suspension { "suspended" } else { "closed" }
  "{name}: {date(closure.from)} to {date(closure.from + closure.days - 1)}\n"
}

fn term_source(index: Int, term: Term) -> Text {
  previous = if index == 0 { date(0) } else { "t{index - 1}" }
  var text = "deadline t{index} = {term.length} "
  text.add(if term.is_business { "business days " } else { "days " })
  if term.includes_start { text.add("on or ") }
  text.add(if term.is_backward { "before " } else { "after " })
  text.add(if term.start is some(day) { date(day) } else { previous })
  text.add(if term.ignores_suspensions { " ignoring suspensions\n" } else { "\n" })
  if not term.is_backward {
    for restart in term.restarts { text.add("restart t{index} on {date(restart)}\n") }
  }

  text
}

fn announcement(closure: Closure) -> Text {
  if closure.scope is :this_case {
    ""
  } else {
    "announce in {closure.scope.name} \{ {listing(closure)} }"
  }
}

fn World.book(self) -> Book {
  var source = `
    calendar business = every day except closed
    court parent_court { closed: saturday or sunday }
    court own_court under parent_court {}
    court other_court under parent_court {}
    case "A" in own_court {
    `
  for index, term in @terms { source.add(term_source(index, term)) }
  for closure in @closures.filter(closure => closure.scope is :this_case) {
    source.add(listing(closure))
  }

  source.add("}")
  for closure in @closures { source.add(announcement(closure)) }

  var book = Book()
  read_file(edit book, source)
  book
}

// Returns one word from each line that's about the case.
fn column(table: Str, index: Size) -> List<Text> {
  table.lines().filter(line => line.starts_with("A ")).map(line => "{line.words().list()[index]}")
}

test "deadlines agree with the model" (world: World) {
  report = list_deadlines(world.book(), world.horizon)
  expect column(report.text, 3) == world.due()
  expect (report.error is not none) == world.due().has("ERROR:")
}

test "the day-by-day count agrees with the model" (world: World) {
  sections = explain_case(world.book(), "A", none, world.horizon).text.split_text("\n\n").list()
  for index, passed in world.walks() {
    days = passed else continue
    lines = sections[index + 1].lines()
    rows = lines.last_items(days.size + 1)
    var counted = 0
    for row, day in days {
      expect rows[row].starts_with("  {date(day)} ")
      if world.is_counted(world.terms[index], day) {
        counted += 1
        expect rows[row].ends_with("  day {counted} of {world.terms[index].length}")
      } else {
        is_paused = world.covers(day, true) and not world.terms[index].ignores_suspensions
        expect rows[row].contains(if is_paused { "  paused: " } else { "  skipped: " })
      }
    }
  }
}

test "the moved deadlines are just those that differ in the model" (
  world: World,
  closure: Closure,
) {
  if closure.scope is :this_case { return }
  before = world.book()
  var after = copy before
  read_file(edit after, announcement(closure))

  was = world.due()
  now = World { ..world, closures: world.closures + [closure] }.due()
  var expected = List<Text>()
  for index, due in was {
    if due != now[index] { expected.push("t{index}") }
  }

  expect column(list_moved(before, after, world.horizon).text, 2) == expected
}
