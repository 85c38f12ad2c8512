// Writes random firms out as source text, and compares what the commands print with a plain model.
import ./agenda { Query, list_agenda }
import ./book { Book }
import ./explain { Explanation, explain_case }
import ./firm { Announcement, Firm, date }
import ./helpers { amended, read_book }
import ./moved { list_moved }
import ./plain { Docket, Row, agenda_of, all_due, docket_of, sheet_of, time_left }
import ./random_firm { Dice }
import ./report { list_deadlines }

// What's logged is shown if the test fails.
fn logged(source: Str) -> Text {
  for line in source.lines() { Log.line("{line}") }
  source
}

fn book_of(firm: Firm) -> Book { read_book([logged(firm.source())]) }

// Returns the firm's book before an announcement, and after it.
fn books_around(firm: Firm, news: Announcement) -> (Book, Book) {
  before = book_of(firm)
  (before, amended(before, logged(news.source())))
}

// Returns the part of an explanation that's about each step, in order.
fn sections_of(explanation: Explanation) -> List<Text> {
  explanation.text.split_text("\n\n").list()[1..].map(section => "{section.trim_end()}")
}

fn shown(day: Int?) -> Text {
  known = day else return "ERROR"
  "{date(known)} {["Mon", "Tue", "Wed", "Thu", "Fri", "Sat", "Sun"][date(known).weekday() - 1]}"
}

// Returns the lines that are about a case, without their padding or the details of an error.
fn rows_of(table: Str) -> List<Text> {
  lines = table.lines().filter(line => line.starts_with("N"))
  lines.map(line => line.cut(':').0.words().list().join(" "))
}

test "deadlines agree with the model" (seed: u64) {
  var dice = Dice(seed)
  firm = dice.firm()
  report = list_deadlines(book_of(firm), firm.horizon)
  due = all_due(firm)
  expect rows_of(report.text)
    == due.map(it => "{it.case} {it.court} {it.deadline} {shown(it.day)}{it.note}")
  expect (report.error is not none) == due.any(it => it.day is none)
}

test "the agenda agrees with the model" (seed: u64) {
  var dice = Dice(seed)
  firm = dice.firm()
  book = book_of(firm)
  for _ in 0..4 {
    (today, days, court) = dice.agenda(firm)
    id = book.court_named(court else "")
    report = list_agenda(book, Query { today, days, court: id, horizon: firm.horizon })
    open = agenda_of(firm, today, days, court)
    expect rows_of(report.text) == open.map(it => {
      "{it.case} {it.court} {it.deadline} {time_left(firm, it, today)} {shown(it.day)}{it.note}"
    })

    overdue = open.count(it => it.day is some(day) and day < today)
    undated = open.count(it => it.day is none)
    expect report.text.lines().last()
      == "{open.size} open: {overdue} overdue, {undated} with no date."
    expect (report.error is not none) == (undated > 0)
  }
}

// Returns the days in a step's explanation that come after its last restart.
fn last_count(section: Str) -> List<Text> {
  var rows = List<Text>()
  for line in section.lines() {
    if line.contains("RESTART") {
      rows.clear()
    } else if line.trim()[0].is_digit() and not line.ends_with("start, not counted") {
      rows.push(line.trim())
    }
  }

  rows
}

fn expect_row(line: Str, row: Row, docket: Docket) {
  (start, rest) = line.cut_text(": ")
  expect start == "{shown(row.day)}  {row.verdict}"
  reasons = (rest else "").split_text("; ").map(reason => "{reason}")
  if row.reasons is some(expected) { expect reasons.sorted() == Set.of(expected).keys().sorted() }

  // Whatever the formula, a listing is only blamed for a day that it has, in a case that it
  // reaches.
  for label in reasons.filter(reason => reason.starts_with("Order")) {
    name = label.cut(' ').0
    expect docket.listings.any(it => it.label == name and docket.has(it.days, row.day))
  }
}

test "the day-by-day count agrees with the model" (seed: u64) {
  var dice = Dice(seed)
  firm = dice.firm()
  book = book_of(firm)
  for case in firm.cases {
    explanation = explain_case(book, case.number, none, firm.horizon)
    sections = sections_of(explanation)
    docket = docket_of(firm, case)
    sheet = sheet_of(firm, case.body)
    expect sections.size == sheet.lines.size
    expect explanation.errors == sheet.lines.count((name, _) => docket.answer(sheet, name) is none)
    for index, name in sheet.lines.keys() {
      section = sections[index]
      answer = docket.answer(sheet, name)
      expect section.lines().last()?.cut(':').0
        == "  => {shown(answer?.day)}{docket.note(sheet, name)}"
      rows = answer?.rows else continue
      lines = last_count(section)
      expect lines.size == rows.size
      for at, row in rows { expect_row(lines[at], row, docket) }
    }
  }
}

test "an early restart is said to void marks just when it does in the model" (seed: u64) {
  var dice = Dice(seed)
  firm = dice.firm()
  book = book_of(firm)
  for case in firm.cases {
    sections = sections_of(explain_case(book, case.number, none, firm.horizon))
    docket = docket_of(firm, case)
    sheet = sheet_of(firm, case.body)
    for index, name in sheet.lines.keys() {
      section = sections[index]
      if section.contains("\n  => ERROR: depends on") { continue }
      lines =
        section.lines().filter(line => line.contains("RESTART") and not line.contains("above"))
      expect lines.map(line => copy line)
        == docket.early_restarts(sheet, name).map(((day, voids)) => if voids {
          "  {shown(day)}  RESTART (moves no date, but voids earlier marks)"
        } else {
          "  {shown(day)}  RESTART (no effect, since the count hadn't begun)"
        })
    }
  }
}

// Each name that's drawn for a step, a parameter or a prefix begins with one of these.
fn is_name(word: Str) -> Bool { ["step", "given", "as"].any(kind => word.starts_with(kind)) }

test "a formula is shown with the names of just the steps that it reads" (seed: u64) {
  var dice = Dice(seed)
  firm = dice.firm()
  book = book_of(firm)
  for case in firm.cases {
    sections = sections_of(explain_case(book, case.number, none, firm.horizon))
    for index, line in sheet_of(firm, case.body).lines.values() {
      formula = sections[index].lines()[0].cut('=').1 else panic("a step has a formula")
      shown_names = formula.split_in(ascii_set(" (),")).filter(is_name)
      expect shown_names
        == line.operands().filter_map(it => if it is :named(name) { name } else { none })
    }
  }
}

fn change(was: Int?, now: Int?) -> Text {
  to = now else return "LOST ITS DATE {shown(was)} ERROR"
  from = was else return "gained a date no date {shown(now)}"
  days = if (to - from).abs() == 1 { "1 day" } else { "{(to - from).abs()} days" }
  "{days} {if to < from { "EARLIER" } else { "later" }} {shown(was)} {shown(now)}"
}

test "the moved deadlines are just those that differ in the model" (seed: u64) {
  var dice = Dice(seed)
  firm = dice.firm()
  news = dice.announcement(firm)
  (before, after) = books_around(firm, news)

  due = all_due(Firm { ..firm, announcements: firm.announcements + [news] })
  var moves = List<Text>(), lost = 0, undated = 0
  for index, was in all_due(firm) {
    now = due[index].day
    if was.day != now {
      moves.push("{was.case} {was.court} {was.deadline} {change(was.day, now)}{due[index].note}")
      if now is none { lost += 1 }
    } else if now is none {
      undated += 1
    }
  }

  report = list_moved(before, after, firm.horizon)
  expect rows_of(report.text) == moves
  expect report.text.lines().any(line => line.starts_with("{moves.size} of {due.size} deadline"))
  expect report.text.contains("\n{undated} had no date before") == (undated > 0)
  expect (report.error?.cut(' ').0 else "0") == "{lost}"
}

// A circle of steps would never be derived.
test "a restart is refused just when it might make a circle, or its rule might lose it" (
  seed: u64,
) {
  var dice = Dice(seed), firm = if each(false, true) { dice.firm_of_rules() } else { dice.firm() }
  sheet = sheet_of(firm, firm.cases[0].body)
  (step, on) = dice.restart(sheet) else return
  firm.cases[0].body.push(:restart(step, on))
  var complaint = ""
  _ = book_of(firm) catch e {
    complaint = e.message
    Book()
  }

  circular = "a step can't be restarted on a date that depends on it"
  if sheet.may_go_back(firm, step) {
    expect complaint.starts_with("this rule's date can come before its first argument")
  } else if sheet.may_keep_a_count(firm, step) {
    expect complaint.starts_with("a count in this rule can start before its first argument")
  } else {
    expect complaint == if sheet.leads_to(on, step) { circular } else { "" }
  }
}

// Returns the rows of `deadlines` and then of `moved`.
fn dates_and_moves(firm: Firm, news: Announcement) -> List<Text> {
  (before, after) = books_around(firm, news)
  rows_of(list_deadlines(before, firm.horizon).text + list_moved(before, after, firm.horizon).text)
}

test "archiving changes no date, no other case, and nothing that's moved" (seed: u64) {
  var dice = Dice(seed), firm = dice.firm()
  news = dice.announcement(firm)
  was = dates_and_moves(firm, news)
  firm.cases[0].body.push(:archive(dice.agenda(firm).0))
  now = dates_and_moves(firm, news)
  expect now.map(row => row.cut(',').0) == was.map(row => row.cut(',').0)
  archived = "{firm.cases[0].number} "
  expect now.filter(row => not row.starts_with(archived))
    == was.filter(row => not row.starts_with(archived))
}

// Returns the date of the latest restart in a step's explanation, and the starts of the counts that
// are shown after it. A count's first line is its start.
fn starts_after_restart(section: Str) -> (Text, List<Text>) {
  var restart = "", starts = List<Text>(), is_first_line = false
  for line in section.lines().map(line => line.trim()).filter(line => not line.is_empty()) {
    if line.contains("RESTART") {
      restart = max(restart, line.first_bytes(10))
      starts.clear()
    } else if is_first_line and line[0].is_digit() {
      starts.push(line.first_bytes(10))
    }

    is_first_line = not line[0].is_digit() or line.contains("RESTART")
  }

  (restart, starts)
}

test "whatever restart is accepted, no count behind its date starts before it" (seed: u64) {
  var dice = Dice(seed), firm = dice.firm_of_rules()
  for step in sheet_of(firm, firm.cases[0].body).restartable() {
    var restarted = copy firm
    restarted.cases[0].body.push(:restart(step, :fixed(dice.agenda(firm).0 + 30)))
    book = book_of(restarted) catch _ { continue }
    text = explain_case(book, firm.cases[0].number, step, firm.horizon).text
    (restart, starts) = starts_after_restart(text)
    expect starts.all(start => start >= restart)
  }
}
