// A slow, plain model of what a firm's files mean. It's written from README.md and NOTES.md, and
// uses none of the program's code.
import time
import ./firm {
  Argument, Call, Case, Days, Firm, Formula, HowMany, Listed, Listing, Mark, Routine, Statement,
  Term, When, date,
}

// Gauss's rule, which is right from 1982 to 2048.
fn is_easter(day: Int) -> Bool {
  year = date(day).year
  moon = (19 * (year % 19) + 24) % 30
  to_sunday = (2 * (year % 4) + 4 * (year % 7) + 6 * moon + 5) % 7
  day == time.Date { year, month: 3, day: 22 }.day_number() + moon + to_sunday
}

// How far the year has to turn to get from one day's month and day to another's.
fn turn(from: Int, to: Int) -> Int {
  (100 * (date(to).month - date(from).month) + date(to).day - date(from).day).floor_mod(1200)
}

// What one case is derived against.
pub data Docket { firm: Firm, listings: List<Listing> }

pub fn docket_of(firm: Firm, case: Case) -> Docket {
  var listings = copy case.listings, court: Text? = case.court
  while court is some(name) {
    listings.extend(firm.courts[name].listings)
    for announcement in firm.announcements {
      if announcement.courts.has(name) { listings.extend(announcement.listings) }
    }

    court = firm.courts[name].parent
  }

  Docket { firm, listings }
}

pub fn Docket.has(self, days: Days, day: Int) -> Bool {
  match days {
    :every_day => true
    :weekly(weekday) => date(day).weekday() == weekday
    :monthly(weeks_before, weekday) => date(day).weekday() == weekday
      and date(day - 7 * weeks_before).month == date(day).month
      and date(day - 7 * weeks_before - 7).month != date(day).month
    :last_in_month(weekday) =>
      date(day).weekday() == weekday and date(day + 7).month != date(day).month
    :season(from, to) => turn(from, day) <= turn(from, to)
    :easter(offset) => is_easter(day - offset)
    :period(from, to) => from <= day <= to
    :since(inner, from) => day >= from and @has(inner, day)
    :until(inner, to) => day <= to and @has(inner, day)
    :listed(calendar) => not @labels(calendar, day).is_empty()
    :named(name) => @has(@firm.calendars[name], day)
    :any_of(parts) => parts.any(part => @has(part, day))
    :all_of(parts) => parts.all(part => @has(part, day))
    :except(parts) => @has(parts[0], day) and not parts[1..].any(part => @has(part, day))
  }
}

// Returns the labels of the listings that put a day in a court calendar.
fn Docket.labels(self, calendar: Listed, day: Int) -> List<Text> {
  @listings.filter(it => it.calendar == calendar and @has(it.days, day)).map(it => it.label)
}

// A day that a count passes over. The model names its reasons only for a count of plain days or of
// business days. Other formulas have reasons of their own, which reasons.tests tries.
pub data Row { day: Int, verdict: Text, reasons: List<Text>? = none }

fn Docket.reasons(self, term: Term, day: Int) -> List<Text>? {
  pauses = if term.ignores_suspensions { List<Text>() } else { @labels(:suspended, day) }
  match term.days {
    :every_day => pauses
    :named("business") => @labels(:closed, day) + pauses
    else => none
  }
}

// A step's date, and the days that its counts passed over since its last restart.
pub data Answer { day: Int, rows: List<Row> = [] }

// Returns none if the count finds too long a gap.
fn Docket.count(self, term: Term, length: Int, start: Int) -> Answer? {
  step = if term.is_backward { -1 } else { 1 }
  var day = if term.includes_start { start } else { start + step }
  var rows = List<Row>(), counted = 0, gap = 0
  while gap < @firm.horizon {
    is_paused = not term.ignores_suspensions and @has(:listed(:suspended), day)
    if is_paused or not @has(term.days, day) {
      gap += 1
      verdict = if is_paused { "paused" } else { "skipped" }
      rows.push(Row { day, verdict, reasons: @reasons(term, day) })
    } else {
      gap = 0
      counted += 1
      rows.push(Row { day, verdict: "day {counted} of {length}" })
      if counted == length { return Answer { day, rows } }
    }

    day += step
  }

  none
}

// What the names mean in one use of a rule or a chain. Any other name is that of a step.
pub data Names {
  prefix: Text = "",
  dates: Map<Text, When> = Map(),
  numbers: Map<Text, Int> = Map(),
}

pub fn Names.date(self, when: When) -> When {
  :named(name) = when else return when
  @dates.get(name) else :named("{@prefix}{name}")
}

fn Names.number(self, how_many: HowMany) -> Int {
  match how_many {
    :exactly(number) => number
    :named(name) => @numbers[name]
  }
}

// Returns the names inside a routine, for a call that's written among these ones.
fn Names.inside(self, routine: Routine, call: Call) -> Names {
  var names = Names {}
  for index, argument in [Argument.date(call.start)] + call.others {
    name = routine.parameters[index].name
    match argument {
      :date(when) => names.dates[name] = @date(when)
      :number(how_many) => names.numbers[name] = @number(how_many)
    }
  }

  names
}

pub data Line {
  is_deadline: Bool,
  formula: Formula,
  names: Names,
  restarts: List<When> = [],
  marks: List<Mark> = [],
  archived: List<Int> = [],
}

fn Line.inputs(self) -> List<When> { @operands() + @restarts }

// The dates in the formula, in the order that they're written.
pub fn Line.operands(self) -> List<When> {
  written: List<When> = match @formula {
    :given(a) => [a]
    :count(term) => [term.start]
    :use(call) => [call.start] + call.others.filter_map(it => if it is :date(a) { a } else { none })
    :earlier(a, b) | :later(a, b) => [a, b]
    :choice(a, _, b, c) => [a, b, c]
  }

  written.map(when => @names.date(when))
}

// Steps by their full names, in the order they were written, with each chain's steps in its place.
pub data Sheet { lines: Map<Text, Line> = Map() }

pub fn sheet_of(firm: Firm, body: [Statement], names: Names = Names {}) -> Sheet {
  var sheet = Sheet {}
  for statement in body {
    match statement {
      :step(name, is_deadline, formula) => {
        sheet.lines["{names.prefix}{name}"] = Line { is_deadline, formula, names }
      }
      :restart(step, on) => sheet.lines["{names.prefix}{step}"].restarts.push(names.date(on))
      :mark(step, mark) => sheet.lines[step].marks.push(mark)
      :archive(day) => for name in sheet.lines.keys() {
        if sheet.lines[name].is_deadline { sheet.lines[name].archived.push(day) }
      }
      :follow(call, added) => {
        chain = firm.chains[call.name]
        prefix = if added is some(word) { "{names.prefix}{word}." } else { names.prefix }
        inner = sheet_of(firm, chain.body, Names { ..names.inside(chain, call), prefix })
        for name, line in inner.lines { sheet.lines[name] = line }
      }
    }
  }

  sheet
}

// Returns true if the date is that step's, or might be derived from it by any branch of a choice.
pub fn Sheet.leads_to(self, when: When, step: Str) -> Bool {
  :named(name) = when else return false
  line = @lines.get(name) else return false  // It's a rule's parameter.
  name == step or line.inputs().any(input => @leads_to(input, step))
}

// The forward counts and the uses of rules.
pub fn Sheet.restartable(self) -> List<Text> {
  @lines.keys().filter(name => match @lines[name].formula {
    :count(term) => not term.is_backward
    :use(_) => true
    else => false
  })
}

// Returns true if the step uses a rule whose date might come before the rule's first argument.
pub fn Sheet.may_go_back(self, firm: Firm, step: Str) -> Bool {
  @lines[step].formula is :use(call) and may_go_back(firm, firm.rules[call.name])
}

fn may_go_back(firm: Firm, rule: Routine) -> Bool {
  sheet = sheet_of(firm, rule.body)
  last = sheet.lines.keys()[sheet.lines.size - 1]
  sheet.may_precede(firm, :named(last), [rule.parameters[0].name])
}

// Returns true if the step uses a rule whose date depends on a count that a restart might not move.
pub fn Sheet.may_keep_a_count(self, firm: Firm, step: Str) -> Bool {
  :use(call) = @lines[step].formula else return false
  rule = firm.rules[call.name]
  may_keep_a_count(firm, rule, [rule.parameters[0].name])
}

// `moved` names the parameters that are sure to be on or after the restart.
fn may_keep_a_count(firm: Firm, rule: Routine, moved: [Text]) -> Bool {
  sheet = sheet_of(firm, rule.body)
  last = When.named(sheet.lines.keys()[sheet.lines.size - 1])
  sheet.lines.any(
    (name, line) => sheet.leads_to(last, name) and match line.formula {
      :count(term) => sheet.may_precede(firm, term.start, moved)
      :use(call) => {
        inner = firm.rules[call.name]
        var passed = List<Text>()
        for at, argument in [Argument.date(call.start)] + call.others {
          if argument is :date(when) and not sheet.may_precede(firm, when, moved) {
            passed.push(inner.parameters[at].name)
          }
        }

        may_keep_a_count(firm, inner, passed)
      }
      else => false
    }
  )
}

fn Sheet.may_precede(self, firm: Firm, when: When, moved: [Text]) -> Bool {
  :named(name) = when else return true
  line = @lines.get(name) else return not moved.has(name)
  early = line.inputs().map(input => @may_precede(firm, input, moved))
  match line.formula {
    :given(_) => early[0]
    :count(term) => early[0] or term.is_backward
    :use(_) => early[0] or @may_go_back(firm, name)
    :earlier(_, _) => early[0] or early[1]
    :later(_, _) => early[0] and early[1]
    :choice(_, _, _, _) => early[1] or early[2]
  }
}

// Returns the dates that a step is derived from, which for a choice leaves out one branch.
fn Docket.needed(self, sheet: Sheet, line: Line) -> List<When> {
  inputs = line.inputs()
  :choice(_, days, _, _) = line.formula else return inputs
  day = @day(sheet, inputs[0]) else return [inputs[0]]
  [inputs[0], inputs[if @has(days, day) { 1 } else { 2 }]]
}

fn Docket.needs(self, sheet: Sheet, name: Str, step: Str) -> Bool {
  name == step
    or @needed(sheet, sheet.lines[name])
      .any(input => input is :named(next) and @needs(sheet, next, step))
}

fn Docket.day(self, sheet: Sheet, when: When) -> Int? {
  match when {
    :fixed(day) => day
    :named(name) => @answer(sheet, name)?.day
  }
}

// Returns none if the step has no date.
pub fn Docket.answer(self, sheet: Sheet, name: Str) -> Answer? {
  line = sheet.lines[name]
  var days = List<Int>()
  for input in @needed(sheet, line) { days.push(try @day(sheet, input)) }

  // A restart just moves the start, and never to an earlier day.
  var start = days[0]
  for restart in days.last_items(line.restarts.size) { start = max(start, restart) }
  match line.formula {
    :given(_) => Answer { day: start }
    :earlier(_, _) => Answer { day: min(start, days[1]) }
    :later(_, _) => Answer { day: max(start, days[1]) }
    :choice(_, _, _, _) => Answer { day: days[1] }
    :count(term) => @count(term, line.names.number(term.length), start)
    :use(call) => {
      rule = @firm.rules[call.name]
      var names = line.names.inside(rule, call)
      for index, parameter in names.dates.keys() {
        names.dates[parameter] = :fixed(if index == 0 { start } else { days[index] })
      }

      @last_answer(sheet_of(@firm, rule.body, names))
    }
  }
}

// Returns a rule's last date, with the rows of all the steps that it needs.
fn Docket.last_answer(self, sheet: Sheet) -> Answer? {
  last = sheet.lines.keys()[sheet.lines.size - 1]
  var rows = List<Row>()
  for name in sheet.lines.keys() {
    if @needs(sheet, last, name) { rows.extend(try @answer(sheet, name)?.rows) }
  }

  Answer { day: try @answer(sheet, last)?.day, rows }
}

fn Docket.is_void(self, sheet: Sheet, line: Line, mark: Mark) -> Bool {
  line.restarts.any(when => @day(sheet, when) is some(restart) and restart > mark.day)
}

// Returns the day of each restart that moves no date, and whether it voids one of the step's marks.
pub fn Docket.early_restarts(self, sheet: Sheet, name: Str) -> List<(Int, Bool)> {
  line = sheet.lines[name]
  has_date = @answer(sheet, name) is not none
  marked = line.marks.map(mark => mark.day) + line.archived
  days = line.restarts.filter_map(when => @day(sheet, when))
  start = @day(sheet, line.operands()[0]) else return []
  days.filter(day => day <= start).map(day => (day, has_date and marked.any(mark => mark < day)))
}

// Returns what's written after a step's date. Only an agenda has a `today`.
pub fn Docket.note(self, sheet: Sheet, name: Str, today: Int? = none) -> Text {
  line = sheet.lines[name]
  due = @answer(sheet, name)?.day else return ""
  all = line.marks + line.archived.map(day => Mark { word: "archived", day })
  made = all.filter(mark => mark.day <= (today else mark.day))
  marks = made.sorted_by(mark => (mark.word != "met", mark.word != "waived", mark.day))
  for mark in marks {
    if @is_void(sheet, line, mark) { continue }
    late = if mark.word == "met" and mark.day > due { " LATE" } else { "" }
    return ", {mark.word}{late} {date(mark.day)}"
  }

  if marks.is_empty() { "" } else { ", reopened" }
}

pub data Due { case: Text, court: Text, deadline: Text, day: Int?, note: Text }

pub fn all_due(firm: Firm, today: Int? = none) -> List<Due> {
  var all = List<Due>()
  for case in firm.cases {
    docket = docket_of(firm, case)
    sheet = sheet_of(firm, case.body)
    for deadline, line in sheet.lines {
      if not line.is_deadline { continue }
      day = docket.answer(sheet, deadline)?.day
      note = docket.note(sheet, deadline, today)
      all.push(Due { case: case.number, court: case.court, deadline, day, note })
    }
  }

  all
}

fn is_under(firm: Firm, court: Str, top: Str) -> Bool {
  court == top or (firm.courts[court].parent is some(parent) and is_under(firm, parent, top))
}

// Returns the deadlines of an agenda, in order.
pub fn agenda_of(firm: Firm, today: Int, days: Int, court: Text?) -> List<Due> {
  all = all_due(firm, today).filter(it => is_under(firm, it.court, court else it.court))
  var listed = all.filter(it => it.day is none)
  first = all.filter_map(it => it.day).min() else return listed
  for day in first..=today + days {
    listed.append(all.filter(it => it.day == day and it.note is "" | ", reopened"))
  }

  listed
}

pub fn time_left(firm: Firm, due: Due, today: Int) -> Text {
  last = due.day else return "NO DATE"
  if last < today { return "OVERDUE" }
  if last == today { return "TODAY" }
  case = firm.cases.first_where(it => it.number == due.case) else panic("a deadline has a case")
  docket = docket_of(firm, case)
  var count = 0
  for day in today + 1..=last {
    if not docket.has(:listed(:closed), day) and not docket.has(:listed(:suspended), day) {
      count += 1
    }
  }

  if count == 1 { "1 working day" } else { "{count} working days" }
}
