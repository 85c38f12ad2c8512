// A slow, plain model of what a firm's files mean. It's written from README.md and NOTES.md, and
// uses none of the program's code.
import time
import ./firm { Case, Days, Firm, Formula, Listed, Listing, Statement, Term, When, date }

// Gauss's rule, which is right from 1982 to 2048.
fn is_easter(day: Int) -> Bool {
  year = date(day).year
  moon = (19 * (year % 19) + 24) % 30
  to_sunday = (2 * (year % 4) + 4 * (year % 7) + 6 * moon + 5) % 7
  day == time.Date { year, month: 3, day: 22 }.day_number() + moon + to_sunday
}

// How far the year has to turn to get from one day's month and day to another's.
fn turn(from: Int, to: Int) -> Int {
  (100 * (date(to).month - date(from).month) + date(to).day - date(from).day).floor_mod(1200)
}

// What one case is derived against.
pub data Docket { calendars: Map<Text, Days>, listings: List<Listing>, horizon: Int }

pub fn docket_of(firm: Firm, case: Case) -> Docket {
  var listings = copy case.listings, court: Text? = case.court
  while court is some(name) {
    listings.extend(firm.courts[name].listings)
    for announcement in firm.announcements {
      if announcement.courts.has(name) { listings.extend(announcement.listings) }
    }

    court = firm.courts[name].parent
  }

  Docket { calendars: firm.calendars, listings, horizon: firm.horizon }
}

fn Docket.has(self, days: Days, day: Int) -> Bool {
  match days {
    :every_day => true
    :weekly(weekday) => date(day).weekday() == weekday
    :monthly(weeks_before, weekday) => date(day).weekday() == weekday
      and date(day - 7 * weeks_before).month == date(day).month
      and date(day - 7 * weeks_before - 7).month != date(day).month
    :last_in_month(weekday) =>
      date(day).weekday() == weekday and date(day + 7).month != date(day).month
    :season(from, to) => turn(from, day) <= turn(from, to)
    :easter(offset) => is_easter(day - offset)
    :period(from, to) => from <= day <= to
    :since(inner, from) => day >= from and @has(inner, day)
    :until(inner, to) => day <= to and @has(inner, day)
    :listed(calendar) => not @labels(calendar, day).is_empty()
    :named(name) => @has(@calendars[name], day)
    :any_of(parts) => parts.any(part => @has(part, day))
    :all_of(parts) => parts.all(part => @has(part, day))
    :except(parts) => @has(parts[0], day) and not parts[1..].any(part => @has(part, day))
  }
}

// Returns the labels of the listings that put a day in a court calendar.
fn Docket.labels(self, calendar: Listed, day: Int) -> List<Text> {
  @listings.filter(it => it.calendar == calendar and @has(it.days, day)).map(it => it.label)
}

// A day that a count passes over, and how its line of the day-by-day count begins.
pub data Row { day: Int, verdict: Text }

// A step's date, and the days that its last count passed over.
pub data Answer { day: Int, rows: List<Row> = [] }

// Returns none if the count finds too long a gap.
fn Docket.count(self, term: Term, start: Int) -> Answer? {
  step = if term.is_backward { -1 } else { 1 }
  var day = if term.includes_start { start } else { start + step }
  var rows = List<Row>(), counted = 0, gap = 0
  while gap < @horizon {
    is_paused = not term.ignores_suspensions and @has(:listed(:suspended), day)
    if is_paused or not @has(term.days, day) {
      gap += 1
      rows.push(Row { day, verdict: if is_paused { "paused" } else { "skipped" } })
    } else {
      gap = 0
      counted += 1
      rows.push(Row { day, verdict: "day {counted} of {term.length}" })
      if counted == term.length { return Answer { day, rows } }
    }

    day += step
  }

  none
}

pub data Line { is_deadline: Bool, formula: Formula, restarts: List<When> = [] }

// Steps by name, in the order they were written.
pub data Sheet { lines: Map<Text, Line> = Map() }

pub fn sheet_of(body: [Statement]) -> Sheet {
  var sheet = Sheet {}
  for statement in body {
    match statement {
      :step(name, is_deadline, formula) => sheet.lines[name] = Line { is_deadline, formula }
      :restart(step, on) => sheet.lines[step].restarts.push(on)
    }
  }

  sheet
}

// Returns true if the date is that step's, or might be derived from it by either branch of a
// choice.
pub fn Sheet.leads_to(self, when: When, step: Str) -> Bool {
  :named(name) = when else return false
  line = @lines[name]
  inputs: List<When> = match line.formula {
    :given(a) => [a]
    :count(term) => [term.start]
    :earlier(a, b) | :later(a, b) => [a, b]
    :choice(a, _, b, c) => [a, b, c]
  }

  name == step or (inputs + line.restarts).any(input => @leads_to(input, step))
}

pub fn Sheet.restartable(self) -> List<Text> {
  @lines.keys().filter(name => @lines[name].formula is :count(term) and not term.is_backward)
}

fn Docket.day(self, sheet: Sheet, when: When) -> Int? {
  match when {
    :fixed(day) => day
    :named(name) => @answer(sheet, name)?.day
  }
}

// A restart just moves the start, and never to an earlier day.
fn Docket.restarted(self, sheet: Sheet, start: When, restarts: [When]) -> Int? {
  var latest = try @day(sheet, start)
  for restart in restarts { latest = max(latest, try @day(sheet, restart)) }
  latest
}

pub fn Docket.answer(self, sheet: Sheet, name: Str) -> Answer? {
  line = sheet.lines[name]
  match line.formula {
    :given(when) => Answer { day: try @day(sheet, when) }
    :count(term) => @count(term, try @restarted(sheet, term.start, line.restarts))
    :earlier(a, b) => Answer { day: min(try @day(sheet, a), try @day(sheet, b)) }
    :later(a, b) => Answer { day: max(try @day(sheet, a), try @day(sheet, b)) }
    :choice(when, days, if_in, if_out) => {
      Answer {
        day: try @day(sheet, if @has(days, try @day(sheet, when)) { if_in } else { if_out }),
      }
    }
  }
}

pub data Due { case: Text, court: Text, deadline: Text, day: Int? }

pub fn all_due(firm: Firm) -> List<Due> {
  var all = List<Due>()
  for case in firm.cases {
    docket = docket_of(firm, case)
    sheet = sheet_of(case.body)
    for deadline, line in sheet.lines {
      if not line.is_deadline { continue }
      day = docket.answer(sheet, deadline)?.day
      all.push(Due { case: case.number, court: case.court, deadline, day })
    }
  }

  all
}
