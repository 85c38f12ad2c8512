// A firm's files as plain data, for the model, and how they're written out as source text.
// Nothing here comes from the program. Days are counted from 1970-01-01.
import time

pub type Listed = closed | suspended | short_hours

pub type Days =
  | every_day
  | weekly(weekday: Int)  // Monday is 1.
  | monthly(weeks_before: Int, weekday: Int)
  | last_in_month(weekday: Int)
  | season(from: Int, to: Int)  // Only the month and the day of each end matter.
  | easter(offset: Int)
  | period(from: Int, to: Int)
  | since(Box<Days>, Int)
  | until(Box<Days>, Int)
  | listed(Listed)
  | named(Text)
  | any_of(List<Days>)
  | all_of(List<Days>)
  | except(List<Days>)

pub data Listing { calendar: Listed, days: Days, label: Text }
pub data Court { parent: Text?, listings: List<Listing> }
pub data Announcement { courts: List<Text>, listings: List<Listing> }

pub type When = fixed(Int) | named(Text)
pub type HowMany = exactly(Int) | named(Text)
pub type Argument = date(When) | number(HowMany)

// The use of a rule or a chain.
pub data Call { name: Text, start: When, others: List<Argument> }

pub data Term {
  length: HowMany,
  days: Days,
  start: When,
  is_backward: Bool,
  includes_start: Bool,
  ignores_suspensions: Bool,
}

pub type Formula =
  | given(When)
  | count(Term)
  | use(Call)
  | earlier(When, When)
  | later(When, When)
  | choice(When, Days, if_in: When, if_out: When)

pub type Statement =
  | step(name: Text, is_deadline: Bool, Formula)
  | restart(step: Text, on: When)
  | follow(Call, prefix: Text?)
  | mark(step: Text, Mark)
  | archive(day: Int)

pub data Mark { word: Text, day: Int }

pub data Parameter { name: Text, is_number: Bool }

// A rule or a chain.
pub data Routine { parameters: List<Parameter>, body: List<Statement> }

pub data Case { number: Text, court: Text, listings: List<Listing>, body: List<Statement> }

pub data Firm {
  horizon: Int,
  calendars: Map<Text, Days> = Map(),
  courts: Map<Text, Court> = Map(),
  rules: Map<Text, Routine> = Map(),
  chains: Map<Text, Routine> = Map(),
  cases: List<Case> = [],
  announcements: List<Announcement> = [],
}

pub fn date(day: Int) -> time.Date { time.Date.from_day_number(day) }

const weekdays: List<Text> = [
  "monday", "tuesday", "wednesday", "thursday", "friday", "saturday", "sunday",
]

const ordinals: List<Text> = ["first", "second", "third", "fourth"]

fn day_of_year(day: Int) -> Text {
  "{time.month_names[date(day).month - 1].lower_ascii()} {date(day).day}"
}

fn Days.source(self) -> Text {
  match self {
    :every_day => "every day"
    :weekly(weekday) => weekdays[weekday - 1]
    :monthly(weeks_before, weekday) => "{ordinals[weeks_before]} {weekdays[weekday - 1]}"
    :last_in_month(weekday) => "last {weekdays[weekday - 1]}"
    :season(from, to) if from == to => day_of_year(from)
    :season(from, to) => "{day_of_year(from)} to {day_of_year(to)}"
    :easter(0) => "easter"
    :easter(offset) => "easter {if offset < 0 { "-" } else { "+" }} {offset.abs()}"
    :period(from, to) if from == to => "{date(from)}"
    :period(from, to) => "{date(from)} to {date(to)}"
    :since(days, from) => "({days.source()} since {date(from)})"
    // `until` is refused straight after a single date, so even one day is written as a range.
    :until(:period(from, last), to) => "({date(from)} to {date(last)} until {date(to)})"
    :until(days, to) => "({days.source()} until {date(to)})"
    :listed(calendar) => calendar.name
    :named(name) => name
    :any_of(parts) => "({parts.map(part => part.source()).join(" or ")})"
    :all_of(parts) => "({overlap_source(parts)})"
    :except(parts) => "({parts.map(part => part.source()).join(" except ")})"
  }
}

// `and` can't join two items of one kind.
type Kind = fixed | weekly | yearly | easter

fn Days.kind(self) -> Kind? {
  match self {
    :period(_, _) => :fixed
    :weekly(_) => :weekly
    :season(_, _) => :yearly
    :easter(_) => :easter
    :since(days, _) | :until(days, _) => days.kind()
    else => none
  }
}

// A second item of one kind is written as a combination, which has the same days.
fn overlap_source(parts: [Days]) -> Text {
  var written = List<Text>()
  for at, part in parts {
    is_second = part.kind() is some(kind) and parts[..at].any(other => other.kind() == kind)
    written.push(if is_second { "(every day and {part.source()})" } else { part.source() })
  }

  written.join(" and ")
}

fn listings_source(listings: [Listing]) -> Text {
  lines = listings.map(it => "  {it.calendar.name}: {it.days.source()} as \"{it.label}\"\n")
  lines.join("")
}

pub fn Announcement.source(self) -> Text {
  "announce in {@courts.join(", ")} \{\n{listings_source(@listings)}}\n"
}

fn When.source(self) -> Text {
  match self {
    :fixed(day) => "{date(day)}"
    :named(name) => name
  }
}

fn HowMany.source(self) -> Text {
  match self {
    :exactly(number) => "{number}"
    :named(name) => name
  }
}

fn Call.source(self) -> Text {
  others = @others.map(argument => match argument {
    :date(when) => ", {when.source()}"
    :number(how_many) => ", {how_many.source()}"
  })

  "{@name}({@start.source()}{others.join("")})"
}

fn Term.source(self) -> Text {
  var text = if @length is :exactly(1) { "first " } else { "{@length.source()} " }
  text.add(if @days is :every_day { "days " } else { "{@days.source()} days " })
  if @includes_start { text.add("on or ") }
  text.add("{if @is_backward { "before" } else { "after" }} {@start.source()}")
  if @ignores_suspensions { text.add(" ignoring suspensions") }
  text
}

fn Formula.source(self) -> Text {
  match self {
    :given(when) => when.source()
    :count(term) => term.source()
    :use(call) => call.source()
    :earlier(a, b) => "earlier of {a.source()} and {b.source()}"
    :later(a, b) => "later of {a.source()} and {b.source()}"
    :choice(when, days, if_in, if_out) => {
      "if {when.source()} is in {days.source()} then {if_in.source()} else {if_out.source()}"
    }
  }
}

fn Statement.source(self) -> Text {
  match self {
    :step(name, is_deadline, formula) => {
      "{if is_deadline { "deadline" } else { "date" }} {name} = {formula.source()}"
    }
    :restart(step, on) => "restart {step} on {on.source()}"
    :follow(call, some(prefix)) => "follow {call.source()} as {prefix}"
    :follow(call, none) => "follow {call.source()}"
    :mark(step, mark) => "{mark.word} {step} on {date(mark.day)}"
    :archive(day) => "archived on {date(day)}"
  }
}

fn body_source(body: [Statement]) -> Text {
  body.map(statement => "  {statement.source()}\n").join("")
}

fn Routine.source(self) -> Text {
  parameters = @parameters.map(it => if it.is_number { "{it.name}: number" } else { it.name })
  "({parameters.join(", ")}) \{\n{body_source(@body)}}\n"
}

// The first announcement comes before the cases, and the others come after them.
pub fn Firm.source(self) -> Text {
  var text = "court calendar short_hours\n"
  for name, days in @calendars { text.add("calendar {name} = {days.source()}\n") }
  for name, court in @courts {
    under = if court.parent is some(parent) { " under {parent}" } else { "" }
    text.add("court {name}{under} \{\n{listings_source(court.listings)}}\n")
  }

  for name, rule in @rules { text.add("rule {name}{rule.source()}") }
  for name, chain in @chains { text.add("chain {name}{chain.source()}") }
  if @announcements.first() is some(first) { text.add(first.source()) }
  for case in @cases {
    text.add("case \"{case.number}\" in {case.court} \{\n")
    text.add("{body_source(case.body)}{listings_source(case.listings)}}\n")
  }

  for index, announcement in @announcements {
    if index > 0 { text.add(announcement.source()) }
  }

  text
}
