// Reads calendars.
//
//   calendar = term {"or" term} | term {"and" term} | term {"except" term}
//   term     = atom ["since" DATE] ["until" DATE] ["as" TEXT]
//   atom     = "(" calendar ")" | pattern | NAME
import scan { ParseError }
import time
import ./calendar { Calendar, intersection }
import ./day { Weekday, first_day, last_day }
import ./extent { extent_of }
import ./index { indexed_union }
import ./pattern { MonthDay, Ordinal, Pattern }
import ./tokens { Tokens }
import ./words { month_named, read_known }

// The calendars that have been defined so far, by name.
pub type Calendars = Map<Text, Calendar>

type Operator = either | both | except

// A reader takes two items of one kind that are joined by `and` for a list, and not an overlap.
table Kind | plural: Str {
  fixed    | "fixed dates"
  weekly   | "weekdays"
  yearly   | "days of the year"
  easter   | "Easter days"
}

// A name or a combination has no kind, whatever is in it.
data Term { days: Calendar, kind: Kind? = none }

fn kind_of(pattern: Pattern) -> Kind? {
  match pattern {
    :span(_, _) => :fixed
    :weekly(_) => :weekly
    :yearly(_, _) => :yearly
    :easter(_) => :easter
    :every_day | :monthly(_, _) => none
  }
}

pub fn read_calendar(edit tokens: Tokens, known: Calendars) -> Calendar {
  read_within_limits(edit tokens, known, read_formula)
}

// Reads a calendar that's a single pattern or name, or is in parentheses.
pub fn read_simple_calendar(edit tokens: Tokens, known: Calendars) -> Calendar {
  read_within_limits(edit tokens, known, read_atom)
}

fn read_within_limits(
  edit tokens: Tokens,
  known: Calendars,
  read: fn(edit Tokens, Calendars) -> Term fails ParseError | TooDeep,
) -> Calendar {
  start = tokens.position
  term = read(edit tokens, known) catch TooDeep(_) {
    fail tokens.error("parentheses are nested too deeply")
  }

  extent_of(term.days).check(tokens, start)
  term.days
}

// Operators have no precedence, since a reader could take `a except b or c` either way.
fn read_formula(edit tokens: Tokens, known: Calendars) -> Term {
  max_depth 1000  // This is only here to protect the stack.

  first = read_term(edit tokens, known)
  operator = next_operator(tokens) else return first
  var terms: List<Term> = [first]
  while next_operator(tokens) is some(next) {
    if next != operator {
      fail tokens.error("use parentheses to mix `or`, `and` and `except`")
    }

    at = tokens.position
    tokens.advance()
    term = read_term(edit tokens, known)
    if operator is :both and term.kind is some(kind) and terms.any(other => other.kind == kind) {
      fail tokens.error_at(
        at,
        "`and` keeps only the days that are in both, so to list {kind.plural}, use `or`",
      )
    }

    terms.push(term)
  }

  parts = terms.map(term => term.days)
  days = match operator {
    :either => indexed_union(parts)
    :both => intersection(parts)
    :except => parts[0].without(indexed_union(parts[1..]))
  }

  Term { days }
}

fn next_operator(tokens: Tokens) -> Operator? {
  match tokens.peek().text {
    "or" => :either
    "and" => :both
    "except" => :except
    else => none
  }
}

fn read_term(edit tokens: Tokens, known: Calendars) -> Term {
  var term = read_atom(edit tokens, known)
  start = tokens.position
  from = if tokens.eat("since") { tokens.date() } else { first_day }
  to = if tokens.eat("until") { tokens.date() } else { last_day }
  if to < from {
    fail tokens.error_at(start, "this period ends before it begins")
  }

  if tokens.position > start { term.days = term.days.within(:pattern(:span(from, to))) }
  if tokens.eat("as") { term.days = term.days.with_label(tokens.quoted()) }
  term
}

fn read_atom(edit tokens: Tokens, known: Calendars) -> Term {
  if tokens.eat("(") {
    inner = read_formula(edit tokens, known)
    tokens.need(")")
    return inner
  }

  if read_pattern(edit tokens) is some(pattern) {
    return Term { days: :pattern(pattern), kind: kind_of(pattern) }
  }

  Term { days: read_known(edit tokens, "a calendar", name => known.get(name)) }
}

// Returns none, and consumes nothing, if no pattern begins here.
fn read_pattern(edit tokens: Tokens) -> Pattern? {
  if tokens.peek().kind is :date(_) { return read_span(edit tokens) }
  if month_named(tokens.peek().text) is not none { return read_season(edit tokens) }
  if Weekday.from_name(tokens.peek().text) is not none { return :weekly(read_weekday(edit tokens)) }
  if Ordinal.from_name(tokens.peek().text) is some(ordinal) {
    tokens.advance()
    return :monthly(ordinal, read_weekday(edit tokens))
  }

  if tokens.eat("every") {
    tokens.need("day")
    return :every_day
  }

  if not tokens.eat("easter") { return none }
  if tokens.eat("+") { return :easter(tokens.number()) }
  :easter(if tokens.eat("-") { -tokens.number() } else { 0 })
}

fn read_weekday(edit tokens: Tokens) -> Weekday {
  weekday = Weekday.from_name(tokens.peek().text) else fail tokens.expected("a day of the week")
  tokens.advance()
  weekday
}

fn read_span(edit tokens: Tokens) -> Pattern {
  start = tokens.position
  from = tokens.date()
  if tokens.is_at("until") {
    fail tokens.error("`until` doesn't make a range of dates, so use `to`")
  }

  to = if tokens.eat("to") { tokens.date() } else { from }
  if to < from {
    fail tokens.error_at(start, "this period ends before it begins")
  }

  :span(from, to)
}

fn read_season(edit tokens: Tokens) -> Pattern {
  (from, to) = read_part_of_year(edit tokens)
  :yearly(from, if tokens.eat("to") { read_part_of_year(edit tokens).1 } else { to })
}

// Reads `july 9` or just `july`, and returns its first and last days.
fn read_part_of_year(edit tokens: Tokens) -> (MonthDay, MonthDay) {
  month = month_named(tokens.peek().text) else fail tokens.expected("a month")
  tokens.advance()
  longest = time.days_in_month(2000, month)  // 2000 was a leap year.
  :number(day) =
    tokens.peek().kind else return (MonthDay { month, day: 1 }, MonthDay { month, day: longest })

  if day > longest { fail tokens.error("that month never has a day {day}") }
  tokens.advance()
  (MonthDay { month, day }, MonthDay { month, day })
}
