// The recurring days and fixed dates that calendars are built from.
import time
import ./day {
  Day, Period, Weekday, all_time, date_of, easter_in, first_day, last_day, month_around, only,
  weekday_of,
}

// A day of the year, such as December 25. February 29 is one, which most years don't have.
pub data MonthDay { month: time.Month, day: time.Day }

pub type Ordinal = first | second | third | fourth | last
pub type Offset = Int where first_day - last_day - 1 <= it <= last_day - first_day + 1

pub type Pattern =
  | every_day
  | weekly(Weekday)
  | monthly(Ordinal, Weekday)
  | yearly(MonthDay, MonthDay)  // Both ends are included, and it may run over the new year.
  | easter(Offset)
  | span(Day, Day)  // Both ends are included.

pub fn Pattern.has(self, day: Day) -> Bool {
  claim never panics

  match self {
    :every_day => true
    :weekly(weekday) => weekday_of(day) == weekday
    :monthly(ordinal, weekday) => weekday_of(day) == weekday and is_in_week(date_of(day), ordinal)
    :yearly(from, to) => is_in_season(date_of(day), from, to)
    :easter(offset) => Day.of(day - offset) is some(sunday) and is_easter(sunday)
    :span(from, to) => from <= day <= to
  }
}

// Returns a period around the day in which `has` is sure to give the same answer.
pub fn Pattern.steady_around(self, day: Day) -> Period {
  claim result.has(day)
  claim every other: Day {
    if result.has(other) { @has(other) == @has(day) }
  }

  match self {
    :every_day => all_time
    :span(from, _) if day < from => Period { from: first_day, to: from - 1 }
    :span(_, to) if day > to => Period { from: to + 1, to: last_day }
    :span(from, to) => Period { from, to }
    :yearly(from, to) if date_of(day).month != from.month and date_of(day).month != to.month =>
      month_around(day)
    :weekly(_) | :monthly(_, _) | :yearly(_, _) | :easter(_) => only(day)
  }
}

fn is_in_week(date: time.Date, ordinal: Ordinal) -> Bool {
  if ordinal is :last {
    return date.day + 7 > time.days_in_month(date.year, date.month)
  }

  (date.day - 1) / 7 == Int(ordinal)
}

fn is_in_season(date: time.Date, from: MonthDay, to: MonthDay) -> Bool {
  today = (date.month, date.day)
  start = (from.month, from.day)
  end = (to.month, to.day)
  if start <= end { start <= today and today <= end } else { start <= today or today <= end }
}

fn is_easter(day: Day) -> Bool {
  weekday_of(day) is :sunday and easter_in(date_of(day).year) == day
}

pub fn Pattern.describe(self) -> Text {
  match self {
    :every_day => "every day"
    :weekly(weekday) => weekday.title
    :monthly(ordinal, weekday) => "{ordinal.name} {weekday.title}"
    :yearly(from, to) if from == to => from.describe()
    :yearly(from, to) => "{from.describe()} to {to.describe()}"
    :easter(0) => "Easter"
    :easter(offset) => "Easter {if offset < 0 { "-" } else { "+" }} {offset.abs()}"
    :span(from, to) if from == to => "{date_of(from)}"
    :span(from, to) if to == last_day => "since {date_of(from)}"
    :span(from, to) if from == first_day => "until {date_of(to)}"
    :span(from, to) => "{date_of(from)} to {date_of(to)}"
  }
}

fn MonthDay.describe(self) -> Text { "{time.month_names[@month - 1]} {@day}" }
