// A calendar as a lazy stream of days, and counting along it. No day is looked at until the next
// one is asked for, and a long stretch of days that are all alike is passed in one step.
import ./calendar { Calendar, Stretch, includes }
import ./day { Day, Length, Period, date_of, first_day, last_day, only }

// Finding a stretch costs more than testing a day, and most are short. So it's tried only this
// often.
const stretch_interval = 16

pub type Direction = forward | backward

// A path through time. Its day at position 0 is the origin.
pub data Walk { origin: Day, direction: Direction }

// A distance along a walk. The largest is just past the last day that there is.
pub type Position = Int where 0 <= it <= last_day - first_day + 1

// Returns none for a position that's outside the years 0 to 9999.
pub fn Walk.day_at(self, position: Position) -> Day? {
  claim if result is some(day) { day == date_at(self, position) }
  claim (result is not none) == (first_day <= date_at(self, position) <= last_day)

  Day.of(if @direction is :forward { @origin + position } else { @origin - position })
}

// Returns the position just past a period that the walk has reached.
fn Walk.leaves(self, period: Period) -> Position {
  1 + if @direction is :forward { period.to - @origin } else { @origin - period.from }
}

pub spec fn date_at(walk: Walk, position: Int) -> Int {
  if walk.direction is :forward { walk.origin + position } else { walk.origin - position }
}

pub spec fn counts(calendar: Calendar, walk: Walk, position: Int) -> Bool {
  day = date_at(walk, position)
  first_day <= day <= last_day and includes(calendar, day)
}

// The number of the calendar's days at the positions `from..to`.
pub spec fn tally(calendar: Calendar, walk: Walk, from: Int, to: Int) -> Int {
  decreases to - from
  claim result >= 0

  if to <= from { return 0 }
  tally(calendar, walk, from, to - 1) + if counts(calendar, walk, to - 1) { 1 } else { 0 }
}

// Why a stream has no next day.
pub type Limit = horizon | end_of_time

// The days from `at` on are all in the calendar, at least up to the one before `end`.
pub type Search = found(at: Position, end: Position) | stopped(Limit)

// Looks for the first of the calendar's days, at `from` or later, in at most `horizon` days.
pub fn search(calendar: Calendar, walk: Walk, from: Position, horizon: Length) -> Search {
  claim terminates
  claim match result {
    :found(at, end) => from <= at < from + horizon
      and at < end
      and (every next in at..end { counts(calendar, walk, next) })
      and every skipped in from..at { not counts(calendar, walk, skipped) }
    :stopped(_) => every at in from..from + horizon { not counts(calendar, walk, at) }
  }

  var at = from
  while at < from + horizon {
    day = walk.day_at(at) else return :stopped(:end_of_time)

    // The `+ 1` keeps position 0 from trying a stretch. Every `on or after` count starts there, and
    // most are over in a day or two.
    stretch = if (at + 1) % stretch_interval == 0 {
      calendar.stretch_at(day)
    } else {
      Stretch { is_in: calendar.has(day), days: only(day) }
    }

    end = walk.leaves(stretch.days)
    if stretch.is_in { return :found(at, end) }
    at = end
  }

  :stopped(:horizon)
}

// The days of a calendar that lie on a walk.
pub type Stream {
  pub readonly calendar: Calendar,
  pub readonly walk: Walk,
  pub readonly horizon: Length,
  pub readonly position: Position = 0,  // Everything before this has been produced or skipped.
  found_until: Position = 0,            // The last search found all the days up to here.
}
  claim every at in @position..@found_until { counts(@calendar, @walk, at) }

pub fn Stream.new(
  take calendar: Calendar,
  walk: Walk,
  position: Position,
  horizon: Length,
) -> Stream {
  Stream { calendar, walk, horizon, position }
}

pub type Next = day(Day) | stopped(Limit)

// Produces the next day. A stream that has stopped stays where its last search began.
pub fn Stream.next(edit self) -> Next {
  if @position >= @found_until {
    match search(@calendar, @walk, @position, @horizon) {
      :stopped(limit) => return :stopped(limit)
      :found(at, end) => {
        @position = at
        @found_until = end
      }
    }
  }

  day = @walk.day_at(@position) else panic("a day that was found exists")
  @position += 1
  :day(day)
}

// Says why a search that began at the position `from` found nothing.
pub fn describe_stop(limit: Limit, walk: Walk, from: Position, horizon: Length) -> Text {
  if limit is :end_of_time { return "no suitable day within the years 0000 to 9999" }
  start = walk.day_at(from) else panic("a search that reached its horizon began on a real day")
  way = if walk.direction is :forward { "from" } else { "back from" }
  "no suitable day within the horizon of {horizon.with_noun("day", "days")} {way} {date_of(start)}"
}
