// Counts days through a calendar.
import ./calendar { Calendar, includes }
import ./day { Day, Length }
import ./stream { Limit, Position, Stream, Walk, counts, date_at, tally }

// A count of `length` of a calendar's days.
pub data Count {
  calendar: Calendar,
  walk: Walk,
  from: Position,  // This is 1 to leave out the walk's origin, and 0 to let it be the first day.
  length: Length,
}

pub type Ending =
  | reached(day: Day, at: Position)
  | stopped(limit: Limit, at: Position)  // The search that found nothing began at `at`.

// The number of days that have been counted before the position `to`.
pub spec fn counted_before(count: Count, to: Int) -> Int {
  tally(count.calendar, count.walk, count.from, to)
}

// The position is that of the count's last day: it counts, and all the others came before it.
pub spec fn ends_at(count: Count, at: Int) -> Bool {
  at >= count.from
    and counts(count.calendar, count.walk, at)
    and counted_before(count, at) == count.length - 1
}

// No day counts for a whole horizon from the position `start`.
pub spec fn is_barren(count: Count, start: Int, horizon: Int) -> Bool {
  every at in start..start + horizon { not counts(count.calendar, count.walk, at) }
}

// A count ends on its last day, unless it first meets a whole horizon with no day that counts.
pub spec fn is_ending(count: Count, horizon: Length, ending: Ending) -> Bool {
  match ending {
    :reached(day, at) => day == date_at(count.walk, at)
      and includes(count.calendar, day)
      and ends_at(count, at)
      and every start in count.from..=at { not is_barren(count, start, horizon) }
    :stopped(_, at) => at >= count.from
      and counted_before(count, at) < count.length
      and is_barren(count, at, horizon)
  }
}

pub fn Count.run(self, horizon: Length) -> Ending {
  claim terminates
  claim is_ending(self, horizon, result)

  var days = Stream(@calendar, @walk, @from, horizon), counted = 0
  loop {
    decreases @length - counted
    invariant days.position >= @from and counted < @length
    invariant counted == counted_before(self, days.position)

    spec before = days.position
    match days.next() {
      :stopped(limit) => return :stopped(limit, days.position)
      :day(day) => {
        proof skipping_adds_nothing(self, before, days.position - 1)
        counted += 1
        if counted == @length { return :reached(day, days.position - 1) }
      }
    }
  }
}

proof fn skipping_adds_nothing(count: Count, from: Int, to: Int) {
  require from <= to, every at in from..to { not counts(count.calendar, count.walk, at) }
  decreases to - from
  claim counted_before(count, to) == counted_before(count, from)

  if from < to { skipping_adds_nothing(count, from, to - 1) }
}
