// What closures and suspensions can and can't do to a count. Nothing here runs: these are proofs
// that compare one count with another.
import ./calendar { Calendar, includes }
import ./count { Count, counted_before, ends_at, is_barren }
import ./day { Day, Length }
import ./stream { counts }

spec fn differ_only_in_calendar(a: Count, b: Count) -> Bool {
  a.walk == b.walk and a.from == b.from and a.length == b.length
}

// Closing more days never makes a count end sooner.
pub proof fn closure_never_shortens(before: Count, after: Count, horizon: Length) {
  require differ_only_in_calendar(before, after)
  require every day: Day {
    if includes(after.calendar, day) { includes(before.calendar, day) }
  }

  claim if before.run(horizon) is :reached(_, was) and after.run(horizon) is :reached(_, now) {
    was <= now
  }
}

// A count depends on which days are excluded, and not on how many reasons exclude them. So closing
// a day that was already excluded moves nothing, and nor does closing one after the count's end.
pub proof fn excluded_twice_is_skipped_once(before: Count, after: Count, horizon: Length) {
  require differ_only_in_calendar(before, after)
  claim if before.run(horizon) is :reached(_, end) and agree_through(before, after, end) {
    after.run(horizon) == before.run(horizon)
  }

  if before.run(horizon) is :reached(_, end) and agree_through(before, after, end) {
    match after.run(horizon) {
      :reached(_, other) => ends_only_once(after, end, other)
      :stopped(_, at) => if end < at {
        counted_only_grows(after, end + 1, at)
      } else {
        // The first count crossed this stretch, so it has a day that counts in both.
        prove not is_barren(before, at, horizon)
        prove not is_barren(after, at, horizon)
      }
    }
  }
}

// However long a suspension is, the count comes out of it with just the days that it had going in.
pub proof fn suspension_only_pauses(
  count: Count,
  running: Calendar,
  suspended: Calendar,
  from: Int,
  to: Int,
) {
  require count.calendar == running.without(suspended), from <= to
  require every at in from..to { counts(suspended, count.walk, at) }
  claim counted_before(count, to) == counted_before(count, from)
}

spec fn agree_through(a: Count, b: Count, end: Int) -> Bool {
  every at in a.from..=end {
    counts(a.calendar, a.walk, at) == counts(b.calendar, b.walk, at)
  }
}

proof fn counted_only_grows(count: Count, from: Int, to: Int) {
  require from <= to
  decreases to - from
  claim counted_before(count, from) <= counted_before(count, to)

  if from < to { counted_only_grows(count, from, to - 1) }
}

proof fn ends_only_once(count: Count, a: Int, b: Int) {
  require ends_at(count, a), ends_at(count, b)
  claim a == b
}
