// A calendar is an endless set of days. It's kept as a formula, and never as a list of dates.
import ./day { Day, Period, all_time }
import ./index { Index }
import ./pattern { Pattern }

pub type Calendar =
  | pattern(Pattern)
  | either(Frozen<Calendar>, Frozen<Calendar>)
  | both(Frozen<Calendar>, Frozen<Calendar>)
  | except(Frozen<Calendar>, Frozen<Calendar>)
  | labeled(Text, Frozen<Calendar>)  // The label is the reason that's given for these days.
  | listed(Text)  // Each court lists its own days under this name. `fill` puts them in.
  | indexed(Frozen<Index>)  // A long list of days, none of which depends on the court.
  | empty

// What it means for a day to be in a calendar.
pub spec fn includes(calendar: Calendar, day: Day) -> Bool {
  match calendar {
    :pattern(pattern) => pattern.has(day)
    :either(left, right) => includes(left, day) or includes(right, day)
    :both(left, right) => includes(left, day) and includes(right, day)
    :except(kept, removed) => includes(kept, day) and not includes(removed, day)
    :labeled(_, inner) => includes(inner, day)
    :indexed(index) => includes(index.written, day)
    :listed(_) | :empty => false
  }
}

// What it means for a day to be one that a court lists under a name.
pub spec fn is_listed(listed: Map<Text, Calendar>, name: Text, day: Day) -> Bool {
  listed.get(name) is some(days) and includes(days, day)
}

// What it means for a day to be in a calendar in one court, given the days that the court lists.
pub spec fn includes_in(calendar: Calendar, listed: Map<Text, Calendar>, day: Day) -> Bool {
  match calendar {
    :pattern(pattern) => pattern.has(day)
    :either(left, right) => includes_in(left, listed, day) or includes_in(right, listed, day)
    :both(left, right) => includes_in(left, listed, day) and includes_in(right, listed, day)
    :except(kept, removed) =>
      includes_in(kept, listed, day) and not includes_in(removed, listed, day)
    :labeled(_, inner) => includes_in(inner, listed, day)
    :indexed(index) => includes(index.written, day)
    :listed(name) => is_listed(listed, name, day)
    :empty => false
  }
}

pub fn Calendar.has(self, day: Day) -> Bool {
  claim result == includes(self, day)

  match self {
    :pattern(pattern) => pattern.has(day)
    :either(left, right) => left.has(day) or right.has(day)
    :both(left, right) => left.has(day) and right.has(day)
    // Suspensions are removed last, so this order passes a long one without testing every closure.
    :except(kept, removed) => not removed.has(day) and kept.has(day)
    :labeled(_, inner) => inner.has(day)
    :indexed(index) => index.has(day)
    :listed(_) | :empty => false
  }
}

// Days in a row that are all in a calendar, or all outside it.
pub data Stretch { is_in: Bool, days: Period }

pub fn Stretch.limited_to(self, period: Period) -> Stretch {
  Stretch { ..self, days: @days.overlap(period) }
}

// Returns a stretch that has the day. A part that settles the answer sets the length by itself, so
// a long suspension is one stretch, whatever else is going on. An answer that takes both parts
// lasts only as long as both of theirs do.
pub fn Calendar.stretch_at(self, day: Day) -> Stretch {
  claim result.days.has(day)
  claim every other: Day {
    if result.days.has(other) { includes(self, other) == result.is_in }
  }

  match self {
    :pattern(pattern) => Stretch { is_in: pattern.has(day), days: pattern.steady_around(day) }
    :either(left, right) => {
      first = left.stretch_at(day)
      if first.is_in { return first }
      second = right.stretch_at(day)
      if second.is_in { second } else { second.limited_to(first.days) }
    }
    :both(left, right) => {
      first = left.stretch_at(day)
      if not first.is_in { return first }
      second = right.stretch_at(day)
      if second.is_in { second.limited_to(first.days) } else { second }
    }
    :except(kept, removed) => {
      first = removed.stretch_at(day)
      if first.is_in { return Stretch { ..first, is_in: false } }
      second = kept.stretch_at(day)
      if second.is_in { second.limited_to(first.days) } else { second }
    }
    :labeled(_, inner) => inner.stretch_at(day)
    :indexed(index) => index.stretch_at(day)
    :listed(_) | :empty => Stretch { is_in: false, days: all_time }
  }
}

pub fn Calendar.without(take self, take removed: Calendar) -> Calendar {
  claim every day: Day {
    includes(result, day) == (includes(old self, day) and not includes(old removed, day))
  }

  :except(Frozen.of(self), Frozen.of(removed))
}

pub fn Calendar.within(take self, take other: Calendar) -> Calendar {
  :both(Frozen.of(self), Frozen.of(other))
}

pub fn Calendar.with_label(take self, label: Str) -> Calendar { :labeled(label, Frozen.of(self)) }

// Returns the days that are in any of the parts. The tree is balanced, so that a list of thousands
// of closures doesn't need a deep stack.
pub fn union(parts: [Calendar]) -> Calendar {
  claim every day: Day {
    includes(result, day) == any part in parts { includes(part, day) }
  }

  if parts.size == 0 { return :empty }
  if parts.size == 1 { return parts[0] }
  middle = parts.size / 2
  :either(Frozen.of(union(parts[..middle])), Frozen.of(union(parts[middle..])))
}

// Returns the days that are in all of the parts, as a balanced tree too.
pub fn intersection(parts: [Calendar]) -> Calendar {
  claim every day: Day {
    includes(result, day) == every part in parts { includes(part, day) }
  }

  if parts.size == 0 { return :pattern(:every_day) }
  if parts.size == 1 { return parts[0] }
  middle = parts.size / 2
  intersection(parts[..middle]).within(intersection(parts[middle..]))
}

// The calendar itself, and all that it's made of.
pub spec fn parts_of(calendar: Calendar) -> [Calendar] {
  [calendar] + match calendar {
    :either(left, right) | :both(left, right) | :except(left, right) =>
      parts_of(left) + parts_of(right)
    :labeled(_, inner) => parts_of(inner)
    :indexed(index) => parts_of(index.written)
    :pattern(_) | :listed(_) | :empty => []
  }
}

// Returns true if the calendar, or any part of it, passes the test.
pub fn Calendar.has_part(self, test: fn(Calendar) -> Bool) -> Bool {
  claim result == any part in parts_of(self) { test(part) }

  if test(self) { return true }
  match self {
    :either(left, right) | :both(left, right) | :except(left, right) => {
      left.has_part(test) or right.has_part(test)
    }
    :labeled(_, inner) => inner.has_part(test)
    :indexed(index) => index.written.has_part(test)
    :pattern(_) | :listed(_) | :empty => false
  }
}

pub fn Calendar.depends_on_court(self) -> Bool { @has_part(part => part is :listed(_)) }

// Returns the calendar as it is in one court, given the days that the court lists under each name.
pub fn Calendar.fill(self, listed: Map<Text, Calendar>) -> Calendar {
  claim every day: Day { includes(result, day) == includes_in(self, listed, day) }

  match self {
    :listed(name) => listed.get(name) else :empty
    :either(left, right) => :either(Frozen.of(left.fill(listed)), Frozen.of(right.fill(listed)))
    :both(left, right) => left.fill(listed).within(right.fill(listed))
    :except(kept, removed) => kept.fill(listed).without(removed.fill(listed))
    :labeled(label, inner) => inner.fill(listed).with_label(label)
    :pattern(_) | :indexed(_) | :empty => self
  }
}
