// Says why a day is in a calendar, or why it isn't.
import ./calendar { Calendar, includes }
import ./day { Day }

// Returns the names of all the parts that put the day in the calendar.
pub fn why_in(calendar: Calendar, day: Day) -> List<Text> {
  claim (result.size > 0) == includes(calendar, day)

  if not calendar.has(day) { return [] }
  match calendar {
    :pattern(pattern) => [pattern.describe()]
    :either(left, right) => why_in(left, day) + why_in(right, day)
    :both(left, right) => [(why_in(left, day) + why_in(right, day)).join(" and ")]
    :except(kept, _) => why_in(kept, day)
    :labeled(label, _) => [label]
    :listed(_) | :empty => []
  }
}

// Returns every exception that removes the day, and every part that it would have to be in.
pub fn why_out(calendar: Calendar, day: Day) -> List<Text> {
  claim (result.size > 0) == not includes(calendar, day)

  if calendar.has(day) { return [] }
  match calendar {
    :pattern(pattern) => ["not {pattern.describe()}"]
    :either(left, right) | :both(left, right) => why_out(left, day) + why_out(right, day)
    :except(kept, removed) => why_out(kept, day) + why_in(removed, day)
    // "Carnival" says more than "not business", so a label doesn't hide the exceptions under it.
    :labeled(_, inner) if inner.has_part(part => part is :except(_, _)) => why_out(inner, day)
    :labeled(label, _) => ["not {label}"]
    :listed(_) | :empty => ["the court lists no such days"]
  }
}
