// Says why a day is in a calendar, or why it isn't.
import ./calendar { Calendar, includes, parts_of }
import ./day { Day }

// Facts that make one reason together, such as "Friday" and "since 2027-01-01".
pub type Reason = List<Text>

const nothing_listed = "the court lists no such days"

pub spec fn mentions(reasons: [Reason], fact: Text) -> Bool {
  any reason in reasons { reason.has(fact) }
}

// The calendar is `every day`, perhaps with `since` or `until`, and no name or label stands for it.
spec fn is_every_day(calendar: Calendar) -> Bool {
  calendar is :pattern(:every_day)
    or (calendar is :both(days, :pattern(:span(_, _))) and is_every_day(days))
}

// The fact names one of the periods of such a calendar.
spec fn is_period(calendar: Calendar, fact: Text) -> Bool {
  calendar is :both(days, :pattern(period)) and (fact == period.describe() or is_period(days, fact))
}

// The fact names a part that puts the day in the calendar. A label stands for all that's under it.
// What puts a day in `every day except B` is whatever keeps it out of B.
spec fn puts_in(calendar: Calendar, day: Day, fact: Text) -> Bool {
  includes(calendar, day) and match calendar {
    :pattern(pattern) => fact == pattern.describe()
    :labeled(label, _) => fact == label
    :either(left, right) | :both(left, right) =>
      puts_in(left, day, fact) or puts_in(right, day, fact)
    :except(kept, removed) => if is_every_day(kept) {
      keeps_out(removed, day, fact) or is_period(kept, fact)
    } else {
      puts_in(kept, day, fact)
    }
    :indexed(index) => puts_in(index.written, day, fact)
    :listed(_) | :empty => false
  }
}

// The fact names an exception that removes the day, or a part that the day would have to be in.
pub spec fn keeps_out(calendar: Calendar, day: Day, fact: Text) -> Bool {
  not includes(calendar, day) and match calendar {
    :pattern(pattern) => fact == "not {pattern.describe()}"
    :labeled(label, inner) => if any part in parts_of(inner) { part is :except(_, _) } {
      keeps_out(inner, day, fact)
    } else {
      fact == "not {label}"
    }
    :either(left, right) | :both(left, right) =>
      keeps_out(left, day, fact) or keeps_out(right, day, fact)
    :except(kept, removed) => keeps_out(kept, day, fact) or puts_in(removed, day, fact)
    :indexed(index) => keeps_out(index.written, day, fact)
    :listed(_) | :empty => fact == nothing_listed
  }
}

// The fact is true of this part on this day, whatever the part does in a calendar.
spec fn is_true_of(part: Calendar, day: Day, fact: Text) -> Bool {
  match part {
    :pattern(pattern) => fact
      == if pattern.has(day) { pattern.describe() } else { "not {pattern.describe()}" }
    :labeled(label, inner) => fact == if includes(inner, day) { label } else { "not {label}" }
    :listed(_) | :empty => fact == nothing_listed
    :either(_, _) | :both(_, _) | :except(_, _) | :indexed(_) => false
  }
}

// Returns the names of all the parts that put the day in the calendar.
pub fn why_in(calendar: Calendar, day: Day) -> List<Reason> {
  claim (result.size > 0) == includes(calendar, day)
  claim every reason in result { reason.size > 0 }
  claim every fact: Text { mentions(result, fact) == puts_in(calendar, day, fact) }

  if not calendar.has(day) { return [] }
  match calendar {
    :pattern(pattern) => [[pattern.describe()]]
    :either(left, right) => why_in(left, day) + why_in(right, day)
    :both(left, right) => [(why_in(left, day) + why_in(right, day)).flat_map(reason => reason)]
    :except(kept, removed) => match periods_of_every_day(kept) {
      none => why_in(kept, day)
      some([]) => why_out(removed, day)
      some(periods) => [why_out(removed, day).flat_map(reason => reason) + periods]
    }
    :labeled(label, _) => [[label]]
    :indexed(index) => why_in(index.written, day)
    :listed(_) | :empty => []
  }
}

// "Every day" explains nothing, but the periods that it's limited to do. Returns none for any other
// calendar.
fn periods_of_every_day(calendar: Calendar) -> List<Text>? {
  claim (result is not none) == is_every_day(calendar)
  claim if result is some(periods) {
    every fact: Text { periods.has(fact) == is_period(calendar, fact) }
  }

  match calendar {
    :pattern(:every_day) => some([])
    :both(days, :pattern(period)) if period is :span(_, _) =>
      (try periods_of_every_day(days)) + [period.describe()]
    else => none
  }
}

// Returns every exception that removes the day, and every part that it would have to be in.
pub fn why_out(calendar: Calendar, day: Day) -> List<Reason> {
  claim (result.size > 0) == not includes(calendar, day)
  claim every reason in result { reason.size > 0 }
  claim every fact: Text { mentions(result, fact) == keeps_out(calendar, day, fact) }

  if calendar.has(day) { return [] }
  match calendar {
    :pattern(pattern) => [["not {pattern.describe()}"]]
    :either(left, right) | :both(left, right) => why_out(left, day) + why_out(right, day)
    :except(kept, removed) => why_out(kept, day) + why_in(removed, day)
    // "Carnival" says more than "not business", so a label doesn't hide the exceptions under it.
    :labeled(_, inner) if inner.has_part(part => part is :except(_, _)) => why_out(inner, day)
    :labeled(label, _) => [["not {label}"]]
    :indexed(index) => why_out(index.written, day)
    :listed(_) | :empty => [[nothing_listed]]
  }
}

// A day is never blamed on a holiday that it isn't, or said to be outside something that it's in.
pub proof fn no_reason_is_false(calendar: Calendar, day: Day, fact: Text) {
  require keeps_out(calendar, day, fact) or puts_in(calendar, day, fact)
  claim any part in parts_of(calendar) { is_true_of(part, day, fact) }

  match calendar {
    :either(left, right) | :both(left, right) | :except(left, right) => {
      if keeps_out(left, day, fact) or puts_in(left, day, fact) {
        no_reason_is_false(left, day, fact)
      } else if keeps_out(right, day, fact) or puts_in(right, day, fact) {
        no_reason_is_false(right, day, fact)
      } else {
        period_puts_in(left, day, fact)
      }
    }
    :labeled(_, inner) => if keeps_out(inner, day, fact) { no_reason_is_false(inner, day, fact) }
    :indexed(index) => no_reason_is_false(index.written, day, fact)
    :pattern(_) | :listed(_) | :empty => {}
  }
}

proof fn period_puts_in(calendar: Calendar, day: Day, fact: Text) {
  claim if includes(calendar, day) and is_period(calendar, fact) { puts_in(calendar, day, fact) }
}

// Writes each reason once.
pub fn show_reasons(reasons: [Reason]) -> Text {
  Set.of(reasons.map(reason => reason.join(" and "))).keys().join("; ")
}
