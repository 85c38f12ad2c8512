// What can never happen to a step that's right, as meaning.stet defines that. Nothing here runs.
// The laws of restarts are in restart_laws.stet.
import ./book { Book, Case, suspended }
import ./calendar { Calendar, includes_in, is_listed }
import ./day { Day, Length }
import ./evaluate { Derivation }
import ./marks { Mark, MarkKind, Marks, Status }
import ./meaning { Scope }
import ./steps { Operand, Step }

// No date is ever derived from an error.
pub proof fn error_spreads(scope: Scope, step: Step, derivation: Derivation, input: Operand) {
  require scope.is_right(step, derivation), scope.needs(step, input)
  claim if scope.day(input) is none { derivation.outcome is :error(_) }
}

// However a case is marked or archived, its dates are derived from the same steps and the same
// days. A step can't read a mark, since it has none.
pub proof fn marks_change_no_date(
  scope: Scope,
  book: Book,
  case: Case,
  horizon: Length,
  marks: Marks,
) {
  claim scope.is_for(book, Case { ..case, marks }, horizon) == scope.is_for(book, case, horizon)
}

// A deadline is closed only if it has a date, and by a mark of its own or an `archived` line below
// it. That's been made by today, and never before any restart that was declared for the deadline.
pub proof fn never_closed_before_a_restart(
  scope: Scope,
  case: Case,
  index: Size,
  today: Day,
  status: Status,
) {
  require index < case.steps.size, scope.is_sound(case.steps)
  require scope.has_status(case, index, today, status)
  claim if status is :met(closed) | :met_late(closed) | :waived(closed) | :archived(closed) {
    closed <= today
      and scope.day(:step(index)) is not none
      and (case.archives(index, closed)
        or any kind: MarkKind { case.names(index, Mark { kind, day: closed }) })
      and every restart in case.steps[index].restarts {
        scope.day(restart.on) is some(day) and day <= closed
      }
  }
}

// An archived deadline that has a date is never left open, unless it restarts afterward.
pub proof fn archiving_leaves_nothing_open(
  scope: Scope,
  case: Case,
  index: Size,
  archived: Day,
  today: Day,
  status: Status,
) {
  require scope.is_sound(case.steps), scope.has_status(case, index, today, status)
  require case.archives(index, archived), archived <= today, scope.day(:step(index)) is not none
  require every restart in case.steps[index].restarts {
    scope.day(restart.on) is some(day) and day <= archived
  }

  claim status is :met(_) | :met_late(_) | :waived(_)
    or (status is :archived(day) and day <= archived)
}

// Nothing falls due on a suspended day, unless its count ignores suspensions, or on a closed day,
// if its count leaves those out.
pub proof fn never_due_on_an_excluded_day(scope: Scope, step: Step, derivation: Derivation) {
  require scope.is_right(step, derivation)
  claim if derivation.outcome is :date(due) and step.operation is :count(counting) {
    includes_in(counting.calendar, scope.setting.listed, due)
      and (counting.ignores_suspensions or not is_listed(scope.setting.listed, suspended, due))
  }
}

// The calendar uses a court calendar only to leave days out, as `every day except closed` does, if
// `is_kept` is true. If it's false, the calendar uses it only to add days.
spec fn only_excludes(calendar: Calendar, is_kept: Bool) -> Bool {
  match calendar {
    :either(left, right) | :both(left, right) =>
      only_excludes(left, is_kept) and only_excludes(right, is_kept)
    :except(kept, removed) => only_excludes(kept, is_kept) and only_excludes(removed, not is_kept)
    :labeled(_, inner) => only_excludes(inner, is_kept)
    :listed(_) => not is_kept
    :pattern(_) | :indexed(_) | :empty => true
  }
}

spec fn lists_more(before: Map<Text, Calendar>, after: Map<Text, Calendar>) -> Bool {
  every name: Text, day: Day {
    if is_listed(before, name, day) { is_listed(after, name, day) }
  }
}

proof fn listing_more_excludes_more(
  calendar: Calendar,
  is_kept: Bool,
  before: Map<Text, Calendar>,
  after: Map<Text, Calendar>,
  day: Day,
) {
  require only_excludes(calendar, is_kept), lists_more(before, after)
  claim includes_in(calendar, before, day) == includes_in(calendar, after, day)
    or includes_in(calendar, before, day) == is_kept
}

// When a court lists more days, a count from the same start never ends nearer to that start.
pub proof fn announcement_never_shortens(
  before: Scope,
  after: Scope,
  step: Step,
  start: Day,
  was: Derivation,
  now: Derivation,
) {
  require lists_more(before.setting.listed, after.setting.listed), before.numbers == after.numbers
  require before.gives(step, start, was.outcome, was.working),
    after.gives(step, start, now.outcome, now.working)
  claim if step.operation is :count(counting)
      and only_excludes(counting.calendar, true)
      and was.outcome is :date(old_due)
      and now.outcome is :date(new_due) {
    if counting.direction is :forward { old_due <= new_due } else { new_due <= old_due }
  }

  if step.operation is :count(counting) and only_excludes(counting.calendar, true) {
    prove every day: Day {
      if includes_in(counting.calendar, after.setting.listed, day) {
        includes_in(counting.calendar, before.setting.listed, day)
      }
    } by {
      listing_more_excludes_more(
        counting.calendar, true, before.setting.listed, after.setting.listed, day,
      )
    }
  }
}
