// What can never happen to a step that's right, as meaning.stet defines that. Nothing here runs.
import ./book { Archiving, Book, Case, suspended }
import ./calendar { Calendar, includes_in, is_listed }
import ./day { Day, Length }
import ./evaluate { Derivation, RuleUse, Setting, Working }
import ./marks { Mark, Status }
import ./meaning { Scope, counts_from, feeds_result, is_sound_inside, scope_inside }
import ./restartable { Onward }
import ./rule { Rule }
import ./steps { Operand, Step }

// No date is ever derived from an error.
pub proof fn error_spreads(scope: Scope, step: Step, derivation: Derivation, input: Operand) {
  require scope.is_right(step, derivation), scope.needs(step, input)
  claim if scope.day(input) is none { derivation.outcome is :error(_) }
}

// A restarted step is just a new one that starts on the day of its latest restart. It keeps nothing
// from its first start, or from an earlier restart.
pub proof fn restart_begins_from_nothing(
  scope: Scope,
  step: Step,
  derivation: Derivation,
  latest: Day,
) {
  require scope.is_right(step, derivation),
    scope.starts_on(step, latest),
    step.operation.can_restart()
  claim scope.is_right(Step { ..step, start: :date(latest), restarts: [] }, derivation)
}

// Nobody has less than a full term after a restart.
pub proof fn restart_leaves_a_full_term(scope: Scope, step: Step, derivation: Derivation) {
  require scope.is_right(step, derivation)
  claim if derivation.outcome is :date(due) and step.operation is :count(counting) {
    every restart in step.restarts {
      scope.day(restart.on) is some(day)
        and scope.number(counting.length) is some(length)
        and due >= day + length - if counting.includes_start { 1 } else { 0 }
    }
  }
}

// Nothing falls due before a restart that was declared for it, whether it's a count or a rule.
pub proof fn never_due_before_a_restart(scope: Scope, step: Step, derivation: Derivation) {
  require scope.is_right(step, derivation), is_sound_inside(derivation.working, scope.setting)
  claim if derivation.outcome is :date(due) {
    every restart in step.restarts { scope.day(restart.on) is some(day) and day <= due }
  }

  rule_never_goes_back(derivation.working, scope.setting)
}

// A restart begins every count again: none that the date depends on starts before it.
pub proof fn restart_keeps_no_count(scope: Scope, step: Step, derivation: Derivation) {
  require scope.is_right(step, derivation), is_sound_inside(derivation.working, scope.setting)
  claim if derivation.outcome is :date(_) {
    every restart in step.restarts {
      scope.day(restart.on) is some(day) and counts_from(derivation.working, scope.setting, day)
    }
  }

  if derivation.outcome is :date(_)
      and step.operation is :apply(_, _)
      and derivation.working is :applied(used) {
    prove every restart in step.restarts {
      scope.day(restart.on) is some(day) and counts_from(derivation.working, scope.setting, day)
    } by {
      if scope.day(restart.on) is some(day) {
        use_keeps_no_count(derivation.working, scope.setting, used.rule.onward, day)
      }
    }
  }
}

// Whatever marks a step has, the same date is right for it.
pub proof fn marks_change_no_date(
  scope: Scope,
  step: Step,
  derivation: Derivation,
  marks: List<Mark>,
) {
  claim scope.is_right(Step { ..step, marks }, derivation) == scope.is_right(step, derivation)
}

// However a case is archived, its dates are derived from the same steps and the same days.
pub proof fn archiving_changes_no_date(
  scope: Scope,
  book: Book,
  case: Case,
  horizon: Length,
  archivings: List<Archiving>,
) {
  claim scope.is_for(book, Case { ..case, archivings }, horizon)
    == scope.is_for(book, case, horizon)
}

// A deadline is closed only if it has a date, and by a mark of its own or an `archived` line below
// it. That's been made by today, and never before any restart that was declared for the deadline.
pub proof fn never_closed_before_a_restart(
  scope: Scope,
  case: Case,
  index: Size,
  today: Day,
  status: Status,
) {
  require index < case.steps.size, scope.is_sound(case.steps)
  require scope.has_status(case, index, today, status)
  claim if status is :met(closed) | :met_late(closed) | :waived(closed) | :archived(closed) {
    closed <= today
      and scope.day(:step(index)) is not none
      and (case.archives(index, closed)
        or any mark in case.steps[index].marks { mark.day == closed })
      and every restart in case.steps[index].restarts {
        scope.day(restart.on) is some(day) and day <= closed
      }
  }
}

// An archived deadline that has a date is never left open, unless it restarts afterward.
pub proof fn archiving_leaves_nothing_open(
  scope: Scope,
  case: Case,
  index: Size,
  archived: Day,
  today: Day,
  status: Status,
) {
  require scope.is_sound(case.steps), scope.has_status(case, index, today, status)
  require case.archives(index, archived), archived <= today, scope.day(:step(index)) is not none
  require every restart in case.steps[index].restarts {
    scope.day(restart.on) is some(day) and day <= archived
  }

  claim status is :met(_) | :met_late(_) | :waived(_)
    or (status is :archived(day) and day <= archived)
}

// None of the dates that are said to lead onward is before the restart.
spec fn holds_in(onward: Onward, scope: Scope, restart: Day) -> Bool {
  every date: Operand {
    if onward.includes(date) and scope.day(date) is some(day) { restart <= day }
  }
}

// The rule was used rightly, and `onward` is for that rule, and holds of the arguments.
spec fn is_use_from(working: Working, setting: Setting, onward: Onward, restart: Day) -> Bool {
  working is :applied(used)
    and is_sound_inside(working, setting)
    and onward.describes(used.rule.steps)
    and holds_in(onward.above(0), scope_inside(used, setting), restart)
}

// If this is the use of a rule that leads onward, its date isn't before its first argument.
spec fn never_goes_back(working: Working) -> Bool {
  :applied(used) = working else return true
  if used.rule.leads_onward()
      and used.dates.first() is some(start)
      and used.derivations.last() is some(some(last))
      and last.outcome is :date(day) {
    start <= day
  } else {
    true
  }
}

// What holds of a rule's arguments holds of its steps, one after another.
proof fn holds_of_steps(onward: Onward, scope: Scope, steps: [Step], restart: Day, count: Int) {
  require 0 <= count <= steps.size, scope.is_sound(steps), onward.describes(steps)
  require holds_in(onward.above(0), scope, restart)
  require every derived in scope.derivations {
    if derived is some(it) { never_goes_back(it.working) }
  }

  decreases count
  claim holds_in(onward.above(count), scope, restart)

  if count > 0 { holds_of_steps(onward, scope, steps, restart, count - 1) }
}

proof fn holds_in_use(working: Working, setting: Setting, onward: Onward, restart: Day) {
  require is_use_from(working, setting, onward, restart)
  claim working is :applied(used) and holds_in(onward, scope_inside(used, setting), restart)

  if working is :applied(used) {
    prove every derived in used.derivations {
      if derived is some(it) { never_goes_back(it.working) }
    } by {
      if derived is some(it) { rule_never_goes_back(it.working, setting) }
    }

    steps = used.rule.steps
    holds_of_steps(onward, scope_inside(used, setting), steps, restart, steps.size)
  }
}

proof fn rule_never_goes_back(working: Working, setting: Setting) {
  require is_sound_inside(working, setting)
  claim never_goes_back(working)

  if working is :applied(used) and used.dates.first() is some(first) {
    holds_in_use(working, setting, used.rule.onward, first)
  }
}

proof fn feeding_is_needed(scope: Scope, rule: Rule, index: Size) {
  decreases rule.steps.size - index
  claim if feeds_result(scope, rule.steps, index) { rule.needed[index] }

  prove every later in index + 1..rule.steps.size {
    if feeds_result(scope, rule.steps, later) { rule.needed[later] }
  } by {
    feeding_is_needed(scope, rule, later)
  }
}

proof fn use_keeps_no_count(working: Working, setting: Setting, onward: Onward, restart: Day) {
  require is_use_from(working, setting, onward, restart)
  require working is :applied(used) and onward.starts_every_count(used.rule.value)
  claim counts_from(working, setting, restart)

  if working is :applied(used) {
    steps = used.rule.steps
    scope = scope_inside(used, setting)
    holds_in_use(working, setting, onward, restart)
    prove every i, derived in used.derivations {
      if derived is some(it) and it.outcome is :date(_) and feeds_result(scope, steps, i) {
        counts_from(it.working, setting, restart)
      }
    } by {
      feeding_is_needed(scope, used.rule.value, i)
      if derived is some(it) and steps[i].operation is :apply(inner, arguments) {
        prove every inside: Onward {
          if onward.passes_to(inside, steps[i].start, arguments)
              and inside.describes(inner.steps)
              and inside.starts_every_count(inner.value) {
            counts_from(it.working, setting, restart)
          }
        } by {
          use_keeps_no_count(it.working, setting, inside, restart)
        }
      }
    }
  }
}

// Nothing falls due on a suspended day, unless its count ignores suspensions, or on a closed day,
// if its count leaves those out.
pub proof fn never_due_on_an_excluded_day(scope: Scope, step: Step, derivation: Derivation) {
  require scope.is_right(step, derivation)
  claim if derivation.outcome is :date(due) and step.operation is :count(counting) {
    includes_in(counting.calendar, scope.setting.listed, due)
      and (counting.ignores_suspensions or not is_listed(scope.setting.listed, suspended, due))
  }
}

// The calendar uses a court calendar only to leave days out, as `every day except closed` does, if
// `is_kept` is true. If it's false, the calendar uses it only to add days.
spec fn only_excludes(calendar: Calendar, is_kept: Bool) -> Bool {
  match calendar {
    :either(left, right) | :both(left, right) =>
      only_excludes(left, is_kept) and only_excludes(right, is_kept)
    :except(kept, removed) => only_excludes(kept, is_kept) and only_excludes(removed, not is_kept)
    :labeled(_, inner) => only_excludes(inner, is_kept)
    :listed(_) => not is_kept
    :pattern(_) | :indexed(_) | :empty => true
  }
}

spec fn lists_more(before: Map<Text, Calendar>, after: Map<Text, Calendar>) -> Bool {
  every name: Text, day: Day {
    if is_listed(before, name, day) { is_listed(after, name, day) }
  }
}

proof fn listing_more_excludes_more(
  calendar: Calendar,
  is_kept: Bool,
  before: Map<Text, Calendar>,
  after: Map<Text, Calendar>,
  day: Day,
) {
  require only_excludes(calendar, is_kept), lists_more(before, after)
  claim includes_in(calendar, before, day) == includes_in(calendar, after, day)
    or includes_in(calendar, before, day) == is_kept
}

// When a court lists more days, a count from the same start never ends nearer to that start.
pub proof fn announcement_never_shortens(
  before: Scope,
  after: Scope,
  step: Step,
  start: Day,
  was: Derivation,
  now: Derivation,
) {
  require lists_more(before.setting.listed, after.setting.listed), before.numbers == after.numbers
  require before.gives(step, start, was.outcome, was.working),
    after.gives(step, start, now.outcome, now.working)
  claim if step.operation is :count(counting)
      and only_excludes(counting.calendar, true)
      and was.outcome is :date(old_due)
      and now.outcome is :date(new_due) {
    if counting.direction is :forward { old_due <= new_due } else { new_due <= old_due }
  }

  if step.operation is :count(counting) and only_excludes(counting.calendar, true) {
    prove every day: Day {
      if includes_in(counting.calendar, after.setting.listed, day) {
        includes_in(counting.calendar, before.setting.listed, day)
      }
    } by {
      listing_more_excludes_more(
        counting.calendar, true, before.setting.listed, after.setting.listed, day,
      )
    }
  }
}
