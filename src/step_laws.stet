// What can never happen to a step that's right, as meaning.stet defines that. Nothing here runs.
import ./book { Archiving, Book, Case, suspended }
import ./calendar { Calendar, includes_in, is_listed }
import ./day { Day, Length }
import ./evaluate { Derivation, RuleUse, Setting, Working }
import ./marks { Mark, Status }
import ./meaning { Scope, counts_from, feeds_result, is_sound_inside, is_use_from, scope_inside }
import ./steps {
  Operand, Rule, Step, has_onward_counts, has_onward_starts, marks_onward, only_first, passes,
}

// No date is ever derived from an error.
pub proof fn error_spreads(scope: Scope, step: Step, derivation: Derivation, input: Operand) {
  require scope.is_right(step, derivation), scope.needs(step, input)
  claim if scope.day(input) is none { derivation.outcome is :error(_) }
}

// A restarted step is just a new one that starts on the day of its latest restart. It keeps nothing
// from its first start, or from an earlier restart.
pub proof fn restart_begins_from_nothing(
  scope: Scope,
  step: Step,
  derivation: Derivation,
  latest: Day,
) {
  require scope.is_right(step, derivation),
    scope.starts_on(step, latest),
    step.operation.can_restart()
  claim scope.is_right(Step { ..step, start: :date(latest), restarts: [] }, derivation)
}

// Nobody has less than a full term after a restart.
pub proof fn restart_leaves_a_full_term(scope: Scope, step: Step, derivation: Derivation) {
  require scope.is_right(step, derivation)
  claim if derivation.outcome is :date(due) and step.operation is :count(counting) {
    every restart in step.restarts {
      scope.day(restart.on) is some(day)
        and scope.number(counting.length) is some(length)
        and due >= day + length - if counting.includes_start { 1 } else { 0 }
    }
  }
}

// Nothing falls due before a restart that was declared for it, whether it's a count or a rule.
pub proof fn never_due_before_a_restart(scope: Scope, step: Step, derivation: Derivation) {
  require scope.is_right(step, derivation), is_sound_inside(derivation.working, scope.setting)
  claim if derivation.outcome is :date(due) {
    every restart in step.restarts { scope.day(restart.on) is some(day) and day <= due }
  }

  rule_goes_onward(derivation.working, scope.setting)
}

// A restart begins every count again: none that the date depends on starts before it.
pub proof fn restart_keeps_no_count(scope: Scope, step: Step, derivation: Derivation) {
  require scope.is_right(step, derivation), is_sound_inside(derivation.working, scope.setting)
  claim if derivation.outcome is :date(_) {
    every restart in step.restarts {
      scope.day(restart.on) is some(day) and counts_from(derivation.working, scope.setting, day)
    }
  }

  if derivation.outcome is :date(_)
      and step.operation is :apply(_, _)
      and derivation.working is :applied(used) {
    prove every restart in step.restarts {
      scope.day(restart.on) is some(day) and counts_from(derivation.working, scope.setting, day)
    } by {
      if scope.day(restart.on) is some(day) {
        use_keeps_no_count(derivation.working, scope.setting, only_first, day)
      }
    }
  }
}

// Whatever marks a step has, the same date is right for it.
pub proof fn marks_change_no_date(
  scope: Scope,
  step: Step,
  derivation: Derivation,
  marks: List<Mark>,
) {
  claim scope.is_right(Step { ..step, marks }, derivation) == scope.is_right(step, derivation)
}

// However a case is archived, its dates are derived from the same steps and the same days.
pub proof fn archiving_changes_no_date(
  scope: Scope,
  book: Book,
  case: Case,
  horizon: Length,
  archivings: List<Archiving>,
) {
  claim scope.is_for(book, Case { ..case, archivings }, horizon)
    == scope.is_for(book, case, horizon)
}

// A deadline is closed only if it has a date, and by a mark of its own or an `archived` line below
// it. That's been made by today, and never before any restart that was declared for the deadline.
pub proof fn never_closed_before_a_restart(
  scope: Scope,
  case: Case,
  index: Size,
  today: Day,
  status: Status,
) {
  require index < case.steps.size, scope.is_sound(case.steps)
  require scope.has_status(case, index, today, status)
  claim if status is :met(closed) | :met_late(closed) | :waived(closed) | :archived(closed) {
    closed <= today
      and scope.day(:step(index)) is not none
      and (case.archives(index, closed)
        or any mark in case.steps[index].marks { mark.day == closed })
      and every restart in case.steps[index].restarts {
        scope.day(restart.on) is some(day) and day <= closed
      }
  }
}

// An archived deadline that has a date is never left open, unless it restarts afterward.
pub proof fn archiving_leaves_nothing_open(
  scope: Scope,
  case: Case,
  index: Size,
  archived: Day,
  today: Day,
  status: Status,
) {
  require scope.is_sound(case.steps), scope.has_status(case, index, today, status)
  require case.archives(index, archived), archived <= today, scope.day(:step(index)) is not none
  require every restart in case.steps[index].restarts {
    scope.day(restart.on) is some(day) and day <= archived
  }

  claim status is :met(_) | :met_late(_) | :waived(_)
    or (status is :archived(day) and day <= archived)
}

// If this is the use of a rule that can be restarted, its date isn't before its first argument.
spec fn ends_onward(working: Working) -> Bool {
  :applied(used) = working else return true
  if used.rule.goes_onward()
      and used.dates.first() is some(start)
      and used.derivations.last() is some(some(last))
      and last.outcome is :date(day) {
    start <= day
  } else {
    true
  }
}

// None of the steps that are marked has a date before `start`.
spec fn are_onward(scope: Scope, marks: [Bool], start: Day) -> Bool {
  every i, is_marked in marks {
    if is_marked and scope.day(:step(i)) is some(day) { start <= day }
  }
}

proof fn steps_go_onward(
  scope: Scope,
  steps: [Step],
  parameters: [Bool],
  onward: [Bool],
  first: Day,
  count: Int,
) {
  require 0 <= count <= steps.size, scope.is_sound(steps), marks_onward(onward, steps, parameters)
  require every i, is_marked in parameters {
    if is_marked and scope.day(:parameter(i)) is some(day) { first <= day }
  }

  require every derived in scope.derivations {
    if derived is some(it) { ends_onward(it.working) }
  }

  decreases count
  claim are_onward(scope, onward[..count], first)

  if count > 0 {
    steps_go_onward(scope, steps, parameters, onward, first, count - 1)
  }
}

proof fn rule_goes_onward(working: Working, setting: Setting) {
  require is_sound_inside(working, setting)
  claim ends_onward(working)

  if working is :applied(used) and used.dates.first() is some(first) {
    prove every derived in used.derivations {
      if derived is some(it) { ends_onward(it.working) }
    } by {
      if derived is some(it) { rule_goes_onward(it.working, setting) }
    }

    rule = used.rule.value
    steps_go_onward(
      scope_inside(used, setting),
      rule.steps,
      only_first,
      rule.onward,
      first,
      rule.steps.size,
    )
  }
}

proof fn use_goes_onward(
  used: RuleUse,
  setting: Setting,
  parameters: [Bool],
  onward: [Bool],
  day: Day,
) {
  require is_use_from(used, setting, parameters, day)
  require marks_onward(onward, used.rule.steps, parameters)
  claim are_onward(scope_inside(used, setting), onward, day)

  prove every derived in used.derivations {
    if derived is some(it) { ends_onward(it.working) }
  } by {
    if derived is some(it) { rule_goes_onward(it.working, setting) }
  }

  steps_go_onward(
    scope_inside(used, setting),
    used.rule.steps,
    parameters,
    onward,
    day,
    onward.size,
  )
}

proof fn feeding_is_needed(scope: Scope, rule: Rule, index: Size) {
  decreases rule.steps.size - index
  claim if feeds_result(scope, rule.steps, index) { rule.needed[index] }

  prove every later in index + 1..rule.steps.size {
    if feeds_result(scope, rule.steps, later) { rule.needed[later] }
  } by {
    feeding_is_needed(scope, rule, later)
  }
}

proof fn use_keeps_no_count(working: Working, setting: Setting, parameters: [Bool], day: Day) {
  require working is :applied(used)
    and is_use_from(used, setting, parameters, day)
    and has_onward_counts(used.rule.value, parameters)
  claim counts_from(working, setting, day)

  if working is :applied(used) {
    steps = used.rule.steps
    inside = scope_inside(used, setting)
    prove every onward: List<Bool> {
      if has_onward_starts(used.rule.value, parameters, onward) {
        counts_from(working, setting, day)
      }
    } by {
      use_goes_onward(used, setting, parameters, onward, day)
      prove every i, derived in used.derivations {
        if derived is some(it) and it.outcome is :date(_) and feeds_result(inside, steps, i) {
          counts_from(it.working, setting, day)
        }
      } by {
        feeding_is_needed(inside, used.rule.value, i)
        if derived is some(it) and steps[i].operation is :apply(rule, arguments) {
          prove every passed: List<Bool> {
            if passes(steps[i].start, arguments, parameters, onward, passed)
                and has_onward_counts(rule.value, passed) {
              counts_from(it.working, setting, day)
            }
          } by {
            use_keeps_no_count(it.working, setting, passed, day)
          }
        }
      }
    }
  }
}

// Nothing falls due on a suspended day, unless its count ignores suspensions, or on a closed day,
// if its count leaves those out.
pub proof fn never_due_on_an_excluded_day(scope: Scope, step: Step, derivation: Derivation) {
  require scope.is_right(step, derivation)
  claim if derivation.outcome is :date(due) and step.operation is :count(counting) {
    includes_in(counting.calendar, scope.setting.listed, due)
      and (counting.ignores_suspensions or not is_listed(scope.setting.listed, suspended, due))
  }
}

// The calendar uses a court calendar only to leave days out, as `every day except closed` does, if
// `is_kept` is true. If it's false, the calendar uses it only to add days.
spec fn only_excludes(calendar: Calendar, is_kept: Bool) -> Bool {
  match calendar {
    :either(left, right) | :both(left, right) =>
      only_excludes(left, is_kept) and only_excludes(right, is_kept)
    :except(kept, removed) => only_excludes(kept, is_kept) and only_excludes(removed, not is_kept)
    :labeled(_, inner) => only_excludes(inner, is_kept)
    :listed(_) => not is_kept
    :pattern(_) | :indexed(_) | :empty => true
  }
}

spec fn lists_more(before: Map<Text, Calendar>, after: Map<Text, Calendar>) -> Bool {
  every name: Text, day: Day {
    if is_listed(before, name, day) { is_listed(after, name, day) }
  }
}

proof fn listing_more_excludes_more(
  calendar: Calendar,
  is_kept: Bool,
  before: Map<Text, Calendar>,
  after: Map<Text, Calendar>,
  day: Day,
) {
  require only_excludes(calendar, is_kept), lists_more(before, after)
  claim includes_in(calendar, before, day) == includes_in(calendar, after, day)
    or includes_in(calendar, before, day) == is_kept
}

// When a court lists more days, a count from the same start never ends nearer to that start.
pub proof fn announcement_never_shortens(
  before: Scope,
  after: Scope,
  step: Step,
  start: Day,
  was: Derivation,
  now: Derivation,
) {
  require lists_more(before.setting.listed, after.setting.listed), before.numbers == after.numbers
  require before.gives(step, start, was.outcome, was.working),
    after.gives(step, start, now.outcome, now.working)
  claim if step.operation is :count(counting)
      and only_excludes(counting.calendar, true)
      and was.outcome is :date(old_due)
      and now.outcome is :date(new_due) {
    if counting.direction is :forward { old_due <= new_due } else { new_due <= old_due }
  }

  if step.operation is :count(counting) and only_excludes(counting.calendar, true) {
    prove every day: Day {
      if includes_in(counting.calendar, after.setting.listed, day) {
        includes_in(counting.calendar, before.setting.listed, day)
      }
    } by {
      listing_more_excludes_more(
        counting.calendar, true, before.setting.listed, after.setting.listed, day,
      )
    }
  }
}
