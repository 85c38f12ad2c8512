// What a restart does to a step that's right, as meaning.stet defines that. Nothing here runs. The
// laws come first, and then the lemmas that carry them through a rule.
import ./day { Day }
import ./evaluate { Derivation, Setting, Working }
import ./meaning { Scope, counts_from, feeds_result, is_sound_inside, scope_inside }
import ./restartable { Onward }
import ./rule { Rule }
import ./steps { Operand, Step }

// A restarted step is just a new one that starts on the day of its latest restart. It keeps nothing
// from its first start, or from an earlier restart.
pub proof fn restart_begins_from_nothing(
  scope: Scope,
  step: Step,
  derivation: Derivation,
  latest: Day,
) {
  require scope.is_right(step, derivation),
    scope.starts_on(step, latest),
    step.operation.can_restart()
  claim scope.is_right(Step { ..step, start: :date(latest), restarts: [] }, derivation)
}

// Nobody has less than a full term after a restart.
pub proof fn restart_leaves_a_full_term(scope: Scope, step: Step, derivation: Derivation) {
  require scope.is_right(step, derivation)
  claim if derivation.outcome is :date(due) and step.operation is :count(counting) {
    every restart in step.restarts {
      scope.day(restart.on) is some(day)
        and scope.number(counting.length) is some(length)
        and due >= day + length - if counting.includes_start { 1 } else { 0 }
    }
  }
}

// Nothing falls due before a restart that was declared for it, whether it's a count or a rule.
pub proof fn never_due_before_a_restart(scope: Scope, step: Step, derivation: Derivation) {
  require scope.is_right(step, derivation), is_sound_inside(derivation.working, scope.setting)
  claim if derivation.outcome is :date(due) {
    every restart in step.restarts { scope.day(restart.on) is some(day) and day <= due }
  }

  rule_never_goes_back(derivation.working, scope.setting)
}

// A restart begins every count again: none that the date depends on starts before it.
pub proof fn restart_keeps_no_count(scope: Scope, step: Step, derivation: Derivation) {
  require scope.is_right(step, derivation), is_sound_inside(derivation.working, scope.setting)
  claim if derivation.outcome is :date(_) {
    every restart in step.restarts {
      scope.day(restart.on) is some(day) and counts_from(derivation.working, scope.setting, day)
    }
  }

  if derivation.outcome is :date(_)
      and step.operation is :apply(_, _)
      and derivation.working is :applied(used) {
    prove every restart in step.restarts {
      scope.day(restart.on) is some(day) and counts_from(derivation.working, scope.setting, day)
    } by {
      if scope.day(restart.on) is some(day) {
        use_keeps_no_count(derivation.working, scope.setting, used.rule.onward, day)
      }
    }
  }
}

// None of the dates that are said to lead onward is before the restart.
spec fn holds_in(onward: Onward, scope: Scope, restart: Day) -> Bool {
  every date: Operand {
    if onward.includes(date) and scope.day(date) is some(day) { restart <= day }
  }
}

// The rule was used rightly, and `onward` is for that rule, and holds of the arguments.
spec fn is_use_from(working: Working, setting: Setting, onward: Onward, restart: Day) -> Bool {
  working is :applied(used)
    and is_sound_inside(working, setting)
    and onward.describes(used.rule.steps)
    and holds_in(onward.above(0), scope_inside(used, setting), restart)
}

// If this is the use of a rule that leads onward, its date isn't before its first argument.
spec fn never_goes_back(working: Working) -> Bool {
  :applied(used) = working else return true
  if used.rule.leads_onward()
      and used.dates.first() is some(start)
      and used.derivations.last() is some(some(last))
      and last.outcome is :date(day) {
    start <= day
  } else {
    true
  }
}

// What holds of a rule's arguments holds of its steps, one after another.
proof fn holds_of_steps(onward: Onward, scope: Scope, steps: [Step], restart: Day, count: Int) {
  require 0 <= count <= steps.size, scope.is_sound(steps), onward.describes(steps)
  require holds_in(onward.above(0), scope, restart)
  require every derived in scope.derivations {
    if derived is some(it) { never_goes_back(it.working) }
  }

  decreases count
  claim holds_in(onward.above(count), scope, restart)

  if count > 0 { holds_of_steps(onward, scope, steps, restart, count - 1) }
}

proof fn holds_in_use(working: Working, setting: Setting, onward: Onward, restart: Day) {
  require is_use_from(working, setting, onward, restart)
  claim working is :applied(used) and holds_in(onward, scope_inside(used, setting), restart)

  if working is :applied(used) {
    prove every derived in used.derivations {
      if derived is some(it) { never_goes_back(it.working) }
    } by {
      if derived is some(it) { rule_never_goes_back(it.working, setting) }
    }

    steps = used.rule.steps
    holds_of_steps(onward, scope_inside(used, setting), steps, restart, steps.size)
  }
}

proof fn rule_never_goes_back(working: Working, setting: Setting) {
  require is_sound_inside(working, setting)
  claim never_goes_back(working)

  if working is :applied(used) and used.dates.first() is some(first) {
    holds_in_use(working, setting, used.rule.onward, first)
  }
}

proof fn feeding_is_needed(scope: Scope, rule: Rule, index: Size) {
  decreases rule.steps.size - index
  claim if feeds_result(scope, rule.steps, index) { rule.needed[index] }

  prove every later in index + 1..rule.steps.size {
    if feeds_result(scope, rule.steps, later) { rule.needed[later] }
  } by {
    feeding_is_needed(scope, rule, later)
  }
}

proof fn use_keeps_no_count(working: Working, setting: Setting, onward: Onward, restart: Day) {
  require is_use_from(working, setting, onward, restart)
  require working is :applied(used) and onward.starts_every_count(used.rule.value)
  claim counts_from(working, setting, restart)

  if working is :applied(used) {
    steps = used.rule.steps
    scope = scope_inside(used, setting)
    holds_in_use(working, setting, onward, restart)
    prove every i, derived in used.derivations {
      if derived is some(it) and it.outcome is :date(_) and feeds_result(scope, steps, i) {
        counts_from(it.working, setting, restart)
      }
    } by {
      feeding_is_needed(scope, used.rule.value, i)
      if derived is some(it) and steps[i].operation is :apply(inner, arguments) {
        prove every inside: Onward {
          if onward.passes_to(inside, steps[i].start, arguments)
              and inside.describes(inner.steps)
              and inside.starts_every_count(inner.value) {
            counts_from(it.working, setting, restart)
          }
        } by {
          use_keeps_no_count(it.working, setting, inside, restart)
        }
      }
    }
  }
}
