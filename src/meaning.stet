// What it means for a step's date to be right, given the dates that it's derived from. Nothing here
// runs. evaluate.stet claims this of every step that it derives.
import ./book { Book, Case, inherits, lists, suspended }
import ./calendar { Calendar, includes, includes_in, is_listed }
import ./count { is_ending }
import ./day { Day, Length }
import ./evaluate { Deadline, Derivation, Outcome, RuleUse, Setting, Working }
import ./marks { Status, is_status }
import ./rule { Rule }
import ./steps { Amount, Arguments, Counting, Operand, Step }

// All that a step can refer to, in a case or in one use of a rule or a chain.
pub spec data Scope {
  setting: Setting,
  dates: [Outcome?],
  numbers: [Length],
  derivations: [Derivation?],
}

// In a case or a rule, no parameter is ever an error. Only a chain's can be.
pub spec fn scope_of(
  setting: Setting,
  days: [Day],
  numbers: [Length],
  derivations: [Derivation?],
) -> Scope {
  Scope { setting, dates: days.map(day => some(Outcome.date(day))), numbers, derivations }
}

pub spec fn scope_inside(used: RuleUse, setting: Setting) -> Scope {
  scope_of(setting, used.dates, used.numbers, used.derivations)
}

// The court calendars have the days of the case, its court and the courts above it, and no others.
pub spec fn Scope.is_for(self, book: Book, case: Case, horizon: Length) -> Bool {
  @setting.horizon == horizon
    and @dates.is_empty()
    and @numbers.is_empty()
    and every name: Text, day: Day {
      is_listed(@setting.listed, name, day)
        == (inherits(book.courts, Int(case.court), name, day) or lists(case.listings, name, day))
    }
}

// This is none for a step that hasn't been derived.
pub spec fn Scope.outcome(self, operand: Operand) -> Outcome? {
  match operand {
    :date(day) => :date(day)
    :parameter(index) => if index < @dates.size { @dates[index] } else { none }
    :step(index) => if index < @derivations.size { @derivations[index]?.outcome } else { none }
  }
}

pub spec fn Scope.day(self, operand: Operand) -> Day? {
  if @outcome(operand) is some(:date(day)) { day } else { none }
}

pub spec fn Scope.number(self, amount: Amount) -> Length? {
  match amount {
    :number(number) => number
    :parameter(index) => @numbers.get(index)
  }
}

// The step depends on this date. A choice doesn't depend on the branch that it doesn't take.
pub spec fn Scope.needs(self, step: Step, input: Operand) -> Bool {
  input == step.start
    or (any restart in step.restarts { input == restart.on })
    or match step.operation {
      :given | :count(_) => false
      :apply(_, arguments) => arguments.dates.has(input)
      :earlier(other) | :later(other) => input == other
      :choose(calendar, if_in, if_out) => @day(step.start) is some(day)
        and input == if includes_in(calendar, @setting.listed, day) { if_in } else { if_out }
    }
}

// The step's start and its restarts all have dates, and this is the latest of them.
pub spec fn Scope.starts_on(self, step: Step, start: Day) -> Bool {
  (@day(step.start) is some(first) and first <= start)
    and (every restart in step.restarts { @day(restart.on) is some(day) and day <= start })
    and (@day(step.start) == start or any restart in step.restarts { @day(restart.on) == start })
}

pub spec fn Scope.pauses(self, counting: Counting, day: Day) -> Bool {
  not counting.ignores_suspensions and is_listed(@setting.listed, suspended, day)
}

// The outcome is that of a whole count from `start`, through the court's calendar.
pub spec fn Scope.is_count(
  self,
  counting: Counting,
  start: Day,
  outcome: Outcome,
  working: Working,
) -> Bool {
  :counted(count, pauses, ending) = working else return false
  count.walk.origin == start
    and count.walk.direction == counting.direction
    and (count.from == if counting.includes_start { 0 } else { 1 })
    and @number(counting.length) == count.length
    and (every day: Day { includes(pauses, day) == @pauses(counting, day) })
    and (every day: Day {
      includes(count.calendar, day)
        == (includes_in(counting.calendar, @setting.listed, day) and not @pauses(counting, day))
    })
    and is_ending(count, @setting.horizon, ending)
    and if ending is :reached(day, _) { outcome == :date(day) } else { outcome is :error(_) }
}

// The rule was given `start` and these arguments, and the outcome is that of its last step.
pub spec fn Scope.is_use(
  self,
  rule: Rule,
  arguments: Arguments,
  start: Day,
  outcome: Outcome,
  working: Working,
) -> Bool {
  :applied(used) = working else return false
  used.rule.value == rule
    and used.dates.size == 1 + arguments.dates.size
    and used.dates[0] == start
    and (every i, operand in arguments.dates { @day(operand) == used.dates[1 + i] })
    and used.numbers.size == arguments.numbers.size
    and (every i, amount in arguments.numbers { @number(amount) == used.numbers[i] })
    and used.derivations.last() is some(some(last))
    and if last.outcome is :date(_) { outcome == last.outcome } else { outcome is :error(_) }
}

// This is what the step gives when it's done from `start`, whatever came before.
pub spec fn Scope.gives(self, step: Step, start: Day, outcome: Outcome, working: Working) -> Bool {
  (step.operation is :count(_) | :apply(_, _) or working is :direct) and match step.operation {
    :given => outcome == :date(start)
    :earlier(other) => @day(other) is some(day) and outcome == :date(min(start, day))
    :later(other) => @day(other) is some(day) and outcome == :date(max(start, day))
    :choose(calendar, if_in, if_out) => @day(
      if includes_in(calendar, @setting.listed, start) { if_in } else { if_out }
    ) is some(day) and outcome == :date(day)
    :count(counting) => @is_count(counting, start, outcome, working)
    :apply(rule, arguments) => @is_use(rule.value, arguments, start, outcome, working)
  }
}

// The step either passes on the error of a date that it needs, or is done from its latest start.
pub spec fn Scope.is_right(self, step: Step, derivation: Derivation) -> Bool {
  (derivation.outcome is :error(_) and any input: Operand {
    @needs(step, input) and @outcome(input) == derivation.outcome
  })
    or any start: Day {
      @starts_on(step, start) and @gives(step, start, derivation.outcome, derivation.working)
    }
}

// A step that has a date records the latest of the restarts that were declared for it.
pub spec fn Scope.knows_restart(self, step: Step, derivation: Derivation) -> Bool {
  derivation.outcome is :error(_) or match derivation.latest_restart() {
    some(latest) => (any restart in step.restarts { @day(restart.on) == latest })
      and every restart in step.restarts { @day(restart.on) is some(day) and day <= latest }
    none => step.restarts.is_empty()
  }
}

// The status is what the step's marks come to today. With no date, they come to nothing.
pub spec fn Scope.has_status(self, case: Case, index: Int, today: Day, status: Status) -> Bool {
  some(some(derivation)) = @derivations.get(index) else return false
  :date(due) = derivation.outcome else return status is :unmarked
  is_status(status, case.all_marks(index), due, derivation.latest_restart(), today)
}

// Each step that has been derived is right, and so is each step of the rules that it uses.
pub spec fn Scope.is_sound(self, steps: [Step]) -> Bool { @are_sound(steps, @derivations) }

pub spec fn is_sound_inside(working: Working, setting: Setting) -> Bool {
  :applied(used) = working else return true
  scope_inside(used, setting).are_sound(used.rule.steps, used.derivations)
}

// `derivations` repeats the scope's own, since the prover has to see an argument get smaller to
// know that the recursion ends.
spec fn Scope.are_sound(self, steps: [Step], derivations: [Derivation?]) -> Bool {
  derivations.size == steps.size and every i, derived in derivations {
    if derived is some(it) {
      @is_right(steps[i], it)
        and @knows_restart(steps[i], it)
        and is_sound_inside(it.working, @setting)
    }
  }
}

// No count that a step's date depends on starts before `day`, however deep in rules it is. A
// step with no date is left out, since no date can depend on it.
pub spec fn counts_from(working: Working, setting: Setting, day: Day) -> Bool {
  match working {
    :direct => true
    :counted(count, _, _) => day <= count.walk.origin
    :applied(used) => every i, derived in used.derivations {
      if derived is some(it)
          and it.outcome is :date(_)
          and feeds_result(scope_inside(used, setting), used.rule.steps, i) {
        counts_from(it.working, setting, day)
      }
    }
  }
}

// The step is a rule's last, or is needed by a later one that feeds the result.
pub spec fn feeds_result(scope: Scope, steps: [Step], index: Int) -> Bool {
  decreases steps.size - index

  0 <= index < steps.size
    and (index == steps.size - 1 or any later in index + 1..steps.size {
      scope.needs(steps[later], :step(index)) and feeds_result(scope, steps, later)
    })
}

// The list has the name, the outcome and the status of each step that's a deadline, in order.
pub spec fn Scope.reports(
  self,
  case: Case,
  steps: [Step],
  today: Day,
  deadlines: [Deadline],
) -> Bool {
  deadlines.size == steps.count(step => step.is_deadline) and every i, step in steps {
    if step.is_deadline {
      deadlines.get(steps[..i].count(earlier => earlier.is_deadline)) is some(deadline)
        and deadline.name == step.name
        and @outcome(:step(i)) == deadline.outcome
        and @has_status(case, i, today, deadline.status)
    }
  }
}
