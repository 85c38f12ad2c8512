// Derives a case's dates. A step is worked out when something first needs it, and only once.
import ./book { Book, Case, suspended }
import ./calendar { Calendar, includes_in }
import ./count { Count, Ending }
import ./day { Day, Length, last_day }
import ./marks { Status, status_of }
import ./meaning { Scope, is_sound_inside, scope_of }
import ./restart { Restart, restarts_after }
import ./rule { Rule }
import ./steps { Amount, Arguments, Counting, Operand, Step }
import ./stream { Walk, describe_stop }

// Why there's no date. `step` is the one that failed, which may be earlier in the chain.
pub data Problem { step: Text, reason: Text }

pub type Outcome = date(Day) | error(Problem)

// A step's outcome, and how it was reached.
pub data Derivation {
  outcome: Outcome,
  working: Working = :direct,
  abandoned: List<Abandoned> = [],
  early_restarts: List<Restart> = [],  // These came before the count began, so they moved no date.
}

// Returns the day of the step's latest restart, even if that moved no date.
pub fn Derivation.latest_restart(self) -> Day? {
  @abandoned.last()?.restart.day else @early_restarts.map(restart => restart.day).max()
}

// An attempt at a step that a restart set aside.
pub data Abandoned { attempt: Derivation, restart: Restart }

pub type Working =
  | direct
  | counted(count: Count, pauses: Calendar, ending: Ending)
  | applied(RuleUse)

// `derivations` has none for a step of the rule that wasn't needed.
pub data RuleUse {
  rule: Frozen<Rule>,
  dates: List<Day>,
  numbers: List<Length>,
  derivations: List<Derivation?>,
}

// What all of a case's steps are worked out against.
pub data Setting { listed: Map<Text, Calendar>, horizon: Length }

// The state of a case's steps, or of one use of a rule.
pub type Evaluation {
  setting: Frozen<Setting>,
  steps: [Step],
  dates: List<Day> = [],  // These are the values of a rule's parameters.
  numbers: List<Length> = [],
  pub readonly derivations: List<Derivation?>,
}
  claim @scope().is_sound(@steps)

spec fn Evaluation.scope(self) -> Scope { scope_of(@setting.value, @dates, @numbers, @derivations) }

pub fn Evaluation.new(book: Book, case: Case, horizon: Length) -> Evaluation {
  claim result.scope().is_for(book, case, horizon) and result.steps == case.steps

  setting = Frozen.of(Setting { listed: book.listed_in(case.court, case.listings), horizon })
  Evaluation { setting, steps: case.steps, derivations: case.steps.map(_ => none) }
}

// Derives a step, and those that it needs. They wait in a list, so a long chain needs no stack.
pub fn Evaluation.derive(edit self, target: Size) -> Outcome {
  claim @scope().outcome(:step(target)) == result
  claim grows_into((old self).scope(), @scope()) and @steps == old @steps

  var waiting: List<Size> = [target]
  while waiting.last() is some(index) {
    if @derivations[index] is not none {
      _ = waiting.pop()
    } else if @first_missing_input(@steps[index]) is some(input) {
      waiting.push(input)
    } else {
      @settle(index)
    }
  }

  @known(:step(target)) else panic("the target was derived")
}

fn Evaluation.settle(edit self, index: Size) {
  require @derivations[index] is none
  claim @derivations[index] is not none
  claim grows_into((old self).scope(), @scope()) and @steps == old @steps

  derivation = @work_out(@steps[index]) catch problem { Derivation { outcome: :error(problem) } }
  spec before = @scope()
  spec after = Scope { ..before, derivations: before.derivations.with_item_at(index, derivation) }
  proof stays_right(before, after, @steps[index], derivation)

  // A step is derived only once, so nothing that the earlier ones read has changed.
  prove every i, derived in before.derivations {
    if derived is some(it) {
      after.is_right(@steps[i], it) and after.knows_restart(@steps[i], it)
    }
  }

  @derivations[index] = derivation
}

// More steps have been derived, and nothing else has changed.
spec fn grows_into(scope: Scope, later: Scope) -> Bool {
  identical(later.setting, scope.setting)
    and later.dates == scope.dates
    and later.numbers == scope.numbers
    and later.derivations.size == scope.derivations.size
    and every i, derived in scope.derivations {
      if derived is not none { later.derivations[i] == derived }
    }
}

proof fn stays_right(scope: Scope, later: Scope, step: Step, derivation: Derivation) {
  require grows_into(scope, later), scope.is_right(step, derivation)
  claim later.is_right(step, derivation)
}

fn Evaluation.first_missing_input(self, step: Step) -> Size? {
  for input in @needed_inputs(step) {
    if input is :step(index) and @derivations[index] is none { return index }
  }

  none
}

// A choice needs only the branch that it takes, which isn't known until its start has a date.
fn Evaluation.needed_inputs(self, step: Step) -> List<Operand> {
  :choose(calendar, if_in, if_out) = step.operation else return step.inputs()
  some(:date(start)) = @known(step.start) else return [step.start]
  [if @is_in(calendar, start) { if_in } else { if_out }]
}

fn Evaluation.is_in(self, calendar: Calendar, day: Day) -> Bool {
  calendar.fill(@setting.listed).has(day)
}

// Returns none for a step that hasn't been derived yet.
fn Evaluation.known(self, operand: Operand) -> Outcome? {
  match operand {
    :date(day) => :date(day)
    :parameter(index) => :date(@dates[index])
    :step(index) => @derivations[index]?.outcome
  }
}

// Fails with the Problem of an input that has no date.
fn Evaluation.value(self, operand: Operand) -> Day {
  claim if succeeds { @scope().day(operand) == result }
  claim if fails problem { @scope().outcome(operand) == :error(problem) }

  match @known(operand) else panic("inputs are derived first") {
    :date(day) => day
    :error(problem) => fail problem
  }
}

fn Evaluation.amount(self, amount: Amount) -> Length {
  match amount {
    :number(number) => number
    :parameter(index) => @numbers[index]
  }
}

fn Evaluation.work_out(self, step: Step) -> Derivation {
  claim if succeeds {
    @scope().is_right(step, result)
      and @scope().knows_restart(step, result)
      and is_sound_inside(result.working, @setting.value)
  }

  claim if fails problem {
    any input: Operand {
      @scope().needs(step, input) and @scope().outcome(input) == :error(problem)
    }
  }

  first_start = @value(step.start)
  declared =
    step.restarts.map(restart => Restart { day: @value(restart.on), reason: restart.reason })
  var start = first_start, abandoned = List<Abandoned>()
  restarts = restarts_after(first_start, declared)
  for at, restart in restarts {
    invariant start == if at == 0 { first_start } else { restarts[at - 1].day }
    invariant abandoned.last()?.restart.day == if at == 0 { none } else { some(start) }

    abandoned.push(Abandoned { attempt: @attempt(step, start), restart })
    start = restart.day
  }

  prove @scope().starts_on(step, start)  // The restarts were sorted, so the last is the latest.
  early_restarts = declared.filter(restart => not restart.moves_start(first_start))
  Derivation { ..@attempt(step, start), abandoned, early_restarts }
}

fn Evaluation.attempt(self, step: Step, start: Day) -> Derivation {
  proved require step.operation.can_restart() or @scope().day(step.start) == start
  claim if succeeds {
    @scope().gives(step, start, result.outcome, result.working)
      and is_sound_inside(result.working, @setting.value)
  }

  claim if fails problem {
    any input: Operand {
      @scope().needs(step, input) and @scope().outcome(input) == :error(problem)
    }
  }

  day = match step.operation {
    :count(counting) => return @count(step.name, counting, start)
    :apply(rule, arguments) => return @apply(step.name, rule, start, arguments)
    :given => start
    :earlier(other) => min(start, @value(other))
    :later(other) => max(start, @value(other))
    :choose(calendar, if_in, if_out) => @value(if @is_in(calendar, start) { if_in } else { if_out })
  }

  Derivation { outcome: :date(day) }
}

fn Evaluation.apply(
  self,
  name: Str,
  rule: Frozen<Rule>,
  start: Day,
  arguments: Arguments,
) -> Derivation {
  claim if succeeds {
    @scope().is_use(rule.value, arguments, start, result.outcome, result.working)
      and is_sound_inside(result.working, @setting.value)
  }

  claim if fails problem {
    any input in arguments.dates { @scope().outcome(input) == :error(problem) }
  }

  dates = [start] + arguments.dates.map(operand => @value(operand))
  numbers = arguments.numbers.map(amount => @amount(amount))
  derivations: List<Derivation?> = rule.steps.map(_ => none)
  var inner = Evaluation { setting: @setting, steps: rule.steps, dates, numbers, derivations }
  outcome: Outcome = match inner.derive(rule.steps.size - 1) {
    :date(day) => :date(day)
    :error(problem) => :error(Problem { ..problem, step: name })
  }

  Derivation {
    outcome,
    working: :applied(RuleUse { rule, dates, numbers, derivations: take inner.derivations }),
  }
}

fn Evaluation.count(self, name: Str, counting: Counting, start: Day) -> Derivation {
  claim @scope().is_count(counting, start, result.outcome, result.working)

  suspensions = @setting.listed.get(suspended) else Calendar.empty
  pauses = if counting.ignores_suspensions { Calendar.empty } else { suspensions }
  count = Count {
    calendar: counting.calendar.fill(@setting.listed).without(pauses),
    walk: Walk { origin: start, direction: counting.direction },
    from: if counting.includes_start { 0 } else { 1 },
    length: @amount(counting.length),
  }

  ending = count.run(@setting.horizon)
  outcome: Outcome = match ending {
    :reached(day, _) => :date(day)
    :stopped(limit, at) => {
      :error(Problem { step: name, reason: describe_stop(limit, count.walk, at, @setting.horizon) })
    }
  }

  Derivation { outcome, working: :counted(count, pauses, ending) }
}

// Says what the marks of a case's step come to, once it's derived. With no date, it ignores them.
pub fn Evaluation.status(self, case: Case, index: Size, today: Day = last_day) -> Status {
  claim @scope().has_status(case, index, today, result)

  derivation = @derivations[index] else panic("the step was derived")
  :date(due) = derivation.outcome else return :unmarked
  status_of(case.marks_of(index), due, derivation.latest_restart(), today)
}

pub data Deadline { name: Text, outcome: Outcome, status: Status }

// Derives each of a case's deadlines, and returns them in the order they were written. Marks
// that are dated after `today` are ignored.
pub fn deadlines_of(
  book: Book,
  case: Case,
  horizon: Length,
  today: Day = last_day,
) -> List<Deadline> {
  claim result.map(deadline => deadline.name)
    == case.steps.filter(step => step.is_deadline).map(step => step.name)
  claim any scope: Scope {
    scope.is_for(book, case, horizon)
      and scope.is_sound(case.steps)
      and scope.reports(case, case.steps, today, result)
  }

  var evaluation = Evaluation(book, case, horizon), deadlines = List<Deadline>()
  for index, step in case.steps {
    invariant evaluation.steps == case.steps and evaluation.scope().is_for(book, case, horizon)
    invariant evaluation.scope().reports(case, case.steps[..index], today, deadlines)

    if not step.is_deadline { continue }
    outcome = evaluation.derive(index)
    status = evaluation.status(case, index, today)
    deadlines.push(Deadline { name: step.name, outcome, status })
  }

  prove evaluation.scope().is_sound(case.steps)
    and evaluation.scope().reports(case, case.steps, today, deadlines)
  deadlines
}
