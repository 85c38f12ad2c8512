// Derives a case's dates. A step is worked out when something first needs it, and only once.
import ./book { Book, Case, suspended }
import ./calendar { Calendar }
import ./count { Count, Ending }
import ./day { Day, Length }
import ./restart { Restart, restarts_after }
import ./steps { Amount, Arguments, Counting, Operand, Rule, Step }
import ./stream { Walk, describe_stop }

// Why there's no date. `step` is the one that failed, which may be earlier in the chain.
pub data Problem { step: Text, reason: Text }

pub type Outcome = date(Day) | error(Problem)

// A step's outcome, and how it was reached.
pub data Derivation {
  outcome: Outcome,
  working: Working = :direct,
  abandoned: List<Abandoned> = [],
  early_restarts: List<Restart> = [],  // These came before the count began, so they did nothing.
}

// An attempt at a step that a restart set aside.
pub data Abandoned { attempt: Derivation, restart: Restart }

pub type Working =
  | direct
  | counted(count: Count, pauses: Calendar, ending: Ending)
  | applied(RuleUse)

// `derivations` has none for a step of the rule that wasn't needed.
pub data RuleUse {
  rule: Frozen<Rule>,
  dates: List<Day>,
  numbers: List<Length>,
  derivations: List<Derivation?>,
}

// What all of a case's steps are worked out against.
data Setting { listed: Map<Text, Calendar>, horizon: Length }

// The state of a case's steps, or of one use of a rule.
pub type Evaluation {
  setting: Frozen<Setting>,
  steps: [Step],
  dates: List<Day> = [],  // These are the values of a rule's parameters.
  numbers: List<Length> = [],
  pub readonly derivations: List<Derivation?>,
}

pub fn Evaluation.new(book: Book, case: Case, horizon: Length) -> Evaluation {
  setting = Frozen.of(Setting { listed: book.listed_in(case.court, case.listings), horizon })
  Evaluation { setting, steps: case.steps, derivations: case.steps.map(_ => none) }
}

// Derives a step, and those that it needs. They wait in a list, so a long chain needs no stack.
pub fn Evaluation.derive(edit self, target: Size) -> Outcome {
  var waiting: List<Size> = [target]
  while waiting.last() is some(index) {
    if @derivations[index] is not none {
      _ = waiting.pop()
    } else if @first_missing_input(@steps[index]) is some(input) {
      waiting.push(input)
    } else {
      @derivations[index] = @work_out(@steps[index]) catch problem {
        Derivation { outcome: :error(problem) }
      }
    }
  }

  @known(:step(target)) else panic("the target was derived")
}

fn Evaluation.first_missing_input(self, step: Step) -> Size? {
  for input in @needed_inputs(step) {
    if input is :step(index) and @derivations[index] is none { return index }
  }

  none
}

// A choice needs only the branch that it takes, which isn't known until its start has a date.
fn Evaluation.needed_inputs(self, step: Step) -> List<Operand> {
  :choose(calendar, if_in, if_out) = step.operation else return step.inputs()
  some(:date(start)) = @known(step.start) else return [step.start]
  [if @is_in(calendar, start) { if_in } else { if_out }]
}

fn Evaluation.is_in(self, calendar: Calendar, day: Day) -> Bool {
  calendar.fill(@setting.listed).has(day)
}

// Returns none for a step that hasn't been derived yet.
fn Evaluation.known(self, operand: Operand) -> Outcome? {
  match operand {
    :date(day) => :date(day)
    :parameter(index) => :date(@dates[index])
    :step(index) => @derivations[index]?.outcome
  }
}

// Fails with the Problem of an input that has no date.
fn Evaluation.value(self, operand: Operand) -> Day {
  match @known(operand) else panic("inputs are derived first") {
    :date(day) => day
    :error(problem) => fail problem
  }
}

fn Evaluation.amount(self, amount: Amount) -> Length {
  match amount {
    :number(number) => number
    :parameter(index) => @numbers[index]
  }
}

fn Evaluation.work_out(self, step: Step) -> Derivation {
  first_start = @value(step.start)
  declared =
    step.restarts.map(restart => Restart { day: @value(restart.on), reason: restart.reason })
  var start = first_start, abandoned = List<Abandoned>()
  for restart in restarts_after(first_start, declared) {
    abandoned.push(Abandoned { attempt: @attempt(step, start), restart })
    start = restart.day
  }

  early_restarts = declared.filter(restart => not restart.takes_effect(first_start))
  Derivation { ..@attempt(step, start), abandoned, early_restarts }
}

fn Evaluation.attempt(self, step: Step, start: Day) -> Derivation {
  day = match step.operation {
    :count(counting) => return @count(step.name, counting, start)
    :apply(rule, arguments) => return @apply(step.name, rule, start, arguments)
    :given => start
    :earlier(other) => min(start, @value(other))
    :later(other) => max(start, @value(other))
    :choose(calendar, if_in, if_out) => @value(if @is_in(calendar, start) { if_in } else { if_out })
  }

  Derivation { outcome: :date(day) }
}

fn Evaluation.apply(
  self,
  name: Str,
  rule: Frozen<Rule>,
  start: Day,
  arguments: Arguments,
) -> Derivation {
  dates = [start] + arguments.dates.map(operand => @value(operand))
  numbers = arguments.numbers.map(amount => @amount(amount))
  derivations: List<Derivation?> = rule.steps.map(_ => none)
  var inner = Evaluation { setting: @setting, steps: rule.steps, dates, numbers, derivations }
  outcome: Outcome = match inner.derive(rule.steps.size - 1) {
    :date(day) => :date(day)
    :error(problem) => :error(Problem { ..problem, step: name })
  }

  Derivation {
    outcome,
    working: :applied(RuleUse { rule, dates, numbers, derivations: take inner.derivations }),
  }
}

fn Evaluation.count(self, name: Str, counting: Counting, start: Day) -> Derivation {
  suspensions = @setting.listed.get(suspended) else Calendar.empty
  pauses = if counting.ignores_suspensions { Calendar.empty } else { suspensions }
  count = Count {
    calendar: counting.calendar.fill(@setting.listed).without(pauses),
    walk: Walk { origin: start, direction: counting.direction },
    from: if counting.includes_start { 0 } else { 1 },
    length: @amount(counting.length),
  }

  ending = count.run(@setting.horizon)
  outcome: Outcome = match ending {
    :reached(day, _) => :date(day)
    :stopped(limit, at) => {
      :error(Problem { step: name, reason: describe_stop(limit, count.walk, at, @setting.horizon) })
    }
  }

  Derivation { outcome, working: :counted(count, pauses, ending) }
}

// Derives each of a case's deadlines, and returns them by name, in the order they were written.
pub fn deadlines_of(book: Book, case: Case, horizon: Length) -> List<(Text, Outcome)> {
  var evaluation = Evaluation(book, case, horizon), deadlines = List<(Text, Outcome)>()
  for index, step in case.steps {
    if step.is_deadline { deadlines.push((step.name, evaluation.derive(index))) }
  }

  deadlines
}
