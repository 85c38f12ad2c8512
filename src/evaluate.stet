// Derives a case's dates. A step is worked out when something first needs it, and only once.
import ./book { Book, Case, suspended }
import ./calendar { Calendar }
import ./count { Count }
import ./day { Day, Length }
import ./steps { Amount, Arguments, Counting, Operand, Rule, Step }
import ./stream { Walk, describe_stop }

// Why there's no date. `step` is the one that failed, which may be earlier in the chain.
pub data Problem { step: Text, reason: Text }

pub type Outcome = date(Day) | error(Problem)

// What all of a case's steps are worked out against.
data Setting { listed: Map<Text, Calendar>, horizon: Length }

// The state of a case's steps, or of one use of a rule.
pub type Evaluation {
  setting: Frozen<Setting>,
  steps: [Step],
  dates: List<Day> = [],  // These are the values of a rule's parameters.
  numbers: List<Length> = [],
  outcomes: List<Outcome?>,
}

pub fn Evaluation.new(book: Book, case: Case, horizon: Length) -> Evaluation {
  setting = Frozen.of(Setting { listed: book.listed_in(case.court, case.listings), horizon })
  Evaluation { setting, steps: case.steps, outcomes: case.steps.map(_ => none) }
}

// Derives a step, and those that it needs. They wait in a list, so a long chain needs no stack.
pub fn Evaluation.derive(edit self, target: Size) -> Outcome {
  var waiting: List<Size> = [target]
  while waiting.last() is some(index) {
    if @outcomes[index] is not none {
      _ = waiting.pop()
    } else if @first_missing_input(@steps[index]) is some(input) {
      waiting.push(input)
    } else {
      @outcomes[index] = @work_out(@steps[index]) catch problem { :error(problem) }
    }
  }

  @outcomes[target] else panic("the target was derived")
}

fn Evaluation.first_missing_input(self, step: Step) -> Size? {
  for input in @needed_inputs(step) {
    if input is :step(index) and @outcomes[index] is none { return index }
  }

  none
}

// A choice needs only the branch that it takes, which isn't known until its start has a date.
fn Evaluation.needed_inputs(self, step: Step) -> List<Operand> {
  :choose(calendar, if_in, if_out) = step.operation else return step.inputs()
  some(:date(start)) = @known(step.start) else return [step.start]
  [if @is_in(calendar, start) { if_in } else { if_out }]
}

fn Evaluation.is_in(self, calendar: Calendar, day: Day) -> Bool {
  calendar.fill(@setting.listed).has(day)
}

// Returns none for a step that hasn't been derived yet.
fn Evaluation.known(self, operand: Operand) -> Outcome? {
  match operand {
    :date(day) => :date(day)
    :parameter(index) => :date(@dates[index])
    :step(index) => @outcomes[index]
  }
}

// Fails with the Problem of an input that has no date.
fn Evaluation.value(self, operand: Operand) -> Day {
  match @known(operand) else panic("inputs are derived first") {
    :date(day) => day
    :error(problem) => fail problem
  }
}

fn Evaluation.amount(self, amount: Amount) -> Length {
  match amount {
    :number(number) => number
    :parameter(index) => @numbers[index]
  }
}

fn Evaluation.work_out(self, step: Step) -> Outcome {
  start = @value(step.start)
  match step.operation {
    :given => :date(start)
    :count(counting) => @count(step.name, counting, start)
    :apply(rule, arguments) => @apply(step.name, rule, start, arguments)
    :earlier(other) => :date(min(start, @value(other)))
    :later(other) => :date(max(start, @value(other)))
    :choose(calendar, if_in, if_out) =>
      :date(@value(if @is_in(calendar, start) { if_in } else { if_out }))
  }
}

fn Evaluation.apply(self, name: Str, rule: Rule, start: Day, arguments: Arguments) -> Outcome {
  var inner = Evaluation {
    setting: @setting,
    steps: rule.steps,
    dates: [start] + arguments.dates.map(operand => @value(operand)),
    numbers: arguments.numbers.map(amount => @amount(amount)),
    outcomes: rule.steps.map(_ => none),
  }

  match inner.derive(rule.steps.size - 1) {
    :date(day) => :date(day)
    :error(problem) => :error(Problem { ..problem, step: name })
  }
}

fn Evaluation.count(self, name: Str, counting: Counting, start: Day) -> Outcome {
  pauses = if counting.ignores_suspensions { Calendar.empty } else { Calendar.listed(suspended) }
  count = Count {
    calendar: counting.calendar.without(pauses).fill(@setting.listed),
    walk: Walk { origin: start, direction: counting.direction },
    from: if counting.includes_start { 0 } else { 1 },
    length: @amount(counting.length),
  }

  match count.run(@setting.horizon) {
    :reached(day, _) => :date(day)
    :stopped(limit, at) => {
      :error(Problem { step: name, reason: describe_stop(limit, count.walk, at, @setting.horizon) })
    }
  }
}

// Derives each of a case's deadlines, and returns them by name, in the order they were written.
pub fn deadlines_of(book: Book, case: Case, horizon: Length) -> List<(Text, Outcome)> {
  var evaluation = Evaluation(book, case, horizon), deadlines = List<(Text, Outcome)>()
  for index, step in case.steps {
    if step.is_deadline { deadlines.push((step.name, evaluation.derive(index))) }
  }

  deadlines
}
