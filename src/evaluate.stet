// Derives a case's dates. A step is worked out when something first needs it, and only once.
import ./book { Book, Case, suspended }
import ./calendar { Calendar }
import ./count { Count }
import ./day { Day, Length }
import ./steps { Counting, Operand, Step }
import ./stream { Walk, describe_stop }

// Why there's no date. `step` is the one that failed, which may be earlier in the chain.
pub data Problem { step: Text, reason: Text }

pub type Outcome = date(Day) | error(Problem)

// What all of a case's steps are worked out against.
data Setting { listed: Map<Text, Calendar>, horizon: Length }

pub type Evaluation { setting: Frozen<Setting>, steps: [Step], outcomes: List<Outcome?> }

pub fn Evaluation.new(book: Book, case: Case, horizon: Length) -> Evaluation {
  setting = Frozen.of(Setting { listed: book.listed_in(case.court, case.listings), horizon })
  Evaluation { setting, steps: case.steps, outcomes: case.steps.map(_ => none) }
}

// Derives a step, and those that it needs. They wait in a list, so a long chain needs no stack.
pub fn Evaluation.derive(edit self, target: Size) -> Outcome {
  var waiting: List<Size> = [target]
  while waiting.last() is some(index) {
    if @outcomes[index] is not none {
      _ = waiting.pop()
    } else if @first_missing_input(@steps[index]) is some(input) {
      waiting.push(input)
    } else {
      @outcomes[index] = @work_out(@steps[index]) catch problem { :error(problem) }
    }
  }

  @outcomes[target] else panic("the target was derived")
}

fn Evaluation.first_missing_input(self, step: Step) -> Size? {
  if step.start is :step(index) and @outcomes[index] is none { index } else { none }
}

// Fails with the Problem of an input that has no date.
fn Evaluation.value(self, operand: Operand) -> Day {
  match operand {
    :date(day) => day
    :step(index) => match @outcomes[index] else panic("inputs are derived first") {
      :date(day) => day
      :error(problem) => fail problem
    }
  }
}

fn Evaluation.work_out(self, step: Step) -> Outcome {
  start = @value(step.start)
  match step.operation {
    :given => :date(start)
    :count(counting) => @count(step.name, counting, start)
  }
}

fn Evaluation.count(self, name: Str, counting: Counting, start: Day) -> Outcome {
  pauses = if counting.ignores_suspensions { Calendar.empty } else { Calendar.listed(suspended) }
  count = Count {
    calendar: counting.calendar.without(pauses).fill(@setting.listed),
    walk: Walk { origin: start, direction: counting.direction },
    from: if counting.includes_start { 0 } else { 1 },
    length: counting.length,
  }

  match count.run(@setting.horizon) {
    :reached(day, _) => :date(day)
    :stopped(limit, at) => {
      :error(Problem { step: name, reason: describe_stop(limit, count.walk, at, @setting.horizon) })
    }
  }
}

// Derives each of a case's deadlines, and returns them by name, in the order they were written.
pub fn deadlines_of(book: Book, case: Case, horizon: Length) -> List<(Text, Outcome)> {
  var evaluation = Evaluation(book, case, horizon), deadlines = List<(Text, Outcome)>()
  for index, step in case.steps {
    if step.is_deadline { deadlines.push((step.name, evaluation.derive(index))) }
  }

  deadlines
}
