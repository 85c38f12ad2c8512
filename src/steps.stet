// A step derives one named date from others. Steps don't nest, so every date on the way to a
// deadline has a name, and can be shown.
import ./calendar { Calendar }
import ./day { Day, Length }
import ./restartable { judge_restart }
import ./rule { Rule }
import ./stream { Direction }

pub type Operand = date(Day) | step(Size) | parameter(Size)
pub type Amount = number(Length) | parameter(Size)

pub data Counting {
  length: Amount,
  calendar: Calendar,
  direction: Direction,
  includes_start: Bool,
  ignores_suspensions: Bool,
}

// The arguments that follow the starting date. Dates and numbers are numbered separately, and the
// starting date is date parameter 0.
pub data Arguments { dates: List<Operand>, numbers: List<Amount> }

// What a step does with its starting date.
pub type Operation =
  | given
  | count(Counting)
  | apply(Frozen<Rule>, Arguments)
  | earlier(Operand)
  | later(Operand)
  | choose(calendar: Calendar, if_in: Operand, if_out: Operand)

// A piece of a formula as it was written. A name is kept as what it stands for, since a chain's
// steps and parameters have other names in a case that follows it.
pub type Wording = text(Text) | date(Operand) | number(Amount)

pub data Step {
  name: Text,
  is_deadline: Bool,
  source: List<Wording>,
  start: Operand,
  operation: Operation,
  restarts: List<DeclaredRestart> = [],
} where restarts.is_empty() or operation.can_restart()

// The step is done again, with this date as its start. That may be the date of a later step.
pub data DeclaredRestart { on: Operand, reason: Text? }

pub fn Operation.can_restart(self) -> Bool { judge_restart(self) is some(:allowed) }

// The step may read this date, whichever way a choice goes.
pub spec fn may_read(step: Step, input: Operand) -> Bool {
  input == step.start
    or (any restart in step.restarts { input == restart.on })
    or match step.operation {
      :given | :count(_) => false
      :apply(_, arguments) => arguments.dates.has(input)
      :earlier(other) | :later(other) => input == other
      :choose(_, if_in, if_out) => input == if_in or input == if_out
    }
}

// Returns every date that the step may read.
pub fn Step.inputs(self) -> List<Operand> {
  claim every input: Operand { result.has(input) == may_read(self, input) }

  others: List<Operand> = match @operation {
    :given | :count(_) => []
    :apply(_, arguments) => arguments.dates
    :earlier(other) | :later(other) => [other]
    :choose(_, if_in, if_out) => [if_in, if_out]
  }

  [@start] + others + @restarts.map(restart => restart.on)
}

// The path begins at `operand`, and each of its steps may read the next.
spec fn is_path(steps: [Step], operand: Operand, path: [Size]) -> Bool {
  path.size > 0 and operand == :step(path[0]) and every i in 1..path.size {
    steps.get(path[i - 1]) is some(step) and may_read(step, :step(path[i]))
  }
}

// Returns true if `operand` is the step `target`, or may be derived from it.
pub fn depends_on(steps: [Step], operand: Operand, target: Size) -> Bool {
  // It never misses a way to the target, which would let a restart make a circle of steps.
  claim result or every path: List<Size> {
    if is_path(steps, operand, path) { not path.has(target) }
  }

  var waiting: List<Operand> = [operand], seen = Set<Size>()
  while waiting.pop() is some(next) {
    invariant not seen.has(target)
    invariant if operand is :step(first) { seen.has(first) or waiting.has(operand) }
    invariant every from in seen {
      every to: Size {
        if steps.get(from) is some(step) and may_read(step, :step(to)) {
          seen.has(to) or waiting.has(:step(to))
        }
      }
    }

    :step(index) = next else continue
    if index == target { return true }
    if seen.has(index) { continue }
    seen.add(index)
    waiting.append(steps[index].inputs())
  }

  prove every path: List<Size> {
    if is_path(steps, operand, path) {
      every i in 0..path.size { seen.has(path[i]) }
    }
  }

  false
}
