// A step derives one named date from others. Steps don't nest, so every date on the way to a
// deadline has a name, and can be shown.
import ./calendar { Calendar }
import ./day { Day, Length }
import ./stream { Direction }

pub type Operand = date(Day) | step(Size) | parameter(Size)
pub type Amount = number(Length) | parameter(Size)

pub data Counting {
  length: Amount,
  calendar: Calendar,
  direction: Direction,
  includes_start: Bool,
  ignores_suspensions: Bool,
}

// What a step does with its starting date.
pub type Operation =
  | given
  | count(Counting)
  | apply(Frozen<Rule>, Arguments)
  | earlier(Operand)
  | later(Operand)
  | choose(calendar: Calendar, if_in: Operand, if_out: Operand)

pub data Step {
  name: Text,
  is_deadline: Bool,
  source: Text,  // The formula, as it was written.
  start: Operand,
  operation: Operation,
  restarts: List<DeclaredRestart> = [],
} where restarts.is_empty() or operation.can_restart()

// The step is done again, with this date as its start. That may be the date of a later step.
pub data DeclaredRestart { on: Operand, reason: Text? }

pub fn Operation.can_restart(self) -> Bool {
  match self {
    :count(counting) => counting.direction is :forward
    :apply(_, _) => true
    :given | :earlier(_) | :later(_) | :choose(_, _, _) => false
  }
}

// Returns every date that the step may read.
pub fn Step.inputs(self) -> List<Operand> {
  others: List<Operand> = match @operation {
    :given | :count(_) => []
    :apply(_, arguments) => arguments.dates
    :earlier(other) | :later(other) => [other]
    :choose(_, if_in, if_out) => [if_in, if_out]
  }

  [@start] + others + @restarts.map(restart => restart.on)
}

// Returns true if `operand` is the step `target`, or may be derived from it.
pub fn depends_on(steps: [Step], operand: Operand, target: Size) -> Bool {
  var waiting: List<Operand> = [operand], seen = Set<Size>()
  while waiting.pop() is some(next) {
    :step(index) = next else continue
    if index == target { return true }
    if seen.has(index) { continue }
    seen.add(index)
    waiting.append(steps[index].inputs())
  }

  false
}

pub type ParameterKind = date | number
pub data Parameter { name: Text, kind: ParameterKind }

// A rule's result is its last step. Its first parameter is a date, which it starts from.
pub data Rule { parameters: List<Parameter>, steps: List<Step> }

// The arguments that follow the starting date. Dates and numbers are numbered separately, and the
// starting date is date parameter 0.
pub data Arguments { dates: List<Operand>, numbers: List<Amount> }
