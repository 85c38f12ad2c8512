// A step derives one named date from others. Steps don't nest, so every date on the way to a
// deadline has a name, and can be shown.
import ./calendar { Calendar }
import ./day { Day, Length }
import ./stream { Direction }

pub type Operand = date(Day) | step(Size) | parameter(Size)
pub type Amount = number(Length) | parameter(Size)

pub data Counting {
  length: Amount,
  calendar: Calendar,
  direction: Direction,
  includes_start: Bool,
  ignores_suspensions: Bool,
}

// What a step does with its starting date.
pub type Operation =
  | given
  | count(Counting)
  | apply(Frozen<Rule>, Arguments)
  | earlier(Operand)
  | later(Operand)
  | choose(calendar: Calendar, if_in: Operand, if_out: Operand)

pub data Step {
  name: Text,
  is_deadline: Bool,
  source: Text,  // The formula, as it was written.
  start: Operand,
  operation: Operation,
}

// Returns every date that the step may read.
pub fn Step.inputs(self) -> List<Operand> {
  match @operation {
    :given | :count(_) => [@start]
    :apply(_, arguments) => [@start] + arguments.dates
    :earlier(other) | :later(other) => [@start, other]
    :choose(_, if_in, if_out) => [@start, if_in, if_out]
  }
}

pub type ParameterKind = date | number
pub data Parameter { name: Text, kind: ParameterKind }

// A rule's result is its last step. Its first parameter is a date, which it starts from.
pub data Rule { parameters: List<Parameter>, steps: List<Step> }

// The arguments that follow the starting date. Dates and numbers are numbered separately, and the
// starting date is date parameter 0.
pub data Arguments { dates: List<Operand>, numbers: List<Amount> }
