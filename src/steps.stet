// A step derives one named date from others. Steps don't nest, so every date on the way to a
// deadline has a name, and can be shown.
import ./calendar { Calendar }
import ./day { Day, Length }
import ./stream { Direction }

pub type Operand = date(Day) | step(Size)

pub data Counting {
  length: Length,
  calendar: Calendar,
  direction: Direction,
  includes_start: Bool,
  ignores_suspensions: Bool,
}

// What a step does with its starting date.
pub type Operation = given | count(Counting)

pub data Step {
  name: Text,
  is_deadline: Bool,
  source: Text,  // The formula, as it was written.
  start: Operand,
  operation: Operation,
}
