// A step derives one named date from others. Steps don't nest, so every date on the way to a
// deadline has a name, and can be shown.
import ./calendar { Calendar }
import ./day { Day, Length }
import ./extent { Extent }
import ./marks { Mark }
import ./stream { Direction }

pub type Operand = date(Day) | step(Size) | parameter(Size)
pub type Amount = number(Length) | parameter(Size)

pub data Counting {
  length: Amount,
  calendar: Calendar,
  direction: Direction,
  includes_start: Bool,
  ignores_suspensions: Bool,
}

// What a step does with its starting date.
pub type Operation =
  | given
  | count(Counting)
  | apply(Frozen<Rule>, Arguments)
  | earlier(Operand)
  | later(Operand)
  | choose(calendar: Calendar, if_in: Operand, if_out: Operand)

// A piece of a formula as it was written. A name is kept as what it stands for, since a chain's
// steps and parameters have other names in a case that follows it.
pub type Wording = text(Text) | date(Operand) | number(Amount)

pub data Step {
  name: Text,
  is_deadline: Bool,
  source: List<Wording>,
  start: Operand,
  operation: Operation,
  restarts: List<DeclaredRestart> = [],
  marks: List<Mark> = [],  // Those that name it. Only a case's deadlines have these.
} where restarts.is_empty() or operation.can_restart()

// The step is done again, with this date as its start. That may be the date of a later step.
pub data DeclaredRestart { on: Operand, reason: Text? }

pub fn Operation.can_restart(self) -> Bool {
  match self {
    :count(counting) => counting.direction is :forward
    :apply(rule, _) => rule.goes_onward() and rule.counts_onward(only_first)
    :given | :earlier(_) | :later(_) | :choose(_, _, _) => false
  }
}

// The step may read this date, whichever way a choice goes.
pub spec fn may_read(step: Step, input: Operand) -> Bool {
  input == step.start
    or (any restart in step.restarts { input == restart.on })
    or match step.operation {
      :given | :count(_) => false
      :apply(_, arguments) => arguments.dates.has(input)
      :earlier(other) | :later(other) => input == other
      :choose(_, if_in, if_out) => input == if_in or input == if_out
    }
}

// Returns every date that the step may read.
pub fn Step.inputs(self) -> List<Operand> {
  claim every input: Operand { result.has(input) == may_read(self, input) }

  others: List<Operand> = match @operation {
    :given | :count(_) => []
    :apply(_, arguments) => arguments.dates
    :earlier(other) | :later(other) => [other]
    :choose(_, if_in, if_out) => [if_in, if_out]
  }

  [@start] + others + @restarts.map(restart => restart.on)
}

// The path begins at `operand`, and each of its steps may read the next.
spec fn is_path(steps: [Step], operand: Operand, path: [Size]) -> Bool {
  path.size > 0 and operand == :step(path[0]) and every i in 1..path.size {
    steps.get(path[i - 1]) is some(step) and may_read(step, :step(path[i]))
  }
}

// Returns true if `operand` is the step `target`, or may be derived from it.
pub fn depends_on(steps: [Step], operand: Operand, target: Size) -> Bool {
  // It never misses a way to the target, which would let a restart make a circle of steps.
  claim result or every path: List<Size> {
    if is_path(steps, operand, path) { not path.has(target) }
  }

  var waiting: List<Operand> = [operand], seen = Set<Size>()
  while waiting.pop() is some(next) {
    invariant not seen.has(target)
    invariant if operand is :step(first) { seen.has(first) or waiting.has(operand) }
    invariant every from in seen {
      every to: Size {
        if steps.get(from) is some(step) and may_read(step, :step(to)) {
          seen.has(to) or waiting.has(:step(to))
        }
      }
    }

    :step(index) = next else continue
    if index == target { return true }
    if seen.has(index) { continue }
    seen.add(index)
    waiting.append(steps[index].inputs())
  }

  prove every path: List<Size> {
    if is_path(steps, operand, path) {
      every i in 0..path.size { seen.has(path[i]) }
    }
  }

  false
}

pub type ParameterKind = date | number
pub data Parameter { name: Text, kind: ParameterKind }

// A rule's result is its last step. Its first parameter is a date, which it starts from.
pub type Rule {
  pub readonly parameters: List<Parameter>,
  pub readonly steps: List<Step>,
  pub readonly onward: List<Bool>,  // For each step, whether it can never precede that first date.
  pub readonly needed: List<Bool>,  // For each step, whether the result may depend on it.
  pub readonly extent: Extent,      // This counts its steps, with those of the rules that it uses.
}
  claim marks_onward(@onward, @steps, only_first) and covers_inputs(@needed, @steps)

// Of a rule's date parameters, only the first is sure not to precede a restart.
pub const only_first: List<Bool> = [true]

pub fn Rule.new(take parameters: List<Parameter>, take steps: List<Step>) -> Rule {
  onward = onward_steps(steps, only_first)
  used =
    steps.filter_map(step => if step.operation is :apply(rule, _) { rule.extent } else { none })
  extent = Extent {
    parts: steps.size + used.sum(inner => inner.parts),
    depth: 1 + (used.map(inner => inner.depth).max() else 0),
  }

  Rule { parameters, steps, onward, needed: needed_steps(steps), extent }
}

// Returns true if the rule's date can never come before its first argument. Any other rule might
// ignore a restart, and go on counting from where it did.
pub fn Rule.goes_onward(self) -> Bool { @onward.last() == true }

// Returns true if every count that the rule's date depends on starts from a date that leads onward
// from a restart. `parameters` says which of its date arguments do, which differs with each use.
fn Rule.counts_onward(self, parameters: [Bool]) -> Bool {
  claim if result { has_onward_counts(self, parameters) }

  onward = onward_steps(@steps, parameters)
  for index, step in @steps {
    invariant every i in 0..index {
      if @needed[i] { has_onward_start(@steps[i], parameters, onward) }
    }

    if not @needed[index] { continue }
    match step.operation {
      :count(_) => if not step.start.is_onward(parameters, onward) { return false }
      :apply(rule, arguments) => {
        passed = ([step.start] + arguments.dates).map(date => date.is_onward(parameters, onward))
        if not rule.counts_onward(passed) { return false }
      }
      :given | :earlier(_) | :later(_) | :choose(_, _, _) => {}
    }
  }

  true
}

// What `counts_onward` has found, from which step_laws.stet proves that a restart keeps no count.
pub spec fn has_onward_counts(rule: Rule, parameters: [Bool]) -> Bool {
  any onward: List<Bool> { has_onward_starts(rule, parameters, onward) }
}

pub spec fn has_onward_starts(rule: Rule, parameters: [Bool], onward: [Bool]) -> Bool {
  marks_onward(onward, rule.steps, parameters) and every i, step in rule.steps {
    if rule.needed.get(i) == true { has_onward_start(step, parameters, onward) }
  }
}

spec fn has_onward_start(step: Step, parameters: [Bool], onward: [Bool]) -> Bool {
  match step.operation {
    :count(_) => leads_onward(step.start, parameters, onward)
    :apply(rule, arguments) => any passed: List<Bool> {
      passes(step.start, arguments, parameters, onward, passed)
        and has_onward_counts(rule.value, passed)
    }
    :given | :earlier(_) | :later(_) | :choose(_, _, _) => true
  }
}

pub spec fn passes(
  start: Operand,
  arguments: Arguments,
  parameters: [Bool],
  onward: [Bool],
  passed: [Bool],
) -> Bool {
  passed == ([start] + arguments.dates).map(date => leads_onward(date, parameters, onward))
}

spec fn leads_onward(date: Operand, parameters: [Bool], steps: [Bool]) -> Bool {
  (date is :step(index) and steps.get(index) == true)
    or (date is :parameter(index) and parameters.get(index) == true)
}

// Says which of a rule's steps its date may depend on.
fn needed_steps(steps: [Step]) -> List<Bool> {
  claim covers_inputs(result, steps)

  var needed = List.filled_by(steps.size, index => index == steps.size - 1)
  for index, step in reverse steps {
    invariant needed.size == steps.size and (steps.is_empty() or needed[steps.size - 1])
    invariant every later in index..steps.size {
      every i in 0..later {
        if needed[later] and may_read(steps[later], :step(i)) { needed[i] }
      }
    }

    if not needed[index] { continue }
    spec before = needed
    inputs = step.inputs()
    for at, input in inputs {
      invariant every i in 0..steps.size {
        needed[i] == (before[i] or (i < index and inputs[..at].has(:step(i))))
      }

      if input is :step(earlier) and earlier < index { needed[earlier] = true }
    }
  }

  needed
}

// The last step is marked, and so is each earlier step that a marked one may read.
spec fn covers_inputs(needed: [Bool], steps: [Step]) -> Bool {
  needed.size == steps.size and every i in 0..steps.size {
    if i == steps.size - 1
        or any later in i + 1..steps.size { needed[later] and may_read(steps[later], :step(i)) } {
      needed[i]
    }
  }
}

pub spec fn marks_onward(onward: [Bool], steps: [Step], parameters: [Bool]) -> Bool {
  onward.size == steps.size
    and every i, step in steps { onward[i] == step.goes_onward(parameters, onward[..i]) }
}

// Says which of a rule's steps lead onward from the parameters that are marked.
fn onward_steps(steps: [Step], parameters: [Bool]) -> List<Bool> {
  claim marks_onward(result, steps, parameters)

  var onward = List<Bool>()
  for step in steps { onward.push(step.goes_onward(parameters, onward)) }
  onward
}

// `earlier` has the answer for each of the rule's steps before this one.
fn Step.goes_onward(self, parameters: [Bool], earlier: [Bool]) -> Bool {
  from_start = @start.is_onward(parameters, earlier)
  match @operation {
    :given => from_start
    :count(counting) => from_start and counting.direction is :forward
    :apply(rule, _) => from_start and rule.goes_onward()
    :earlier(other) => from_start and other.is_onward(parameters, earlier)
    :later(other) => from_start or other.is_onward(parameters, earlier)
    :choose(_, if_in, if_out) =>
      if_in.is_onward(parameters, earlier) and if_out.is_onward(parameters, earlier)
  }
}

fn Operand.is_onward(self, parameters: [Bool], steps: [Bool]) -> Bool {
  match self {
    :date(_) => false
    :step(index) => steps.get(index) == true
    :parameter(index) => parameters.get(index) == true
  }
}

// The arguments that follow the starting date. Dates and numbers are numbered separately, and the
// starting date is date parameter 0.
pub data Arguments { dates: List<Operand>, numbers: List<Amount> }
