// A rule is a list of steps that gives one date, from the arguments that it's used with.
import ./extent { Extent }
import ./restartable { Onward }
import ./steps { Step, may_read }

pub type ParameterKind = date | number
pub data Parameter { name: Text, kind: ParameterKind }

// A rule's result is its last step. Its first parameter is a date, which it starts from.
pub type Rule {
  pub readonly parameters: List<Parameter>,
  pub readonly steps: List<Step>,
  pub readonly onward: Onward,      // The dates that can never come before that first one.
  pub readonly needed: List<Bool>,  // For each step, whether the result may depend on it.
  pub readonly extent: Extent,      // This counts its steps, with those of the rules that it uses.
}
  claim @onward.by_parameter == [true]
    and @onward.describes(@steps)
    and covers_inputs(@needed, @steps)

pub fn Rule.new(take parameters: List<Parameter>, take steps: List<Step>) -> Rule {
  onward = Onward.from_first_argument(steps)
  used =
    steps.filter_map(step => if step.operation is :apply(rule, _) { rule.extent } else { none })
  extent = Extent {
    parts: steps.size + used.sum(inner => inner.parts),
    depth: 1 + (used.map(inner => inner.depth).max() else 0),
  }

  Rule { parameters, steps, onward, needed: needed_steps(steps), extent }
}

// Returns true if the rule's date can never come before its first argument.
pub fn Rule.leads_onward(self) -> Bool { @onward.by_step.last() == true }

// Says which of a rule's steps its date may depend on.
fn needed_steps(steps: [Step]) -> List<Bool> {
  claim covers_inputs(result, steps)

  var needed = List.filled_by(steps.size, index => index == steps.size - 1)
  for index, step in reverse steps {
    invariant needed.size == steps.size and (steps.is_empty() or needed[steps.size - 1])
    invariant every later in index..steps.size {
      every i in 0..later {
        if needed[later] and may_read(steps[later], :step(i)) { needed[i] }
      }
    }

    if not needed[index] { continue }
    spec before = needed
    inputs = step.inputs()
    for at, input in inputs {
      invariant every i in 0..steps.size {
        needed[i] == (before[i] or (i < index and inputs[..at].has(:step(i))))
      }

      if input is :step(earlier) and earlier < index { needed[earlier] = true }
    }
  }

  needed
}

// The last step is needed, and so is each earlier step that a needed one may read.
spec fn covers_inputs(needed: [Bool], steps: [Step]) -> Bool {
  needed.size == steps.size and every i in 0..steps.size {
    if i == steps.size - 1
        or any later in i + 1..steps.size { needed[later] and may_read(steps[later], :step(i)) } {
      needed[i]
    }
  }
}
