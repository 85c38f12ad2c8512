// Decides which steps can be restarted. A restart gives a step a later start, and that mustn't be
// lost: neither the step's date, nor any count behind it, may go on from before the restart.
//
// A date in a rule "leads onward" if it's sure not to come before the restart. That's judged from
// the rule's text alone, and restart_laws.stet proves that it's then true of every use.
import ./rule { Rule }
import ./steps { Arguments, Operand, Operation, Step }

pub type Verdict = allowed | date_may_go_back | count_may_be_kept

// Says whether a step can be restarted, and if not, why. Returns none for one that's neither a
// forward count nor the use of a rule, and so has nothing to begin again.
//
// `Step`'s `where` calls this, so none has to mean a refusal: that's how the prover treats a call
// that it can't show to return.
pub fn judge_restart(operation: Operation) -> Verdict? {
  match operation {
    :count(counting) if counting.direction is :forward => :allowed
    :apply(rule, _) if not rule.leads_onward() => :date_may_go_back
    :apply(rule, _) if not restarts_every_count(rule.value, rule.onward) => :count_may_be_kept
    :apply(_, _) => :allowed
    :count(_) | :given | :earlier(_) | :later(_) | :choose(_, _, _) => none
  }
}

// Which of a rule's dates lead onward. That depends on which of its arguments do, so a rule that's
// used inside another is judged afresh for each use.
pub data Onward { by_parameter: List<Bool>, by_step: List<Bool> }

// When a rule itself is restarted, the restart replaces its first argument and no other.
pub fn Onward.from_first_argument(steps: [Step]) -> Onward { Onward.from_arguments([true], steps) }

fn Onward.from_arguments(take by_parameter: List<Bool>, steps: [Step]) -> Onward {
  claim result.by_parameter == old by_parameter and result.describes(steps)

  var onward = Onward { by_parameter, by_step: [] }
  for step in steps { onward.by_step.push(onward.carries_through(step)) }
  onward
}

fn Onward.has(self, date: Operand) -> Bool {
  claim result == @includes(date)

  match date {
    :date(_) => false
    :step(index) => @by_step.get(index) == true
    :parameter(index) => @by_parameter.get(index) == true
  }
}

// Returns true if the step's date leads onward, given the dates above it that do.
fn Onward.carries_through(self, step: Step) -> Bool {
  from_start = @has(step.start)
  match step.operation {
    :given => from_start
    :count(counting) => from_start and counting.direction is :forward
    :apply(rule, _) => from_start and rule.leads_onward()
    :earlier(other) => from_start and @has(other)
    :later(other) => from_start or @has(other)
    :choose(_, if_in, if_out) => @has(if_in) and @has(if_out)
  }
}

// Returns true if each count that the rule's date may depend on starts from a date that leads
// onward.
fn restarts_every_count(rule: Rule, onward: Onward) -> Bool {
  claim if result { onward.starts_every_count(rule) }

  for index, step in rule.steps {
    if not rule.needed[index] { continue }
    match step.operation {
      :count(_) => if not onward.has(step.start) { return false }
      :apply(inner, arguments) => {
        by_argument = ([step.start] + arguments.dates).map(date => onward.has(date))
        inside = Onward.from_arguments(by_argument, inner.steps)
        if not restarts_every_count(inner.value, inside) { return false }
      }
      :given | :earlier(_) | :later(_) | :choose(_, _, _) => {}
    }
  }

  true
}

// The rest of this file says what the code above has found, for the proofs to build on.

// What it means for a date to be one of those that lead onward.
pub spec fn Onward.includes(self, date: Operand) -> Bool {
  (date is :step(index) and @by_step.get(index) == true)
    or (date is :parameter(index) and @by_parameter.get(index) == true)
}

// Only the parameters and the first `count` steps.
pub spec fn Onward.above(self, count: Int) -> Onward {
  Onward { ..self, by_step: @by_step.first_items(count) }
}

// Each step was judged from the parameters and the steps above it.
pub spec fn Onward.describes(self, steps: [Step]) -> Bool {
  @by_step.size == steps.size
    and every i, step in steps { @by_step[i] == @above(i).carries_through(step) }
}

// Each count that the rule's date may depend on starts from a date that leads onward, however deep
// in other rules it is.
pub spec fn Onward.starts_every_count(self, rule: Rule) -> Bool {
  every i, step in rule.steps {
    if rule.needed.get(i) == true {
      match step.operation {
        :count(_) => @includes(step.start)
        :apply(inner, arguments) => any inside: Onward {
          @passes_to(inside, step.start, arguments)
            and inside.describes(inner.steps)
            and inside.starts_every_count(inner.value)
        }
        :given | :earlier(_) | :later(_) | :choose(_, _, _) => true
      }
    }
  }
}

// Inside a rule that's given these arguments, a parameter leads onward just if its argument does.
pub spec fn Onward.passes_to(self, inside: Onward, start: Operand, arguments: Arguments) -> Bool {
  inside.by_parameter == ([start] + arguments.dates).map(date => @includes(date))
}
