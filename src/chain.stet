// A chain is a set of steps that many cases share. Following one copies its steps into the case,
// where they can be used and restarted like any others.
import ./evaluate { Derivation }
import ./meaning { Scope }
import ./rule { Parameter }
import ./steps { Amount, Arguments, Counting, DeclaredRestart, Operand, Operation, Step, Wording }

pub data Chain { parameters: List<Parameter>, steps: List<Step> }

// Where a chain's steps are copied to, and what stands for its parameters there.
pub data Placement {
  first_step: Size,
  prefix: Text,  // This goes before each step's name.
  dates: List<Operand>,
  numbers: List<Amount>,
}

// Inside the chain, each parameter stands for its argument, and each step for its copy in the case.
spec fn Placement.links(self, chain: Scope, case: Scope) -> Bool {
  identical(chain.setting, case.setting)
    and chain.dates == @dates.map(operand => case.outcome(operand))
    and chain.numbers.size == @numbers.size
    and (every i, amount in @numbers { case.number(amount) == chain.numbers[i] })
    and @first_step <= case.derivations.size
    and chain.derivations == case.derivations[@first_step..]
}

pub fn Placement.step(self, step: Step) -> Step {
  claim result.name == "{@prefix}{step.name}" and result.is_deadline == step.is_deadline

  // The copy means in the case just what the step means in the chain.
  claim every chain: Scope, case: Scope, derivation: Derivation {
    if @links(chain, case) {
      case.is_right(result, derivation) == chain.is_right(step, derivation)
    }
  }

  Step {
    ..step,
    name: "{@prefix}{step.name}",
    source: step.source.map(wording => @wording(wording)),
    start: @operand(step.start),
    operation: @operation(step.operation),
    restarts: step.restarts.map(restart => DeclaredRestart { ..restart, on: @operand(restart.on) }),
  }
}

fn Placement.wording(self, wording: Wording) -> Wording {
  match wording {
    :text(text) => :text(text)
    :date(operand) => :date(@operand(operand))
    :number(amount) => :number(@amount(amount))
  }
}

fn Placement.operation(self, operation: Operation) -> Operation {
  match operation {
    :given => :given
    :count(counting) => :count(Counting { ..counting, length: @amount(counting.length) })
    :apply(rule, arguments) => :apply(rule, Arguments {
      dates: arguments.dates.map(operand => @operand(operand)),
      numbers: arguments.numbers.map(amount => @amount(amount)),
    })
    :earlier(other) => :earlier(@operand(other))
    :later(other) => :later(@operand(other))
    :choose(calendar, if_in, if_out) => :choose(calendar, @operand(if_in), @operand(if_out))
  }
}

fn Placement.operand(self, operand: Operand) -> Operand {
  claim every chain: Scope, case: Scope {
    if @links(chain, case) { case.outcome(result) == chain.outcome(operand) }
  }

  match operand {
    :date(day) => :date(day)
    :step(index) => :step(@first_step + index)
    :parameter(index) => @dates[index]
  }
}

fn Placement.amount(self, amount: Amount) -> Amount {
  claim every chain: Scope, case: Scope {
    if @links(chain, case) { case.number(result) == chain.number(amount) }
  }

  match amount {
    :number(number) => :number(number)
    :parameter(index) => @numbers[index]
  }
}
