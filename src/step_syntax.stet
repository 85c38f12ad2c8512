// Reads steps.
//
//   step    = ("date" | "deadline") NAME "=" formula
//           | "restart" NAME "on" operand ["as" TEXT]
//           | "follow" NAME arguments ["as" NAME]
//   formula = operand
//           | NAME arguments
//           | ("earlier" | "later") "of" operand "and" operand
//           | "if" operand "is" "in" calendar "then" operand "else" operand
//           | (amount | "first") [atom] ["day" | "days"] ["on" "or"] ("after" | "before") operand
//             ["ignoring" "suspensions"]
//   operand = DATE | NAME
//   amount  = NUMBER | NAME
//
//   arguments  = "(" operand {"," (operand | amount)} ")"
//   parameters = "(" NAME {"," NAME [":" "number"]} ")"
import ./book { Book }
import ./calendar { Calendar }
import ./calendar_syntax { read_calendar, read_simple_calendar }
import ./chain { Chain, Placement }
import ./extent { Extent }
import ./mark_syntax { next_mark }
import ./restartable { Verdict, judge_restart }
import ./rule { Parameter, Rule }
import ./steps {
  Amount, Arguments, Counting, DeclaredRestart, Operand, Operation, Step, Wording, depends_on,
}
import ./stream { Direction }
import ./tokens { Tokens }
import ./words { read_known, read_new_name }

// The steps that have been read so far, and the names that the next one may use.
pub type Body {
  pub readonly steps: List<Step> = [],
  dates: Map<Text, Operand> = Map(),
  numbers: Map<Text, Amount> = Map(),
  names_read: Map<Size, Wording> = Map(),  // Those of the latest formula, by their positions.
}

pub fn Body.new() -> Body { Body {} }

// Reads a rule's parameters and steps.
pub fn read_rule(edit tokens: Tokens, book: Book) -> Rule {
  start = tokens.position
  var body = Body()
  parameters = body.read_parameters(edit tokens)
  tokens.need("\{")
  while not tokens.is_at("}") {
    if tokens.peek().text is "deadline" | "restart" | "follow" {
      fail tokens.error("a rule gives one date, so its steps begin with `date`")
    }

    body.read_statement(edit tokens, book)
  }

  if body.steps.is_empty() { fail tokens.error("a rule needs at least one step") }
  tokens.advance()
  rule = Rule(parameters, body.steps)
  rule.extent.check(tokens, start)
  rule
}

// Reads a chain's parameters and steps.
pub fn read_chain(edit tokens: Tokens, book: Book) -> Chain {
  var body = Body()
  parameters = body.read_parameters(edit tokens)
  tokens.need("\{")
  while not tokens.eat("}") { body.read_statement(edit tokens, book) }
  Chain { parameters, steps: body.steps }
}

fn Body.read_parameters(edit self, edit tokens: Tokens) -> List<Parameter> {
  tokens.need("(")
  var parameters = List<Parameter>()
  while parameters.is_empty() or tokens.eat(",") {
    name = read_new_name(edit tokens, word => @has_name(word))
    if tokens.eat(":") {
      if parameters.is_empty() { fail tokens.error("the first parameter has to be a date") }
      tokens.need("number")
      @numbers[name] = :parameter(@numbers.size)
      parameters.push(Parameter { name, kind: :number })
    } else {
      @dates[name] = :parameter(@dates.size)
      parameters.push(Parameter { name, kind: :date })
    }
  }

  tokens.need(")")
  parameters
}

pub fn Body.read_statement(edit self, edit tokens: Tokens, book: Book) {
  if tokens.eat("restart") { return @read_restart(edit tokens) }
  if tokens.eat("follow") { return @read_follow(edit tokens, book) }
  if next_mark(tokens) is some(:archived) { fail tokens.error("only a case can be archived") }
  if next_mark(tokens) is not none { fail tokens.error("only a case can have a mark") }
  is_deadline = tokens.eat("deadline")
  if not is_deadline and not tokens.eat("date") {
    fail tokens.expected("`date`, `deadline`, `follow`, `restart` or `}`")
  }

  name = read_new_name(edit tokens, word => @has_name(word))
  tokens.need("=")
  formula_start = tokens.position
  @names_read = Map()
  (start, operation) = @read_formula(edit tokens, book)
  @add(Step { name, is_deadline, source: @source_since(tokens, formula_start), start, operation })
}

fn Body.source_since(self, tokens: Tokens, start: Size) -> List<Wording> {
  var source = List<Wording>()
  names = @names_read.values()
  for index, text in tokens.text_since(start, @names_read.keys()) {
    if index > 0 { source.push(names[index - 1]) }
    source.push(:text(text))
  }

  source
}

fn Body.read_follow(edit self, edit tokens: Tokens, book: Book) {
  start = tokens.position
  chain = read_known(edit tokens, "a chain", name => book.chains.get(name))
  Extent { parts: @steps.size + chain.steps.size, depth: 1 }.check(tokens, start)
  (first_date, arguments) = @read_arguments(edit tokens, chain.parameters)
  placement = Placement {
    first_step: @steps.size,
    prefix: if tokens.eat("as") { "{read_new_name(edit tokens, _ => false)}." } else { "" },
    dates: [first_date] + arguments.dates,
    numbers: arguments.numbers,
  }

  for step in chain.steps {
    placed = placement.step(step)
    if @has_name(placed.name) {
      fail tokens.error_at(
        start,
        "this chain defines `{placed.name}` again, so give it a prefix with `as`",
      )
    }

    @add(placed)
  }
}

fn Body.read_restart(edit self, edit tokens: Tokens) {
  start = tokens.position
  target = @read_operand(edit tokens)
  :step(index) = target else fail tokens.error_at(start, "expected the name of a step")
  if objection(judge_restart(@steps[index].operation)) is some(message) {
    fail tokens.error_at(start, message)
  }

  tokens.need("on")
  on = @read_operand(edit tokens)
  if depends_on(@steps, on, index) {
    fail tokens.error_at(start, "a step can't be restarted on a date that depends on it")
  }

  reason: Text? = if tokens.eat("as") { tokens.quoted() } else { none }
  @steps[index].restarts.push(DeclaredRestart { on, reason })
}

fn objection(verdict: Verdict?) -> Text? {
  match verdict {
    some(:allowed) => none
    some(:date_may_go_back) => "this rule's date can come before its first argument, so restart its count as a step of its own"
    some(:count_may_be_kept) => "a count in this rule can start before its first argument, so restart that count as a step of its own"
    none => "only a forward count or the use of a rule can be restarted"
  }
}

pub fn Body.step_named(self, name: Str) -> Size? {
  if @dates.get(name) is some(:step(index)) { index } else { none }
}

fn Body.has_name(self, name: Str) -> Bool { @dates.has(name) or @numbers.has(name) }

fn Body.add(edit self, take step: Step) {
  @dates[step.name] = :step(@steps.size)
  @steps.push(step)
}

fn Body.read_formula(edit self, edit tokens: Tokens, book: Book) -> (Operand, Operation) {
  if tokens.is_at("earlier") or tokens.is_at("later") { return @read_comparison(edit tokens) }
  if tokens.eat("if") { return @read_choice(edit tokens, book) }
  if tokens.eat("first") { return @read_count(edit tokens, book, :number(1)) }
  if tokens.peek().kind is :number(_) or @numbers.has(tokens.peek().text) {
    length = @read_amount(edit tokens)
    return @read_count(edit tokens, book, length)
  }

  if tokens.is_followed_by("(") {
    rule = read_known(edit tokens, "a rule", name => book.rules.get(name))
    (start, arguments) = @read_arguments(edit tokens, rule.parameters)
    return (start, :apply(rule, arguments))
  }

  (@read_operand(edit tokens), :given)
}

fn Body.read_comparison(edit self, edit tokens: Tokens) -> (Operand, Operation) {
  is_later = tokens.is_at("later")
  tokens.advance()
  tokens.need("of")
  start = @read_operand(edit tokens)
  tokens.need("and")
  other = @read_operand(edit tokens)
  (start, if is_later { :later(other) } else { :earlier(other) })
}

fn Body.read_choice(edit self, edit tokens: Tokens, book: Book) -> (Operand, Operation) {
  start = @read_operand(edit tokens)
  tokens.need("is")
  tokens.need("in")
  calendar = read_calendar(edit tokens, book.calendars)
  tokens.need("then")
  if_in = @read_operand(edit tokens)
  tokens.need("else")
  (start, :choose(calendar, if_in, @read_operand(edit tokens)))
}

fn Body.read_arguments(
  edit self,
  edit tokens: Tokens,
  parameters: [Parameter],
) -> (Operand, Arguments) {
  tokens.need("(")
  start = @read_operand(edit tokens)
  var arguments = Arguments { dates: [], numbers: [] }
  for parameter in parameters[1..] {
    if not tokens.eat(",") {
      fail tokens.expected("`,` and a value for `{parameter.name}`")
    }

    match parameter.kind {
      :date => arguments.dates.push(@read_operand(edit tokens))
      :number => arguments.numbers.push(@read_amount(edit tokens))
    }
  }

  tokens.need(")")
  (start, arguments)
}

fn Body.read_count(
  edit self,
  edit tokens: Tokens,
  book: Book,
  length: Amount,
) -> (Operand, Operation) {
  var calendar = Calendar.pattern(:every_day)
  if not eat_days(edit tokens) {
    calendar = read_simple_calendar(edit tokens, book.calendars)
    _ = eat_days(edit tokens)
  }

  includes_start = tokens.eat("on")
  if includes_start { tokens.need("or") }
  direction = read_direction(edit tokens)
  start = @read_operand(edit tokens)
  ignores_suspensions = tokens.eat("ignoring")
  if ignores_suspensions { tokens.need("suspensions") }
  (start, :count(Counting { length, calendar, direction, includes_start, ignores_suspensions }))
}

fn eat_days(edit tokens: Tokens) -> Bool { tokens.eat("days") or tokens.eat("day") }

fn read_direction(edit tokens: Tokens) -> Direction {
  if tokens.eat("after") { return :forward }
  if tokens.eat("before") { return :backward }
  fail tokens.expected("`after` or `before`")
}

fn Body.read_operand(edit self, edit tokens: Tokens) -> Operand {
  if tokens.peek().kind is :date(_) { return :date(tokens.date()) }
  operand = read_known(edit tokens, "a date", name => @dates.get(name))
  @names_read[tokens.position - 1] = :date(operand)
  operand
}

fn Body.read_amount(edit self, edit tokens: Tokens) -> Amount {
  if tokens.peek().kind is :number(_) { return :number(tokens.number()) }
  amount = read_known(edit tokens, "a number", name => @numbers.get(name))
  @names_read[tokens.position - 1] = :number(amount)
  amount
}
