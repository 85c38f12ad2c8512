// Reads steps.
//
//   step    = ("date" | "deadline") NAME "=" formula
//   formula = operand
//           | (NUMBER | "first") [atom] ["day" | "days"] ["on" "or"] ("after" | "before") operand
//             ["ignoring" "suspensions"]
//   operand = DATE | NAME
import ./book { Book }
import ./calendar { Calendar }
import ./calendar_syntax { read_simple_calendar }
import ./day { Length }
import ./steps { Counting, Operand, Operation, Step }
import ./stream { Direction }
import ./tokens { Tokens }
import ./words { read_known, read_new_name }

// The steps that have been read so far, and the names that the next one may use.
pub type Body { pub readonly steps: List<Step> = [], dates: Map<Text, Operand> = Map() }

pub fn Body.new() -> Body { Body {} }

pub fn Body.read_statement(edit self, edit tokens: Tokens, book: Book) {
  is_deadline = tokens.eat("deadline")
  if not is_deadline and not tokens.eat("date") {
    fail tokens.expected("`date`, `deadline` or `}`")
  }

  name = read_new_name(edit tokens, word => @has_name(word))
  tokens.need("=")
  formula_start = tokens.position
  (start, operation) = @read_formula(edit tokens, book)
  @add(Step { name, is_deadline, source: tokens.text_since(formula_start), start, operation })
}

fn Body.has_name(self, name: Str) -> Bool { @dates.has(name) }

fn Body.add(edit self, take step: Step) {
  @dates[step.name] = :step(@steps.size)
  @steps.push(step)
}

fn Body.read_formula(self, edit tokens: Tokens, book: Book) -> (Operand, Operation) {
  if tokens.eat("first") { return @read_count(edit tokens, book, 1) }
  if tokens.peek().kind is :number(_) {
    length = tokens.number()
    return @read_count(edit tokens, book, length)
  }

  (@read_operand(edit tokens), :given)
}

fn Body.read_count(self, edit tokens: Tokens, book: Book, length: Length) -> (Operand, Operation) {
  var calendar = Calendar.pattern(:every_day)
  if not eat_days(edit tokens) {
    calendar = read_simple_calendar(edit tokens, book.calendars)
    _ = eat_days(edit tokens)
  }

  includes_start = tokens.eat("on")
  if includes_start { tokens.need("or") }
  direction = read_direction(edit tokens)
  start = @read_operand(edit tokens)
  ignores_suspensions = tokens.eat("ignoring")
  if ignores_suspensions { tokens.need("suspensions") }
  (start, :count(Counting { length, calendar, direction, includes_start, ignores_suspensions }))
}

fn eat_days(edit tokens: Tokens) -> Bool { tokens.eat("days") or tokens.eat("day") }

fn read_direction(edit tokens: Tokens) -> Direction {
  if tokens.eat("after") { return :forward }
  if tokens.eat("before") { return :backward }
  fail tokens.expected("`after` or `before`")
}

fn Body.read_operand(self, edit tokens: Tokens) -> Operand {
  if tokens.peek().kind is :date(_) { return :date(tokens.date()) }
  read_known(edit tokens, "a date", name => @dates.get(name))
}
