// Draws random firms. Their dates are close together, so that closures overlap and counts cross
// them.
import random
import ./firm {
  Announcement, Argument, Call, Case, Court, Days, Firm, Formula, HowMany, Listed, Listing, Mark,
  Parameter, Routine, Statement, Term, When,
}
import ./helpers { on }
import ./plain { Names, Sheet, sheet_of }

pub type Dice { rng: random.Rng, origin: Int = 0, names_used: Int = 0 }

// The dates are near a new year, a leap day or Easter.
pub fn Dice.new(seed: u64) -> Dice {
  var dice = Dice { rng: random.new(seed) }
  dice.origin = dice.pick([on("2026-12-10"), on("2028-02-10"), on("2027-03-10")])
  dice
}

fn Dice.pick<T: Copy>(edit self, items: [T]) -> T { items[@rng.below(items.size)] }
fn Dice.one_in(edit self, n: Int) -> Bool { @rng.below(n) == 0 }
fn Dice.day(edit self) -> Int { @origin + @rng.below(40) }

fn Dice.name(edit self, kind: Str) -> Text {
  @names_used += 1
  "{kind}{@names_used}"
}

fn Dice.pattern(edit self) -> Days {
  day = @day()
  weekday = @rng.between(1, 7)
  match @rng.below(8) {
    0 => :weekly(weekday)
    1 => :monthly(@rng.below(4), weekday)
    2 => :last_in_month(weekday)
    3 | 4 => :season(day, day + @rng.below(7))
    5 => :easter(day - on("2027-03-28"))
    else => :period(day, day + @rng.below(7))
  }
}

// Draws a formula whose leaves are patterns, or else come from `others`.
fn Dice.days(edit self, others: [Days], depth: Int = 2) -> Days {
  if depth == 0 or @one_in(2) {
    return if @one_in(2) { @pick(others) } else { @pattern() }
  }

  var parts = List<Days>()
  for _ in 0..@rng.between(2, 4) { parts.push(@days(others, depth - 1)) }
  match @rng.below(7) {
    0 => :since(Box.of(parts[0]), @day())
    1 => :until(Box.of(parts[0]), @day())
    2 => :all_of([Days.except([:every_day, parts[0]])] + parts[1..])
    3 | 4 => :except([Days.every_day] + parts)
    else => :any_of(parts)
  }
}

fn Dice.listings(edit self, count: Int) -> List<Listing> {
  var listings = List<Listing>()
  for _ in 0..count {
    days = if @one_in(6) { @days([:named("holidays")], 1) } else { @pattern() }
    listings.push(Listing { calendar: @pick(Listed.all), days, label: @name("Order") })
  }

  listings
}

// It may name a court twice, or both a court and one that's under it.
pub fn Dice.announcement(edit self, firm: Firm) -> Announcement {
  var courts = List<Text>()
  for _ in 0..@rng.between(1, 4) { courts.push(@pick(firm.courts.keys())) }
  Announcement { courts, listings: @listings(@rng.between(1, 3)) }
}

// Enough fixed dates in one court calendar for the program to index them.
fn Dice.history(edit self, firm: Firm) -> Announcement {
  calendar = @pick(Listed.all)
  var listings = List<Listing>()
  for _ in 0..@rng.between(8, 14) {
    day = @day() + @rng.below(40) - 20
    listings.push(Listing {
      calendar,
      days: :period(day, day + @rng.below(2)),
      label: @name("Order"),
    })
  }

  Announcement { courts: [@pick(firm.courts.keys())], listings }
}

fn Dice.counted_days(edit self) -> Days {
  match @rng.below(4) {
    0 => :every_day
    1 | 2 => :named("business")
    else => @days(Listed.all.map(it => Days.listed(it)) + [:named("business"), :named("holidays")])
  }
}

// The names that a formula may use.
data Known { dates: List<Text>, numbers: List<Text> = [], favorite: Text? = none }

fn Dice.when(edit self, known: Known) -> When {
  if known.favorite is some(name) and @one_in(2) { return :named(name) }
  if known.dates.is_empty() or @one_in(4) { :fixed(@day()) } else { :named(@pick(known.dates)) }
}

fn Dice.how_many(edit self, known: Known) -> HowMany {
  if known.numbers.is_empty() or @one_in(4) { return :exactly(@rng.between(1, 7)) }
  :named(@pick(known.numbers))
}

fn Dice.term(edit self, known: Known) -> Term {
  Term {
    length: @how_many(known),
    days: @counted_days(),
    start: @when(known),
    is_backward: @one_in(4),
    includes_start: @one_in(3),
    ignores_suspensions: @one_in(4),
  }
}

fn Dice.call(edit self, routines: Map<Text, Routine>, known: Known) -> Call {
  name = @pick(routines.keys())
  var others = List<Argument>()
  for parameter in routines[name].parameters[1..] {
    others.push(if parameter.is_number { :number(@how_many(known)) } else { :date(@when(known)) })
  }

  Call { name, start: @when(known), others }
}

fn Dice.formula(edit self, firm: Firm, known: Known) -> Formula {
  match @rng.below(12) {
    0 => :given(@when(known))
    1 => :earlier(@when(known), @when(known))
    2 => :later(@when(known), @when(known))
    3 | 4 => :choice(@when(known), @counted_days(), @when(known), @when(known))
    5..=7 if not firm.rules.is_empty() => :use(@call(firm.rules, known))
    else => :count(@term(known))
  }
}

// Draws a step and a date to restart it on. The date may be derived, even from that step.
pub fn Dice.restart(edit self, sheet: Sheet, parameters: [Text] = []) -> (Text, When)? {
  step = try @rng.choice(sheet.restartable())
  (step, @when(Known { dates: sheet.lines.keys() + parameters }))
}

// A rule has only dates, while a case or a chain also has deadlines, restarts and other chains.
fn Dice.body(edit self, firm: Firm, parameters: [Parameter], is_rule: Bool) -> List<Statement> {
  // The sheet is only read for its names and its order, so any values will do.
  var names = Names {}, body = List<Statement>()
  for it in parameters {
    if it.is_number { names.numbers[it.name] = 1 } else { names.dates[it.name] = :fixed(0) }
  }

  for _ in 0..@rng.between(1, if parameters.is_empty() { 6 } else { 3 }) {
    steps = sheet_of(firm, body, names).lines.keys()

    // A rule often builds on its last step, or few would be of the kind that can be restarted.
    favorite: Text? = if is_rule { steps.last() else parameters[0].name } else { none }
    known = Known { dates: steps + names.dates.keys(), numbers: names.numbers.keys(), favorite }
    if not is_rule and not firm.chains.is_empty() and @one_in(3) {
      needs_prefix = body.any(statement => statement is :follow(_, none)) or @one_in(2)
      body.push(:follow(@call(firm.chains, known), if needs_prefix { @name("as") } else { none }))
    } else {
      body.push(:step(@name("step"), not is_rule and not @one_in(4), @formula(firm, known)))
    }

    while not is_rule and @one_in(3) {
      sheet = sheet_of(firm, body, names)
      (step, when) = @restart(sheet, names.dates.keys()) else break
      if sheet.leads_to(names.date(when), step) or sheet.may_go_back(firm, step) { continue }
      if sheet.may_keep_a_count(firm, step) { continue }
      body.push(:restart(step, when))
    }
  }

  body
}

fn Dice.routine(edit self, firm: Firm, is_rule: Bool) -> Routine {
  var parameters: List<Parameter> = [Parameter { name: @name("given"), is_number: false }]
  for _ in 0..@rng.below(5) {
    parameters.push(Parameter { name: @name("given"), is_number: @one_in(2) })
  }

  Routine { parameters, body: @body(firm, parameters, is_rule) }
}

// A case's body, with marks for some of its deadlines. It may be archived at any point.
fn Dice.marked_body(edit self, firm: Firm) -> List<Statement> {
  var body = @body(firm, [], false)
  for name, line in sheet_of(firm, body).lines {
    while line.is_deadline and @one_in(2) {
      body.push(:mark(name, Mark { word: if @one_in(2) { "met" } else { "waived" }, day: @day() }))
    }
  }

  while @one_in(2) { body.insert(@rng.below(body.size + 1), :archive(@day())) }

  body
}

// Draws an agenda's date, its window and its court.
pub fn Dice.agenda(edit self, firm: Firm) -> (Int, u8, Text?) {
  court: Text? = if @one_in(2) { none } else { @pick(firm.courts.keys()) }
  (@day() - @rng.below(15), u8(@rng.below(60)), court)
}

pub fn Dice.firm(edit self) -> Firm {
  var firm = Firm { horizon: if @one_in(3) { @rng.between(1, 8) } else { @rng.between(9, 40) } }
  firm.calendars["holidays"] = :any_of([@pattern(), @pattern()])
  firm.calendars["business"] = :except([:every_day, :listed(:closed)])
  weekend = Listing { calendar: :closed, days: :any_of([:weekly(6), :weekly(7)]), label: "Weekend" }
  firm.courts["state"] = Court { parent: none, listings: [weekend] + @listings(@rng.below(3)) }
  for _ in 0..@rng.between(2, 5) {
    parent: Text? = if @one_in(5) { none } else { @pick(firm.courts.keys()) }
    firm.courts[@name("court")] = Court { parent, listings: @listings(@rng.below(3)) }
  }

  for _ in 0..@rng.below(4) { firm.rules[@name("rule")] = @routine(firm, true) }
  for _ in 0..@rng.below(4) { firm.chains[@name("chain")] = @routine(firm, false) }
  for _ in 0..@rng.below(4) { firm.announcements.push(@announcement(firm)) }
  if @one_in(3) { firm.announcements.push(@history(firm)) }
  for _ in 0..@rng.between(1, 3) {
    court = @pick(firm.courts.keys())
    listings = @listings(@rng.below(3))
    firm.cases.push(Case { number: @name("N"), court, listings, body: @marked_body(firm) })
  }

  firm
}

// A firm with many rules, and one case that uses them on dates that are written out.
pub fn Dice.firm_of_rules(edit self) -> Firm {
  var firm = Firm { ..@firm(), horizon: 400 }, body = List<Statement>()
  for _ in 0..8 {
    name = @name("rule")
    var rule = @routine(firm, true)

    // Many of them end in `later of`, which is what can hide a count from a restart.
    if @one_in(2) and rule.body.last() is some(:step(last, _, _)) {
      ending = Formula.later(:named(rule.parameters[0].name), :named(last))
      rule.body.push(:step(@name("step"), false, ending))
    }

    firm.rules[name] = rule
    call = @call(Map.of_pairs([(name, rule)]), Known { dates: [] })
    body.push(:step(@name("step"), true, :use(call)))
  }

  firm.cases = [Case { number: @name("N"), court: "state", listings: [], body }]
  firm
}
