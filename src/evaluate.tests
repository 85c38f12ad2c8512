import ./helpers { book_with, due, on, refusal }

test "each form of count" {
  expect due("deadline a = 5 days after 2027-03-01") == "2027-03-06"
  expect due("deadline a = 5 business days after 2027-03-01") == "2027-03-08"
  expect due("deadline a = 5 business days on or after 2027-03-01") == "2027-03-05"
  expect due("deadline a = 2 business days before 2027-03-30") == "2027-03-25"
  expect due("deadline a = first business day on or after 2027-03-25") == "2027-03-25"
  expect due("deadline a = first business day on or before 2027-03-28") == "2027-03-25"
  expect due("deadline a = first friday after 2027-03-20") == "2027-03-26"
  expect due("deadline a = first (friday and business) after 2027-03-20") == "2027-04-02"
}

test "a court's days count on either side of an `or`" {
  expect due("deadline a = first ({each("monday or closed", "closed or monday")}) after 2027-03-23")
    == "2027-03-26"
}

test "a suspension pauses a count, and Christmas inside it is skipped once" {
  expect due("deadline a = 5 business days after 2026-12-15") == "2027-01-22"
  expect due("deadline a = 5 days after 2026-12-15") == "2027-01-21"
  expect due("deadline a = 8 business days after 2026-12-15 ignoring suspensions") == "2026-12-28"
}

test "a case's own suspension adds to the court's, wherever it's written" {
  expect due("deadline a = 5 business days after 2026-12-15  suspended: 2027-01-15 to 2027-01-21")
    == "2027-01-25"
}

test "an error reaches every date that depends on it, and no other" {
  expect due(`
    date never = first (monday except monday) after 2027-03-01
    deadline a = 1 day after never
    deadline b = a
    deadline c = 2027-03-01
    `)
    == "error in never, error in never, 2027-03-01"
  expect due("deadline a = 2 days after 9999-12-30 ignoring suspensions") == "error in a"
}

test "a step isn't worked out until it's needed" {
  book = book_with("", "date a = 2027-03-01  date b = 1 day after a  date c = 2 days after a")
  var evaluation = Evaluation(book, book.cases["A"], 30)
  expect evaluation.derive(2) == :date(on("2027-03-03"))
  expect evaluation.derivations.map(derived => derived is not none) == [true, false, true]
}

test "a mistake in a case is refused" {
  expect refusal("", "date a = 1 day after a") == "`a` isn't a date that was defined before here"
  expect refusal("", "date a = 2027-03-01  deadline a = a") == "`a` is already defined"
  expect refusal("", "a = 2027-03-01")
    == "expected `date`, `deadline`, `follow`, `restart` or `}`, but found `a`"
  expect refusal("", "date a = 1 day from a") == "expected `after` or `before`, but found `from`"
  expect refusal(`case "A" in state {}`, "") == "this case is already defined"
}

const rules = `
  rule gazette(available) {
    date published = first business day after available ignoring suspensions
  }

  rule term(available, length: number, unused, extra: number) {
    date notice = gazette(available)
    date ends = length business days after notice
    date extended = extra days after ends
  }
  `

test "a rule takes dates and numbers, and may use an earlier rule" {
  expect due("deadline a = gazette(2027-03-25)", rules) == "2027-03-29"
  expect due("date d = 2027-03-01  deadline term = term(d, 3, d, 2)", rules) == "2027-03-07"
}

test "an error inside a rule is blamed on the step that used it" {
  expect due("deadline a = term(9999-12-01, 90, 2027-03-01, 1)  deadline b = a", rules)
    == "error in a, error in a"
}

test "a mistake in a rule, or in its use, is refused" {
  expect refusal(rules, "date a = term(2027-03-01)")
    == "expected `,` and a value for `length`, but found `)`"
  expect refusal(rules, "date a = gazette(2027-03-01, 5)") == "expected `)`, but found `,`"
  expect refusal(rules, "date a = gazette(5)") == "expected a date, but found `5`"
  expect refusal(`rule r(a) { date b = r(a) }`, "")
    == "`r` isn't a rule that was defined before here"
  expect refusal(`rule r(a, a) {}`, "") == "`a` is already defined"
  expect refusal(`rule r(a) {}`, "") == "a rule needs at least one step"
  expect refusal(`rule r(n: number) {}`, "") == "the first parameter has to be a date"
  expect refusal(`rule r(a) { deadline b = a }`, "")
    == "a rule gives one date, so its steps begin with `date`"
}

test "the earlier or the later of two dates needs both of them" {
  (a, b) = each(("2027-03-01", "2027-03-02"), ("2027-03-02", "2027-03-01"))
  expect due("deadline x = earlier of {a} and {b}  deadline y = later of {a} and {b}")
    == "2027-03-01, 2027-03-02"
  expect due("date lost = 9 days after 9999-12-30  deadline x = earlier of {a} and lost")
    == "error in lost"
}

test "a choice looks at the court's calendar, and only follows the branch that it takes" {
  steps = "date lost = 9 days after 9999-12-30  deadline x ="
  expect due("{steps} if 2027-03-25 is in business then 2027-04-01 else lost") == "2027-04-01"
  expect due("{steps} if 2027-03-26 is in business then lost else 2027-04-02") == "2027-04-02"
  expect due("{steps} if 2027-03-26 is in business then 2027-04-01 else lost") == "error in lost"
  expect due("{steps} if lost is in business then 2027-04-01 else 2027-04-02") == "error in lost"
}

const appeal = `
  deadline appeal = 5 business days after 2027-03-01
  deadline reply = 1 business day after appeal
  `

test "a suspension keeps the days already counted, and a restart drops them" {
  expect due(appeal) == "2027-03-08, 2027-03-09"
  expect due("{appeal} suspended: 2027-03-04") == "2027-03-09, 2027-03-10"
  expect due("{appeal} restart appeal on 2027-03-04") == "2027-03-11, 2027-03-12"
}

test "the latest restart stands, even after the count ran out, and an early one does nothing" {
  (a, b) =
    each(("2027-03-04", "2027-04-05"), ("2027-04-05", "2027-03-04"), ("2027-04-05", "2027-04-05"))
  expect due("{appeal} restart appeal on {a}  restart appeal on {b}") == "2027-04-12, 2027-04-13"
  expect due("{appeal} restart appeal on {each("2027-02-01", "2027-03-01")}") == due(appeal)
}

test "a restart runs a whole rule again, and its date may come from a later step" {
  expect due(
    `
      deadline a = term(2027-03-01, 3, 2027-01-01, 2)
      date ruling = gazette(2027-04-02)
      restart a on ruling
      `,
    rules,
  ) == "2027-04-11"
}

test "a restart with no date is an error, but a count that it dropped needn't have ended" {
  expect due("{appeal} date lost = 9 days after 9999-12-30  restart appeal on lost")
    == "error in lost, error in lost"
  expect due("{appeal} suspended: 2027-03-03 to 2040-03-01  restart appeal on 2040-03-04")
    == "2040-03-09, 2040-03-12"
}

test "a circle is refused through either branch of a choice, and past a step that's used twice" {
  steps = "{appeal} date x = 2027-03-01  date y = later of x and x  date z ="
  formula = each("if x is in weekend then reply else y", "if x is in weekend then y else reply")
  expect refusal("", "{steps} {formula}  restart appeal on z")
    == "a step can't be restarted on a date that depends on it"
}

test "a restart that means nothing is refused" {
  circular = "a step can't be restarted on a date that depends on it"
  expect refusal("", "{appeal} restart appeal on {each("appeal", "reply")}") == circular
  expect refusal(
    "",
    "{appeal} date x = 1 day after 2027-03-01  restart appeal on x  restart x on reply",
  ) == circular
  expect refusal(
    "",
    "date x = {each("2027-03-01", "1 day before 2027-03-01")} restart x on 2027-04-01",
  ) == "only a forward count or the use of a rule can be restarted"
  expect refusal("", "restart 2027-03-01 on 2027-04-01") == "expected the name of a step"
}

// Run again from March 15, this rule would still count from March 2, and be due on the 9th.
test "a rule that would keep its old count can't be restarted" {
  answer = `
    rule answer(sent, opened) {
      date lapsed = 10 days after sent
      date seen = earlier of opened and lapsed
      date due = 5 business days after seen
    }
    `
  expect refusal(answer, "deadline a = answer(2027-03-01, 2027-03-02)  restart a on 2027-03-15")
    == "this rule's date can come before its first argument, so restart its count as a step of its own"
}

test "a rule can be restarted just when its date can't come before its first argument" {
  (formula, can_restart) = each(
    ("x", true),
    ("y", false),
    ("2027-03-01", false),
    ("2 days on or after next", true),
    ("2 days after y", false),
    ("2 days before next", false),
    ("earlier of x and next", true),
    ("earlier of next and y", false),
    ("earlier of y and next", false),
    ("later of next and y", true),
    ("later of y and next", true),
    ("later of y and y", false),
    ("if y is in monday then x else next", true),
    ("if x is in monday then y else next", false),
    ("if x is in monday then next else y", false),
    ("ahead(next, y)", true),
    ("ahead(y, next)", false),
    ("behind(next)", false),
  )
  definitions = """
    rule ahead(x, y) \{ date z = 1 day after x }
    rule behind(x) \{ date z = 3 days before x }
    rule r(x, y) \{ date next = 1 day after x  date z = {formula} }
    """
  complaint =
    refusal(definitions, "deadline a = r(2027-03-01, 2027-03-02)  restart a on 2027-03-15")
  expect complaint.starts_with(if can_restart { "accepted" } else { "this rule's date" })
}

test "a rule can be restarted just when each count behind its date starts from an onward date" {
  (formula, can_restart) = each(
    ("y", true),
    ("2 days after both", true),
    ("2 days before both", true),
    ("2 days after y", false),
    ("2 days after 2027-03-01", false),
    ("2 days after back", false),
    ("earlier of x and kept", false),
    ("if kept is in monday then x else x", false),
    ("if y is in monday then x else kept", false),
    ("if y is in monday then x else back", true),
    ("from_second(x, y)", false),
    ("from_second(y, x)", true),
    ("from_second(kept, x)", false),
    ("wrapped(y, both)", true),
    ("wrapped(x, back)", false),
  )
  definitions = """
    rule from_second(x, y) \{ date z = 1 day after y }
    rule wrapped(x, y) \{ date z = from_second(x, y) }
    rule r(x, y) \{
      date both = later of x and y  date back = 1 day before x  date kept = 1 day after y
      date z = {formula}  date due = later of x and z
    }
    """
  complaint =
    refusal(definitions, "deadline a = r(2027-03-01, 2027-03-02)  restart a on 2027-03-15")
  expect complaint.starts_with(if can_restart { "accepted" } else { "a count in this rule" })
}
