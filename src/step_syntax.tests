import ./helpers { refusal }

test "a mistake in a case is refused" {
  expect refusal("", "date a = 1 day after a") == "`a` isn't a date that was defined before here"
  expect refusal("", "date a = 2027-03-01  deadline a = a") == "`a` is already defined"
  expect refusal("", "a = 2027-03-01")
    == "expected `date`, `deadline`, `follow`, `restart` or `}`, but found `a`"
  expect refusal("", "date a = 1 day from a") == "expected `after` or `before`, but found `from`"
  expect refusal(`case "A" in state {}`, "") == "this case is already defined"
}

const rules = `
  rule gazette(available) { date published = first business day after available }
  rule term(notice, length: number) { date ends = length business days after notice }
  `

test "a mistake in a rule, or in its use, is refused" {
  expect refusal(rules, "date a = term(2027-03-01)")
    == "expected `,` and a value for `length`, but found `)`"
  expect refusal(rules, "date a = gazette(2027-03-01, 5)") == "expected `)`, but found `,`"
  expect refusal(rules, "date a = gazette(5)") == "expected a date, but found `5`"
  expect refusal(`rule r(a) { date b = r(a) }`, "")
    == "`r` isn't a rule that was defined before here"
  expect refusal(`rule r(a, a) {}`, "") == "`a` is already defined"
  expect refusal(`rule r(a) {}`, "") == "a rule needs at least one step"
  expect refusal(`rule r(n: number) {}`, "") == "the first parameter has to be a date"
  expect refusal(`rule r(a) { deadline b = a }`, "")
    == "a rule gives one date, so its steps begin with `date`"
}

const appeal = `
  deadline appeal = 5 business days after 2027-03-01
  deadline reply = 1 business day after appeal
  `

test "a restart is refused if it names no step, or makes a circle" {
  circular = "a step can't be restarted on a date that depends on it"
  expect refusal("", "{appeal} restart appeal on {each("appeal", "reply")}") == circular
  expect refusal(
    "",
    "{appeal} date x = 1 day after 2027-03-01  restart appeal on x  restart x on reply",
  ) == circular
  expect refusal("", "restart 2027-03-01 on 2027-04-01") == "expected the name of a step"
}

test "a circle is refused through either branch of a choice, and past a step that's used twice" {
  steps = "{appeal} date x = 2027-03-01  date y = later of x and x  date z ="
  formula = each("if x is in weekend then reply else y", "if x is in weekend then y else reply")
  expect refusal("", "{steps} {formula}  restart appeal on z")
    == "a step can't be restarted on a date that depends on it"
}
