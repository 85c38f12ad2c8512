import ./helpers { book_with, due, on }

test "each form of count" {
  expect due("deadline a = 5 days after 2027-03-01") == "2027-03-06"
  expect due("deadline a = 5 business days after 2027-03-01") == "2027-03-08"
  expect due("deadline a = 5 business days on or after 2027-03-01") == "2027-03-05"
  expect due("deadline a = 2 business days before 2027-03-30") == "2027-03-25"
  expect due("deadline a = first business day on or after 2027-03-25") == "2027-03-25"
  expect due("deadline a = first business day on or before 2027-03-28") == "2027-03-25"
  expect due("deadline a = first friday after 2027-03-20") == "2027-03-26"
  expect due("deadline a = first (friday and business) after 2027-03-20") == "2027-04-02"
}

test "a court's days count on either side of an `or`" {
  expect due("deadline a = first ({each("monday or closed", "closed or monday")}) after 2027-03-23")
    == "2027-03-26"
}

test "a suspension pauses a count, and Christmas inside it is skipped once" {
  expect due("deadline a = 5 business days after 2026-12-15") == "2027-01-22"
  expect due("deadline a = 5 days after 2026-12-15") == "2027-01-21"
  expect due("deadline a = 8 business days after 2026-12-15 ignoring suspensions") == "2026-12-28"
}

test "a case's own suspension adds to the court's, wherever it's written" {
  expect due("deadline a = 5 business days after 2026-12-15  suspended: 2027-01-15 to 2027-01-21")
    == "2027-01-25"
}

test "an error reaches every date that depends on it, and no other" {
  expect due(`
    date never = first (monday except monday) after 2027-03-01
    deadline a = 1 day after never
    deadline b = a
    deadline c = 2027-03-01
    `)
    == "error in never, error in never, 2027-03-01"
  expect due("deadline a = 2 days after 9999-12-30 ignoring suspensions") == "error in a"
}

test "a step isn't worked out until it's needed" {
  book = book_with("", "date a = 2027-03-01  date b = 1 day after a  date c = 2 days after a")
  var evaluation = Evaluation(book, book.cases["A"], 30)
  expect evaluation.derive(2) == :date(on("2027-03-03"))
  expect evaluation.derivations.map(derived => derived is not none) == [true, false, true]
}

const rules = `
  rule gazette(available) {
    date published = first business day after available ignoring suspensions
  }

  rule term(available, length: number, unused, extra: number) {
    date notice = gazette(available)
    date ends = length business days after notice
    date extended = extra days after ends
  }
  `

test "a rule takes dates and numbers, and may use an earlier rule" {
  expect due("deadline a = gazette(2027-03-25)", rules) == "2027-03-29"
  expect due("date d = 2027-03-01  deadline term = term(d, 3, d, 2)", rules) == "2027-03-07"
}

test "an error inside a rule is blamed on the step that used it" {
  expect due("deadline a = term(9999-12-01, 90, 2027-03-01, 1)  deadline b = a", rules)
    == "error in a, error in a"
}

test "the earlier or the later of two dates needs both of them" {
  (a, b) = each(("2027-03-01", "2027-03-02"), ("2027-03-02", "2027-03-01"))
  expect due("deadline x = earlier of {a} and {b}  deadline y = later of {a} and {b}")
    == "2027-03-01, 2027-03-02"
  expect due("date lost = 9 days after 9999-12-30  deadline x = earlier of {a} and lost")
    == "error in lost"
}

test "a choice looks at the court's calendar, and only follows the branch that it takes" {
  steps = "date lost = 9 days after 9999-12-30  deadline x ="
  expect due("{steps} if 2027-03-25 is in business then 2027-04-01 else lost") == "2027-04-01"
  expect due("{steps} if 2027-03-26 is in business then lost else 2027-04-02") == "2027-04-02"
  expect due("{steps} if 2027-03-26 is in business then 2027-04-01 else lost") == "error in lost"
  expect due("{steps} if lost is in business then 2027-04-01 else 2027-04-02") == "error in lost"
}

const appeal = `
  deadline appeal = 5 business days after 2027-03-01
  deadline reply = 1 business day after appeal
  `

test "a suspension keeps the days already counted, and a restart drops them" {
  expect due(appeal) == "2027-03-08, 2027-03-09"
  expect due("{appeal} suspended: 2027-03-04") == "2027-03-09, 2027-03-10"
  expect due("{appeal} restart appeal on 2027-03-04") == "2027-03-11, 2027-03-12"
}

test "the latest restart stands, even after the count ran out, and an early one moves no date" {
  (a, b) =
    each(("2027-03-04", "2027-04-05"), ("2027-04-05", "2027-03-04"), ("2027-04-05", "2027-04-05"))
  expect due("{appeal} restart appeal on {a}  restart appeal on {b}") == "2027-04-12, 2027-04-13"
  expect due("{appeal} restart appeal on {each("2027-02-01", "2027-03-01")}") == due(appeal)
}

test "a restart runs a whole rule again, and its date may come from a later step" {
  expect due(
    `
      deadline a = term(2027-03-01, 3, 2027-01-01, 2)
      date ruling = gazette(2027-04-02)
      restart a on ruling
      `,
    rules,
  ) == "2027-04-11"
}

test "a restart with no date is an error, but a count that it dropped needn't have ended" {
  expect due("{appeal} date lost = 9 days after 9999-12-30  restart appeal on lost")
    == "error in lost, error in lost"
  expect due("{appeal} suspended: 2027-03-03 to 2040-03-01  restart appeal on 2040-03-04")
    == "2040-03-09, 2040-03-12"
}
