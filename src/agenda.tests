import ./helpers { amended, book_with, on }

// Returns the agenda's rows without their case, court or padding, and then its totals.
fn agenda(case_body: Str, today: Str, days: DaysAhead = 7) -> List<Text> {
  query = Query { today: on(today), days, court: none, horizon: 30 }
  lines = list_agenda(book_with("", case_body), query).text.lines()
  lines
    .filter(line => not line.is_empty() and not line.starts_with("case"))
    .map(line => line.words().list().join(" ").trim_prefix("A state "))
}

test "rows with no date come first, then the rest by date, and ties keep their order" {
  steps = `
    deadline z = 2027-03-08
    deadline beyond = 2027-03-13
    deadline a = 2027-03-08
    deadline edge = 2027-03-12
    deadline oldest = 0000-01-01
    deadline lost = first 2000-01-01 after 2027-03-01
    met lost on 2027-03-01
    deadline now = 2027-03-05
    date hearing = 2027-03-05
    `
  expect agenda(steps, "2027-03-05") == [
    "lost NO DATE ERROR: no suitable day within the horizon of 30 days from 2027-03-02",
    "oldest OVERDUE 0000-01-01 Sat",
    "now TODAY 2027-03-05 Fri",
    "z 1 working day 2027-03-08 Mon",
    "a 1 working day 2027-03-08 Mon",
    "edge 5 working days 2027-03-12 Fri",
    "6 open: 1 overdue, 1 with no date.",
  ]
}

test "a mark counts from its own day, but a restart counts before it comes" {
  mark = each("met a", "waived a", "archived")
  marked = "deadline a = 1 day after 2027-03-01  {mark} on 2027-03-04"
  expect agenda(marked, "2027-03-03")[0] == "a OVERDUE 2027-03-02 Tue"
  expect agenda(marked, "2027-03-04") == ["0 open: 0 overdue, 0 with no date."]
  restarted = "{marked} restart a on 2027-03-08"
  expect agenda(restarted, "2027-03-03")[0] == "a 4 working days 2027-03-09 Tue"
  expect agenda(restarted, "2027-03-04")[0] == "a 3 working days 2027-03-09 Tue, reopened"
}

test "archiving leaves only the deadlines below it, and those with no date" {
  steps = `
    deadline overdue = 2027-03-01
    deadline coming = 2027-03-08
    met coming on 2027-03-08
    deadline lost = first 2000-01-01 after 2027-03-01
    archived on 2027-03-02
    deadline below = 2027-03-01
    `
  expect agenda(steps, "2027-03-05") == [
    "lost NO DATE ERROR: no suitable day within the horizon of 30 days from 2027-03-02",
    "below OVERDUE 2027-03-01 Mon",
    "2 open: 1 overdue, 1 with no date.",
  ]
}

test "working days leave out the court's days off and the case's, each just once" {
  steps = `
    closed: 2027-03-25 to 2027-03-27
    suspended: 2027-03-25 or tuesday
    deadline a = 2027-03-28
    deadline b = 2027-03-31
    `
  expect agenda(steps, "2027-03-24")[..2]
    == ["a 0 working days 2027-03-28 Sun", "b 2 working days 2027-03-31 Wed"]
}

test "the window can reach either end of time" {
  steps = "deadline a = 0000-01-03  deadline b = 9999-12-31"
  expect agenda(steps, "0000-01-01", 3660)[0] == "a 0 working days 0000-01-03 Mon"
  expect agenda(steps, "9999-12-16", 3660)[1] == "b 1 working day 9999-12-31 Fri"
  expect agenda(steps, "9999-12-31", 3660)[1] == "b TODAY 9999-12-31 Fri"
}

test "one case's days off don't reach another in its court" {
  first = book_with("", "suspended: 2027-03-02 to 2027-03-03  deadline a = 2027-03-05")
  book = amended(first, `
    case "B" in state { deadline a = 2027-03-05 }
    case "C" in state { closed: every day since 2027-03-05  deadline a = 2027-03-08 }
    `)
  query = Query { today: on("2027-03-01"), days: 7, court: none, horizon: 30 }
  expect list_agenda(book, query).text == """
    case  court  deadline  left            due
    A     state  a         2 working days  2027-03-05 Fri
    B     state  a         4 working days  2027-03-05 Fri
    C     state  a         3 working days  2027-03-08 Mon

    3 open: 0 overdue, 0 with no date.

    """
}
