import ./helpers { refusal }

test "only a forward count or the use of a rule can be restarted" {
  expect refusal(
    "",
    "date x = {each("2027-03-01", "1 day before 2027-03-01")} restart x on 2027-04-01",
  ) == "only a forward count or the use of a rule can be restarted"
}

// Run again from March 15, this rule would still count from March 2, and be due on the 9th.
test "a rule that would keep its old count can't be restarted" {
  answer = `
    rule answer(sent, opened) {
      date lapsed = 10 days after sent
      date seen = earlier of opened and lapsed
      date due = 5 business days after seen
    }
    `
  expect refusal(answer, "deadline a = answer(2027-03-01, 2027-03-02)  restart a on 2027-03-15")
    == "this rule's date can come before its first argument, so restart its count as a step of its own"
}

test "a rule can be restarted just when its date can't come before its first argument" {
  (formula, can_restart) = each(
    ("x", true),
    ("y", false),
    ("2027-03-01", false),
    ("2 days on or after next", true),
    ("2 days after y", false),
    ("2 days before next", false),
    ("earlier of x and next", true),
    ("earlier of next and y", false),
    ("earlier of y and next", false),
    ("later of next and y", true),
    ("later of y and next", true),
    ("later of y and y", false),
    ("if y is in monday then x else next", true),
    ("if x is in monday then y else next", false),
    ("if x is in monday then next else y", false),
    ("ahead(next, y)", true),
    ("ahead(y, next)", false),
    ("behind(next)", false),
  )
  definitions = """
    rule ahead(x, y) \{ date z = 1 day after x }
    rule behind(x) \{ date z = 3 days before x }
    rule r(x, y) \{ date next = 1 day after x  date z = {formula} }
    """
  complaint =
    refusal(definitions, "deadline a = r(2027-03-01, 2027-03-02)  restart a on 2027-03-15")
  expect complaint.starts_with(if can_restart { "accepted" } else { "this rule's date" })
}

test "a rule can be restarted just when each count behind its date starts from an onward date" {
  (formula, can_restart) = each(
    ("y", true),
    ("2 days after both", true),
    ("2 days before both", true),
    ("2 days after y", false),
    ("2 days after 2027-03-01", false),
    ("2 days after back", false),
    ("earlier of x and kept", false),
    ("if kept is in monday then x else x", false),
    ("if y is in monday then x else kept", false),
    ("if y is in monday then x else back", true),
    ("from_second(x, y)", false),
    ("from_second(y, x)", true),
    ("from_second(kept, x)", false),
    ("wrapped(y, both)", true),
    ("wrapped(x, back)", false),
  )
  definitions = """
    rule from_second(x, y) \{ date z = 1 day after y }
    rule wrapped(x, y) \{ date z = from_second(x, y) }
    rule r(x, y) \{
      date both = later of x and y  date back = 1 day before x  date kept = 1 day after y
      date z = {formula}  date due = later of x and z
    }
    """
  complaint =
    refusal(definitions, "deadline a = r(2027-03-01, 2027-03-02)  restart a on 2027-03-15")
  expect complaint.starts_with(if can_restart { "accepted" } else { "a count in this rule" })
}
