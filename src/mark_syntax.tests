import ./helpers { refusal }

const appeal = "deadline appeal = 5 business days after 2027-03-01"

test "a mistake in a mark is refused" {
  mark = "{each("met", "waived")} appeal on"
  expect refusal("", "{mark} 2027-03-02  {appeal}")
    == "`appeal` isn't a deadline that was defined before here"
  expect refusal("", "date appeal = 2027-03-01  {mark} 2027-03-02")
    == "`appeal` is a date, and only a deadline can be marked"
  expect refusal("", "{appeal} {mark} appeal")
    == "expected a date, written as YYYY-MM-DD, but found `appeal`"
  expect refusal("", "{appeal} met appeal 2027-03-02") == "expected `on`, but found `2027-03-02`"
  expect refusal("", "{appeal} met 2027-03-08 on 2027-03-02")
    == "expected a deadline, but found `2027-03-08`"
  expect refusal("chain c(x) \{ {appeal} {mark} 2027-03-02 }", "") == "only a case can have a mark"
  expect refusal("rule r(x) \{ date appeal = x  {mark} 2027-03-02 }", "")
    == "only a case can have a mark"
}

test "a mistake in an archiving is refused" {
  not_a_date = each("appeal", "march", "5")
  expect refusal("", "{appeal} archived on {not_a_date}")
    == "expected a date, written as YYYY-MM-DD, but found `{not_a_date}`"
  expect refusal("", "{appeal} archived appeal on 2027-03-02")
    == "expected `on`, but found `appeal`"
  expect refusal("{each("chain", "rule")} c(x) \{ date y = x  archived on 2027-03-02 }", "")
    == "only a case can be archived"
}
