import ./helpers { book_with }
import ./report { list_deadlines }

// It's due on Monday, March 8, or after a restart on the 10th, on Wednesday the 17th.
const appeal = "deadline appeal = 5 business days after 2027-03-01"

// Returns the `due` column of the case's last deadline.
fn shown(case_body: Str, definitions: Str = "") -> Text {
  lines = list_deadlines(book_with(definitions, case_body), 30).text.lines()
  column = lines[0].find_bytes("due") else panic("the table has that heading")
  lines[lines.size - 1][column..]
}

test "the earliest filing is shown, and is late only after the due date" {
  expect shown(appeal) == "2027-03-08 Mon"
  expect shown("{appeal} met appeal on 2027-03-08") == "2027-03-08 Mon, met 2027-03-08"
  expect shown("{appeal} met appeal on 2027-03-09") == "2027-03-08 Mon, met LATE 2027-03-09"
  expect shown("{appeal} met appeal on 2027-03-09  met appeal on 0000-01-01")
    == "2027-03-08 Mon, met 0000-01-01"
}

test "a waiver is shown only if there's no filing, and is never late" {
  waivers = "{appeal} waived appeal on 9999-12-31  waived appeal on 2027-03-20"
  expect shown(waivers) == "2027-03-08 Mon, waived 2027-03-20"
  expect shown("{waivers} met appeal on 2027-03-21") == "2027-03-08 Mon, met LATE 2027-03-21"
}

test "the standing restart voids the marks before it, wherever it's written" {
  kind = each("met", "waived")
  restarts = "restart appeal on 2027-03-10  restart appeal on 2027-03-03"
  void = "{kind} appeal on 2027-03-09"
  body = each("{appeal} {restarts} {void}", "{appeal} {void} {restarts}")
  expect shown(body) == "2027-03-17 Wed, reopened"
  expect shown("{body} {kind} appeal on 2027-03-10") == "2027-03-17 Wed, {kind} 2027-03-10"
}

test "a void filing doesn't hide a later waiver" {
  expect shown(
    "{appeal} met appeal on 2027-03-08  restart appeal on 2027-03-10  waived appeal on 2027-03-11"
  ) == "2027-03-17 Wed, waived 2027-03-11"
}

test "a chain's restart of a rule voids a mark too" {
  chain = `
    rule term(from) { date due = 5 business days after from }
    chain judgment(notice, ruling) { deadline appeal = term(notice)  restart appeal on ruling }
    `
  expect shown("follow judgment(2027-03-01, 2027-03-10) as a  met a.appeal on 2027-03-08", chain)
    == "2027-03-17 Wed, reopened"
}

test "a restart that moves no date still voids the marks before it" {
  (a, b) = each(("2027-03-01", "2027-02-01"), ("2027-02-01", "2027-03-01"))
  body = "{appeal} restart appeal on {a}  restart appeal on {b}  met appeal on 2027-02-26"
  expect shown(body) == "2027-03-08 Mon, reopened"
  expect shown("{body} met appeal on 2027-03-01") == "2027-03-08 Mon, met 2027-03-01"
}

test "another step's restart voids nothing" {
  expect shown(
    "{appeal} restart appeal on 2027-03-10  deadline reply = appeal  met reply on 2027-03-08"
  ) == "2027-03-17 Wed, met 2027-03-08"
}

test "archiving deals with a deadline whether it's overdue or not yet due" {
  day = each("0000-01-01", "2027-03-08", "9999-12-31")
  expect shown("{appeal} archived on {day}") == "2027-03-08 Mon, archived {day}"
}

test "the earliest archiving that's written below a deadline is shown" {
  expect shown("archived on 2027-03-02  {appeal}") == "2027-03-08 Mon"
  expect shown("archived on 2027-03-02  {appeal} archived on 2027-03-20  archived on 2027-03-15")
    == "2027-03-08 Mon, archived 2027-03-15"
}

test "a filing or a waiver is shown in place of an archiving, unless it's void" {
  kind = each("met", "waived")
  body = "{appeal} archived on 2027-03-04  {kind} appeal on 2027-03-05"
  expect shown(body) == "2027-03-08 Mon, {kind} 2027-03-05"
  expect shown("{body} restart appeal on 2027-03-10  archived on 2027-03-12")
    == "2027-03-17 Wed, archived 2027-03-12"
}

test "a later restart reopens an archived deadline, but not those derived from it" {
  (archive, restart) = ("archived on 2027-03-09", "restart appeal on 2027-03-10")
  body = each("{appeal} {archive} {restart}", "{appeal} {restart} {archive}")
  expect shown(body) == "2027-03-17 Wed, reopened"
  expect shown("{body} archived on 2027-03-10") == "2027-03-17 Wed, archived 2027-03-10"
  expect shown("{appeal} deadline reply = appeal  {archive} {restart}")
    == "2027-03-17 Wed, archived 2027-03-09"
  expect shown("{appeal} archived on 2027-02-26  restart appeal on 2027-03-01")
    == "2027-03-08 Mon, reopened"
}

test "a deadline with no date ignores its marks" {
  stayed = "suspended: every day since 2027-03-04  {appeal} restart appeal on 2027-03-03"
  mark = each("met appeal", "archived")
  expect shown("{stayed} {mark} on {each("2027-03-02", "2027-03-03")}")
    == "ERROR: no suitable day within the horizon of 30 days from 2027-03-04"
}

test "a mark's word can still name anything" {
  (word, mark) = each(("met", "met met"), ("waived", "waived waived"), ("archived", "archived"))
  definitions = """
    court calendar {word}
    court {word} \{ {word}: monday }
    rule {word}({word}) \{ date due = first {word} {each("on or after", "day after")} {word} }
    chain {word}(from) \{ deadline {word} = {word}(from) }
    """
  body = """
    {word}: friday
    follow {word}(2027-03-01) as {word}
    {each("", "restart {word}.{word} on 2027-03-02")}
    deadline {word} = {word}.{word}
    """
  expect shown(body, definitions) == "2027-03-05 Fri"
  expect shown("{body} {mark} on 2027-03-02  {word}: thursday", definitions)
    == "2027-03-04 Thu, {word} 2027-03-02"
}
