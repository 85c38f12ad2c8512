import ./helpers { book_with, on }

fn explained(case_body: Str, definitions: Str = "", horizon: Length = 3660) -> Text {
  text = explain_case(book_with(definitions, case_body), "A", none, horizon).text
  text.trim_prefix("Case A in state\n\n").trim_end()
}

test "each day is shown once, with all of its reasons" {
  expect explained(`
    closed: 2027-03-26 to 2027-03-27 as "Flood" or 2027-03-26 as "Flood"
    suspended: 2027-03-28 to 2027-03-29 as "Settlement talks"
    deadline answer = 2 business days after 2027-03-24
    `)
    == `
      deadline answer = 2 business days after 2027-03-24
        2027-03-24 Wed  start, not counted
        2027-03-25 Thu  day 1 of 2
        2027-03-26 Fri  skipped: Good Friday; Flood
        2027-03-27 Sat  skipped: weekend; Flood
        2027-03-28 Sun  paused: weekend; Settlement talks
        2027-03-29 Mon  paused: Settlement talks
        2027-03-30 Tue  day 2 of 2
        => 2027-03-30 Tue
      `
}

test "a rule shows its arguments and the steps that it needed" {
  rule = `
    rule notice(hearing, lead: number, unused) {
      date unneeded = 1 day after unused
      date latest = lead business days on or before hearing
    }
    `
  expect explained("date d = notice(2027-03-07, 1, 2027-01-01)", rule) == `
    date d = notice(2027-03-07, 1, 2027-01-01)
      where hearing = 2027-03-07 Sun, unused = 2027-01-01 Fri, lead = 1
      date latest = lead business days on or before hearing
        2027-03-07 Sun  skipped: weekend
        2027-03-06 Sat  skipped: weekend
        2027-03-05 Fri  day 1 of 1
        => 2027-03-05 Fri
      => 2027-03-05 Fri
    `
}

test "a count that runs dry shows how far it got, and what was in the way" {
  stayed = `
    suspended: every day since 2027-03-03 as "Stayed"
    deadline a = 2 days after 2027-03-01
    deadline b = a
    `
  expect explained(stayed, horizon: 2) == `
    deadline a = 2 days after 2027-03-01
      2027-03-01 Mon  start, not counted
      2027-03-02 Tue  day 1 of 2
      2027-03-03 Wed  paused: Stayed
      2027-03-04 Thu  paused: Stayed
      ...
      => ERROR: no suitable day within the horizon of 2 days from 2027-03-03

    deadline b = a
      => ERROR: depends on a: no suitable day within the horizon of 2 days from 2027-03-03
    `
  expect explained(stayed).count("paused") == barren_days_shown
}

test "a count that runs out of years stops at the last day" {
  expect explained("date a = 1 day after 9999-12-30") == `
    date a = 1 day after 9999-12-30
      9999-12-30 Thu  start, not counted
      9999-12-31 Fri  paused: Recess
      ...
      => ERROR: no suitable day within the years 0000 to 9999
    `
}

test "each restart is shown where it cut the count" {
  expect explained(`
    deadline a = 2 days after 2027-03-01
    restart a on 2027-03-20 as "Term restored"
    restart a on 2027-03-03 as "Motion for clarification"
    restart a on 2027-02-01
    `)
    == `
      deadline a = 2 days after 2027-03-01
        2027-02-01 Mon  RESTART (no effect, since the count hadn't begun)
        2027-03-01 Mon  start, not counted
        2027-03-02 Tue  day 1 of 2
        2027-03-03 Wed  RESTART: Motion for clarification (the count above is dropped)
        2027-03-03 Wed  start, not counted
        2027-03-04 Thu  day 1 of 2
        2027-03-05 Fri  day 2 of 2
        2027-03-20 Sat  RESTART: Term restored (the count above had already run out)
        2027-03-20 Sat  start, not counted
        2027-03-21 Sun  day 1 of 2
        2027-03-22 Mon  day 2 of 2
        => 2027-03-22 Mon
      `
}

test "a rule that's cut short shows no date that it never reached" {
  rule = `rule r(x) { date y = 2 days on or after x  date z = y }`
  expect explained("deadline a = r(2027-03-01)  restart a on 2027-03-02", rule) == `
    deadline a = r(2027-03-01)
      where x = 2027-03-01 Mon
      date y = 2 days on or after x
        2027-03-01 Mon  day 1 of 2
      2027-03-02 Tue  RESTART (the count above is dropped)
      where x = 2027-03-02 Tue
      date y = 2 days on or after x
        2027-03-02 Tue  day 1 of 2
        2027-03-03 Wed  day 2 of 2
        => 2027-03-03 Wed
      date z = y
        => 2027-03-03 Wed
      => 2027-03-03 Wed
    `
}

test "a rule's numbers are shown by their own names" {
  rule = `rule r(x, m: number, n: number) { date y = x }`
  expect explained("date a = r(2027-03-01, 2, 5)", rule)
    .contains("where x = 2027-03-01 Mon, m = 2, n = 5\n")
}

test "a chain's restart keeps its reason" {
  chain = `chain c(x, y) { date a = 2 days after x  restart a on y as "Motion" }`
  expect explained("follow c(2027-03-01, 2027-03-02)", chain)
    .contains("2027-03-02 Tue  RESTART: Motion (")
}

test "a backward search that finds nothing says which way it went" {
  expect explained("date a = first july day before 2027-03-10", horizon: 2)
    .ends_with("ERROR: no suitable day within the horizon of 2 days back from 2027-03-09")
}

test "a rule that had run out before its restart shows the count that ran out" {
  rule = `
    rule r(x) { date long = 9 days after x  date short = 1 day after x  date due = earlier of long and short }
    `
  expect explained("deadline a = r(2027-03-01)  restart a on 2027-03-03", rule).starts_with(`
    deadline a = r(2027-03-01)
      where x = 2027-03-01 Mon
      date long = 9 days after x
        2027-03-01 Mon  start, not counted
        2027-03-02 Tue  day 1 of 9
      date short = 1 day after x
        2027-03-01 Mon  start, not counted
        2027-03-02 Tue  day 1 of 1
        => 2027-03-02 Tue
      date due = earlier of long and short
        => 2027-03-02 Tue
      2027-03-03 Wed  RESTART (the count above had already run out)
    `)
}

fn in_march(day: Int) -> Text { show_day(on("2027-03-01") + day - 1) }

// The lines of a count of plain days in March, as it stood before a restart. A backward count isn't
// run as time passes, so it's there whole or not at all.
fn dropped_count(start: Int, length: Int, step: Int, restart: Int) -> List<Text> {
  end = start + step * length
  if min(start, end) >= restart { return [] }
  var lines: List<Text> = ["{in_march(start)}  start, not counted"]
  for number in 1..=length {
    day = start + step * number
    if step < 0 or day < restart { lines.push("{in_march(day)}  day {number} of {length}") }
  }

  lines
}

// Returns the days and the ellipses that are shown before the first restart.
fn dropped_days(text: Str) -> List<Text> {
  lines = text.cut_text("RESTART").0.cut_last('\n').0.lines().map(line => "{line.trim()}")
  lines.filter(line => line.starts_with("2027") or line == "...")
}

test "a dropped rule shows each of its counts as far as it had got" {
  (way, step) = each(("after", 1), ("before", -1))
  other = each("3 days {way} y", "inner(y)")
  rules = """
    rule inner(y) \{ date b = 3 days {way} y }
    rule r(x, given) \{
      date y = later of x and given
      date a = 3 days after x  date b = {other}  date c = later of a and b
    }
    """
  y = each(7..15)
  restart = each(11..17)
  text = explained(
    "date d = r(2027-03-10, 2027-03-{y.zero_pad(2)})  restart d on 2027-03-{restart}",
    rules,
  )
  expect dropped_days(text)
    == dropped_count(10, 3, 1, restart) + dropped_count(max(10, y), 3, step, restart)
}

test "a dropped count has an ellipsis just when days before the restart are left out" {
  restart = each(11..25)
  steps = `suspended: 2027-03-13 to 2040-01-01  date d = 9 days after 2027-03-10`
  shown = dropped_days(explained("{steps}  restart d on 2027-03-{restart}"))
  days = shown.count(line => line != "...")
  expect days == min(restart - 10, 3 + barren_days_shown)
  expect shown.has("...") == (days < restart - 10)
}

test "a chain's step is shown with the case's names for its dates and numbers" {
  chain = `
    rule notice(notice, n: number) { date ends = n days after notice }
    chain c(notice, n: number) { date filed = notice(notice, n)  date final = later of filed and notice }
    `
  text = explained(
    "date notice = 2027-03-01  follow c(notice, 1)  follow c(2027-06-01, 2) as again",
    chain,
  )
  expect text.lines().filter(line => line.trim().starts_with("date")).join("\n") == `
    date notice = 2027-03-01
    date filed = notice(notice, 1)
      date ends = n days after notice
    date final = later of filed and notice
    date again.filed = notice(2027-06-01, 2)
      date ends = n days after notice
    date again.final = later of again.filed and 2027-06-01
    `
}

test "a mark is shown only on its deadline's last line" {
  rule = "rule term(notice) \{ date answer = 1 day after notice }"
  body = "deadline answer = term(2027-03-01)  restart answer on 2027-03-04"
  unmarked = explained(body, rule)
  expect unmarked.count("=>") == 3 and unmarked.ends_with("\n  => 2027-03-05 Fri")
  expect explained("{body} met answer on 2027-03-02", rule) == "{unmarked}, reopened"
  expect explained("{body} met answer on 2027-03-06", rule) == "{unmarked}, met LATE 2027-03-06"
}

test "a restart that's said to have no effect can be left out, and nothing changes" {
  length = each("1", "3652425")  // The second has no date.
  mark = each("met a", "waived a", "archived")
  marks = each("{mark} on 2027-03-19", "{mark} on 2027-03-20", "{mark} on 2027-03-21")
  body = "deadline a = {length} mondays after 9999-01-01  {marks}"
  mondays = "calendar mondays = monday"
  restarted = explained("{body} restart a on 2027-03-20 as \"Motion\"", mondays)
  is_same = restarted.lines().last() == explained(body, mondays).lines().last()
  expect restarted.lines()[1]
    == if is_same {
      "  2027-03-20 Sat  RESTART: Motion (no effect, since the count hadn't begun)"
    } else {
      "  2027-03-20 Sat  RESTART: Motion (moves no date, but voids earlier marks)"
    }
}
