import ./helpers { on }

fn dates(pattern: Pattern, from: Str, to: Str) -> Text {
  var found = List<Text>()
  for day in on(from)..=on(to) {
    if pattern.has(day) { found.push("{date_of(day)}") }
  }

  found.join(" ")
}

expect dates(:weekly(:friday), "2027-01-01", "2027-01-14") == "2027-01-01 2027-01-08"
expect dates(:monthly(:first, :sunday), "2027-02-01", "2027-03-31") == "2027-02-07 2027-03-07"
expect dates(:monthly(:fourth, :sunday), "2027-01-01", "2027-02-28") == "2027-01-24 2027-02-28"
expect dates(:monthly(:last, :sunday), "2027-01-01", "2027-02-28") == "2027-01-31 2027-02-28"
expect dates(:easter(-47), "2026-01-01", "2027-12-31") == "2026-02-17 2027-02-09"
expect dates(:easter(-100), "2026-01-01", "2026-12-31") == "2026-12-18"
expect dates(:easter(200), "0000-01-01", "0000-02-01") == ""

test "a span includes both of its ends" {
  span = Pattern.span(on("2027-02-28"), on("2027-03-01"))
  expect dates(span, "2026-01-01", "2028-12-31") == "2027-02-28 2027-03-01"
}

test "a season may run over the new year" {
  season = Pattern.yearly(MonthDay { month: 12, day: 31 }, MonthDay { month: 1, day: 2 })
  expect dates(season, "2026-02-01", "2027-11-30") == "2026-12-31 2027-01-01 2027-01-02"
}

test "February 29 is only in leap years" {
  leap_day = MonthDay { month: 2, day: 29 }
  expect dates(:yearly(leap_day, leap_day), "2095-01-01", "2105-01-01") == "2096-02-29 2104-02-29"
}
