import ./helpers { on }

expect show_day(on("2027-01-09")) == "2027-01-09 Sat"
expect show_day(first_day) == "0000-01-01 Sat"
expect show_day(last_day) == "9999-12-31 Fri"

test "weekdays agree with the library's" (day: Day) {
  expect Int(weekday_of(day)) + 1 == date_of(day).weekday()
}

test "Easter falls on its published dates, including the earliest, the latest and both exceptions" {
  sunday = on(
    each(
      "1818-03-22",
      "1954-04-18",
      "1981-04-19",
      "2024-03-31",
      "2025-04-20",
      "2026-04-05",
      "2027-03-28",
      "2028-04-16",
      "2038-04-25",
      "2049-04-18",
      "2076-04-19",
      "2285-03-22",
    )
  )
  expect easter_in(date_of(sunday).year) == sunday
}

// Gauss's method, which returns a day of March that may run on into April.
fn gauss_easter(year: Int) -> Int {
  century = year / 100
  moon = (15 - (13 + 8 * century) / 25 + century - century / 4) % 30
  d = (19 * (year % 19) + moon) % 30
  e = (2 * (year % 4) + 4 * (year % 7) + 6 * d + 4 + century - century / 4) % 7
  is_week_early = e == 6 and (d == 29 or (d == 28 and (11 * moon + 11) % 30 < 19))
  22 + d + e - if is_week_early { 7 } else { 0 }
}

test "Easter agrees with Gauss's method in every year" {
  for year in 0..=9999 {
    expect easter_in(year) == on("{year.zero_pad(4)}-03-01") + gauss_easter(year) - 1
  }
}
