import ./helpers { between, on }

test "calendars combine as sets do" {
  fridays = Calendar.pattern(:weekly(:friday))
  january = between("2027-01-01", "2027-01-31")
  (date, is_friday, is_january) = each(
    ("2027-01-08", true, true),
    ("2027-01-09", false, true),
    ("2027-02-05", true, false),
    ("2027-02-06", false, false),
  )
  expect union([fridays, january]).has(on(date)) == (is_friday or is_january)
  expect fridays.within(january).has(on(date)) == (is_friday and is_january)
  expect fridays.without(january).has(on(date)) == (is_friday and not is_january)
  expect fridays.with_label("short day").has(on(date)) == is_friday
  expect not union([]).has(on(date))
}

test "a union of very many closures doesn't run out of stack" {
  closures = union(List.filled_by(200_000, i => Calendar.pattern(:span(2 * i, 2 * i))))
  expect closures.has(399_998) and not closures.has(399_999)
}

test "a court's days are filled in on both sides of every operator" {
  fridays = Calendar.pattern(:weekly(:friday))
  january = between("2027-01-01", "2027-01-31")
  listed: Map<Text, Calendar> = Map.of_pairs([("a", fridays), ("b", january)])
  (a, b) = (Calendar.listed("a"), Calendar.listed("b"))
  expect union([a, b]).fill(listed) == union([fridays, january])
  expect a.within(b).fill(listed) == fridays.within(january)
  expect a.without(b).fill(listed) == fridays.without(january)
  expect a.with_label("x").fill(listed) == fridays.with_label("x")
  expect Calendar.listed("c").fill(listed) == :empty
}
