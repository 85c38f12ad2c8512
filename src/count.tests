import ./calendar { union }
import ./day { last_day }
import ./helpers { between, on }

fn days_except(closures: [Calendar]) -> Calendar {
  weekend = union([:pattern(:weekly(:saturday)), :pattern(:weekly(:sunday))])
  Calendar.pattern(:every_day).without(weekend).without(union(closures))
}

fn after(date: Str, length: Length, calendar: Calendar) -> Count {
  Count { calendar, walk: Walk { origin: on(date), direction: :forward }, from: 1, length }
}

test "a count leaves out its origin, unless it begins at position 0" {
  count = after("2027-03-01", 5, days_except([]))
  expect count.run(30) == :reached(on("2027-03-08"), 7)
  expect Count { ..count, from: 0 }.run(30) == :reached(on("2027-03-05"), 4)
}

test "a count can run backward" {
  walk = Walk { origin: on("2027-03-08"), direction: :backward }
  count = Count { calendar: days_except([]), walk, from: 1, length: 2 }
  expect count.run(30) == :reached(on("2027-03-04"), 4)
}

test "overlapping closures cost a count only the days that they cover" {
  closures = [between("2027-03-03", "2027-03-06"), between("2027-03-04", "2027-03-05")]
  expect after("2027-03-01", 5, days_except(closures)).run(30) == :reached(on("2027-03-11"), 10)
}

test "the horizon limits each search, to the day, and not the whole count" {
  count = after("2027-03-01", 10, :pattern(:weekly(:monday)))
  expect count.run(7) == :reached(on("2027-05-10"), 70)
  expect count.run(6) == :stopped(:horizon, 1)
}

test "a calendar that dries up stops the count where the search began" {
  count = after("2027-03-01", 3, between("2027-03-02", "2027-03-03"))
  expect count.run(3660) == :stopped(:horizon, 3)
}

test "a count can reach the last day that there is, but not pass it" {
  expect after("9999-12-30", 1, :pattern(:every_day)).run(9) == :reached(last_day, 1)
  expect after("9999-12-30", 2, :pattern(:every_day)).run(9) == :stopped(:end_of_time, 2)
}
