import ./helpers { on }

test "a stream goes no further than the day that it was asked for" {
  walk = Walk { origin: on("2027-01-09"), direction: :forward }
  var mondays = Stream(:pattern(:weekly(:monday)), walk, 0, 30)
  expect mondays.next() == :day(on("2027-01-11")) and mondays.position == 3
  expect mondays.next() == :day(on("2027-01-18")) and mondays.position == 10
}

test "an empty stream stops at the horizon, or at the start of time" {
  var ahead = Stream(:empty, Walk { origin: first_day + 5, direction: :forward }, 0, 30)
  expect ahead.next() == :stopped(:horizon) and ahead.position == 0
  var behind = Stream(:empty, Walk { origin: first_day + 5, direction: :backward }, 0, 30)
  expect behind.next() == :stopped(:end_of_time)
}
