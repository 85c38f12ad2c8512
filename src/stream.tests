import ./helpers { on }

test "a stream goes no further than the day that it was asked for" {
  walk = Walk { origin: on("2027-01-09"), direction: :forward }
  var mondays = Stream(:pattern(:weekly(:monday)), walk, 0, 30)
  expect mondays.next() == :day(on("2027-01-11")) and mondays.position == 3
  expect mondays.next() == :day(on("2027-01-18")) and mondays.position == 10
}

test "an empty stream stops at the horizon, or at the start of time" {
  var ahead = Stream(:empty, Walk { origin: first_day + 5, direction: :forward }, 0, 30)
  expect ahead.next() == :stopped(:horizon) and ahead.position == 0
  var behind = Stream(:empty, Walk { origin: first_day + 5, direction: :backward }, 0, 30)
  expect behind.next() == :stopped(:end_of_time)
}

// A whole stretch is passed at once, which mustn't change where a search stops, or why.
test "a long closure is crossed just when the horizon reaches past it" {
  (origin, direction, step) =
    each((last_day - 39, Direction.forward, 1), (first_day + 39, :backward, -1))
  closed = each(1, 15, 16, 17, 39, 40)
  horizon = each(1..=42)
  far = origin + step * (closed - 1)
  closure = Calendar.pattern(:span(min(origin, far), max(origin, far)))
  var days =
    Stream(Calendar.pattern(:every_day).without(closure), Walk { origin, direction }, 0, horizon)
  if horizon <= closed {
    expect days.next() == :stopped(:horizon)
  } else {
    for at in closed..40 { expect days.next() == :day(origin + step * at) }
    expect days.next() == :stopped(:end_of_time)
  }
}
