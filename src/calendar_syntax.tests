import ./day { date_of }
import ./helpers { on }

// Returns the calendar's days in March 2027, which begins on a Monday, or else the complaint.
fn in_march(source: Str) -> Text {
  known = Calendars.of_pairs([("fridays", Calendar.pattern(:weekly(:friday)))])
  calendar = {
    var tokens = Tokens(source)
    read_calendar(edit tokens, known)
  } catch e {
    return "{e.column}: {e.message}"
  }

  days = List.filled_by(31, i => on("2027-03-01") + i).filter(day => calendar.has(day))
  days.map(day => "{date_of(day).day}").join(" ")
}

test "each kind of pattern is read" {
  expect in_march("monday") == "1 8 15 22 29"
  expect in_march("second tuesday or last wednesday") == "9 31"
  expect in_march("easter - 2 or easter or easter + 1") == "26 28 29"
  expect in_march("march 19") == "19"
  expect in_march("december 20 to march 2") == "1 2"
  expect in_march("march 30 to april") == "30 31"
  expect in_march("february or april or february 29") == ""
  expect in_march("2027-03-05 or 2027-03-09 to 2027-03-11") == "5 9 10 11"
}

test "a month runs from its first day to its last" {
  expect in_march("march except march 2 to march 30") == "1 31"
  expect in_march("march 30 to march") == "30 31"
  expect in_march("march to march 2") == "1 2"
}

test "patterns and names are combined" {
  expect in_march("fridays and march and every day") == "5 12 19 26"
  expect in_march("fridays except march 12 except easter - 2") == "5 19"
  expect in_march("(fridays except march 12) or march 1 as \"Carnival\"") == "1 5 19 26"
  expect in_march("fridays since 2027-03-12 until 2027-03-19") == "12 19"
  expect in_march("every day until 2027-03-01 or every day since 2027-03-31") == "1 31"
}

test "a mistake is refused, with its place" {
  expect in_march("every day except monday or friday")
    == "25: use parentheses to mix `or`, `and` and `except`"
  expect in_march("april 31") == "7: that month never has a day 31"
  expect in_march("2027-03-02 to 2027-03-01") == "1: this period ends before it begins"
  expect in_march("monday since 2027-03-02 until 2027-03-01")
    == "8: this period ends before it begins"
  expect in_march("mondays") == "1: `mondays` isn't a calendar that was defined before here"
  expect in_march("monday or") == "10: expected a calendar, but found the end"
  expect in_march("(monday") == "8: expected `)`, but found the end"
  expect in_march("last week") == "6: expected a day of the week, but found `week`"
  expect in_march("(".repeat(5000)) == "1001: parentheses are nested too deeply"
}
