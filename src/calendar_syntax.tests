import ./day { date_of }
import ./helpers { book_with, on }

// Returns the calendar's days in March 2027, which begins on a Monday, or else the complaint.
fn in_march(source: Str) -> Text {
  known = Calendars.of_pairs([("fridays", Calendar.pattern(:weekly(:friday)))])
  calendar = {
    var tokens = Tokens(source)
    read_calendar(edit tokens, known)
  } catch e {
    return "{e.column}: {e.message}"
  }

  days = List.filled_by(31, i => on("2027-03-01") + i).filter(day => calendar.has(day))
  days.map(day => "{date_of(day).day}").join(" ")
}

test "each kind of pattern is read" {
  expect in_march("monday") == "1 8 15 22 29"
  expect in_march("second tuesday or last wednesday") == "9 31"
  expect in_march("easter - 2 or easter or easter + 1") == "26 28 29"
  expect in_march("march 19") == "19"
  expect in_march("december 20 to march 2") == "1 2"
  expect in_march("march 30 to april") == "30 31"
  expect in_march("february or april or february 29") == ""
  expect in_march("2027-03-05 or 2027-03-09 to 2027-03-11") == "5 9 10 11"
}

test "a month runs from its first day to its last" {
  expect in_march("march except march 2 to march 30") == "1 31"
  expect in_march("march 30 to march") == "30 31"
  expect in_march("march to march 2") == "1 2"
}

test "patterns and names are combined" {
  expect in_march("fridays and march and every day") == "5 12 19 26"
  expect in_march("fridays except march 12 except easter - 2") == "5 19"
  expect in_march("(fridays except march 12) or march 1 as \"Carnival\"") == "1 5 19 26"
  expect in_march("fridays since 2027-03-12 until 2027-03-19") == "12 19"
  expect in_march("every day until 2027-03-01 or every day since 2027-03-31") == "1 31"
}

test "a mistake is refused, with its place" {
  expect in_march("every day except monday or friday")
    == "25: use parentheses to mix `or`, `and` and `except`"
  expect in_march("april 31") == "7: that month never has a day 31"
  expect in_march("2027-03-02 to 2027-03-01") == "1: this period ends before it begins"
  expect in_march("monday since 2027-03-02 until 2027-03-01")
    == "8: this period ends before it begins"
  expect in_march("mondays") == "1: `mondays` isn't a calendar that was defined before here"
  expect in_march("monday or") == "10: expected a calendar, but found the end"
  expect in_march("(monday") == "8: expected `)`, but found the end"
  expect in_march("last week") == "6: expected a day of the week, but found `week`"
  expect in_march("(".repeat(5000)) == "1001: parentheses are nested too deeply"
}

// Each place where a calendar can be written.
const places: List<(Text, Text)> = [
  ("calendar c = ", ""),
  ("calendar c = july except (", ")"),
  ("court c \{ closed: ", " }"),
  ("announce in state \{ short_hours: ", " }"),
  (`case "B" in state { suspended: `, " }"),
  ("rule r(x) \{ date y = first (", ") day after x }"),
  ("chain c(x) \{ date y = if x is in ", " then x else x }"),
]

// Items, each with its kind if two of that kind are a list to a reader.
const items: List<(Text, Text?)> = [
  ("2027-03-04", "fixed dates"),
  ("2027-03-01 to 2027-03-10", "fixed dates"),
  ("monday", "weekdays"),
  ("friday", "weekdays"),
  ("march", "days of the year"),
  ("april 21", "days of the year"),
  ("december 20 to march 6", "days of the year"),
  ("easter", "Easter days"),
  ("easter - 2", "Easter days"),
  ("every day", none),
  ("first monday", none),
  ("named", none),
  ("(monday or friday)", none),
  ("(friday and march)", none),
  ("(2027-03-04 except friday)", none),
  ("(every day and 2027-03-04)", none),
]

// Returns the complaint about a calendar that's written in one of the places, and the text that it
// points to.
fn complaint_in(place: (Text, Text), calendar: Str) -> Text {
  source = "court calendar short_hours  calendar named = monday  {place.0}{calendar}{place.1}"
  _ = book_with(source, "") catch e {
    return "{source[e.column - 1..].trim_suffix(place.1)}: {e.message}"
  }

  "accepted"
}

fn expect_and(place: (Text, Text), before: Str, after: Str, shared: Text?) {
  expect complaint_in(place, "{before} and {after}")
    == if shared is some(kind) {
      "and {after}: `and` keeps only the days that are in both, so to list {kind}, use `or`"
    } else {
      "accepted"
    }
}

test "`and` is refused just when it joins two items of one kind, wherever it's written" {
  place = each(places)
  for (left, left_kind) in items {
    for (right, right_kind) in items {
      expect_and(place, left, right, if left_kind == right_kind { left_kind } else { none })
    }
  }
}

test "nothing that's written around two items of one kind hides them" {
  (item, kind) = each(items)
  dressed = [
    "{item} since 2027-01-01",
    "{item} since 2027-01-01 until 2028-01-01 as \"x\"",
    "{item} as \"x\"",
    "({item})",
    "({item} as \"x\") until 2028-01-01",
  ]
  for left in dressed {
    for right in dressed {
      expect_and(places[0], left, right, kind)
      expect_and(places[0], "{left} and named", right, kind)
    }
  }
}

test "`until` is refused just when it comes straight after a single date" {
  place = each(places)
  for (item, _) in items + [("2027-03-04 to 2027-03-04", none)] {
    expect complaint_in(place, "{item} since 2027-03-01 until 2027-03-05") == "accepted"
    expect complaint_in(place, "{item} until 2027-03-05")
      == if item == "2027-03-04" {
        "until 2027-03-05: `until` doesn't make a range of dates, so use `to`"
      } else {
        "accepted"
      }
  }
}
