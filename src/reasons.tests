import ./book_syntax { read_lone_calendar }
import ./helpers { book_with, on }

fn reasons(formula: Str, date: Str) -> Text {
  definitions = `
    calendar carnival = easter - 48 or easter - 47  calendar off = closed or friday
    calendar always = every day  calendar shut = every day except monday
    `
  book = book_with(definitions, "")
  calendar = read_lone_calendar(book, formula).fill(book.listed_in(book.cases["A"].court))
  show_reasons(why_out(calendar, on(date)))
}

test "every reason is given" {
  expect reasons("business except suspended", "2027-12-25") == "weekend; Christmas; Recess"
  expect reasons("monday and business", "2027-03-26") == "not Monday; Good Friday"
  expect reasons("business", "2027-03-25") == ""
}

test "an exception to an exception isn't blamed, and nor is a part that the day isn't in" {
  expect reasons("every day except (friday except april)", "2027-03-26") == "Friday"
  expect reasons("every day except ((friday except march) or easter - 2)", "2027-03-26")
    == "Easter - 2"
  expect reasons("every day except ((monday or friday) and march 26)", "2027-03-26")
    == "Friday and March 26"
}

test "a court calendar with no days says so" {
  expect show_reasons(why_out(:empty, on("2027-03-26"))) == "the court lists no such days"
}

test "a calendar with no labels is known by its name" {
  expect reasons("every day except carnival", "2027-02-09") == "carnival"
  expect reasons("carnival", "2027-02-10") == "not carnival"
  expect reasons("business as \"open\"", "2027-03-26") == "Good Friday"
}

test "a calendar's name doesn't hide the court's reasons" {
  expect reasons("every day except off", "2027-03-26") == "Good Friday; Friday"
}

test "a pattern with no label describes itself" {
  (formula, described) = each(
    ("every day", "every day"),
    ("last friday", "last Friday"),
    ("march 26", "March 26"),
    ("december 20 to april", "December 20 to April 30"),
    ("easter - 2", "Easter - 2"),
    ("2027-03-26", "2027-03-26"),
    ("2027-03-01 to 2027-03-31", "2027-03-01 to 2027-03-31"),
    ("friday since 2027-01-01", "Friday and since 2027-01-01"),
    ("friday until 2028-01-01", "Friday and until 2028-01-01"),
  )
  expect reasons("every day except {formula}", "2027-03-26") == described
}

expect reasons("easter or easter + 60", "2027-03-26") == "not Easter; not Easter + 60"

// Returns the facts that are given for a day being left out of a count, in one case.
fn facts(listing: Str, counted: Str, day: Day) -> Set<Text> {
  definitions = "court calendar off  calendar sittings = monday or wednesday"
  book = book_with(definitions, "off: {listing}")
  case = book.cases["A"]
  calendar = read_lone_calendar(book, counted).fill(book.listed_in(case.court, case.listings))
  Set.of(why_out(calendar, day).flat_map(reason => reason))
}

test "a day that `every day except B` leaves out has the reasons of a count through B" {
  b = each(
    "sittings",
    "friday",
    "(monday or easter - 2)",
    "(sittings and march 1 to march 24)",
    "(sittings since 2027-03-24)",
    "(march except friday as \"Training\")",
    "(march except (every day except sittings))",
    "(tuesday as \"Hearings\")",
  )
  (listing, periods): (Text, List<Text>) = each(
    ("every day except {b}", []),
    ("(every day except {b}) since 2027-01-01", ["since 2027-01-01"]),
    ("every day since 2027-01-01 except {b}", ["since 2027-01-01"]),
    ("every day until 2028-01-01 except {b}", ["until 2028-01-01"]),
    ("every day since 2027-01-01 until 2028-01-01 except {b}", ["2027-01-01 to 2028-01-01"]),
    (
      "(every day since 2027-01-01) until 2028-01-01 except {b}",
      ["since 2027-01-01", "until 2028-01-01"],
    ),
    ("every day except 2020-01-01 except {b}", ["not 2020-01-01"]),
    ("2020-01-01 or (every day except {b})", []),
  )
  for day in on("2027-03-22")..=on("2027-03-28") {
    through = facts(listing, b, day)
    expect not through.has("every day")
    expect facts(listing, "every day except off", day)
      == if through.is_empty() { through } else { through.union(Set.of(periods)) }
  }
}

test "only a bare `every day` gives way to the reasons of what it excepts" {
  (formula, described) = each(
    ("(every day except monday)", "not Monday"),
    ("(every day except (monday or tuesday))", "not Monday; not Tuesday"),
    ("(every day since 2027-01-01 except monday)", "not Monday and since 2027-01-01"),
    ("((every day except monday) since 2027-01-01)", "not Monday and since 2027-01-01"),
    ("(every day except monday) as \"Closed\"", "Closed"),
    ("(every day as \"Strike\" except monday)", "Strike"),
    ("(always except monday)", "always"),
    ("shut", "shut"),
    ("(march except monday)", "March 1 to March 31"),
    ("every day since 2027-01-01", "every day and since 2027-01-01"),
  )
  expect reasons("every day except {formula}", "2027-03-26") == described
}
