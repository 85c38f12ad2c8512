import ./helpers { on }

const courts = `
  court calendar short_hours
  court state { closed: july 9  suspended: january }
  court city under state { closed: january 25  closed: december 8  short_hours: easter - 46 }
  court town under state {}
  court federal {}
  `

fn is_listed(more: Str, court: Str, calendar: Str, date: Str) -> Bool {
  var book = Book()
  read_file(edit book, courts)
  read_file(edit book, more)
  listed = book.listed_in(book.court_named(court) else panic("the test defines this court"))
  read_lone_calendar(book, calendar).fill(listed).has(on(date))
}

fn complaint(source: Str) -> Text {
  var book = Book()
  read_file(edit book, courts)
  read_file(edit book, source) catch e { return "{e.column}: {e.message}" }
  "accepted"
}

test "a court has its own days and those of the courts above it" {
  court = each("state", "city", "town", "federal")
  expect is_listed("", court, "closed", "2027-07-09") == (court != "federal")
  expect is_listed("", court, "closed", each("2027-01-25", "2027-12-08")) == (court == "city")
  expect is_listed("", court, "short_hours", "2027-02-10") == (court == "city")
  expect is_listed("", court, "suspended except closed", "2027-01-05") == (court != "federal")
}

test "an announcement reaches the courts that it names and those under them" {
  court = each("state", "city", "town", "federal")
  expect is_listed("announce in state \{ closed: 2027-03-05 }", court, "closed", "2027-03-05")
    == (court != "federal")
  expect is_listed(
    "announce in town, federal \{ closed: 2027-03-05 }",
    court,
    "closed",
    "2027-03-05",
  ) == (court == "town" or court == "federal")
}

test "an announcement reaches every court of a long list, with every listing" {
  flood = `
    court labor {}
    announce in city, town, federal, labor { closed: 2027-03-05  suspended: 2027-03-05 }
    `
  court = each("state", "city", "town", "federal", "labor")
  expect is_listed(flood, court, each("closed", "suspended"), "2027-03-05") == (court != "state")
}

test "a court calendar can't hide anywhere in a listing" {
  days =
    each("monday and closed", "closed except monday", "closed as \"x\"", "closed since 2027-01-01")
  expect complaint("court a \{ closed: {days} }")
    == "19: these days can't be defined by a court calendar"
}

test "a mistake in a court is refused" {
  expect complaint(`court city {}`) == "7: `city` is already defined"
  expect complaint(`court a under a {}`) == "15: `a` isn't a court that was defined before here"
  expect complaint(`announce in citi {}`) == "13: `citi` isn't a court that was defined before here"
  expect complaint(`calendar closed = monday`) == "10: `closed` is already defined"
  expect complaint(`calendar a = a`) == "14: `a` isn't a calendar that was defined before here"
  expect complaint(`court a { closed: monday or suspended }`)
    == "19: these days can't be defined by a court calendar"
  expect complaint(`court a { closed: monday friday }`)
    == "26: expected `}`, or a court calendar such as `closed` or `suspended`, but found `friday`"
}

test "a calendar that doubles with each amendment is refused before it fills the memory" {
  var source = "calendar c0 = every day except closed"
  for i in 1..=30 {
    year = 2000 + i
    source.add(
      " calendar c{i} = c{i - 1} until {year}-06-30 or (c{i - 1} except july {i}) since {year}-07-01"
    )
  }

  expect complaint(source).ends_with("written out in full, this has more than 100,000 parts")
}

test "rules that are nested too deeply are refused before they overflow the stack" {
  var source = "rule r0(x) \{ date y = x }"
  for i in 1..40_000 { source.add("\nrule r{i}(x) \{ date y = r{i - 1}(x) }") }
  expect complaint(source).ends_with("written out in full, this is nested more than 5,000 deep")
}

// Defines `n0` to `n{count}`. In the template, NEW is each name and OLD is the one before it.
fn tower(template: Str, count: Int) -> Text {
  var source = "calendar n0 = monday  rule n0(x) \{ date y = x }  chain n0(x) \{ date y = x }\n"
  for i in 1..=count {
    source.add(template.replace("NEW", "n{i}").replace("OLD", "n{i - 1}") + "\n")
  }

  source
}

test "no kind of definition can double without end" {
  template = each(
    "calendar NEW = OLD or OLD",
    "calendar NEW = OLD and OLD",
    "calendar NEW = OLD except OLD",
    "calendar NEW = (OLD or OLD) as \"x\"",
    "rule NEW(x) \{ date y = OLD(x)  date z = OLD(y) }",
    "chain NEW(x) \{ follow OLD(x) as a  follow OLD(x) as b }",
  )
  expect complaint(tower(template, 14)) == "accepted"
  expect complaint(tower(template, 17)).ends_with("has more than 100,000 parts")
}

test "no calendar is too large, wherever it's written" {
  place = each(
    "court a \{ closed: BIG }",
    "announce in state \{ suspended: BIG }",
    "rule r(x) \{ date y = first (BIG) after x }",
    "case \"A\" in state \{ date y = if 2027-03-01 is in BIG then 2027-03-01 else 2027-03-02 }",
  )
  source = tower("calendar NEW = OLD or OLD", 15) + place
  expect complaint(source.replace("BIG", "n15")) == "accepted"
  expect complaint(source.replace("BIG", "n15 or n15")).ends_with("has more than 100,000 parts")
}

test "no kind of definition can be nested without end" {
  template = each(
    "calendar NEW = OLD or friday",
    "calendar NEW = friday and OLD",
    "calendar NEW = OLD except friday",
    "calendar NEW = friday except OLD",
    "calendar NEW = OLD since 2027-01-01",
    "calendar NEW = OLD as \"x\"",
    "rule NEW(x) \{ date y = OLD(x)  date z = y }",
  )
  expect complaint(tower(template, 4990)) == "accepted"
  expect complaint(tower(template, 5000)).ends_with("is nested more than 5,000 deep")
}

// Each place where a calendar can be written.
const places: List<(Text, Text)> = [
  ("calendar c = ", ""),
  ("calendar c = july except (", ")"),
  ("court c \{ closed: ", " }"),
  ("announce in city \{ short_hours: ", " }"),
  (`case "A" in city { suspended: `, " }"),
  ("rule r(x) \{ date y = first (", ") day after x }"),
  ("chain c(x) \{ date y = if x is in ", " then x else x }"),
]

// Items, each with its kind if two of that kind are a list to a reader.
const items: List<(Text, Text?)> = [
  ("2027-03-04", "fixed dates"),
  ("2027-03-01 to 2027-03-10", "fixed dates"),
  ("monday", "weekdays"),
  ("friday", "weekdays"),
  ("march", "days of the year"),
  ("april 21", "days of the year"),
  ("december 20 to march 6", "days of the year"),
  ("easter", "Easter days"),
  ("easter - 2", "Easter days"),
  ("every day", none),
  ("first monday", none),
  ("named", none),
  ("(monday or friday)", none),
  ("(friday and march)", none),
  ("(2027-03-04 except friday)", none),
  ("(every day and 2027-03-04)", none),
]

// Returns the complaint about a calendar that's written in one of the places, and the text that it
// points to.
fn complaint_in(place: (Text, Text), calendar: Str) -> Text {
  source = "calendar named = monday  {place.0}{calendar}{place.1}"
  (column, some(message)) = complaint(source).cut_text(": ") else return "accepted"
  at = column.to_int() else panic("a complaint begins with its column")
  "{source[at - 1..].trim_suffix(place.1)}: {message}"
}

fn expect_and(place: (Text, Text), before: Str, after: Str, shared: Text?) {
  expect complaint_in(place, "{before} and {after}")
    == if shared is some(kind) {
      "and {after}: `and` keeps only the days that are in both, so to list {kind}, use `or`"
    } else {
      "accepted"
    }
}

test "`and` is refused just when it joins two items of one kind, wherever it's written" {
  place = each(places)
  for (left, left_kind) in items {
    for (right, right_kind) in items {
      expect_and(place, left, right, if left_kind == right_kind { left_kind } else { none })
    }
  }
}

test "nothing that's written around two items of one kind hides them" {
  (item, kind) = each(items)
  dressed = [
    "{item} since 2027-01-01",
    "{item} since 2027-01-01 until 2028-01-01 as \"x\"",
    "{item} as \"x\"",
    "({item})",
    "({item} as \"x\") until 2028-01-01",
  ]
  for left in dressed {
    for right in dressed {
      expect_and(places[0], left, right, kind)
      expect_and(places[0], "{left} and named", right, kind)
    }
  }
}

test "`until` is refused just when it comes straight after a single date" {
  place = each(places)
  for (item, _) in items + [("2027-03-04 to 2027-03-04", none)] {
    expect complaint_in(place, "{item} since 2027-03-01 until 2027-03-05") == "accepted"
    expect complaint_in(place, "{item} until 2027-03-05")
      == if item == "2027-03-04" {
        "until 2027-03-05: `until` doesn't make a range of dates, so use `to`"
      } else {
        "accepted"
      }
  }
}
