import ./explain { explain_case }
import ./helpers { on, read_book }
import ./random_firm { Dice }

const courts = `
  court calendar short_hours
  court state { closed: july 9  suspended: january }
  court city under state { closed: january 25  closed: december 8  short_hours: easter - 46 }
  court town under state {}
  court federal {}
  `

fn is_listed(more: Str, court: Str, calendar: Str, date: Str) -> Bool {
  book = read_book([courts, more])
  listed = book.listed_in(book.court_named(court) else panic("the test defines this court"))
  read_lone_calendar(book, calendar).fill(listed).has(on(date))
}

fn complaint(source: Str) -> Text {
  _ = read_book([courts, source]) catch e { return "{e.column}: {e.message}" }
  "accepted"
}

test "a court has its own days and those of the courts above it" {
  court = each("state", "city", "town", "federal")
  expect is_listed("", court, "closed", "2027-07-09") == (court != "federal")
  expect is_listed("", court, "closed", each("2027-01-25", "2027-12-08")) == (court == "city")
  expect is_listed("", court, "short_hours", "2027-02-10") == (court == "city")
  expect is_listed("", court, "suspended except closed", "2027-01-05") == (court != "federal")
}

test "an announcement reaches the courts that it names and those under them" {
  court = each("state", "city", "town", "federal")
  expect is_listed("announce in state \{ closed: 2027-03-05 }", court, "closed", "2027-03-05")
    == (court != "federal")
  expect is_listed(
    "announce in town, federal \{ closed: 2027-03-05 }",
    court,
    "closed",
    "2027-03-05",
  ) == (court == "town" or court == "federal")
}

test "an announcement reaches every court of a long list, with every listing" {
  flood = `
    court labor {}
    announce in city, town, federal, labor { closed: 2027-03-05  suspended: 2027-03-05 }
    `
  court = each("state", "city", "town", "federal", "labor")
  expect is_listed(flood, court, each("closed", "suspended"), "2027-03-05") == (court != "state")
}

test "a court calendar can't hide anywhere in a listing" {
  days =
    each("monday and closed", "closed except monday", "closed as \"x\"", "closed since 2027-01-01")
  expect complaint("court a \{ closed: {days} }")
    == "19: these days can't be defined by a court calendar"
}

test "a mistake in a court is refused" {
  expect complaint(`court city {}`) == "7: `city` is already defined"
  expect complaint(`court a under a {}`) == "15: `a` isn't a court that was defined before here"
  expect complaint(`announce in citi {}`) == "13: `citi` isn't a court that was defined before here"
  expect complaint(`calendar closed = monday`) == "10: `closed` is already defined"
  expect complaint(`calendar a = a`) == "14: `a` isn't a calendar that was defined before here"
  expect complaint(`court a { closed: monday or suspended }`)
    == "19: these days can't be defined by a court calendar"
  expect complaint(`court a { closed: monday friday }`)
    == "26: expected `}`, or a court calendar such as `closed` or `suspended`, but found `friday`"
}

test "a calendar that doubles with each amendment is refused before it fills the memory" {
  var source = "calendar c0 = every day except closed"
  for i in 1..=30 {
    year = 2000 + i
    source.add(
      " calendar c{i} = c{i - 1} until {year}-06-30 or (c{i - 1} except july {i}) since {year}-07-01"
    )
  }

  expect complaint(source).ends_with("written out in full, this has more than 100,000 parts")
}

test "rules that are nested too deeply are refused before they overflow the stack" {
  var source = "rule r0(x) \{ date y = x }"
  for i in 1..40_000 { source.add("\nrule r{i}(x) \{ date y = r{i - 1}(x) }") }
  expect complaint(source).ends_with("written out in full, this is nested more than 5,000 deep")
}

// Defines `n0` to `n{count}`. In the template, NEW is each name and OLD is the one before it.
fn tower(template: Str, count: Int) -> Text {
  var source = "calendar n0 = monday  rule n0(x) \{ date y = x }  chain n0(x) \{ date y = x }\n"
  for i in 1..=count {
    source.add(template.replace("NEW", "n{i}").replace("OLD", "n{i - 1}") + "\n")
  }

  source
}

test "no kind of definition can double without end" {
  template = each(
    "calendar NEW = OLD or OLD",
    "calendar NEW = OLD and OLD",
    "calendar NEW = OLD except OLD",
    "calendar NEW = (OLD or OLD) as \"x\"",
    "rule NEW(x) \{ date y = OLD(x)  date z = OLD(y) }",
    "chain NEW(x) \{ follow OLD(x) as a  follow OLD(x) as b }",
  )
  expect complaint(tower(template, 14)) == "accepted"
  expect complaint(tower(template, 17)).ends_with("has more than 100,000 parts")
}

test "no calendar is too large, wherever it's written" {
  place = each(
    "court a \{ closed: BIG }",
    "announce in state \{ suspended: BIG }",
    "rule r(x) \{ date y = first (BIG) after x }",
    "case \"A\" in state \{ date y = if 2027-03-01 is in BIG then 2027-03-01 else 2027-03-02 }",
  )
  source = tower("calendar NEW = OLD or OLD", 15) + place
  expect complaint(source.replace("BIG", "n15")) == "accepted"
  expect complaint(source.replace("BIG", "n15 or n15")).ends_with("has more than 100,000 parts")
}

test "no kind of definition can be nested without end" {
  template = each(
    "calendar NEW = OLD or friday",
    "calendar NEW = friday and OLD",
    "calendar NEW = OLD except friday",
    "calendar NEW = friday except OLD",
    "calendar NEW = OLD since 2027-01-01",
    "calendar NEW = OLD as \"x\"",
    "rule NEW(x) \{ date y = OLD(x)  date z = y }",
  )
  expect complaint(tower(template, 4990)) == "accepted"
  expect complaint(tower(template, 5000)).ends_with("is nested more than 5,000 deep")
}

test "merging a court's listings changes no word of an explanation" (seed: u64) {
  var dice = Dice(seed), draft = Draft()
  firm = dice.firm()
  for line in firm.source().lines() { Log.line("{line}") }  // This is shown if the test fails.
  draft.read(firm.source())
  unmerged = draft.book
  merged = draft.finish()
  for case in firm.cases {
    expect explain_case(merged, case.number, none, firm.horizon)
      == explain_case(unmerged, case.number, none, firm.horizon)
  }
}
