import ./helpers { amended, book_with }

const steps = `
  deadline done = 2 business days after 2027-03-01
  deadline answer = 5 business days after 2027-03-01
  deadline reply = 4 business days after answer
  deadline witnesses = 4 business days before 2027-03-10
  `

fn moved_by(listing: Str, case_body: Str = steps, definitions: Str = "") -> Report {
  before = book_with(definitions, case_body)
  list_moved(before, amended(before, "announce in state \{ {listing} }"), 30)
}

test "a closure moves the counts that cross it and those that follow from them" {
  expect moved_by("closed: 2027-03-05") == Report {
    text: """
      case  court  deadline   change         was             now
      A     state  answer     1 day later    2027-03-08 Mon  2027-03-09 Tue
      A     state  reply      3 days later   2027-03-12 Fri  2027-03-15 Mon
      A     state  witnesses  1 day EARLIER  2027-03-04 Thu  2027-03-03 Wed

      3 of 4 deadlines moved.

      """,
  }
}

test "nothing moves for a day that was excluded already, or that no count crosses" {
  listing =
    each("closed: 2027-03-06", "suspended: sunday", "closed: 2027-03-01", "closed: 2027-03-15")
  expect moved_by(listing) == Report { text: "0 of 4 deadlines moved.\n" }
}

test "a deadline that loses its date is listed, as an error" {
  report = moved_by("suspended: every day since 2027-03-10")
  expect report.text.contains("reply     LOST ITS DATE  2027-03-12 Fri  ERROR: no suitable day")
  expect report.error == "1 date couldn't be derived"
}

test "a closure can give a date to a count of closed days" {
  count = "deadline a = first (monday and closed) after 2027-03-01"
  expect moved_by("closed: 2027-03-15", count) == Report {
    text: """
      case  court  deadline  change         was      now
      A     state  a         gained a date  no date  2027-03-15 Mon

      1 of 1 deadline moved.

      """,
  }
}

test "a closure shortens a count of closed days, and that's flagged" {
  expect moved_by("closed: 2027-03-03", "deadline a = 2 closed days after 2027-03-01").text
    .contains("1 day EARLIER  2027-03-07 Sun  2027-03-06 Sat")
}

test "a deadline that never had a date is mentioned, but hasn't moved" {
  stay = `announce in state { suspended: every day since 2027-03-11 }`
  expect moved_by("suspended: 2027-03-10", definitions: stay) == Report {
    text: "0 of 4 deadlines moved.\n1 had no date before, and still can't be derived.\n",
  }
}

test "marks are shown as they stand now, and don't decide what has moved" {
  marks = `
    met done on 2027-03-03
    met answer on 2027-03-09
    waived reply on 2027-03-01
    met witnesses on 2027-03-04
    `
  expect moved_by("closed: 2027-03-05", steps + marks) == Report {
    text: """
      case  court  deadline   change         was             now
      A     state  answer     1 day later    2027-03-08 Mon  2027-03-09 Tue, met 2027-03-09
      A     state  reply      3 days later   2027-03-12 Fri  2027-03-15 Mon, waived 2027-03-01
      A     state  witnesses  1 day EARLIER  2027-03-04 Thu  2027-03-03 Wed, met LATE 2027-03-04

      3 of 4 deadlines moved.

      """,
  }
}
