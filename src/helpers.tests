import time
import ./book { Book }
import ./book_syntax { Draft }
import ./calendar { Calendar }
import ./day { Day, date_of }
import ./evaluate { deadlines_of }

// Reads a date such as "2027-01-09".
pub fn on(text: Str) -> Day {
  date = time.Date.parse(text) else panic("a test's date is valid")
  date.day_number()
}

pub fn between(from: Str, to: Str) -> Calendar { :pattern(:span(on(from), on(to))) }

// March 2027 begins on a Monday, and Good Friday is the 26th.
const firm = `
  calendar weekend = saturday or sunday
  calendar business = every day except closed
  court state {
    closed: weekend or easter - 2 as "Good Friday" or december 25 as "Christmas"
    suspended: december 20 to january 20 as "Recess"
  }
  `

// Reads files as the program does, into an empty book or a copy of another.
pub fn read_book(sources: [Str], before: Book = Book()) -> Book {
  var draft = Draft(before)
  for source in sources { draft.read(source) }
  draft.finish()
}

// Returns a book with one case, which is named "A".
pub fn book_with(definitions: Str, case_body: Str) -> Book {
  case = "case \"A\" in state \{ {case_body} }"
  read_book([firm, definitions, case])
}

// Returns the book as it would be after one more file, such as an announcement.
pub fn amended(book: Book, source: Str) -> Book { read_book([source], book) }

// Returns the reason that `book_with` refuses these.
pub fn refusal(definitions: Str, case_body: Str) -> Text {
  _ = book_with(definitions, case_body) catch e { return e.message }
  "accepted"
}

// Returns the dates of a case's deadlines, or for an error, the step that's to blame.
pub fn due(case_body: Str, definitions: Str = "") -> Text {
  book = book_with(definitions, case_body)
  shown = deadlines_of(book, book.cases["A"], 3660).map(deadline => match deadline.outcome {
    :date(day) => "{date_of(day)}"
    :error(problem) => "error in {problem.step}"
  })

  shown.join(", ")
}
