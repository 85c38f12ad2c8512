// Reads a file of definitions. Each name has to be defined before it's used, so none is recursive.
//
//   "calendar" NAME "=" calendar
//   "court" "calendar" NAME
//   "court" NAME ["under" NAME] "{" {listing} "}"
//   "announce" "in" NAME {"," NAME} "{" {listing} "}"
//   "rule" NAME parameters "{" step {step} "}"
//   "chain" NAME parameters "{" {step} "}"
//   "case" TEXT "in" NAME "{" {step | mark | listing} "}"
//
//   listing = NAME ":" calendar
import ./book { Book, Case, Court, CourtId, Listing }
import ./calendar { Calendar }
import ./calendar_syntax { read_calendar }
import ./mark_syntax { next_mark, read_mark }
import ./marks { Marks }
import ./step_syntax { Body, read_chain, read_rule }
import ./tokens { Tokens }
import ./words { read_known, read_new_name }

// A book whose files are still being read. It's the only way to read one, so no book is ever used
// before its listings are merged. Merging after each file would be slow with thousands of them.
pub type Draft { book: Book }

// Starts from an empty book, or from one that more files will add to.
pub fn Draft.new(take book: Book = Book()) -> Draft { Draft { book } }

// Adds a file's definitions.
pub fn Draft.read(edit self, source: Str) { read_file(edit @book, source) }

pub fn Draft.case_count(self) -> Size { @book.cases.size }

pub fn Draft.finish(take self) -> Book {
  @book.merge_listings()
  take @book
}

fn read_file(edit book: Book, source: Str) {
  var tokens = Tokens(source)
  while tokens.peek().kind is not :end {
    if tokens.eat("calendar") {
      define_calendar(edit tokens, edit book)
    } else if tokens.eat("court") {
      if tokens.eat("calendar") {
        declare_court_calendar(edit tokens, edit book)
      } else {
        define_court(edit tokens, edit book)
      }
    } else if tokens.eat("rule") {
      define_rule(edit tokens, edit book)
    } else if tokens.eat("chain") {
      define_chain(edit tokens, edit book)
    } else if tokens.eat("case") {
      define_case(edit tokens, edit book)
    } else if tokens.eat("announce") {
      announce(edit tokens, edit book)
    } else {
      fail tokens.expected("a definition")
    }
  }
}

// Reads text that's one calendar and nothing more.
pub fn read_lone_calendar(book: Book, source: Str) -> Calendar {
  var tokens = Tokens(source)
  calendar = read_calendar(edit tokens, book.calendars)
  if tokens.peek().kind is not :end { fail tokens.expected("the end of the calendar") }
  calendar
}

fn define_calendar(edit tokens: Tokens, edit book: Book) {
  name = read_new_name(edit tokens, word => book.calendars.has(word))
  tokens.need("=")
  calendar = read_calendar(edit tokens, book.calendars)
  has_reasons = calendar.has_part(part => part is :labeled(_, _) | :listed(_))
  book.calendars[name] = if has_reasons { calendar } else { calendar.with_label(name) }
}

fn declare_court_calendar(edit tokens: Tokens, edit book: Book) {
  book.add_court_calendar(read_new_name(edit tokens, word => book.calendars.has(word)))
}

fn define_court(edit tokens: Tokens, edit book: Book) {
  name = read_new_name(edit tokens, word => book.court_named(word) is not none)
  parent: CourtId? = if tokens.eat("under") { read_court(edit tokens, book) } else { none }
  book.add_court(Court { name, parent, listings: read_listings(edit tokens, book) })
}

fn announce(edit tokens: Tokens, edit book: Book) {
  tokens.need("in")
  var courts: List<CourtId> = [read_court(edit tokens, book)]
  while tokens.eat(",") { courts.push(read_court(edit tokens, book)) }
  book.announce(courts, read_listings(edit tokens, book))
}

fn define_rule(edit tokens: Tokens, edit book: Book) {
  name = read_new_name(edit tokens, word => book.rules.has(word))
  book.rules[name] = Frozen.of(read_rule(edit tokens, book))
}

fn define_chain(edit tokens: Tokens, edit book: Book) {
  name = read_new_name(edit tokens, word => book.chains.has(word))
  book.chains[name] = read_chain(edit tokens, book)
}

fn define_case(edit tokens: Tokens, edit book: Book) {
  start = tokens.position
  number = tokens.quoted()
  if book.cases.has(number) { fail tokens.error_at(start, "this case is already defined") }
  tokens.need("in")
  court = read_court(edit tokens, book)
  tokens.need("\{")
  var body = Body(), listings = List<Listing>(), marks = Marks {}
  while not tokens.eat("}") {
    if next_mark(tokens) is some(kind) {
      read_mark(edit tokens, kind, body, edit marks)
    } else if book.court_calendars.has(tokens.peek().text) {
      listings.push(read_listing(edit tokens, book))
    } else {
      body.read_statement(edit tokens, book)
    }
  }

  book.cases[number] = Case { court, listings, steps: body.steps, marks }
}

fn read_court(edit tokens: Tokens, book: Book) -> CourtId {
  read_known(edit tokens, "a court", name => book.court_named(name))
}

fn read_listings(edit tokens: Tokens, book: Book) -> List<Listing> {
  tokens.need("\{")
  var listings = List<Listing>()
  while not tokens.eat("}") { listings.push(read_listing(edit tokens, book)) }
  listings
}

fn read_listing(edit tokens: Tokens, book: Book) -> Listing {
  name: Text = tokens.peek().text
  if not book.court_calendars.has(name) {
    fail tokens.expected("`}`, or a court calendar such as `closed` or `suspended`")
  }

  tokens.advance()
  tokens.need(":")
  start = tokens.position
  days = read_calendar(edit tokens, book.calendars)
  if days.depends_on_court() {
    fail tokens.error_at(start, "these days can't be defined by a court calendar")
  }

  Listing { name, days }
}
