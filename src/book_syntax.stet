// Reads a file of definitions. Each name has to be defined before it's used, so none is recursive.
//
//   "calendar" NAME "=" calendar
import ./book { Book }
import ./calendar { Calendar }
import ./calendar_syntax { read_calendar }
import ./tokens { Tokens }
import ./words { read_new_name }

// Adds a file's definitions to the book.
pub fn read_file(edit book: Book, source: Str) {
  var tokens = Tokens(source)
  while tokens.peek().kind is not :end {
    if tokens.eat("calendar") {
      define_calendar(edit tokens, edit book)
    } else {
      fail tokens.expected("a definition")
    }
  }
}

// Reads text that's one calendar and nothing more.
pub fn read_lone_calendar(book: Book, source: Str) -> Calendar {
  var tokens = Tokens(source)
  calendar = read_calendar(edit tokens, book.calendars)
  if tokens.peek().kind is not :end { fail tokens.expected("the end of the calendar") }
  calendar
}

fn define_calendar(edit tokens: Tokens, edit book: Book) {
  name = read_new_name(edit tokens, word => book.calendars.has(word))
  tokens.need("=")
  book.calendars[name] = read_calendar(edit tokens, book.calendars)
}
