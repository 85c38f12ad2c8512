// The language's own words, and the names that staff give to things.
import time
import ./day { Weekday }
import ./pattern { Ordinal }
import ./tokens { Tokens }

const keywords: List<Text> = [
  "after", "and", "announce", "as", "before", "calendar", "case", "chain", "court", "date", "day",
  "days", "deadline", "earlier", "easter", "else", "every", "except", "follow", "if", "ignoring",
  "in", "is", "later", "of", "on", "or", "restart", "rule", "since", "then", "to", "under", "until",
]

pub fn month_named(word: Str) -> time.Month? {
  index = try time.month_names.find_where(name => name.lower_ascii() == word)
  time.Month.of(index + 1)
}

fn is_reserved(word: Str) -> Bool {
  keywords.has(word)
    or month_named(word) is not none
    or Weekday.from_name(word) is not none
    or Ordinal.from_name(word) is not none
}

// Reads a name. `what` says what it should be the name of, as in "a calendar".
pub fn read_name(edit tokens: Tokens, what: Str) -> Text {
  if tokens.peek().kind is not :word or is_reserved(tokens.peek().text) {
    fail tokens.expected(what)
  }

  name: Text = tokens.peek().text
  tokens.advance()
  name
}

// Reads the name of something that's being defined. A definition never replaces an earlier one.
pub fn read_new_name(edit tokens: Tokens, is_taken: fn(Str) -> Bool) -> Text {
  word = tokens.peek().text
  if is_reserved(word) {
    fail tokens.error("`{word}` is a word of the language, so it can't be a name")
  }

  if is_taken(word) { fail tokens.error("`{word}` is already defined") }
  if tokens.peek().kind is :word and word.contains(".") {
    fail tokens.error("a new name can't have a dot")
  }

  read_name(edit tokens, "a name")
}

// Reads the name of something that was defined earlier, and returns what `find` has for it.
pub fn read_known<T: Owned>(edit tokens: Tokens, what: Str, find: fn(Str) -> T?) -> T {
  start = tokens.position
  name = read_name(edit tokens, what)
  find(name) else fail tokens.error_at(start, "`{name}` isn't {what} that was defined before here")
}
