// Splits source text into tokens, and hands them to the parsers one at a time.
import scan { ParseError }
import time
import unicode
import ./day { Day, Length }

pub type Kind = word | symbol | number(Length) | date(Day) | quoted(Text) | end
pub data Token { kind: Kind, text: Str, offset: Size }

pub type Tokens { source: Str, items: List<Token>, pub readonly position: Size = 0 }

const symbols = ascii_set(`(){},=:+-`)
const numeral_bytes = ascii_set("0123456789-/.")

pub fn Tokens.new(source: Str) -> Tokens {
  var scanner = scan.new(source), items = List<Token>()
  _ = scanner.eat("\u{feff}")
  while skip_to_token(edit scanner) is some(first_byte) {
    offset = scanner.offset()
    kind = read_token(edit scanner, first_byte)
    items.push(Token { kind, text: source[offset..scanner.offset()], offset })
  }

  items.push(Token { kind: :end, text: "", offset: source.size })
  Tokens { source, items }
}

// The scanner's own comments end only at LF, so one of them could hide the rest of a file.
fn skip_to_token(edit scanner: scan.Scanner) -> u8? {
  loop {
    _ = scanner.eat_chars_while(c => c is ' ' | '\t' or is_line_break(c))
    if not scanner.eat("#") { return scanner.peek_byte() }
    _ = scanner.eat_chars_while(c => not is_line_break(c))
  }
}

fn is_line_break(c: Char) -> Bool { c is '\n'..='\r' | '\u{85}' | '\u{2028}' | '\u{2029}' }

fn read_token(edit scanner: scan.Scanner, first_byte: u8) -> Kind {
  if first_byte.is_digit() { return read_numeral(edit scanner) }
  if first_byte == '"' { return read_quoted(edit scanner) }
  if symbols.has(first_byte) {
    _ = scanner.next()
    return :symbol
  }

  if not (scanner.peek() is some(letter) and unicode.is_letter(letter)) {
    fail scanner.error("this character has no meaning here")
  }

  _ = scanner.eat_chars_while(c => unicode.is_letter(c) or c is '0'..='9' | '_' | '.')
  :word
}

// Slashes and dots are read too, so that 01/03/2027 gets a message about dates.
fn read_numeral(edit scanner: scan.Scanner) -> Kind {
  start = scanner.offset()
  text = scanner.eat_while(numeral_bytes)
  if text.bytes.all(byte => byte.is_digit()) {
    if text.to_int() is some(number) and Length.of(number) is some(length) {
      return :number(length)
    }

    fail scanner.error_at(start, "a number has to be from 1 to 3652425")
  }

  date = time.Date.parse(text)
    else fail scanner.error_at(start, "{text} isn't a real date, written as YYYY-MM-DD")
  :date(date.day_number())
}

fn read_quoted(edit scanner: scan.Scanner) -> Kind {
  start = scanner.offset()
  _ = scanner.eat("\"")
  text = scanner.eat_chars_while(
    c => c != '"' and c != '\n' and c != '\t' and not c.is_unsafe_to_print()
  )
  if not scanner.eat("\"") {
    fail scanner.error_at(start, "expected printable text and a closing quote on this line")
  }

  if text.is_blank() {
    fail scanner.error_at(start, "the text in quotes can't be blank")
  }

  :quoted(text)
}

// Returns the next token without consuming it. The last one is always :end.
pub fn Tokens.peek(self) -> read Token { @items[@position] }

pub fn Tokens.advance(edit self) {
  if @peek().kind is not :end { @position += 1 }
}

pub fn Tokens.is_at(self, text: Str) -> Bool { @peek().text == text }

pub fn Tokens.is_followed_by(self, text: Str) -> Bool {
  @items.get(@position + 1) is some(token) and token.text == text
}

// Consumes a keyword or a symbol if it comes next.
pub fn Tokens.eat(edit self, text: Str) -> Bool {
  if not @is_at(text) { return false }
  @advance()
  true
}

pub fn Tokens.need(edit self, text: Str) {
  if not @eat(text) { fail @expected("`{text}`") }
}

pub fn Tokens.number(edit self) -> Length {
  :number(number) = @peek().kind else fail @expected("a number")
  @advance()
  number
}

pub fn Tokens.date(edit self) -> Day {
  :date(day) = @peek().kind else fail @expected("a date")
  @advance()
  day
}

pub fn Tokens.quoted(edit self) -> Text {
  :quoted(text) = copy @peek().kind else fail @expected("text in quotes")
  @advance()
  text
}

// Returns what was written from an earlier position up to here, on one line and without comments.
// The tokens at `gaps` are left out, so there's one more piece than there are gaps.
pub fn Tokens.text_since(self, start: Size, gaps: [Size]) -> List<Text> {
  var pieces = List<Text>(), text = "", end = @items[start].offset
  for index, token in @items[start..@position] {
    if token.offset > end { text.add(" ") }
    if gaps.get(pieces.size) == start + index {
      pieces.push(replace(edit text, ""))
    } else {
      text.add(token.text)
    }

    end = token.offset + token.text.size
  }

  pieces + [text]
}

pub fn Tokens.expected(self, what: Str) -> ParseError {
  found = if @peek().kind is :end { "the end" } else { "`{@peek().text}`" }
  @error("expected {what}, but found {found}")
}

pub fn Tokens.error(self, message: Str) -> ParseError { @error_at(@position, message) }

pub fn Tokens.error_at(self, position: Size, message: Str) -> ParseError {
  scanner = scan.new(@source)
  scanner.error_at(@items[position].offset, message)
}
