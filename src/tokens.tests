import ./helpers { on }

fn kinds(source: Str) -> List<Kind> { Tokens(source).items.map(token => token.kind) }

fn complaint(source: Str) -> Text {
  _ = Tokens(source) catch e { return "{e.line}:{e.column}: {e.message}" }
  "accepted"
}

test "each kind of token is read, and comments and a byte-order mark aren't" {
  expect kinds("\u{feff}publicação = 15 # a \"comment\r\n2027-03-01 \"São João #1\"")
    == [:word, :symbol, :number(15), :date(on("2027-03-01")), :quoted("São João #1"), :end]
}

// These are all the characters that Unicode says must break a line.
const line_ends: List<Text> = [
  "\n",
  "\r\n",
  "\r",
  "\u{b}",
  "\u{c}",
  "\u{85}",
  "\u{2028}",
  "\u{2029}",
]

test "a comment hides the rest of its line and no more, however the line ends" (remark: Text) {
  var comment = "#{remark}"
  for end in line_ends { comment = comment.replace(end, " ") }
  end = each(line_ends)
  expect kinds("{comment}{end}1 {comment}{end}2{end}{end}3{comment}")
    == [:number(1), :number(2), :number(3), :end]
}

test "what was written is given back on one line" {
  var tokens = Tokens("f(a,  # why\n   b) rest")
  while not tokens.is_at("rest") { tokens.advance() }
  expect tokens.text_since(0, []) == ["f(a, b)"]
  expect tokens.text_since(1, [2, 4]) == ["(", ", ", ")"]
}

expect complaint("x\n 2027-02-29") == "2:2: 2027-02-29 isn't a real date, written as YYYY-MM-DD"
expect complaint("01/03/2027") == "1:1: 01/03/2027 isn't a real date, written as YYYY-MM-DD"

expect complaint(each("0", "3652426", "9".repeat(30)))
  == "1:1: a number has to be from 1 to 3652425"

expect complaint("3652425") == "accepted"
expect complaint("a $") == "1:3: this character has no meaning here"
expect complaint("\" \"") == "1:1: the text in quotes can't be blank"

expect complaint(each("\"a", "\"a\nb\"", "\"a\u{1b}b\""))
  == "1:1: expected printable text and a closing quote on this line"
