// Splits a rule file into tokens, and gives the parsers a cursor over them.
import scan
import unicode

// Something wrong in a rule file. `offset` counts bytes from the file's start.
pub data Mistake { offset: Size, message: Text }

pub type Kind = word | number | dice | symbol | line_end | file_end
pub data Token { kind: Kind, text: Text, offset: Size }

const blanks = ascii_set(" \t\r")

const symbols: List<Text> = [
  "<=",
  ">=",
  "==",
  "!=",
  "<",
  ">",
  "=",
  "+",
  "-",
  "*",
  "/",
  "(",
  ")",
  "\{",
  "}",
  ",",
  ".",
]

// A line that ends with one of these goes on in the next.
const joiners: List<Text> = [",", "+", "-", "*", "/", "(", "and", "or", "vs"]

fn is_word_part(c: Char) -> Bool { unicode.is_letter(c) or c.is_digit() or c == '_' }
fn is_digits(text: Str) -> Bool { text.bytes.all(byte => byte.is_digit()) }

fn word_kind(word: Str) -> Kind? {
  if is_digits(word) { return :number }
  if word.cut('d') is (count, some(sides)) and is_digits(count) and is_digits(sides) {
    if not sides.is_empty() { return :dice }
  }

  if word[0].is_digit() { none } else { :word }
}

fn next_token(edit input: scan.Scanner) -> Token {
  input.skip_while(blanks)
  if input.eat("#") { _ = input.eat_until('\n') }
  offset = input.offset()
  next = input.peek() else return Token { kind: :file_end, text: "", offset }
  if input.eat("\n") or input.eat(";") { return Token { kind: :line_end, text: "", offset } }

  if is_word_part(next) {
    text = input.eat_chars_while(is_word_part)
    kind = word_kind(text)
      else fail Mistake { offset, message: "`{text}` isn't a number, dice such as 2d6, or a name" }
    return Token { kind, text, offset }
  }

  for text in symbols {
    if input.eat(text) { return Token { kind: :symbol, text, offset } }
  }

  shown = if Int(next) is 33..=126 { "`{next}`" } else { "U+{Int(next).hex(4).upper_ascii()}" }
  fail Mistake { offset, message: "the character {shown} means nothing here" }
}

// The last token is the only `file_end`, and the cursor never moves past it.
pub type Tokens { pub readonly all: List<Token>, at: Size = 0 }

pub fn Tokens.new(source: Str) -> Tokens {
  var input = scan.new(source), all = List<Token>()
  loop {
    token = next_token(edit input)
    if token.kind is :line_end and all.last() is some(last) and joiners.has(last.text) { continue }
    all.push(token)
    if token.kind is :file_end { return Tokens { all } }
  }
}

pub fn Tokens.peek(self) -> read Token { @all[@at] }

pub fn Tokens.next(edit self) -> Token {
  token = @all[@at]
  if token.kind is not :file_end { @at += 1 }
  token
}

// Moves past this word or symbol if it's next, and returns whether it was.
pub fn Tokens.eat(edit self, text: Str) -> Bool {
  if @peek().text != text { return false }
  _ = @next()
  true
}

// Like `eat`, but the word may be on a later line.
pub fn Tokens.eat_below(edit self, text: Str) -> Bool {
  start = @at
  @skip_line_ends()
  if @eat(text) { return true }
  @at = start
  false
}

pub fn Tokens.need(edit self, text: Str) {
  if not @eat(text) { fail @peek().unexpected("`{text}`") }
}

pub fn Tokens.skip_line_ends(edit self) {
  while @peek().kind is :line_end { @at += 1 }
}

pub fn Token.mistake(self, message: Str) -> Mistake { Mistake { offset: @offset, message } }

pub fn Token.unexpected(self, expected: Str) -> Mistake {
  found = match @kind {
    :line_end => "the end of the line"
    :file_end => "the end of the file"
    :word | :number | :dice | :symbol => "`{@text}`"
  }

  @mistake("expected {expected}, but found {found}")
}

// Returns the message with its place, and then the line with a mark under that place.
pub fn Mistake.explain(self, file_name: Str, source: Str) -> Text {
  require @offset <= source.size

  place = scan.position(source, @offset)
  (earlier, later) = source[..@offset].cut_last('\n')
  before = later else earlier
  (after, _) = source[@offset..].cut('\n')
  line = "{before}{after.trim_end()}".replace("\t", " ")
  mark = " ".repeat(unicode.display_width(before.replace("\t", " "))) + "^"
  "{file_name}:{place.line}:{place.column}: {@message}\n  {line}\n  {mark}"
}
