// The names that a file declares. They're collected before it's parsed, so that declarations can
// come in any order.
import ./tokens { Token }

pub table Sort | noun: Str {
  kind         | "a kind of damage"
  effect       | "an effect"
  ability      | "an ability"
  fighter      | "a hero or a monster"
  party        | "a party"
  encounter    | "an encounter"
}

pub table declared_by(keyword: Str) -> Sort? {
  "damage"            => :kind
  "effect"            => :effect
  "ability"           => :ability
  "hero" or "monster" => :fighter
  "party"             => :party
  "encounter"         => :encounter
  else                => none
}

pub data Meaning { sort: Sort, id: Size, offset: Size }
pub type Names { meanings: Map<Text, Meaning> }

// Finds the words that follow a declaring keyword. Whatever else is wrong is left to the parser.
pub fn Names.new(all: [Token]) -> Names {
  var meanings = Map<Text, Meaning>(), counts = Map<Sort, Size>()
  var depth = 0, declaring: Sort? = none
  for at, token in all {
    if token.text == "\{" { depth += 1 }
    if token.text == "}" { depth -= 1 }
    if at == 0 or all[at - 1].kind is :line_end {
      declaring = if depth == 0 { declared_by(token.text) } else { none }
    } else if token.text == "\{" {
      declaring = none
    } else if declaring is some(sort) and token.kind is :word and not meanings.has(token.text) {
      edit count = counts.get_or_insert(sort, 0)
      meanings[token.text] = Meaning { sort, id: count, offset: token.offset }
      count += 1
    }
  }

  Names { meanings }
}

// Checks the name in a declaration.
pub fn Names.declare(self, token: Token) -> Text {
  if token.kind is not :word { fail token.unexpected("a name") }
  if @meanings.get(token.text) is some(first) and first.offset != token.offset {
    fail token.mistake("`{token.text}` is already the name of {first.sort.noun}")
  }

  token.text
}

// Looks up a name that has to be one of these sorts.
pub fn Names.find(self, token: Token, sorts: [Sort]) -> Meaning {
  expected = sorts.map(sort => sort.noun).join(" or ")
  if token.kind is not :word { fail token.unexpected(expected) }
  meaning = @meanings.get(token.text)
    else fail token.mistake("expected {expected}, but nothing is named `{token.text}`")
  if not sorts.has(meaning.sort) {
    fail token.mistake("expected {expected}, but `{token.text}` is {meaning.sort.noun}")
  }

  meaning
}

pub fn Names.id(self, token: Token, sort: Sort) -> Size { @find(token, [sort]).id }
