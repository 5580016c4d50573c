// The names that a file declares. They're collected before it's parsed, so that declarations can
// come in any order.
import ./tokens { Token }

pub table Sort | noun: Str {
  kind         | "a kind of damage"
  effect       | "an effect"
  ability      | "an ability"
  fighter      | "a hero or a monster"
  party        | "a party"
  encounter    | "an encounter"
}

pub table declared_by(keyword: Str) -> Sort? {
  "damage"            => :kind
  "effect"            => :effect
  "ability"           => :ability
  "hero" or "monster" => :fighter
  "party"             => :party
  "encounter"         => :encounter
  else                => none
}

pub data Meaning { sort: Sort, id: Size, offset: Size }

// A name has at most one meaning of each sort, in the file's order. Only a file with a mistake can
// give it more than one.
pub type Names { meanings: Map<Text, List<Meaning>> = Map(), counts: Map<Sort, Size> = Map() }

fn is_break(token: Token) -> Bool {
  token.kind is :line_end | :file_end or token.text is "\{" | "}"
}

// Returns the sort that this token starts to declare, if it's a keyword that's used as one. That
// may be in what seems to be a block, since a brace may be missing or extra.
fn declaration_at(all: [Token], at: Size, is_in_block: Bool) -> Sort? {
  sort = try declared_by(all[at].text)
  [next, after, ..] = all[at + 1..] else return none
  if next.kind is :word and after.text == "\{" { return sort }
  if at > 0 and not is_break(all[at - 1]) { return none }

  // A block's own lines can start with a keyword too: `damage self 1`, or for a fighter who's named
  // `hero`, a roster such as `hero`, `hero, rat` or `hero vs rat`.
  fits_a_block = next.kind is not :word
    or (next.text is "self" | "target" | "vs" and not is_break(after) and after.text != ",")
  if is_in_block and fits_a_block { none } else { sort }
}

// Finds the words that follow a declaring keyword. In a valid file, those are just its names. In
// any other it errs toward too many, so that the parser gets as far as what's really wrong.
pub fn Names.new(all: [Token]) -> Names {
  var names = Names {}, declaring = List<Sort>(), needs_name = false, depth = 0
  for at, token in all {
    if token.text == "\{" { depth += 1 }
    if token.text == "}" { depth -= 1 }
    if token.kind is :word {
      for sort in declaring { names.add(token, sort) }
      needs_name = false
    } else if token.text == "," {
      needs_name = true
    } else if not needs_name {
      if token.kind is :line_end { declaring.clear() }
      if token.text == "\{" { declaring.retain(sort => sort is :kind) }  // Kinds have no block.
    }

    if declaration_at(all, at, is_in_block: depth != 0) is some(sort) {
      declaring.push_unique(sort)
      needs_name = true
    }
  }

  names
}

fn Names.add(edit self, token: Token, sort: Sort) {
  edit known = @meanings.get_or_insert(token.text, [])
  if known.any(meaning => meaning.sort == sort) { return }
  edit count = @counts.get_or_insert(sort, 0)
  known.push(Meaning { sort, id: count, offset: token.offset })
  count += 1
}

// Checks the name in a declaration.
pub fn Names.declare(self, token: Token) -> Text {
  if token.kind is not :word { fail token.unexpected("a name") }
  if @meanings.get(token.text) is some([first, ..]) and first.offset < token.offset {
    fail token.mistake("`{token.text}` is already the name of {first.sort.noun}")
  }

  token.text
}

// Looks up a name that has to be one of these sorts.
pub fn Names.find(self, token: Token, sorts: [Sort]) -> Meaning {
  expected = sorts.map(sort => sort.noun).join(" or ")
  if token.kind is not :word { fail token.unexpected(expected) }
  known = @meanings.get(token.text)
    else fail token.mistake("expected {expected}, but nothing is named `{token.text}`")
  known.first_where(meaning => sorts.has(meaning.sort))
    else fail token.mistake("expected {expected}, but `{token.text}` is {known[0].sort.noun}")
}

pub fn Names.id(self, token: Token, sort: Sort) -> Size { @find(token, [sort]).id }
