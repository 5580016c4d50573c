// The names that a file declares. They're collected before it's parsed, so that declarations can
// come in any order.
//
// A broken file is searched too, and there this errs toward too many names. Otherwise the parser
// would blame a use of a name that's declared below the real mistake. What only serves such a file
// says so.
import ./tokens { Token }

pub table Sort | noun: Str {
  kind         | "a kind of damage"
  effect       | "an effect"
  ability      | "an ability"
  fighter      | "a hero or a monster"
  party        | "a party"
  encounter    | "an encounter"
}

pub table declared_by(keyword: Str) -> Sort? {
  "damage"            => :kind
  "effect"            => :effect
  "ability"           => :ability
  "hero" or "monster" => :fighter
  "party"             => :party
  "encounter"         => :encounter
  else                => none
}

pub data Meaning { sort: Sort, id: Size, offset: Size }

// A name has at most one meaning of each sort, in the file's order. Only a file with a mistake can
// give it more than one.
pub type Names { meanings: Map<Text, List<Meaning>> = Map() }

// A declaration's *heading* is the tokens after its keyword that name what it declares, as `ann`
// does in `hero ann { … }`, and `fire, cold` does in `damage fire, cold`.
pub fn Names.new(all: [Token]) -> Names {
  var names = Names {}, counts = Map<Sort, Size>(), last_ends = Map<Sort, Size>()
  var cursor = Cursor { all }
  while cursor.at < all.size {
    declared = cursor.declaration()
    cursor.advance()
    sort = declared else continue

    // Only in a broken file: an earlier heading of this sort runs on, and has these names already.
    if last_ends.get(sort) is some(end) and cursor.at <= end { continue }

    last_ends[sort] = heading_end(cursor, sort)
    for token in all[cursor.at..last_ends[sort]] {
      if token.kind is :word { names.add(token, sort, edit counts.get_or_insert(sort, 0)) }
    }
  }

  names
}

// `count` is how many names this sort has so far.
fn Names.add(edit self, token: Token, sort: Sort, edit count: Size) {
  edit known = @meanings.get_or_insert(token.text, [])
  if known.any(meaning => meaning.sort == sort) { return }
  known.push(Meaning { sort, id: count, offset: token.offset })
  count += 1
}

// A position among the tokens, and how many blocks are open there.
type Cursor { all: [Token], at: Size = 0, depth: Int = 0 }

fn Cursor.advance(edit self) {
  if @all[@at].text == "\{" { @depth += 1 }
  if @all[@at].text == "}" { @depth -= 1 }
  @at += 1
}

// A heading ends with its line, or at its block's `{`. Kinds have no block.
fn heading_end(start: Cursor, sort: Sort) -> Size {
  var cursor = copy start

  // Only in a broken file: a heading runs on while a keyword or a comma still lacks its name.
  var lacks_name = true
  for token in start.all[start.at..] {
    is_end = token.kind is :line_end or (sort is not :kind and token.text == "\{")
    if is_end and not lacks_name { break }
    if token.kind is :word { lacks_name = cursor.declaration() is not none }
    if token.text == "," { lacks_name = true }
    cursor.advance()
  }

  cursor.at
}

// Returns the sort that the token here declares, if it's the keyword of a declaration. The same
// words can be names, and `damage` can be an action.
fn Cursor.declaration(self) -> Sort? {
  sort = try declared_by(@all[@at].text)
  [next, after, ..] = @all[@at + 1..] else return none
  starts_line = @at == 0 or is_break(@all[@at - 1])
  if starts_line and @depth == 0 { return sort }
  if is_stray_declaration(starts_line, next, after) { sort } else { none }
}

fn is_break(token: Token) -> Bool {
  token.kind is :line_end | :file_end or token.text is "\{" | "}"
}

// Only in a broken file: a lost line break can leave a declaration in the middle of a line, and a
// missing or extra brace can leave it in what seems to be a block. `next` and `after` are the two
// tokens that follow its keyword.
fn is_stray_declaration(starts_line: Bool, next: Token, after: Token) -> Bool {
  if next.kind is :word and after.text == "\{" { return true }
  starts_line and not is_block_line(next, after)
}

// Returns whether a line that starts with a keyword, and then these two, could belong to a block.
fn is_block_line(next: Token, after: Token) -> Bool {
  // It's a roster such as `hero` or `hero, rat`, for a fighter who's named `hero`.
  if next.kind is not :word { return true }

  // It's `damage self 1` or `hero vs rat`, unless it ends as a name would, as in
  // `damage self, fire`.
  next.text is "self" | "target" | "vs" and not is_break(after) and after.text != ","
}

// Checks the name in a declaration.
pub fn Names.declare(self, token: Token) -> Text {
  if token.kind is not :word { fail token.unexpected("a name") }
  if @meanings.get(token.text) is some([first, ..]) and first.offset < token.offset {
    fail token.mistake("`{token.text}` is already the name of {first.sort.noun}")
  }

  token.text
}

// Looks up a name that has to be one of these sorts.
pub fn Names.find(self, token: Token, sorts: [Sort]) -> Meaning {
  expected = sorts.map(sort => sort.noun).join(" or ")
  if token.kind is not :word { fail token.unexpected(expected) }
  known = @meanings.get(token.text)
    else fail token.mistake("expected {expected}, but nothing is named `{token.text}`")
  known.first_where(meaning => sorts.has(meaning.sort))
    else fail token.mistake("expected {expected}, but `{token.text}` is {known[0].sort.noun}")
}

pub fn Names.id(self, token: Token, sort: Sort) -> Size { @find(token, [sort]).id }
