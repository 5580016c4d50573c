// The names that a file declares. They're collected before it's parsed, so that declarations can
// come in any order.
//
// A broken file is searched too, and there this errs toward too many names. Otherwise the parser
// would blame a use of a name that's declared below the real mistake. What only serves such a file
// says so.
import ./tokens { Token }

pub table Sort | noun: Str {
  kind         | "a kind of damage"
  effect       | "an effect"
  ability      | "an ability"
  fighter      | "a hero or a monster"
  party        | "a party"
  encounter    | "an encounter"
}

pub table declared_by(keyword: Str) -> Sort? {
  "damage"            => :kind
  "effect"            => :effect
  "ability"           => :ability
  "hero" or "monster" => :fighter
  "party"             => :party
  "encounter"         => :encounter
  else                => none
}

pub data Meaning { sort: Sort, id: Size, offset: Size }

// A name has at most one meaning of each sort, in the file's order. Only a file with a mistake can
// give it more than one.
pub type Names { meanings: Map<Text, List<Meaning>> }

pub fn Names.new(all: [Token]) -> Names {
  var meanings = Map<Text, List<Meaning>>(), counts = Map<Sort, Size>()
  for heading in headings(all) {
    edit count = counts.get_or_insert(heading.sort, 0)
    for token in all[heading.start..heading.end] {
      if token.kind is not :word { continue }
      edit known = meanings.get_or_insert(token.text, [])
      if known.any(meaning => meaning.sort == heading.sort) { continue }
      known.push(Meaning { sort: heading.sort, id: count, offset: token.offset })
      count += 1
    }
  }

  Names { meanings }
}

// The positions of the tokens that name what a keyword declares, as `ann` does in `hero ann { … }`
// and `fire, cold` does in `damage fire, cold`.
data Heading { sort: Sort, start: Size, end: Size }

fn headings(all: [Token]) -> List<Heading> {
  keywords = declaring_keywords(all)
  var found = List<Heading>(), last_ends = Map<Sort, Size>()
  for at, keyword in keywords {
    sort = keyword else continue

    // Only in a broken file: an earlier heading of this sort runs on, and has these names already.
    if last_ends.get(sort) is some(end) and at < end { continue }

    heading = Heading { sort, start: at + 1, end: heading_end(all, keywords, at) }
    last_ends[sort] = heading.end
    found.push(heading)
  }

  found
}

// A heading ends with its line, or at its block's `{`. Kinds have no block.
fn heading_end(all: [Token], keywords: [Sort?], keyword: Size) -> Size {
  has_block = keywords[keyword] != Sort.kind

  // Only in a broken file: a heading runs on while a keyword or a comma still lacks its name.
  var lacks_name = true
  for at in keyword + 1..all.size {
    token = all[at]
    if not lacks_name and (token.kind is :line_end or (has_block and token.text == "\{")) {
      return at
    }

    if token.kind is :word { lacks_name = keywords[at] is not none }
    if token.text == "," { lacks_name = true }
  }

  all.size
}

// Returns, for each token, the sort that it declares if it's the keyword of a declaration. The same
// words can be names, and `damage` can be an action.
fn declaring_keywords(all: [Token]) -> List<Sort?> {
  var found: List<Sort?> = List.filled(all.size, none), depth = 0
  for at, token in all {
    if token.text == "\{" { depth += 1 }
    if token.text == "}" { depth -= 1 }
    sort = declared_by(token.text) else continue
    [next, after, ..] = all[at + 1..] else continue
    starts_line = at == 0 or is_break(all[at - 1])
    if (starts_line and depth == 0) or is_stray_declaration(starts_line, next, after) {
      found[at] = sort
    }
  }

  found
}

fn is_break(token: Token) -> Bool {
  token.kind is :line_end | :file_end or token.text is "\{" | "}"
}

// Only in a broken file: a lost line break can leave a declaration in the middle of a line, and a
// missing or extra brace can leave it in what seems to be a block. `next` and `after` are the two
// tokens that follow its keyword.
fn is_stray_declaration(starts_line: Bool, next: Token, after: Token) -> Bool {
  if next.kind is :word and after.text == "\{" { return true }
  starts_line and not is_block_line(next, after)
}

// Returns whether a line that starts with a keyword, and then these two, could belong to a block.
fn is_block_line(next: Token, after: Token) -> Bool {
  // It's a roster such as `hero` or `hero, rat`, for a fighter who's named `hero`.
  if next.kind is not :word { return true }

  // It's `damage self 1` or `hero vs rat`, unless it ends as a name would, as in
  // `damage self, fire`.
  next.text is "self" | "target" | "vs" and not is_break(after) and after.text != ","
}

// Checks the name in a declaration.
pub fn Names.declare(self, token: Token) -> Text {
  if token.kind is not :word { fail token.unexpected("a name") }
  if @meanings.get(token.text) is some([first, ..]) and first.offset < token.offset {
    fail token.mistake("`{token.text}` is already the name of {first.sort.noun}")
  }

  token.text
}

// Looks up a name that has to be one of these sorts.
pub fn Names.find(self, token: Token, sorts: [Sort]) -> Meaning {
  expected = sorts.map(sort => sort.noun).join(" or ")
  if token.kind is not :word { fail token.unexpected(expected) }
  known = @meanings.get(token.text)
    else fail token.mistake("expected {expected}, but nothing is named `{token.text}`")
  known.first_where(meaning => sorts.has(meaning.sort))
    else fail token.mistake("expected {expected}, but `{token.text}` is {known[0].sort.noun}")
}

pub fn Names.id(self, token: Token, sort: Sort) -> Size { @find(token, [sort]).id }
