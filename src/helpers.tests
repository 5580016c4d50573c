// Helpers for tests that start from a rule file's text.
import ./bestiary { Bestiary }
import ./matchup { Matchup }
import ./parse

// Returns the matchup of the file's first encounter.
pub fn first_matchup(book: Bestiary) -> Matchup { Matchup(book, book.encounters[0]) }

// Returns the file's mistake after its offset, as in "12: this has to be at least 1".
pub fn mistake_in(source: Str) -> Text {
  _ = parse.bestiary(source) catch mistake { return "{mistake.offset}: {mistake.message}" }
  "no mistake"
}

// Returns the same without the offset.
pub fn message_for(source: Str) -> Text { mistake_in(source).cut_text(": ").1 else "no mistake" }
