fn kinds(source: Str) -> Text { Tokens(source).all.map(token => token.kind.name).join(" ") }
fn texts(source: Str) -> Text { Tokens(source).all.map(token => token.text).join("|") }

fn explained(source: Str) -> Text {
  _ = Tokens(source) catch mistake { return mistake.explain("bog.rules", source) }
  "no mistake"
}

expect kinds("") == "file_end"
expect kinds("d20 2d6 12 d drüid d6x") == "dice dice number word word word file_end"
expect texts("self.hp<=-3") == "self|.|hp|<=|-|3|"

test "a line ends at a line break or a semicolon, unless it's plainly unfinished" {
  expect kinds("a # a comment; ☺\r\nb; c") == "word line_end word line_end word file_end"
  expect texts("a,\n\nb and # why\n c") == "a|,|b|and|c|"
}

test "a mistake is shown in its line" {
  expect explained("hp 3\n\té 2d + 1\r\nhp 4").lines()
    == ["bog.rules:2:4: `2d` isn't a number, dice such as 2d6, or a name", "   é 2d + 1", "     ^"]
  expect explained("a ! b") == "bog.rules:1:3: the character `!` means nothing here\n  a ! b\n    ^"
  expect explained("a → b").starts_with("bog.rules:1:3: the character U+2192 means nothing")
}

test "the mark allows for letters that are two columns wide" {
  expect explained("hero 巨人 !").lines()[1..] == ["  hero 巨人 !", "            ^"]
}

test "any text gives tokens or a mistake" (source: Text) { expect explained(source) != "" }
