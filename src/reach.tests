import ./parse

test "effects reach their targets, and the effects that those bring follow" {
  book = parse.bestiary(
    `effect frozen {}; effect chilled { each turn { apply frozen to self for 1 } }; `
      + `effect proud {}; effect unused {}; effect calm {}; `
      + `ability frost { target first enemy; `
      + `if hits { apply chilled to target for 2 } else { apply proud to self for 1 } }; `
      + `hero mage { hp 1; abilities frost }; hero monk { hp 1; each turn { apply calm to self for 1 } }; `
      + `encounter e { mage, monk vs monk }`
  )
  expect possible_effects(Matchup(book, book.encounters[0])) == [[2], [4], [0, 1, 4]]
}
