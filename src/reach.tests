import ./bestiary { Bestiary }
import ./helpers { first_matchup }
import ./parse

fn reached(book: Bestiary) -> List<List<(EffectId, Int)>> {
  possible_effects(first_matchup(book)).map(own => own.map((id, turns) => (id, turns)))
}

test "effects reach their targets, and the effects that those bring follow" {
  book = parse.bestiary(
    `effect frozen {}; effect chilled { each turn { apply frozen to self for 1 } }; `
      + `effect proud {}; effect unused {}; effect calm {}; `
      + `ability frost { target first enemy; `
      + `if hits { apply chilled to target for 2 } else { apply proud to self for 1 } }; `
      + `hero mage { hp 1; abilities frost }; hero monk { hp 1; each turn { apply calm to self for 1 } }; `
      + `encounter e { mage, monk vs monk }`
  )

  // A fighter's own effects last a turn longer, since they cover the turn in progress.
  expect reached(book) == [[(2, 2)], [(4, 2)], [(0, 2), (1, 2), (4, 2)]]
}

test "an effect lasts as long as it could be applied for, unless it can't be" {
  book = parse.bestiary(
    `effect sore {}; effect never {}; hero rock { hp 1; immune sore }; `
      + `ability hit { target every enemy; let turns = d4; apply sore to target for turns + 3; `
      + `apply sore to target for 2; apply never to target for 1 - d4 }; `
      + `hero ann { hp 1; abilities hit }; encounter e { ann vs rock, ann }`
  )
  expect reached(book) == [[(0, 7)], [], [(0, 7)]]
}
