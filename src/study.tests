import ./helpers { first_matchup }
import ./parse

const source: Str = embed "../test/rules/pairs.rules"
const book = parse.bestiary(source)

fn studied(encounter: Int, side: Side) -> SideStudy {
  plan = Plan { seed: 1, battles: 2000, threshold: 0.1 }
  of(book, book.encounters[encounter], plan).sides[Int(side)]
}

fn SideStudy.pairs(self) -> List<Text> {
  @flagged.map(pair => "{book.abilities[pair.first].name} + {book.abilities[pair.second].name}")
}

test "a planted combination is found, on either side" {
  expect studied(0, :heroes).pairs() == ["oil + spark"]
  expect studied(2, :monsters).pairs() == ["oil + spark"]
  expect studied(0, :monsters).worths.is_empty()
}

test "the pair that gains the most comes first" {
  // The spark always needs oil, and half the time it needs a fan too.
  kit = parse.bestiary(
    `effect oiled {}; effect fanned {}; monster door { hp 1 }; `
      + `ability fan { uses 1; apply fanned to self for 9 }; `
      + `ability oil { uses 1; apply oiled to self for 9 }; `
      + `ability spark { target first enemy; uses 1; `
      + `if self has oiled and (self has fanned or d2 == 1) { damage target 1 } }; `
      + `hero ann { hp 1; abilities fan, oil, spark }; encounter e { ann vs door; rounds 3 }`
  )
  plan = Plan { seed: 1, battles: 2000, threshold: 0.1 }
  flagged = of_side(first_matchup(kit), :heroes, Rate(2000, 2000), plan).flagged
  expect flagged.size == 3 and (flagged[0].first, flagged[0].second) == (1, 2)
}

test "two unrelated boosts aren't flagged, though their gains more than add up" {
  study = studied(1, :heroes)
  [one, other] = study.worths else panic("a basic ability is never taken away")
  expect study.full.value > one.without.value + other.without.value + 0.1
  expect study.flagged.is_empty()
}

test "an ability is only taken from the side that's studied" {
  mirror = Matchup { ..first_matchup(book), fighters: [book.fighters[0], book.fighters[0]] }

  plan = Plan { seed: 1, battles: 64, threshold: 0.1 }
  expect win_rate_without(mirror, :heroes, [0, 1, 2], plan).value == 0.0
  expect win_rate_without(mirror, :monsters, [0, 1, 2], plan).value == 0.0
  expect 0.0 < win_rate_without(mirror, :heroes, [], plan).value < 1.0
}
