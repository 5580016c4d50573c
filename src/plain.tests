import ./cases
import ./parse

test "battles end as they were worked out by hand" {
  case = each(cases.all())
  book = parse.bestiary(case.source)
  ending = fight(Matchup(book, book.encounters[0]), Dice(1, 1))
  expect (ending.outcome, ending.rounds, ending.hp) == (case.outcome, case.rounds, case.hp)
}

test "`and` and `or` only roll if they have to" {
  dice_after = ["1 > 2", "1 > 2 and d6 > 3", "1 < 2 or d6 > 3", "1 < 2 and d6 > 3"].map(
    condition => {
      book = parse.bestiary(
        "hero a \{ hp 1; each turn \{ if {condition} \{} } }; encounter e \{ a vs a; rounds 1 }"
      )
      fight(Matchup(book, book.encounters[0]), Dice(1, 1)).dice
    }
  )

  expect dice_after.map(dice => dice == dice_after[0]) == [true, true, true, false]
}
