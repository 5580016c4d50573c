import ./cases
import ./dice { Dice }
import ./matchup { Matchup }
import ./parse
import ./plain

test "battles end as they were worked out by hand" {
  case = each(cases.all())
  book = parse.bestiary(case.source)
  matchup = Matchup(book, book.encounters[0])
  compiled = compiler.compile(matchup)
  ending = fight(compiled, 1, 1).ending(5)
  expect (ending.outcome, ending.rounds, ending.hp) == (case.outcome, case.rounds, case.hp)
  expect ending == plain.fight(matchup, Dice(1, 6))
}
