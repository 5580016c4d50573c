import random
import ./helpers { first_matchup }
import ./known_endings
import ./layout { Layout }
import ./parse
import ./random_rules

test "battles end as they were worked out by hand" {
  case = each(known_endings.all())
  book = parse.bestiary(case.source)
  ending = fight(first_matchup(book), Dice(1, 1))
  expect (ending.outcome, ending.rounds, ending.hp) == (case.outcome, case.rounds, case.hp)
}

test "`and` and `or` only roll if they have to" {
  dice_after = ["1 > 2", "1 > 2 and d6 > 3", "1 < 2 or d6 > 3", "1 < 2 and d6 > 3"].map(
    condition => {
      book = parse.bestiary(
        "hero a \{ hp 1; each turn \{ if {condition} \{} } }; encounter e \{ a vs a; rounds 1 }"
      )
      fight(first_matchup(book), Dice(1, 1)).dice
    }
  )

  expect dice_after.map(dice => dice == dice_after[0]) == [true, true, true, false]
}

test "a replay hands over each round before the next begins, and ends as the fight does" (
  seed: u64,
) {
  var rng = random.new(seed), rounds = 0
  book = parse.bestiary(random_rules.file(edit rng))
  matchup = first_matchup(book)
  ending = replay(matchup, Dice(seed, 1), events => {
    begun = events.count(event => event is :round(_))
    expect begun <= 1
    rounds += begun
  })

  expect ending == fight(matchup, Dice(seed, 1)) and rounds == ending.rounds
}

// A range that's 1 too narrow seldom costs a bit, so comparing the engines would seldom show it.
test "no hit points, effect or cooldown outgrow the room that the vector engine has for them" (
  seed: u64,
) {
  var rng = random.new(seed)
  book = parse.bestiary(random_rules.file(edit rng))
  matchup = first_matchup(book)
  rooms = Layout(matchup).bodies
  for number in 1..=8 {
    var battle = Battle(matchup, Dice(seed, number))
    for round in 1..=matchup.round_limit {
      battle.round = round
      for actor in 0..rooms.size {
        if not battle.is_standing(actor) { continue }
        battle.take_turn(actor)
        for seat, body in battle.bodies {
          room = rooms[seat]
          expect 0 <= body.hp <= room.hp.most
          for effect, turns in body.effects {
            // The actor's effects have just lost a turn.
            expect turns == 0
              or turns + Int(seat == actor) <= (room.effects.get(effect)?.most else 0)
          }

          for slot, ready in body.ready_in_round {
            expect ready - round - 1 <= (room.rests[slot]?.most else 0)
          }
        }
      }
    }
  }
}
