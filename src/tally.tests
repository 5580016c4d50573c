import random
import ./dice { Dice }
import ./helpers { first_matchup }
import ./parse
import ./plain
import ./random_rules

test "a tally is what fighting the battles one by one would give" (seed: u64, extra: u8) {
  var rng = random.new(seed)
  book = parse.bestiary(random_rules.file(edit rng))
  matchup = first_matchup(book)
  endings = List.filled_by(1 + Int(extra), at => plain.fight(matchup, Dice(seed, at + 1)))
  expect of(matchup, seed, endings.size) == Tally {
    battles: endings.size,
    hero_wins: endings.count(ending => ending.outcome is :heroes_win),
    monster_wins: endings.count(ending => ending.outcome is :monsters_win),
    draws: endings.count(ending => ending.outcome is :draw),
    rounds: endings.sum(ending => ending.rounds),
    costly: endings.count(ending => ending.hp[..matchup.hero_count].has(0)),
  }
}

fn duel(ann: Str, bo: Str) -> Tally {
  book = parse.bestiary(
    `ability kill { target first enemy; damage target 1 }; encounter e { ann vs bo; rounds 1 }; `
      + `ability swing { target first enemy; if hits { damage target 1 } }; `
      + "hero ann \{ hp 1; {ann} }; monster bo \{ hp 1; {bo} }"
  )
  of(first_matchup(book), 3, 20_000)
}

// Each of these allows three standard errors.
test "rates match odds that can be worked out on paper" {
  mirror = duel("abilities kill", "abilities kill")
  expect (mirror.hero_wins - 10_000).abs() < 212 and mirror.draws == 0

  // d20 + 4 reaches 18 on 7 faces of 20, and a miss is a draw at the limit.
  swings = duel("attack 4; abilities swing", "armor 18")
  expect (swings.hero_wins - 7000).abs() < 202 and swings.monster_wins == 0

  // With 10 more initiative, 45 of 400 pairs of rolls lose, and 10 tie.
  quick = duel("initiative 10; abilities kill", "abilities kill")
  expect (quick.monster_wins - 2500).abs() < 140
}

test "a tally of several runs is that of its batches, fought one at a time" {
  book = parse.bestiary(
    `ability jab { target first enemy; damage target d4 - 1 }; hero ann { hp 3; abilities jab }; `
      + `encounter e { ann vs ann; rounds 3 }`
  )
  compiled = compiler.compile(first_matchup(book))
  battles = 2 * longest_run + 77
  var expected = Tally {}
  for skipped in 0..battles by batch.size {
    expected = expected.plus(of_some(compiled, 1, 5 + skipped, min(batch.size, battles - skipped)))
  }

  expect of_some(compiled, 1, 5, battles) == expected
  expect expected.battles == battles and expected.draws > 0
}

test "wins are counted in full, unless there are too few" {
  book = parse.bestiary(
    `ability kill { target first enemy; damage target 1 }; hero ann { hp 1; abilities kill }; `
      + `encounter e { ann vs ann }`
  )
  (matchup, battles) = (first_matchup(book), each(1, 5000))
  wins = of(matchup, 1, battles).monster_wins
  fewest = each(0, wins - 1, wins, wins + 1, battles * 3 / 4, battles)
  expect wins_if_at_least(matchup, :monsters, fewest, 1, battles)
    == if wins >= fewest { wins } else { none }
}
