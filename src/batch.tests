import random
import ./helpers { first_matchup }
import ./known_endings
import ./parse
import ./random_rules
import ./story
import ./targets

// The plain interpreter is slow, so most tests only fight this many battles.
const few = 64

// Returns the battles' endings in order, and expects each battle to have just one.
fn endings(matchup: Matchup, seed: u64, battles: Int = few, first: Int = 1) -> List<Ending> {
  var found = List<(Int, Ending)>()
  fight(compiler.compile(matchup), seed, first, battles, (batch, lanes) => {
    for lane in row.lanes_on(lanes) { found.push((batch.battle(lane), batch.ending(lane))) }
  })

  found.sort_by(pair => pair.0)
  expect found.map(pair => pair.0) == List.filled_by(battles, at => first + at)
  found.map(pair => pair.1)
}

test "battles end as they were worked out by hand" {
  case = each(known_endings.all())
  book = parse.bestiary(case.source)
  matchup = first_matchup(book)
  ending = endings(matchup, 1)[5]
  expect (ending.outcome, ending.rounds, ending.hp) == (case.outcome, case.rounds, case.hp)
  expect ending == plain.fight(matchup, Dice(1, 6))
}

fn difference_in(source: Str, seed: u64, battles: Int) -> Difference? {
  book = parse.bestiary(source)
  matchup = first_matchup(book)
  first_difference(matchup, compiler.compile(matchup), seed, battles)
}

test "every battle of a made-up file ends as it does in the plain interpreter" (seed: u64) {
  var rng = random.new(seed)
  expect difference_in(random_rules.file(edit rng), seed, few) is none
}

test "the engines agree on numbers at the very limit" {
  source = `damage fire; effect huge { power 1000000000 }; `
    + `ability blast { target random enemy; cooldown 1000000000 * (d2 - 1); `
    + `apply huge to self for 1000000000; damage target self.power / d3 fire; heal target 1000000000 }; `
    + `ability drain { target strongest enemy; damage target -(-target.hp / 1000d1000) }; `
    + `hero titan { hp 1000000000; initiative 1000000000; weak fire; abilities blast, drain }; `
    + `encounter e { 2 titan vs 2 titan; rounds 3 }`
  expect difference_in(source, 1, few) is none
}

test "a small number can be added to itself and capped, again and again" {
  var lines = "let v0 = max(0, d6 - 3)\n"
  for at in 0..70 { lines += "let v{at + 1} = min(9, v{at} + v{at})\n" }
  source = "ability echo \{ target first enemy; {lines} damage target v70 }; "
    + `hero ann { hp 20; abilities echo }; encounter e { ann vs ann }`
  expect difference_in(source, 1, few) is none
}

// Each formula comes to 9, and could come to no more. That takes a bit more than 8 would.
test "a cooldown or an effect can last as long as its formula could make it" {
  formula = each(
    "9",
    "9d1",
    "self.hp",
    "self.max_hp",
    "self.armor",
    "self.attack",
    "self.power",
    "min(allies, 9)",
    "allies / 11",
    "4 + 5d1",
    "8 - -1",
    "-3 * -3",
    "19 / 2",
    "max(2, 9)",
    "min(9, 50)",
  )
  heroes = if formula.contains("allies") { "ann, 99 post" } else { "ann" }
  source =
    `effect strong { armor 7; attack 9; power 10 }; effect sore { each turn { damage self 1 } }; `
      + `hero post { hp 9; power -1 }; monster wall { hp 9; power -1; each turn { heal self 1 } }; `
      + `hero ann { hp 9; armor 2; power -1; abilities hex; each turn { apply strong to self for 1 } }; `
      + "ability hex \{ target first enemy; cooldown {formula}; apply sore to target for {formula} }; "
      + "encounter e \{ {heroes} vs wall; rounds 13 }"
  book = parse.bestiary(source)

  // She hexes in rounds 1 and 11, so the wall has had two or three turns since.
  for ending in endings(first_matchup(book), 1, 4) {
    expect ending.effects.last()?.turns is some(6 | 7)
  }

  expect difference_in(source, 1, 4) is none
}

test "a bit of the target's hit points that no damage can change is kept" {
  source = `ability even { target weakest enemy; damage target 3d3 * 2 }; `
    + `hero small { hp 8 }; hero large { hp 45 }; monster orc { hp 8; abilities even }; `
    + `encounter e { small, large vs orc; rounds 1 }`
  expect difference_in(source, 1, few) is none
}

test "battles that wait on the bench end as they would have, and each just once" {
  book = parse.bestiary(
    `effect sore { each turn { damage self d2 } }; `
      + `ability cut { target random enemy; uses 2; cooldown d2; apply sore to target for d3 }; `
      + `ability jab { target weakest enemy; if hits { damage target d6 } }; `
      + `hero ann { hp 9; armor 9; abilities cut, jab }; encounter e { ann vs 2 ann; rounds 6 }`
  )
  matchup = first_matchup(book)
  battles = each(size + 1, 4 * size - 7)
  expect endings(matchup, 1, battles)
    == List.filled_by(battles, at => plain.fight(matchup, Dice(1, at + 1)))
}

test "a made-up file's battles end the same if they have to wait on the bench" (seed: u64) {
  var rng = random.new(seed)
  book = parse.bestiary(random_rules.file(edit rng) + random_rules.sudden_end)
  var matchup = first_matchup(book)
  if rng.chance(0.5) {
    matchup.fighters.insert(0, book.fighters[book.fighters.size - 1])
    matchup.hero_count = 1
  }

  extra = rng.between(1, size)

  // A run of one batch never uses the bench.
  together = endings(matchup, seed, 2 * size + extra)
  expect together
    == endings(matchup, seed, size)
      + endings(matchup, seed, size, size + 1)
      + endings(matchup, seed, extra, 2 * size + 1)

  longest = together.find_max_by(ending => ending.rounds) else 0
  expect together[longest] == plain.fight(matchup, Dice(seed, longest + 1))
}

test "runs follow each other, and cover just the battles that were asked for" {
  longest = each(size, 4 * size, 64 * size)
  battles = each(1, 2, 3, 257, 1000) * longest + each(1 - longest, -size + 1, -1, 0, 1)
  runs = fold_runs(
    battles,
    longest,
    List<(Int, Int)>(),
    (edit all, skipped, count) => all.push((skipped, count)),
    (edit all, take later) => all.append(later),
  )

  var next = 0
  for (skipped, count) in runs {
    expect skipped == next and 1 <= count <= longest
    next += count
  }

  expect next == battles
}

test "a run is ordered by who will go first" {
  (lead, count) = (each(-20, -3, 0, 20), each(0, 1, 700))
  book = parse.bestiary(
    "hero a \{ hp 1; initiative {lead} }; hero b \{ hp 1 }; encounter e \{ a vs b; rounds 1 }"
  )
  order = by_initiative(lead, 7, 3, count)
  firsts = order.map(at => {
    var told = List<story.Event>()
    _ = plain.replay(first_matchup(book), Dice(7, 3 + at), turn => told.extend(turn))
    told[0]
  })

  expect order.sorted() == List.filled_by(count, at => u16(at))
  expect firsts.map(event => event is :initiative(:monsters)).is_sorted()
}

test "a difference is noticed" {
  book = parse.bestiary(`hero a { hp 1 }; encounter e { a vs a; rounds 2 }`)
  matchup = first_matchup(book)
  shorter = compiler.compile(Matchup { ..matchup, round_limit: 1 })
  expect first_difference(matchup, shorter, 1, 3 * size)
    == Difference { battle: 1, fault: :ends_differently }
}

// Compares the engines on a duel, with one more step that copies a row as each batch starts.
fn difference_if_copied(battles: Int, to_and_from: fn(Compiled) -> (u32, u32)) -> Difference? {
  book = parse.bestiary(`hero a { hp 1 }; encounter e { a vs a; rounds 2 }`)
  matchup = first_matchup(book)
  var compiled = compiler.compile(matchup)
  (to, from) = to_and_from(compiled)
  source = targets.Column { first: from, stride: 1, fighters: 1 }
  compiled.program.steps.insert(0, :any(to, compiled.always, source))
  compiled.lap += 1
  for edit step in compiled.program.steps {
    if step is :skip_unless_both(x, y, end) { step = :skip_unless_both(x, y, end + 1) }
  }

  first_difference(matchup, compiled, 1, battles)
}

test "a battle that's dropped or fought twice is noticed, though every ending is right" {
  expect difference_if_copied(9, code => (code.layout.running, code.layout.running)) is none

  // Only the lanes that have an odd tag run.
  expect difference_if_copied(9, code => (code.layout.running, u32(layout.tags)))
    == Difference { battle: 1, fault: :dropped }

  // The spare lanes run too, and they have the first battle's dice.
  expect difference_if_copied(9, code => (code.layout.running, code.always))
    == Difference { battle: 1, fault: :fought_too_often }
}

test "an ability whose condition is false changes nothing, not even the dice" (seed: u64) {
  var rng = random.new(seed)

  // The compiler can't tell that this condition is always false.
  source = random_rules.file(edit rng) + random_rules.ability(edit rng, "dud", "self.hp < 0")
  book = parse.bestiary(source)
  without = first_matchup(book)
  var armed = copy without
  for edit fighter in armed.fighters {
    fighter.abilities.insert(rng.below(fighter.abilities.size), book.abilities.size - 1)
  }

  expect endings(armed, seed) == endings(without, seed)
  expect plain.fight(armed, Dice(seed, 1)) == plain.fight(without, Dice(seed, 1))
}

// Returns the endings of three rounds in which only Ann acts, and expects both engines to give
// them. She tries `move` before she jabs.
fn endings_with(move: Str) -> List<Ending> {
  book = parse.bestiary(
    "ability move \{ {move} }; "
      + `ability jab { target last enemy; damage target 1 }; monster post { hp 99 }; `
      + `hero ann { hp 9; initiative 99; abilities move, jab }; encounter e { ann vs 2 post; rounds 3 }`
  )
  matchup = first_matchup(book)
  found = endings(matchup, 1)
  expect found == List.filled_by(few, at => plain.fight(matchup, Dice(1, at + 1)))
  found
}

test "a chance is one d100, and a pass spends no use and starts no cooldown" {
  (chance, when) = (each(1, 30, 64, 99), each("", "when round > 0", "when target.hp > 0"))
  (limit, uses, cooldown) = each(("", 3, 0), ("uses 1", 1, 0), ("cooldown 1", 3, 1))
  move = "target every enemy; {when}; {limit}; chance {chance}; damage target 10"
  for at, ending in endings_with(move) {
    var dice = Dice(1, at + 1), moves = 0, ready_in_round = 1
    _ = (dice.roll(20), dice.roll(20))  // These are for initiative.
    for round in 1..=3 {
      if moves < uses and round >= ready_in_round and dice.roll(100) <= chance {
        (moves, ready_in_round) = (moves + 1, round + cooldown + 1)
      }
    }

    jabs = 3 - moves
    expect ending.hp == [9, 99 - 10 * moves, 99 - 10 * moves - jabs] and ending.dice == dice
  }
}

test "a chance is rolled before a random target, the cooldown and the actions" {
  move = "target random enemy; when round == 1; cooldown d4; chance 50; damage target d20"
  for at, ending in endings_with(move) {
    var dice = Dice(1, at + 1), hp: List<Int> = [9, 99, 97]
    _ = (dice.roll(20), dice.roll(20))
    if dice.roll(100) <= 50 {
      target = dice.roll(2)
      _ = dice.roll(4)
      hp[target] -= dice.roll(20)
    } else {
      hp[2] -= 1
    }

    expect ending.hp == hp and ending.dice == dice
  }
}

test "a chance of 100 rolls nothing" {
  move = "target random enemy; uses 2; damage target d6"
  expect endings_with("chance 100; {move}") == endings_with(move)
}

test "a chance isn't rolled if the condition is false" {
  when = each("1 > 2", "self.hp > 9", "target.hp > 99")
  expect endings_with("target first enemy; when {when}; chance 50; damage target 10")
    == endings_with("when 1 > 2")
}

test "a battle isn't touched by an ability that only its neighbors use" {
  // `smite` needs a luck roll of 6, which about a sixth of the lanes get.
  book = parse.bestiary(
    `effect lucky {}; ability jab { target random enemy; damage target d6 }; `
      + `ability smite { target every enemy; when self has lucky; cooldown d2; damage target 3d6 }; `
      + `hero ann { hp 20; abilities smite, jab; `
      + `each turn { if round == 1 and d6 == 6 { apply lucky to self for 99 } } }; `
      + `monster orc { hp 9; abilities jab }; encounter e { ann vs 2 orc }`
  )
  armed = first_matchup(book)
  var without = copy armed
  _ = without.fighters[0].abilities.remove(0)
  (with_smite, without_smite) = (endings(armed, 1), endings(without, 1))
  for lane, ending in with_smite {
    expect (ending == without_smite[lane]) == ending.effects.is_empty()
  }

  expect 0 < with_smite.count(ending => ending.effects.is_empty()) < few
}

const swamp: Str = embed "../examples/swamp.rules"

test "a file with a slip in it is refused with a place, or fought correctly" (seed: u64) {
  spaced = swamp.replace("\n", " \n ")
  var rng = random.new(seed), words = spaced.split(' ').list()
  (here, there) = (rng.below(words.size), rng.below(words.size))
  match rng.below(3) {
    0 => words[here] = ""
    1 => words[here] = words[there]
    else => words.truncate(here)
  }

  source = words.join(" ")
  book = parse.bestiary(source) catch mistake {
    expect mistake.explain("swamp", source).lines().size == 3
    return
  }

  encounter = rng.choice(book.encounters) else return
  matchup = Matchup(book, encounter)
  expect first_difference(matchup, compiler.compile(matchup), seed, 4) is none
}
