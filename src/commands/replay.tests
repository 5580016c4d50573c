// What `replay` prints.
import server/scenarios { run_command, write_file }
import ../main { with_tool }
import ../rates

const cellar: Str = embed "../../test/rules/cellar.rules"
const fencer: Str = embed "../../test/rules/fencer.rules"
const tomb: Str = embed "../../test/rules/tomb.rules"

test "a replay tells the battle" with scenarios {
  with_tool(() => {
    write_file("cellar.rules", cellar)
    expect run_command("replay cellar.rules cellar").stdout.lines() == [
      "The heroes go first.",
      "Round 1",
      "  ann uses torch on rat#1: rat#1 gets burning for 3 turns, rat#1 gets dazed for 1 turn",
      "  rat#1 has burning: rat#1 takes 2 fire (2 left)",
      "  rat#1 loses the turn",
      "  rat#2 uses bite on ann: ann takes 3 damage (9 left)",
      "Round 2",
      "  ann uses rest: ann heals 3 (12 left)",
      "  rat#1 has burning: rat#1 takes 2 fire and falls",
      "  rat#2 uses bite on ann: ann takes 3 damage (9 left)",
      "Round 3",
      "  ann uses kick on rat#2: rat#2 takes 4 damage and falls",
      "The heroes win after 3 rounds. Hit points: ann 9, rat#1 0, rat#2 0.",
    ]
  })
}

test "a replay tells the report's battle of that number and seed" with scenarios {
  with_tool(() => {
    write_file(
      "toss.rules",
      `ability kill { target first enemy; damage target 1 }; `
        + `hero ann { hp 1; abilities kill }; encounter toss { ann vs ann }`,
    )

    var wins = 0
    for battle in 1..=12 {
      told = run_command("replay toss.rules toss --seed 7 --battle {battle}").stdout
      wins += Int(told.contains("The heroes win"))
      reported = run_command("report toss.rules --seed 7 -n {battle} --no-combos").stdout
      expect reported.lines()[4].contains(" {rates.percent(F64(wins) / F64(battle))} ")
    }
  })
}

test "a replay has no line for a pass, unless nothing is left to use" with scenarios {
  with_tool(() => {
    write_file("fencer.rules", fencer)
    expect run_command("replay fencer.rules duel --battle 3").stdout.lines() == [
      "The heroes go first.",
      "Round 1",
      "  fencer uses jab on wolf: wolf takes 3 damage (27 left)",
      "  wolf uses bite on fencer: fencer takes 1 damage (19 left)",
      "Round 2",
      "  fencer uses jab on wolf: wolf takes 3 damage (24 left)",
      "  wolf uses bite on fencer: fencer takes 6 damage (13 left)",
      "Round 3",
      "  fencer uses jab on wolf: wolf takes 4 damage (20 left)",
      "  wolf uses bite on fencer: fencer takes 1 damage (12 left)",
      "Round 4",
      "  fencer uses lunge on wolf: wolf takes 7 damage (13 left)",
      "  wolf has no ability to use",
      "Round 5",
      "  fencer uses jab on wolf: wolf takes 1 damage (12 left)",
      "  wolf uses bite on fencer: fencer takes 6 damage (6 left)",
      "Round 6",
      "  fencer uses lunge on wolf: wolf takes 10 damage (2 left)",
      "  wolf has no ability to use",
      "Round 7",
      "  fencer uses jab on wolf: wolf takes 1 damage (1 left)",
      "  wolf uses bite on fencer: fencer takes 6 damage and falls",
      "The monsters win after 7 rounds. Hit points: fencer 0, wolf 1.",
    ]
  })
}

test "a replay tells of each target of an `every`, even after its user has fallen" with scenarios {
  with_tool(() => {
    write_file("tomb.rules", tomb)
    expect run_command("replay tomb.rules tomb").stdout.lines() == [
      "The heroes go first.",
      "Round 1",
      "  mage uses torch on mummy: mummy gets burning for 2 turns",
      "  mage uses torch on imp#1: nothing happens",
      "  mage uses torch on imp#2: nothing happens",
      "  mage uses torch on troll: troll gets burning for 2 turns",
      "  mummy has burning: mummy takes 6 fire (14 left)",
      "  mummy uses jab on mage: mage takes 2 damage (17 left)",
      "  imp#1 uses jab on mage: mage takes 2 damage (15 left)",
      "  imp#2 uses jab on mage: mage takes 2 damage (13 left)",
      "  troll has burning: troll takes 3 fire (6 left)",
      "  troll uses douse: troll loses burning",
      "Round 2",
      "  mage uses frost on mummy: mummy takes 2 cold (12 left), mummy gets frozen for 1 turn",
      "  mummy has burning: mummy takes 6 fire (6 left)",
      "  mummy loses the turn",
      "  imp#1 uses jab on mage: mage takes 2 damage (11 left)",
      "  imp#2 uses jab on mage: mage takes 2 damage (9 left)",
      "  troll starts a turn: troll heals 1 (7 left)",
      "  troll has no ability to use",
      "Round 3",
      "  mage uses blast on mummy: mummy takes 9 damage and falls, mage takes 3 damage (6 left)",
      "  mage uses blast on imp#1: imp#1 takes 9 damage and falls, mage takes 3 damage (3 left)",
      "  mage uses blast on imp#2: imp#2 takes 9 damage and falls, mage takes 3 damage and falls",
      "  mage uses blast on troll: troll takes 9 damage and falls",
      "It's a draw after 3 rounds. Hit points: mage 0, mummy 0, imp#1 0, imp#2 0, troll 0.",
    ]
  })
}
