import ./helpers { first_matchup }
import ./parse
import ./rates { Rate }
import ./synergy { Trial }
import ./tally

const source: Str = embed "../test/rules/den.rules"
const den = parse.bestiary(source)

fn in_den(arguments: [Text]) -> Sweep {
  Sweep(Fight { book: den, encounter: den.encounters[0] }, arguments)
}

test "the first setting that's refused is named" {
  expect in_den(["patrol.count=52,51,1", "rat.hp=4,3"]) fails Refusal {
    reason: "patrol.count=51 rat.hp=3: a side can have at most 100 fighters",
    offset: none,
  }
}

test "too many settings are refused before any is checked" {
  expect in_den(["rat.hp=0..6", "ogre.hp=1..143"]) fails Refusal {
    reason: "a sweep can have at most 1,000 settings",
    offset: none,
  }
}

// A pair whose side wins `both` percent with the two abilities, and `apart` percent otherwise.
fn pair_of(first: AbilityId, second: AbilityId, apart: Int, both: Int) -> Combination {
  low = Rate(apart * 100, 10_000)
  trial = Trial { neither: low, first: low, second: low, both: Rate(both * 100, 10_000) }
  Combination { first, second, trial }
}

// A sample with these pairs flagged. Its rates don't matter.
fn sample_with(flagged: [(Side, Combination)]) -> Sample {
  sides = Side.all.map(side => study.SideStudy {
    side,
    full: Rate(1, 1),
    worths: [],
    flagged: flagged.filter(pair => pair.0 == side).map(pair => pair.1),
  })

  Sample { setting: [], study: Study { tally: tally.of(first_matchup(den), 1, 1), sides } }
}

fn found_in(rows: List<List<(Side, Combination)>>) -> List<Text> {
  findings(rows.map(flagged => sample_with(flagged))).map(finding => {
    Sighting { side, pair, row, .. } = finding.shown
    "{side.name} {pair.first}+{pair.second} in {finding.settings}, at {row}"
  })
}

test "a pair is shown once, where it gains most, whichever ability is named first" {
  expect found_in([
    [(:heroes, pair_of(0, 1, 20, 50))],
    [],
    [(:heroes, pair_of(1, 0, 20, 60))],
    [(:heroes, pair_of(0, 1, 50, 80))],
  ]) == ["heroes 1+0 in 3, at 2"]
}

test "a setting without the warning is preferred, and sets the pair's place in the list" {
  expect found_in([
    [(:heroes, pair_of(0, 1, 0, 90)), (:heroes, pair_of(2, 3, 0, 40))],
    [(:heroes, pair_of(2, 3, 0, 50)), (:heroes, pair_of(0, 1, 20, 40))],
    [(:heroes, pair_of(0, 1, 0, 99))],
  ]) == ["heroes 2+3 in 2, at 1", "heroes 0+1 in 3, at 1"]
}

// A pair whose side wins `neither` percent with neither, and 1% more with each ability alone.
fn boosts(neither: Int, both: Int) -> Combination {
  pair = pair_of(0, 1, neither + 1, both)
  Combination { ..pair, trial: Trial { ..pair.trial, neither: Rate(neither * 100, 10_000) } }
}

test "neither warning is preferred to the other, and a setting with none is preferred to both" {
  (less, more) = each((boosts(20, 50), boosts(0, 90)), (boosts(0, 50), boosts(20, 90)))
  var rows: List<List<(Side, Combination)>> = [[(:heroes, less)], [(:heroes, more)]]
  expect found_in(rows) == ["heroes 0+1 in 2, at 1"]

  at = each(0..3)
  rows.insert(at, [(:heroes, pair_of(0, 1, 20, 35))])
  expect found_in(rows) == ["heroes 0+1 in 3, at {at}"]
}

test "equal gains go by row and then by the report's order, however they round" {
  (one, other) = (each(10, 30, 50, 70), each(10, 30, 50, 70))
  expect found_in([
    [(:heroes, pair_of(6, 7, one, one + 20)), (:heroes, pair_of(0, 1, 20, 30))],
    [(4, 5), (0, 1), (6, 7)].map(((a, b)) => (Side.heroes, pair_of(a, b, other, other + 20))),
  ]) == ["heroes 6+7 in 2, at 0", "heroes 4+5 in 1, at 1", "heroes 0+1 in 2, at 1"]
}

test "a pair is counted apart for each side, and the heroes' come first" {
  expect found_in([
    [(:monsters, pair_of(0, 1, 20, 90))],
    [(:heroes, pair_of(0, 1, 20, 40)), (:monsters, pair_of(0, 1, 20, 60))],
  ]) == ["heroes 0+1 in 1, at 1", "monsters 0+1 in 2, at 0"]
}
