// Measures what a side's abilities are worth, alone and in pairs, by fighting without them.
import parallel
import ./bestiary { AbilityId }
import ./matchup { Matchup, Side }
import ./rates { Rate }
import ./synergy { Trial }
import ./tally { Tally }

pub data Plan { seed: u64, battles: Int, threshold: F64 }

// `without` is the side's win rate when none of its fighters has the ability.
pub data Worth { ability: AbilityId, without: Rate }
pub data Combination { first: AbilityId, second: AbilityId, trial: Trial }

// Both lists have their most striking item first.
pub data Study { side: Side, full: Rate, worths: List<Worth>, flagged: List<Combination> }

fn optional_abilities(matchup: Matchup, side: Side) -> List<AbilityId> {
  known = Set.of(matchup.seats(side).flat_map(seat => matchup.fighters[seat].abilities))
  known.filter(id => not matchup.book.abilities[id].is_basic).keys()
}

fn without(matchup: Matchup, side: Side, removed: [AbilityId]) -> Matchup {
  var reduced = copy matchup
  for seat in matchup.seats(side) {
    reduced.fighters[seat].abilities.retain(id => not removed.has(id))
  }

  reduced
}

fn win_rate_without(matchup: Matchup, side: Side, removed: [AbilityId], plan: Plan) -> Rate {
  Rate(tally.of(without(matchup, side, removed), plan.seed, plan.battles).wins(side), plan.battles)
}

// Returns the pair if it's flagged. The report says nothing of the others, so their battles are
// only fought until it's certain that they won't be.
fn flag(
  matchup: Matchup,
  side: Side,
  full: Rate,
  one: Worth,
  other: Worth,
  plan: Plan,
) -> Combination? {
  (first, second) = (other.without, one.without)
  fewest = synergy.fewest_wins_to_flag(first, second, full, plan.threshold, plan.battles)
  reduced = without(matchup, side, [one.ability, other.ability])
  wins = try tally.wins_if_at_least(reduced, side, fewest, plan.seed, plan.battles)
  trial = Trial { neither: Rate(wins, plan.battles), first, second, both: full }
  if not trial.is_flagged(plan.threshold) { return none }
  Combination { first: one.ability, second: other.ability, trial }
}

// `full` is the side's win rate with all that it has.
pub fn of(matchup: Matchup, side: Side, full: Rate, plan: Plan) -> Study {
  worths = parallel.map(optional_abilities(matchup, side), ability => Worth {
    ability,
    without: win_rate_without(matchup, side, [ability], plan),
  })

  suspects = worths.filter(worth => synergy.could_be_flagged(full, worth.without, plan.threshold))
  var pairs = List<(Worth, Worth)>()
  for at, first in suspects {
    for second in suspects[at + 1..] { pairs.push((first, second)) }
  }

  var flagged = parallel
    .map(pairs, ((one, other)) => flag(matchup, side, full, one, other, plan))
    .filter_map(combination => combination)
  flagged.sort_by(combination => -combination.trial.gain())
  Study { side, full, worths: worths.sorted_by(worth => worth.without.value), flagged }
}

// `full` is how the matchup went with nothing taken away. The heroes' study comes first.
pub fn of_each_side(matchup: Matchup, full: Tally, plan: Plan) -> List<Study> {
  parallel.map(Side.all, side => of(matchup, side, Rate(full.wins(side), full.battles), plan))
}

// Returns whether some side has two abilities that can be taken away, flagged or not.
pub fn has_pairs(studies: [Study]) -> Bool { studies.any(study => study.worths.size >= 2) }
