// Measures what a side's abilities are worth, alone and in pairs, by fighting without them.
import parallel
import ./bestiary { AbilityId }
import ./matchup { Matchup, Side }
import ./rates { Rate }
import ./synergy { Trial }
import ./tally

pub data Plan { seed: u64, battles: Int, threshold: F64 }

// `without` is the side's win rate when none of its fighters has the ability.
pub data Worth { ability: AbilityId, without: Rate }
pub data Combination { first: AbilityId, second: AbilityId, trial: Trial }

// Both lists have their most striking item first.
pub data Study { side: Side, full: Rate, worths: List<Worth>, flagged: List<Combination> }

fn optional_abilities(matchup: Matchup, side: Side) -> List<AbilityId> {
  known = Set.of(matchup.seats(side).flat_map(seat => matchup.fighters[seat].abilities))
  known.filter(id => not matchup.book.abilities[id].is_basic).keys()
}

fn win_rate_without(matchup: Matchup, side: Side, removed: [AbilityId], plan: Plan) -> Rate {
  var reduced = copy matchup
  for seat in matchup.seats(side) {
    reduced.fighters[seat].abilities.retain(id => not removed.has(id))
  }

  Rate(tally.of(reduced, plan.seed, plan.battles).wins(side), plan.battles)
}

// `full` is the side's win rate with all that it has.
pub fn of(matchup: Matchup, side: Side, full: Rate, plan: Plan) -> Study {
  worths = parallel.map(optional_abilities(matchup, side), ability => Worth {
    ability,
    without: win_rate_without(matchup, side, [ability], plan),
  })

  suspects = worths.filter(worth => synergy.could_be_flagged(full, worth.without, plan.threshold))
  var pairs = List<(Worth, Worth)>()
  for at, first in suspects {
    for second in suspects[at + 1..] { pairs.push((first, second)) }
  }

  tried = parallel.map(pairs, ((first, second)) => {
    neither = win_rate_without(matchup, side, [first.ability, second.ability], plan)
    trial = Trial { neither, first: second.without, second: first.without, both: full }
    Combination { first: first.ability, second: second.ability, trial }
  })

  var flagged = tried.filter(combination => combination.trial.is_flagged(plan.threshold))
  flagged.sort_by(combination => -combination.trial.gain())
  Study { side, full, worths: worths.sorted_by(worth => worth.without.value), flagged }
}
