// Fights an encounter, and measures what each side's abilities are worth, alone and in pairs, by
// fighting without them.
import parallel
import ./bestiary { AbilityId, Bestiary, Encounter }
import ./matchup { Matchup, Side }
import ./rates { Rate }
import ./synergy { Trial }
import ./tally { Tally }

pub data Plan { seed: u64, battles: Int, threshold: F64, no_combos: Bool = false }

// `without` is the side's win rate when none of its fighters has the ability.
pub data Worth { ability: AbilityId, without: Rate }
pub data Combination { first: AbilityId, second: AbilityId, trial: Trial }

// Both lists have their most striking item first.
pub data SideStudy { side: Side, full: Rate, worths: List<Worth>, flagged: List<Combination> }

// All that's found out about an encounter, for a report or for one setting of a sweep. `tally` is
// how it went with nothing taken away. `sides` has the heroes first, and is empty with `no_combos`.
pub data Study { tally: Tally, sides: List<SideStudy> }

pub fn of(book: Bestiary, encounter: Encounter, plan: Plan) -> Study {
  matchup = Matchup(book, encounter)
  full = tally.of(matchup, plan.seed, plan.battles)
  if plan.no_combos { return Study { tally: full, sides: [] } }
  sides = parallel.map(
    Side.all,
    side => of_side(matchup, side, Rate(full.wins(side), full.battles), plan),
  )
  Study { tally: full, sides }
}

// Returns both sides' flagged pairs, in the order that a report lists them.
pub fn Study.flagged(self) -> List<(Side, Combination)> {
  @sides.flat_map(own => own.flagged.map(pair => (own.side, pair)))
}

// Returns whether some side has two abilities that can be taken away, flagged or not.
pub fn Study.has_pairs(self) -> Bool { @sides.any(own => own.worths.size >= 2) }

fn optional_abilities(matchup: Matchup, side: Side) -> List<AbilityId> {
  known = Set.of(matchup.seats(side).flat_map(seat => matchup.fighters[seat].abilities))
  known.filter(id => not matchup.book.abilities[id].is_basic).keys()
}

fn without(matchup: Matchup, side: Side, removed: [AbilityId]) -> Matchup {
  var reduced = copy matchup
  for seat in matchup.seats(side) {
    reduced.fighters[seat].abilities.retain(id => not removed.has(id))
  }

  reduced
}

fn win_rate_without(matchup: Matchup, side: Side, removed: [AbilityId], plan: Plan) -> Rate {
  Rate(tally.of(without(matchup, side, removed), plan.seed, plan.battles).wins(side), plan.battles)
}

// Returns the pair if it's flagged. The report says nothing of the others, so their battles are
// only fought until it's certain that they won't be.
fn flag(
  matchup: Matchup,
  side: Side,
  full: Rate,
  one: Worth,
  other: Worth,
  plan: Plan,
) -> Combination? {
  (first, second) = (other.without, one.without)
  fewest = synergy.fewest_wins_to_flag(first, second, full, plan.threshold, plan.battles)
  reduced = without(matchup, side, [one.ability, other.ability])
  wins = try tally.wins_if_at_least(reduced, side, fewest, plan.seed, plan.battles)
  trial = Trial { neither: Rate(wins, plan.battles), first, second, both: full }
  if not trial.is_flagged(plan.threshold) { return none }
  Combination { first: one.ability, second: other.ability, trial }
}

// `full` is the side's win rate with all that it has.
fn of_side(matchup: Matchup, side: Side, full: Rate, plan: Plan) -> SideStudy {
  worths = parallel.map(optional_abilities(matchup, side), ability => Worth {
    ability,
    without: win_rate_without(matchup, side, [ability], plan),
  })

  suspects = worths.filter(worth => synergy.could_be_flagged(full, worth.without, plan.threshold))
  var pairs = List<(Worth, Worth)>()
  for at, first in suspects {
    for second in suspects[at + 1..] { pairs.push((first, second)) }
  }

  var flagged = parallel
    .map(pairs, ((one, other)) => flag(matchup, side, full, one, other, plan))
    .filter_map(combination => combination)
  flagged.sort_by(combination => -combination.trial.gain())
  SideStudy { side, full, worths: worths.sorted_by(worth => worth.without.value), flagged }
}
