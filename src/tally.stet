// Fights many battles of one matchup, on all cores, and counts how they end.
import ./batch { Batch }
import ./compiler { Compiled }
import ./matchup { Matchup, Outcome, Side }
import ./row { Row }

pub type Tally {
  pub readonly battles: Int = 0,
  pub readonly hero_wins: Int = 0,
  pub readonly monster_wins: Int = 0,
  pub readonly draws: Int = 0,
  pub readonly rounds: Int = 0,
  pub readonly costly: Int = 0,  // The battles in which at least one hero fell.
}
  claim @hero_wins + @monster_wins + @draws == @battles

pub fn Tally.wins(self, side: Side) -> Int {
  if side is :heroes { @hero_wins } else { @monster_wins }
}

spec fn ended_as(outcome: Outcome, batch: Batch, lanes: Row) -> Int {
  row.all_lanes().count(lane => row.bit(lanes, lane) and batch.outcome(lane) == outcome)
}

// Counts the battles that have ended in these lanes.
fn Tally.count(edit self, batch: Batch, lanes: Row) {
  claim @battles == old @battles + row.count(lanes)

  // Each is counted once, under its own outcome.
  claim @hero_wins == old @hero_wins + ended_as(:heroes_win, batch, lanes)
  claim @monster_wins == old @monster_wins + ended_as(:monsters_win, batch, lanes)
  claim @draws == old @draws + ended_as(:draw, batch, lanes)

  outcomes = batch.outcomes()
  self = @plus(Tally {
    battles: row.count(lanes),
    hero_wins: row.count(row.both(lanes, outcomes.hero_wins)),
    monster_wins: row.count(row.both(lanes, outcomes.monster_wins)),
    draws: row.count(row.both(lanes, outcomes.draws)),
    rounds: batch.total_rounds(lanes),
    costly: row.count(row.unless(lanes, batch.standing(:heroes).1)),
  })
}

fn Tally.plus(self, other: Tally) -> Tally {
  Tally {
    battles: @battles + other.battles,
    hero_wins: @hero_wins + other.hero_wins,
    monster_wins: @monster_wins + other.monster_wins,
    draws: @draws + other.draws,
    rounds: @rounds + other.rounds,
    costly: @costly + other.costly,
  }
}

// Each run ends with a few laps that have hardly any battles, so runs shouldn't be short.
const longest_run = 64 * batch.size

fn of_run(compiled: Compiled, seed: u64, first: Int, count: batch.RunSize) -> Tally {
  var tally = Tally {}
  batch.fight(compiled, seed, first, count, (fought, lanes) => tally.count(fought, lanes))
  if tally.battles != count { panic("each of a run's battles ends once") }
  tally
}

// Counts `battles` battles, from number `first` on.
fn of_some(compiled: Compiled, seed: u64, first: Int, battles: Int) -> Tally {
  total = batch.fold_runs(
    battles,
    longest_run,
    Tally {},
    (edit tally, skipped, count) => {
      tally = tally.plus(of_run(compiled, seed, first + skipped, count))
    },
    (edit tally, take share) => { tally = tally.plus(share) },
  )

  if total.battles != battles { panic("each battle is in one run") }
  total
}

// Counts battles 1 to `battles`.
pub fn of(matchup: Matchup, seed: u64, battles: Int) -> Tally {
  of_some(compiler.compile(matchup), seed, 1, battles)
}

// Returns how many of battles 1 to `battles` the side wins, or none if that's fewer than `fewest`.
// It stops as soon as winning all the rest wouldn't be enough.
pub fn wins_if_at_least(
  matchup: Matchup,
  side: Side,
  fewest: Int,
  seed: u64,
  battles: Int,
) -> Int? {
  compiled = compiler.compile(matchup)
  var tally = Tally {}
  loop {
    (wins, left) = (tally.wins(side), battles - tally.battles)
    if wins + left < fewest { return none }
    if left == 0 { return wins }

    // This is a little more than it should take to rule `fewest` out, going by the battles so far.
    pace = F64(tally.battles + 1) / F64(tally.battles - wins + 1)
    guess = (F64(wins + left - fewest + 1) * pace * 1.02).to_int_clamped(1, left)
    count = min(guess.round_up(batch.size), left)
    tally = tally.plus(of_some(compiled, seed, tally.battles + 1, count))
  }
}
