// Fights many battles of one matchup, on all cores, and counts how they end.
import ./batch { Batch }
import ./compiler
import ./matchup { Matchup, Side }
import ./row { Row }

pub type Tally {
  pub readonly battles: Int = 0,
  pub readonly hero_wins: Int = 0,
  pub readonly monster_wins: Int = 0,
  pub readonly draws: Int = 0,
  pub readonly rounds: Int = 0,
  pub readonly costly: Int = 0,  // The battles in which at least one hero fell.
}
  claim @hero_wins + @monster_wins + @draws == @battles

pub fn Tally.wins(self, side: Side) -> Int {
  if side is :heroes { @hero_wins } else { @monster_wins }
}

// Counts the battles that have ended in these lanes.
fn Tally.count(edit self, batch: Batch, lanes: Row) {
  battles = row.count(lanes)
  hero_wins = row.count(row.both(lanes, batch.wins(:heroes)))
  monster_wins = row.count(row.both(lanes, batch.wins(:monsters)))
  self = @plus(Tally {
    battles,
    hero_wins,
    monster_wins,
    draws: battles - hero_wins - monster_wins,
    rounds: batch.total_rounds(lanes),
    costly: row.count(row.unless(lanes, batch.standing(:heroes).1)),
  })
}

fn Tally.plus(self, other: Tally) -> Tally {
  Tally {
    battles: @battles + other.battles,
    hero_wins: @hero_wins + other.hero_wins,
    monster_wins: @monster_wins + other.monster_wins,
    draws: @draws + other.draws,
    rounds: @rounds + other.rounds,
    costly: @costly + other.costly,
  }
}

// Counts battles 1 to `battles`.
pub fn of(matchup: Matchup, seed: u64, battles: Int) -> Tally {
  compiled = compiler.compile(matchup)
  batch.fold_runs(
    battles,
    25 * batch.size,
    Tally {},
    (edit tally, first, count) => batch.fight(
      compiled,
      seed,
      first,
      count,
      (fought, lanes) => tally.count(fought, lanes),
    ),
    (edit tally, take share) => { tally = tally.plus(share) },
  )
}
