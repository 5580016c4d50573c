// Fights many battles of one matchup, on all cores, and counts how they end.
import parallel
import ./batch
import ./compiler
import ./matchup { Matchup, Outcome, Side }

pub type Tally {
  pub readonly battles: Int = 0,
  pub readonly hero_wins: Int = 0,
  pub readonly monster_wins: Int = 0,
  pub readonly draws: Int = 0,
  pub readonly rounds: Int = 0,
  pub readonly costly: Int = 0,  // The battles in which at least one hero fell.
}
  claim @hero_wins + @monster_wins + @draws == @battles

pub fn Tally.wins(self, side: Side) -> Int {
  if side is :heroes { @hero_wins } else { @monster_wins }
}

fn Tally.count(edit self, outcome: Outcome, rounds: Int, is_costly: Bool) {
  claim @battles == old @battles + 1

  @battles += 1
  match outcome {
    :heroes_win => @hero_wins += 1
    :monsters_win => @monster_wins += 1
    :draw => @draws += 1
  }

  @rounds += rounds
  @costly += Int(is_costly)
}

fn Tally.plus(self, other: Tally) -> Tally {
  Tally {
    battles: @battles + other.battles,
    hero_wins: @hero_wins + other.hero_wins,
    monster_wins: @monster_wins + other.monster_wins,
    draws: @draws + other.draws,
    rounds: @rounds + other.rounds,
    costly: @costly + other.costly,
  }
}

// Counts battles 1 to `battles`.
pub fn of(matchup: Matchup, seed: u64, battles: Int) -> Tally {
  compiled = compiler.compile(matchup)
  parallel.fold(
    battles.ceil_div(batch.size),
    batch.shares,
    Tally {},
    (edit tally, index) => {
      done = index * batch.size
      fought = batch.fight(compiled, seed, done + 1)
      for lane in 0..min(batch.size, battles - done) {
        tally.count(fought.outcome(lane), fought.rounds(lane), fought.has_fallen_hero(lane))
      }
    },
    (edit tally, take share) => { tally = tally.plus(share) },
  )
}
