// Who fights whom, and how a battle ended. This is all that the two engines have in common.
import ./bestiary { Bestiary, EffectId, Encounter, Fighter, Team, lineup }
import ./dice { Dice }

pub type Side = heroes | monsters

// A position in a matchup's fighters, where the heroes come first.
pub type Seat = Size

pub data Matchup {
  book: read Bestiary,
  fighters: List<Fighter>,
  hero_count: Size,
  round_limit: Int,
}

pub fn Matchup.new(book: Bestiary, encounter: Encounter) -> Matchup {
  heroes = lineup(encounter.heroes)
  fighters = (heroes + lineup(encounter.monsters)).map(id => book.fighters[id])
  Matchup { book, fighters, hero_count: heroes.size, round_limit: encounter.round_limit }
}

pub fn Side.other(self) -> Side {
  if self is :heroes { :monsters } else { :heroes }
}

pub fn Matchup.side_of(self, seat: Seat) -> Side {
  if seat < @hero_count { :heroes } else { :monsters }
}

pub fn Matchup.seats(self, side: Side) -> List<Seat> {
  claim every seat: Seat {
    result.has(seat) == (seat < @fighters.size and @side_of(seat) == side)
  }

  List.filled_by(@fighters.size, seat => Seat(seat)).filter(seat => @side_of(seat) == side)
}

// Returns the side that has this fighter's allies, or its enemies.
pub fn Matchup.side_of_team(self, seat: Seat, team: Team) -> Side {
  if team is :allies { @side_of(seat) } else { @side_of(seat).other() }
}

pub fn Matchup.team_of(self, seat: Seat, team: Team) -> List<Seat> {
  @seats(@side_of_team(seat, team))
}

pub type Outcome = heroes_win | monsters_win | draw

pub data Lingering { seat: Seat, effect: EffectId, turns: Int }

// The engines have to agree on all of this. The dice show any roll that only one of them made.
pub data Ending {
  outcome: Outcome,
  rounds: Int,
  hp: List<Int>,
  effects: List<Lingering>,  // These are sorted by seat, and then by effect.
  dice: Dice,
}
