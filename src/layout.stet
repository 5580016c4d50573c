// Says which rows hold a battle's state. They follow the dice, and make whole groups of 32, so that
// a battle can be moved to another lane by transposing them.
import ./bestiary { EffectId }
import ./lane_dice
import ./matchup { Matchup, Seat, Side }
import ./ranges
import ./reach
import ./row { Lane, Place, Row }
import ./targets { Column }

// A count from 0 to `most`, such as hit points or an effect's turns. Its first row is on if it's
// above 0. If so the rest have one less than the count, and if not they may have anything. So
// nothing has to stop at 0, and "is standing" or "has" reads one row.
pub data Gauge { first: Place, most: Int } where most >= 1

pub fn Gauge.bits(self) -> Int { (@most - 1).bit_width() }
pub fn Gauge.size(self) -> Int { 1 + @bits() }

pub fn Gauge.read(self, rows: [Row], lane: Lane) -> Int {
  if not row.is_on(rows[@first], lane) { return 0 }
  1 + row.number(rows[@first + 1..@first + @size()], lane)
}

// The same gauge of a run of fighters on one side. `skipped` of the side's fighters come before it.
pub data Track { skipped: u32, column: Column, most: Int }

// `effects` has those that the fighter could have, in the file's order. `uses` and `rests` go with
// its list of abilities, and a rest is the turns that are left of a cooldown.
pub data Body { hp: Gauge, effects: Map<EffectId, Gauge>, uses: List<Gauge?>, rests: List<Gauge?> }

pub data Lineup { seats: List<Seat>, hp: Track, effects: Map<EffectId, Track> }

// These 32 rows say which of a run's battles is in each lane.
pub const tags = lane_dice.size

pub data Layout {
  running: Place,       // The battles that have begun, and haven't ended.
  heroes_first: Place,  // The battles in which the heroes won the initiative.
  round: Place,
  round_bits: Int,
  lineups: List<Lineup> = [],
  bodies: List<Body> = [],
  starts_on: List<Place> = [],  // The other rows after the tags start off.
  end: Place,
}

pub fn Layout.new(matchup: Matchup) -> Layout {
  (first, round_bits) = (u32(tags + 32), matchup.round_limit.bit_width())
  var layout = Layout {
    running: first,
    heroes_first: first + 1,
    round: first + 2,
    round_bits,
    end: first + 2 + u32(round_bits),
  }

  possible = reach.possible_effects(matchup)
  checker = ranges.of(matchup.book)
  for side in Side.all {
    lineup = layout.add_lineup(matchup, side, possible)
    for seat in lineup.seats {
      (fighter, position) = (matchup.fighters[seat], seat - lineup.seats[0])
      abilities = fighter.abilities.map(id => matchup.book.abilities[id])
      body = Body {
        hp: Gauge { ..lineup.hp.gauge(position), most: fighter.max_hp },
        effects: Map.of_pairs(
          possible[seat].map((id, _) => (id, lineup.effects[id].gauge(position)))
        ),
        uses: abilities.map(ability => layout.add_gauge(ability.uses)),
        rests: abilities.map(
          ability => layout.add_gauge(ability.cooldown.map(turns => checker.most(turns)))
        ),
      }

      layout.start_full(body.hp)
      for uses in body.uses {
        if uses is some(gauge) { layout.start_full(gauge) }
      }

      layout.bodies.push(body)
    }

    layout.lineups.push(lineup)
  }

  layout.end = u32(lane_dice.state + (layout.end - lane_dice.state).round_up(32))
  layout
}

pub fn Layout.lineup(self, side: Side) -> read Lineup { @lineups[Int(side)] }

// Returns the gauge of the fighter at this position in its side.
fn Track.gauge(self, position: Int) -> Gauge {
  Gauge { first: @column.first + u32(position - @skipped) * @column.stride, most: @most }
}

fn Layout.add_lineup(edit self, matchup: Matchup, side: Side, possible: [reach.Reach]) -> Lineup {
  seats = matchup.seats(side)
  most_hp =
    seats.map(seat => matchup.fighters[seat].max_hp).max() else panic("a side has a fighter")

  // These are the first and last positions that could have each effect, and its most turns.
  var spans = Map<EffectId, (Int, Int, Int)>()
  for position, seat in seats {
    for effect, turns in possible[seat] {
      edit span = spans.get_or_insert(effect, (position, position, turns))
      span = (span.0, position, max(span.2, turns))
    }
  }

  Lineup {
    seats,
    hp: @add_track(0, seats.size - 1, most_hp),
    effects: Map.of_pairs(
      spans.map((effect, span) => (effect, @add_track(span.0, span.1, span.2)))
    ),
  }
}

fn Layout.add_track(edit self, from: Int, to: Int, most: Int) -> Track {
  stride = u32(Gauge { first: @end, most }.size())
  column = Column { first: @end, stride, fighters: u32(to + 1 - from) }
  @end += column.fighters * stride
  Track { skipped: u32(from), column, most }
}

fn Layout.add_gauge(edit self, most: Int?) -> Gauge? {
  if most is some(count) and count > 0 { @add_track(0, 0, count).gauge(0) } else { none }
}

fn Layout.start_full(edit self, gauge: Gauge) {
  @starts_on.push(gauge.first)
  for bit in 0..gauge.bits() {
    if ((gauge.most - 1) >> bit) & 1 == 1 { @starts_on.push(gauge.first + 1 + u32(bit)) }
  }
}
