import random { Rng }
import ./random_rows

// The dice's rows are followed by these, which all start with made-up bits.
const group = lane_dice.size
const masks = group + 1
const spare = masks + 20
const bodies = spare + 20

type Team { before: List<Row>, rows: List<Row>, column: Column, size: Int }

fn team(seed: u64) -> Team {
  var rng = random.new(seed)
  (fighters, size) = (rng.between(2, 20), rng.between(1, most_rows))
  rows = List.filled(lane_dice.state, row.off)
    + random_rows.list(edit rng, bodies + 11 * fighters - lane_dice.state)
  Team {
    before: rows,
    rows,
    column: Column { first: bodies, stride: 11, fighters: u32(fighters) },
    size,
  }
}

fn Team.candidates(self, rows: [Row], lane: row.Lane) -> List<Int> {
  List.filled_by(@column.fighters, at => at).filter(at => row.is_on(rows[masks + at], lane))
}

fn Team.number(self, rows: [Row], fighter: Int, lane: row.Lane) -> Int {
  row.number(rows[@column.at(fighter)..@column.at(fighter) + @size], lane)
}

// `pick` gets a lane's candidates, and returns the position of the one to keep.
fn Team.expect_pick(self, pick: fn([Int], row.Lane) -> Int?) {
  for lane in random_rows.lanes {
    had = @candidates(@before, lane)
    if row.is_on(@rows[group], lane) and not had.is_empty() {
      expect @candidates(@rows, lane) == [had[pick(had, lane) else -1]]
    } else {
      expect @candidates(@rows, lane) == had
    }
  }
}

test "the first or the last candidate is kept" (seed: u64) {
  var first = team(seed), last = team(seed)
  keep_first(edit first.rows, masks, group, first.column.fighters)
  first.expect_pick((_, _) => 0)
  keep_last(edit last.rows, masks, group, last.column.fighters)
  last.expect_pick((had, _) => had.size - 1)
}

test "the least or the most is kept, and a tie goes to the first" (seed: u64, wants_most: Bool) {
  var team = team(seed)
  var low_bits = team.size
  if seed % 2 == 0 and low_bits > 1 {
    low_bits -= 1
    top = Column { ..team.column, first: bodies + u32(low_bits) }
    prefer(edit team.rows, masks, group, top, wants_most)
  }

  keep_extreme(edit team.rows, masks, group, team.column, low_bits, wants_most)
  sign = if wants_most { -1 } else { 1 }
  team.expect_pick((had, lane) => had.find_min_by(at => sign * team.number(team.rows, at, lane)))
}

test "a random pick rolls the battle's own dice" (seed: u64) {
  var team = team(seed)
  keep_random(edit team.rows, masks, group, team.column.fighters, spare)
  team.expect_pick((had, lane) => {
    var own = lane_dice.of(team.before, lane)
    face = own.roll(had.size)
    expect lane_dice.of(team.rows, lane) == own
    face - 1
  })
}

test "rows go to and from the target, and no other fighter" (seed: u64) {
  var team = team(seed)
  all = team.before.size
  team.rows.push(row.on)
  keep_first(edit team.rows, masks, u32(all), team.column.fighters)
  scatter(edit team.rows, team.column, team.size, masks, group, spare)
  gather(edit team.rows, spare + 10, masks, team.column, team.size)
  for lane in random_rows.lanes {
    target = team.candidates(team.rows, lane).first() else continue
    for fighter in 0..team.column.fighters {
      expected = if fighter == target and row.is_on(team.rows[group], lane) {
        row.number(team.rows[spare..spare + team.size], lane)
      } else {
        team.number(team.before, fighter, lane)
      }

      expect team.number(team.rows, fighter, lane) == expected
    }

    expect row.number(team.rows[spare + 10..spare + 10 + team.size], lane)
      == team.number(team.rows, target, lane)
  }
}

test "the fighters whose row is on are offered, found and counted" (seed: u64) {
  var team = Team { ..team(seed), size: 1 }
  fighters = Int(team.column.fighters)
  offer(edit team.rows, masks, group, team.column)
  count(edit team.rows, spare, team.column)
  any(edit team.rows, spare + 19, group, team.column)
  for lane in random_rows.lanes {
    on = List.filled_by(fighters, at => at).filter(at => team.number(team.rows, at, lane) == 1)
    is_in_group = row.is_on(team.rows[group], lane)
    expect row.number(team.rows[spare..spare + fighters.bit_width()], lane) == on.size
    expect row.is_on(team.rows[spare + 19], lane) == (is_in_group and not on.is_empty())
    expect team.candidates(team.rows, lane)
      == if is_in_group { on } else { team.candidates(team.before, lane) }
  }
}
