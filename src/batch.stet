// Fights a run of battles a batch at a time, side by side, and reads their endings out of the
// lanes.
import parallel
import ./bench { Bench }
import ./compiler { Compiled }
import ./dice { Dice }
import ./lane_dice
import ./layout { Layout }
import ./matchup { Ending, Lingering, Matchup, Outcome, Side }
import ./plain
import ./row { Lane, Row }

pub const size = row.width

// A run lists its battles as 16-bit numbers.
pub type RunSize = Int where 0 <= it <= 1 << 16

// A lane's tag says how far its battle is from `first`.
pub type Batch { compiled: read Compiled, rows: List<Row>, first: Int }
  claim lane_dice.is_padded(@rows)

fn Batch.new(compiled: Compiled, first: Int) -> Batch {
  require compiled.always >= lane_dice.size

  var rows = List.filled(compiled.program.rows, row.off)
  rows[compiled.always] = row.on
  Batch { compiled, rows, first }
}

// A step costs the same however many lanes are idle. So once only this many of a batch's battles
// are left, they wait on the bench for others to fill a batch with.
const thinned = size / 2

// Fights `count` battles from number `first` on, and calls `ended` as the lanes in that row end.
pub fn fight(compiled: Compiled, seed: u64, first: Int, count: RunSize, ended: fn(Batch, Row)) {
  var batch = Batch(compiled, first), bench = Bench(size + thinned), begun = 0
  (state, end) = (lane_dice.state, compiled.layout.end)
  order = by_initiative(compiled.initiative_lead.clamp(-20, 20), seed, first, count)
  while begun < count or bench.size > 0 {
    if begun < count and bench.size < size {
      batch.start(seed, order[begun..].first_items(size))
      begun = min(begun + size, count)
    } else {
      resumed = bench.give_to(edit batch.rows[state..end])
      batch.set(compiled.layout.running, row.first_lanes(resumed))
    }

    fewest = if begun < count or bench.size > 0 { thinned } else { 0 }
    loop {
      before = batch.running()
      compiled.program.run(edit batch.rows, compiled.lap, compiled.program.steps.size)
      if batch.running() != before { ended(batch, row.unless(before, batch.running())) }
      if row.count(batch.running()) <= fewest { break }
    }

    running = batch.running()
    if row.is_any_on(running) { bench.take_from(edit batch.rows[state..end], running) }
  }
}

inline fn Batch.set(edit self, place: row.Place, bits: Row) {
  require place >= lane_dice.size

  @rows[place] = bits
}

fn Batch.running(self) -> Row { @rows[@compiled.layout.running] }

// Lists a run's battles, as distances from `first`, with those that the heroes will begin before
// the rest. Battles that begin alike need the same steps, so more can be skipped. This only decides
// which are fought side by side, so a wrong order couldn't change how any of them ends.
simd fn by_initiative(lead: Int, seed: u64, first: Int, count: RunSize) -> List<u16> {
  require 0 <= first <= Int.max_value() - (1 << 32), -20 <= lead <= 20

  // Each battle is listed just once.
  claim result.size == count, every battle in 0..count { result.has(u16(battle)) }

  var order = List.filled(count, u16(0)), front = 0
  for from in 0..count by row.words {
    is_early = row.of(k => {
      var dice = Dice(seed, first + from + k)
      margin = lead + dice.roll(20) - dice.roll(20)

      // The heroes begin if they're ahead, or are tied and the coin shows 1. The coin's side of
      // this is 0 or 1, so it only matters when the doubled margin is 0. That needs no branch.
      u32(Int(2 * margin >= dice.roll(2) - 1))
    })

    // Both ends are written, and only one is kept, since a branch here would be a toss of a coin.
    for at in from..min(from + row.words, count) {
      invariant is_listed(order, count, front, at)

      (order[front], order[count - 1 - (at - front)]) = (u16(at), u16(at))
      front += is_early[at - from]
    }
  }

  order
}

// Says that the first `done` battles are at the two ends of the list.
spec fn is_listed(order: [u16], count: Int, front: Int, done: Int) -> Bool {
  order.size == count and 0 <= front <= done and every battle in 0..done {
    any at in 0..count {
      order[at] == battle and (at < front or at >= count - (done - front))
    }
  }
}

simd fn Batch.start(edit self, seed: u64, battles: [u16]) {
  compiled = @compiled
  var tags = [row.off; 32]
  for j in 0..battles.size.ceil_div(row.words) {
    for k, tag in battles[j * row.words..].first_items(row.words) { tags[j][k] = tag }
  }

  lane_dice.seed(edit @rows, seed, @first, tags)
  row.transpose(edit tags)
  @rows[layout.tags..layout.tags + 32].copy_from(tags)
  @rows[layout.tags + 32..compiled.layout.end].fill(row.off)
  for place in compiled.layout.starts_on { @set(place, row.on) }
  @set(compiled.layout.running, row.first_lanes(battles.size))
  compiled.program.run(edit @rows, 0, compiled.lap)
}

spec fn Batch.has_survivor(self, seats: [Size], lane: Lane) -> Bool {
  any seat in seats {
    @compiled.layout.bodies.get(seat) is some(body) and row.bit_at(@rows, body.hp.first, lane)
  }
}

spec fn Batch.stands(self, side: Side, lane: Lane) -> Bool {
  @compiled.layout.lineups.get(Int(side)) is some(lineup) and @has_survivor(lineup.seats, lane)
}

// A battle that has ended with both sides standing is a draw.
pub spec fn Batch.outcome(self, lane: Lane) -> Outcome {
  match (@stands(:heroes, lane), @stands(:monsters, lane)) {
    (true, false) => :heroes_win
    (false, true) => :monsters_win
    else => :draw
  }
}

// Returns the lanes in which any of the side is standing, and those in which all of it is.
pub simd fn Batch.standing(self, side: Side) -> (Row, Row) {
  claim every lane: Lane { row.bit(result.0, lane) == @stands(side, lane) }

  var any = row.off, all = row.on
  seats = @compiled.layout.lineup(side).seats
  for seat in seats {
    is_standing = @rows[@compiled.layout.bodies[seat].hp.first]
    (any, all) = (row.either(any, is_standing), row.both(all, is_standing))
  }

  (any, all)
}

pub data Outcomes { hero_wins: Row, monster_wins: Row, draws: Row }

// Returns the lanes whose battles have each outcome, if they've ended.
pub fn Batch.outcomes(self) -> Outcomes {
  claim every lane: Lane {
    row.bit(result.hero_wins, lane) == (@outcome(lane) is :heroes_win)
      and row.bit(result.monster_wins, lane) == (@outcome(lane) is :monsters_win)
      and row.bit(result.draws, lane) == (@outcome(lane) is :draw)
  }

  (heroes, monsters) = (@standing(:heroes).0, @standing(:monsters).0)
  Outcomes {
    hero_wins: row.unless(heroes, monsters),
    monster_wins: row.unless(monsters, heroes),
    draws: row.inverse(row.differ(heroes, monsters)),
  }
}

fn Batch.round_bits(self) -> [Row] {
  layout = @compiled.layout
  @rows[layout.round..layout.round + layout.round_bits]
}

pub fn Batch.total_rounds(self, lanes: Row) -> Int {
  var total = 0
  for bit in reverse @round_bits() { total = 2 * total + row.count(row.both(bit, lanes)) }
  total
}

pub fn Batch.battle(self, lane: Lane) -> Int {
  @first + row.number(@rows[layout.tags..layout.tags + 32], lane)
}

pub fn Batch.ending(self, lane: Lane) -> Ending {
  claim result.outcome == @outcome(lane)

  bodies = @compiled.layout.bodies
  var effects = List<Lingering>()
  for seat, body in bodies {
    for effect, gauge in body.effects {
      turns = gauge.read(@rows, lane)
      if turns != 0 { effects.push(Lingering { seat, effect, turns }) }
    }
  }

  outcomes = @outcomes()
  Ending {
    outcome: if row.is_on(outcomes.hero_wins, lane) {
      :heroes_win
    } else if row.is_on(outcomes.monster_wins, lane) {
      :monsters_win
    } else {
      :draw
    },
    rounds: row.number(@round_bits(), lane),
    hp: bodies.map(body => body.hp.read(@rows, lane)),
    effects,
    dice: lane_dice.of(@rows, lane),
  }
}

// The runs are dealt into at most this many parts, for the cores to take. It's far more than there
// are cores, so that they finish together, and it bounds the totals that have to be kept and
// joined. No answer depends on it.
const most_parts = 256

// Splits the battles into even runs of at most `longest`, and folds those on all cores. `add` gets
// how many battles come before its run, and how many are in it.
pub inline fn fold_runs<T: Owned + Copy>(
  battles: Int,
  longest: RunSize,
  nothing: T,
  add: pure fn(edit T, Int, RunSize),
  join: pure fn(edit T, take T),
) -> T {
  length = battles.ceil_div(battles.ceil_div(longest)).round_up(size)
  parallel.fold(
    battles.ceil_div(length),
    most_parts,
    nothing,
    (edit total, run) => add(edit total, run * length, min(length, battles - run * length)),
    join,
  )
}

pub type Fault = ends_differently | dropped | fought_too_often
pub data Difference { battle: Int, fault: Fault }

// Fights battles 1 to `battles` in both engines, and returns the first that the vector engine
// doesn't end exactly once, and as the plain one does.
pub fn first_difference(
  matchup: Matchup,
  compiled: Compiled,
  seed: u64,
  battles: Int,
) -> Difference? {
  nothing_yet: Difference? = none
  fold_runs(
    battles,
    4 * size,
    nothing_yet,
    (edit found, skipped, count) => {
      found = found else difference_in_run(matchup, compiled, seed, skipped + 1, count)
    },
    (edit found, take later) => { found = found else later },
  )
}

fn difference_in_run(
  matchup: Matchup,
  compiled: Compiled,
  seed: u64,
  first: Int,
  count: RunSize,
) -> Difference? {
  var found = List<Difference>(), awaited = Set.of(List.filled_by(count, at => first + at))
  fight(compiled, seed, first, count, (batch, ended) => {
    lanes = row.lanes_on(ended)
    differs = parallel.map(
      lanes,
      lane => batch.ending(lane) != plain.fight(matchup, Dice(seed, batch.battle(lane))),
    )

    for at, lane in lanes {
      battle = batch.battle(lane)
      if not awaited.swap_remove(battle) {
        found.push(Difference { battle, fault: :fought_too_often })
      } else if differs[at] {
        found.push(Difference { battle, fault: :ends_differently })
      }
    }
  })

  for battle in awaited { found.push(Difference { battle, fault: :dropped }) }
  found.min_by(difference => difference.battle)
}
