// Fights a batch of battles side by side, and reads their endings out of the lanes.
import parallel
import ./compiler { Compiled }
import ./dice { Dice }
import ./machine { Machine }
import ./matchup { Ending, Lingering, Matchup, Outcome }
import ./plain

pub const size = machine.width

// A run's batches are dealt into this many shares for the cores, whatever their number.
pub const shares = 64

pub type Batch { compiled: read Compiled, machine: Machine }

// Lane k has battle `first + k`.
pub fn fight(compiled: Compiled, seed: u64, first: Int) -> Batch {
  var machine = Machine(compiled.program, seed, first)
  machine.run(compiled.program.steps)
  Batch { compiled, machine }
}

pub fn Batch.rounds(self, lane: Int) -> Int { @machine.rows[@compiled.round][lane] }

fn Batch.standing(self, lane: Int, bodies: [compiler.Body]) -> Int {
  bodies.count(body => @machine.rows[body.hp][lane] > 0)
}

pub fn Batch.has_fallen_hero(self, lane: Int) -> Bool {
  @standing(lane, @compiled.bodies[..@compiled.hero_count]) < @compiled.hero_count
}

pub fn Batch.outcome(self, lane: Int) -> Outcome {
  heroes = @standing(lane, @compiled.bodies[..@compiled.hero_count])
  monsters = @standing(lane, @compiled.bodies[@compiled.hero_count..])
  if (heroes > 0) == (monsters > 0) {
    :draw
  } else if heroes > 0 {
    :heroes_win
  } else {
    :monsters_win
  }
}

pub fn Batch.ending(self, lane: Int) -> Ending {
  var effects = List<Lingering>()
  for seat, body in @compiled.bodies {
    for effect, row in body.effects {
      turns = @machine.rows[row][lane]
      if turns != 0 { effects.push(Lingering { seat, effect, turns }) }
    }
  }

  Ending {
    outcome: @outcome(lane),
    rounds: @rounds(lane),
    hp: @compiled.bodies.map(body => Int(@machine.rows[body.hp][lane])),
    effects,
    dice: @machine.dice_of(lane),
  }
}

// Fights battles 1 to `battles` in both engines, and returns the first that they end differently.
pub fn first_difference(matchup: Matchup, compiled: Compiled, seed: u64, battles: Int) -> Int? {
  nothing_yet: Int? = none
  parallel.fold(
    battles.ceil_div(size),
    shares,
    nothing_yet,
    (edit found, index) => {
      first = index * size + 1
      batch = fight(compiled, seed, first)
      for lane in 0..min(size, battles - index * size) {
        if found is none and batch.ending(lane) != plain.fight(matchup, Dice(seed, first + lane)) {
          found = first + lane
        }
      }
    },
    (edit found, take later) => { found = found else later },
  )
}
