// Fights a batch of battles side by side, and reads their endings out of the lanes.
import ./compiler { Compiled }
import ./machine { Machine }
import ./matchup { Ending, Lingering, Outcome }

pub const size = machine.width

pub type Batch { compiled: read Compiled, machine: Machine }

// Lane k has battle `first + k`.
pub fn fight(compiled: Compiled, seed: u64, first: Int) -> Batch {
  var machine = Machine(compiled.program, seed, first)
  machine.run(compiled.program.steps)
  Batch { compiled, machine }
}

pub fn Batch.rounds(self, lane: Int) -> Int { @machine.rows[@compiled.round][lane] }

fn Batch.standing(self, lane: Int, bodies: [compiler.Body]) -> Int {
  bodies.count(body => @machine.rows[body.hp][lane] > 0)
}

pub fn Batch.outcome(self, lane: Int) -> Outcome {
  heroes = @standing(lane, @compiled.bodies[..@compiled.hero_count])
  monsters = @standing(lane, @compiled.bodies[@compiled.hero_count..])
  if (heroes > 0) == (monsters > 0) {
    :draw
  } else if heroes > 0 {
    :heroes_win
  } else {
    :monsters_win
  }
}

pub fn Batch.ending(self, lane: Int) -> Ending {
  var effects = List<Lingering>()
  for seat, body in @compiled.bodies {
    for effect, row in body.effects {
      turns = @machine.rows[row][lane]
      if turns != 0 { effects.push(Lingering { seat, effect, turns }) }
    }
  }

  Ending {
    outcome: @outcome(lane),
    rounds: @rounds(lane),
    hp: @compiled.bodies.map(body => Int(@machine.rows[body.hp][lane])),
    effects,
    dice: @machine.dice_of(lane),
  }
}
