// Fights an encounter at every setting of some knobs, and picks out what's worth showing.
import parallel
import ./batch
import ./bestiary { AbilityId }
import ./grid { Setting }
import ./knobs { Fight, Knob, Refusal }
import ./matchup { Side }
import ./study { Combination, Plan, Study }

// There's only a Sweep once all of its settings have been checked.
pub type Sweep {
  pub readonly written: Fight,
  pub readonly knobs: List<Knob>,
  settings: List<Setting>,
}

pub fn Sweep.new(take written: Fight, arguments: [Text]) -> Sweep {
  // It fights no battle, and doesn't carry on past a setting that's refused.
  claim batch.fight never called
  claim if succeeds { Fight.edited never failed _ }

  found = written.knobs(arguments)
  settings = grid.settings(found.map(knob => knob.values)) catch problem {
    fail Refusal { reason: problem.message }
  }

  sweep = Sweep { written, knobs: found, settings }
  for setting in sweep.settings {
    _ = sweep.written.edited(sweep.knobs, setting) catch refusal {
      fail refusal.about(sweep.label(setting))
    }
  }

  sweep
}

// Writes a setting as in "troll.count=2 troll.hp=50".
pub fn Sweep.label(self, setting: Setting) -> Text {
  List.filled_by(@knobs.size, at => "{@knobs[at].name}={setting[at]}").join(" ")
}

pub data Sample { setting: Setting, study: Study }

pub fn Sweep.fight(self, plan: Plan) -> List<Sample> {
  parallel.map(@settings, setting => @sample(setting, plan))
}

fn Sweep.sample(self, setting: Setting, plan: Plan) -> Sample {
  // The file is edited again, since a large one shouldn't be kept a thousand times.
  fight = @written.edited(@knobs, setting) catch _ { panic("every setting has been checked") }
  Sample { setting, study: study.of(fight.book, fight.encounter, plan) }
}

// Returns how far the heroes' win rate is above `want` percent. That's in points times battles, so
// it's exact, and only compares samples of one sweep.
pub fn Sample.excess(self, want: Int) -> Int {
  100 * @study.tally.hero_wins - want * @study.tally.battles
}

spec fn Sample.distance(self, want: Int) -> Int {
  (won, wanted) = (@study.tally.hero_wins * 100, @study.tally.battles * want)
  max(won, wanted) - min(won, wanted)
}

// Returns the position of the first sample that's closest to `want` percent.
pub fn closest(samples: [Sample], want: Int) -> Size {
  claim result < samples.size
  claim every sample in samples { samples[result].distance(want) <= sample.distance(want) }
  claim every sample in samples[..result] { samples[result].distance(want) < sample.distance(want) }

  samples.find_min_by(sample => sample.excess(want).abs()) else panic("a sweep has a setting")
}

// A pair as it was flagged in one row. `rank` is its position among that row's pairs.
pub data Sighting { side: Side, pair: Combination, row: Size, rank: Size }

// Leaving a fighter out can change which of the two abilities is named first.
fn Sighting.identity(self) -> (Side, AbilityId, AbilityId) {
  (@side, min(@pair.first, @pair.second), max(@pair.first, @pair.second))
}

fn Sighting.is_clearer_than(self, other: Sighting) -> Bool {
  (own, rival) = (@pair.trial, other.pair.trial)
  if (own.warning() is none) != (rival.warning() is none) { return own.warning() is none }
  own.gains_more_than(rival)
}

fn Sighting.is_listed_before(self, other: Sighting) -> Bool {
  if @side != other.side { return @side is :heroes }
  if @pair.trial.gains_more_than(other.pair.trial) { return true }
  if other.pair.trial.gains_more_than(@pair.trial) { return false }
  (@row, @rank) < (other.row, other.rank)
}

// `settings` is how many of them have the pair flagged for that side.
pub data Finding { shown: Sighting, settings: Int }

// Returns each side's flagged pairs, each once, in the order that they're listed.
pub fn findings(samples: [Sample]) -> List<Finding> {
  var by_pair = Map<(Side, AbilityId, AbilityId), Finding>()
  for row, sample in samples {
    for rank, (side, pair) in sample.study.flagged() {
      seen = Sighting { side, pair, row, rank }
      edit finding = by_pair.get_or_insert(seen.identity(), Finding { shown: seen, settings: 0 })
      finding.settings += 1
      if seen.is_clearer_than(finding.shown) { finding.shown = seen }
    }
  }

  var listed = by_pair.values()
  listed.sort_with((one, other) => one.shown.is_listed_before(other.shown))
  listed
}
