// Fights an encounter at every setting of some knobs, and picks out what's worth showing.
import parallel
import ./grid { Setting }
import ./knobs { Fight, Knob, Refusal }
import ./matchup { Matchup }
import ./study { Plan }
import ./tally { Tally }

// There's only a Sweep once all of its settings have been checked.
pub type Sweep {
  pub readonly written: Fight,
  pub readonly knobs: List<Knob>,
  settings: List<Setting>,
}

pub fn Sweep.new(take written: Fight, arguments: [Text]) -> Sweep {
  found = written.knobs(arguments)
  settings = grid.settings(found.map(knob => knob.values)) catch problem {
    fail Refusal { reason: problem.message }
  }

  sweep = Sweep { written, knobs: found, settings }
  for setting in sweep.settings {
    _ = sweep.written.edited(sweep.knobs, setting) catch refusal {
      fail refusal.about(sweep.label(setting))
    }
  }

  sweep
}

// Writes a setting as in "troll.count=2 troll.hp=50".
pub fn Sweep.label(self, setting: Setting) -> Text {
  List.filled_by(@knobs.size, at => "{@knobs[at].name}={setting[at]}").join(" ")
}

// How the battles went at one setting.
pub data Sample { setting: Setting, tally: Tally }

pub fn Sweep.fight(self, plan: Plan) -> List<Sample> {
  parallel.map(@settings, setting => @sample(setting, plan))
}

fn Sweep.sample(self, setting: Setting, plan: Plan) -> Sample {
  // The file is edited again, since a large one shouldn't be kept a thousand times.
  fight = @written.edited(@knobs, setting) catch _ { panic("every setting has been checked") }
  Sample { setting, tally: tally.of(Matchup(fight.book, fight.encounter), plan.seed, plan.battles) }
}

// Returns how far the heroes' win rate is above `want` percent. That's in points times battles, so
// it's exact, and only compares samples of one sweep.
pub fn Sample.excess(self, want: Int) -> Int { 100 * @tally.hero_wins - want * @tally.battles }

// Returns the position of the first sample that's closest to `want` percent.
pub fn closest(samples: [Sample], want: Int) -> Size {
  samples.find_min_by(sample => sample.excess(want).abs()) else panic("a sweep has a setting")
}
