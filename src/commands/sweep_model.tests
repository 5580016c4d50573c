// A slow model of `sweep`: a designer who edits the file's text for each setting, runs `report` on
// it, and copies out what that says. It shares no code with the sweep.
import random { Rng }
import server/scenarios { run_command, write_file }
import ../main { unsure, with_tool }

// A knob, the line or count that the file has for it, and some values to try. The last value is
// often one that gets the file refused.
data Dial { name: Text, written: Text, values: List<Int> }

fn dial(name: Str, written: Str, values: List<Int>) -> Dial { Dial { name, written, values } }

const all_dials: List<Dial> = [
  dial("ann.hp", "hp 20", [8, 20, 33, 0]),
  dial("ann.initiative", "", [-9, 0, 9, -1_000_000_001]),
  dial("ann.count", "1", [0, 1, 2, 100]),
  dial("bo.hp", "hp 16", [1, 16, 25, 40_000]),
  dial("bo.attack", "attack 3", [-4, 3, 9, 999_999_990]),
  dial("crew.count", "1", [0, 1, 2, -1]),
  dial("eel.armor", "armor 9", [-2, 9, 14, 1_000_000_000]),
  dial("eel.power", "", [0, 1, 3, -2]),
  dial("eel.count", "2", [0, 1, 3, 100]),
  dial("wet.armor", "armor -2", [-9, 0, 1, 1_000_000_000]),
  dial("wet.attack", "", [-3, 0, 3, 1_000_000_001]),
  dial("wet.power", "", [-1, 0, 2, -2]),
  dial("soak.uses", "uses 1", [1, 2, 1_000_000_000, 0]),
  dial("soak.cooldown", "cooldown d2", [-3, 0, 2, 1_000_000_001]),
  dial("soak.chance", "chance 80", [1, 45, 100, 101]),
  dial("jab.chance", "", [1, 70, 100, 0]),
  dial("zap.uses", "", [1, 2, 5, -1]),
  dial("zap.cooldown", "", [-1, 0, 1, 1_000_000_000]),
]

// Returns the file with these knobs' lines replaced or added. Bo is on both sides, and lists soak
// and zap the other way round from Ann.
fn edited_file(setting: Map<Text, Int>) -> Text {
  var text = `
    effect wet { <wet.armor>; <wet.attack>; <wet.power> }
    ability jab {
      basic; target random enemy; <jab.chance>
      if hits { damage target d4 + self.power }
    }
    ability soak {
      target every enemy; <soak.uses>; <soak.cooldown>; <soak.chance>
      apply wet to target for 4
    }
    ability zap {
      target weakest enemy; when target has wet; <zap.uses>; <zap.cooldown>
      damage target d6 + self.hp * self.hp / 200 + 2 / (2 + self.power)
    }
    hero ann { <ann.hp>; <ann.initiative>; armor 10; abilities soak, zap, jab }
    hero bo { <bo.hp>; <bo.attack>; armor 10; abilities zap, soak, jab }
    monster eel { hp 14; <eel.armor>; <eel.power>; abilities zap, jab }
    party crew { bo }
    encounter pool { <ann.count> ann, <crew.count> crew vs bo, <eel.count> eel; rounds 9 }
    `
  for known in all_dials {
    word = known.name.cut('.').1 else panic("a knob has a field")
    prefix = if word == "count" { "" } else { "{word} " }
    line = setting.get(known.name).map(value => "{prefix}{value}") else known.written
    text = text.replace("<{known.name}>", line)
  }

  text.replace(", 0 crew", "").replace(", 0 eel", "").replace(" 0 ann,", "").replace(" 0 ann", "")
}

// Picks one to three knobs, with one or two values each, from low to high.
fn some_dials(edit rng: Rng) -> List<Dial> {
  var picked = rng.sample(all_dials, rng.between(1, 3))
  for edit one in picked {
    if rng.chance(0.7) { _ = one.values.pop() }
    one.values = rng.sample(one.values, rng.between(1, 2)).sorted()
  }

  picked
}

fn settings_of(dials: [Dial]) -> List<List<(Text, Int)>> {
  first = dials.first() else return [[]]
  var all = List<List<(Text, Int)>>()
  for value in first.values {
    for rest in settings_of(dials[1..]) { all.push([(first.name, value)] + rest) }
  }

  all
}

fn word_of(line: Str, at: Int) -> Text { line.words().get(at) else panic("the line is too short") }

// Returns the results that a sweep's row has, with one space between them.
fn row_from(report: Str) -> Text {
  lines = report.lines()
  "{word_of(lines[4], 2)} {word_of(lines[4], 3)} {word_of(lines[6], 1)} {word_of(lines[7], 3)}"
    + " {word_of(lines[2], 3)} {lines[0].trim_prefix("pool: ")}"
}

// Returns the paragraphs about flagged pairs, from a report or a sweep.
fn pairs_in(output: Str) -> List<Text> {
  output.split_text("\n\n").map(part => "{part.trim()}").filter(part => part.starts_with("OVERP"))
}

// Returns a paragraph's side and abilities, in an order that doesn't depend on its wording.
fn subject_of(pair: Str) -> List<Text> {
  [1, 3, 8].map(at => word_of(pair, at).replace(":", "")).sorted()
}

test "a sweep says what report does of each file edited by hand" (seed: u64) with scenarios {
  var rng = random.new(seed)
  dials = some_dials(edit rng)
  options = "-n 200 --seed {seed} --threshold {rng.below(30)}"
  with_tool(() => {
    write_file("written.rules", edited_file(Map()))
    arguments = dials.map(dial => "{dial.name}={dial.values.map(value => "{value}").join(",")}")
    ran = run_command("sweep written.rules pool {arguments.join(" ")} {options}")

    var rows = List<Text>(), flags = List<(Text, Text)>(), is_always_unsure = true
    for setting in settings_of(dials) {
      label = setting.map(((name, value)) => "{name}={value}").join(" ")
      write_file("edited.rules", edited_file(Map.of_pairs(setting)))
      reported = run_command("report edited.rules {options}")
      if reported.exit_code != 0 {
        expect reported.exit_code == 1
        expect ran.exit_code == 2 and ran.stdout == "" and ran.stderr.contains(" {label}: ")
        return
      }

      values = setting.map(((_, value)) => "{value}").join(" ")
      rows.push("{values} {row_from(reported.stdout)}")
      for pair in pairs_in(reported.stdout) { flags.push((pair, label)) }
      if not reported.stdout.contains(unsure) { is_always_unsure = false }
    }

    expect ran.stdout.lines()[3..3 + rows.size].map(line => line.words().list().join(" ")) == rows
    expect ran.stdout.contains(unsure) == is_always_unsure

    shown = pairs_in(ran.stdout)
    expect shown.map(pair => subject_of(pair)).sorted()
      == Set.of(flags.map(flag => subject_of(flag.0))).keys().sorted()
    for paragraph in shown {
      alike = flags.filter(flag => subject_of(flag.0) == subject_of(paragraph))
      count = "Flagged in {alike.size} of {rows.size.with_noun("setting")}"
      expect alike.any(((pair, label)) => paragraph == "{pair}\n    {count}, and shown at {label}.")
    }
  })
}
