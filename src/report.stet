// Words the results of an encounter, or of a sweep.
import unicode
import ./bestiary { Bestiary, Encounter, Group, lineup }
import ./matchup { Side }
import ./rates { Rate, margin_text, percent }
import ./study { Combination, SideStudy, Study }
import ./sweep { Sample, Sweep }
import ./synergy { Warning }
import ./tally { Tally }

// Lists a side as the file would, as in "troll, 2 rat".
fn roster(book: Bestiary, side: [Group]) -> Text {
  var runs = List<(Text, Int)>()
  for id in lineup(side) {
    name = book.fighters[id].name
    if edit runs.last() is some(run) and run.0 == name { run.1 += 1 } else { runs.push((name, 1)) }
  }

  runs.map(((name, count)) => if count == 1 { name } else { "{count} {name}" }).join(", ")
}

table Verdict      | text: Str                  | can_hide_a_pair: Bool {
  pushover         | "a pushover"               | true
  heroes_favored   | "the heroes are favored"   | false
  fair             | "a fair fight"             | false
  monsters_favored | "the monsters are favored" | false
  massacre         | "a massacre"               | true
  stalemate        | "a stalemate"              | true
}

// Judges a fight by the heroes' share of the battles that somebody won.
fn verdict(hero_wins: Int, monster_wins: Int, draws: Int) -> Verdict {
  decided = hero_wins + monster_wins
  if draws >= decided { return :stalemate }
  lead = (hero_wins - monster_wins).abs() * 100
  if lead <= 30 * decided { return :fair }
  match (hero_wins > monster_wins, lead > 80 * decided) {
    (true, true) => :pushover
    (true, false) => :heroes_favored
    (false, false) => :monsters_favored
    (false, true) => :massacre
  }
}

fn verdict_on(tally: Tally) -> Verdict { verdict(tally.hero_wins, tally.monster_wins, tally.draws) }

fn indented_table(rows: [List<Text>], alignments: [unicode.Align]) -> Text {
  unicode.format_table(rows, alignments).lines().map(line => "  {line}\n").join("")
}

fn mean_rounds(tally: Tally) -> Text { (F64(tally.rounds) / F64(tally.battles)).to_fixed(1) }

fn summary(book: Bestiary, encounter: Encounter, tally: Tally) -> Text {
  counts = [
    ("heroes win", tally.hero_wins),
    ("monsters win", tally.monster_wins),
    ("draw", tally.draws),
    ("a hero falls", tally.costly),
  ]

  rows: List<List<Text>> = counts.map(((label, count)) => {
    rate = Rate(count, tally.battles)
    [label, percent(rate.value), margin_text(rate.margin())]
  })

  "{encounter.name}: {verdict_on(tally).text}\n"
    + "  {roster(book, encounter.heroes)} vs {roster(book, encounter.monsters)}\n"
    + "  {tally.battles.with_noun("battle")}, lasting {mean_rounds(tally)} rounds on average"
    + " (the limit is {encounter.round_limit.with_commas()})\n\n"
    + indented_table(rows, [:left, :right, :right])
}

fn points(difference: F64) -> Text {
  size = (difference.abs() * 100.0).to_fixed(1)
  if difference < 0.0 and size != "0.0" { "-{size}" } else { "+{size}" }
}

fn worth_table(book: Bestiary, study: SideStudy) -> Text {
  var rows: List<List<Text>> = [["{study.side.name}' ability", "wins without it", "worth"]]
  for worth in study.worths {
    rows.push([
      book.abilities[worth.ability].name,
      percent(worth.without.value),
      points(study.full.value - worth.without.value),
      margin_text(study.full.margin() + worth.without.margin()),
    ])
  }

  indented_table(rows, [:left, :right, :right, :right])
}

fn warning_lines(warning: Warning) -> Text {
  (reason, advice) = match warning {
    :off_the_curve => ("They hardly ever win with neither", "try the pair in a closer fight")
    :each_helps => ("Each also helps alone", "see in a replay whether one sets up the other")
  }

  "    {reason}, so two unrelated boosts could look like this too.\n    To tell, {advice}.\n"
}

fn flagged_pair(book: Bestiary, side: Side, combination: Combination) -> Text {
  (first, second) =
    (book.abilities[combination.first].name, book.abilities[combination.second].name)
  trial = combination.trial
  "  OVERPOWERED? {first} + {second}: {points(trial.gain())} points for the {side.name}\n"
    + "    They win {percent(trial.both.value)} with both,"
    + " where the parts suggest {percent(trial.suggested())}:\n"
    + "    {percent(trial.first.value)} with just {first},"
    + " {percent(trial.second.value)} with just {second},"
    + " {percent(trial.neither.value)} with neither.\n"
    + if trial.warning() is some(warning) { warning_lines(warning) } else { "" }
}

fn could_hide_a_pair(study: Study) -> Bool {
  study.has_pairs() and verdict_on(study.tally).can_hide_a_pair
}

// Says that none of these studies has flagged a pair, unless one has or the abilities were left
// out. A report has one study, and a sweep has one for each setting.
fn all_clear(studies: [Study]) -> Text {
  if studies.any(study => study.sides.is_empty() or not study.flagged().is_empty()) { return "" }
  var text = "\n  No combination stands out.\n"
  if studies.all(study => could_hide_a_pair(study)) {
    text += "  A one-sided or mostly drawn fight can hide one. To tell, try a closer fight.\n"
  }

  text
}

pub fn of_encounter(book: Bestiary, encounter: Encounter, study: Study) -> Text {
  var text = summary(book, encounter, study.tally)
  for side in study.sides {
    if not side.worths.is_empty() { text += "\n" + worth_table(book, side) }
  }

  for (side, pair) in study.flagged() { text += "\n" + flagged_pair(book, side, pair) }
  text + all_clear([study])
}

const sweep_columns: List<Text> = [
  "heroes win", "margin", "draw", "a hero falls", "rounds", "verdict",
]

fn sweep_cells(tally: Tally) -> List<Text> {
  wins = Rate(tally.hero_wins, tally.battles)
  [
    percent(wins.value),
    margin_text(wins.margin()),
    percent(Rate(tally.draws, tally.battles).value),
    percent(Rate(tally.costly, tally.battles).value),
    mean_rounds(tally),
    verdict_on(tally).text,
  ]
}

pub fn sweep_table(swept: Sweep, samples: [Sample], battles: Int) -> Text {
  heading = swept.knobs.map(knob => knob.name) + sweep_columns
  var rows: List<List<Text>> = [heading]
  for sample in samples {
    rows.push(sample.setting.map(value => "{value}") + sweep_cells(sample.study.tally))
  }

  "{swept.written.encounter.name}: {samples.size.with_noun("setting")},"
    + " {battles.with_noun("battle")} each\n\n"
    + indented_table(rows, List.filled(heading.size - 1, unicode.Align.right))
}

pub fn sweep_closest(swept: Sweep, samples: [Sample], want: Int) -> Text {
  best = samples[sweep.closest(samples, want)]
  wins = percent(Rate(best.study.tally.hero_wins, best.study.tally.battles).value)
  var text = "\n  Closest to {want}%: {swept.label(best.setting)}, where the heroes win {wins}.\n"
  if samples.all(sample => sample.excess(want) > 0) {
    text += "  Every setting is above {want}%.\n"
  } else if samples.all(sample => sample.excess(want) < 0) {
    text += "  Every setting is below {want}%.\n"
  }

  text
}

pub fn sweep_pairs(swept: Sweep, samples: [Sample]) -> Text {
  var text = ""
  for finding in sweep.findings(samples) {
    shown = finding.shown
    text += "\n" + flagged_pair(swept.written.book, shown.side, shown.pair)
    text += "    Flagged in {finding.settings.with_commas()} of {samples.size.with_noun("setting")},"
      + " and shown at {swept.label(samples[shown.row].setting)}.\n"
  }

  text + all_clear(samples.map(sample => sample.study))
}
