import random
import ./parse
import ./synergy { Trial }

test "each verdict's edges" {
  expect [91, 90, 66, 65, 35, 34, 10, 9].map(wins => verdict(wins, 100 - wins, 99).text) == [
    "a pushover",
    "the heroes are favored",
    "the heroes are favored",
    "a fair fight",
    "a fair fight",
    "the monsters are favored",
    "the monsters are favored",
    "a massacre",
  ]
  expect verdict(50, 50, 100).text == "a stalemate" and verdict(0, 0, 1).text == "a stalemate"
}

// The odds of a side that's this many standard deviations ahead.
fn odds_at(lead: F64) -> F64 { 0.5 * (-lead / 2.0.sqrt()).erfc() }

fn measured(odds: F64, battles: Int) -> Rate {
  Rate((odds * F64(battles)).round().to_int_clamped(0, battles), battles)
}

fn rate_at(lead: F64, battles: Int) -> Rate { measured(odds_at(lead), battles) }

const tools = parse.bestiary(`ability ram {}; ability crowbar {}`)

fn paragraph(trial: Trial) -> Text {
  flagged_pair(tools, :heroes, Combination { first: 0, second: 1, trial })
}

// Each boost adds its own amount to the side's lead, whether or not the other is there.
test "unrelated boosts are never passed off as a combination" (seed: u64) {
  var rng = random.new(seed)
  battles = 10.pow(rng.between(1, 9))
  (start, one, other) = (8.0 * rng.float() - 7.0, 5.0 * rng.float(), 5.0 * rng.float())
  trial = Trial {
    neither: rate_at(start, battles),
    first: rate_at(start + one, battles),
    second: rate_at(start + other, battles),
    both: rate_at(start + one + other, battles),
  }

  if trial.is_flagged(0.0) {
    expect paragraph(trial).contains("unrelated boosts could look like this")
  }
}

// Unrelated boosts can have any rates at all, as when the side also wins by flukes, or has to win
// two separate duels. So this assumes nothing about how their gains add up.
test "boosts that each win more alone get a warning, however they add up" (seed: u64) {
  var rng = random.new(seed)
  battles = 10.pow(rng.between(1, 9))
  neither = rng.below(battles / each(1, 10))
  [first, second, both] = List.filled_by(3, _ => Rate(rng.between(neither + 1, battles), battles))
    else panic("there are three")
  trial = Trial { neither: Rate(neither, battles), first, second, both }
  expect paragraph(trial).count("unrelated boosts could look like this") == 1
}

test "one win decides whether each helps alone, and a hopeless side gets only its own warning" {
  battles = each(10_000, 1_000_000_000_000)
  (neither, one, other) = (each(1, battles / 5), each(-1, 0, 1), each(-1, 0, 1))
  trial = Trial {
    neither: Rate(neither, battles),
    first: Rate(neither + one, battles),
    second: Rate(neither + other, battles),
    both: Rate(battles, battles),
  }

  advice = paragraph(trial).lines()[3..].join("\n")
  if neither == 1 {
    expect advice.starts_with("    They hardly ever win") and advice.ends_with("a closer fight.")
  } else if one == 1 and other == 1 {
    expect advice.starts_with("    Each also helps alone") and advice.ends_with("up the other.")
  } else {
    expect advice == ""
  }
}
