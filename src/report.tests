import random
import ./parse
import ./synergy { Trial }

test "each verdict's edges" {
  expect [91, 90, 66, 65, 35, 34, 10, 9].map(wins => verdict(wins, 100 - wins, 99)) == [
    "a pushover",
    "the heroes are favored",
    "the heroes are favored",
    "a fair fight",
    "a fair fight",
    "the monsters are favored",
    "the monsters are favored",
    "a massacre",
  ]
  expect verdict(50, 50, 100) == "a stalemate" and verdict(0, 0, 1) == "a stalemate"
}

// The rate of a side that's this many standard deviations ahead.
fn rate_at(lead: F64, battles: Int) -> Rate {
  odds = 0.5 * (-lead / 2.0.sqrt()).erfc()
  Rate((odds * F64(battles)).round().to_int_clamped(0, battles), battles)
}

// Each boost adds its own amount to the side's lead, whether or not the other is there.
test "unrelated boosts are never passed off as a combination" (seed: u64) {
  var rng = random.new(seed)
  battles = 10.pow(rng.between(1, 9))
  (start, one, other) = (8.0 * rng.float() - 7.0, 5.0 * rng.float(), 5.0 * rng.float())
  trial = Trial {
    neither: rate_at(start, battles),
    first: rate_at(start + one, battles),
    second: rate_at(start + other, battles),
    both: rate_at(start + one + other, battles),
  }

  if trial.is_flagged(0.0) {
    book = parse.bestiary(`ability ram {}; ability crowbar {}`)
    expect warning(book, :heroes, Combination { first: 0, second: 1, trial })
      .contains("unrelated boosts could look like this")
  }
}
