import random

fn trial_of(rates: [Rate]) -> Trial {
  Trial { neither: rates[0], first: rates[1], second: rates[2], both: rates[3] }
}

fn trial(percents: [Int; 4], battles: Int = 10_000) -> Trial {
  trial_of(percents.map(percent => Rate(percent * battles / 100, battles)))
}

expect lead(0.975).to_fixed(3) == "1.960" and lead(0.1).to_fixed(3) == "-1.282"

test "abilities that need each other are flagged" {
  expect trial(each([40, 42, 45, 90], [0, 0, 0, 60], [50, 30, 55, 80], [1, 2, 3, 40]))
    .is_flagged(0.1)
}

test "abilities that are each just good, or just bad, aren't" {
  expect not trial(each([30, 50, 50, 70], [2, 16, 16, 52], [50, 95, 95, 100], [80, 20, 20, 82]))
    .is_flagged(0.1)
  expect not trial(each([0, 0, 0, 0], [100, 100, 100, 100])).is_flagged(0.01)
}

test "a gain has to reach the threshold, and be measured on enough battles" {
  expect trial([40, 40, 40, 48]).is_flagged(0.05) and not trial([40, 40, 40, 48]).is_flagged(0.1)
  expect trial([40, 40, 40, 70]).is_flagged(0.1)
    and not trial([40, 40, 40, 70], 100).is_flagged(0.1)
}

test "a gain of exactly the threshold is flagged" { expect trial([50, 50, 50, 60]).is_flagged(0.1) }

test "one win decides whether a pair reaches the threshold, shortcuts and all" (seed: u64) {
  var rng = random.new(seed)
  (battles, points) = (10.pow(rng.between(6, 9)), rng.between(1, 50))
  (wins, threshold) = (rng.between(battles / 100, battles / 2), F64(points) / 100.0)
  needed = wins + points * battles / 100
  (part, enough, too_few) = (Rate(wins, battles), Rate(needed, battles), Rate(needed - 1, battles))
  expect trial_of([part, part, part, enough]).is_flagged(threshold)
  expect not trial_of([part, part, part, too_few]).is_flagged(threshold)
  expect could_be_flagged(enough, part, threshold)
  expect fewest_wins_to_flag(part, part, enough, threshold, battles) <= wins
}

test "luck alone flags fewer than one pair in 500, even with no threshold" {
  var rng = random.new(1), flagged = 0
  for _ in 0..1000 {
    rates = [0.3, 0.4, 0.5, 0.61].map(odds => {
      Rate(List.filled_by(200, _ => rng.chance(odds)).count(won => won), 200)
    })

    flagged += Int(trial_of(rates).is_flagged(0.0))
  }

  expect flagged < 2
}

test "the shortcut drops no flagged pair" (wins: [u8; 4], points: u8) {
  rates = wins.map(count => Rate(Int(count) * 100, 25_500))
  threshold = F64(points % 30) / 100.0
  if trial_of(rates).is_flagged(threshold) {
    expect could_be_flagged(rates[3], rates[1], threshold)
      and could_be_flagged(rates[3], rates[2], threshold)
  }
}

test "no pair is flagged with fewer than the fewest wins" (
  first: u8,
  second: u8,
  both: u8,
  points: u8,
) {
  threshold = F64(points % 30) / 100.0
  rate = Trial {
    neither: Rate(0, 255),
    first: Rate(first, 255),
    second: Rate(second, 255),
    both: Rate(both, 255),
  }

  fewest = fewest_wins_to_flag(rate.first, rate.second, rate.both, threshold, 255)
  for wins in 0..fewest {
    expect not reaches(Trial { ..rate, neither: Rate(wins, 255) }.gain(), threshold)
  }
}

// Halves that each win 60% would win 75% together if the side won 45% with neither.
expect fewest_wins_to_flag(Rate(60, 100), Rate(60, 100), Rate(85, 100), 0.1, 100) == 45
