test "the generator is xoshiro128++" {
  var dice = Dice { a: 1, b: 2, c: 3, d: 4 }
  for word in [641, 1_573_767, 3_222_811_527, 3_517_856_514, 836_907_274] {
    expect dice.next() == word
  }
}

// Designers keep seeds to replay battles, so these rolls must never change.
test "a seed and a battle's number fix the rolls" {
  var dice = Dice(1, 1)
  for face in [10, 4, 6, 14, 20, 7, 17, 8] { expect dice.roll(20) == face }
}

test "nearby battles and seeds share no dice" {
  var seen = Set<Dice>()
  for seed in 0..30 {
    for battle in 1..=30 { seen.add(Dice(u64(seed), battle)) }
  }

  expect seen.size == 900
}

// Pearson's statistic for 36 equally likely cases. Fair dice pass 67 once in a thousand tries.
fn chi_squared(counts: [Int; 36]) -> F64 {
  mean = F64(counts.sum()) / 36.0
  var total = 0.0
  for count in counts { total += (F64(count) - mean).powi(2) / mean }
  total
}

test "a roll is fair, and says nothing about the next roll or the next battle" {
  var in_turn = [0; 36], side_by_side = [0; 36]
  for pair in 0..18_000 {
    var dice = Dice(7, 2 * pair), neighbor = Dice(7, 2 * pair + 1)
    row = 6 * (dice.roll(6) - 1)
    in_turn[row + dice.roll(6) - 1] += 1
    side_by_side[row + neighbor.roll(6) - 1] += 1
  }

  expect chi_squared(in_turn) < 67.0
  expect chi_squared(side_by_side) < 67.0
}
