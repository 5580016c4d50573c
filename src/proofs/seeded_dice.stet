// What the dice's rows hold while a batch is being seeded.
part of lane_dice

spec fn word_put(rows: [Row], at: Int, k: row.Word) -> u32 {
  if 0 <= at < rows.size { rows[at][k] } else { 0 }
}

spec fn is_turned(now: [Row], was: [Row], word: Int, lane: Lane) -> Bool {
  first = state + 32 * word
  word_at(now, first, lane) == word_put(was, first + lane / row.words, lane % row.words)
}

spec fn dice_put(rows: [Row], j: Int, k: row.Word) -> Dice {
  opaque
  Dice {
    a: word_put(rows, a + j, k),
    b: word_put(rows, b + j, k),
    c: word_put(rows, c_and_a + j, k) ^ word_put(rows, a + j, k),
    d: word_put(rows, d + j, k),
  }
}

// Says that the lanes before this one have been given their dice.
spec fn are_put(rows: [Row], seed: u64, first: Int, tags: [Row; 32], j: Int, k: Int) -> Bool {
  every i in 0..32 {
    every word: row.Word {
      if i < j or (i == j and word < k) {
        dice_put(rows, i, word) == first_dice(seed, first + tags[i][word])
      }
    }
  }
}
