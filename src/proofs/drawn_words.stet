// Why two sums of rows give the word that the plain dice draw, or nearly its high bits.
part of lane_dice

const guesses = 1 << (32 - rough)

// A guess is up to 2 below the word's high bits, and wraps around below 0.
spec fn is_guess(high: Int, word: Int) -> Bool {
  opaque
  0 <= high < guesses and (word / (1 << rough) + guesses - high) % guesses <= 2
}

// The drawn word, without its lowest bits.
spec fn drawn_from(rows: [Row], lowest: Int, lane: Lane) -> Int {
  value(rows, drawn + lowest, 32 - lowest, lane)
}

spec fn is_sum_of(
  sums: [Row],
  first: Int,
  carry: Row,
  xs: [Row],
  x: Int,
  ys: [Row],
  y: Int,
  bits: Int,
) -> Bool {
  every lane: Lane {
    row.is_sum(sums, first, bits, carry, value(xs, x, bits, lane) + value(ys, y, bits, lane), lane)
  }
}

spec fn turned_by_7(word: Int) -> Int { word % (1 << 25) * 128 + word / (1 << 25) }
spec fn word_from(x: Int, y: Int) -> Int { (turned_by_7((x + y) % (1 << 32)) + x) % (1 << 32) }

proof fn word_by_sums(dice: Dice) { claim dice.word() == word_from(dice.a, dice.d) }

spec fn middle(word: u32) -> Int { (word >> (rough - 7)) % guesses }

proof fn two_carries_are_lost(dice: Dice) {
  claim is_guess(
    ((dice.a >> rough) + (middle(dice.a) + middle(dice.d)) % guesses) % guesses,
    dice.word(),
  )
}

proof fn sums_make_a_guess(
  rows: [Row],
  sums: [Row],
  high: [Row],
  inner: Row,
  outer: Row,
  lane: Lane,
) {
  require is_sum_of(sums, 0, inner, rows, a + rough - 7, rows, d + rough - 7, 32 - rough)
  require is_sum_of(high, 0, outer, rows, a + rough, sums, 0, 32 - rough)
  claim is_guess(value(high, 0, 32 - rough, lane), dice_in(rows, lane).word())

  dice = dice_in(rows, lane)
  prove dice.a == word_at(rows, a, lane), dice.d == word_at(rows, d, lane)
  prove value(sums, 0, 32 - rough, lane) == (middle(dice.a) + middle(dice.d)) % guesses
  prove value(high, 0, 32 - rough, lane)
    == ((dice.a >> rough) + value(sums, 0, 32 - rough, lane)) % guesses
  two_carries_are_lost(dice)
}

proof fn sums_make_the_word(
  was: [Row],
  sums: [Row],
  turned: [Row],
  now: [Row],
  inner: Row,
  outer: Row,
  lane: Lane,
) {
  require is_sum_of(sums, 0, inner, was, a, was, d, 32), sums.size == 32, turned.size >= size
  require every i in 0..32 { turned[drawn + (i + 7) % 32] == sums[i] }
  require is_sum_of(now, drawn, outer, was, a, turned, drawn, 32)
  claim drawn_from(now, 0, lane) == dice_in(was, lane).word()

  dice = dice_in(was, lane)
  prove dice.a == word_at(was, a, lane), dice.d == word_at(was, d, lane)
  prove value(turned, drawn, 32, lane) == turned_by_7(value(sums, 0, 32, lane)) by {
    row.split_value(sums, 0, 25, 7, lane)
    row.split_value(turned, drawn, 7, 25, lane)
    prove value(turned, drawn, 7, lane) == value(sums, 25, 7, lane)
    prove value(turned, drawn + 7, 25, lane) == value(sums, 0, 25, lane)
  }

  prove value(sums, 0, 32, lane) == (dice.a + dice.d) % (1 << 32)
  word_by_sums(dice)
}
