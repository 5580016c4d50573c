// Why scaling a word gives its face, and why a guess that isn't in doubt gives the same one.
part of lane_dice

spec fn are_all_on(rows: [Row], from: Int, to: Int, lane: Lane) -> Bool {
  every at in from..to { bit_at(rows, at, lane) }
}

spec fn sum_with_drawn(
  rows: [Row],
  from: Int,
  mask: Row,
  lowest: Int,
  bits: Int,
  lane: Lane,
) -> Int {
  value(rows, from + lowest, bits, lane)
    + if row.bit(mask, lane) { value(rows, drawn + lowest, bits, lane) } else { 0 }
}

spec fn scaled_by(word: Int, factor: Int, shift: Int) -> Int {
  opaque
  word * factor / (1 << max(shift, 0))
}

spec fn is_scaled(
  now: [Row],
  from: Int,
  was: [Row],
  lowest: Int,
  factor: Int,
  shift: Int,
  lane: Lane,
) -> Bool {
  value(now, from + lowest, 33 - lowest, lane)
    == scaled_by(drawn_from(was, lowest, lane), factor, shift)
}

// Says that bit `shift` of the sides is set. `done` has the bits up to it, and `left` those from
// it.
spec fn is_split(sides: Int, left: Int, done: Int, shift: Int) -> Bool {
  opaque
  0 <= shift < spare
    and left >= 1
    and left % 2 == 1
    and 1 << shift <= done < 2 << shift
    and sides == done + (left - 1) * (1 << shift)
}

proof fn next_set_bit(sides: Sides, left: Int, done: Int, shift: Int) {
  spec gap = (left - 1).trailing_zeros()

  require is_split(sides, left, done, shift), 1 < left <= dice.max_sides

  claim 1 <= gap, 0 <= shift, shift + gap < spare
  claim is_split(sides, left >> gap, done + (1 << (shift + gap)), shift + gap)

  prove 1 <= gap < spare, 0 <= shift < spare
  prove left - 1 == (left >> gap) * (1 << gap), (left >> gap) % 2 == 1
  shift_of_sum(shift, gap)
}

proof fn unscaled(rows: [Row], lowest: Int, shift: Int, lane: Lane) {
  require is_padded(rows), 0 <= lowest <= rough, shift >= 0
  claim is_scaled(rows, drawn, rows, lowest, 1 << shift, shift, lane)
}

proof fn scaled_in_two_steps(word: Int, factor: Int, shift: Int, gap: Int, adds: Bool) {
  require word >= 0, factor >= 0, shift >= 0, gap >= 0
  claim scaled_by(word, factor + row.worth(adds, shift + gap), shift + gap)
    == scaled_by(word, factor, shift) / (1 << gap) + if adds { word } else { 0 }

  (extra, unit) = (if adds { word } else { 0 }, 1 << (shift + gap))
  divided_twice(word * factor, extra, 1 << shift, 1 << gap, unit)
}

proof fn divided_twice(x: Int, extra: Int, one: Int, other: Int, both: Int) {
  require x >= 0, extra >= 0, one >= 1, other >= 1, both == one * other
  claim (x + extra * both) / both == x / one / other + extra
}

proof fn high_part(rows: [Row], first: Int, low: Int, high: Int, lane: Lane) {
  require low >= 0, high >= 0
  claim value(rows, first + low, high, lane) == value(rows, first, low + high, lane) / (1 << low)

  row.split_value(rows, first, low, high, lane)
}

proof fn scaled_further(
  now: [Row],
  before: [Row],
  was: [Row],
  from: Int,
  lowest: Int,
  factor: Int,
  shift: Int,
  gap: Int,
  mask: Row,
  lane: Lane,
) {
  require is_padded(was), same_but(before, was, product, 33), from == drawn or from == product
  require 0 <= lowest <= rough, factor >= 0, shift >= 0, 1 <= gap <= spare
  require is_scaled(before, from, was, lowest, factor, shift, lane)
  require value(now, product + lowest, 33 - lowest, lane)
    == sum_with_drawn(before, from + gap, mask, lowest, 32 - lowest, lane)
  claim is_scaled(
    now,
    product,
    was,
    lowest,
    factor + row.worth(row.bit(mask, lane), shift + gap),
    shift + gap,
    lane,
  )

  prove value(before, from + lowest, 32 - lowest + gap, lane)
      == value(before, from + lowest, 33 - lowest, lane) by {
    row.constants()
    row.zero_value(before, from + 33, gap - 1, lane)
    row.split_value(before, from + lowest, 33 - lowest, gap - 1, lane)
  }

  prove drawn_from(before, lowest, lane) == drawn_from(was, lowest, lane)

  high_part(before, from + lowest, gap, 32 - lowest, lane)
  scaled_in_two_steps(drawn_from(was, lowest, lane), factor, shift, gap, row.bit(mask, lane))
}

proof fn exact_face(now: [Row], from: Int, was: [Row], sides: Int, bits: Int, lane: Lane) {
  require 1 <= bits <= spare, sides >= 0, is_scaled(now, from, was, 0, sides, bits - 1, lane)
  claim value(now, from + 33 - bits, bits, lane) == drawn_from(was, 0, lane) * sides / (1 << 32)

  high_part(now, from, 33 - bits, bits, lane)
  scaled_in_two_steps(drawn_from(was, 0, lane), sides, bits - 1, 33 - bits, false)
}

// A guessed word is under 3 too low, in units of its lowest bit. Scaling it at most doubles that,
// and drops under 1 more. So it has the right face if it's 7 or more short of the next.
proof fn margin_is_enough(high: Int, word: u32, sides: Int, bits: Int, face: Int) {
  spec unit = 1 << (33 - rough - bits)

  require 1 <= bits <= spare, 0 <= sides < 1 << bits, is_guess(high, word)
  require face * unit <= scaled_by(high, sides, bits - 1) <= (face + 1) * unit - 7

  claim word * sides / (1 << 32) == face

  prove face * guesses <= high * sides, (high + 3) * sides < (face + 1) * guesses by { cases bits }
  if sides > 0 { prove high + 3 < guesses }
}

proof fn short_of_full(rows: [Row], first: Int, bits: Int, lane: Lane) {
  require bits >= 0
  claim are_all_on(rows, first, first + bits, lane)
    or value(rows, first, bits, lane) < (1 << bits) - 1
}

proof fn guess_is_sure(
  rows: [Row],
  first: Int,
  high: Int,
  dice: Dice,
  sides: Int,
  bits: Int,
  lane: Lane,
) {
  spec below = 33 - rough - bits
  spec unsure = lowest_sure - rough

  require 1 <= bits <= spare, 0 <= sides < 1 << bits, is_guess(high, dice.word())
  require value(rows, first, 33 - rough, lane) == scaled_by(high, sides, bits - 1)

  claim are_all_on(rows, first + unsure, first + below, lane)
    or value(rows, first + below, bits, lane) == dice.face(sides)

  if not are_all_on(rows, first + unsure, first + below, lane) {
    prove value(rows, first, below, lane) <= (1 << below) - 7 by {
      short_of_full(rows, first + unsure, below - unsure, lane)
      row.split_value(rows, first, unsure, below - unsure, lane)
    }

    row.split_value(rows, first, below, bits, lane)
    margin_is_enough(high, dice.word(), sides, bits, value(rows, first + below, bits, lane))
  }
}

proof fn total_fits(done: Int, count: Int, sides: Sides) {
  require 0 <= done < count < 1 << 16
  claim (done + 1) * (sides - 1) < 1 << total_bits(count, sides)
  claim face_bits(sides) <= total_bits(count, sides)
}

spec fn is_common_sum(sums: [Row], high: [Row], die: Common, lane: Lane) -> Bool {
  shifted = if die is :d8 { 0 } else { value(high, Int(die), 32 - rough, lane) }
  value(sums, 0, 33 - rough, lane) == value(high, 0, 32 - rough, lane) + shifted
}

proof fn common_sum_is_scaled(sums: [Row], high: [Row], die: Common, lane: Lane) {
  require high.size == 32 - rough, is_common_sum(sums, high, die, lane)
  claim value(sums, 0, 33 - rough, lane)
    == scaled_by(value(high, 0, 32 - rough, lane), die.sides, die.sides.bit_width() - 1)

  prove value(high, 0, Int(die) + 32 - rough, lane) == value(high, 0, 32 - rough, lane)

  high_part(high, 0, Int(die), 32 - rough, lane)
}

proof fn common_is_sure(out: [Row], sums: [Row], high: [Row], doubt: Row, die: Common) {
  spec first = 33 - rough - die.sides.bit_width()

  require high.size == 32 - rough, every lane: Lane { is_common_sum(sums, high, die, lane) }
  require every i in 0..face_bits(die.sides) { out.get(i) == sums.get(first + i) }
  require every lane: Lane {
    row.bit(doubt, lane) == are_all_on(sums, lowest_sure - rough, first, lane)
  }

  claim is_sure(out, 0, high, doubt, die)

  prove every lane: Lane {
    every dice: Dice {
      if is_guess(value(high, 0, 32 - rough, lane), dice.word()) and not row.bit(doubt, lane) {
        value(sums, first, face_bits(die.sides), lane) == dice.face(die.sides)
      }
    }
  } by {
    common_sum_is_scaled(sums, high, die, lane)
    guess_is_sure(
      sums,
      0,
      value(high, 0, 32 - rough, lane),
      dice,
      die.sides,
      die.sides.bit_width(),
      lane,
    )
  }
}
