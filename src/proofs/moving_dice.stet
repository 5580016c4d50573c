// Why moving the dice on a bit at a time gives the plain generator's next state.
part of lane_dice

// 3 * 11 is 1 more than 32, so this is the step at which `advance` comes to a bit.
spec fn step_of(bit: Int) -> Int {
  opaque

  claim result < 32

  bit * 3 % 32
}

proof fn order_of_bits(step: Int) {
  spec bit = step * 11 % 32

  require 0 <= step < 32

  claim every i in 0..32 { (step_of(i) == step) == (i == bit) }
  claim if bit >= 9 and step < 27 { step_of(bit - 9) == step + 5 }
  claim if bit >= 9 and step >= 27 { (step - 27) * 11 % 32 == bit - 9 }
  claim ((step + 1) * 11 + 21) % 32 == bit, (step * 11 + 21) % 32 == (bit + 21) % 32
}

spec fn is_mixed(rows: [Row], i: Int, lane: Lane) -> Bool {
  bit_at(rows, d + i, lane) != bit_at(rows, b + i, lane)
}

spec fn is_bit_kept(now: [Row], was: [Row], i: Int) -> Bool {
  now.get(a + i) == was.get(a + i)
    and now.get(b + i) == was.get(b + i)
    and now.get(c_and_a + i) == was.get(c_and_a + i)
    and now.get(d + i) == was.get(d + i)
}

// One bit of each of a lane's four words.
spec fn bits_at(rows: [Row], i: Int, lane: Lane) -> (Bool, Bool, Bool, Bool) {
  (
    bit_at(rows, a + i, lane),
    bit_at(rows, b + i, lane),
    bit_at(rows, c_and_a + i, lane),
    bit_at(rows, d + i, lane),
  )
}

spec fn next_bits(rows: [Row], i: Int, lane: Lane) -> (Bool, Bool, Bool, Bool) {
  (old_a, old_b, old_c, _) = bits_at(rows, i, lane)
  new_a = old_a != is_mixed(rows, i, lane)
  shifted = i >= 9 and bit_at(rows, b + i - 9, lane)
  (new_a, old_b != old_c, old_c != (new_a != shifted), is_mixed(rows, (i + 21) % 32, lane))
}

spec fn is_bit_moved(now: [Row], was: [Row], mask: Row, i: Int) -> Bool {
  every lane: Lane {
    bits_at(now, i, lane)
      == if row.bit(mask, lane) { next_bits(was, i, lane) } else { bits_at(was, i, lane) }
  }
}

spec fn bits_of(dice: Dice, i: Int) -> (Bool, Bool, Bool, Bool) {
  opaque
  (has_bit(dice.a, i), has_bit(dice.b, i), has_bit(dice.c ^ dice.a, i), has_bit(dice.d, i))
}

proof fn bits_of_dice(rows: [Row], i: Int, lane: Lane) {
  require 0 <= i < 32
  claim bits_of(dice_in(rows, lane), i) == bits_at(rows, i, lane)

  row.bit_of_word(rows, a, i, lane)
  row.bit_of_word(rows, b, i, lane)
  row.bit_of_word(rows, c_and_a, i, lane)
  row.bit_of_word(rows, d, i, lane)
}

proof fn bits_of_next(dice: Dice, i: Int) {
  spec was = bits_of(dice, i)
  spec now = bits_of(dice.moved_on(), i)
  spec turned = bits_of(dice, (i + 21) % 32)

  require 0 <= i < 32

  claim now.0 == (was.0 != (was.3 != was.1)), now.1 == (was.1 != was.2)
  claim now.2 == (was.2 != (now.0 != (i >= 9 and bits_of(dice, i - 9).1)))
  claim now.3 == (turned.3 != turned.1)
}

proof fn same_dice(x: Dice, y: Dice) {
  require every i in 0..32 { bits_of(x, i) == bits_of(y, i) }
  claim x == y

  row.same_words(x.a, y.a)
  row.same_words(x.b, y.b)
  row.same_words(x.c ^ x.a, y.c ^ y.a)
  row.same_words(x.d, y.d)
}

proof fn lane_is_moved(now: [Row], was: [Row], mask: Row, lane: Lane) {
  spec before = dice_in(was, lane)
  spec after = if row.bit(mask, lane) { before.moved_on() } else { before }

  require every i in 0..32 { is_bit_moved(now, was, mask, i) }

  claim dice_in(now, lane) == after

  prove every i in 0..32 { bits_of(dice_in(now, lane), i) == bits_of(after, i) } by {
    prove is_bit_moved(now, was, mask, i)
    bits_of_dice(was, i, lane)
    bits_of_dice(was, (i + 21) % 32, lane)
    if i >= 9 { bits_of_dice(was, i - 9, lane) }
    bits_of_next(before, i)
  }

  same_dice(dice_in(now, lane), after)
}

proof fn bits_make_a_roll(now: [Row], was: [Row], mask: Int) {
  require 0 <= mask < was.size, every i in 0..32 { is_bit_moved(now, was, was[mask], i) }
  claim has_rolled(now, was, mask)

  prove every lane: Lane {
    dice_in(now, lane)
      == if bit_at(was, mask, lane) { dice_in(was, lane).moved_on() } else { dice_in(was, lane) }
  } by {
    lane_is_moved(now, was, was[mask], lane)
  }
}

pub proof fn dice_are_kept(now: [Row], was: [Row]) {
  require every at in state..size { now.get(at) == was.get(at) }
  claim every lane: Lane { dice_in(now, lane) == dice_in(was, lane) }
}
