// Every lane's `Dice`, with a row for each of their 128 bits. They take up a batch's first rows.
//
// A face hardly ever depends on the low bits of the word that's drawn. So it's first worked out
// from the high bits alone, and only if that leaves any lane in doubt is it done again with all of
// them.
part proofs/seeded_dice, proofs/moving_dice, proofs/drawn_words, proofs/sure_faces

import ./dice { Dice, Sides }
import ./row { Lane, Place, Row, bit_at, has_bit, same_but, value, word_at }

// `drawn` has the word that each lane would draw next, and `product` has 33 bits of a multiple of
// it. Each is followed by rows that stay off, so that reading from further along shifts it right.
const drawn = 0
const product = drawn + 32 + spare
const spare = 10

// The dice's four words, except that `c_and_a` has c ^ a, which takes less work to move on than c.
// These are the last rows here, so that a battle's other state can follow.
pub const state = product + 33 + spare
const a = state
const b = state + 32
const c_and_a = state + 64
const d = state + 96
pub const size = state + 128

// The plain dice that a lane's rows stand for.
pub spec fn dice_in(rows: [Row], lane: Lane) -> Dice {
  opaque
  Dice {
    a: word_at(rows, a, lane),
    b: word_at(rows, b, lane),
    c: word_at(rows, c_and_a, lane) ^ word_at(rows, a, lane),
    d: word_at(rows, d, lane),
  }
}

pub spec fn is_padded(rows: [Row]) -> Bool {
  rows.size >= size
    and every at in drawn + 32..state { product <= at < product + 33 or rows[at] == row.off }
}

// Says that an answer at `out` overlaps neither the dice nor the mask.
inline fn is_room(out: Place, bits: Int, mask: Place) -> Bool {
  min(out, mask) >= size and not (out <= mask < Int(out) + bits)
}

// Says that from row `first` on, only an answer's rows have changed.
pub spec fn keeps_from(first: Int, now: [Row], was: [Row], out: Int, bits: Int) -> Bool {
  is_padded(now)
    and now.size == was.size
    and every at in 0..was.size { at < first or out <= at < out + bits or now[at] == was[at] }
}

// Says that the rows at `out` have the face that the plain dice would show next, wherever the mask
// was on.
spec fn shows(now: [Row], out: Int, bits: Int, was: [Row], mask: Int, sides: Int) -> Bool {
  every lane: Lane {
    if bit_at(was, mask, lane) {
      value(now, out, bits, lane) == dice_in(was, lane).face(sides)
    }
  }
}

// Says that the dice have made one roll where the mask was on, and none in the other battles.
pub spec fn has_rolled(now: [Row], was: [Row], mask: Int) -> Bool {
  every lane: Lane {
    dice_in(now, lane)
      == if bit_at(was, mask, lane) { dice_in(was, lane).moved_on() } else { dice_in(was, lane) }
  }
}

// Puts the dice in their lane, as words that are yet to be transposed.
inline fn put(edit rows: [Row], j: Int, k: row.Word, own: Dice) {
  require rows.size >= size
  proved require 0 <= j < 32
  claim same_but(rows, old rows, state, 128), dice_put(rows, j, k) == own
  claim every i in 0..32 {
    every word: row.Word {
      (i == j and word == k) or dice_put(rows, i, word) == dice_put(old rows, i, word)
    }
  }

  (rows[a + j][k], rows[b + j][k]) = (own.a, own.b)
  (rows[c_and_a + j][k], rows[d + j][k]) = (own.c ^ own.a, own.d)
}

spec fn first_dice(seed: u64, battle: Int) -> Dice {
  opaque
  Dice(seed, battle.clamp(0, Int.max_value()))
}

// Gives each lane the dice of battle `first` plus its tag. The tags are words yet to be transposed.
pub simd fn seed(edit rows: [Row], seed: u64, first: Int, tags: [Row; 32]) {
  require rows.size >= size, 0 <= first <= Int.max_value() - (1 << 32)
  claim same_but(rows, old rows, state, 128)
  claim every lane: Lane {
    dice_in(rows, lane) == first_dice(seed, first + tags[lane / row.words][lane % row.words])
  }

  for j in 0..32 {
    invariant same_but(rows, old rows, state, 128) and are_put(rows, seed, first, tags, j, 0)

    for k in 0..row.words {
      invariant same_but(rows, old rows, state, 128) and are_put(rows, seed, first, tags, j, k)

      put(edit rows, j, k, Dice(seed, first + tags[j][k]))
    }
  }

  turn_words(edit rows)
}

inline fn turn_words(edit rows: [Row]) {
  require rows.size >= size
  claim same_but(rows, old rows, state, 128)
  claim every lane: Lane {
    dice_in(rows, lane) == dice_put(old rows, lane / row.words, lane % row.words)
  }

  for word in 0..4 {
    invariant same_but(rows, old rows, state, 32 * word)
    invariant every lane: Lane {
      every done in 0..word { is_turned(rows, old rows, done, lane) }
    }

    row.transpose_at(edit rows, state + 32 * word)
  }
}

pub fn of(rows: [Row], lane: Lane) -> Dice {
  claim result == dice_in(rows, lane)

  words = [a, b, c_and_a, d].map(first => read_word(rows, first, lane))
  Dice { a: words[0], b: words[1], c: words[2] ^ words[0], d: words[3] }
}

fn read_word(rows: [Row], first: Int, lane: Lane) -> u32 {
  claim result == word_at(rows, first, lane)

  u32(row.number(rows[first..first + 32], lane))
}

// A guess leaves out this many low bits. About one in 25 then has to be done again.
const rough = 12

// Returns the high bits of each lane's word, without the two carries from the low ones.
inline fn guess(rows: [Row]) -> [Row; 32 - rough] {
  require rows.size >= size
  claim every lane: Lane {
    is_guess(value(result, 0, 32 - rough, lane), dice_in(rows, lane).word())
  }

  var high = [row.off; 32 - rough], inner = row.off, outer = row.off
  spec var sums = high
  for bit in rough..32 {
    spec done = bit - rough

    invariant is_sum_of(sums, 0, inner, rows, a + rough - 7, rows, d + rough - 7, done)
    invariant is_sum_of(high, 0, outer, rows, a + rough, sums, 0, done)

    sum = row.add(rows[a + bit - 7], rows[d + bit - 7], edit inner)
    spec sums[bit - rough] = sum
    high[bit - rough] = row.add(rows[a + bit], sum, edit outer)
  }

  prove every lane: Lane {
    is_guess(value(high, 0, 32 - rough, lane), dice_in(rows, lane).word())
  } by {
    sums_make_a_guess(rows, sums, high, inner, outer, lane)
  }

  high
}

inline fn guess_word(edit rows: [Row]) {
  require rows.size >= size
  claim same_but(rows, old rows, drawn, 32)
  claim every lane: Lane {
    is_guess(drawn_from(rows, rough, lane), dice_in(old rows, lane).word())
  }

  high = guess(rows)
  for bit in rough..32 { rows[drawn + bit] = high[bit - rough] }
}

simd fn exact_word(edit rows: [Row]) {
  require rows.size >= size
  claim same_but(rows, old rows, drawn, 32)
  claim every lane: Lane { drawn_from(rows, 0, lane) == dice_in(old rows, lane).word() }

  proof row.constants()
  var inner = row.off, outer = row.off
  spec var sums = [row.off; 32]
  for bit in 0..32 {
    invariant same_but(rows, old rows, drawn, 32)
    invariant is_sum_of(sums, 0, inner, old rows, a, old rows, d, bit)

    rows[drawn + (bit + 7) % 32] = row.add(rows[a + bit], rows[d + bit], edit inner)
    spec sums[bit] = rows[drawn + (bit + 7) % 32]
  }

  spec turned = rows
  for bit in 0..32 {
    invariant is_sum_of(rows, drawn, outer, old rows, a, turned, drawn, bit)

    rows[drawn + bit] = row.add(rows[a + bit], rows[drawn + bit], edit outer)
  }

  prove every lane: Lane { drawn_from(rows, 0, lane) == dice_in(old rows, lane).word() } by {
    sums_make_the_word(old rows, sums, turned, rows, inner, outer, lane)
  }
}

// Moves the dice on where the row at `lanes` is on. This goes through the bits 11 at a time, since
// that's how far d rotates. The bit of b that's shifted up by 9 then comes five steps later, so
// only the first five have to be kept.
simd fn advance(edit rows: [Row], lanes: Place) {
  require rows.size >= size
  claim same_but(rows, old rows, state, 128), has_rolled(rows, old rows, lanes)

  proof row.constants()
  mask = copy rows[lanes]
  var early = [row.off; 5], mixed = row.differ(rows[d + 21], rows[b + 21])
  for step in 0..32 {
    invariant every i in 0..32 {
      if step_of(i) < step {
        is_bit_moved(rows, old rows, mask, i)
      } else {
        is_bit_kept(rows, old rows, i)
      }
    }

    invariant every done in 0..min(step, 5) { early[done] == (old rows)[b + done * 11 % 32] }
    invariant every lane: Lane {
      row.bit(mixed, lane) == is_mixed(old rows, (step * 11 + 21) % 32, lane)
    }

    bit = step * 11 % 32
    proof order_of_bits(step)
    prove is_bit_kept(rows, old rows, bit)
    prove if bit >= 9 and step < 27 { is_bit_kept(rows, old rows, bit - 9) }
    (old_b, old_c, old_d) = (copy rows[b + bit], copy rows[c_and_a + bit], copy rows[d + bit])
    if step < 5 { early[step] = old_b }
    shifted = if bit < 9 {
      row.off
    } else if step < 27 {
      rows[b + bit - 9]
    } else {
      early[step - 27]
    }

    row.store(edit rows[d + bit], mixed, mask)
    mixed = row.differ(old_d, old_b)
    new_a = row.flipped(rows[a + bit], mixed, mask)
    rows[a + bit] = new_a
    rows[b + bit] = row.flipped(old_b, old_c, mask)
    rows[c_and_a + bit] = row.flipped(old_c, row.differ(new_a, shifted), mask)
    prove is_bit_moved(rows, old rows, mask, bit)
  }

  proof bits_make_a_roll(rows, old rows, lanes)
}

// Returns how many rows a face needs, when faces are counted from 0.
pub fn face_bits(sides: Sides) -> Int { (sides - 1).bit_width() }

// A face is sure unless all the bits from here up to it are on. `guess_is_sure` proves that.
const lowest_sure = rough + 3

inline fn is_in_doubt(rows: [Row], scaled: Int, face: Int, mask: Place) -> Bool {
  claim result or every lane: Lane {
    not (bit_at(rows, mask, lane) and are_all_on(rows, scaled + lowest_sure, face, lane))
  }

  var doubt = rows[mask]
  for at in scaled + lowest_sure..face {
    invariant every lane: Lane {
      row.bit(doubt, lane)
        == (bit_at(rows, mask, lane) and are_all_on(rows, scaled + lowest_sure, at, lane))
    }

    doubt = row.both(doubt, rows[at])
  }

  row.is_any_on(doubt)
}

// Sets `product` to the number at `from`, plus the drawn word where the mask is on.
inline fn add_drawn(edit rows: [Row], from: Int, mask: Row, lowest: Int) {
  require rows.size >= size, 0 <= from <= product + spare
  proved require 0 <= lowest <= rough, from + 32 <= product or from > product
  claim same_but(rows, old rows, product, 33)
  claim every lane: Lane {
    value(rows, product + lowest, 33 - lowest, lane)
      == sum_with_drawn(old rows, from, mask, lowest, 32 - lowest, lane)
  }

  var carry = row.off
  for bit in lowest..32 {
    invariant every lane: Lane {
      row.is_sum(
        rows,
        product + lowest,
        bit - lowest,
        carry,
        sum_with_drawn(old rows, from, mask, lowest, bit - lowest, lane),
        lane,
      )
    }

    rows[product + bit] = row.add(rows[from + bit], row.both(rows[drawn + bit], mask), edit carry)
  }

  rows[product + 32] = carry
}

// Multiplies the drawn word by the number of sides, a set bit at a time, dropping low bits as it
// goes. Returns where the 33 bits of the answer begin. The face is at their top.
inline fn scale(edit rows: [Row], sides: Sides, lowest: Int) -> Int {
  proved require is_padded(rows), 0 <= lowest <= rough
  claim same_but(rows, old rows, product, 33),
    result == if sides >> sides.trailing_zeros() > 1 { product } else { drawn }
  claim every lane: Lane {
    is_scaled(rows, result, old rows, lowest, sides, sides.bit_width() - 1, lane)
  }

  var left = sides >> sides.trailing_zeros(), from = drawn
  spec var shift = sides.trailing_zeros()
  spec var done = 1 << shift
  prove every lane: Lane { is_scaled(rows, from, rows, lowest, done, shift, lane) } by {
    unscaled(rows, lowest, shift, lane)
  }

  while left > 1 {
    invariant if from == drawn {
      left == sides >> sides.trailing_zeros()
    } else {
      from == product and sides >> sides.trailing_zeros() > 1
    }

    // `done` is the part of `sides` that has been multiplied in, and `left` has the rest.
    invariant is_split(sides, left, done, shift)
    invariant every lane: Lane { is_scaled(rows, from, old rows, lowest, done, shift, lane) }

    gap = (left - 1).trailing_zeros()
    proof next_set_bit(sides, left, done, shift)
    left >>= gap
    spec before = rows
    add_drawn(edit rows, from + gap, row.on, lowest)
    prove every lane: Lane {
      is_scaled(rows, product, old rows, lowest, done + (1 << (shift + gap)), shift + gap, lane)
    } by {
      row.constants()
      scaled_further(rows, before, old rows, from, lowest, done, shift, gap, row.on, lane)
    }

    spec shift += gap
    spec done += 1 << shift
    from = product
  }

  from
}

// Returns where the rows of the next face begin.
simd fn find_face(edit rows: [Row], mask: Place, sides: Sides) -> Int {
  require rows.size >= size
  proved require is_padded(rows), mask >= size
  claim keeps_from(state, rows, old rows, 0, 0), 0 <= result <= state - spare
  claim shows(rows, result, face_bits(sides), old rows, mask, sides)

  guess_word(edit rows)
  spec guessed = rows
  scaled = scale(edit rows, sides, rough)
  first = scaled + 33 - sides.bit_width()
  if is_in_doubt(rows, scaled, first, mask) {
    proof dice_are_kept(rows, old rows)
    exact_word(edit rows)
    spec exact = rows
    _ = scale(edit rows, sides, 0)
    prove every lane: Lane {
      value(rows, first, sides.bit_width(), lane) == dice_in(old rows, lane).face(sides)
    } by {
      exact_face(rows, scaled, exact, sides, sides.bit_width(), lane)
    }
  } else {
    prove every lane: Lane {
      if bit_at(old rows, mask, lane) {
        value(rows, first, sides.bit_width(), lane) == dice_in(old rows, lane).face(sides)
      }
    } by {
      guess_is_sure(
        rows,
        scaled + rough,
        drawn_from(guessed, rough, lane),
        dice_in(old rows, lane),
        sides,
        sides.bit_width(),
        lane,
      )
    }
  }

  first
}

// Writes the face that such a die would show next, counted from 0, in the lanes where the mask is
// on.
pub fn face(edit rows: [Row], out: Place, mask: Place, sides: Sides) {
  require out >= size, mask >= size
  proved require is_padded(rows)
  claim keeps_from(state, rows, old rows, out, face_bits(sides))
  claim shows(rows, out, face_bits(sides), old rows, mask, sides)

  first = find_face(edit rows, mask, sides)
  spec found = rows
  for bit in 0..face_bits(sides) {
    invariant every done in 0..bit { rows.get(out + done) == found[first + done] }

    rows[out + bit] = rows[first + bit]
  }
}

// A draw can show these dice without the word leaving the registers. Halving a face gives that of a
// die with half the sides, so they cover all the usual ones. `first` is where each goes in its
// rows.
pub table Common | sides: Sides | first: Place {
  d8             | 8            | 0
  d12            | 12           | 3
  d20            | 20           | 7
}

pub const common_rows = 12

// Returns the die that shows this one's face in its high bits.
pub fn Common.covering(sides: Sides) -> Common? {
  Common.all.first_where(die => die.sides % sides == 0 and (die.sides / sides).is_power_of_two())
}

// Says that the rows at `out` have the face of any word that this guess could be of, unless the
// lane is in doubt.
spec fn is_sure(rows: [Row], out: Int, high: [Row], doubt: Row, die: Common) -> Bool {
  every lane: Lane {
    every dice: Dice {
      if is_guess(value(high, 0, 32 - rough, lane), dice.word()) and not row.bit(doubt, lane) {
        value(rows, out, face_bits(die.sides), lane) == dice.face(die.sides)
      }
    }
  }
}

// Writes the guessed word's top bits, which are a d8's face. Returns the lanes in which it's in
// doubt.
inline fn try_d8(edit out: [Row], high: [Row; 32 - rough]) -> Row {
  proved require out.size == 3
  claim is_sure(out, 0, high, result, :d8)

  var doubt = row.on
  for bit in lowest_sure - rough..high.size - 3 {
    invariant every lane: Lane {
      row.bit(doubt, lane) == are_all_on(high, lowest_sure - rough, bit, lane)
    }

    doubt = row.both(doubt, high[bit])
  }

  for bit in 0..3 { out[bit] = high[high.size - 3 + bit] }
  proof common_is_sure(out, high, high, doubt, :d8)
  doubt
}

// Does that for a die whose sides have two set bits, `gap` apart. Its face is the high bits of the
// guessed word plus itself shifted right that far.
inline fn try_face(edit out: [Row], high: [Row; 32 - rough], gap: Int) -> Row {
  proved require 1 <= gap <= 2, out.size == 3 + gap
  claim is_sure(out, 0, high, result, if gap == 1 { :d12 } else { :d20 })

  proof row.constants()
  var carry = row.off, doubt = row.on
  spec var sums = [row.off; 33 - rough]
  first = high.size + 1 - out.size
  for bit in 0..high.size {
    invariant is_sum_of(sums, 0, carry, high, 0, high, gap, bit)
    invariant every lane: Lane {
      row.bit(doubt, lane) == are_all_on(sums, lowest_sure - rough, min(bit, first), lane)
    }

    sum = row.add(high[bit], high.get(bit + gap) else row.off, edit carry)
    spec sums[bit] = sum
    if bit >= first {
      out[bit - first] = sum
    } else if rough + bit >= lowest_sure {
      doubt = row.both(doubt, sum)
    }
  }

  out[out.size - 1] = carry
  spec sums[32 - rough] = carry

  proof common_is_sure(out, sums, high, doubt, if gap == 1 { :d12 } else { :d20 })
  doubt
}

// Says that the first `done` of the common dice show their faces, if they're wanted.
spec fn shows_common(
  now: [Row],
  out: Int,
  was: [Row],
  mask: Int,
  wanted: [Bool; 3],
  done: Int,
) -> Bool {
  (done < 1 or not wanted[0] or shows(now, out + Common.d8.first, 3, was, mask, 8))
    and (done < 2 or not wanted[1] or shows(now, out + Common.d12.first, 4, was, mask, 12))
    and (done < 3 or not wanted[2] or shows(now, out + Common.d20.first, 5, was, mask, 20))
}

// Returns the lanes in which any of the faces is in doubt.
inline fn try_common(edit faces: [Row], high: [Row; 32 - rough], wanted: [Bool; 3]) -> Row {
  proved require faces.size == common_rows
  claim if wanted[0] { is_sure(faces, 0, high, result, :d8) }
  claim if wanted[1] { is_sure(faces, 3, high, result, :d12) }
  claim if wanted[2] { is_sure(faces, 7, high, result, :d20) }

  var doubt = row.off
  if wanted[0] { doubt = try_d8(edit faces[..3], high) }
  if wanted[1] {
    doubt = row.either(doubt, try_face(edit faces[3..7], high, 1))
  }

  if wanted[2] {
    doubt = row.either(doubt, try_face(edit faces[7..12], high, 2))
  }

  doubt
}

// Writes the faces of the common dice that are wanted, and moves the dice on where the mask is on.
pub simd fn draw(edit rows: [Row], out: Place, mask: Place, wanted: [Bool; 3]) {
  require rows.size >= size, is_room(out, common_rows, mask)
  proved require is_padded(rows)
  claim keeps_from(size, rows, old rows, out, common_rows), has_rolled(rows, old rows, mask)
  claim shows_common(rows, out, old rows, mask, wanted, 3)

  high = guess(rows)
  doubt = try_common(edit rows[out..Int(out) + common_rows], high, wanted)
  if row.is_any_on(row.both(doubt, rows[mask])) {
    for at, die in Common.all {
      invariant keeps_from(state, rows, old rows, out, common_rows)
      invariant shows_common(rows, out, old rows, mask, wanted, at)

      proof dice_are_kept(rows, old rows)
      if wanted[at] { face(edit rows, out + die.first, mask, die.sides) }
    }
  }

  prove shows_common(rows, out, old rows, mask, wanted, 3)
  proof dice_are_kept(rows, old rows)
  advance(edit rows, mask)
}

// Returns how many rows the total of several faces needs.
pub fn total_bits(count: Int, sides: Sides) -> Int { (count * (sides - 1)).bit_width() }

// Rolls several dice where the mask is on, and adds up their faces.
pub simd fn total(edit rows: [Row], out: Place, mask: Place, count: Int, sides: Sides) {
  require rows.size >= size, 0 <= count < 1 << 16, is_room(out, total_bits(count, sides), mask)
  proved require is_padded(rows)
  claim keeps_from(size, rows, old rows, out, total_bits(count, sides))
  claim has_totaled(rows, out, total_bits(count, sides), old rows, mask, count, sides)

  bits = total_bits(count, sides)
  rows[out..out + bits].fill(row.off)
  proof dice_are_kept(rows, old rows)
  prove every lane: Lane { value(rows, out, bits, lane) == 0 }

  for _done in 0..count {
    invariant keeps_from(size, rows, old rows, out, bits)
    invariant has_totaled(rows, out, bits, old rows, mask, _done, sides)

    spec before = rows
    prove (_done + 1) * (sides - 1) < 1 << bits, face_bits(sides) <= bits by {
      total_fits(_done, count, sides)
    }

    first = find_face(edit rows, mask, sides)
    prove every lane: Lane {
      value(rows, out, bits, lane) == value(before, out, bits, lane)
    }

    add_face(edit rows, out, bits, first, face_bits(sides))
    prove every lane: Lane {
      if bit_at(old rows, mask, lane) {
        value(rows, out, bits, lane) == dice_in(old rows, lane).total(_done + 1, sides)
      }
    }

    proof dice_are_kept(rows, before)
    advance(edit rows, mask)
  }
}

// Says that the dice have made these rolls where the mask was on, and none elsewhere, and that
// their total is at `out`.
spec fn has_totaled(
  now: [Row],
  out: Int,
  bits: Int,
  was: [Row],
  mask: Int,
  rolls: Int,
  sides: Sides,
) -> Bool {
  every lane: Lane {
    own = dice_in(was, lane)
    if bit_at(was, mask, lane) {
      dice_in(now, lane) == own.after(rolls)
        and value(now, out, bits, lane) == own.total(rolls, sides)
    } else {
      dice_in(now, lane) == own
    }
  }
}

inline fn add_face(edit rows: [Row], out: Place, bits: Int, face: Int, face_size: Int) {
  proved require 0 <= face_size <= bits, face + face_size <= out
  claim same_but(rows, old rows, out, bits)
  claim every lane: Lane {
    sum = value(old rows, out, bits, lane) + value(old rows, face, face_size, lane)
    if sum < 1 << bits { value(rows, out, bits, lane) == sum }
  }

  proof row.constants()
  var carry = row.off
  for bit in 0..bits {
    invariant same_but(rows, old rows, out, bit)
    invariant every lane: Lane {
      row.is_sum(
        rows,
        out,
        bit,
        carry,
        value(old rows, out, bit, lane) + value(old rows, face, min(bit, face_size), lane),
        lane,
      )
    }

    y = if bit < face_size { copy rows[face + bit] } else { row.off }
    rows[out + bit] = row.add(y, rows[out + bit], edit carry)
  }
}

inline fn scale_by_own(edit rows: [Row], sides: Place, bits: Int, lowest: Int) {
  require rows.size >= size
  proved require is_padded(rows), 0 <= lowest <= rough, sides >= size, bits >= 1
  claim same_but(rows, old rows, product, 33)
  claim every lane: Lane {
    is_scaled(rows, product, old rows, lowest, value(old rows, sides, bits, lane), bits - 1, lane)
  }

  ones = copy rows[sides]
  for bit in lowest..32 {
    invariant every lane: Lane {
      value(rows, product + lowest, bit - lowest, lane)
        == if row.bit(ones, lane) { value(old rows, drawn + lowest, bit - lowest, lane) } else { 0 }
    }

    rows[product + bit] = row.both(rows[drawn + bit], ones)
  }

  rows[product + 32] = row.off
  for bit in 1..bits {
    invariant every lane: Lane {
      is_scaled(rows, product, old rows, lowest, value(old rows, sides, bit, lane), bit - 1, lane)
    }

    spec before = rows
    mask = copy rows[sides + bit]
    add_drawn(edit rows, product + 1, mask, lowest)
    prove every lane: Lane {
      is_scaled(rows, product, old rows, lowest, value(old rows, sides, bit + 1, lane), bit, lane)
    } by {
      scaled_further(
        rows,
        before,
        old rows,
        product,
        lowest,
        value(old rows, sides, bit, lane),
        bit - 1,
        1,
        mask,
        lane,
      )
    }
  }
}

// Rolls a die whose number of sides differs from lane to lane. Returns where the face's rows begin,
// and there are as many of them as `sides` has.
pub simd fn roll_own_die(edit rows: [Row], mask: Place, sides: Place, bits: Int) -> Int {
  require rows.size >= size, 1 <= bits <= spare, mask >= size, sides >= size
  proved require is_padded(rows)
  claim keeps_from(size, rows, old rows, 0, 0), has_rolled(rows, old rows, mask)
  claim shows_own(rows, result, bits, old rows, mask, sides)

  guess_word(edit rows)
  spec guessed = rows

  scale_by_own(edit rows, sides, bits, rough)
  first = product + 33 - bits
  if is_in_doubt(rows, product, first, mask) {
    proof dice_are_kept(rows, old rows)
    exact_word(edit rows)
    spec exact = rows

    scale_by_own(edit rows, sides, bits, 0)
    prove every lane: Lane {
      value(rows, first, bits, lane) == own_face(old rows, sides, bits, lane)
    } by {
      exact_face(rows, product, exact, value(old rows, sides, bits, lane), bits, lane)
    }
  } else {
    prove every lane: Lane {
      if bit_at(old rows, mask, lane) {
        value(rows, first, bits, lane) == own_face(old rows, sides, bits, lane)
      }
    } by {
      guess_is_sure(
        rows,
        product + rough,
        drawn_from(guessed, rough, lane),
        dice_in(old rows, lane),
        value(old rows, sides, bits, lane),
        bits,
        lane,
      )
    }
  }

  proof dice_are_kept(rows, old rows)
  advance(edit rows, mask)
  first
}

spec fn own_face(rows: [Row], sides: Int, bits: Int, lane: Lane) -> Int {
  dice_in(rows, lane).face(value(rows, sides, bits, lane))
}

spec fn shows_own(now: [Row], out: Int, bits: Int, was: [Row], mask: Int, sides: Int) -> Bool {
  every lane: Lane {
    if bit_at(was, mask, lane) {
      value(now, out, bits, lane) == own_face(was, sides, bits, lane)
    }
  }
}
