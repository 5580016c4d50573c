// Every lane's `Dice`, with a row for each of their 128 bits. They take up a machine's first rows.
import ./dice { Dice, Sides }
import ./row { Lane, Place, Row }

// `drawn` has the last word that each lane drew, and `product` has 33 bits of a multiple of it.
// Each is followed by rows that stay off, so that reading from further along shifts it right.
const drawn = 0
const product = drawn + 32 + spare
const spare = 10

// The dice's four words. These are the last rows here, so that a battle's other state can follow.
pub const state = product + 33 + spare
const a = state
const b = state + 32
const c = state + 64
const d = state + 96
pub const size = state + 128

// Gives lane n the dice of battle `first + n`, as words that are yet to be transposed.
pub simd fn seed(edit rows: [Row], seed: u64, first: Int) {
  require rows.size >= size, 0 <= first <= Int.max_value() - row.width

  for j in 0..32 {
    for k in 0..row.words {
      own = Dice(seed, first + j * row.words + k)
      (rows[a + j][k], rows[b + j][k]) = (own.a, own.b)
      (rows[c + j][k], rows[d + j][k]) = (own.c, own.d)
    }
  }
}

pub fn of(rows: [Row], lane: Lane) -> Dice {
  words = [a, b, c, d].map(first => u32(row.number(rows[first..first + 32], lane)))
  Dice { a: words[0], b: words[1], c: words[2], d: words[3] }
}

// Works out every lane's next word, but only moves the dice on where the mask is on.
pub simd fn draw(edit rows: [Row], take mask: Row) {
  require rows.size >= size

  var carry = row.off
  for bit in 0..32 {
    (x, y) = (copy rows[a + bit], copy rows[d + bit])
    rows[drawn + (bit + 7) % 32] = row.parity(x, y, carry)
    carry = row.majority(x, y, carry)
  }

  carry = row.off
  for bit in 0..32 {
    (x, y) = (copy rows[a + bit], copy rows[drawn + bit])
    rows[drawn + bit] = row.parity(x, y, carry)
    carry = row.majority(x, y, carry)
  }

  advance(edit rows, mask)
}

// This goes through the bits 11 at a time, since that's how far d rotates. The bit of b that's
// shifted up by 9 then comes five steps later, so only the first five have to be kept.
inline fn advance(edit rows: [Row], mask: Row) {
  var early = [row.off; 5], old_d = rows[d]
  for step in 0..5 { early[step] = rows[b + step * 11 % 32] }
  for step in 0..32 {
    (bit, next) = (step * 11 % 32, (step + 1) * 11 % 32)
    (old_a, old_b, old_c) = (copy rows[a + bit], copy rows[b + bit], copy rows[c + bit])
    shifted = if bit < 9 {
      row.off
    } else if step < 27 {
      rows[b + bit - 9]
    } else {
      early[step - 27]
    }

    mixed = row.both(row.differ(old_d, old_b), mask)
    rows[a + bit] = row.differ(old_a, mixed)
    rows[b + bit] = row.differ(old_b, row.both(row.differ(old_c, old_a), mask))
    rows[c + bit] = row.differ(old_c, row.both(row.differ(old_a, shifted), mask))
    old_d = rows[d + next]
    rows[d + next] = row.either(row.unless(old_d, mask), mixed)
  }
}

// Returns how many rows a face needs, when faces are counted from 0.
pub fn face_bits(sides: Sides) -> Int { (sides - 1).bit_width() }

// Sets `product` to the number at `from`, plus the drawn word where the mask is on. The rows below
// `lowest` aren't written.
inline fn add_drawn(edit rows: [Row], from: Int, mask: Row, lowest: Int) {
  require rows.size >= size, 0 <= from <= product + spare

  var carry = row.off
  for bit in 0..32 {
    (x, y) = (copy rows[from + bit], row.both(rows[drawn + bit], mask))
    if bit >= lowest { rows[product + bit] = row.parity(x, y, carry) }
    carry = row.majority(x, y, carry)
  }

  rows[product + 32] = carry
}

// Multiplies the drawn word by the number of sides, a set bit at a time, dropping low bits as it
// goes. Returns where the face begins, which is counted from 0.
inline fn scale(edit rows: [Row], sides: Sides) -> Int {
  var left = sides >> sides.trailing_zeros(), from = drawn
  while left > 1 {
    gap = (left - 1).trailing_zeros()
    left >>= gap
    if left > 1 {
      add_drawn(edit rows, from + gap, row.on, 0)
    } else {
      add_drawn(edit rows, from + gap, row.on, 33 - spare)
    }

    from = product
  }

  from + 33 - sides.bit_width()
}

// Writes the face that the drawn word shows on such a die.
pub simd fn face(edit rows: [Row], out: Place, sides: Sides) {
  require rows.size >= size

  first = scale(edit rows, sides)
  for bit in 0..face_bits(sides) { rows[out + bit] = rows[first + bit] }
}

// Returns how many rows the total of several faces needs.
pub fn total_bits(count: Int, sides: Sides) -> Int { (count * (sides - 1)).bit_width() }

// Rolls several dice where the mask is on, and adds up their faces.
pub simd fn total(edit rows: [Row], out: Place, take mask: Row, count: Int, sides: Sides) {
  require rows.size >= size

  bits = total_bits(count, sides)
  rows[out..out + bits].fill(row.off)
  for _ in 0..count {
    draw(edit rows, mask)
    first = scale(edit rows, sides)
    var carry = row.off
    for bit in 0..bits {
      x = copy rows[out + bit]
      y = if bit < face_bits(sides) { copy rows[first + bit] } else { row.off }
      rows[out + bit] = row.parity(x, y, carry)
      carry = row.majority(x, y, carry)
    }
  }
}

// This is `face` for a die whose number of sides differs from lane to lane. Returns where the
// face's rows begin, and there are as many of them as `sides` has.
pub simd fn face_of_own_die(edit rows: [Row], sides: Place, bits: Int) -> Int {
  require rows.size >= size, 2 <= bits <= spare

  lowest = copy rows[sides]
  for bit in 1..32 { rows[product + bit] = row.both(rows[drawn + bit], lowest) }
  rows[product + 32] = row.off
  for bit in 1..bits - 1 { add_drawn(edit rows, product + 1, copy rows[sides + bit], 0) }
  add_drawn(edit rows, product + 1, copy rows[sides + bits - 1], 33 - spare)
  product + 33 - bits
}
