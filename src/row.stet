// A row holds one bit for each of many battles, in that battle's lane. A number takes a row for
// each of its bits, so small numbers cost little, and one vector instruction serves 512 battles.
part proofs/lane_words

import masks

// Rows twice as wide spread the cost of decoding a step, but lose as much by outgrowing the cache.
pub const words = 16
pub const width = 32 * words

pub type Word = Int where 0 <= it < words
pub type Lane = Int where 0 <= it < width

// Lane n is bit `n / words` of word `n % words`.
pub type Row = [u32; words]

// A position in a list of rows.
pub type Place = u32

pub const off: Row = [0; words]
pub const on: Row = [0xffff_ffff; words]

pub inline fn of(word: fn(Word) -> u32) -> Row {
  var row = [u32(0); words]
  for k in 0..words { row[k] = word(k) }
  row
}

// The claims are about one battle at a time. This is its bit of a row.
pub spec fn bit(row: Row, lane: Lane) -> Bool {
  opaque
  (row[lane % words] >> (lane / words)) & 1 == 1
}

pub spec fn digit(row: Row, lane: Lane) -> Int { Int(bit(row, lane)) }

pub spec fn bit_at(rows: [Row], place: Int, lane: Lane) -> Bool {
  0 <= place < rows.size and bit(rows[place], lane)
}

// The battle's number in `size` rows, whose lowest bit is at `first`.
pub spec fn value(rows: [Row], first: Int, size: Int, lane: Lane) -> Int {
  claim 0 <= result < 1 << max(size, 0)

  if size <= 0 { return 0 }
  value(rows, first, size - 1, lane) + worth(bit_at(rows, first + size - 1, lane), size - 1)
}

pub spec fn word_at(rows: [Row], first: Int, lane: Lane) -> u32 {
  u32(value(rows, first, 32, lane))
}

pub spec fn worth(is_set: Bool, position: Int) -> Int {
  if is_set and position >= 0 { 1 << position } else { 0 }
}

pub proof fn same_value(xs: [Row], x: Int, ys: [Row], y: Int, size: Int, lane: Lane) {
  about value(xs, x, size, lane), value(ys, y, size, lane)
  claim if every i in 0..size { bit_at(xs, x + i, lane) == bit_at(ys, y + i, lane) } {
    value(xs, x, size, lane) == value(ys, y, size, lane)
  }
}

pub proof fn zero_value(rows: [Row], first: Int, size: Int, lane: Lane) {
  claim if every i in 0..size { not bit_at(rows, first + i, lane) } {
    value(rows, first, size, lane) == 0
  }
}

pub proof fn full_value(rows: [Row], first: Int, size: Int, lane: Lane) {
  require size >= 0
  claim if every i in 0..size { bit_at(rows, first + i, lane) } {
    value(rows, first, size, lane) == (1 << size) - 1
  }
}

pub proof fn split_value(rows: [Row], first: Int, low: Int, high: Int, lane: Lane) {
  require low >= 0, high >= 0
  claim value(rows, first, low + high, lane)
    == value(rows, first, low, lane) + value(rows, first + low, high, lane) * (1 << low)

  if high > 0 {
    split_value(rows, first, low, high - 1, lane)
    shift_of_sum(low, high - 1)
  }
}

// Says that the first `size` bits of a sum, and what they carry, come to `total`.
pub spec fn is_sum(rows: [Row], first: Int, size: Int, carry: Row, total: Int, lane: Lane) -> Bool {
  value(rows, first, size, lane) + worth(bit(carry, lane), size) == total
}

// Says that only these rows may have changed.
pub spec fn same_but(now: [Row], was: [Row], first: Int, size: Int) -> Bool {
  now.size == was.size
    and every at in 0..was.size { first <= at < first + size or now[at] == was[at] }
}

pub proof fn constants() {
  claim every lane: Lane { bit(on, lane) and not bit(off, lane) }
}

pub inline fn both(x: Row, y: Row) -> Row {
  claim every lane: Lane { bit(result, lane) == (bit(x, lane) and bit(y, lane)) }

  of(k => x[k] & y[k])
}

pub inline fn either(x: Row, y: Row) -> Row {
  claim every lane: Lane { bit(result, lane) == (bit(x, lane) or bit(y, lane)) }

  of(k => x[k] | y[k])
}

pub inline fn unless(x: Row, y: Row) -> Row {
  claim every lane: Lane { bit(result, lane) == (bit(x, lane) and not bit(y, lane)) }

  of(k => x[k] & ~y[k])
}

pub inline fn differ(x: Row, y: Row) -> Row {
  claim every lane: Lane { bit(result, lane) == (bit(x, lane) != bit(y, lane)) }

  of(k => x[k] ^ y[k])
}

pub inline fn inverse(x: Row) -> Row {
  claim every lane: Lane { bit(result, lane) != bit(x, lane) }

  of(k => ~x[k])
}

pub inline fn select(mask: Row, if_on: Row, if_off: Row) -> Row {
  claim every lane: Lane {
    bit(result, lane) == if bit(mask, lane) { bit(if_on, lane) } else { bit(if_off, lane) }
  }

  of(k => (mask[k] & if_on[k]) | (~mask[k] & if_off[k]))
}

// Flips the row's bits in the lanes where both `change` and the mask are on.
pub inline fn flipped(row: Row, change: Row, mask: Row) -> Row {
  claim every lane: Lane {
    (bit(result, lane) != bit(row, lane)) == (bit(change, lane) and bit(mask, lane))
  }

  of(k => row[k] ^ (change[k] & mask[k]))
}

// Sets the row's bits in the lanes where the mask is on, and `also` is.
pub inline fn store(edit row: Row, bits: Row, mask: Row, also: Row = on) {
  claim every lane: Lane {
    bit(row, lane)
      == if bit(mask, lane) and bit(also, lane) { bit(bits, lane) } else { bit(old row, lane) }
  }

  row = select(both(mask, also), bits, row)
}

// These two are the low and the high bit of x + y + z.
pub inline fn parity(x: Row, y: Row, z: Row) -> Row {
  claim every lane: Lane {
    bit(result, lane) == ((bit(x, lane) != bit(y, lane)) != bit(z, lane))
  }

  of(k => x[k] ^ y[k] ^ z[k])
}

pub inline fn majority(x: Row, y: Row, z: Row) -> Row {
  claim every lane: Lane {
    bit(result, lane) == (digit(x, lane) + digit(y, lane) + digit(z, lane) >= 2)
  }

  of(k => (x[k] & y[k]) | (z[k] & (x[k] | y[k])))
}

// Returns that bit of `x + y + carry`, and moves the carry on. It gets the carry from the answer,
// so that y's register is free to be overwritten.
pub inline fn add(x: Row, y: Row, edit carry: Row) -> Row {
  claim every lane: Lane {
    digit(result, lane) + 2 * digit(carry, lane)
      == digit(x, lane) + digit(y, lane) + digit(old carry, lane)
  }

  sum = parity(x, y, carry)
  carry = of(k => (x[k] & carry[k]) | (~sum[k] & (x[k] | carry[k])))
  sum
}

pub inline fn is_any_on(row: Row) -> Bool {
  claim result or every lane: Lane { not bit(row, lane) }

  masks.bitmask_x16(k => row[k] != 0) != 0
}

// The lanes in the first `size` bits of word k, and those of the words before it.
spec fn lanes_up_to(k: Int, size: Int) -> [Lane] {
  decreases (max(k, 0), max(size, 0))

  if k < 0 or k >= words or size > 32 { return [] }
  if size > 0 {
    return lanes_up_to(k, size - 1) + [Lane((size - 1) * words + k)]
  }

  if k == 0 { [] } else { lanes_up_to(k - 1, 32) }
}

pub spec fn all_lanes() -> [Lane] {
  opaque

  claim every lane: Lane { result.count_of(lane) == 1 } by { listed_once(words - 1, 32, lane) }

  lanes_up_to(words - 1, 32)
}

proof fn listed_once(k: Word, size: Int, lane: Lane) {
  require 0 <= size <= 32
  decreases (k, size)
  claim lanes_up_to(k, size).count_of(lane)
    == Int(lane % words < k or (lane % words == k and lane / words < size))

  if size > 0 { listed_once(k, size - 1, lane) }
  if size == 0 and k > 0 { listed_once(k - 1, 32, lane) }
}

spec fn ones_below(word: u32, size: Int) -> Int {
  if size <= 0 {
    0
  } else if size >= 32 {
    word.count_ones()
  } else {
    (word & u32((1 << size) - 1)).count_ones()
  }
}

proof fn one_more_bit(word: u32, at: Int) {
  require 0 <= at < 32
  claim ones_below(word, at + 1) == ones_below(word, at) + ((word >> at) & 1)
}

proof fn word_is_counted(row: Row, k: Word, size: Int) {
  require 0 <= size <= 32
  claim lanes_up_to(k, size).count(lane => bit(row, lane))
    == lanes_up_to(k, 0).count(lane => bit(row, lane)) + ones_below(row[k], size)

  if size > 0 {
    word_is_counted(row, k, size - 1)
    one_more_bit(row[k], size - 1)
  }
}

pub simd fn count(row: Row) -> Int {
  claim result == all_lanes().count(lane => bit(row, lane))

  var total = 0
  for k in 0..words {
    invariant total == lanes_up_to(k - 1, 32).count(lane => bit(row, lane))

    proof word_is_counted(row, k, 32)
    total += row[k].count_ones()
  }

  total
}

pub fn is_on(row: Row, lane: Lane) -> Bool {
  claim result == bit(row, lane)

  (row[lane % words] >> (lane / words)) & 1 == 1
}

// Returns a row that's on in its first `lanes` lanes.
pub fn first_lanes(lanes: Int) -> Row {
  require 0 <= lanes <= width
  claim every lane: Lane { bit(result, lane) == (lane < lanes) }

  of(k => u32((1 << ((lanes - k + words - 1) / words)) - 1))
}

pub spec fn all_on(row: Row) -> [Lane] {
  opaque

  claim every lane: Lane { result.count_of(lane) == digit(row, lane) }

  all_lanes().filter(lane => bit(row, lane))
}

// Lists the lanes that are on, each just once.
pub fn lanes_on(row: Row) -> List<Lane> {
  claim result == all_on(row)

  var lanes = List<Lane>()
  lanes.reserve(width)
  for k in 0..words {
    invariant lanes == on_up_to(row, k - 1, 32)

    var left = row[k]
    spec var done = 0
    while left != 0 {
      invariant 0 <= done <= 32 and left == bits_from(row[k], done)
      invariant lanes == on_up_to(row, k, done)

      proof next_lane(row, k, done)
      lanes.push(left.trailing_zeros() % 32 * words + k)
      spec done = left.trailing_zeros() + 1
      left &= left - 1
    }

    proof next_lane(row, k, done)
  }

  lanes
}

// Reads one lane's number, whose lowest bit is in the first row.
pub fn number(bits: [Row], lane: Lane) -> Int {
  claim result == value(bits, 0, bits.size, lane)

  var total = 0
  for at, row in reverse bits {
    invariant total == value(bits, at, bits.size - at, lane)

    proof split_value(bits, at, 1, bits.size - at - 1, lane)
    total = 2 * total + Int(is_on(row, lane))
  }

  total
}

type Position = Int where 0 <= it < 32

pub spec fn has_bit(word: u32, at: Int) -> Bool {
  opaque
  0 <= at < 32 and (word >> at) & 1 == 1
}

// The bits in the low half of each pair of groups of this size.
inline fn low_halves(size: Int) -> u32 {
  match size {
    16 => 0x0000_ffff
    8 => 0x00ff_00ff
    4 => 0x0f0f_0f0f
    2 => 0x3333_3333
    else => 0x5555_5555
  }
}

// Swaps the high `size` bits of each pair of such groups in x with the low ones in y.
inline fn exchange(edit x: Row, edit y: Row, size: Int) {
  claim is_exchanged(x, y, old x, old y, size)

  (from_x, from_y) = (of(k => x[k] >> size), of(k => y[k] <<% size))
  x = select([low_halves(size); words], x, from_y)
  y = select([low_halves(size); words], from_x, y)
}

// Transposes the bytes of four words that are 8 rows apart.
inline fn transpose_bytes(edit rows: [Row], first: Int) {
  require rows.size == 32, 0 <= first < 8
  claim every i: Position { i % 8 == first or rows[i] == (old rows)[i] }
  claim every k: Word {
    every i: Position {
      every at: Position {
        i % 8 != first
          or has_bit(rows[i][k], at)
            == has_bit((old rows)[at / 8 * 8 + i % 8][k], i / 8 * 8 + at % 8)
      }
    }
  }

  var a = rows[first], b = rows[first + 8], c = rows[first + 16], d = rows[first + 24]
  spec was = [a, b, c, d]
  exchange(edit a, edit c, 16)
  exchange(edit b, edit d, 16)
  spec halves = [a, b, c, d]
  exchange(edit a, edit b, 8)
  exchange(edit c, edit d, 8)
  spec now = [a, b, c, d]
  (rows[first], rows[first + 8], rows[first + 16], rows[first + 24]) = (a, b, c, d)
  proof bytes_are_transposed(now, halves, was)
}

// Transposes the bits of eight words, in each of their bytes.
inline fn transpose_bits(edit rows: [Row], group: Int) {
  require rows.size == 32, 0 <= group < 4
  claim every i: Position { i / 8 == group or rows[i] == (old rows)[i] }
  claim every k: Word {
    every i: Position {
      every at: Position {
        i / 8 != group
          or has_bit(rows[i][k], at)
            == has_bit((old rows)[i / 8 * 8 + at % 8][k], at / 8 * 8 + i % 8)
      }
    }
  }

  edit part = rows[8 * group..8 * group + 8]
  var a = part[0], b = part[1], c = part[2], d = part[3]
  var e = part[4], f = part[5], g = part[6], h = part[7]

  spec was = [a, b, c, d, e, f, g, h]
  exchange(edit a, edit e, 4)
  exchange(edit b, edit f, 4)
  exchange(edit c, edit g, 4)
  exchange(edit d, edit h, 4)

  spec nibbles = [a, b, c, d, e, f, g, h]
  exchange(edit a, edit c, 2)
  exchange(edit b, edit d, 2)
  exchange(edit e, edit g, 2)
  exchange(edit f, edit h, 2)

  spec pairs = [a, b, c, d, e, f, g, h]
  exchange(edit a, edit b, 1)
  exchange(edit c, edit d, 1)
  exchange(edit e, edit f, 1)
  exchange(edit g, edit h, 1)

  spec now = [a, b, c, d, e, f, g, h]
  (part[0], part[1], part[2], part[3]) = (a, b, c, d)
  (part[4], part[5], part[6], part[7]) = (e, f, g, h)
  proof bits_are_transposed(now, pairs, nibbles, was)
}

// Turns 32 rows into a word for each lane, at `rows[lane / words][lane % words]`, or back again.
pub simd fn transpose(edit rows: [Row]) {
  require rows.size == 32
  claim every lane: Lane {
    rows[lane / words][lane % words] == word_at(old rows, 0, lane)
  } by {
    is_turned(old rows, rows, lane)
  }

  claim every lane: Lane {
    (old rows)[lane / words][lane % words] == word_at(rows, 0, lane)
  } by {
    is_turned(rows, old rows, lane)
  }

  for first in 0..8 {
    invariant every i: Position { i % 8 < first or rows[i] == (old rows)[i] }
    invariant every k: Word {
      every i: Position {
        every at: Position {
          i % 8 >= first
            or has_bit(rows[i][k], at)
              == has_bit((old rows)[at / 8 * 8 + i % 8][k], i / 8 * 8 + at % 8)
        }
      }
    }

    transpose_bytes(edit rows, first)
  }

  spec halfway = rows
  for group in 0..4 {
    invariant every i: Position { i / 8 < group or rows[i] == halfway[i] }
    invariant every k: Word {
      every i: Position {
        every at: Position {
          i / 8 >= group
            or has_bit(rows[i][k], at)
              == has_bit(halfway[i / 8 * 8 + at % 8][k], at / 8 * 8 + i % 8)
        }
      }
    }

    transpose_bits(edit rows, group)
  }

  prove every k: Word {
    every i: Position {
      every at: Position { has_bit(rows[i][k], at) == has_bit((old rows)[at][k], i) }
    }
  }
}

// Does that to the 32 rows at `first`.
pub inline fn transpose_at(edit rows: [Row], first: Size) {
  require first + 32 <= rows.size
  claim same_but(rows, old rows, first, 32)
  claim every lane: Lane {
    rows[first + lane / words][lane % words] == word_at(old rows, first, lane)
  }

  claim every lane: Lane {
    (old rows)[first + lane / words][lane % words] == word_at(rows, first, lane)
  }

  transpose(edit rows[first..first + 32])
}
