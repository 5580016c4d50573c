// How a lane's bits of 32 rows make a word, and why a transpose turns one into the other.
part of row

proof fn bit_of_sum(word: u32, low: Int, is_on: Bool, high: Int, i: Int) {
  require 0 <= i < 32, 0 <= low < 1 << i, high >= 0
  require word == low + worth(is_on, i) + high * (1 << (i + 1))
  claim has_bit(word, i) == is_on
}

pub proof fn bit_of_word(rows: [Row], first: Int, i: Int, lane: Lane) {
  require 0 <= i < 32
  claim has_bit(word_at(rows, first, lane), i) == bit_at(rows, first + i, lane)

  split_value(rows, first, i + 1, 31 - i, lane)
  (low, high) = (value(rows, first, i, lane), value(rows, first + i + 1, 31 - i, lane))
  bit_of_sum(word_at(rows, first, lane), low, bit_at(rows, first + i, lane), high, i)
}

pub proof fn same_words(x: u32, y: u32) {
  claim if every i in 0..32 { has_bit(x, i) == has_bit(y, i) } { x == y }
}

proof fn exchanged(x: u32, y: u32, size: Int, at: Position) {
  spec low = low_halves(size)

  require size is 1 | 2 | 4 | 8 | 16

  claim has_bit((low & x) | (~low & (y <<% size)), at)
    == if at & size == 0 { has_bit(x, at) } else { has_bit(y, at - size) }

  claim has_bit((low & (x >> size)) | (~low & y), at)
    == if at & size == 0 { has_bit(x, at + size) } else { has_bit(y, at) }
}

spec fn is_exchanged(x: Row, y: Row, old_x: Row, old_y: Row, size: Int) -> Bool {
  opaque
  if size is not 1 | 2 | 4 | 8 | 16 { return true }
  low = low_halves(size)
  every k: Word {
    x[k] == (low & old_x[k]) | (~low & (old_y[k] <<% size))
      and y[k] == (low & (old_x[k] >> size)) | (~low & old_y[k])
  }
}

// Says that each row has been exchanged with the one that's `gap` from it.
spec fn are_exchanged(now: [Row], was: [Row], gap: Position, size: Int) -> Bool {
  now.size == was.size <= 8 and every i in 0..was.size {
    if i & gap == 0 {
      i + gap < was.size and is_exchanged(now[i], now[i + gap], was[i], was[i + gap], size)
    }
  }
}

// A position, with one of its bits replaced by one of another position's.
spec fn traded(own: Position, own_bit: Position, other: Position, other_bit: Position) -> Position {
  opaque
  if other & other_bit == 0 { own - (own & own_bit) } else { own | own_bit }
}

spec fn cell(rows: [Row], k: Word, i: Int, at: Int) -> Bool {
  0 <= i < rows.size and has_bit(rows[i][k], at)
}

// An exchange trades a bit of the row's number for a bit of the position in the word.
proof fn came_from(
  now: [Row],
  was: [Row],
  gap: Position,
  size: Position,
  k: Word,
  i: Position,
  at: Position,
) {
  require gap is 1 | 2 | 4,
    size is 1 | 2 | 4 | 8 | 16,
    i < now.size,
    are_exchanged(now, was, gap, size)
  claim traded(i, gap, at, size) < now.size
  claim cell(now, k, i, at) == cell(was, k, traded(i, gap, at, size), traded(at, size, i, gap))

  low = if i & gap == 0 { i } else { i - gap }
  prove traded(i, gap, at, size) == if at & size == 0 { low } else { low + gap }
  prove traded(at, size, i, gap)
    == at - (if at & size == 0 { 0 } else { size }) + (if i & gap == 0 { 0 } else { size })
  rows_exchanged(now[low], now[low + gap], was[low], was[low + gap], size, k, at)
}

proof fn rows_exchanged(x: Row, y: Row, old_x: Row, old_y: Row, size: Int, k: Word, at: Position) {
  require size is 1 | 2 | 4 | 8 | 16, is_exchanged(x, y, old_x, old_y, size)
  claim has_bit(x[k], at)
    == if at & size == 0 { has_bit(old_x[k], at) } else { has_bit(old_y[k], at - size) }
  claim has_bit(y[k], at)
    == if at & size == 0 { has_bit(old_x[k], at + size) } else { has_bit(old_y[k], at) }

  exchanged(old_x[k], old_y[k], size, at)
}

proof fn bytes_are_transposed(now: [Row], halves: [Row], was: [Row]) {
  require was.size == 4, are_exchanged(now, halves, 1, 8), are_exchanged(halves, was, 2, 16)
  claim every k: Word {
    every i in 0..4 {
      every at: Position {
        has_bit(now[i][k], at) == has_bit(was[at / 8][k], 8 * i + at % 8)
      }
    }
  } by {
    (j, bit) = (traded(i, 1, at, 8), traded(at, 8, i, 1))
    prove traded(j, 2, bit, 16) == at / 8 and traded(bit, 16, j, 2) == 8 * i + at % 8 by bits
    came_from(now, halves, 1, 8, k, i, at)
    came_from(halves, was, 2, 16, k, j, bit)
  }
}

proof fn bits_are_transposed(now: [Row], pairs: [Row], nibbles: [Row], was: [Row]) {
  require was.size == 8, are_exchanged(now, pairs, 1, 1), are_exchanged(pairs, nibbles, 2, 2)
  require are_exchanged(nibbles, was, 4, 4)
  claim every k: Word {
    every i in 0..8 {
      every at: Position {
        has_bit(now[i][k], at) == has_bit(was[at % 8][k], at / 8 * 8 + i)
      }
    }
  } by {
    (i1, at1) = (traded(i, 1, at, 1), traded(at, 1, i, 1))
    (i2, at2) = (traded(i1, 2, at1, 2), traded(at1, 2, i1, 2))
    prove traded(i2, 4, at2, 4) == at % 8 and traded(at2, 4, i2, 4) == at / 8 * 8 + i by bits
    came_from(now, pairs, 1, 1, k, i, at)
    came_from(pairs, nibbles, 2, 2, k, i1, at1)
    came_from(nibbles, was, 4, 4, k, i2, at2)
  }
}

proof fn is_turned(rows: [Row], turned: [Row], lane: Lane) {
  spec j = lane / words
  spec k = lane % words

  require rows.size == 32, turned.size == 32
  require every at: Position { has_bit(turned[j][k], at) == has_bit(rows[at][k], j) }

  claim turned[j][k] == word_at(rows, 0, lane)

  prove every at in 0..32 {
    has_bit(turned[j][k], at) == has_bit(word_at(rows, 0, lane), at)
  } by {
    bit_of_word(rows, 0, at, lane)
  }

  same_words(turned[j][k], word_at(rows, 0, lane))
}

spec fn on_up_to(row: Row, k: Int, size: Int) -> [Lane] {
  lanes_up_to(k, size).filter(lane => bit(row, lane))
}

spec fn bits_from(word: u32, at: Int) -> u32 {
  if 0 <= at < 32 { (word >> at) <<% at } else { 0 }
}

proof fn lowest_bit(word: u32, at: Position) {
  spec left = bits_from(word, at)
  claim if has_bit(word, at) {
    left != 0 and left.trailing_zeros() == at and left & (left - 1) == bits_from(word, at + 1)
  } else {
    left == bits_from(word, at + 1)
  }
}

// The lowest bit that's left of a word is the next lane that's on.
proof fn next_lane(row: Row, k: Word, done: Int) {
  spec left = bits_from(row[k], done)
  spec at = left.trailing_zeros()

  require 0 <= done <= 32
  decreases 32 - done

  claim if left == 0 {
    on_up_to(row, k, 32) == on_up_to(row, k, done)
  } else {
    left & (left - 1) == bits_from(row[k], at + 1)
      and on_up_to(row, k, at + 1) == on_up_to(row, k, done) + [Lane(at * words + k)]
  }

  if done < 32 {
    lowest_bit(row[k], done)
    prove bit(row, done * words + k) == has_bit(row[k], done)
    if not has_bit(row[k], done) { next_lane(row, k, done + 1) }
  }
}
