// One battle's dice. The generator is xoshiro128++, which needs only 32-bit sums, shifts and xors,
// so each vector lane can run its own copy.

pub const max_sides = 1000
pub type Sides = Int where 1 <= it <= max_sides

pub data Dice { a: u32, b: u32, c: u32, d: u32 }

const golden_gamma: u64 = 0x9e37_79b9_7f4a_7c15

// SplitMix64's finalizer. No two inputs give the same output.
fn scramble(word: u64) -> u64 {
  first = (word ^ (word >> 30)) *% 0xbf58_476d_1ce4_e5b9
  second = (first ^ (first >> 27)) *% 0x94d0_49bb_1331_11eb
  second ^ (second >> 31)
}

// Each battle takes its own two words of the seed's SplitMix64 sequence. Those two differ, so the
// state is never all zeros, where xoshiro would be stuck.
pub fn Dice.new(seed: u64, battle: Int) -> Dice {
  require battle >= 0

  start = scramble(seed) +% u64(battle) *% 2 *% golden_gamma
  low = scramble(start +% golden_gamma)
  high = scramble(start +% golden_gamma +% golden_gamma)
  Dice { a: u32.wrap(low), b: u32(low >> 32), c: u32.wrap(high), d: u32(high >> 32) }
}

fn Dice.next(edit self) -> u32 {
  bits = (@a +% @d).rotate_left(7) +% @a
  shifted = @b <<% 9
  @c ^= @a
  @d ^= @b
  @b ^= @c
  @a ^= @d
  @c ^= shifted
  @d = @d.rotate_left(11)
  bits
}

// These three say what the next roll will do. A face is counted from 0.
pub spec fn Dice.word(self) -> u32 {
  opaque
  var dice = self
  dice.next()
}

pub spec fn Dice.face(self, sides: Int) -> Int {
  opaque

  claim if sides > 0 { 0 <= result < sides }

  @word() * sides / (1 << 32)
}

pub spec fn Dice.moved_on(self) -> Dice {
  opaque
  var dice = self
  _ = dice.next()
  dice
}

pub spec fn Dice.after(self, rolls: Int) -> Dice {
  if rolls <= 0 { self } else { @after(rolls - 1).moved_on() }
}

pub spec fn Dice.total(self, rolls: Int, sides: Sides) -> Int {
  claim 0 <= result <= max(rolls, 0) * (sides - 1)

  if rolls <= 0 { 0 } else { @total(rolls - 1, sides) + @after(rolls - 1).face(sides) }
}

// A roll always takes one word, so that lanes never have to retry. That makes some faces likelier
// than others by one chance in 2^32, which no run is long enough to show.
pub fn Dice.roll(edit self, sides: Sides) -> Int {
  claim 1 <= result <= sides
  claim result == (old self).face(sides) + 1, self == (old self).moved_on()

  Int(@next()) * sides / (1 << 32) + 1
}

spec fn first_word(face: Int, sides: Sides) -> Int { (face << 32).ceil_div(sides) }

// Each face has its own run of words, and its share of them is off by less than one word.
pub proof fn faces_are_even(dice: Dice, sides: Sides, face: Int) {
  require 0 <= face < sides
  claim (dice.face(sides) == face)
    == (first_word(face, sides) <= dice.word() < first_word(face + 1, sides))
  claim -sides < (first_word(face + 1, sides) - first_word(face, sides)) * sides - (1 << 32) < sides
}
