// Runs masked steps on many battles side by side. A row holds one number for each battle, in that
// battle's lane, and each step is a few vector instructions over whole rows.
import ./dice { Dice }

// A wider row spreads the cost of decoding a step, but more of its lanes wait for the longest
// battle.
pub const width = 64

pub type Lanes = [i32; width]
pub type Row = u32

// A mask is a row of `on` and `off`.
pub const on = -1
pub const off = 0

pub type Operation =
  | add
  | subtract
  | multiply
  | divide
  | shift_right
  | min
  | max
  // These make masks,
  | less
  | at_most
  | equal
  | unequal
  // and these combine them.
  | both
  | either
  | unless

// Only `store` and `roll` change a battle, and only where their mask is on. `compute` and `select`
// fill a scratch row in every lane.
pub type Step =
  | compute(out: Row, Operation, left: Row, right: Row)
  | select(out: Row, mask: Row, if_on: Row, if_off: Row)
  | roll(out: Row, mask: Row, count: u32, sides: Row)
  | store(out: Row, mask: Row, value: Row)
  | jump_if_none(mask: Row, to: u32)
  | jump_if_any(mask: Row, to: u32)

// Every lane of a row starts with that row's number in `initial`.
pub data Program { initial: List<i32>, steps: List<Step> }

// Each lane's `Dice`, a field to a row.
type LaneDice { a: [u32; width], b: [u32; width], c: [u32; width], d: [u32; width] }

fn LaneDice.lane(self, k: Int) -> Dice { Dice { a: @a[k], b: @b[k], c: @c[k], d: @d[k] } }

pub type Machine { dice: LaneDice, pub readonly rows: List<Lanes> }

// Lane k gets the dice of battle `first + k`.
pub fn Machine.new(program: Program, seed: u64, first: Int) -> Machine {
  var dice = LaneDice { a: [0; width], b: [0; width], c: [0; width], d: [0; width] }
  for k in 0..width {
    own = Dice(seed, first + k)
    (dice.a[k], dice.b[k], dice.c[k], dice.d[k]) = (own.a, own.b, own.c, own.d)
  }

  Machine { dice, rows: program.initial.map(value => [value; width]) }
}

pub fn Machine.dice_of(self, lane: Int) -> Dice { @dice.lane(lane) }

pub simd fn Machine.run(edit self, steps: [Step]) {
  var at = 0
  while at < steps.size {
    step = steps[at]
    at += 1
    match step {
      :compute(out, operation, left, right) => @compute(out, operation, left, right)
      :select(out, mask, if_on, if_off) =>
        @rows[out] = blend(@rows[mask], @rows[if_on], @rows[if_off])
      :store(out, mask, value) => @store(out, mask, value)
      :roll(out, mask, count, sides) => @rows[out] = @dice.roll(@rows[mask], count, @rows[sides])
      :jump_if_none(mask, to) => if not is_any_on(@rows[mask]) { at = to }
      :jump_if_any(mask, to) => if is_any_on(@rows[mask]) { at = to }
    }
  }
}

// The range check has shown that nothing overflows or divides by less than 1 in a lane that's in
// play. An idle lane's scratch rows may hold anything, so these wrap there, and never panic.
pub inline fn apply(operation: Operation, x: i32, y: i32) -> i32 {
  match operation {
    :add => x +% y
    :subtract => x -% y
    :multiply => x *% y
    :divide => i32(Int(x).floor_div(max(y, 1)))
    :shift_right => x >> (y & 31)
    :min => min(x, y)
    :max => max(x, y)
    :less => if x < y { on } else { off }
    :at_most => if x <= y { on } else { off }
    :equal => if x == y { on } else { off }
    :unequal => if x != y { on } else { off }
    :both => x & y
    :either => x | y
    :unless => x & ~y
  }
}

// Each arm names its operation, so that each gets a vector loop with no branch in it.
inline fn Machine.compute(edit self, out: Row, operation: Operation, left: Row, right: Row) {
  match operation {
    :add => @each_lane(out, :add, left, right)
    :subtract => @each_lane(out, :subtract, left, right)
    :multiply => @each_lane(out, :multiply, left, right)
    :divide => @each_lane(out, :divide, left, right)
    :shift_right => @each_lane(out, :shift_right, left, right)
    :min => @each_lane(out, :min, left, right)
    :max => @each_lane(out, :max, left, right)
    :less => @each_lane(out, :less, left, right)
    :at_most => @each_lane(out, :at_most, left, right)
    :equal => @each_lane(out, :equal, left, right)
    :unequal => @each_lane(out, :unequal, left, right)
    :both => @each_lane(out, :both, left, right)
    :either => @each_lane(out, :either, left, right)
    :unless => @each_lane(out, :unless, left, right)
  }
}

inline fn Machine.each_lane(edit self, out: Row, operation: Operation, left: Row, right: Row) {
  (xs, ys) = (@rows[left], @rows[right])
  var answers = [i32(0); width]
  for k in 0..width { answers[k] = apply(operation, xs[k], ys[k]) }
  @rows[out] = answers
}

inline fn blend(mask: Lanes, if_on: Lanes, if_off: Lanes) -> Lanes {
  var blended = [i32(0); width]
  for k in 0..width {
    blended[k] = if mask[k] == off { if_off[k] } else { if_on[k] }
  }

  blended
}

inline fn Machine.store(edit self, out: Row, mask: Row, value: Row) {
  // A store changes its own row in the lanes where its mask is on, and nothing else.
  claim @dice == old @dice, @rows.size == (old @rows).size
  claim every row in 0..@rows.size {
    every k in 0..width {
      @rows[row][k]
        == (old @rows)[if row == out and (old @rows)[mask][k] != off { value } else { row }][k]
    }
  }

  @rows[out] = blend(@rows[mask], @rows[value], @rows[out])
}

inline fn is_any_on(mask: Lanes) -> Bool {
  var union: i32 = off
  for k in 0..width { union |= mask[k] }
  union != off
}

// Adds up `count` dice in every lane, but only moves the dice on where the mask is on.
inline fn LaneDice.roll(edit self, mask: Lanes, count: u32, sides: Lanes) -> Lanes {
  claim every k in 0..width {
    if mask[k] == off { @lane(k) == (old self).lane(k) }
  }

  var totals = [i32(0); width]
  for _ in 0..count {
    for k in 0..width {
      (a, b, c, d) = (@a[k], @b[k], @c[k], @d[k])
      face = high_half((a +% d).rotate_left(7) +% a, u32.wrap(sides[k])) +% 1
      totals[k] = totals[k] +% i32.wrap(face)
      is_idle = mask[k] == off
      @a[k] = if is_idle { a } else { a ^ d ^ b }
      @b[k] = if is_idle { b } else { b ^ c ^ a }
      @c[k] = if is_idle { c } else { c ^ a ^ (b <<% 9) }
      @d[k] = if is_idle { d } else { (d ^ b).rotate_left(11) }
    }
  }

  totals
}

inline fn high_half(x: u32, y: u32) -> u32 { u32.wrap((u64(x) * u64(y)) >> 32) }
