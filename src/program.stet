// Runs masked steps on many battles side by side. Each step is some vector instructions over whole
// rows, and a row has one bit for each battle.
import ./dice { Sides }
import ./lane_dice { is_padded }
import ./row { Lane, Place, Row, bit_at }
import ./targets { Column }

// Sets `out` to `((a ^ b) & c) ^ d`. With rows that are all on or all off, that gives and, or, xor,
// not and select, so a run of gates needs no branches. Loads are what a gate costs, so its places
// are read two at a time.
pub type Gate { a_and_b: u64, c_and_d: u64, out: Place }

pub fn Gate.new(out: Place, a: Place, b: Place, c: Place, d: Place) -> Gate {
  claim result.out == out, result.a() == a, result.b() == b, result.c() == c, result.d() == d

  Gate { a_and_b: u64(a) | (u64(b) << 32), c_and_d: u64(c) | (u64(d) << 32), out }
}

inline fn Gate.a(self) -> Int { Int(@a_and_b & 0xffff_ffff) }
inline fn Gate.b(self) -> Int { Int(@a_and_b >> 32) }
inline fn Gate.c(self) -> Int { Int(@c_and_d & 0xffff_ffff) }
inline fn Gate.d(self) -> Int { Int(@c_and_d >> 32) }

pub fn Gate.mixed_into(self, hash: u64) -> u64 {
  var mixed = hash
  for word in [@a_and_b, @c_and_d, u64(@out)] {
    mixed = (mixed.rotate_left(23) ^ word) *% 0x9e37_79b9_7f4a_7c15
  }

  mixed
}

pub fn Gate.fits(self, rows: Int) -> Bool {
  lane_dice.size <= @out < rows and @a() < rows and @b() < rows and @c() < rows and @d() < rows
}

// The first two name a run of the program's gates. `add` takes them as the columns of a sum: each
// sets `out` to that bit of `a + (b ^ d) + c`, where c and d are the first column's. The steps from
// `face` to `keep_random` are the functions of those names in lane_dice and targets.
pub type Step =
  | gates(from: u32, to: u32)
  | add(from: u32, to: u32)
  | face(out: Place, mask: Place, sides: u16)
  | draw(out: Place, mask: Place, wanted: [Bool; 3])
  | total(out: Place, mask: Place, count: u16, sides: u16)
  | any(out: Place, mask: Place, Column)
  | count(out: Place, Column)
  | gather(out: Place, masks: Place, Column, size: u8)
  | scatter(Column, size: u8, masks: Place, when: Place, from: Place)
  | offer(masks: Place, group: Place, Column)
  | keep_first(masks: Place, group: Place, fighters: u32)
  | keep_last(masks: Place, group: Place, fighters: u32)
  | prefer(masks: Place, group: Place, Column, is_on: Bool)
  | keep_extreme(masks: Place, group: Place, Column, size: u8, wants_most: Bool)
  | keep_random(masks: Place, group: Place, fighters: u32, spare: Place)
  | skip_unless_both(Place, Place, to: u32)

// Only a roll may write to the dice's rows, and the steps that roll check their own places.
fn Step.spares_dice(self) -> Bool {
  match self {
    :any(out, _, _) | :count(out, _) | :gather(out, _, _, _) => out >= lane_dice.size
    :scatter(column, _, _, _, _) => column.first >= lane_dice.size
    :offer(masks, _, _) | :prefer(masks, _, _, _) | :keep_extreme(masks, _, _, _, _) =>
      masks >= lane_dice.size
    :keep_first(masks, _, _) | :keep_last(masks, _, _) => masks >= lane_dice.size
    else => true
  }
}

// `rows` is how many it needs. The gates are checked against that here, and not each time they run.
pub data Program { rows: Size, gates: List<Gate>, steps: List<Step> }
  where every at in 0..gates.size { gates[at].fits(rows) },
    every at in 0..steps.size { steps[at].spares_dice() }

// Runs the steps from `from` up to `to`.
pub simd fn Program.run(self, edit rows: [Row], from: Int, to: Int) {
  require rows.size >= @rows, rows.size >= lane_dice.size
  proved require is_padded(rows)
  claim is_padded(rows)

  var at = from
  while at < to {
    step = @steps[at]
    at += 1
    match step {
      :gates(first, end) => @run_gates(edit rows, first, end)
      :add(first, end) => @add(edit rows, first, end)
      :face(out, mask, sides) => lane_dice.face(edit rows, out, mask, Sides(sides))
      :draw(out, mask, wanted) => if row.is_any_on(rows[mask]) {
        lane_dice.draw(edit rows, out, mask, wanted)
      }
      :total(out, mask, count, sides) => if row.is_any_on(rows[mask]) {
        lane_dice.total(edit rows, out, mask, count, Sides(sides))
      }
      :any(out, mask, column) => targets.any(edit rows, out, mask, column)
      :count(out, column) => targets.count(edit rows, out, column)
      :gather(out, masks, column, size) => targets.gather(edit rows, out, masks, column, size)
      :scatter(column, size, masks, when, values) =>
        targets.scatter(edit rows, column, size, masks, when, values)
      :offer(masks, group, column) => targets.offer(edit rows, masks, group, column)
      :keep_first(masks, group, fighters) => targets.keep_first(edit rows, masks, group, fighters)
      :keep_last(masks, group, fighters) => targets.keep_last(edit rows, masks, group, fighters)
      :prefer(masks, group, column, is_on) => targets.prefer(edit rows, masks, group, column, is_on)
      :keep_extreme(masks, group, column, size, wants_most) => if row.is_any_on(rows[group]) {
        targets.keep_extreme(edit rows, masks, group, column, size, wants_most)
      }
      :keep_random(masks, group, fighters, spare) => if row.is_any_on(rows[group]) {
        targets.keep_random(edit rows, masks, group, fighters, spare)
      }
      :skip_unless_both(x, y, end) => if not row.is_any_on(row.both(rows[x], rows[y])) { at = end }
    }
  }
}

// A battle's bit of a row after these gates, which depends on no other battle.
spec fn bit_after(gates: [Gate], from: Int, to: Int, rows: [Row], place: Int, lane: Lane) -> Bool {
  decreases max(to - from, 0)

  if to <= from { return bit_at(rows, place, lane) }
  if gates.get(to - 1) is some(gate) and gate.out == place {
    return gate_of(
      bit_after(gates, from, to - 1, rows, gate.a(), lane),
      bit_after(gates, from, to - 1, rows, gate.b(), lane),
      bit_after(gates, from, to - 1, rows, gate.c(), lane),
      bit_after(gates, from, to - 1, rows, gate.d(), lane),
    )
  }

  bit_after(gates, from, to - 1, rows, place, lane)
}

pub spec fn gate_of(a: Bool, b: Bool, c: Bool, d: Bool) -> Bool { (a != b and c) != d }

inline fn Program.run_gates(self, edit rows: [Row], from: Int, to: Int) {
  require rows.size >= @rows, 0 <= from <= to <= @gates.size
  claim row.same_but(rows, old rows, lane_dice.size, rows.size)
  claim every lane: Lane {
    every place in 0..rows.size {
      bit_at(rows, place, lane) == bit_after(@gates, from, to, old rows, place, lane)
    }
  }

  for at in from..to {
    gate = @gates[at]
    (a, b, c, d) = (rows[gate.a()], rows[gate.b()], rows[gate.c()], rows[gate.d()])
    rows[gate.out] = row.differ(row.both(row.differ(a, b), c), d)
  }
}

// What a battle's bits come to in one column of a sum, with what the earlier columns carry.
spec fn column_total(gates: [Gate], from: Int, at: Int, rows: [Row], lane: Lane) -> Int {
  claim 0 <= result <= 3

  if not (0 <= from <= at < gates.size) { return 0 }
  carry = if at == from {
    Int(bit_at(rows, gates[from].c(), lane))
  } else {
    column_total(gates, from, at - 1, rows, lane) / 2
  }

  second = bit_at(rows, gates[at].b(), lane) != bit_at(rows, gates[from].d(), lane)
  Int(bit_at(rows, gates[at].a(), lane)) + Int(second) + carry
}

spec fn is_unwritten(gates: [Gate], from: Int, to: Int, place: Int) -> Bool {
  every at in 0..gates.size { not (from <= at < to) or gates[at].out != place }
}

// Says that no column reads a row that an earlier one has written.
spec fn keeps_inputs(gates: [Gate], from: Int, to: Int) -> Bool {
  every at in 0..gates.size {
    if from <= at < to {
      is_unwritten(gates, from, at, gates[at].a()) and is_unwritten(gates, from, at, gates[at].b())
    }
  }
}

// Says that each column's row has its bit of the sum, unless a later column has reused that row.
spec fn has_added(gates: [Gate], from: Int, to: Int, now: [Row], was: [Row]) -> Bool {
  every lane: Lane {
    every at in 0..gates.size {
      if from <= at < to and is_unwritten(gates, at + 1, to, gates[at].out) {
        Int(bit_at(now, gates[at].out, lane)) == column_total(gates, from, at, was, lane) % 2
      }
    }
  }
}

inline fn Program.add(self, edit rows: [Row], from: Int, to: Int) {
  require rows.size >= @rows, 0 <= from < to <= @gates.size
  claim row.same_but(rows, old rows, lane_dice.size, rows.size)
  claim every place in 0..rows.size {
    if is_unwritten(@gates, from, to, place) { rows[place] == (old rows)[place] }
  }

  claim if keeps_inputs(@gates, from, to) { has_added(@gates, from, to, rows, old rows) }

  var carry = copy rows[@gates[from].c()]
  flip = copy rows[@gates[from].d()]
  for at in from..to {
    invariant every place in 0..rows.size {
      if is_unwritten(@gates, from, at, place) { rows[place] == (old rows)[place] }
    }

    invariant if keeps_inputs(@gates, from, to) { has_added(@gates, from, at, rows, old rows) }
    invariant every lane: Lane {
      if at == from {
        row.bit(carry, lane) == bit_at(old rows, @gates[from].c(), lane)
      } else if keeps_inputs(@gates, from, to) {
        row.digit(carry, lane) == column_total(@gates, from, at - 1, old rows, lane) / 2
      }
    }

    column = @gates[at]
    rows[column.out] = row.add(rows[column.a()], row.differ(rows[column.b()], flip), edit carry)
  }
}
