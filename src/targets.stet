// Picks a target in each lane, and moves rows to and from it. A team has a mask for each of its
// fighters, at `masks`. Those start as the candidates, and a pick leaves one on in each lane.
import ./lane_dice
import ./row { Lane, Place, Row, bit_at, same_but }

// The same rows of each of a run of fighters.
pub data Column { first: Place, stride: u32, fighters: u32 }

inline fn Column.at(self, fighter: Int) -> Int { Int(@first) + fighter * @stride }

// Says that `size` rows of each fighter overlap neither each other nor the team's masks.
inline fn Column.is_apart(self, size: Int, masks: Place) -> Bool {
  size <= @stride and (@at(Int(@fighters) - 1) + size <= masks or Int(masks) + @fighters <= @first)
}

spec fn Column.place(self, fighter: Int, i: Int) -> Int { @first + fighter * @stride + i }

// Says that the masks have picked this fighter in this battle, and no other.
spec fn is_only(rows: [Row], masks: Int, fighters: Int, target: Int, lane: Lane) -> Bool {
  every fighter in 0..fighters { bit_at(rows, masks + fighter, lane) == (fighter == target) }
}

// The loops keep this many of a fighter's rows in registers. Their size has to be a literal for
// that, so each function that's `sized` gets a copy for each size.
pub const most_rows = 10

inline fn sized(size: Int, work: fn(Int)) {
  match size {
    1 => work(1)
    2 => work(2)
    3 => work(3)
    4 => work(4)
    5 => work(5)
    6 => work(6)
    7 => work(7)
    8 => work(8)
    9 => work(9)
    10 => work(10)
    else => panic("callers keep to most_rows")
  }
}

// Sets `out` to the lanes of `mask` in which any of the fighters' first rows is on.
pub simd fn any(edit rows: [Row], out: Place, mask: Place, column: Column) {
  claim same_but(rows, old rows, out, 1)
  claim every lane: Lane {
    bit_at(rows, out, lane)
      == (bit_at(old rows, mask, lane)
        and any fighter in 0..column.fighters { bit_at(old rows, column.place(fighter, 0), lane) })
  }

  var found = row.off
  for fighter in 0..column.fighters {
    invariant every lane: Lane {
      row.bit(found, lane) == any other in 0..fighter { bit_at(rows, column.place(other, 0), lane) }
    }

    found = row.either(found, rows[column.at(fighter)])
  }

  rows[out] = row.both(found, rows[mask])
}

// How many of a column's first `fighters` have their first row on.
spec fn how_many(rows: [Row], first: Int, stride: Int, fighters: Int, lane: Lane) -> Int {
  claim 0 <= result <= max(fighters, 0)

  if fighters <= 0 { return 0 }
  how_many(rows, first, stride, fighters - 1, lane)
    + Int(bit_at(rows, first + (fighters - 1) * stride, lane))
}

// Counts the fighters whose first row is on, in `fighters.bit_width()` rows at `out`.
pub simd fn count(edit rows: [Row], out: Place, column: Column) {
  claim same_but(rows, old rows, out, column.fighters.bit_width())
  claim every lane: Lane {
    row.value(rows, out, column.fighters.bit_width(), lane)
      == how_many(old rows, column.first, column.stride, column.fighters, lane)
  }

  sized(column.fighters.bit_width(), bits => count_sized(edit rows, out, column, bits))
}

inline fn count_sized(edit rows: [Row], out: Place, column: Column, bits: Int) {
  proved require 1 <= bits <= most_rows, column.fighters < 1 << bits
  claim same_but(rows, old rows, out, bits)
  claim every lane: Lane {
    row.value(rows, out, bits, lane)
      == how_many(old rows, column.first, column.stride, column.fighters, lane)
  }

  proof row.constants()
  var total = [row.off; most_rows]

  for fighter in 0..column.fighters {
    invariant every lane: Lane {
      row.value(total, 0, bits, lane) == how_many(rows, column.first, column.stride, fighter, lane)
    }

    var carry = copy rows[column.at(fighter)]
    spec before = total
    spec one = carry
    for bit in 0..bits {
      invariant every lane: Lane {
        row.is_sum(
          total,
          0,
          bit,
          carry,
          row.value(before, 0, bit, lane) + row.digit(one, lane),
          lane,
        )
      }

      total[bit] = row.add(row.off, total[bit], edit carry)
    }
  }

  edit answer = rows[out..Int(out) + bits]
  for bit in 0..bits { answer[bit] = total[bit] }
}

// Copies the target's rows to `out`.
pub simd fn gather(edit rows: [Row], out: Place, masks: Place, column: Column, size: Int) {
  claim same_but(rows, old rows, out, size)
  claim every lane: Lane {
    every target in 0..column.fighters {
      every i in 0..size {
        if is_only(old rows, masks, column.fighters, target, lane) {
          bit_at(rows, out + i, lane) == bit_at(old rows, column.place(target, i), lane)
        }
      }
    }
  }

  // An effect's column only spans those who could have it, so any other target has to read as off.
  claim every lane: Lane {
    every i in 0..size {
      if every fighter in 0..column.fighters { not bit_at(old rows, masks + fighter, lane) } {
        not bit_at(rows, out + i, lane)
      }
    }
  }

  sized(size, n => gather_sized(edit rows, out, masks, column, n))
}

inline fn gather_sized(edit rows: [Row], out: Place, masks: Place, column: Column, n: Int) {
  require 1 <= n <= most_rows
  claim same_but(rows, old rows, out, n)
  claim every lane: Lane {
    every i in 0..n {
      bit_at(rows, out + i, lane) == any other in 0..column.fighters {
        bit_at(old rows, masks + other, lane) and bit_at(old rows, column.place(other, i), lane)
      }
    }
  }

  var found = [row.off; most_rows]
  for fighter in 0..column.fighters {
    invariant every lane: Lane {
      every i in 0..n {
        row.bit(found[i], lane) == any other in 0..fighter {
          bit_at(rows, masks + other, lane) and bit_at(rows, column.place(other, i), lane)
        }
      }
    }

    (mask, first) = (rows[masks + fighter], column.at(fighter))
    own = rows[first..first + n]
    for i in 0..n { found[i] = row.either(found[i], row.both(own[i], mask)) }
  }

  edit answer = rows[out..Int(out) + n]
  for i in 0..n { answer[i] = found[i] }
}

// Copies the rows at `from` to the target, in the lanes where `when` is on.
pub simd fn scatter(
  edit rows: [Row],
  column: Column,
  size: Int,
  masks: Place,
  when: Place,
  from: Place,
) {
  require column.is_apart(size, masks)

  // The target gets the value in its own battles, and nothing else changes in any battle.
  claim is_scattered(rows, old rows, column, size, masks, (old rows)[when], from, column.fighters)
  claim same_but(rows, old rows, column.first, rows.size)

  changed = copy rows[when]
  if not row.is_any_on(changed) { return }
  sized(size, n => scatter_sized(edit rows, column, n, masks, changed, from))
}

// Where `when` is on, each target among the first `done` fighters has the new value. Every other
// bit of every battle is as it was.
spec fn is_scattered(
  now: [Row],
  was: [Row],
  column: Column,
  size: Int,
  masks: Int,
  when: Row,
  from: Int,
  done: Int,
) -> Bool {
  now.size == was.size
    and (every lane: Lane {
      every fighter in 0..done {
        every i in 0..size {
          if row.bit(when, lane) and bit_at(was, masks + fighter, lane) {
            bit_at(now, column.place(fighter, i), lane) == bit_at(was, from + i, lane)
          }
        }
      }
    })
    and every lane: Lane {
      every at in 0..was.size {
        bit_at(now, at, lane) == bit_at(was, at, lane)
          or (row.bit(when, lane) and any fighter in 0..done {
            bit_at(was, masks + fighter, lane)
              and column.place(fighter, 0) <= at < column.place(fighter, size)
          })
      }
    }
}

inline fn scatter_sized(
  edit rows: [Row],
  column: Column,
  n: Int,
  masks: Place,
  changed: Row,
  from: Place,
) {
  proved require 1 <= n <= most_rows, column.is_apart(n, masks)
  claim is_scattered(rows, old rows, column, n, masks, changed, from, column.fighters)
  claim same_but(rows, old rows, column.first, rows.size)

  var values = [row.off; most_rows]
  for i in 0..n {
    invariant every j in 0..i { from + j < rows.size and values[j] == rows[from + j] }

    values[i] = rows[from + i]
  }

  for fighter in 0..column.fighters {
    invariant is_scattered(rows, old rows, column, n, masks, changed, from, fighter)

    (is_target, first) = (copy rows[masks + fighter], column.at(fighter))

    // The earlier fighters' rows end before this one's, so they keep their new values.
    prove every other in 0..fighter { column.place(other, n) <= first }
    store_all(edit rows, first, n, values, changed, is_target)
  }
}

inline fn store_all(
  edit rows: [Row],
  first: Int,
  n: Int,
  values: [Row; most_rows],
  mask: Row,
  also: Row,
) {
  claim same_but(rows, old rows, first, n)
  claim 0 <= first, first + n <= rows.size
  claim every lane: Lane {
    every at in first..first + n {
      bit_at(rows, at, lane)
        == if row.bit(mask, lane) and row.bit(also, lane) {
          bit_at(values, at - first, lane)
        } else {
          bit_at(old rows, at, lane)
        }
    }
  }

  edit own = rows[first..first + n]
  for i in 0..n { row.store(edit own[i], values[i], mask, also) }
}

// The rest of these offer candidates and pick among them. Each leaves the masks as they were
// outside the lanes of `group`.

// Makes candidates of the fighters whose first row is on.
pub simd fn offer(edit rows: [Row], masks: Place, group: Place, column: Column) {
  require column.is_apart(1, masks)
  claim same_but(rows, old rows, masks, column.fighters)
  claim every lane: Lane {
    every fighter in 0..column.fighters {
      bit_at(rows, masks + fighter, lane) == bit_at(
        old rows,
        if bit_at(old rows, group, lane) { column.place(fighter, 0) } else { masks + fighter },
        lane,
      )
    }
  }

  mask = copy rows[group]
  for fighter in 0..column.fighters {
    invariant same_but(rows, old rows, masks, fighter)

    rows[masks + fighter] = row.select(mask, rows[column.at(fighter)], rows[masks + fighter])
  }
}

inline fn keep_unless_seen(edit candidate: Row, edit seen: Row, group: Row) {
  was = copy candidate
  candidate = row.unless(was, seen)
  seen = row.either(seen, row.both(was, group))
}

spec fn is_any_in(rows: [Row], from: Int, to: Int, lane: Lane) -> Bool {
  any at in from..to { bit_at(rows, at, lane) }
}

// Says that the mask at `at` was a candidate, and in a lane of the group, none from `from` up to
// `to` was.
spec fn is_unrivaled(was: [Row], group: Int, at: Int, from: Int, to: Int, lane: Lane) -> Bool {
  bit_at(was, at, lane) and not (bit_at(was, group, lane) and is_any_in(was, from, to, lane))
}

pub simd fn keep_first(edit rows: [Row], masks: Place, group: Place, fighters: u32) {
  claim same_but(rows, old rows, masks, fighters)
  claim every lane: Lane {
    every at in masks..masks + fighters {
      bit_at(rows, at, lane) == is_unrivaled(old rows, group, at, masks, at, lane)
    }
  }

  var seen = row.off
  mask = copy rows[group]
  for next in Int(masks)..Int(masks) + fighters {
    invariant every lane: Lane {
      row.bit(seen, lane) == (row.bit(mask, lane) and is_any_in(old rows, masks, next, lane))
    }

    keep_unless_seen(edit rows[next], edit seen, mask)
  }
}

pub simd fn keep_last(edit rows: [Row], masks: Place, group: Place, fighters: u32) {
  claim same_but(rows, old rows, masks, fighters)
  claim every lane: Lane {
    every at in masks..masks + fighters {
      bit_at(rows, at, lane) == is_unrivaled(old rows, group, at, at + 1, masks + fighters, lane)
    }
  }

  var seen = row.off
  (mask, end) = (copy rows[group], Int(masks) + fighters)
  for next in reverse Int(masks)..end {
    invariant every lane: Lane {
      row.bit(seen, lane) == (row.bit(mask, lane) and is_any_in(old rows, next, end, lane))
    }

    keep_unless_seen(edit rows[next], edit seen, mask)
  }
}

// Says that one of the first `fighters` is a candidate whose bit is on, or off.
spec fn has_preferred(
  rows: [Row],
  masks: Int,
  column: Column,
  is_on: Bool,
  fighters: Int,
  lane: Lane,
) -> Bool {
  any fighter in 0..fighters {
    bit_at(rows, masks + fighter, lane) and bit_at(rows, column.place(fighter, 0), lane) == is_on
  }
}

// Keeps the candidates whose bit is on, or off, unless that leaves none.
pub simd fn prefer(edit rows: [Row], masks: Place, group: Place, column: Column, is_on: Bool) {
  require column.is_apart(1, masks)
  claim same_but(rows, old rows, masks, column.fighters)
  claim every lane: Lane {
    is_choosy = bit_at(old rows, group, lane)
      and has_preferred(old rows, masks, column, is_on, column.fighters, lane)
    every fighter in 0..column.fighters {
      bit_at(rows, masks + fighter, lane)
        == (bit_at(old rows, masks + fighter, lane)
          and (not is_choosy or bit_at(old rows, column.place(fighter, 0), lane) == is_on))
    }
  }

  proof row.constants()
  flip = if is_on { row.off } else { row.on }
  var found = row.off
  for fighter in 0..column.fighters {
    invariant every lane: Lane {
      row.bit(found, lane) == has_preferred(rows, masks, column, is_on, fighter, lane)
    }

    found =
      row.either(found, row.both(rows[masks + fighter], row.differ(rows[column.at(fighter)], flip)))
  }

  found = row.both(found, rows[group])
  for fighter in 0..column.fighters {
    invariant same_but(rows, old rows, masks, fighter)
    invariant every lane: Lane {
      every done in 0..fighter {
        bit_at(rows, masks + done, lane)
          == (bit_at(old rows, masks + done, lane)
            and (not row.bit(found, lane)
              or bit_at(old rows, column.place(done, 0), lane) == is_on))
      }
    }

    dropped = row.unless(found, row.differ(rows[column.at(fighter)], flip))
    rows[masks + fighter] = row.unless(rows[masks + fighter], dropped)
  }
}

// A team's candidates and their numbers, before a pick.
spec data Contest {
  rows: List<Row>,
  masks: Int,
  group: Int,
  column: Column,
  size: Int,
  wants_most: Bool,
}

// More is better.
spec fn Contest.score(self, fighter: Int, lane: Lane) -> Int {
  signed(row.value(@rows, @column.place(fighter, 0), @size, lane), @wants_most)
}

spec fn signed(number: Int, wants_most: Bool) -> Int {
  if wants_most { number } else { -number }
}

spec fn Contest.has(self, fighter: Int, lane: Lane) -> Bool {
  bit_at(@rows, @masks + fighter, lane)
}

// Says that no later candidate is better than this one.
spec fn Contest.is_record(self, fighter: Int, lane: Lane) -> Bool {
  @has(fighter, lane) and every later in fighter + 1..@column.fighters {
    if @has(later, lane) { @score(later, lane) <= @score(fighter, lane) }
  }
}

// Says that every earlier candidate is worse, too.
spec fn Contest.is_winner(self, fighter: Int, lane: Lane) -> Bool {
  @is_record(fighter, lane) and every earlier in 0..fighter {
    if @has(earlier, lane) { @score(earlier, lane) < @score(fighter, lane) }
  }
}

proof fn first_record_wins(contest: Contest, fighter: Int, from: Int, lane: Lane) {
  require 0 <= from <= fighter < contest.column.fighters
  decreases fighter - from
  claim if contest.is_record(fighter, lane)
      and every earlier in from..fighter { not contest.is_record(earlier, lane) } {
    every earlier in from..fighter {
      if contest.has(earlier, lane) { contest.score(earlier, lane) < contest.score(fighter, lane) }
    }
  }

  if from < fighter { first_record_wins(contest, fighter, from + 1, lane) }
}

// Keeps the first of the candidates that have the least, or the most, of a number of `size` bits.
pub simd fn keep_extreme(
  edit rows: [Row],
  masks: Place,
  group: Place,
  column: Column,
  size: Int,
  wants_most: Bool,
) {
  spec contest = Contest { rows: old rows, masks, group, column, size, wants_most }
  require column.is_apart(size, masks), not (masks <= group < Int(masks) + column.fighters)
  claim same_but(rows, old rows, masks, column.fighters)
  claim every lane: Lane {
    every fighter in 0..column.fighters {
      bit_at(rows, masks + fighter, lane)
        == if bit_at(old rows, group, lane) {
          contest.is_winner(fighter, lane)
        } else {
          contest.has(fighter, lane)
        }
    }
  } by {
    first_record_wins(contest, fighter, 0, lane)
  }

  if wants_most {
    sized(size, n => keep_records(edit rows, masks, group, column, n, true))
  } else {
    sized(size, n => keep_records(edit rows, masks, group, column, n, false))
  }

  prove contest.has_kept_records(rows, 0) and same_but(rows, old rows, masks, column.fighters)
  keep_first(edit rows, masks, group, column.fighters)
}

spec fn Contest.has_kept_records(self, now: [Row], from: Int) -> Bool {
  every lane: Lane {
    every fighter in from..@column.fighters {
      bit_at(now, @masks + fighter, lane)
        == if bit_at(@rows, @group, lane) { @is_record(fighter, lane) } else { @has(fighter, lane) }
    }
  }
}

// Keeps each candidate that's at least as good as all of the later ones.
inline fn keep_records(
  edit rows: [Row],
  masks: Place,
  group: Place,
  column: Column,
  size: Int,
  wants_most: Bool,
) {
  spec contest = Contest { rows: old rows, masks, group, column, size, wants_most }
  proved require 1 <= size <= most_rows
  proved require column.is_apart(size, masks), not (masks <= group < Int(masks) + column.fighters)
  claim same_but(rows, old rows, masks, column.fighters)
  claim contest.has_kept_records(rows, 0)

  proof row.constants()
  var best = [if wants_most { row.off } else { row.on }; most_rows]
  spec worst = if wants_most { 0 } else { 1 - (1 << size) }
  prove every lane: Lane { signed(row.value(best, 0, size, lane), wants_most) == worst } by {
    row.full_value(best, 0, size, lane)
  }

  for fighter in reverse 0..column.fighters {
    invariant every lane: Lane {
      every later in fighter..column.fighters {
        if contest.has(later, lane) and bit_at(old rows, group, lane) {
          contest.score(later, lane) <= signed(row.value(best, 0, size, lane), wants_most)
        }
      }
    }

    invariant every lane: Lane {
      top = signed(row.value(best, 0, size, lane), wants_most)
      top == worst or any later in fighter..column.fighters {
        contest.has(later, lane) and contest.score(later, lane) == top
      }
    }

    first = column.at(fighter)
    prove column.first <= first <= column.place(column.fighters - 1, 0)
    own = rows[first..first + size]
    prove every lane: Lane {
      row.value(own, 0, size, lane) == row.value(old rows, first, size, lane)
    }

    is_good = is_as_good(own, best, size, wants_most)
    kept = row.both(rows[masks + fighter], row.either(is_good, row.inverse(rows[group])))
    prove every lane: Lane {
      row.bit(kept, lane)
        == if bit_at(old rows, group, lane) {
          contest.is_record(fighter, lane)
        } else {
          contest.has(fighter, lane)
        }
    }

    replace_where(kept, edit best, own, size)
    rows[masks + fighter] = kept
  }
}

inline fn is_as_good(own: [Row], best: [Row; most_rows], size: Int, wants_most: Bool) -> Row {
  claim every lane: Lane {
    row.bit(result, lane) == (lead(own, best, size, wants_most, lane) >= 0)
  }

  var so_far = row.on
  for i in 0..size {
    (high, low) = if wants_most { (own[i], best[i]) } else { (best[i], own[i]) }
    so_far = row.majority(high, row.inverse(low), so_far)
  }

  so_far
}

spec fn lead(xs: [Row], ys: [Row], size: Int, wants_most: Bool, lane: Lane) -> Int {
  signed(row.value(xs, 0, size, lane) - row.value(ys, 0, size, lane), wants_most)
}

inline fn replace_where(mask: Row, edit number: [Row; most_rows], other: [Row], size: Int) {
  claim every lane: Lane {
    row.value(number, 0, size, lane)
      == if row.bit(mask, lane) {
        row.value(other, 0, size, lane)
      } else {
        row.value(old number, 0, size, lane)
      }
  }

  for i in 0..size {
    invariant every lane: Lane {
      every j in 0..i {
        bit_at(number, j, lane)
          == if row.bit(mask, lane) { bit_at(other, j, lane) } else { bit_at(old number, j, lane) }
      }
    }

    number[i] = row.select(mask, other[i], number[i])
  }
}

spec fn candidates_before(rows: [Row], masks: Place, fighter: Int, lane: Lane) -> Int {
  how_many(rows, masks, 1, fighter, lane)
}

// Says that the mask is on for a candidate that has `place` others before it.
spec fn is_nth(rows: [Row], masks: Place, fighter: Int, place: Int, lane: Lane) -> Bool {
  bit_at(rows, masks + fighter, lane) and candidates_before(rows, masks, fighter, lane) == place
}

// Rolls a die with a side for each candidate, and keeps the one that it shows. So this also moves
// the dice on in the lanes of `group`, and overwrites the rows at `spare` with the candidates'
// count.
pub simd fn keep_random(edit rows: [Row], masks: Place, group: Place, fighters: u32, spare: Place) {
  require lane_dice.size <= masks, Int(masks) + fighters <= spare, lane_dice.size <= group < spare
  proved require lane_dice.is_padded(rows)
  claim lane_dice.is_padded(rows), lane_dice.has_rolled(rows, old rows, group)
  claim every at in lane_dice.size..rows.size {
    masks <= at < masks + fighters
      or spare <= at < spare + fighters.bit_width()
      or rows[at] == (old rows)[at]
  }

  claim every lane: Lane {
    face =
      lane_dice.dice_in(old rows, lane).face(candidates_before(old rows, masks, fighters, lane))
    every fighter in 0..fighters {
      bit_at(rows, masks + fighter, lane)
        == if bit_at(old rows, group, lane) {
          is_nth(old rows, masks, fighter, face, lane)
        } else {
          bit_at(old rows, masks + fighter, lane)
        }
    }
  }

  mask = copy rows[group]
  count(edit rows, spare, Column { first: masks, stride: 1, fighters })
  proof lane_dice.dice_are_kept(rows, old rows)
  face = lane_dice.roll_own_die(edit rows, group, spare, fighters.bit_width())
  spec rolled = rows
  prove every lane: Lane {
    every fighter in 0..fighters {
      candidates_before(rows, masks, fighter, lane)
        == candidates_before(old rows, masks, fighter, lane)
    }
  }

  sized(fighters.bit_width(), bits => keep_nth(edit rows, masks, mask, fighters, face, bits))
  proof lane_dice.dice_are_kept(rows, rolled)
}

// Each candidate takes 1 from the face, and the one that takes it below 0 is kept.
inline fn keep_nth(edit rows: [Row], masks: Place, mask: Row, fighters: u32, face: Int, bits: Int) {
  proved require 1 <= bits <= most_rows, fighters < 1 << bits
  claim same_but(rows, old rows, masks, fighters)
  claim has_kept_nth(rows, old rows, masks, mask, fighters, face, bits)

  var left = [row.off; most_rows]
  for bit in 0..bits {
    invariant every done in 0..bit { rows.get(face + done) == left[done] }

    left[bit] = rows[face + bit]
  }

  for fighter in 0..fighters {
    invariant has_kept_nth(rows, old rows, masks, mask, fighter, face, bits)
    invariant every lane: Lane {
      to_go =
        row.value(old rows, face, bits, lane) - candidates_before(old rows, masks, fighter, lane)
      row.value(left, 0, bits, lane) == to_go + row.worth(to_go < 0, bits)
    }

    candidate = copy rows[masks + fighter]
    rows[masks + fighter] = row.select(mask, take_one(edit left, bits, candidate), candidate)
  }
}

spec fn has_kept_nth(
  now: [Row],
  was: [Row],
  masks: Place,
  mask: Row,
  done: Int,
  face: Int,
  bits: Int,
) -> Bool {
  every lane: Lane {
    every fighter in 0..done {
      bit_at(now, masks + fighter, lane)
        == if row.bit(mask, lane) {
          is_nth(was, masks, fighter, row.value(was, face, bits, lane), lane)
        } else {
          bit_at(was, masks + fighter, lane)
        }
    }
  }
}

// Takes 1 from the number where the mask is on, and returns the lanes in which it wraps around.
inline fn take_one(edit number: [Row; most_rows], bits: Int, mask: Row) -> Row {
  proved require bits >= 0
  claim every lane: Lane {
    row.is_sum(
      old number,
      0,
      bits,
      result,
      row.value(number, 0, bits, lane) + row.digit(mask, lane),
      lane,
    )
  }

  var borrow = mask
  for bit in 0..bits {
    invariant every lane: Lane {
      row.is_sum(
        old number,
        0,
        bit,
        borrow,
        row.value(number, 0, bit, lane) + row.digit(mask, lane),
        lane,
      )
    }

    number[bit] = row.differ(number[bit], borrow)
    borrow = row.both(borrow, number[bit])
  }

  borrow
}
