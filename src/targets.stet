// Picks a target in each lane, and moves rows to and from it. A team has a mask for each of its
// fighters, at `masks`. Those start as the candidates, and a pick leaves one on in each lane.
import ./lane_dice
import ./row { Place, Row }

// The same rows of each of a run of fighters.
pub data Column { first: Place, stride: u32, fighters: u32 }

inline fn Column.at(self, fighter: Int) -> Int { Int(@first) + fighter * @stride }

// The loops keep this many of a fighter's rows in registers. Their size has to be a literal for
// that, so each function that's `sized` gets a copy for each size.
pub const most_rows = 10

inline fn sized(size: Int, work: fn(Int)) {
  match size {
    1 => work(1)
    2 => work(2)
    3 => work(3)
    4 => work(4)
    5 => work(5)
    6 => work(6)
    7 => work(7)
    8 => work(8)
    9 => work(9)
    10 => work(10)
    else => panic("callers keep to most_rows")
  }
}

// Returns the lanes in which any of the fighters' first rows is on.
pub simd fn any(edit rows: [Row], out: Place, mask: Place, column: Column) {
  var found = row.off
  for fighter in 0..column.fighters { found = row.either(found, rows[column.at(fighter)]) }
  rows[out] = row.both(found, rows[mask])
}

// Copies the target's rows to `out`.
pub simd fn gather(edit rows: [Row], out: Place, masks: Place, column: Column, size: Int) {
  sized(size, n => {
    var found = [row.off; most_rows]
    for fighter in 0..column.fighters {
      (mask, first) = (rows[masks + fighter], column.at(fighter))
      own = rows[first..first + n]
      for i in 0..n { found[i] = row.either(found[i], row.both(own[i], mask)) }
    }

    edit answer = rows[out..Int(out) + n]
    for i in 0..n { answer[i] = found[i] }
  })
}

// Copies the rows at `from` to the target, in the lanes where `when` is on.
pub simd fn scatter(
  edit rows: [Row],
  column: Column,
  size: Int,
  masks: Place,
  when: Place,
  from: Place,
) {
  // It changes nothing in the other battles, and only this column's rows in any.
  claim rows.size == (old rows).size
  claim every at in 0..rows.size {
    row.agree_outside((old rows)[when], rows[at], (old rows)[at])
  }

  claim every at in 0..rows.size {
    if at < column.first or at >= column.at(Int(column.fighters) - 1) + size {
      rows[at] == (old rows)[at]
    }
  }

  changed = copy rows[when]
  if not row.is_any_on(changed) { return }
  sized(size, n => {
    var values = [row.off; most_rows]
    for i in 0..n { values[i] = rows[from + i] }
    for fighter in 0..column.fighters {
      invariant every at in 0..rows.size { row.agree_outside(changed, rows[at], (old rows)[at]) }

      (is_target, first) = (copy rows[masks + fighter], column.at(fighter))
      edit own = rows[first..first + n]
      spec before = own
      for i in 0..n {
        invariant every at in 0..n { row.agree_outside(changed, own[at], before[at]) }

        row.store(edit own[i], values[i], changed, is_target)
      }
    }
  })
}

// The rest of these only change the masks in the lanes of `group`.

// Makes candidates of the fighters whose first row is on.
pub simd fn offer(edit rows: [Row], masks: Place, group: Place, column: Column) {
  mask = copy rows[group]
  for fighter in 0..column.fighters {
    rows[masks + fighter] = row.select(mask, rows[column.at(fighter)], rows[masks + fighter])
  }
}

inline fn keep_unless_seen(edit candidate: Row, edit seen: Row, group: Row) {
  was = copy candidate
  candidate = row.unless(was, seen)
  seen = row.either(seen, row.both(was, group))
}

pub simd fn keep_first(edit rows: [Row], masks: Place, group: Place, fighters: u32) {
  var seen = row.off
  mask = copy rows[group]
  for edit candidate in rows[masks..Int(masks) + fighters] {
    keep_unless_seen(edit candidate, edit seen, mask)
  }
}

pub simd fn keep_last(edit rows: [Row], masks: Place, group: Place, fighters: u32) {
  var seen = row.off
  mask = copy rows[group]
  edit candidates = rows[masks..Int(masks) + fighters]
  for at in reverse 0..candidates.size { keep_unless_seen(edit candidates[at], edit seen, mask) }
}

// Keeps the candidates whose bit is on, or off, unless that leaves none.
pub simd fn prefer(edit rows: [Row], masks: Place, group: Place, column: Column, is_on: Bool) {
  flip = if is_on { row.off } else { row.on }
  var found = row.off
  for fighter in 0..column.fighters {
    found =
      row.either(found, row.both(rows[masks + fighter], row.differ(rows[column.at(fighter)], flip)))
  }

  found = row.both(found, rows[group])
  for fighter in 0..column.fighters {
    dropped = row.unless(found, row.differ(rows[column.at(fighter)], flip))
    rows[masks + fighter] = row.unless(rows[masks + fighter], dropped)
  }
}

// Keeps the first of the candidates that have the least, or the most, of a number of `size` bits.
pub simd fn keep_extreme(
  edit rows: [Row],
  masks: Place,
  group: Place,
  column: Column,
  size: Int,
  wants_most: Bool,
) {
  if wants_most {
    sized(size, n => keep_records(edit rows, masks, group, column, n, true))
  } else {
    sized(size, n => keep_records(edit rows, masks, group, column, n, false))
  }

  keep_first(edit rows, masks, group, column.fighters)
}

// Keeps each candidate that's at least as good as all of the later ones.
inline fn keep_records(
  edit rows: [Row],
  masks: Place,
  group: Place,
  column: Column,
  size: Int,
  wants_most: Bool,
) {
  var best = [if wants_most { row.off } else { row.on }; most_rows]
  for fighter in reverse 0..column.fighters {
    first = column.at(fighter)
    own = rows[first..first + size]
    var is_good = row.on
    for i in 0..size {
      (high, low) = if wants_most { (own[i], best[i]) } else { (best[i], own[i]) }
      is_good = row.majority(high, row.inverse(low), is_good)
    }

    kept = row.both(rows[masks + fighter], row.either(is_good, row.inverse(rows[group])))
    for i in 0..size { best[i] = row.select(kept, own[i], best[i]) }
    rows[masks + fighter] = kept
  }
}

// Counts the fighters whose first row is on, in `fighters.bit_width()` rows.
pub simd fn count(edit rows: [Row], out: Place, column: Column) {
  sized(column.fighters.bit_width(), bits => {
    var total = [row.off; most_rows]
    for fighter in 0..column.fighters {
      var carry = copy rows[column.at(fighter)]
      for bit in 0..bits { total[bit] = row.add(row.off, total[bit], edit carry) }
    }

    edit answer = rows[out..Int(out) + bits]
    for bit in 0..bits { answer[bit] = total[bit] }
  })
}

// Rolls a die with a side for each candidate. It counts those at `spare`.
pub simd fn keep_random(edit rows: [Row], masks: Place, group: Place, fighters: u32, spare: Place) {
  mask = copy rows[group]
  count(edit rows, spare, Column { first: masks, stride: 1, fighters })
  face = lane_dice.roll_own_die(edit rows, group, spare, fighters.bit_width())

  // Each candidate takes 1 from the face, and the one that takes it below 0 is kept.
  sized(fighters.bit_width(), bits => {
    var left = [row.off; most_rows]
    for bit in 0..bits { left[bit] = rows[face + bit] }
    for edit candidate in rows[masks..Int(masks) + fighters] {
      var borrow = copy candidate
      for bit in 0..bits {
        left[bit] = row.differ(left[bit], borrow)
        borrow = row.both(borrow, left[bit])
      }

      candidate = row.select(mask, borrow, candidate)
    }
  })
}
