import random
import ./random_rows

// The dice's rows are followed by two constants, two made-up numbers of 4 bits, and room for
// answers.
const off = u32(lane_dice.size)
const on = off + 1
const x = off + 2
const y = x + 4
const out = y + 4

fn after(gates: [Gate], steps: [Step]) -> List<Row> {
  var rng = random.new(1)
  var rows = List.filled(on, row.off) + [row.on] + random_rows.list(edit rng, 8)
  rows.grow_by(5, row.off)
  Program { rows: rows.size, gates, steps }.run(edit rows, 0, steps.size)
  rows
}

test "a gate can select, and later gates see its answer" {
  rows = after([Gate(out, x, y, x + 1, y), Gate(out + 1, out, on, on, off)], [:gates(0, 2)])
  expect rows[out] == row.select(rows[x + 1], rows[x], rows[y])
  expect rows[out + 1] == row.inverse(rows[out])
}

test "columns add, or subtract" {
  sign = each(1, -1)
  flip = if sign == 1 { off } else { on }
  columns = List.filled_by(4, bit => Gate(out + u32(bit), x + u32(bit), y + u32(bit), flip, flip))
  rows = after(columns, [:add(0, 4)])
  for lane in random_rows.lanes {
    expected = row.number(rows[x..y], lane) + sign * row.number(rows[y..out], lane)
    expect row.number(rows[out..], lane) == expected.floor_mod(16)
  }
}

test "steps are skipped only if no lane needs them" {
  rows = after(
    [Gate(out, on, off, on, off), Gate(out + 1, on, off, on, off)],
    [:skip_unless_both(x, off, 2), :gates(0, 1), :skip_unless_both(x, y, 4), :gates(1, 2)],
  )

  expect (rows[out], rows[out + 1]) == (row.off, row.on)
}
