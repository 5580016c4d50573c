import random
import ./random_rows

// The rows from `size` on are free.
fn seeded(from: u64, first: Int) -> List<Row> {
  var rows = List.filled(size + 20, row.off)
  seed(edit rows, from, first)
  for word in [a, b, c, d] { row.transpose(edit rows[word..word + 32]) }
  rows
}

test "each lane rolls its own battle's dice, and only where the mask is on" (
  from: u64,
  sides: Sides,
) {
  var rng = random.new(from), rows = seeded(from, 10)
  (first, second) = (random_rows.one(edit rng), random_rows.one(edit rng))
  draw(edit rows, first)
  face(edit rows, size, sides)
  total(edit rows, size + 10, second, 1, 20)
  for lane in random_rows.lanes {
    var own = Dice(from, 10 + lane)
    if row.is_on(first, lane) {
      expect row.number(rows[size..size + face_bits(sides)], lane) + 1 == own.roll(sides)
    }

    if row.is_on(second, lane) {
      expect row.number(rows[size + 10..], lane) + 1 == own.roll(20)
    }

    expect of(rows, lane) == own
  }
}

test "several dice are added up" {
  (count, sides) = each((9, 6), (3, 1), (5, 2), (30, 1000))
  var rows = seeded(1, 1)
  total(edit rows, size, row.on, count, sides)
  for lane in random_rows.lanes {
    var own = Dice(1, 1 + lane), expected = 0
    for _ in 0..count { expected += own.roll(sides) }
    expect row.number(rows[size..], lane) + count == expected and of(rows, lane) == own
  }
}

// Made-up dice would almost never draw a word whose face depends on its lowest bit.
test "every die changes its face at exactly the right word" {
  for sides in 1..=dice.max_sides {
    words = List.filled_by(
      row.width,
      lane => max(((lane / 2 * 7 % sides) << 32).ceil_div(sides) - lane % 2, 0),
    )
    var rows = List.filled(size + 20, row.off)
    for lane, word in words { rows[drawn + lane / row.words][lane % row.words] = u32(word) }
    row.transpose(edit rows[drawn..drawn + 32])
    face(edit rows, size, sides)
    for bit in 0..10 {
      if (sides >> bit) & 1 == 1 { rows[size + 10 + bit] = row.on }
    }

    bits = max(sides.bit_width(), 2)
    first = face_of_own_die(edit rows, size + 10, bits)
    for lane in random_rows.lanes {
      expect row.number(rows[size..size + 10], lane) == (words[lane] * sides) >> 32
      expect row.number(rows[first..first + bits], lane) == (words[lane] * sides) >> 32
    }
  }
}

test "each lane can have its own die" (from: u64) {
  var rng = random.new(from), rows = seeded(from, 1)
  bits = rng.between(2, 7)
  for bit in 0..bits { rows[size + bit] = random_rows.one(edit rng) }
  draw(edit rows, row.on)
  first = face_of_own_die(edit rows, size, bits)
  for lane in random_rows.lanes {
    sides = Sides.of(row.number(rows[size..], lane)) else continue
    var own = Dice(from, 1 + lane)
    expect row.number(rows[first..first + bits], lane) + 1 == own.roll(sides)
  }
}
