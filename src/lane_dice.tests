import random { Rng }
import ./random_rows

// The rows from `size` up to these two masks are free. The second is on in every lane.
const mask = size + 20 + common_rows
const all = mask + 1

fn blank() -> List<Row> { List.filled(all, row.off) + [row.on] }

fn seeded(from: u64, first: Int) -> List<Row> {
  var rows = blank()
  var tags = [row.off; 32]
  for j, edit tag in tags { tag = row.of(k => u32(j * row.words + k)) }
  seed(edit rows, from, first, tags)
  rows
}

test "each lane rolls its own battle's dice, and only where the mask is on" (
  from: u64,
  sides: Sides,
) {
  var rng = random.new(from), rows = seeded(from, 10)
  (first, second) = (random_rows.one(edit rng), random_rows.one(edit rng))
  rows[mask] = first
  face(edit rows, size, mask, sides)
  draw(edit rows, size + 20, mask, [false; 3])
  rows[mask] = second
  total(edit rows, size + 10, mask, 1, 20)
  for lane in random_rows.lanes {
    var own = Dice(from, 10 + lane)
    if row.is_on(first, lane) {
      expect row.number(rows[size..size + face_bits(sides)], lane) + 1 == own.roll(sides)
    }

    if row.is_on(second, lane) {
      expect row.number(rows[size + 10..size + 20], lane) + 1 == own.roll(20)
    }

    expect of(rows, lane) == own
  }
}

test "several dice are added up" {
  (count, sides) = each((9, 6), (3, 1), (5, 2), (30, 1000))
  var rows = seeded(1, 1)
  total(edit rows, size, all, count, sides)
  for lane in random_rows.lanes {
    var own = Dice(1, 1 + lane), expected = 0
    for _ in 0..count { expected += own.roll(sides) }
    expect row.number(rows[size..mask], lane) + count == expected and of(rows, lane) == own
  }
}

// Gives the lanes dice that will draw words near where a face changes, and tries a lane at a time.
// Otherwise one lane's doubt would cover for another's wrong guess.
fn try_near_edges(edit rng: Rng, sides: Sides, tries: Int) {
  var rows = blank(), words = List<Int>()
  for lane in 0..tries {
    edge = (rng.below(sides) << 32).ceil_div(sides)
    word = u32.wrap(edge + if lane < 2 { lane - 1 } else { rng.between(-1 << rough, 8 << rough) })
    first = u32(rng.below(1 << 32))
    put(edit rows, 0, lane, Dice {
      a: first,
      b: 0,
      c: 0,
      d: (word -% first).rotate_right(7) -% first,
    })

    words.push(word)
  }

  for word in state..size by 32 { row.transpose(edit rows[word..word + 32]) }
  for bit in 0..10 {
    if (sides >> bit) & 1 == 1 { rows[size + 10 + bit] = row.on }
  }

  for lane, word in words {
    rows[mask] = row.of(k => u32(Int(k == lane)))
    bits = sides.bit_width()
    face(edit rows, size, mask, sides)
    expect row.number(rows[size..size + 10], lane) == (word * sides) >> 32
    if Common.covering(sides) is some(die) {
      var after = copy rows
      draw(edit after, size + 20, mask, [die is :d8, die is :d12, die is :d20])
      end = size + 20 + die.first + face_bits(die.sides)
      expect row.number(after[end - face_bits(sides)..end], lane) == (word * sides) >> 32
    }

    first = roll_own_die(edit rows, mask, size + 10, bits)
    expect row.number(rows[first..first + bits], lane) == (word * sides) >> 32
  }
}

// Made-up dice would almost never draw a word whose face depends on its low bits.
test "every die changes its face at exactly the right word" {
  var rng = random.new(1)
  for sides in 1..=dice.max_sides { try_near_edges(edit rng, sides, 4) }
}

test "a guess is never sure of the wrong face" (from: u64) {
  var rng = random.new(from)
  try_near_edges(edit rng, rng.between(1, 31), row.words)
}

test "each lane can have its own die" (from: u64) {
  var rng = random.new(from), rows = seeded(from, 1)
  bits = rng.between(2, 7)
  for bit in 0..bits { rows[size + bit] = random_rows.one(edit rng) }
  first = roll_own_die(edit rows, all, size, bits)
  for lane in random_rows.lanes {
    sides = Sides.of(row.number(rows[size..mask], lane)) else continue
    var own = Dice(from, 1 + lane)
    expect row.number(rows[first..first + bits], lane) + 1 == own.roll(sides)
  }
}
