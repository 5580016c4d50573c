import random { Rng }
import ./lane_dice
import ./random_rows
import ./row { Row }

// A number, and what it should be in each of the lanes that are tried.
data Sample { number: Binary, values: List<Int> }

const first = u32(lane_dice.size)
const given = 40

fn Sample.with_each(self, other: Sample, take number: Binary, f: fn(Int, Int) -> Int) -> Sample {
  Sample { number, values: List.filled_by(@values.size, at => f(@values[at], other.values[at])) }
}

fn leaf(edit rng: Rng, edit code: Circuit, rows: [Row]) -> Sample {
  size = rng.choice([0, 0, 1, 1, 2, 3, 5, 8, 29]) else 0
  base = rng.choice([0, 1, rng.between(-9, 9), rng.between(-400_000_000, 400_000_000)]) else 0
  from = first + u32(rng.below(given - size))
  Sample {
    number: of(base, code.read_bits(from, size), base, base + (1 << size) - 1),
    values: random_rows.lanes.map(lane => base + row.number(rows[from..from + size], lane)),
  }
}

fn formula(edit rng: Rng, edit code: Circuit, rows: [Row], depth: Int) -> Sample {
  if depth == 0 { return leaf(edit rng, edit code, rows) }
  left = formula(edit rng, edit code, rows, depth - 1)
  right = formula(edit rng, edit code, rows, rng.below(depth))
  combined(rng.below(operations), edit code, left, right)
}

const operations = 10

fn combined(operation: Int, edit code: Circuit, left: Sample, right: Sample) -> Sample {
  (x, y) = (left.number, right.number)
  (zero, one, seven) = (constant(0), constant(1), constant(7))
  answer = match operation {
    0 => left.with_each(right, add(edit code, x, y), (a, b) => a + b)
    1 => left.with_each(right, subtract(edit code, x, y), (a, b) => a - b)
    2 => left.with_each(right, multiply(edit code, x, y), (a, b) => a * b)
    3 => left.with_each(
      right,
      divide(edit code, x, most(edit code, y, one)),
      (a, b) => a.floor_div(max(b, 1)),
    )
    4 => left.with_each(right, least(edit code, x, y), (a, b) => min(a, b))
    5 => left.with_each(right, most(edit code, x, y), (a, b) => max(a, b))
    6 => left.with_each(
      right,
      select(edit code, less(edit code, x, y), seven, y),
      (a, b) => if a < b { 7 } else { b },
    )
    7 => left.with_each(
      right,
      select(edit code, at_most(edit code, x, y), x, seven),
      (a, b) => if a <= b { a } else { 7 },
    )
    8 => left.with_each(
      right,
      select(edit code, equal(edit code, x, y), seven, one),
      (a, b) => if a == b { 7 } else { 1 },
    )
    else => {
      (is_left, rest) = reduced(edit code, most(edit code, x, one), most(edit code, y, zero))
      left.with_each(
        right,
        select(edit code, is_left, rest, zero),
        (a, b) => max(max(a, 1) - max(b, 0), 0),
      )
    }
  }

  // The parser refuses a formula that could get this large.
  if max(-answer.number.low, answer.number.high) > 1_000_000_000 { left } else { answer }
}

// Runs the gates of a sample, and expects its number to be right and within its range.
fn check_sample(seed: u64, make: fn(edit Rng, edit Circuit, [Row]) -> Sample) {
  var rng = random.new(seed), code = Circuit(first + given)
  var rows = List.filled(first, row.off) + random_rows.list(edit rng, given) + [row.off, row.on]
  out = code.keep(32)
  Sample { number, values } = make(edit rng, edit code, rows)
  for at, bit in bits_above(edit code, number, number.low, 32) { code.write(out + u32(at), bit) }
  program = code.finish()
  rows.grow_to(program.rows, row.off)
  program.run(edit rows, 0, program.steps.size)
  expect values.all(value => number.low <= value <= number.high)
  expect random_rows.lanes.map(lane => number.low + row.number(rows[out..out + 32], lane)) == values
}

test "made-up formulas give the right answers, within their ranges" (seed: u64) {
  check_sample(seed, (edit rng, edit code, rows) => {
    formula(edit rng, edit code, rows, rng.between(1, 4))
  })
}

fn Sample.capped(self, edit code: Circuit, low: Int, high: Int) -> Sample {
  Sample {
    number: least(edit code, most(edit code, @number, constant(low)), constant(high)),
    values: @values.map(value => value.clamp(low, high)),
  }
}

// A file can have any number of `let`s, so nothing may build up from one to the next.
test "a number that's built on itself again and again stays right, and stays narrow" (seed: u64) {
  check_sample(seed, (edit rng, edit code, rows) => {
    start = leaf(edit rng, edit code, rows)
    var sample = start.with_each(
      start,
      subtract(edit code, start.number, constant(start.values[0])),
      (a, _) => a - start.values[0],
    )

    (other, low, high) = (copy sample, rng.between(-9, 0), rng.between(1, 9))
    recipe = List.filled_by(rng.between(1, 3), _ => (rng.below(operations), rng.chance(0.7)))
    for _ in 0..50 {
      for (operation, is_with_itself) in recipe {
        sample = combined(operation, edit code, sample, if is_with_itself { sample } else { other })
      }

      sample = sample.capped(edit code, low, high)
      expect sample.number.bits.size <= 40
    }

    sample
  })
}

test "negating a number again and again doesn't widen it" {
  var code = Circuit(first + given)
  small = of(0, code.read_bits(first, 3), 0, 4)
  var number = small
  for _ in 0..200 { number = negated(edit code, add(edit code, number, small)) }
  expect number.bits.size <= (number.high - number.low).bit_width() + 3
}
