import random
import ./random_rows
import ./row { Row }

// The dice's rows are followed by this many made-up ones, and then the circuit's own.
const given = 6
const first = u32(lane_dice.size)

fn new_circuit() -> Circuit { Circuit(first + given) }

fn made_up(seed: u64) -> List<Row> {
  var rng = random.new(seed)
  List.filled(lane_dice.state, row.off)
    + random_rows.list(edit rng, 128 + given)
    + [row.off, row.on]
}

fn after(take code: Circuit, before: [Row]) -> List<Row> {
  program = code.finish()
  var rows = copy before
  rows.grow_to(program.rows, row.off)
  program.run(edit rows, 0, program.steps.size)
  rows
}

test "a made-up circuit gives what its operations would, one at a time" (seed: u64) {
  before = made_up(seed)
  var rng = random.new(seed), code = new_circuit()
  var wires = [off, on] + code.read_bits(first, given)
  var values = [row.off, row.on] + before[first..first + given]
  for _ in 0..rng.between(1, 25) {
    (x, y, z) = (rng.below(wires.size), rng.below(wires.size), rng.below(wires.size))
    (a, b, c) = (copy values[x], copy values[y], copy values[z])
    (wire, value) = match rng.below(7) {
      0 => (code.both(wires[x], wires[y]), row.both(a, b))
      1 => (code.either(wires[x], wires[y]), row.either(a, b))
      2 => (code.unless(wires[x], wires[y]), row.unless(a, b))
      3 => (code.differ(wires[x], wires[y]), row.differ(a, b))
      4 => (code.inverse(wires[x]), row.inverse(a))
      5 => (code.select(wires[x], wires[y], wires[z]), row.select(a, b, c))
      else => {
        size = rng.between(1, 7)
        xs = List.filled_by(size, _ => rng.below(wires.size))
        ys = List.filled_by(size, _ => rng.below(wires.size))
        sum = code.sum(xs.map(at => wires[at]), ys.map(at => wires[at]), wires[z])
        var carry = c
        for bit in 0..size {
          wires.push(sum[bit])
          values.push(row.parity(values[xs[bit]], values[ys[bit]], carry))
          carry = row.majority(values[xs[bit]], values[ys[bit]], carry)
        }

        (sum[size], carry)
      }
    }

    wires.push(wire)
    values.push(value)
  }

  // The answers replace the very rows that they come from.
  chosen = List.filled_by(given, _ => max(rng.below(wires.size), rng.below(wires.size)))
  for at, answer in chosen { code.write(first + u32(at), wires[answer]) }
  expect after(code, before)[first..first + given] == chosen.map(answer => values[answer])
}

test "a long chain needs few rows, and what isn't used needs no gates" {
  var code = new_circuit()
  var wire = code.read(first)
  for at in 0..100 {
    wire = code.select(code.read(first + 1), code.read(first + 2 + u32(at % 4)), wire)
    _ = code.either(wire, code.read(first))
  }

  code.write(first, wire)
  program = code.finish()
  expect (program.rows, program.gates.size) == (first + given + 3, 100)
}

test "branches share their draws, and each lane rolls only its own dice" (seed: u64) {
  before = made_up(seed)
  var code = new_circuit()
  out = code.keep(10)
  (left, right) = (code.read(first), code.unless(code.read(first + 1), code.read(first)))
  coin = code.roll(0, left, 2)[0]
  d6 = code.roll(1, code.both(left, coin), 6)
  d8 = code.roll(0, right, 8)
  many = code.roll_many(1, right, 3, 6)
  for at, wire in d6 + d8 + many { code.write(out + u32(at), wire) }
  code.end_block()
  expect code.steps.count(step => step is :draw(_, _, _)) == 2

  rows = after(code, before)
  for lane in random_rows.lanes {
    var dice = lane_dice.of(before, lane)
    if row.is_on(rows[first], lane) {
      if dice.roll(2) == 2 {
        expect row.number(rows[out..out + 3], lane) + 1 == dice.roll(6)
      }
    } else if row.is_on(rows[first + 1], lane) {
      expect row.number(rows[out + 3..out + 6], lane) + 1 == dice.roll(8)
      expect row.number(rows[out + 6..out + 10], lane) + 3
        == dice.roll(6) + dice.roll(6) + dice.roll(6)
    }

    expect lane_dice.of(rows, lane) == dice
  }
}

test "blocks are skipped if no lane needs them" {
  var code = new_circuit()
  code.write(first, off)
  for at in [0, 1] {
    skip = code.skip_unless(first + u32(at), code.always())
    code.write(first + 2 + u32(at), on)
    code.end_skip(skip)
  }

  code.write(first + 4, on)
  before = made_up(1)
  expect after(code, before)[first + 2..first + 5] == [before[first + 2], row.on, row.on]
}

test "blocks that have the same gates share them" {
  var code = new_circuit()
  for _ in 0..3 {
    code.write(first, code.differ(code.read(first), code.read(first + 1)))
    code.end_block()
  }

  before = made_up(1)
  expect code.gates.size == 1
  expect after(code, before)[first] == row.differ(before[first], before[first + 1])
}
