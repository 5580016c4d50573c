// Whole numbers as wires. Each knows its range, so it takes only as many bits as that needs.
part proofs/wrapping, proofs/products

import ./circuit { Circuit, Wire, off, on }
import ./ranges
import ./signals { Signals }

// The number is `base` plus its bits, lowest first, so adding a constant takes no gates. It's from
// `low` to `high` in the lanes that are in play. Other lanes may hold anything.
pub data Binary { base: Int, bits: List<Wire>, low: Int, high: Int }

pub spec fn Binary.value(self, lane: Signals) -> Int { @base + lane.number(@bits) }
pub spec fn Binary.fits(self, lane: Signals) -> Bool { @low <= @value(lane) <= @high }

// Says that in this battle it's that number, which is within its range.
pub spec fn Binary.shows(self, lane: Signals, number: Int) -> Bool {
  @value(lane) == number and @fits(lane)
}

// The low `size` bits of a number, in two's complement.
pub spec fn wrap(number: Int, size: Int) -> Int {
  opaque

  claim 0 <= result < 1 << max(size, 0)
  claim if 0 <= number < 1 << max(size, 0) { result == number }

  number.floor_mod(1 << max(size, 0))
}

// The quotient, rounded down.
pub spec fn over(number: Int, divisor: Int) -> Int {
  opaque
  number.floor_div(max(divisor, 1))
}

pub fn constant(value: Int) -> Binary { Binary { base: value, bits: [], low: value, high: value } }

fn trim(edit bits: List<Wire>) {
  claim every lane: Signals { lane.number(bits) == lane.number(old bits) }

  while bits.last() == off { _ = bits.pop() }
}

// The caller knows that the number is in this range, in the lanes where it will be used.
pub fn of(base: Int, take bits: List<Wire>, low: Int, high: Int) -> Binary {
  claim if low <= high { low <= result.low <= result.high <= high }
  claim every lane: Signals {
    if low <= base + lane.number(bits) <= high { result.shows(lane, base + lane.number(bits)) }
  }

  var least = base, most = base
  bits.truncate(max(high - base, 0).bit_width())
  prove every lane: Signals {
    lane.number(bits) == wrap(lane.number(old bits), max(high - base, 0).bit_width())
  } by {
    same_low_bits(lane, old bits, bits, max(high - base, 0).bit_width())
  }

  trim(edit bits)
  for at, bit in bits {
    invariant every lane: Signals { least <= base + lane.low(bits, at) <= most }

    if bit == on { least += 1 << at }
    if bit != off { most += 1 << at }
  }

  (least, most) = (max(least, low), min(most, high))
  if least < most { return Binary { base, bits, low: least, high: most } }

  // If nothing is in the range, then no lane is in play.
  constant(max(min(least, high), low))
}

pub fn Binary.within(self, low: Int, high: Int) -> Binary {
  of(@base, @bits, max(@low, low), min(@high, high))
}

pub fn Binary.known(self) -> Int? {
  if @low == @high { @low } else { none }
}

fn Binary.plus(self, amount: Int) -> Binary {
  Binary { base: @base + amount, bits: copy @bits, low: @low + amount, high: @high + amount }
}

fn padded(bits: [Wire], size: Int) -> List<Wire> {
  claim result.size == size
  claim every lane: Signals { lane.number(result) == wrap(lane.number(bits), size) }

  kept = List.filled_by(size, at => bits.get(at) else off)
  prove every lane: Signals { lane.number(kept) == wrap(lane.number(bits), size) } by {
    same_low_bits(lane, bits, kept, size)
  }

  kept
}

fn constant_bits(value: Int, size: Int) -> List<Wire> {
  require size < 64
  claim result.size == size
  claim every lane: Signals { lane.number(result) == wrap(value, size) }

  bits = List.filled_by(size, at => if (value >> at) & 1 == 1 { on } else { off })
  prove every lane: Signals { lane.number(bits) == wrap(value, size) } by {
    spelled(lane, bits, value, size)
  }

  bits
}

fn inverted(edit code: Circuit, bits: [Wire]) -> List<Wire> {
  claim code.extends(old code), result.size == bits.size
  claim every lane: Signals {
    if code.gives(lane) {
      lane.number(result) == (1 << bits.size) - 1 - lane.number(bits)
    }
  }

  var inverses = List.filled(bits.size, off)
  for at, bit in bits {
    invariant every lane: Signals {
      if code.gives(lane) { lane.low(inverses, at) == (1 << at) - 1 - lane.low(bits, at) }
    }

    inverses[at] = code.inverse(bit)
  }

  inverses
}

pub fn select_bits(edit code: Circuit, mask: Wire, yes: [Wire], no: [Wire]) -> List<Wire> {
  proved require yes.size == no.size
  claim code.extends(old code), result.size == yes.size
  claim every lane: Signals {
    if code.gives(lane) {
      lane.number(result) == if lane.at(mask) { lane.number(yes) } else { lane.number(no) }
    }
  }

  var bits = List.filled(yes.size, off)
  for at in 0..yes.size { bits[at] = code.select(mask, yes[at], no[at]) }

  bits
}

// Returns the low `size` bits of the sum.
fn add_bits(edit code: Circuit, xs: [Wire], ys: [Wire], size: Int) -> List<Wire> {
  claim code.extends(old code), result.size == size
  claim every lane: Signals {
    if code.gives(lane) {
      lane.number(result) == wrap(lane.number(xs) + lane.number(ys), size)
    }
  }

  columns = min(max(xs.size, ys.size), size)
  prove every lane: Signals {
    wrap(wrap(lane.number(xs), columns) + wrap(lane.number(ys), columns), size)
      == wrap(lane.number(xs) + lane.number(ys), size)
  } by {
    wrapped_sum(lane.number(xs), lane.number(ys), size)
  }

  padded(code.sum(padded(xs, columns), padded(ys, columns), off), size)
}

// Returns the low `size` bits of `x - base`, in two's complement.
pub fn bits_above(edit code: Circuit, x: Binary, base: Int, size: Int) -> List<Wire> {
  claim code.extends(old code), result.size == size
  claim every lane: Signals {
    if code.gives(lane) { lane.number(result) == wrap(x.value(lane) - base, size) }
  }

  shift = x.base - base
  if x.bits.is_empty() { return constant_bits(shift, size) }

  // A number that's one of two values, like an effect's bonus, stays so.
  wire = x.bits.first_where(bit => bit > on) else off
  if x.bits.all(bit => bit <= on or bit == wire) {
    var if_off = shift, if_on = shift
    for at, bit in x.bits {
      invariant every lane: Signals {
        shift + lane.low(x.bits, at) == if lane.at(wire) { if_on } else { if_off }
      }

      if bit == on { if_off += 1 << at }
      if bit != off { if_on += 1 << at }
    }

    (yes, no) = (constant_bits(if_on, size), constant_bits(if_off, size))
    return select_bits(edit code, wire, yes, no)
  }

  prove every lane: Signals {
    wrap(lane.number(x.bits) + wrap(shift, size), size) == wrap(lane.number(x.bits) + shift, size)
  } by {
    wrapped_sum(lane.number(x.bits), shift, size)
  }

  add_bits(
    edit code,
    x.bits,
    constant_bits(shift, if shift < 0 { size } else { shift.bit_width() }),
    size,
  )
}

pub fn rebased(edit code: Circuit, x: Binary, base: Int) -> Binary {
  require base <= x.low
  claim code.extends(old code), result.base == base, result.low == x.low, result.high == x.high
  claim every lane: Signals {
    if code.gives(lane) and x.fits(lane) { result.shows(lane, x.value(lane)) }
  }

  Binary { ..x, base, bits: bits_above(edit code, x, base, (x.high - base).bit_width()) }
}

// `min` and `max` narrow a range and keep its base. Each sum or negation could then double the gap
// between the two, until the base overflowed. So they first close a gap that has grown wide.
fn tightened(edit code: Circuit, x: Binary) -> Binary {
  claim code.extends(old code)
  claim every lane: Signals {
    if code.gives(lane) and x.fits(lane) { result.shows(lane, x.value(lane)) }
  }

  if x.low - x.base > 2 * (x.high - x.low) { rebased(edit code, x, x.low) } else { x }
}

pub fn add(edit code: Circuit, x: Binary, y: Binary) -> Binary {
  claim code.extends(old code)
  claim every lane: Signals {
    if code.gives(lane) and x.fits(lane) and y.fits(lane) {
      result.shows(lane, x.value(lane) + y.value(lane))
    }
  }

  if y.known() is some(amount) { return x.plus(amount) }
  if x.known() is some(amount) { return y.plus(amount) }
  (first, second) = (tightened(edit code, x), tightened(edit code, y))
  (base, high) = (first.base + second.base, x.high + y.high)
  bits = add_bits(edit code, first.bits, second.bits, (high - base).bit_width())
  of(base, bits, x.low + y.low, high)
}

pub fn negated(edit code: Circuit, x: Binary) -> Binary {
  claim code.extends(old code)
  claim every lane: Signals {
    if code.gives(lane) and x.fits(lane) { result.shows(lane, -x.value(lane)) }
  }

  tight = tightened(edit code, x)
  base = -tight.base - ((1 << tight.bits.size) - 1)
  of(base, inverted(edit code, tight.bits), -x.high, -x.low)
}

pub fn subtract(edit code: Circuit, x: Binary, y: Binary) -> Binary {
  claim code.extends(old code)
  claim every lane: Signals {
    if code.gives(lane) and x.fits(lane) and y.fits(lane) {
      result.shows(lane, x.value(lane) - y.value(lane))
    }
  }

  add(edit code, x, negated(edit code, y))
}

// Returns the bits of both numbers, above the same base.
fn aligned(edit code: Circuit, x: Binary, y: Binary) -> (Int, List<Wire>, List<Wire>) {
  claim code.extends(old code), result.1.size == result.2.size
  claim every lane: Signals {
    if code.gives(lane) {
      (not x.fits(lane) or result.0 + lane.number(result.1) == x.value(lane))
        and (not y.fits(lane) or result.0 + lane.number(result.2) == y.value(lane))
    }
  }

  base = min(x.base, y.base)
  size = (max(x.high, y.high) - base).bit_width()
  (xs, ys) = (rebased(edit code, x, base).bits, rebased(edit code, y, base).bits)
  (base, padded(xs, size), padded(ys, size))
}

pub fn less(edit code: Circuit, x: Binary, y: Binary) -> Wire {
  claim code.extends(old code)
  claim every lane: Signals {
    if code.gives(lane) and x.fits(lane) and y.fits(lane) {
      lane.at(result) == (x.value(lane) < y.value(lane))
    }
  }

  if x.high < y.low { return on }
  if x.low >= y.high { return off }
  (_, xs, ys) = aligned(edit code, x, y)
  code.sum(ys, inverted(edit code, xs), off, is_comparison: true)[xs.size]
}

pub fn at_most(edit code: Circuit, x: Binary, y: Binary) -> Wire {
  claim code.extends(old code)
  claim every lane: Signals {
    if code.gives(lane) and x.fits(lane) and y.fits(lane) {
      lane.at(result) == (x.value(lane) <= y.value(lane))
    }
  }

  if x.high <= y.low { return on }
  if x.low > y.high { return off }
  (_, xs, ys) = aligned(edit code, x, y)
  code.sum(ys, inverted(edit code, xs), on, is_comparison: true)[xs.size]
}

pub fn equal(edit code: Circuit, x: Binary, y: Binary) -> Wire {
  claim code.extends(old code)
  claim every lane: Signals {
    if code.gives(lane) and x.fits(lane) and y.fits(lane) {
      lane.at(result) == (x.value(lane) == y.value(lane))
    }
  }

  if x.high < y.low or y.high < x.low { return off }
  (_, xs, ys) = aligned(edit code, x, y)
  var same = on
  spec start = code
  for at, bit in xs {
    invariant code.extends(start)
    invariant every lane: Signals {
      if code.gives(lane) { lane.at(same) == (lane.low(xs, at) == lane.low(ys, at)) }
    }

    different = code.differ(bit, ys[at])
    same = code.unless(same, different)
  }

  same
}

pub fn select(edit code: Circuit, mask: Wire, if_on: Binary, if_off: Binary) -> Binary {
  claim code.extends(old code)
  claim every lane: Signals {
    chosen = if lane.at(mask) { if_on } else { if_off }
    if code.gives(lane) and chosen.fits(lane) { result.shows(lane, chosen.value(lane)) }
  }

  if mask == on or if_on == if_off { return if_on }
  if mask == off { return if_off }
  (base, yes, no) = aligned(edit code, if_on, if_off)
  bits = select_bits(edit code, mask, yes, no)
  of(base, bits, min(if_on.low, if_off.low), max(if_on.high, if_off.high))
}

pub fn least(edit code: Circuit, x: Binary, y: Binary) -> Binary {
  claim code.extends(old code)
  claim every lane: Signals {
    if code.gives(lane) and x.fits(lane) and y.fits(lane) {
      result.shows(lane, min(x.value(lane), y.value(lane)))
    }
  }

  if x.high <= y.low { return x }
  if y.high <= x.low { return y }
  select(edit code, less(edit code, x, y), x.within(x.low, y.high), y.within(y.low, x.high))
}

pub fn most(edit code: Circuit, x: Binary, y: Binary) -> Binary {
  claim code.extends(old code)
  claim every lane: Signals {
    if code.gives(lane) and x.fits(lane) and y.fits(lane) {
      result.shows(lane, max(x.value(lane), y.value(lane)))
    }
  }

  if x.low >= y.high { return x }
  if y.low >= x.high { return y }
  select(edit code, less(edit code, x, y), y.within(x.low, y.high), x.within(y.low, x.high))
}

// Returns the low `size` bits of the product.
fn multiply_bits(edit code: Circuit, xs: [Wire], ys: [Wire], size: Int) -> List<Wire> {
  proved require ys.size == size
  claim code.extends(old code)
  claim every lane: Signals {
    if code.gives(lane) {
      lane.number(result) == wrap(lane.number(xs) * lane.number(ys), size)
    }
  }

  var total = List<Wire>()
  for shift, y in ys {
    invariant every lane: Signals {
      if code.gives(lane) { lane.number(total) == partial_product(lane, xs, ys, shift) }
    }

    prove every lane: Signals { is_next_product(lane, xs, ys, shift) } by {
      next_product(lane, xs, ys, shift)
    }

    if y == off { continue }
    part = shifted_up(select_bits(edit code, y, xs, zeros(xs.size)), shift)
    total = add_bits(edit code, total, part, size)
    trim(edit total)
  }

  total
}

pub fn zeros(size: Size) -> List<Wire> {
  claim result.size == size
  claim every lane: Signals { lane.number(result) == 0 }

  List.filled(size, off)
}

fn shifted_up(bits: [Wire], shift: Size) -> List<Wire> {
  claim every lane: Signals { lane.number(result) == doubled(lane.number(bits), shift) }

  moved = List.filled(shift, off) + bits
  prove every lane: Signals { lane.number(moved) == doubled(lane.number(bits), shift) } by {
    signals.split(lane, moved, shift, bits.size)
    all_off(lane, moved, shift)
  }

  moved
}

pub fn multiply(edit code: Circuit, x: Binary, y: Binary) -> Binary {
  claim code.extends(old code)
  claim every lane: Signals {
    if code.gives(lane) and x.fits(lane) and y.fits(lane) {
      result.shows(lane, x.value(lane) * y.value(lane))
    }
  }

  if x.known() is not none and y.known() is none { return multiply(edit code, y, x) }
  if y.known() is some(factor) and factor < 0 {
    return negated(edit code, multiply(edit code, x, constant(-factor)))
  }

  corners = [x.low * y.low, x.low * y.high, x.high * y.low, x.high * y.high]
  (low, high) = (corners.min() else 0, corners.max() else 0)
  size = (high - low).bit_width()
  prove every lane: Signals {
    if x.fits(lane) and y.fits(lane) { low <= x.value(lane) * y.value(lane) <= high }
  } by {
    product_is_between(x, y, lane)
  }

  if y.known() is some(factor) {
    prove if x.low <= x.high { low == x.low * factor }
    prove every lane: Signals {
      if x.fits(lane) {
        wrap((x.value(lane) - x.low) * wrap(factor, size), size) == x.value(lane) * factor - low
          or not y.fits(lane)
      }
    } by {
      wrapped_product(x.value(lane) - x.low, factor, size)
    }

    xs = rebased(edit code, x, x.low).bits
    return of(low, multiply_bits(edit code, xs, constant_bits(factor, size), size), low, high)
  }

  (xs, ys) = (bits_above(edit code, x, 0, size), bits_above(edit code, y, 0, size))
  product = multiply_bits(edit code, xs, ys, size)
  prove every lane: Signals {
    if code.gives(lane) {
      wrap(lane.number(product) + wrap(-low, size), size)
        == wrap(x.value(lane) * y.value(lane) - low, size)
    }
  } by {
    wrapped_product(x.value(lane), y.value(lane), size)
    wrapped_sum(x.value(lane) * y.value(lane), -low, size)
  }

  of(low, add_bits(edit code, product, constant_bits(-low, size), size), low, high)
}

// Returns twice the number, plus a bit.
fn brought_down(edit code: Circuit, left: Binary, bit: Wire) -> Binary {
  claim code.extends(old code)
  claim every lane: Signals {
    if code.gives(lane) and left.fits(lane) and left.value(lane) >= 0 {
      result.shows(lane, 2 * left.value(lane) + Int(lane.at(bit)))
    }
  }

  high = bits_above(edit code, left, 0, left.high.bit_width())
  spec top = high
  bits = [bit] + high
  prove every lane: Signals {
    lane.number(bits) == 2 * lane.number(top) + Int(lane.at(bit))
  } by {
    signals.split(lane, bits, 1, top.size)
  }

  of(0, bits, 0, 2 * left.high + 1)
}

// Takes the divisor from a number that's less than twice that, if it can. Returns whether it did,
// and what's left.
fn take_once(edit code: Circuit, left: Binary, divisor: Binary) -> (Wire, Binary) {
  claim code.extends(old code)
  claim every lane: Signals {
    (had, unit) = (left.value(lane), divisor.value(lane))
    if code.gives(lane) and left.fits(lane) and divisor.fits(lane) and 0 <= had < 2 * unit {
      lane.at(result.0) == (had >= unit)
        and result.1.shows(lane, if had >= unit { had - unit } else { had })
    }
  }

  if left.high < divisor.low { return (off, left) }
  size = max(left.high, divisor.high).bit_width()
  had = bits_above(edit code, left, 0, size)
  taken = code.sum(had, inverted(edit code, bits_above(edit code, divisor, 0, size)), on)
  bits = select_bits(edit code, taken[size], taken[..size], had)
  (taken[size], of(0, bits, 0, min(left.high, divisor.high - 1)))
}

// Long division. The divisor's bits can't all be off.
fn divide_bits(edit code: Circuit, xs: [Wire], divisor: Binary) -> List<Wire> {
  proved require divisor.low >= 1
  claim code.extends(old code)
  claim every lane: Signals {
    if code.gives(lane) and divisor.fits(lane) {
      lane.number(result) == over(lane.number(xs), divisor.value(lane))
    }
  }

  var quotient = List.filled(xs.size, off), left = constant(0)
  for at in reverse 0..xs.size {
    invariant every lane: Signals {
      if code.gives(lane) and divisor.fits(lane) {
        left.fits(lane)
          and is_divided(lane, xs, quotient, at, divisor.value(lane), left.value(lane))
      }
    }

    spec before = quotient
    spec had = left
    (bit, rest) = take_once(edit code, brought_down(edit code, left, xs[at]), divisor)
    quotient[at] = bit
    left = rest
    prove every lane: Signals {
      if code.gives(lane) and divisor.fits(lane) {
        is_divided(lane, xs, quotient, at, divisor.value(lane), left.value(lane))
      }
    } by {
      next_digit(lane, xs, before, at, bit, divisor.value(lane), had.value(lane), left.value(lane))
    }
  }

  quotient
}

fn shifted_down(bits: [Wire], divisor: Int) -> List<Wire> {
  proved require divisor >= 1, divisor.is_power_of_two()
  claim every lane: Signals { lane.number(result) == over(lane.number(bits), divisor) }

  shift = divisor.trailing_zeros()
  prove every lane: Signals {
    lane.number(bits[min(shift, bits.size)..]) == over(lane.number(bits), divisor)
  } by {
    high_bits(lane, bits, shift)
  }

  bits[min(shift, bits.size)..]
}

// Rounds down.
pub fn divide(edit code: Circuit, x: Binary, y: Binary) -> Binary {
  require y.low >= 1
  claim code.extends(old code)
  claim every lane: Signals {
    if code.gives(lane) and x.fits(lane) and y.fits(lane) {
      result.shows(lane, over(x.value(lane), y.value(lane)))
    }
  }

  low = min(x.low.floor_div(y.low), x.low.floor_div(y.high))
  high = max(x.high.floor_div(y.low), x.high.floor_div(y.high))
  prove every lane: Signals {
    if x.fits(lane) and y.fits(lane) { low <= over(x.value(lane), y.value(lane)) <= high }
  } by {
    quotient_is_between(x, y, lane)
  }

  if y.known() is some(divisor) {
    base = x.base.floor_div(divisor)
    prove every lane: Signals {
      base + over(x.value(lane) - base * divisor, divisor) == over(x.value(lane), divisor)
    }

    xs = rebased(edit code, x, base * divisor).bits
    bits = if divisor.is_power_of_two() {
      shifted_down(xs, divisor)
    } else {
      divide_bits(edit code, xs, y)
    }

    return of(base, bits, low, high)
  }

  // Below 0, x / y is -1 - (-1 - x) / y.
  prove every lane: Signals {
    if y.fits(lane) {
      over(x.value(lane), y.value(lane)) == -1 - over(-1 - x.value(lane), y.value(lane))
    }
  }

  is_negative = less(edit code, x, constant(0))
  mirrored = negated(edit code, x).plus(-1).within(0, -1 - x.low)
  size = select(edit code, is_negative, mirrored, x.within(0, x.high))
  quotient = divide_size(edit code, size, y)
  select(edit code, is_negative, negated(edit code, quotient).plus(-1), quotient).within(low, high)
}

// Divides a number that isn't below 0.
fn divide_size(edit code: Circuit, size: Binary, y: Binary) -> Binary {
  proved require y.low >= 1
  claim code.extends(old code)
  claim every lane: Signals {
    if code.gives(lane) and size.fits(lane) and y.fits(lane) {
      result.shows(lane, over(size.value(lane), y.value(lane)))
    }
  }

  bits = divide_bits(edit code, rebased(edit code, size, 0).bits, y)
  prove every lane: Signals {
    if size.fits(lane) and y.fits(lane) {
      over(size.value(lane), y.value(lane)) <= size.high / y.low
    }
  } by {
    quotient_is_between(size, y, lane)
    ranges.for_larger_divisor(size.high, y.low, y.high)
  }

  of(0, bits, 0, size.high / y.low)
}

// Takes `loss` from a number that's at least 1. Returns whether anything is left, and if so what.
pub fn reduced(edit code: Circuit, x: Binary, loss: Binary) -> (Wire, Binary) {
  require x.low >= 1, loss.low >= 0
  claim code.extends(old code)
  claim every lane: Signals {
    if code.gives(lane) and x.fits(lane) and loss.fits(lane) {
      if x.value(lane) > loss.value(lane) {
        lane.at(result.0) and result.1.shows(lane, x.value(lane) - loss.value(lane))
      } else {
        not lane.at(result.0)
      }
    }
  }

  if loss.high == 0 { return (on, x) }
  size = max(x.high - 1, loss.high).bit_width()
  losses = inverted(edit code, bits_above(edit code, loss, 0, size))
  bits = code.sum(bits_above(edit code, x, 1, size), losses, on)
  (bits[size], of(1, bits[..size], 1, x.high - loss.low))
}
