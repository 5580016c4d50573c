// Whole numbers as wires. Each knows its range, so it takes only as many bits as that needs.
import ./circuit { Circuit, Wire, off, on }

// The number is `base` plus its bits, lowest first, so adding a constant takes no gates. It's from
// `low` to `high` in the lanes that are in play. Other lanes may hold anything.
pub data Binary { base: Int, bits: List<Wire>, low: Int, high: Int }

pub fn constant(value: Int) -> Binary { Binary { base: value, bits: [], low: value, high: value } }

// The caller knows that the number is in this range, in the lanes where it will be used.
pub fn of(base: Int, take bits: List<Wire>, low: Int, high: Int) -> Binary {
  var least = base, most = base
  bits.truncate(max(high - base, 0).bit_width())
  while bits.last() == off { _ = bits.pop() }
  for at, bit in bits {
    if bit == on { least += 1 << at }
    if bit != off { most += 1 << at }
  }

  (least, most) = (max(least, low), min(most, high))
  if least < most { return Binary { base, bits, low: least, high: most } }

  // If nothing is in the range, then no lane is in play.
  constant(max(min(least, high), low))
}

pub fn Binary.within(self, low: Int, high: Int) -> Binary {
  of(@base, @bits, max(@low, low), min(@high, high))
}

pub fn Binary.known(self) -> Int? {
  if @low == @high { @low } else { none }
}

fn Binary.plus(self, amount: Int) -> Binary {
  Binary { base: @base + amount, bits: copy @bits, low: @low + amount, high: @high + amount }
}

fn padded(bits: [Wire], size: Int) -> List<Wire> {
  List.filled_by(size, at => bits.get(at) else off)
}

fn constant_bits(value: Int, size: Int) -> List<Wire> {
  List.filled_by(size, at => if (value >> at) & 1 == 1 { on } else { off })
}

fn inverted(edit code: Circuit, bits: [Wire]) -> List<Wire> { bits.map(bit => code.inverse(bit)) }

// Returns the low `size` bits of the sum.
fn add_bits(edit code: Circuit, xs: [Wire], ys: [Wire], size: Int) -> List<Wire> {
  columns = min(max(xs.size, ys.size), size)
  padded(code.sum(padded(xs, columns), padded(ys, columns), off), size)
}

// Returns the low `size` bits of `x - base`, in two's complement.
pub fn bits_above(edit code: Circuit, x: Binary, base: Int, size: Int) -> List<Wire> {
  shift = x.base - base
  if x.bits.is_empty() { return constant_bits(shift, size) }

  // A number that's one of two values, like an effect's bonus, stays so.
  wire = x.bits.first_where(bit => bit > on) else off
  if x.bits.all(bit => bit <= on or bit == wire) {
    var if_off = shift, if_on = shift
    for at, bit in x.bits {
      if bit == on { if_off += 1 << at }
      if bit != off { if_on += 1 << at }
    }

    (yes, no) = (constant_bits(if_on, size), constant_bits(if_off, size))
    return List.filled_by(size, at => code.select(wire, yes[at], no[at]))
  }

  add_bits(
    edit code,
    x.bits,
    constant_bits(shift, if shift < 0 { size } else { shift.bit_width() }),
    size,
  )
}

pub fn rebased(edit code: Circuit, x: Binary, base: Int) -> Binary {
  require base <= x.low

  Binary { ..x, base, bits: bits_above(edit code, x, base, (x.high - base).bit_width()) }
}

pub fn add(edit code: Circuit, x: Binary, y: Binary) -> Binary {
  if y.known() is some(amount) { return x.plus(amount) }
  if x.known() is some(amount) { return y.plus(amount) }
  (base, high) = (x.base + y.base, x.high + y.high)
  of(base, add_bits(edit code, x.bits, y.bits, (high - base).bit_width()), x.low + y.low, high)
}

pub fn negated(edit code: Circuit, x: Binary) -> Binary {
  // Each negation can leave the base further below the range, which would add a bit each time.
  tight = if x.low - x.base > 2 * (x.high - x.low) { rebased(edit code, x, x.low) } else { x }
  base = -tight.base - ((1 << tight.bits.size) - 1)
  of(base, inverted(edit code, tight.bits), -x.high, -x.low)
}

pub fn subtract(edit code: Circuit, x: Binary, y: Binary) -> Binary {
  add(edit code, x, negated(edit code, y))
}

// Returns the bits of both numbers, above the same base.
fn aligned(edit code: Circuit, x: Binary, y: Binary) -> (Int, List<Wire>, List<Wire>) {
  base = min(x.base, y.base)
  size = (max(x.high, y.high) - base).bit_width()
  (xs, ys) = (rebased(edit code, x, base).bits, rebased(edit code, y, base).bits)
  (base, padded(xs, size), padded(ys, size))
}

pub fn less(edit code: Circuit, x: Binary, y: Binary) -> Wire {
  if x.high < y.low { return on }
  if x.low >= y.high { return off }
  (_, xs, ys) = aligned(edit code, x, y)
  code.sum(ys, inverted(edit code, xs), off, is_comparison: true)[xs.size]
}

pub fn at_most(edit code: Circuit, x: Binary, y: Binary) -> Wire {
  if x.high <= y.low { return on }
  if x.low > y.high { return off }
  (_, xs, ys) = aligned(edit code, x, y)
  code.sum(ys, inverted(edit code, xs), on, is_comparison: true)[xs.size]
}

pub fn equal(edit code: Circuit, x: Binary, y: Binary) -> Wire {
  if x.high < y.low or y.high < x.low { return off }
  (_, xs, ys) = aligned(edit code, x, y)
  var same = on
  for at, bit in xs {
    different = code.differ(bit, ys[at])
    same = code.unless(same, different)
  }

  same
}

pub fn select(edit code: Circuit, mask: Wire, if_on: Binary, if_off: Binary) -> Binary {
  if mask == on or if_on == if_off { return if_on }
  if mask == off { return if_off }
  (base, yes, no) = aligned(edit code, if_on, if_off)
  bits = List.filled_by(yes.size, at => code.select(mask, yes[at], no[at]))
  of(base, bits, min(if_on.low, if_off.low), max(if_on.high, if_off.high))
}

pub fn least(edit code: Circuit, x: Binary, y: Binary) -> Binary {
  if x.high <= y.low { return x }
  if y.high <= x.low { return y }
  select(edit code, less(edit code, x, y), x.within(x.low, y.high), y.within(y.low, x.high))
}

pub fn most(edit code: Circuit, x: Binary, y: Binary) -> Binary {
  if x.low >= y.high { return x }
  if y.low >= x.high { return y }
  select(edit code, less(edit code, x, y), y.within(x.low, y.high), x.within(y.low, x.high))
}

// Returns the low `size` bits of the product.
fn multiply_bits(edit code: Circuit, xs: [Wire], ys: [Wire], size: Int) -> List<Wire> {
  var total = List<Wire>()
  for shift, y in ys.first_items(size) {
    if y == off { continue }
    total = add_bits(edit code, total, List.filled(shift, off) + xs.map(x => code.both(x, y)), size)
    while total.last() == off { _ = total.pop() }
  }

  total
}

pub fn multiply(edit code: Circuit, x: Binary, y: Binary) -> Binary {
  if x.known() is not none and y.known() is none { return multiply(edit code, y, x) }
  if y.known() is some(factor) and factor < 0 {
    return negated(edit code, multiply(edit code, x, constant(-factor)))
  }

  corners = [x.low * y.low, x.low * y.high, x.high * y.low, x.high * y.high]
  (low, high) = (corners.min() else 0, corners.max() else 0)
  size = (high - low).bit_width()
  if y.known() is some(factor) {
    xs = rebased(edit code, x, x.low).bits
    return of(low, multiply_bits(edit code, xs, constant_bits(factor, size), size), low, high)
  }

  (xs, ys) = (bits_above(edit code, x, 0, size), bits_above(edit code, y, 0, size))
  product = multiply_bits(edit code, xs, ys, size)
  of(low, add_bits(edit code, product, constant_bits(-low, size), size), low, high)
}

// Long division. The divisor's bits can't all be off.
fn divide_bits(edit code: Circuit, xs: [Wire], divisor: Binary) -> List<Wire> {
  var quotient = List.filled(xs.size, off), left = constant(0)
  for at in reverse 0..xs.size {
    left =
      of(0, [xs[at]] + bits_above(edit code, left, 0, left.high.bit_width()), 0, 2 * left.high + 1)
    if left.high < divisor.low { continue }
    size = max(left.high, divisor.high).bit_width()
    had = bits_above(edit code, left, 0, size)
    taken = code.sum(had, inverted(edit code, bits_above(edit code, divisor, 0, size)), on)
    quotient[at] = taken[size]
    bits = List.filled_by(size, bit => code.select(taken[size], taken[bit], had[bit]))
    left = of(0, bits, 0, min(left.high, divisor.high - 1))
  }

  quotient
}

// Rounds down.
pub fn divide(edit code: Circuit, x: Binary, y: Binary) -> Binary {
  require y.low >= 1

  low = min(x.low.floor_div(y.low), x.low.floor_div(y.high))
  high = max(x.high.floor_div(y.low), x.high.floor_div(y.high))
  if y.known() is some(divisor) {
    xs = rebased(edit code, x, x.base.floor_div(divisor) * divisor).bits
    bits: List<Wire> = if divisor.is_power_of_two() {
      xs[min(divisor.trailing_zeros(), xs.size)..]
    } else {
      divide_bits(edit code, xs, y)
    }

    return of(x.base.floor_div(divisor), bits, low, high)
  }

  // Below 0, x / y is -1 - (-1 - x) / y.
  is_negative = less(edit code, x, constant(0))
  mirrored = negated(edit code, x).plus(-1).within(0, -1 - x.low)
  size = select(edit code, is_negative, mirrored, x.within(0, x.high))
  bits = divide_bits(edit code, rebased(edit code, size, 0).bits, y)
  quotient = of(0, bits, 0, size.high / y.low)
  select(edit code, is_negative, negated(edit code, quotient).plus(-1), quotient).within(low, high)
}

// Takes `loss` from a number that's at least 1. Returns whether anything is left, and if so what.
pub fn reduced(edit code: Circuit, x: Binary, loss: Binary) -> (Wire, Binary) {
  require x.low >= 1, loss.low >= 0

  if loss.high == 0 { return (on, x) }
  size = max(x.high - 1, loss.high).bit_width()
  losses = inverted(edit code, bits_above(edit code, loss, 0, size))
  bits = code.sum(bits_above(edit code, x, 1, size), losses, on)
  (bits[size], of(1, bits[..size], 1, x.high - loss.low))
}
