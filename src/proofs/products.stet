// The arithmetic behind long multiplication and long division.
part of binary

spec fn doubled(number: Int, times: Size) -> Int {
  opaque

  claim if number == 0 { result == 0 }

  number * (1 << times)
}

proof fn all_off(lane: Signals, bits: [Wire], size: Int) {
  require every at in 0..size { not lane.bit(bits, at) }
  claim lane.low(bits, size) == 0
}

spec fn partial_product(lane: Signals, xs: [Wire], ys: [Wire], done: Int) -> Int {
  opaque

  claim wrap(result, ys.size) == result

  wrap(lane.number(xs) * lane.low(ys, done), ys.size)
}

spec fn is_next_product(lane: Signals, xs: [Wire], ys: [Wire], at: Size) -> Bool {
  (was, now) = (partial_product(lane, xs, ys, at), partial_product(lane, xs, ys, at + 1))
  now == if lane.bit(ys, at) { wrap(was + doubled(lane.number(xs), at), ys.size) } else { was }
}

proof fn next_product(lane: Signals, xs: [Wire], ys: [Wire], at: Size) {
  claim is_next_product(lane, xs, ys, at)

  x = lane.number(xs)
  prove x * lane.low(ys, at + 1)
    == x * lane.low(ys, at) + if lane.bit(ys, at) { doubled(x, at) } else { 0 }
  wrapped_sum(doubled(x, at), x * lane.low(ys, at), ys.size)
}

proof fn wrapped_factor(x: Int, y: Int, size: Int) {
  require size >= 0
  claim wrap(x * wrap(y, size), size) == wrap(x * y, size)

  is_wrapped(x * wrap(y, size), size, wrap(x * y, size), wraps(x * y, size) - x * wraps(y, size))
}

proof fn wrapped_product(x: Int, y: Int, size: Int) {
  require size >= 0
  claim wrap(x * wrap(y, size), size) == wrap(x * y, size)
  claim wrap(wrap(x, size) * wrap(y, size), size) == wrap(x * y, size)

  wrapped_factor(x, y, size)
}

proof fn product_is_between(x: Binary, y: Binary, lane: Signals) {
  spec least = min(min(x.low * y.low, x.low * y.high), min(x.high * y.low, x.high * y.high))
  spec most = max(max(x.low * y.low, x.low * y.high), max(x.high * y.low, x.high * y.high))

  require x.fits(lane), y.fits(lane)

  claim least <= x.value(lane) * y.value(lane) <= most

  scaled_is_between(x.value(lane), x.low, x.high, y.value(lane))
}

proof fn scaled_is_between(x: Int, low: Int, high: Int, factor: Int) {
  require low <= x <= high
  claim min(low * factor, high * factor) <= x * factor <= max(low * factor, high * factor)
}

proof fn for_larger_number(small: Int, large: Int, divisor: Int) {
  require small <= large, divisor >= 1
  claim small.floor_div(divisor) <= large.floor_div(divisor)
}

proof fn quotient_is_between(x: Binary, y: Binary, lane: Signals) {
  spec quotient = over(x.value(lane), y.value(lane))

  require x.fits(lane), y.fits(lane), y.low >= 1

  claim min(x.low.floor_div(y.low), x.low.floor_div(y.high)) <= quotient
  claim quotient <= max(x.high.floor_div(y.low), x.high.floor_div(y.high))

  for_larger_number(x.low, x.value(lane), y.value(lane))
  for_larger_number(x.value(lane), x.high, y.value(lane))
  ranges.for_larger_divisor(x.low, y.low, y.value(lane))
  ranges.for_larger_divisor(x.low, y.value(lane), y.high)
  ranges.for_larger_divisor(x.high, y.low, y.value(lane))
  ranges.for_larger_divisor(x.high, y.value(lane), y.high)
}

proof fn is_quotient(number: Int, divisor: Int, times: Int, left: Int) {
  require 0 <= left < divisor, number == times * divisor + left
  claim over(number, divisor) == times
}

proof fn high_bits(lane: Signals, bits: [Wire], shift: Int) {
  require 0 <= shift <= 64
  claim lane.number(bits[min(shift, bits.size)..]) == over(lane.number(bits), 1 << shift)

  if shift <= bits.size {
    signals.split(lane, bits, shift, bits.size - shift)
    is_quotient(lane.number(bits), 1 << shift, lane.number(bits[shift..]), lane.low(bits, shift))
  }
}

// Says that the bits from `at` on have been divided, and have left this much.
spec fn is_divided(
  lane: Signals,
  xs: [Wire],
  quotient: [Wire],
  at: Int,
  divisor: Int,
  left: Int,
) -> Bool {
  opaque

  claim if result { 0 <= left < divisor }
  claim if result and at == 0 { lane.number(quotient) == over(lane.number(xs), divisor) } by {
    is_quotient(lane.number(xs), divisor, lane.number(quotient), left)
  }

  0 <= at <= xs.size
    and quotient.size == xs.size
    and 0 <= left < divisor
    and lane.number(xs[at..]) == lane.number(quotient[at..]) * divisor + left
}

proof fn lowest_bit(lane: Signals, bits: [Wire], at: Int) {
  require 0 <= at < bits.size
  claim lane.number(bits[at..]) == Int(lane.at(bits[at])) + 2 * lane.number(bits[at + 1..])

  signals.split(lane, bits[at..], 1, bits.size - at - 1)
}

proof fn next_digit(
  lane: Signals,
  xs: [Wire],
  quotient: [Wire],
  at: Int,
  bit: Wire,
  divisor: Int,
  had: Int,
  left: Int,
) {
  require 0 <= at < xs.size,
    quotient.size == xs.size,
    is_divided(lane, xs, quotient, at + 1, divisor, had)
  require 0 <= left < divisor,
    left == 2 * had + Int(lane.at(xs[at])) - if lane.at(bit) { divisor } else { 0 }
  claim is_divided(lane, xs, quotient.with_item_at(at, bit), at, divisor, left)

  lowest_bit(lane, xs, at)
  lowest_bit(lane, quotient.with_item_at(at, bit), at)
}
