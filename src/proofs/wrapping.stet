// What's left of a number when only its low bits are kept.
part of binary

import ../row { worth }

proof fn is_wrapped(number: Int, size: Int, left: Int, times: Int) {
  require size >= 0, 0 <= left < 1 << size, number == left + times * (1 << size)
  claim wrap(number, size) == left
}

spec fn wraps(number: Int, size: Int) -> Int {
  opaque

  claim number == wrap(number, size) + result * (1 << max(size, 0))

  number.floor_div(1 << max(size, 0))
}

proof fn wrapped_sum(x: Int, y: Int, size: Int) {
  claim wrap(x + wrap(y, size), size) == wrap(x + y, size)
  claim wrap(wrap(x, size) + wrap(y, size), size) == wrap(x + y, size)

  if size >= 0 {
    (left, times) = (wrap(x + y, size), wraps(x + y, size) - wraps(y, size))
    is_wrapped(x + wrap(y, size), size, left, times)
    is_wrapped(wrap(x, size) + wrap(y, size), size, left, times - wraps(x, size))
  }
}

proof fn low_is_wrapped(lane: Signals, bits: [Wire], size: Int) {
  require size >= 0
  claim lane.low(bits, size) == wrap(lane.number(bits), size)

  if size < bits.size {
    signals.split(lane, bits, size, bits.size - size)
    is_wrapped(lane.number(bits), size, lane.low(bits, size), lane.number(bits[size..]))
  }
}

proof fn same_low_bits(lane: Signals, bits: [Wire], kept: [Wire], size: Int) {
  require kept.size <= size, every at in 0..size { lane.bit(kept, at) == lane.bit(bits, at) }
  claim lane.number(kept) == wrap(lane.number(bits), size)

  low_is_wrapped(lane, bits, size)
}

proof fn next_bit(number: Int, at: Int) {
  require 0 <= at < 64
  claim wrap(number, at + 1) == wrap(number, at) + worth((number >> at) & 1 == 1, at)
}

proof fn spelled(lane: Signals, bits: [Wire], number: Int, size: Int) {
  require 0 <= size <= bits.size < 64
  require every at, bit in bits {
    bit == if (number >> at) & 1 == 1 { on } else { off }
  }

  claim lane.low(bits, size) == wrap(number, size)

  if size > 0 {
    spelled(lane, bits, number, size - 1)
    next_bit(number, size - 1)
  }
}
