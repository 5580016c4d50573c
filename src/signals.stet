// What a block's wires carry in one battle. Only claims use this.
import ./circuit { Wire, off, on }
import ./row { worth }

// `rows` is what the block reads, and `carries` is what each column of a sum carries out.
pub spec data Signals { rows: List<Bool>, wires: List<Bool>, carries: List<Bool> }

pub spec fn Signals.at(self, wire: Int) -> Bool {
  opaque

  claim if wire == off { not result }
  claim if wire == on { result }

  wire == on or (wire != off and @wires.get(wire) == true)
}

pub spec fn Signals.row(self, place: Int) -> Bool {
  opaque
  @rows.get(place) == true
}

pub spec fn Signals.carry(self, wire: Int) -> Bool {
  opaque
  @carries.get(wire) == true
}

pub spec fn Signals.bit(self, bits: [Wire], at: Int) -> Bool {
  0 <= at < bits.size and @at(bits[at])
}

// The number on the first `size` of these wires, lowest first.
pub spec fn Signals.low(self, bits: [Wire], size: Int) -> Int {
  claim 0 <= result < 1 << max(size, 0)

  if size <= 0 { 0 } else { @low(bits, size - 1) + worth(@bit(bits, size - 1), size - 1) }
}

pub spec fn Signals.number(self, bits: [Wire]) -> Int { @low(bits, bits.size) }

pub proof fn same_low(lane: Signals, xs: [Wire], ys: [Wire], size: Int) {
  about lane.low(xs, size), lane.low(ys, size)
  claim if every at in 0..size { lane.bit(xs, at) == lane.bit(ys, at) } {
    lane.low(xs, size) == lane.low(ys, size)
  }
}

pub proof fn split(lane: Signals, bits: [Wire], at: Int, more: Int) {
  require 0 <= at <= bits.size, more >= 0
  claim lane.low(bits, at + more) == lane.low(bits, at) + lane.low(bits[at..], more) * (1 << at)

  if more > 0 {
    split(lane, bits, at, more - 1)
    shift_of_sum(at, more - 1)
  }
}
