// What each kind of node does to a battle's signals, and why a run of columns is a sum.
part of circuit

spec fn obeys(lane: Signals, kind: Kind, inputs: [Wire; 4], wire: Int) -> Bool {
  (a, b, c, d) = (lane.at(inputs[0]), lane.at(inputs[1]), lane.at(inputs[2]), lane.at(inputs[3]))
  sum = Int(lane.at(wire)) + 2 * Int(lane.carry(wire))
  match kind {
    :gate => lane.at(wire) == program.gate_of(a, b, c, d)
    :first_column => sum == Int(a) + Int(b != d) + Int(c)
    :column => sum == Int(a) + Int(b != d) + Int(lane.carry(inputs[2]))
    :held | :roll => true
  }
}

spec fn obeys_all(lane: Signals, nodes: [Node]) -> Bool {
  opaque
  every wire, node in nodes {
    obeys(lane, node.kind, node.inputs, wire)
      and (node.kind is not :held or lane.at(wire) == lane.row(node.place))
  }
}

spec fn has_node(nodes: [Node], wire: Int, kind: Kind, inputs: [Wire; 4]) -> Bool {
  nodes.get(wire) is some(node) and node.kind == kind and node.inputs == inputs
}

// A sum's inputs are its two numbers, its carry, and whether to invert the second number.
spec fn has_column(nodes: [Node], first: Int, inputs: [Wire], bit: Int) -> Bool {
  node = nodes.get(first + bit) else return false
  size = inputs.size / 2 - 1
  if not (0 <= bit <= size) { return false }
  (carry, flip) = (inputs[2 * size], inputs[2 * size + 1])
  (x, y) = if bit < size { (inputs[bit], inputs[size + bit]) } else { (off, flip) }
  node.inputs[0] == x
    and node.inputs[1] == y
    and node.inputs[3] == flip
    and if bit == 0 {
      node.kind is :first_column and node.inputs[2] == carry
    } else {
      node.kind is :column and node.inputs[2] == first + bit - 1
    }
}

spec fn has_sum(nodes: [Node], first: Int, inputs: [Wire]) -> Bool {
  every bit in 0..inputs.size / 2 { has_column(nodes, first, inputs, bit) }
}

proof fn columns_add(
  lane: Signals,
  nodes: [Node],
  inputs: [Wire],
  bits: [Wire],
  first: Int,
  xs: [Wire],
  ys: [Wire],
  done: Int,
) {
  spec size = xs.size

  require obeys_all(lane, nodes), has_sum(nodes, first, inputs), inputs.size == 2 * size + 2
  require ys.size == size, bits.size == size + 1, every at, wire in bits { wire == first + at }
  require every at in 0..size {
    inputs[at] == xs[at]
      and lane.at(ys[at]) == (lane.at(inputs[size + at]) != lane.at(inputs[2 * size + 1]))
  }

  require 1 <= done <= size + 1

  claim lane.low(bits, done) + row.worth(lane.carry(first + done - 1), done)
    == lane.low(xs, done) + lane.low(ys, done) + Int(lane.at(inputs[2 * size]))

  prove has_column(nodes, first, inputs, done - 1)
  if done > 1 {
    columns_add(lane, nodes, inputs, bits, first, xs, ys, done - 1)
  }
}

spec fn Circuit.are_inverses(self, xs: [Wire], ys: [Wire]) -> Bool {
  every lane: Signals {
    every at in 0..xs.size {
      if @gives(lane) { lane.at(xs[at]) != lane.bit(ys, at) }
    }
  }
}

// Says that these are the low bits of a sum, and what they carry.
spec fn is_begun(
  lane: Signals,
  bits: [Wire],
  carried: Wire,
  xs: [Wire],
  ys: [Wire],
  carry: Wire,
  is_comparison: Bool,
) -> Bool {
  size = bits.size
  rest = lane.low(xs, size)
    + lane.low(ys, size)
    + Int(lane.at(carry))
    - row.worth(lane.at(carried), size)
  0 <= rest < 1 << size and (is_comparison or lane.low(bits, size) == rest)
}

proof fn sums_join(
  lane: Signals,
  low: [Wire],
  high: [Wire],
  xs: [Wire],
  ys: [Wire],
  carry: Wire,
  carried: Wire,
  is_comparison: Bool,
) {
  spec at = low.size
  spec more = xs.size - at

  require at <= xs.size, ys.size == xs.size, high.size == more + 1
  require is_begun(lane, low, carried, xs, ys, carry, is_comparison)
  require is_sum(lane, high, xs[at..], ys[at..], carried, false)

  claim is_sum(lane, low + high, xs, ys, carry, is_comparison)

  signals.split(lane, xs, at, more)
  signals.split(lane, ys, at, more)
  signals.split(lane, low + high, at, more + 1)
  prove (low + high)[at..] == high
  prove lane.low(low + high, at) == lane.low(low, at)
  shift_of_sum(at, more)
  (top, unit) = (lane.number(high), 1 << at)
  prove if top >= 1 << more {
    top * unit >= 1 << xs.size
  } else {
    top * unit + unit <= 1 << xs.size
  }
}

pub proof fn same_number_left(now: Circuit, was: Circuit, lane: Signals, first: Int, size: Int) {
  about now.number_left(lane, first, size), was.number_left(lane, first, size)
  claim if every place in first..first + size {
    now.leaves(lane, place) == was.leaves(lane, place)
  } {
    now.number_left(lane, first, size) == was.number_left(lane, first, size)
  }
}
