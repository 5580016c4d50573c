// Builds a program a block at a time. A block is a circuit of gates and dice, which reads rows as
// they were when it began, and writes some when it ends. Gates with known answers or duplicates are
// never made, and those that no write or roll depends on are dropped.
part circuit_steps, proofs/wires

import ./dice { Sides }
import ./lane_dice { Common }
import ./program { Gate, Program, Step }
import ./row { Place }
import ./signals { Signals }
import ./targets { Column }

// One bit in every lane. It only means something until its block ends.
pub type Wire = u32

pub const off: Wire = 0
pub const on: Wire = 1

// A `gate` and the columns of a sum are as in program. A later column's c is the one before it. A
// `roll` stands for the steps of a draw, and its a is their mask. A `held` bit is already in a row.
type Kind = held | gate | first_column | column | roll

// Nodes run in this order: after so many draws, then so many sums, and then so many gates. That
// puts gates that don't wait for each other side by side, in few runs.
type Rank = (u32, u32, u32)

data Node { kind: Kind, inputs: [Wire; 4] = [off; 4], rank: Rank = (0, 0, 0), place: Place = 0 }

// Rows that a step fills before the block's gates run, if any of them is read.
pub type Fetch = gather(masks: Place, Column, size: Int) | any(Column) | count(Column)

// Each lane's nth roll in a block comes from the block's nth draw, whichever branch it's in.
// Drawing costs the same for one lane as for all, so that saves a draw for each branch but the
// longest.
type Draw {
  mask: Wire = off,
  common: Place? = none,
  wanted: [Bool; 3] = [false; 3],
  others: Map<Sides, Place> = Map(),
  totals: List<(Wire, Step)> = [],
}

pub type Circuit {
  constants: Place,  // The row that's off, which is followed by the one that's on.
  kept: Place,       // The rows from here on only last until the next block.
  free: Place,
  rows: Size = 0,
  gates: List<Gate> = [],
  steps: List<Step> = [],
  known_blocks: Map<u64, u32> = Map(),  // Where each block's gates begin, by their hash.
  // The rest is the block that's being built.
  nodes: List<Node> = [],
  known_gates: Map<[Wire; 4], Wire> = Map(),
  known_sums: Map<List<Wire>, Wire> = Map(),
  reads: Map<Place, Wire> = Map(),
  writes: Map<Place, Wire> = Map(),
  fetches: Map<Fetch, Place> = Map(),
  draws: List<Draw> = [],
}
  // What's remembered of the block is true.
  claim every inputs, wire in @known_gates { has_node(@nodes, wire, :gate, inputs) }
  claim every inputs, first in @known_sums { has_sum(@nodes, first, inputs) }
  claim every place, wire in @reads {
    @nodes.get(wire) is some(node) and node.kind is :held and node.place == place
  }

// Says that the block's nodes would give a battle these signals.
pub spec fn Circuit.gives(self, lane: Signals) -> Bool { obeys_all(lane, @nodes) }

// Says that the earlier wires still mean what they did, and that nothing more is written.
pub spec fn Circuit.extends(self, was: Circuit) -> Bool {
  identical(@writes, was.writes) and @follows(was)
}

pub spec fn Circuit.follows(self, was: Circuit) -> Bool {
  every lane: Signals {
    if @gives(lane) { was.gives(lane) }
  }
}

// The battle's bit of a row, if the block were to end now.
pub spec fn Circuit.leaves(self, lane: Signals, place: Int) -> Bool {
  if 0 <= place < 1 << 32 and @writes.get(u32(place)) is some(wire) {
    lane.at(wire)
  } else {
    lane.row(place)
  }
}

// The battle's number in `size` rows, likewise.
pub spec fn Circuit.number_left(self, lane: Signals, first: Int, size: Int) -> Int {
  claim 0 <= result < 1 << max(size, 0)

  if size <= 0 { return 0 }
  @number_left(lane, first, size - 1) + row.worth(@leaves(lane, first + size - 1), size - 1)
}

// Says that none but these of the battle's rows would end up differently.
pub spec fn Circuit.same_but(self, was: Circuit, lane: Signals, first: Int, size: Int) -> Bool {
  every place: Int {
    first <= place < first + size or @leaves(lane, place) == was.leaves(lane, place)
  }
}

// The circuit takes its own rows from `first` on. The second of them has to be turned on.
pub fn Circuit.new(first: Place) -> Circuit {
  var circuit = Circuit { constants: first, kept: first + 2, free: first + 2 }

  // This is room for about 20 fighters a side. Memory that's never written costs nothing, while
  // growing would leave each smaller copy behind.
  circuit.gates.reserve(20_000)
  circuit.steps.reserve(5000)
  circuit.begin_block()
  circuit
}

pub fn Circuit.always(self) -> Place { @constants + 1 }

// Returns rows that last from block to block. These have to be taken before any others.
pub fn Circuit.keep(edit self, size: Int) -> Place {
  require @free == @kept

  @kept += u32(size)
  @spare(size)
}

// Returns rows that last through this block, and the steps that come before the next one.
pub fn Circuit.spare(edit self, size: Int) -> Place {
  @free += u32(size)
  @free - u32(size)
}

fn Circuit.new_wire(edit self, node: Node) -> Wire {
  @nodes.push(node)
  u32(@nodes.size - 1)
}

fn Circuit.held(edit self, place: Place, rank: Rank = (0, 0, 0)) -> Wire {
  claim @extends(old self)
  claim every lane: Signals {
    if @gives(lane) { lane.at(result) == lane.row(place) }
  }

  if @reads.get(place) is some(wire) { return wire }
  wire = @new_wire(Node { kind: :held, rank, place })
  @reads[place] = wire
  wire
}

// Returns what this block has written to the row, or else what the row had.
pub fn Circuit.read(edit self, place: Place) -> Wire {
  claim @extends(old self)
  claim every lane: Signals {
    if @gives(lane) { lane.at(result) == @leaves(lane, place) }
  }

  @writes.get(place) else @held(place)
}

pub fn Circuit.read_bits(edit self, first: Place, size: Int) -> List<Wire> {
  claim @extends(old self), result.size == size
  claim every lane: Signals {
    if @gives(lane) {
      lane.number(result) == (old self).number_left(lane, first, size)
    }
  }

  var bits = List.filled(size, off)
  for at in 0..size {
    invariant @extends(old self) and bits.size == size

    bits[at] = @read(first + u32(at))
  }

  bits
}

pub fn Circuit.write(edit self, place: Place, wire: Wire) {
  claim @follows(old self)
  claim every lane: Signals {
    @leaves(lane, place) == lane.at(wire) and @same_but(old self, lane, place, 1)
  }

  @writes[place] = wire
}

pub fn Circuit.write_bits(edit self, first: Place, bits: [Wire]) {
  claim @follows(old self)
  claim every lane: Signals {
    @number_left(lane, first, bits.size) == lane.number(bits)
      and @same_but(old self, lane, first, bits.size)
  }

  for at, bit in bits {
    invariant every lane: Signals {
      @number_left(lane, first, at) == lane.low(bits, at) and @same_but(old self, lane, first, at)
    }

    @write(first + u32(at), bit)
  }
}

fn Fetch.size(self) -> Int {
  match self {
    :gather(_, _, size) => size
    :any(_) => 1
    :count(column) => column.fighters.bit_width()
  }
}

pub fn Circuit.fetch(edit self, fetch: Fetch) -> Place {
  if @fetches.get(fetch) is some(place) { return place }
  place = @spare(fetch.size())
  @fetches[fetch] = place
  place
}

// Rolls a die where the mask is on, and returns its face, counted from 0. `earlier` is at least the
// number of rolls that those lanes have made in this block, and is more than it was for those.
pub fn Circuit.roll(edit self, earlier: Int, mask: Wire, sides: Sides) -> List<Wire> {
  @draws.grow_to(earlier + 1, Draw {})
  @draws[earlier].mask = @either(@draws[earlier].mask, mask)
  bits = lane_dice.face_bits(sides)
  first = if Common.covering(sides) is some(die) {
    common = @draws[earlier].common else @spare(lane_dice.common_rows)
    @draws[earlier].common = common
    if bits > 0 { @draws[earlier].wanted[Int(die)] = true }
    common + die.first + u32(lane_dice.face_bits(die.sides) - bits)
  } else {
    own = @draws[earlier].others.get(sides) else @spare(bits)
    @draws[earlier].others[sides] = own
    own
  }

  List.filled_by(bits, bit => @held(first + u32(bit), (u32(earlier + 1), 0, 0)))
}

// This counts as one roll, and takes one step however many dice there are, but shares no draw.
pub fn Circuit.roll_many(
  edit self,
  earlier: Int,
  mask: Wire,
  count: Int,
  sides: Sides,
) -> List<Wire> {
  @draws.grow_to(earlier + 1, Draw {})
  bits = lane_dice.total_bits(count, sides)
  first = @spare(bits)
  @draws[earlier].totals.push((mask, :total(first, 0, u16(count), u16(sides))))
  List.filled_by(bits, bit => @held(first + u32(bit), (u32(earlier + 1), 0, 0)))
}

fn Circuit.last_rank(self, wires: [Wire]) -> Rank {
  var last: Rank = (0, 0, 0)
  for wire in wires {
    if @nodes[wire].rank > last { last = @nodes[wire].rank }
  }

  last
}

// Returns `((a ^ b) & c) ^ d`.
fn Circuit.gate(edit self, a: Wire, b: Wire, c: Wire, d: Wire) -> Wire {
  claim @extends(old self)
  claim every lane: Signals {
    if @gives(lane) {
      lane.at(result) == program.gate_of(lane.at(a), lane.at(b), lane.at(c), lane.at(d))
    }
  }

  (low, high) = (min(a, b), max(a, b))
  if c == off or a == b or (low == on and high == c) { return d }
  if c == on and (d == a or d == b) { return a ^ b ^ d }
  if low == off and d == off and (high == on or high == c) { return c }

  inputs = [high, low, c, d]
  if @known_gates.get(inputs) is some(wire) { return wire }
  (draws, sums, gates) = @last_rank(inputs)
  wire = @new_wire(Node { kind: :gate, inputs, rank: (draws, sums, gates + 1) })
  @known_gates[inputs] = wire
  wire
}

// Returns two wires that differ where this one is on. A gate can take those in its place for free.
fn Circuit.halves(self, wire: Wire) -> (Wire, Wire) {
  claim every lane: Signals {
    if @gives(lane) { lane.at(wire) == (lane.at(result.0) != lane.at(result.1)) }
  }

  node = @nodes[wire]
  [a, b, c, d] = node.inputs
  if node.kind is :gate and c == on and d == off { (a, b) } else { (wire, off) }
}

fn Circuit.inverse_of(self, wire: Wire) -> Wire? {
  claim every lane: Signals {
    if @gives(lane) and result is some(other) { lane.at(other) != lane.at(wire) }
  }

  if wire <= on { return wire ^ on }
  if @halves(wire) is (inner, 1) { inner } else { none }
}

pub fn Circuit.inverse(edit self, x: Wire) -> Wire {
  claim @extends(old self)
  claim every lane: Signals {
    if @gives(lane) { lane.at(result) != lane.at(x) }
  }

  @inverse_of(x) else @gate(x, on, on, off)
}

pub fn Circuit.both(edit self, x: Wire, y: Wire) -> Wire {
  claim @extends(old self)
  claim every lane: Signals {
    if @gives(lane) { lane.at(result) == (lane.at(x) and lane.at(y)) }
  }

  (first, second) = (min(x, y), max(x, y))
  if first <= on or x == y {
    return if first == off { off } else { second }
  }

  (split, whole) = if @halves(second).1 != off { (second, first) } else { (first, second) }
  (a, b) = @halves(split)
  @gate(a, b, whole, off)
}

pub fn Circuit.unless(edit self, x: Wire, y: Wire) -> Wire {
  claim @extends(old self)
  claim every lane: Signals {
    if @gives(lane) { lane.at(result) == (lane.at(x) and not lane.at(y)) }
  }

  if @inverse_of(y) is some(inverse) { @both(x, inverse) } else { @gate(y, on, x, off) }
}

pub fn Circuit.either(edit self, x: Wire, y: Wire) -> Wire {
  claim @extends(old self)
  claim every lane: Signals {
    if @gives(lane) { lane.at(result) == (lane.at(x) or lane.at(y)) }
  }

  (first, second) = (min(x, y), max(x, y))
  if first <= on or x == y {
    return if first == on { on } else { second }
  }

  if @inverse_of(first) is some(inverse) { return @gate(second, on, inverse, on) }
  if @inverse_of(second) is some(inverse) { return @gate(first, on, inverse, on) }
  @gate(first, on, second, first)
}

pub fn Circuit.differ(edit self, x: Wire, y: Wire) -> Wire {
  claim @extends(old self)
  claim every lane: Signals {
    if @gives(lane) { lane.at(result) == (lane.at(x) != lane.at(y)) }
  }

  (first, second) = (min(x, y), max(x, y))
  if first == off or x == y { return x ^ y }
  if first == on and @inverse_of(second) is some(inverse) { return inverse }
  for (inner, other) in [(second, first), (first, second)] {
    [a, b, c, d] = @nodes[inner].inputs
    if @nodes[inner].kind is :gate and d == off { return @gate(a, b, c, other) }
  }

  @gate(x, y, on, off)
}

pub fn Circuit.select(edit self, mask: Wire, if_on: Wire, if_off: Wire) -> Wire {
  claim @extends(old self)
  claim every lane: Signals {
    if @gives(lane) {
      lane.at(result) == lane.at(if lane.at(mask) { if_on } else { if_off })
    }
  }

  if mask == on or if_on == if_off { return if_on }
  if mask == off { return if_off }
  if @inverse_of(mask) is some(inverse) { return @select(inverse, if_off, if_on) }
  if if_off == off { return @both(mask, if_on) }
  if if_on == off { return @unless(if_off, mask) }
  if if_on == on { return @either(mask, if_off) }
  if if_off == on { return @gate(if_on, on, mask, on) }
  @gate(if_on, if_off, mask, if_off)
}

fn Circuit.majority(edit self, x: Wire, y: Wire, z: Wire) -> Wire {
  claim @extends(old self)
  claim every lane: Signals {
    if @gives(lane) {
      lane.at(result) == (Int(lane.at(x)) + Int(lane.at(y)) + Int(lane.at(z)) >= 2)
    }
  }

  for (known, one, other) in [(x, y, z), (y, x, z), (z, x, y)] {
    if known == off { return @both(one, other) }
    if known == on { return @either(one, other) }
  }

  @select(@differ(x, y), z, x)
}

// The last bit is what's carried out. In a comparison, the others may be anything.
pub spec fn is_sum(
  lane: Signals,
  bits: [Wire],
  xs: [Wire],
  ys: [Wire],
  carry: Wire,
  is_comparison: Bool,
) -> Bool {
  total = lane.number(xs) + lane.number(ys) + Int(lane.at(carry))
  lane.bit(bits, xs.size) == (total >= 1 << xs.size)
    and (is_comparison or lane.number(bits) == total)
}

// A step that adds costs about this many gates, and half a gate more for each column.
const gates_per_sum = 4

// Returns the bits of `xs + ys + carry`, with one more for what's carried out. If only that last
// one will be used, say so by `is_comparison`.
pub fn Circuit.sum(
  edit self,
  xs: [Wire],
  ys: [Wire],
  carry: Wire,
  is_comparison: Bool = false,
) -> List<Wire> {
  require xs.size == ys.size
  claim @extends(old self), result.size == xs.size + 1
  claim every lane: Signals {
    if @gives(lane) { is_sum(lane, result, xs, ys, carry, is_comparison) }
  }

  // Counts the gates that it would take. Low columns that need none are always done with gates.
  var gates = 0, easy = 0, is_carry_known = carry <= on
  for bit, x in xs {
    unknown = Int(x > on) + Int(ys[bit] > on) + Int(not is_carry_known)
    if unknown > 1 { gates += unknown - Int(is_comparison) }
    if unknown > 1 or (unknown == 1 and min(x, ys[bit]) != carry) { is_carry_known = false }
    if is_carry_known { easy = bit + 1 }
  }

  by_gates = if gates > gates_per_sum + (xs.size - easy) / 2 { easy } else { xs.size }
  var bits = List<Wire>(), carried = carry
  for bit in 0..by_gates {
    invariant @extends(old self) and bits.size == bit
    invariant every lane: Signals {
      if @gives(lane) { is_begun(lane, bits, carried, xs, ys, carry, is_comparison) }
    }

    bits.push(if is_comparison { off } else { @differ(@differ(xs[bit], ys[bit]), carried) })
    carried = @majority(xs[bit], ys[bit], carried)
  }

  if by_gates == xs.size {
    bits.push(carried)
  } else {
    high = @columns(xs[by_gates..], ys[by_gates..], carried)
    spec low = bits
    spec top = high
    bits.append(high)
    prove every lane: Signals {
      if @gives(lane) { is_sum(lane, bits, xs, ys, carry, is_comparison) }
    } by {
      sums_join(lane, low, top, xs, ys, carry, carried, is_comparison)
    }
  }

  bits
}

fn Circuit.columns(edit self, xs: [Wire], ys: [Wire], carry: Wire) -> List<Wire> {
  proved require xs.size == ys.size
  claim @extends(old self), result.size == xs.size + 1
  claim every lane: Signals {
    if @gives(lane) { is_sum(lane, result, xs, ys, carry, false) }
  }

  // The step can invert its second number for free.
  if @inverses(xs) is not none and @inverses(ys) is none { return @columns(ys, xs, carry) }
  (flip, seconds) = if @inverses(ys) is some(plain) { (on, plain) } else { (off, copy ys) }
  inputs = xs + seconds + [carry, flip]
  spec key = inputs
  first = @known_sums.get(inputs) else u32(@nodes.size)
  if first == @nodes.size {
    (draws, sums, _) = @last_rank(inputs)
    for bit in 0..xs.size + 1 {
      invariant @nodes.size == first + bit and (old @nodes).is_prefix_of(@nodes)
      invariant every done in 0..bit { has_column(@nodes, first, inputs, done) }

      (x, y) = if bit < xs.size { (xs[bit], seconds[bit]) } else { (off, flip) }
      @nodes.push(Node {
        kind: if bit == 0 { :first_column } else { :column },
        inputs: [x, y, if bit == 0 { carry } else { first + u32(bit - 1) }, flip],
        rank: (draws, sums + 1, 0),
      })
    }

    @known_sums[inputs] = first
  }

  bits = List.filled_by(xs.size + 1, bit => first + u32(bit))
  prove @extends(old self) and has_sum(@nodes, first, key)
  prove every lane: Signals {
    if @gives(lane) { is_sum(lane, bits, xs, ys, carry, false) }
  } by {
    columns_add(lane, @nodes, key, bits, first, xs, ys, xs.size + 1)
  }

  bits
}

fn Circuit.inverses(self, wires: [Wire]) -> List<Wire>? {
  claim if result is some(others) { others.size == wires.size and @are_inverses(others, wires) }

  var inverses = List<Wire>()
  for _done, wire in wires {
    invariant inverses.size == _done and @are_inverses(inverses, wires)

    inverses.push(try @inverse_of(wire))
  }

  inverses
}
