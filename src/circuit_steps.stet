// Turns each block into steps, and gives its wires rows. Wires share rows where they can, so that
// the rows stay in the processor's nearest cache.
part of circuit

// Ends the block, and adds a step after it.
pub fn Circuit.step(edit self, step: Step) {
  @end_block()
  @steps.push(step)
}

// Ends the block, and jumps over the steps up to `end_skip` if no lane has both rows on. They still
// have to be masked.
pub fn Circuit.skip_unless(edit self, x: Place, y: Place) -> Size {
  @step(:skip_unless_both(x, y, 0))
  @steps.size - 1
}

pub fn Circuit.end_skip(edit self, skip: Size) {
  :skip_unless_both(x, y, _) = @steps[skip] else panic("this comes from skip_unless")
  end = @here()
  @steps[skip] = :skip_unless_both(x, y, u32(end))
}

// Ends the block, and returns the position of the next step.
pub fn Circuit.here(edit self) -> Size {
  @end_block()
  @steps.size
}

pub fn Circuit.finish(take self) -> Program {
  @end_block()

  // allow(slow-guard): checking each gate once here spares the checks when it runs.
  Program { rows: @rows, gates: @gates, steps: @steps }
}

fn Circuit.begin_block(edit self) {
  @rows = max(@rows, Int(@free))
  @free = @kept
  @known_gates.clear()
  @known_sums.clear()
  @reads.clear()
  @writes.clear()
  @fetches.clear()
  @draws.clear()
  @nodes.clear()
  for place in [@constants, @always()] { @nodes.push(Node { kind: :held, place }) }
}

// What's known of a node once the block is complete. Positions count from 1.
data Fate { is_needed: Bool = false, last_read: Int = 0, written_to: Place? = none }

pub fn Circuit.end_block(edit self) {
  if not @writes.is_empty() or not @draws.is_empty() {
    rolls = @add_rolls()
    var fates = @fates()
    order = @order(edit fates)
    @add_fetches(fates)
    (first_gate, first_step) = (@gates.size, @steps.size)
    @add_steps(order, fates, rolls)
    @share_gates(first_gate, first_step)
  }

  @begin_block()
}

// Makes a node for each draw or total, and returns its steps. Their mask has no row yet.
fn Circuit.add_rolls(edit self) -> Map<Wire, List<Step>> {
  var rolls = Map<Wire, List<Step>>()
  for earlier, draw in copy @draws {
    var all = draw.totals.map(((mask, step)) => (mask, List.filled(1, step)))
    faces = draw.others.map((sides, out) => Step.face(out, 0, u16(sides)))
    common = draw.common else @spare(lane_dice.common_rows)
    all.push((draw.mask, faces + [Step.draw(common, 0, draw.wanted)]))
    for (mask, steps) in take all {
      if mask == off { continue }
      node = Node { kind: :roll, inputs: [mask, off, off, off], rank: (u32(earlier + 1), 0, 0) }
      rolls[@new_wire(node)] = steps
    }
  }

  rolls
}

// Gives each write a node of its own that computes it, and finds all that those and the rolls need.
fn Circuit.fates(edit self) -> List<Fate> {
  var fates = List.filled(@nodes.size, Fate {})
  for place, wire in copy @writes {
    is_held = @nodes[wire].kind is :held
    if is_held and @nodes[wire].place == place {
      fates[wire].last_read = 1  // It needs no gate, but it may have to be fetched.
    } else if is_held or fates[wire].written_to is not none {
      (draws, sums, gates) = @nodes[wire].rank
      @nodes.push(Node {
        kind: :gate,
        inputs: [off, off, off, wire],
        rank: (draws, sums, gates + 1),
      })

      fates.push(Fate { written_to: place })
    } else {
      fates[wire].written_to = place
    }
  }

  for wire in reverse 0..@nodes.size {
    edit node = @nodes[wire]
    if not fates[wire].is_needed {
      if node.kind is not :roll and fates[wire].written_to is none { continue }

      // A gate that's only written out goes last, when the row's old value is likely done with.
      if node.kind is :gate {
        node.rank = (u32.max_value(), 0, u32.max_value() - u32(wire))
      }
    }

    fates[wire].is_needed = true
    for input in node.inputs { fates[input].is_needed = true }
  }

  fates
}

spec fn are_computed(nodes: [Node], wires: [Wire]) -> Bool {
  every wire in wires { nodes.get(wire) is some(node) and node.kind is not :held }
}

fn Circuit.order(self, edit fates: [Fate]) -> List<Wire> {
  claim are_computed(@nodes, result)

  var order = List<Wire>()
  for wire, node in @nodes {
    if fates[wire].is_needed and node.kind is not :held { order.push(u32(wire)) }
  }

  order.sort_by(wire => @nodes[wire].rank)
  for at, wire in order {
    for input in @nodes[wire].rows_read() { fates[input].last_read = at + 1 }
  }

  order
}

// A later column gets its carry from a register.
fn Node.rows_read(self) -> [Wire; 4] {
  if @kind is :column { [@inputs[0], @inputs[1], off, off] } else { @inputs }
}

// Returns the last position at which the block reads what the row had, or 0 if it doesn't.
fn Circuit.last_read(self, place: Place, fates: [Fate]) -> Int {
  if @reads.get(place) is some(wire) { fates[wire].last_read } else { 0 }
}

fn Circuit.add_fetches(edit self, fates: [Fate]) {
  for fetch, out in copy @fetches {
    rows = List.filled_by(fetch.size(), at => out + u32(at))
    first = rows.find_where(place => @last_read(place, fates) > 0) else continue
    last = rows.find_last_where(place => @last_read(place, fates) > 0) else first
    match fetch {
      :any(column) => @steps.push(:any(out, @always(), column))
      :count(column) => @steps.push(:count(out, column))
      :gather(masks, column, _) => for at in first..last + 1 by targets.most_rows {
        part = Column { ..column, first: column.first + u32(at) }
        @steps.push(:gather(rows[at], masks, part, u8(min(last + 1 - at, targets.most_rows))))
      }
    }
  }
}

fn Circuit.add_steps(edit self, order: [Wire], fates: [Fate], rolls: Map<Wire, List<Step>>) {
  proved require are_computed(@nodes, order)

  copies = @assign_rows(order, fates)
  start = @steps.size
  for wire in order {
    node = @nodes[wire]
    inputs = node.rows_read()
    (a, b) = (@nodes[inputs[0]].place, @nodes[inputs[1]].place)
    (c, d) = (@nodes[inputs[2]].place, @nodes[inputs[3]].place)
    if node.kind is :roll {
      for step in rolls[wire] { @steps.push(with_mask(step, a)) }
    } else {
      @add_gate(node.kind, Gate(node.place, a, b, c, d), start)
    }
  }

  zero = @constants
  for (to, from) in copies { @add_gate(:gate, Gate(to, zero, zero, zero, from), start) }
}

// Gives each gate the row for its answer. That's the row that it's written to, unless the old value
// is still to be read. Then it gets a scratch row, and this returns a (to, from) to copy at the
// end.
fn Circuit.assign_rows(edit self, order: [Wire], fates: [Fate]) -> List<(Place, Place)> {
  proved require are_computed(@nodes, order)

  var unused = List<Place>(), copies = List<(Place, Place)>()
  for at, wire in order {
    position = at + 1
    @free_inputs(wire, position, fates, edit unused)
    if @nodes[wire].kind is :roll { continue }

    fate = fates[wire]
    if fate.written_to is some(place) and @last_read(place, fates) <= position {
      @nodes[wire].place = place
      continue
    }

    scratch = unused.pop() else @spare(1)
    @nodes[wire].place = scratch
    if fate.written_to is some(place) {
      copies.push((place, scratch))
    } else if fate.last_read == 0 {
      unused.push(scratch)
    }
  }

  copies
}

// Adds to `unused` each scratch row that this node is the last to read.
fn Circuit.free_inputs(self, wire: Wire, position: Int, fates: [Fate], edit unused: List<Place>) {
  inputs = @nodes[wire].rows_read()
  for index, input in inputs {
    is_scratch = @nodes[input].kind is not :held and fates[input].written_to is none
    if is_scratch and fates[input].last_read == position and inputs.find(input) == index {
      unused.push(@nodes[input].place)
    }
  }
}

// Fills in a roll's mask, now that it has a row.
fn with_mask(roll: Step, mask: Place) -> Step {
  match roll {
    :face(out, _, sides) => :face(out, mask, sides)
    :draw(out, _, wanted) => :draw(out, mask, wanted)
    :total(out, _, count, sides) => :total(out, mask, count, sides)
    else => roll
  }
}

// Lengthens the last step's run if it can. Steps before `start` may be jumped over, so they can't.
fn Circuit.add_gate(edit self, kind: Kind, gate: Gate, start: Int) {
  @gates.push(gate)
  end = u32(@gates.size)
  if @steps.size > start and edit @steps.last() is some(last) {
    if kind is :gate and last is :gates(from, _) {
      last = :gates(from, end)
      return
    }

    if kind is :column and last is :add(from, _) {
      last = :add(from, end)
      return
    }
  }

  @steps.push(if kind is :gate { :gates(end - 1, end) } else { :add(end - 1, end) })
}

// Drops this block's gates if an earlier block has the same ones. Fighters of one kind mostly do,
// and an ability that's aimed at every enemy has a block for each of them.
fn Circuit.share_gates(edit self, first_gate: Size, first_step: Size) {
  size = @gates.size - first_gate
  var hash: u64 = 0
  for gate in @gates[first_gate..] { hash = gate.mixed_into(hash) }
  earlier = @known_blocks.get_or_insert(hash, u32(first_gate))
  if earlier + size > first_gate or @gates[earlier..earlier + size] != @gates[first_gate..] {
    return
  }

  @gates.truncate(first_gate)
  back = u32(first_gate) - earlier
  for edit step in @steps[first_step..] {
    if step is :gates(from, to) { step = :gates(from - back, to - back) }
    if step is :add(from, to) { step = :add(from - back, to - back) }
  }
}
