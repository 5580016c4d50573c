// Keeps track of what each way through a block has changed, and writes it all when the block ends.
// So branches don't depend on each other, and their rolls can share draws.
part of compiler

// A `picked` fighter differs from lane to lane. Its rows are gathered before the block, and
// scattered after it.
type Subject = seat(Seat) | picked(Side)

// Damage is added up as `harm`, and only taken from `hp` when it has to be.
type Part = hp | harm | effect(EffectId) | rest(slot: Size)
data Cell { subject: Subject, part: Part }

// A cell's new value, for the lanes of its path where `mask` is on. An effect or a rest only has a
// value where `is_on`. A change `is_echo` if it's only there to be read, since the same fighter
// gets it under another name.
data Change { mask: Wire, is_on: Wire = on, value: Binary, is_echo: Bool = false }

spec fn is_made(change: Change?, lane: Signals) -> Bool {
  change is some(own) and lane.at(own.mask)
}

// Says that in this battle, one change is made just if the other is, and does the same.
spec fn acts_as(change: Change?, other: Change?, lane: Signals) -> Bool {
  if not is_made(other, lane) { return not is_made(change, lane) }
  (some(own), some(model)) = (change, other) else return false
  lane.at(own.mask)
    and lane.at(own.is_on) == lane.at(model.is_on)
    and (not model.value.fits(lane) or own.value.shows(lane, model.value.value(lane)))
}

spec fn is_in_range(change: Change?, lane: Signals) -> Bool {
  if change is some(own) and lane.at(own.mask) { own.value.fits(lane) } else { true }
}

spec fn changed(number: Int, change: Change?, lane: Signals) -> Int {
  if change is some(own) and lane.at(own.mask) { own.value.value(lane) } else { number }
}

// `rolls` is the most that any of its lanes has made in this block.
data Path { mask: Wire = on, rolls: Int = 0, changes: Map<Cell, Change> = Map() }

// What the path leaves of a fighter's hit points. The fallen stay so.
spec fn Path.hp_after(self, subject: Subject, had: Int, lane: Signals) -> Int {
  healed = changed(had, @changes.get(Cell { subject, part: :hp }), lane)
  harm = changed(0, @changes.get(Cell { subject, part: :harm }), lane)
  if had == 0 { 0 } else { max(healed - harm, 0) }
}

spec fn Path.is_hp_in_range(self, subject: Subject, lane: Signals) -> Bool {
  is_in_range(@changes.get(Cell { subject, part: :hp }), lane)
    and is_in_range(@changes.get(Cell { subject, part: :harm }), lane)
}

fn Compiler.side(self, subject: Subject) -> Side {
  match subject {
    :seat(seat) => @matchup.side_of(seat)
    :picked(side) => side
  }
}

fn Compiler.track(self, side: Side, part: Part) -> Track? {
  lineup = @layout.lineup(side)
  if part is :effect(effect) { lineup.effects.get(effect) } else { lineup.hp }
}

// Returns none for an effect that the fighter can never have.
fn Compiler.gauge(edit self, cell: Cell) -> Gauge? {
  match (cell.subject, cell.part) {
    (:seat(seat), :hp | :harm) => @layout.bodies[seat].hp
    (:seat(seat), :effect(effect)) => @layout.bodies[seat].effects.get(effect)
    (:seat(seat), :rest(slot)) => @layout.bodies[seat].rests[slot]
    (:picked(side), part) => {
      track = try @track(side, part)
      masks = @masks_of(side).first + track.skipped
      Gauge {
        first: @code.fetch(:gather(masks, track.column, track.column.stride)),
        most: track.most,
      }
    }
  }
}

// Returns whether the cell's gauge was above 0 when the block began.
fn Compiler.was_on(edit self, cell: Cell) -> Wire {
  if @gauge(cell) is some(gauge) { @code.read(gauge.first) } else { off }
}

fn Compiler.is_on(edit self, cell: Cell, path: Path) -> Wire {
  was_on = @was_on(cell)
  change = path.changes.get(cell) else return was_on
  @code.select(change.mask, change.is_on, was_on)
}

fn Compiler.value(edit self, cell: Cell, path: Path) -> Binary {
  claim @code.extends(old @code)
  claim every lane: Signals {
    latest = path.changes.get(cell)
    if @code.gives(lane) and is_in_range(latest, lane) {
      if cell.part is :harm {
        result.shows(lane, changed(0, latest, lane))
      } else if cell.part is :hp
          and cell.subject is :seat(seat)
          and @layout.bodies.get(seat) is some(body) {
        hp = count_in(old @code, body.hp, lane)
        if 1 <= hp <= body.hp.most { result.shows(lane, changed(hp, latest, lane)) }
      }
    }
  }

  was = if cell.part is not :harm and @gauge(cell) is some(gauge) {
    binary.of(1, @code.read_bits(gauge.first + 1, gauge.bits()), 1, gauge.most)
  } else {
    binary.constant(0)
  }

  change = path.changes.get(cell) else return was
  binary.select(edit @code, change.mask, change.value, was)
}

// Returns whether a fighter that began the block standing still is, and if so its hit points.
fn Compiler.health(edit self, subject: Subject, path: Path) -> (Wire, Binary) {
  claim @code.extends(old @code)
  claim every lane: Signals {
    if subject is :seat(seat) and @layout.bodies.get(seat) is some(body) {
      had = count_in(old @code, body.hp, lane)
      left = path.hp_after(subject, had, lane)
      if @code.gives(lane) and 1 <= had <= body.hp.most and path.is_hp_in_range(subject, lane) {
        lane.at(result.0) == (left > 0) and (left == 0 or result.1.shows(lane, left))
      }
    }
  }

  hp = @value(Cell { subject, part: :hp }, path)
  harm = @value(Cell { subject, part: :harm }, path)
  binary.reduced(edit @code, hp, harm)
}

// Returns the change that's `yes` where the condition holds, and `no` elsewhere.
fn Compiler.choose(edit self, condition: Wire, yes: Change?, no: Change?) -> Change {
  claim @code.extends(old @code)
  claim every lane: Signals {
    if @code.gives(lane) {
      acts_as(result, if lane.at(condition) { yes } else { no }, lane)
    }
  }

  mask = @code.select(condition, yes?.mask else off, no?.mask else off)
  if yes is some(one) and no is some(other) {
    return Change {
      mask,
      is_on: @code.select(condition, one.is_on, other.is_on),
      value: binary.select(edit @code, condition, one.value, other.value),
      is_echo: one.is_echo and other.is_echo,
    }
  }

  Change { ..(yes else no else panic("one of them has a change")), mask }
}

fn Compiler.record(edit self, edit path: Path, cell: Cell, change: Change) {
  if change.mask == off { return }
  merged = @choose(change.mask, Change { ..change, mask: on }, path.changes.get(cell))
  path.changes[cell] = merged
}

// Returns the lanes in which the scene's picked target is its actor.
fn Compiler.is_self_picked(edit self, scene: Scene) -> Wire {
  is_possible = scene.target == Subject.picked(@matchup.side_of(scene.actor))
  if is_possible { @code.read(@masks + u32(scene.actor)) } else { off }
}

// Records a change to a fighter. A picked ally may be the actor, and then both have to show it.
fn Compiler.change(edit self, edit path: Path, scene: Scene, cell: Cell, change: Change) {
  @record(edit path, cell, change)
  is_self = @is_self_picked(scene)
  if is_self == off { return }
  twin = Cell {
    ..cell,
    subject: if cell.subject is :seat(_) { scene.target } else { :seat(scene.actor) },
  }

  if @gauge(twin) is none { return }
  @record(edit path, twin, Change {
    ..change,
    mask: @code.both(change.mask, is_self),
    is_echo: true,
  })
}

// Returns the changes of `yes` where the condition holds, and those of `no` elsewhere.
fn Compiler.join(edit self, condition: Wire, yes: Path, no: Path) -> Map<Cell, Change> {
  var joined = Map<Cell, Change>()
  for cell, change in yes.changes {
    joined[cell] = @choose(condition, change, no.changes.get(cell))
  }

  for cell, change in no.changes {
    if not joined.has(cell) { joined[cell] = @choose(condition, none, change) }
  }

  joined
}

// Returns one path with the changes of them all. No lane is in two of them.
fn Compiler.merge(edit self, paths: [Path]) -> Path {
  // A battle that takes none of the paths gets none of their changes.
  claim every lane: Signals {
    if @code.gives(lane) and every path in paths { not lane.at(path.mask) } { result.spares(lane) }
  }

  // One that takes a path gets just that path's.
  claim every lane: Signals {
    every at, path in paths {
      if @code.gives(lane) and is_only_path(paths, at, lane) { result.acts_as(path, lane) }
    }
  }

  var all = Path {}
  for _done, path in paths {
    invariant every lane: Signals {
      if @code.gives(lane) and every at in 0.._done { not lane.at(paths[at].mask) } {
        all.spares(lane)
      }
    }

    invariant every lane: Signals {
      every at in 0.._done {
        if @code.gives(lane) and is_only_path(paths, at, lane) { all.acts_as(paths[at], lane) }
      }
    }

    @add_path(edit all, path)
  }

  all
}

spec fn is_only_path(paths: [Path], taken: Int, lane: Signals) -> Bool {
  every at, path in paths { lane.at(path.mask) == (at == taken) }
}

spec fn Path.spares(self, lane: Signals) -> Bool {
  every cell: Cell { not is_made(@changes.get(cell), lane) }
}

spec fn Path.acts_as(self, other: Path, lane: Signals) -> Bool {
  every cell: Cell { acts_as(@changes.get(cell), other.changes.get(cell), lane) }
}

fn Compiler.add_path(edit self, edit all: Path, path: Path) {
  claim @code.extends(old @code)
  claim every lane: Signals {
    every cell: Cell {
      is_taken = lane.at(path.mask) and path.changes.has(cell)
      if @code.gives(lane) {
        acts_as(
          all.changes.get(cell),
          if is_taken { path.changes.get(cell) } else { (old all).changes.get(cell) },
          lane,
        )
      }
    }
  }

  for cell, change in path.changes {
    invariant every lane: Signals {
      every other: Cell {
        is_taken = lane.at(path.mask) and path.changes.has(other) and not _rest.has(other)
        if @code.gives(lane) {
          acts_as(
            all.changes.get(other),
            if is_taken { path.changes.get(other) } else { (old all).changes.get(other) },
            lane,
          )
        }
      }
    }

    all.changes[cell] = @choose(path.mask, change, all.changes.get(cell))
  }
}

// Ends the block, and writes what these paths have changed. No lane is in two of them.
fn Compiler.commit(edit self, paths: [Path]) {
  all = @merge(paths)

  // All the new values are worked out before any is written.
  var writes = List<(Place, Wire)>(), scatters = List<program.Step>()
  for cell in all.cells_to_write() {
    gauge = @gauge(cell) else panic("only a cell that has a gauge is changed")
    (mask, bits) = if cell.part is :hp {
      @new_health(cell.subject, gauge, all)
    } else {
      @new_timer(cell, gauge, all.changes[cell])
    }

    for at, bit in bits { writes.push((gauge.first + u32(at), bit)) }
    if cell.subject is :picked(side) {
      when = @code.spare(1)
      writes.push((when, mask))
      scatters.append(@scatter_steps(side, cell.part, gauge.first, bits.size, when))
    }
  }

  for (place, wire) in writes { @code.write(place, wire) }
  @code.end_block()
  for step in scatters { @code.step(step) }
}

// Returns a cell for each gauge that the path changes, which leaves out the echoes. A fighter's
// healing and harm share a gauge, so its `hp` stands for both.
fn Path.cells_to_write(self) -> List<Cell> {
  var cells = List<Cell>()
  for cell, change in @changes {
    if change.is_echo or change.mask == off { continue }
    if cell.part is :hp | :harm {
      _ = cells.push_unique(Cell { ..cell, part: :hp })
    } else {
      cells.push(cell)
    }
  }

  cells
}

// Returns the steps that copy `size` rows at `from` back to the side's picked fighter, in the lanes
// where `when` is on. One step only moves so many rows.
fn Compiler.scatter_steps(
  self,
  side: Side,
  part: Part,
  from: Place,
  size: Size,
  when: Place,
) -> List<program.Step> {
  track = @track(side, part) else panic("a picked fighter's gauge comes from its track")
  masks = @masks_of(side).first + track.skipped
  var steps = List<program.Step>()
  for at in 0..size by targets.most_rows {
    column = Column { ..track.column, first: track.column.first + u32(at) }
    steps.push(:scatter(column, u8(min(size - at, targets.most_rows)), masks, when, from + u32(at)))
  }

  steps
}

// What a battle's count would be if these were written to the gauge: all its rows, or the first.
spec fn count_after(code: Circuit, gauge: Gauge, bits: [Wire], lane: Signals) -> Int {
  if not lane.bit(bits, 0) { return 0 }
  1
    + if bits.size == 1 {
      code.number_left(lane, gauge.first + 1, gauge.bits())
    } else {
      lane.number(bits[1..])
    }
}

// These two return the lanes in which a gauge has changed, and what to write to its rows.
fn Compiler.new_health(edit self, subject: Subject, gauge: Gauge, all: Path) -> (Wire, List<Wire>) {
  spec healing = all.changes.get(Cell { subject, part: :hp })
  spec harm = all.changes.get(Cell { subject, part: :harm })
  claim every lane: Signals {
    if @code.gives(lane) {
      lane.at(result.0) == (is_made(healing, lane) or is_made(harm, lane))
    }
  }

  // Each battle takes its own healing and harm, if it has any.
  claim every lane: Signals {
    had = count_in(old @code, gauge, lane)
    left = all.hp_after(subject, had, lane)
    if subject is :seat(seat) and @layout.bodies.get(seat)?.hp == gauge {
      if @code.gives(lane) and max(had, left) <= gauge.most and all.is_hp_in_range(subject, lane) {
        count_after(old @code, gauge, result.1, lane) == left
      }
    }
  }

  healed = all.changes.get(Cell { subject, part: :hp })?.mask else off
  harmed = all.changes.get(Cell { subject, part: :harm })?.mask else off
  if harmed != off { _ = @hurt.push_unique(@side(subject)) }
  (is_standing, hp) = @health(subject, all)
  was_standing = if subject is :seat(_) { @code.read(gauge.first) } else { on }
  bits = binary.bits_above(edit @code, hp, 1, gauge.bits())
  (@code.either(healed, harmed), gauge_rows(@code.both(was_standing, is_standing), bits))
}

fn Compiler.new_timer(edit self, cell: Cell, gauge: Gauge, change: Change) -> (Wire, List<Wire>) {
  // The change's own battles get its value, and in the others a seat's timer stays as it was.
  claim result.0 == change.mask
  claim every lane: Signals {
    (count, turns) = (count_after(old @code, gauge, result.1, lane), change.value.value(lane))
    if @code.gives(lane) {
      if not lane.at(change.mask) {
        cell.subject is :picked(_) or count == count_in(old @code, gauge, lane)
      } else if not lane.at(change.is_on) {
        count == 0
      } else if 1 <= turns <= gauge.most {
        count == turns
      }
    }
  }

  var is_on = change.is_on, bits = List<Wire>()
  if is_on != off {
    bits = binary.bits_above(edit @code, change.value, 1, gauge.bits())
  }

  if cell.subject is :seat(_) {
    is_on = @code.select(change.mask, is_on, @code.read(gauge.first))
    bits =
      binary.select_bits(edit @code, change.mask, bits, @code.read_bits(gauge.first + 1, bits.size))
  }

  (change.mask, gauge_rows(is_on, bits))
}

fn gauge_rows(is_on: Wire, bits: [Wire]) -> List<Wire> {
  claim result.size == 1 + bits.size, result[0] == is_on
  claim every lane: Signals { lane.number(result[1..]) == lane.number(bits) }

  [is_on] + bits
}
