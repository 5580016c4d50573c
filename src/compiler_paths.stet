// Keeps track of what each way through a block has changed, and writes it all when the block ends.
// So branches don't depend on each other, and their rolls can share draws.
part of compiler

// A `picked` fighter differs from lane to lane. Its rows are gathered before the block, and
// scattered after it.
type Subject = seat(Seat) | picked(Side)

// Damage is added up as `harm`, and only taken from `hp` when it has to be.
type Part = hp | harm | effect(EffectId) | rest(slot: Size)
data Cell { subject: Subject, part: Part }

// A cell's new value, for the lanes of its path where `mask` is on. An effect or a rest only has a
// value where `is_on`. A change `is_echo` if it's only there to be read, since the same fighter
// gets it under another name.
data Change { mask: Wire, is_on: Wire = on, value: Binary, is_echo: Bool = false }

// `rolls` is the most that any of its lanes has made in this block.
data Path { mask: Wire = on, rolls: Int = 0, changes: Map<Cell, Change> = Map() }

fn Compiler.side(self, subject: Subject) -> Side {
  match subject {
    :seat(seat) => @matchup.side_of(seat)
    :picked(side) => side
  }
}

fn Compiler.track(self, side: Side, part: Part) -> Track? {
  lineup = @layout.lineup(side)
  if part is :effect(effect) { lineup.effects.get(effect) } else { lineup.hp }
}

// Returns none for an effect that the fighter can never have.
fn Compiler.gauge(edit self, cell: Cell) -> Gauge? {
  match (cell.subject, cell.part) {
    (:seat(seat), :hp | :harm) => @layout.bodies[seat].hp
    (:seat(seat), :effect(effect)) => @layout.bodies[seat].effects.get(effect)
    (:seat(seat), :rest(slot)) => @layout.bodies[seat].rests[slot]
    (:picked(side), part) => {
      track = try @track(side, part)
      masks = @masks_of(side).first + track.skipped
      Gauge {
        first: @code.fetch(:gather(masks, track.column, track.column.stride)),
        most: track.most,
      }
    }
  }
}

// Returns whether the cell's gauge was above 0 when the block began.
fn Compiler.was_on(edit self, cell: Cell) -> Wire {
  if @gauge(cell) is some(gauge) { @code.read(gauge.first) } else { off }
}

fn Compiler.is_on(edit self, cell: Cell, path: Path) -> Wire {
  was_on = @was_on(cell)
  change = path.changes.get(cell) else return was_on
  @code.select(change.mask, change.is_on, was_on)
}

fn Compiler.value(edit self, cell: Cell, path: Path) -> Binary {
  was = if cell.part is not :harm and @gauge(cell) is some(gauge) {
    binary.of(1, @code.read_bits(gauge.first + 1, gauge.bits()), 1, gauge.most)
  } else {
    binary.constant(0)
  }

  change = path.changes.get(cell) else return was
  binary.select(edit @code, change.mask, change.value, was)
}

// Returns whether a fighter that began the block standing still is, and if so its hit points.
fn Compiler.health(edit self, subject: Subject, path: Path) -> (Wire, Binary) {
  hp = @value(Cell { subject, part: :hp }, path)
  harm = @value(Cell { subject, part: :harm }, path)
  binary.reduced(edit @code, hp, harm)
}

// Returns the change that's `yes` where the condition holds, and `no` elsewhere.
fn Compiler.choose(edit self, condition: Wire, yes: Change?, no: Change?) -> Change {
  mask = @code.select(condition, yes?.mask else off, no?.mask else off)
  if yes is some(one) and no is some(other) {
    return Change {
      mask,
      is_on: @code.select(condition, one.is_on, other.is_on),
      value: binary.select(edit @code, condition, one.value, other.value),
      is_echo: one.is_echo and other.is_echo,
    }
  }

  Change { ..(yes else no else panic("one of them has a change")), mask }
}

fn Compiler.record(edit self, edit path: Path, cell: Cell, change: Change) {
  if change.mask == off { return }
  merged = @choose(change.mask, Change { ..change, mask: on }, path.changes.get(cell))
  path.changes[cell] = merged
}

// Returns the lanes in which the scene's picked target is its actor.
fn Compiler.is_self_picked(edit self, scene: Scene) -> Wire {
  is_possible = scene.target == Subject.picked(@matchup.side_of(scene.actor))
  if is_possible { @code.read(@masks + u32(scene.actor)) } else { off }
}

// Records a change to a fighter. A picked ally may be the actor, and then both have to show it.
fn Compiler.change(edit self, edit path: Path, scene: Scene, cell: Cell, change: Change) {
  @record(edit path, cell, change)
  is_self = @is_self_picked(scene)
  if is_self == off { return }
  twin = Cell {
    ..cell,
    subject: if cell.subject is :seat(_) { scene.target } else { :seat(scene.actor) },
  }

  if @gauge(twin) is none { return }
  @record(edit path, twin, Change {
    ..change,
    mask: @code.both(change.mask, is_self),
    is_echo: true,
  })
}

// Returns the changes of `yes` where the condition holds, and those of `no` elsewhere.
fn Compiler.join(edit self, condition: Wire, yes: Path, no: Path) -> Map<Cell, Change> {
  var joined = Map<Cell, Change>()
  for cell, change in yes.changes {
    joined[cell] = @choose(condition, change, no.changes.get(cell))
  }

  for cell, change in no.changes {
    if not joined.has(cell) { joined[cell] = @choose(condition, none, change) }
  }

  joined
}

// Ends the block, and writes what these paths have changed. No lane is in two of them.
fn Compiler.commit(edit self, paths: [Path]) {
  var all = Path {}
  for path in paths {
    for cell, change in path.changes {
      all.changes[cell] = @choose(path.mask, change, all.changes.get(cell))
    }
  }

  // All the new values are worked out before any is written.
  var writes = List<(Place, Wire)>(), scatters = List<program.Step>(), settled = List<Subject>()
  for cell, change in all.changes {
    is_health = cell.part is :hp | :harm
    if change.is_echo or change.mask == off or (is_health and settled.has(cell.subject)) {
      continue
    }

    gauge = @gauge(cell) else panic("only a cell that has a gauge is changed")
    (mask, bits) = if is_health {
      settled.push(cell.subject)
      @new_health(cell.subject, gauge, all)
    } else {
      @new_timer(cell, gauge, change)
    }

    for at, bit in bits { writes.push((gauge.first + u32(at), bit)) }
    if cell.subject is :picked(side) {
      when = @code.spare(1)
      writes.push((when, mask))
      track = @track(side, cell.part) else panic("its gauge came from this")
      for at in 0..bits.size by targets.most_rows {
        column = Column { ..track.column, first: track.column.first + u32(at) }
        (size, masks) =
          (min(bits.size - at, targets.most_rows), @masks_of(side).first + track.skipped)
        scatters.push(:scatter(column, u8(size), masks, when, gauge.first + u32(at)))
      }
    }
  }

  for (place, wire) in writes { @code.write(place, wire) }
  @code.end_block()
  for step in scatters { @code.step(step) }
}

// These two return the lanes in which a gauge has changed, and what to write to its rows.
fn Compiler.new_health(edit self, subject: Subject, gauge: Gauge, all: Path) -> (Wire, List<Wire>) {
  healed = all.changes.get(Cell { subject, part: :hp })?.mask else off
  harmed = all.changes.get(Cell { subject, part: :harm })?.mask else off
  if harmed != off { _ = @hurt.push_unique(@side(subject)) }
  (is_standing, hp) = @health(subject, all)
  was_standing = if subject is :seat(_) { @code.read(gauge.first) } else { on }
  bits = binary.bits_above(edit @code, hp, 1, gauge.bits())
  (@code.either(healed, harmed), [@code.both(was_standing, is_standing)] + bits)
}

fn Compiler.new_timer(edit self, cell: Cell, gauge: Gauge, change: Change) -> (Wire, List<Wire>) {
  var bits: List<Wire> = [change.is_on]
  if change.is_on != off {
    bits += binary.bits_above(edit @code, change.value, 1, gauge.bits())
  }

  if cell.subject is :seat(_) {
    for at, edit bit in bits {
      bit = @code.select(change.mask, bit, @code.read(gauge.first + u32(at)))
    }
  }

  (change.mask, bits)
}
