// Builds a machine's program. It works out at once whatever is the same in every battle, and lets
// scratch values share rows, so that the rows stay in the processor's nearest cache.
import ./machine { Operation, Program, Row, Step, off, on }

// A `state` row is changed by `store`. A `scratch` row is written by just one step, and has to be
// read in the same pass of a loop, and inside the same `skip_unless`.
type Use = constant(i32) | state(initial: i32) | scratch

pub type Assembler { rows: List<Use>, constants: Map<i32, Row>, steps: List<Step> }

pub fn Assembler.new() -> Assembler { Assembler { rows: [], constants: Map(), steps: [] } }

fn Assembler.new_row(edit self, use: Use) -> Row {
  @rows.push(use)
  u32(@rows.size - 1)
}

pub fn Assembler.state(edit self, initial: Int) -> Row { @new_row(:state(i32(initial))) }

pub fn Assembler.constant(edit self, value: Int) -> Row {
  if @constants.get(i32(value)) is some(row) { return row }
  row = @new_row(:constant(i32(value)))
  @constants[i32(value)] = row
  row
}

fn Assembler.known(self, row: Row) -> i32? {
  if @rows[row] is :constant(value) { value } else { none }
}

pub fn Assembler.is_never(self, mask: Row) -> Bool { @known(mask) == off }

// The answer may be one of the operands. So to keep it past a `store`, take a `snapshot`.
pub fn Assembler.compute(edit self, operation: Operation, left: Row, right: Row) -> Row {
  match (operation, @known(left), @known(right)) {
    (_, some(x), some(y)) => @constant(machine.apply(operation, x, y))
    (:add | :either, some(0), _) | (:both, some(machine.on), _) | (:both, _, some(machine.off)) =>
      right
    (:add | :subtract | :either | :unless, _, some(0)) | (:both, _, some(machine.on)) => left
    (:both | :unless, some(machine.off), _) | (:either, some(machine.on), _) => left
    (:either, _, some(machine.on)) => right
    (:unless, _, some(machine.on)) => @constant(off)
    (:divide, _, some(y)) if y > 0 and y.is_power_of_two() =>
      @emit(:shift_right, left, @constant(y.trailing_zeros()))
    else => @emit(operation, left, right)
  }
}

pub fn Assembler.compute_with(edit self, operation: Operation, left: Row, right: Int) -> Row {
  @compute(operation, left, @constant(right))
}

fn Assembler.emit(edit self, operation: Operation, left: Row, right: Row) -> Row {
  out = @new_row(:scratch)
  @steps.push(:compute(out, operation, left, right))
  out
}

// Returns a row that has what this one has now, whatever is stored later.
pub fn Assembler.snapshot(edit self, row: Row) -> Row {
  if @rows[row] is :state(_) { @emit(:add, row, @constant(0)) } else { row }
}

pub fn Assembler.select(edit self, mask: Row, if_on: Row, if_off: Row) -> Row {
  if @known(mask) == on or if_on == if_off { return if_on }
  if @is_never(mask) { return if_off }
  out = @new_row(:scratch)
  @steps.push(:select(out, mask, if_on, if_off))
  out
}

pub fn Assembler.roll(edit self, mask: Row, count: Int, sides: Row) -> Row {
  out = @new_row(:scratch)
  @steps.push(:roll(out, mask, u32(count), sides))
  out
}

pub fn Assembler.store(edit self, out: Row, mask: Row, value: Row) {
  require @rows[out] is :state(_)

  if not @is_never(mask) { @steps.push(:store(out, mask, value)) }
}

// Returns the position of the next step.
pub fn Assembler.here(self) -> u32 { u32(@steps.size) }

// Jumps over the steps up to `end_skip` if no lane needs them. They still have to be masked.
pub fn Assembler.skip_unless(edit self, mask: Row) -> u32 {
  @steps.push(:jump_if_none(mask, 0))
  @here() - 1
}

pub fn Assembler.end_skip(edit self, skip: u32) {
  :jump_if_none(mask, _) = @steps[skip] else panic("this comes from skip_unless")
  @steps[skip] = :jump_if_none(mask, @here())
}

pub fn Assembler.repeat_while(edit self, mask: Row, start: u32) {
  @steps.push(:jump_if_any(mask, start))
}

fn with_rows(step: Step, rename: fn(Row) -> Row) -> Step {
  match step {
    :compute(out, how, left, right) => :compute(rename(out), how, rename(left), rename(right))
    :select(out, mask, yes, no) => :select(rename(out), rename(mask), rename(yes), rename(no))
    :roll(out, mask, count, sides) => :roll(rename(out), rename(mask), count, rename(sides))
    :store(out, mask, value) => :store(rename(out), rename(mask), rename(value))
    :jump_if_none(mask, to) => :jump_if_none(rename(mask), to)
    :jump_if_any(mask, to) => :jump_if_any(rename(mask), to)
  }
}

fn rows_of(step: Step) -> List<Row> {
  var rows = List<Row>()
  _ = with_rows(step, row => {
    rows.push_unique(row)
    row
  })

  rows
}

// Returns the program, and the machine's row for each of the assembler's.
pub fn Assembler.finish(self) -> (Program, List<Row>) {
  var initial = List<i32>(), places = List.filled(@rows.size, u32(0))
  for row, use in @rows {
    if use is :constant(value) | :state(value) {
      places[row] = u32(initial.size)
      initial.push(value)
    }
  }

  var last_step = List.filled(@rows.size, 0)
  for at, step in @steps {
    for row in rows_of(step) { last_step[row] = at }
  }

  // A scratch value takes a free row at the step that writes it, and frees it after its last step.
  var free = List<Row>()
  for at, step in @steps {
    if step is :compute(out, _, _, _) | :select(out, _, _, _) | :roll(out, _, _, _) {
      places[out] = free.pop() else u32(initial.size)
      initial.grow_to(places[out] + 1, 0)
    }

    for row in rows_of(step) {
      if @rows[row] is :scratch and last_step[row] == at { free.push(places[row]) }
    }
  }

  (Program { initial, steps: @steps.map(step => with_rows(step, row => places[row])) }, places)
}
