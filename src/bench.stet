// Holds battles that were taken out of a batch partway, until there are enough to fill one.
import ./row { Lane, Row, word_at }

// A battle's state is a word for each group of 32 rows. Each group has `capacity` words here.
pub type Bench { capacity: Size, words: List<u32> = [], pub readonly size: Size = 0 }

pub fn Bench.new(capacity: Size) -> Bench { Bench { capacity } }

spec fn index(group: Int, slot: Int, capacity: Int) -> Int {
  opaque
  group * capacity + slot
}

// Says that a slot has the first `groups` words of the battle in this lane.
spec fn Bench.holds(self, slot: Int, rows: [Row], lane: Lane, groups: Int) -> Bool {
  every group in 0..groups {
    @words.get(index(group, slot, @capacity)) == word_at(rows, 32 * group, lane)
  }
}

// Says that the battles that were waiting are unchanged.
spec fn Bench.keeps(self, was: Bench) -> Bool {
  every group: Size {
    every slot in 0..was.size {
      at = index(group, slot, was.capacity)
      if was.words.get(at) is some(word) { @words.get(at) == word }
    }
  }
}

// Takes the battles in these lanes, and leaves the rows scrambled.
pub fn Bench.take_from(edit self, edit rows: [Row], lanes: Row) {
  // Each gets a slot of its own, after those that were waiting.
  claim @size == old @size + row.all_on(lanes).size, @keeps(old self)
  claim every at, lane in row.all_on(lanes) {
    @holds(old @size + at, old rows, lane, rows.size / 32)
  }

  taken = row.lanes_on(lanes)
  if @size + taken.size > @capacity { panic("the caller empties the bench in time") }

  @words.grow_to(rows.size / 32 * @capacity, 0)
  for group in 0..rows.size / 32 {
    invariant row.same_but(rows, old rows, 0, 32 * group) and @keeps(old self)
    invariant every at, lane in taken { @holds(@size + at, old rows, lane, group) }

    row.transpose_at(edit rows, 32 * group)
    @put(group, rows[32 * group..32 * group + 32], taken)
  }

  @size += taken.size
}

// Copies these lanes' words to a group's first free slots.
inline fn Bench.put(edit self, group: Size, turned: [Row], lanes: [Lane]) {
  proved require turned.size == 32, @size + lanes.size <= @capacity
  claim every at, lane in lanes {
    @words.get(index(group, @size + at, @capacity)) == turned[lane / row.words][lane % row.words]
  }

  claim every other: Size {
    every slot in 0..@capacity {
      at = index(other, slot, @capacity)
      if other != group or slot < @size { @words.get(at) == (old @words).get(at) }
    }
  }

  first = group * @capacity + @size
  copy_lanes(turned, lanes, edit @words[first..first + lanes.size])
}

fn copy_lanes(turned: [Row], lanes: [Lane], edit words: [u32]) {
  require turned.size == 32, words.size == lanes.size
  claim every at, lane in lanes { words[at] == turned[lane / row.words][lane % row.words] }

  for at, lane in lanes { words[at] = turned[lane / row.words][lane % row.words] }
}

// Moves as many battles as fit into the first lanes, and returns their number. The other lanes may
// get anything.
pub simd fn Bench.give_to(edit self, edit rows: [Row]) -> Int {
  require @capacity >= row.width

  // The last slots are emptied, each into a lane of its own.
  claim result == min(old @size, row.width), @size == old @size - result, @words == old @words
  claim every lane: Lane {
    if lane < result { @holds(@size + lane, rows, lane, rows.size / 32) }
  }

  count = min(@size, row.width)
  @size -= count
  for group in 0..rows.size / 32 {
    first = group * @capacity + @size
    spread(@words[first..first + row.width], edit rows, 32 * group)
  }

  count
}

// Gives each lane its word, in the 32 rows at `first`.
inline fn spread(words: [u32], edit rows: [Row], first: Size) {
  require words.size == row.width, first + 32 <= rows.size
  claim row.same_but(rows, old rows, first, 32)
  claim every lane: Lane { word_at(rows, first, lane) == words[lane] }

  for j in 0..32 { rows[first + j] = row.of(k => words[j * row.words + k]) }

  row.transpose_at(edit rows, first)
}
