// Holds battles that were taken out of a batch partway, until there are enough to fill one.
import ./row { Lane, Row }

type ShortLane = u16 where it < row.width

// A battle's state is a word for each group of 32 rows. Each group has `capacity` words here.
pub type Bench { capacity: Size, words: List<u32> = [], pub readonly size: Size = 0 }

pub fn Bench.new(capacity: Size) -> Bench { Bench { capacity } }

// Takes the battles in these lanes, and leaves the rows scrambled.
pub fn Bench.take_from(edit self, edit rows: [Row], take lanes: Row) {
  var taken = List<ShortLane>()
  taken.reserve(row.width)
  row.each_lane(lanes, lane => taken.push(u16(lane)))
  if @size + taken.size > @capacity { panic("the caller empties the bench in time") }

  @words.grow_to(rows.size / 32 * @capacity, 0)
  for group in 0..rows.size / 32 {
    edit turned = rows[32 * group..32 * group + 32]
    row.transpose(edit turned)
    first = group * @capacity + @size
    copy_lanes(turned, taken, edit @words[first..first + taken.size])
  }

  @size += taken.size
}

fn copy_lanes(turned: [Row], lanes: [ShortLane], edit words: [u32]) {
  require turned.size == 32, words.size == lanes.size

  for at, lane in lanes { words[at] = turned[lane / row.words][lane % row.words] }
}

// Moves as many battles as fit into the first lanes, and returns their number. The other lanes may
// get anything.
pub simd fn Bench.give_to(edit self, edit rows: [Row]) -> Int {
  require @capacity >= row.width

  count = min(@size, row.width)
  @size -= count
  for group in 0..rows.size / 32 {
    first = group * @capacity + @size
    words = @words[first..first + row.width]
    edit turned = rows[32 * group..32 * group + 32]
    for j in 0..32 { turned[j] = row.of(k => words[j * row.words + k]) }
    row.transpose(edit turned)
  }

  count
}
