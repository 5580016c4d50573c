import random
import ./random_rows

// Returns the state of each battle in these lanes.
fn states(rows: [Row], lanes: Row) -> List<(Int, Int)> {
  row.lanes_on(lanes).map(lane => (row.number(rows[..32], lane), row.number(rows[32..], lane)))
}

test "every battle that's taken is given back once, unchanged" {
  var rng = random.new(each(1, 2, 3)), bench = Bench(2 * row.width)
  var taken = List<(Int, Int)>(), given = List<(Int, Int)>()
  for _ in 0..3 {
    var rows = random_rows.list(edit rng, 64)
    lanes = random_rows.one(edit rng)
    taken += states(rows, lanes)
    bench.take_from(edit rows, lanes)
  }

  var rows = List.filled(64, row.off)
  expect bench.give_to(edit rows) == row.width
  given += states(rows, row.on)
  count = bench.give_to(edit rows)
  given += states(rows, row.first_lanes(count))
  expect given.sorted() == taken.sorted() and bench.size == 0
}
