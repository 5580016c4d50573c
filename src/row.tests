import random
import ./random_rows

test "a transpose gives each lane its number, and a second one undoes it" (seed: u64) {
  var rng = random.new(seed)
  bits = random_rows.list(edit rng, 32)
  var turned = copy bits
  transpose(edit turned)
  for lane in 0..width {
    expect turned[lane / words][lane % words] == number(bits, lane)
  }

  transpose(edit turned)
  expect turned == bits
}

test "lanes are counted and visited" {
  lanes = each(0, 1, 31, 32, 33, width - 1, width)
  visited = lanes_on(first_lanes(lanes))
  expect visited.sorted() == List.filled_by(lanes, lane => lane)
  expect count(first_lanes(lanes)) == lanes and is_any_on(first_lanes(lanes)) == (lanes > 0)
}
