test values {
  "7"                    => [7]
  "-2..2,5"              => [-2, -1, 0, 1, 2, 5]
  "40..100:25"           => [40, 65, 90]
  "160,80..120:20"       => [80, 100, 120, 160]
  "2,1,+2,1..2,-0,0"     => [0, 1, 2]
  "-9..-4:4,3..3,5..6:9" => [-9, -5, 3, 5]
}

test "values that can't be read are refused" {
  expect values(each("x", "d4", "1.5", "1 ", "1_000", "99999999999999999999")) fails :malformed
  expect values(each("", ",", "1,", ",1")) fails :malformed
  expect values(each("1..", "..1", "1...3", "1..2..3", "5:2", "1..3:", "1..3:1:1")) fails :malformed
  expect values("1,3..2") fails :backward
  expect values("1..3:0") fails :small_step
  expect values("1..3:-1") fails :small_step
}

test "a range of any width is counted without being listed" {
  (low, high) = (Int.min_value(), Int.max_value())
  expect values("{low}..{high}") fails :too_many
  expect values("{low}..{high}:{high}") == [low, -1, high - 1]
}

test "the first knob changes slowest" {
  expect settings([[1, 2], [5], [7, 8]]) == [[1, 5, 7], [1, 5, 8], [2, 5, 7], [2, 5, 8]]
}

test "there can be 1,000 settings, and a repeated value counts once" {
  expect settings([values("1..1000,1..1000:3,7")]).size == 1000
  expect values(each("0..1000", "1..1000,0")) fails :too_many
  expect settings([values("1..10"), values("1..100")]).size == 1000
  expect settings([values("1..7"), values("1..143")]) fails :too_many
  expect settings(List.filled(70, values("1..1000"))) fails :too_many
}
