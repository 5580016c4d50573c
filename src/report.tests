test "each verdict's edges" {
  expect [91, 90, 66, 65, 35, 34, 10, 9].map(wins => verdict(wins, 100 - wins, 99)) == [
    "a pushover",
    "the heroes are favored",
    "the heroes are favored",
    "a fair fight",
    "a fair fight",
    "the monsters are favored",
    "the monsters are favored",
    "a massacre",
  ]
  expect verdict(50, 50, 100) == "a stalemate" and verdict(0, 0, 1) == "a stalemate"
}
