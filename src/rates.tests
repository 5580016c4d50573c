fn interval(count: Int, battles: Int) -> Text {
  rate = Rate(count, battles)
  "{rate.low.abs().to_fixed(4)} to {rate.high.to_fixed(4)}"
}

// These are from Newcombe, "Two-sided confidence intervals for the single proportion" (1998).
test "intervals match published ones" {
  expect interval(81, 263) == "0.2553 to 0.3662"
  expect interval(15, 148) == "0.0624 to 0.1605"
  expect interval(0, 20) == "0.0000 to 0.1611"
  expect interval(1, 29) == "0.0061 to 0.1718"
}

expect [0.0, 0.0004, 0.5, 0.9996, 1.0].map(percent)
  == ["0.0%", "<0.1%", "50.0%", ">99.9%", "100.0%"]

expect margin_text(Rate(5000, 10_000).margin()) == "±1.0"
expect margin_text(Rate(0, 10_000).margin()) == "±0.1"
