// Rates that were measured by counting battles, and how far luck could have moved them.

// 95% of a normal distribution is within this many standard deviations of its mean.
const z = 1.959964

// The true rate is between `low` and `high` in about 95% of runs.
pub data Rate { value: F64, low: F64, high: F64 }

// This is Wilson's interval, which still has a width when every battle went the same way.
pub fn Rate.new(count: Int, battles: Int) -> Rate {
  require 0 <= count <= battles, battles > 0

  (n, value) = (F64(battles), F64(count) / F64(battles))
  center = (F64(count) + z * z / 2.0) / (n + z * z)
  reach = z * (n * value * (1.0 - value) + z * z / 4.0).sqrt() / (n + z * z)
  Rate { value, low: center - reach, high: center + reach }
}

// The interval is lopsided near 0 and 1, so this is its longer side.
pub fn Rate.margin(self) -> F64 { max(@value - @low, @high - @value) }

// A rate is only shown as 0.0% or 100.0% if it's exactly that.
pub fn percent(fraction: F64) -> Text {
  if 0.0 < fraction < 0.0005 { return "<0.1%" }
  if 0.9995 <= fraction < 1.0 { return ">99.9%" }
  "{(fraction * 100.0).to_fixed(1)}%"
}

// A margin is rounded up, so that it never promises more than was measured.
pub fn margin_text(margin: F64) -> Text { "±{((margin * 1000.0).ceil() / 10.0).to_fixed(1)}" }
