// Decides whether two abilities do much better together than their parts suggest.
import ./rates { Rate }

// A side's win rates with neither ability, with each alone and with both.
pub data Trial { neither: Rate, first: Rate, second: Rate, both: Rate }

fn normal_below(x: F64) -> F64 { 0.5 * (-x / 2.0.sqrt()).erfc() }

// A side that never wins may be just short of it or hopeless, and no count can tell which. So rates
// nearer to 0 or 1 than this are all taken to be the same.
const rarest = 0.001

// Returns how many standard deviations ahead a side has to be to win this often.
fn lead(rate: F64) -> F64 {
  wanted = rate.clamp(rarest, 1.0 - rarest)
  var low = -4.0, high = 4.0
  for _ in 0..50 {
    middle = (low + high) / 2.0
    if normal_below(middle) < wanted { low = middle } else { high = middle }
  }

  low
}

// Returns the most that could be expected of two abilities that don't help each other. Adding their
// gains isn't enough, because win rates follow an S-curve: two unrelated boosts that each lift a
// side from 2% to 16% lift it to 50% together. So this also tries adding them along that curve.
fn expected(neither: F64, first: F64, second: F64) -> F64 {
  added = min(first + second - neither, 1.0)
  curved = normal_below(lead(first) + lead(second) - lead(neither))
  max(max(added, curved), max(first, second))
}

pub fn Trial.suggested(self) -> F64 {
  max(expected(@neither.value, @first.value, @second.value), @neither.value)
}

pub fn Trial.gain(self) -> F64 { @both.value - @suggested() }

// Some of a gain has to be left with all four rates at the least favorable end of their intervals.
// That's strict enough for the many pairs of one report, and for runs that share their dice.
fn Trial.is_beyond_luck(self) -> Bool {
  @both.low > max(expected(@neither.low, @first.high, @second.high), @neither.high)
}

// Rounding can leave a gain of exactly the threshold just short of it, as with 0.6 - 0.5. So a gain
// may fall short by this much. It's kept tiny, since it decides which pairs are flagged.
const rounding_slack = 1e-12

fn reaches(gain: F64, threshold: F64) -> Bool { gain >= threshold - rounding_slack }

pub fn Trial.gains_more_than(self, other: Trial) -> Bool { not reaches(other.gain(), @gain()) }

pub fn Trial.is_flagged(self, threshold: F64) -> Bool {
  reaches(@gain(), threshold) and @is_beyond_luck()
}

// Why two unrelated boosts could have a flagged pair's rates. It's still flagged, since a real
// combination can have them too.
pub type Warning =
  | off_the_curve  // The side may be further behind than `lead` allows for.
  | each_helps     // Gains needn't add along the curve, as when the side has two duels to win.

// The four rates are shares of the same number of battles, so they compare as their counts do.
pub fn Trial.warning(self) -> Warning? {
  if @neither.low < rarest { return :off_the_curve }
  if min(@first.value, @second.value) > @neither.value { :each_helps } else { none }
}

// No pair is expected to do worse than one of its parts. So an ability can only be in a flagged
// pair if the side does at least `threshold` worse without it.
pub fn could_be_flagged(with_it: Rate, without: Rate, threshold: F64) -> Bool {
  reaches(with_it.value - without.value, threshold)
}

// The search below mustn't rule out a pair that `reaches` would accept, and its own sums are
// rounded too. So it allows far more than `rounding_slack`. Too much only costs some battles.
const search_slack = 1e-9

// The fewer battles a side wins with neither ability, the more is expected of it with both. So this
// returns a count of wins below which the pair can't be flagged.
pub fn fewest_wins_to_flag(
  first: Rate,
  second: Rate,
  both: Rate,
  threshold: F64,
  battles: Int,
) -> Int {
  var low = 0, high = battles
  while low < high {
    middle = low + (high - low) / 2
    gain = both.value - expected(F64(middle) / F64(battles), first.value, second.value)
    if gain < threshold - search_slack { low = middle + 1 } else { high = middle }
  }

  low
}
