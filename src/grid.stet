// Reads the values that a sweep gives a knob, and combines the knobs' values into settings.

pub const max_settings = 1000

// One value for each knob, in the knobs' order.
pub type Setting = List<Int>

pub table Problem | message: Str {
  malformed       | "expected whole numbers and ranges, as in -2..2,5 or 40..100:25"
  backward        | "a range has to go from low to high"
  small_step      | "a step has to be at least 1"
  too_many        | "a sweep can have at most 1,000 settings"
}

fn number(text: Str) -> i128 { text.to_int() else fail Problem.malformed }

// Reads `5`, `1..3` or `40..100:25`. A range may be huge, so it's counted before it's listed.
fn item_values(item: Str) -> List<Int> {
  (start, some(rest)) = item.cut_text("..") else return [Int(number(item))]
  (end, stride) = rest.cut(':')
  (low, high, step) = (number(start), number(end), number(stride else "1"))
  if high < low { fail Problem.backward }
  if step < 1 { fail Problem.small_step }

  count = (high - low) / step + 1
  if count > max_settings { fail Problem.too_many }
  List.filled_by(Int(count), at => Int(low + i128(at) * step))
}

// Reads a comma list, and returns its values from low to high, each once.
pub fn values(text: Str) -> List<Int> {
  claim if succeeds {
    every at in 1..result.size { result[at - 1] < result[at] }
  }

  var found = List<Int>()
  for item in text.split(',') {
    found = (found + item_values(item)).sorted()
    found.dedup()
    if found.size > max_settings { fail Problem.too_many }
  }

  found
}

spec fn product_of_sizes(choices: [List<Int>]) -> Int {
  last = choices.last() else return 1
  product_of_sizes(choices[..choices.size - 1]) * last.size
}

// Returns each way to take one value from every list, with the first list changing slowest.
pub fn settings(choices: [List<Int>]) -> List<Setting> {
  claim if succeeds {
    result.size == product_of_sizes(choices) and result.size <= 1000
  }

  var all: List<Setting> = [[]]
  for _done, choice in choices {
    invariant all.size == product_of_sizes(choices[.._done]) and all.size <= 1000

    count = all.size * choice.size
    if count > max_settings { fail Problem.too_many }
    all = List.filled_by(count, at => all[at / choice.size] + [choice[at % choice.size]])
  }

  all
}
