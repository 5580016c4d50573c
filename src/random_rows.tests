// Makes up rows for tests.
import random { Rng }
import ./row { Row }

pub fn one(edit rng: Rng) -> Row { row.of(_ => u32(rng.below(1 << 32))) }
pub fn list(edit rng: Rng, size: Size) -> List<Row> { List.filled_by(size, _ => one(edit rng)) }

// These lanes cover every word and every bit, for tests that would be slow on all of them.
pub const lanes: List<row.Lane> = List.filled_by(32, bit => bit * row.words + bit % row.words)
