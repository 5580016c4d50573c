// What a rule file says, with every name resolved. Both engines read these types, and neither finds
// any combat rule here.
import ./dice { Sides }

// No number in a battle is further from 0 than this, so twice one still fits a 32-bit lane.
pub const max_number = 1_000_000_000

// Each of these is a position among the file's declarations of that sort.
pub type KindId = Size
pub type EffectId = Size

// `actor` is the fighter whose turn it is, which the language calls `self`.
pub type Who = actor | target
pub type Team = allies | enemies
pub type Stat = hp | max_hp | armor | attack | power

pub type Operator = add | subtract | multiply | divide | min | max
pub type Comparison = less | at_most | equal | unequal | at_least | greater

pub type Number =
  | literal(Int)
  | dice(count: Int, sides: Sides)
  | local(slot: Size)  // The slot counts the `let`s that were already in scope.
  | stat(Who, Stat)
  | round
  | standing(Team)
  | arithmetic(Operator, Number, Number, offset: Size)

pub type Condition =
  | compare(Comparison, Number, Number)
  | has(Who, EffectId)
  | negated(Condition)
  | both(Condition, Condition)
  | either(Condition, Condition)

pub type Action =
  | let(Number)  // Takes the next slot until its block ends.
  | damage(Who, amount: Number, KindId?)
  | heal(Who, amount: Number)
  | apply(EffectId, Who, turns: Number)
  | remove(EffectId, Who)
  | branch(Condition, then: List<Action>, otherwise: List<Action>)
