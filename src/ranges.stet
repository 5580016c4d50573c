// Works out how large each formula could get in any battle of a file, and refuses the file if one
// could overflow or divide by zero. That's why the vector lanes need no checks of their own.
import ./bestiary {
  Action, Bestiary, Condition, EffectId, Fighter, Number, Operator, Stat, Who, max_number, max_side,
}
import ./tokens { Mistake }

pub data Range { low: Int, high: Int }

fn Range.fits(self) -> Bool { -max_number <= @low and @high <= max_number }

pub spec fn Range.has(self, value: Int) -> Bool { @low <= value <= @high }

fn Range.too_large(self, what: Str, offset: Size) -> Mistake {
  extreme = if @high > max_number { @high } else { @low }
  limit = max_number.with_commas()
  message = "{what} could reach {extreme.with_commas()}, but numbers must stay within ±{limit}"
  Mistake { offset, message }
}

fn corners(a: Int, b: Int, c: Int, d: Int) -> Range {
  Range { low: min(min(a, b), min(c, d)), high: max(max(a, b), max(c, d)) }
}

spec fn exact(operator: Operator, x: Int, y: Int) -> Int {
  match operator {
    :add => x + y
    :subtract => x - y
    :multiply => x * y
    :divide => if y < 1 { 0 } else { x.floor_div(y) }
    :min => min(x, y)
    :max => max(x, y)
  }
}

spec fn is_between(value: Int, one: Int, other: Int) -> Bool {
  min(one, other) <= value <= max(one, other)
}

// Each operator moves one way as either of its operands grows.
spec fn is_between_corners(operator: Operator, left: Range, right: Range, x: Int, y: Int) -> Bool {
  (at_low, at_high) = (exact(operator, left.low, y), exact(operator, left.high, y))
  is_between(exact(operator, x, y), at_low, at_high)
    and is_between(
      at_low,
      exact(operator, left.low, right.low),
      exact(operator, left.low, right.high),
    )
    and is_between(
      at_high,
      exact(operator, left.high, right.low),
      exact(operator, left.high, right.high),
    )
}

proof fn corners_are_extreme(operator: Operator, left: Range, right: Range, x: Int, y: Int) {
  require left.low <= x <= left.high, right.low <= y <= right.high
  require operator is not :divide or right.low >= 1
  claim is_between_corners(operator, left, right, x, y)

  if operator is :divide {
    for_larger_divisor(left.low, right.low, y)
    for_larger_divisor(left.low, y, right.high)
    for_larger_divisor(left.high, right.low, y)
    for_larger_divisor(left.high, y, right.high)
  }
}

pub proof fn for_larger_divisor(x: Int, small: Int, large: Int) {
  require 1 <= small <= large
  claim if x >= 0 { x.floor_div(large) <= x.floor_div(small) }
  claim if x < 0 { x.floor_div(large) >= x.floor_div(small) }
}

fn combined(operator: Operator, left: Range, right: Range) -> Range {
  require left.fits(), right.fits(), operator is not :divide or 1 <= right.low <= right.high

  // The answer for any two numbers in these ranges is in the range that's returned.
  claim every x in left.low..=left.high {
    every y in right.low..=right.high { result.low <= exact(operator, x, y) <= result.high }
  }

  prove every x in left.low..=left.high {
    every y in right.low..=right.high { is_between_corners(operator, left, right, x, y) }
  } by {
    corners_are_extreme(operator, left, right, x, y)
  }

  (a, b, c, d) = (left.low, left.high, right.low, right.high)
  match operator {
    :add => Range { low: a + c, high: b + d }
    :subtract => Range { low: a - d, high: b - c }
    :multiply => corners(a * c, a * d, b * c, b * d)
    :divide => corners(a.floor_div(c), a.floor_div(d), b.floor_div(c), b.floor_div(d))
    :min => Range { low: min(a, c), high: min(b, d) }
    :max => Range { low: max(a, c), high: max(b, d) }
  }
}

// A fighter's stat, with the bonuses of those of the file's first `done` effects that have turns
// left.
pub spec fn boosted(book: Bestiary, fighter: Fighter, stat: Stat, turns: [Int], done: Int) -> Int {
  if done <= 0 { return fighter.traits.bonus(stat) }
  bonus = if book.effects.get(done - 1) is some(effect) and (turns.get(done - 1) else 0) > 0 {
    effect.traits.bonus(stat)
  } else {
    0
  }

  boosted(book, fighter, stat, turns, done - 1) + bonus
}

spec fn Range.covers(self, book: Bestiary, stat: Stat, effects: Int) -> Bool {
  every fighter in book.fighters {
    match stat {
      :hp => @low <= 0 and fighter.max_hp <= @high
      :max_hp => @low <= 1 and fighter.max_hp <= @high
      else => every turns: List<Int> { @has(boosted(book, fighter, stat, turns, effects)) }
    }
  }
}

// The stat's range for any fighter under any mix of effects.
fn stat_range(book: Bestiary, stat: Stat) -> Range {
  claim if succeeds { result.covers(book, stat, book.effects.size) }

  most_hp = book.fighters.map(fighter => fighter.max_hp).max() else 1
  if stat is :hp { return Range { low: 0, high: most_hp } }
  if stat is :max_hp { return Range { low: 1, high: most_hp } }

  natural = book.fighters.map(fighter => fighter.traits.bonus(stat))
  var range = Range { low: natural.min() else 0, high: natural.max() else 0 }
  for _done, effect in book.effects {
    invariant range.covers(book, stat, _done)

    range.low += min(effect.traits.bonus(stat), 0)
    range.high += max(effect.traits.bonus(stat), 0)
    if not range.fits() {
      fail range.too_large("with this effect, {stat.name}", effect.offset)
    }
  }

  range
}

// An `apply`, and the most turns that it could give.
pub data Applied { effect: EffectId, who: Who, turns: Int }

pub type Checker {
  stats: List<Range>,
  last_round: Int,
  locals: List<Range> = [],
  applied: List<Applied> = [],
}

// Says that it allows for any of the file's fighters under any effects, and any encounter's rounds.
pub spec fn Checker.is_for(self, book: Bestiary) -> Bool {
  (every stat: Stat {
    @stats.get(Int(stat)) is some(range) and range.covers(book, stat, book.effects.size)
  }) and every encounter in book.encounters { encounter.round_limit <= @last_round }
}

pub spec fn Checker.knows(self, locals: [Int]) -> Bool {
  every slot, value in locals { @locals.get(slot) is some(range) and range.has(value) }
}

// Says that the formula could come to this, if all that it reads is in range.
pub spec fn Checker.allows(self, number: Number, value: Int) -> Bool {
  match number {
    :literal(own) => value == own
    :dice(count, sides) => count <= value <= count * sides
    :local(slot) => @locals.get(slot) is some(range) and range.has(value)
    :stat(_, stat) => @stats.get(Int(stat)) is some(range) and range.has(value)
    :round => 1 <= value <= @last_round
    :standing(_) => 0 <= value <= max_side
    :arithmetic(operator, left, right, _) => any x: Int {
      any y: Int {
        @allows(left, x)
          and @allows(right, y)
          and (value == exact(operator, x, y) or (operator is :divide and y < 1))
      }
    }
  }
}

fn Checker.new(book: Bestiary) -> Checker {
  claim if succeeds { result.is_for(book) }

  Checker {
    stats: Stat.all.map(stat => stat_range(book, stat)),
    last_round: book.encounters.map(encounter => encounter.round_limit).max() else 1,
  }
}

const was_checked = "the parser has checked this file"

// This and the next two are for a file that has passed `check`.
pub fn of(book: Bestiary) -> Checker {
  claim result.is_for(book)

  Checker(book) catch _ { panic(was_checked) }
}

pub fn Checker.most(self, number: Number) -> Int {
  claim every value: Int {
    if @allows(number, value) { value <= result }
  }

  @number(number).high catch _ { panic(was_checked) }
}

// Returns every `apply`, whatever the conditions around it.
pub fn Checker.applied_by(edit self, actions: [Action]) -> List<Applied> {
  @block(actions) catch _ { panic(was_checked) }
  replace(edit @applied, [])
}

pub fn check(book: Bestiary) {
  var checker = Checker(book)
  for effect in book.effects { checker.block(effect.traits.each_turn) }
  for fighter in book.fighters { checker.block(fighter.traits.each_turn) }
  for ability in book.abilities {
    if ability.when is some(condition) { checker.condition(condition) }
    if ability.cooldown is some(turns) { _ = checker.number(turns) }
    checker.block(ability.actions)
  }
}

fn Checker.block(edit self, actions: [Action]) {
  outer = @locals.size
  for action in actions {
    match action {
      :let(value) => @locals.push(@number(value))
      :damage(_, amount, _) | :heal(_, amount) => _ = @number(amount)
      :apply(effect, who, turns) =>
        @applied.push(Applied { effect, who, turns: @number(turns).high })
      :remove(_, _) => {}
      :branch(condition, then, otherwise) => {
        @condition(condition)
        @block(then)
        @block(otherwise)
      }
    }
  }

  @locals.truncate(outer)
}

fn Checker.condition(self, condition: Condition) {
  match condition {
    :compare(_, left, right) => _ = (@number(left), @number(right))
    :has(_, _) => {}
    :negated(inner) => @condition(inner)
    :both(left, right) | :either(left, right) => {
      @condition(left)
      @condition(right)
    }
  }
}

// Says that no operator in the formula could divide by less than 1, or give too large an answer.
spec fn Checker.is_safe(self, number: Number) -> Bool {
  :arithmetic(operator, left, right, _) = number else return true
  @is_safe(left)
    and @is_safe(right)
    and (every value: Int {
      if @allows(number, value) { -max_number <= value <= max_number }
    })
    and every divisor: Int {
      if operator is :divide and @allows(right, divisor) { divisor >= 1 }
    }
}

fn Checker.number(self, number: Number) -> Range {
  claim if succeeds {
    every value: Int {
      if @allows(number, value) { result.has(value) }
    }
  }

  claim if succeeds { @is_safe(number) }

  match number {
    :literal(value) => Range { low: value, high: value }
    :dice(count, sides) => Range { low: count, high: count * sides }
    :local(slot) => @locals[slot]
    :stat(_, stat) => @stats[Int(stat)]
    :round => Range { low: 1, high: @last_round }
    :standing(_) => Range { low: 0, high: max_side }
    :arithmetic(operator, left, right, offset) => {
      (first, second) = (@number(left), @number(right))
      if operator is :divide and second.low < 1 {
        message = "this could divide by {second.low.with_commas()}. Divide by max(1, …) instead"
        fail Mistake { offset, message }
      }

      range = combined(operator, first, second)
      if not range.fits() { fail range.too_large("this", offset) }
      range
    }
  }
}
