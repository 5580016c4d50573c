// Parses numbers and conditions.
import ./bestiary { Comparison, Condition, Number, Operator, Stat, Who, max_number }
import ./dice { Sides, max_sides }
import ./names { Names }
import ./tokens { Mistake, Token, Tokens }

pub const max_dice = 1000

// Everything that walks a formula is recursive, so this keeps it within the stack.
pub const max_terms = 200

// Whether a formula has a target, or else why it hasn't.
pub type Target = picked | no_line_above | in_cooldown | in_each_turn

// What a formula may refer to in the place where it stands.
pub data Scope { names: read Names, target: Target, locals: List<Text> = [], may_roll: Bool = true }

// A `let` can't take one of these as its name.
pub const reserved: List<Text> = [
  "self", "target", "round", "allies", "enemies", "hits", "min", "max", "not", "and", "or",
]

// Parentheses may hold either, so which one a formula is only shows once it's parsed.
type Value = number(Number) | condition(Condition)
type Formula { value: Value, offset: Size }

spec fn Value.rolls(self) -> Bool {
  match self {
    :number(inner) => inner.rolls()
    :condition(inner) => inner.rolls()
  }
}

fn Formula.number(take self) -> Number {
  :number(number) = take @value
    else fail Mistake { offset: @offset, message: "expected a number, but this is a condition" }
  number
}

fn Formula.condition(take self) -> Condition {
  :condition(condition) = take @value
    else fail Mistake { offset: @offset, message: "expected a condition, but this is a number" }
  condition
}

type Infix = either | both | compare(Comparison) | arithmetic(Operator)

// A higher rank binds tighter.
table infix(text: Str) -> (Int, Infix)? {
  "or"  => (1, :either)
  "and" => (2, :both)
  "<"   => (3, :compare(:less))
  "<="  => (3, :compare(:at_most))
  "=="  => (3, :compare(:equal))
  "!="  => (3, :compare(:unequal))
  ">="  => (3, :compare(:at_least))
  ">"   => (3, :compare(:greater))
  "+"   => (4, :arithmetic(:add))
  "-"   => (4, :arithmetic(:subtract))
  "*"   => (5, :arithmetic(:multiply))
  "/"   => (5, :arithmetic(:divide))
  else  => none
}

const not_rank = 2
const minus_rank = 5

pub fn number(edit input: Tokens, scope: Scope) -> Number {
  var terms = 0
  formula(edit input, scope, 0, edit terms).number()
}

pub fn condition(edit input: Tokens, scope: Scope) -> Condition {
  claim if succeeds { scope.may_roll or not result.rolls() }

  var terms = 0
  formula(edit input, scope, 0, edit terms).condition()
}

// Reads as far as the first operator whose rank isn't above `floor`.
fn formula(edit input: Tokens, scope: Scope, floor: Int, edit terms: Int) -> Formula {
  claim if succeeds { scope.may_roll or not result.value.rolls() }

  terms += 1
  if terms > max_terms {
    fail input.peek().mistake("a formula can have at most {max_terms} terms")
  }

  offset = input.peek().offset
  var left = Formula { value: term(edit input, scope, edit terms), offset }
  while infix(input.peek().text) is some((rank, meaning)) and rank > floor {
    symbol = input.next()
    right = formula(edit input, scope, rank, edit terms)
    value: Value = match meaning {
      :either => :condition(:either(left.condition(), right.condition()))
      :both => :condition(:both(left.condition(), right.condition()))
      :compare(how) => :condition(:compare(how, left.number(), right.number()))
      :arithmetic(how) => :number(:arithmetic(how, left.number(), right.number(), symbol.offset))
    }

    left = Formula { value, offset }
  }

  left
}

fn term(edit input: Tokens, scope: Scope, edit terms: Int) -> Value {
  claim if succeeds { scope.may_roll or not result.rolls() }

  token = input.next()
  if token.kind is :number { return :number(:literal(literal(token))) }
  if token.kind is :dice { return :number(roll(token, scope)) }

  match token.text {
    "(" => {
      inner = formula(edit input, scope, 0, edit terms)
      close_parenthesis(edit input)
      inner.value
    }
    "not" => :condition(:negated(formula(edit input, scope, not_rank, edit terms).condition()))
    "-" => {
      operand = formula(edit input, scope, minus_rank, edit terms).number()
      :number(:arithmetic(:subtract, :literal(0), operand, token.offset))
    }
    "min" | "max" => {
      input.need("(")
      left = formula(edit input, scope, 0, edit terms).number()
      input.need(",")
      right = formula(edit input, scope, 0, edit terms).number()
      close_parenthesis(edit input)
      :number(:arithmetic(if token.text == "min" { :min } else { :max }, left, right, token.offset))
    }
    "self" | "target" => fact_about(who(token, scope), edit input, scope)
    "hits" => :condition(attack_roll(token, scope))
    "round" => :number(:round)
    "allies" => :number(:standing(:allies))
    "enemies" => :number(:standing(:enemies))
    else => {
      if token.kind is not :word { fail token.unexpected("a number or a condition") }
      slot = scope.locals.find(token.text) else fail token.mistake("no `let` names `{token.text}`")
      :number(:local(slot))
    }
  }
}

fn close_parenthesis(edit input: Tokens) {
  if not input.eat_below(")") { fail input.peek().unexpected("`)`") }
}

pub fn literal(token: Token) -> Int {
  if token.kind is not :number { fail token.unexpected("a whole number") }
  if token.text.to_int() is some(value) and value <= max_number { return value }
  fail token.mistake("a number can be at most {max_number.with_commas()}")
}

// A roll moves the battle's dice on, so a false condition that rolled would change the battle.
fn check_may_roll(token: Token, scope: Scope) {
  if not scope.may_roll {
    fail token.mistake("a `when` can't roll dice. Roll in an `if` or a `cooldown` instead")
  }
}

fn check_has_target(token: Token, scope: Scope) {
  why: Str = match scope.target {
    :picked => return
    :no_line_above if token.text == "hits" => "`hits` needs a `target` line above it"
    :no_line_above => "there's no `target` line above this"
    :in_cooldown => "a cooldown can't read the target"
    :in_each_turn => "`each turn` has no target"
  }

  fail token.mistake(why)
}

fn roll(token: Token, scope: Scope) -> Number {
  check_may_roll(token, scope)
  (before, after) = token.text.cut('d')
  count = if before.is_empty() { 1 } else { before.to_int() }
  if count is some(dice) and 1 <= dice <= max_dice {
    if after?.to_int() is some(faces) and Sides.of(faces) is some(sides) {
      return :dice(dice, sides)
    }
  }

  fail token.mistake("a roll has 1 to {max_dice} dice, of 1 to {max_sides} sides")
}

// `hits` is short for `d20 + self.attack >= target.armor`.
fn attack_roll(token: Token, scope: Scope) -> Condition {
  check_may_roll(token, scope)
  check_has_target(token, scope)

  total = Number.arithmetic(:add, :dice(1, 20), :stat(:actor, :attack), token.offset)
  :compare(:at_least, total, :stat(:target, :armor))
}

pub fn who(token: Token, scope: Scope) -> Who {
  if token.text == "self" { return :actor }
  if token.text != "target" { fail token.unexpected("`self` or `target`") }
  check_has_target(token, scope)
  :target
}

fn fact_about(subject: Who, edit input: Tokens, scope: Scope) -> Value {
  if input.eat("has") {
    return :condition(:has(subject, scope.names.id(input.next(), :effect)))
  }

  if not input.eat(".") {
    fail input.peek().unexpected("`has` or a stat such as `.hp`")
  }

  name = input.next()
  stat = Stat.from_name(name.text) else fail name.unexpected("hp, max_hp, armor, attack or power")
  :number(:stat(subject, stat))
}
