const declared = Names(Tokens("damage fire\neffect held \{}\neffect burning \{}").all)

fn Number.shape(self) -> Text {
  match self {
    :literal(value) => "{value}"
    :dice(count, sides) => "{count}d{sides}"
    :local(slot) => "#{slot}"
    :stat(subject, stat) => "{subject.name}.{stat.name}"
    :round => "round"
    :standing(team) => team.name
    :arithmetic(how, left, right, _) => "{how.name}({left.shape()} {right.shape()})"
  }
}

fn Condition.shape(self) -> Text {
  match self {
    :compare(how, left, right) => "{how.name}({left.shape()} {right.shape()})"
    :has(subject, effect) => "has({subject.name} {effect})"
    :negated(inner) => "not({inner.shape()})"
    :both(left, right) => "and({left.shape()} {right.shape()})"
    :either(left, right) => "or({left.shape()} {right.shape()})"
  }
}

// Returns a condition's shape, or the mistake in it.
fn parsed(source: Str, target: Target = :picked, may_roll: Bool = true) -> Text {
  scope = Scope { names: declared, locals: ["bite", "roll"], target, may_roll }
  {
    var input = Tokens(source)
    condition(edit input, scope).shape()
  } catch mistake {
    "{mistake.offset}: {mistake.message}"
  }
}

test "operators bind as they do in arithmetic" {
  expect parsed("1 - 2 - 3 * -4 / 5 < d6")
    == "less(subtract(subtract(1 2) divide(multiply(3 subtract(0 4)) 5)) 1d6)"
  expect parsed("(1 + roll) * 2d4 != min(round, allies\n)")
    == "unequal(multiply(add(1 #1) 2d4) min(round allies))"
  expect parsed("self has held or not self.hp > 1 and target has burning")
    == "or(has(actor 0) and(not(greater(actor.hp 1)) has(target 1)))"
}

expect parsed("hits") == "at_least(add(1d20 actor.attack) target.armor)"

test "numbers and conditions don't mix" {
  expect parsed("3") == "0: expected a condition, but this is a number"
  expect parsed("1 < 2 < 3") == "0: expected a number, but this is a condition"
  expect parsed("1 + hits > 2") == "4: expected a number, but this is a condition"
}

test "names have to mean the right thing" {
  expect parsed("self has hled") == "9: expected an effect, but nothing is named `hled`"
  expect parsed("self has fire") == "9: expected an effect, but `fire` is a kind of damage"
  expect parsed("claw > 1") == "0: no `let` names `claw`"
  expect parsed("self.luck > 1")
    == "5: expected hp, max_hp, armor, attack or power, but found `luck`"
  expect parsed("target.hp > 1", target: :no_line_above) == "0: there's no `target` line above this"
  expect parsed("hits", target: :no_line_above) == "0: `hits` needs a `target` line above it"
}

test "a `when` can't roll" {
  expect parsed(each("hits", "d6 > 4"), may_roll: false).starts_with("0: a `when` can't roll dice")
}

test "the limits on numbers, dice and terms" {
  expect parsed("1000d1000 < 1000000000") == "less(1000d1000 1000000000)"
  for roll in ["0d6", "d0", "1001d6", "d1001", "99999999999999999999d6"] {
    expect parsed(roll) == "0: a roll has 1 to 1000 dice, of 1 to 1000 sides"
  }

  for large in ["1000000001", "99999999999999999999"] {
    expect parsed(large) == "0: a number can be at most 1,000,000,000"
  }

  for piece in ["(", "1 + ", "not ", "-"] {
    expect parsed(piece.repeat(300)).ends_with("a formula can have at most 200 terms")
  }
}
