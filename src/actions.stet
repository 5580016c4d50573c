// Parses the lines that do something in a battle.
import ./bestiary { Action }
import ./formulas { Scope }
import ./tokens { Tokens }

pub const max_nesting = 100

// The first words of the lines that belong at the top of an ability, before its actions.
pub type TopLine = basic | target | when | uses | cooldown | chance

// Moves to the next line of a block, or past its closing brace, and returns whether there's a line.
pub fn has_line(edit input: Tokens) -> Bool {
  input.skip_line_ends()
  if input.peek().kind is :file_end { fail input.peek().unexpected("`}`") }
  not input.eat("}")
}

pub fn end_line(input: Tokens) {
  next = input.peek()
  if next.kind is :line_end | :file_end or next.text == "}" { return }
  fail next.unexpected("the end of the line")
}

pub fn block(edit input: Tokens, scope: Scope, depth: Int = 0) -> List<Action> {
  input.need("\{")
  rest_of_block(edit input, scope, depth)
}

pub fn rest_of_block(edit input: Tokens, outer: Scope, depth: Int = 0) -> List<Action> {
  var scope = copy outer, actions = List<Action>()
  while has_line(edit input) {
    actions.push(action(edit input, edit scope, depth))
    end_line(input)
  }

  actions
}

fn action(edit input: Tokens, edit scope: Scope, depth: Int) -> Action {
  keyword = input.next()
  if TopLine.from_name(keyword.text) is not none {
    fail keyword.mistake("`{keyword.text}` belongs at the top of an ability, before its actions")
  }

  match keyword.text {
    "let" => binding(edit input, edit scope)
    "damage" => {
      who = formulas.who(input.next(), scope)
      amount = formulas.number(edit input, scope)
      if input.peek().kind is not :word { return :damage(who, amount, none) }
      :damage(who, amount, scope.names.id(input.next(), :kind))
    }
    "heal" => {
      who = formulas.who(input.next(), scope)
      :heal(who, formulas.number(edit input, scope))
    }
    "apply" => {
      effect = scope.names.id(input.next(), :effect)
      input.need("to")
      who = formulas.who(input.next(), scope)
      input.need("for")
      :apply(effect, who, formulas.number(edit input, scope))
    }
    "remove" => {
      effect = scope.names.id(input.next(), :effect)
      input.need("from")
      :remove(effect, formulas.who(input.next(), scope))
    }
    "if" => branch(edit input, scope, depth + 1)
    else => fail keyword.unexpected("damage, heal, apply, remove, let or if")
  }
}

fn binding(edit input: Tokens, edit scope: Scope) -> Action {
  name = input.next()
  if name.kind is not :word { fail name.unexpected("a name") }
  if formulas.reserved.has(name.text) or scope.locals.has(name.text) {
    fail name.mistake("`{name.text}` already means something here")
  }

  input.need("=")
  value = formulas.number(edit input, scope)
  scope.locals.push(name.text)
  :let(value)
}

fn branch(edit input: Tokens, scope: Scope, depth: Int) -> Action {
  if depth > max_nesting {
    fail input.peek().mistake("`if` and `else if` can nest at most {max_nesting} deep")
  }

  condition = formulas.condition(edit input, scope)
  then = block(edit input, scope, depth)
  if not input.eat_below("else") { return :branch(condition, then, []) }
  if input.eat("if") {
    return :branch(condition, then, [branch(edit input, scope, depth + 1)])
  }

  :branch(condition, then, block(edit input, scope, depth))
}
