import ./bestiary { Condition }
import ./helpers { message_for }
import ./names { Names }

const declarations = `damage fire, cold; effect held {}`
const declared = Names(Tokens(declarations).all)

fn parsed(lines: Str) -> List<Action> {
  var input = Tokens("\{{lines}}")
  block(edit input, Scope { names: declared, target: :picked })
}

fn message_for_lines(lines: Str) -> Text {
  message_for("{declarations}; ability move \{ target first enemy; {lines}}")
}

test "each kind of line" {
  expect parsed("damage target 2d6 cold; damage self 1\n\nheal self d4") == [
    :damage(:target, :dice(2, 6), 1),
    :damage(:actor, :literal(1), none),
    :heal(:actor, :dice(1, 4)),
  ]
  expect parsed("apply held to target for round\nremove held from self\n")
    == [:apply(0, :target, :round), :remove(0, :actor)]
}

test "`else` may be on the next line, and may hold another `if`" {
  held = Condition.has(:actor, 0)
  expect parsed(
    "if self has held \{ heal self 1 }\nelse if self has held \{} else \{ heal self 2 }"
  )
    == [
      :branch(
        held,
        [:heal(:actor, :literal(1))],
        [:branch(held, [], [:heal(:actor, :literal(2))])],
      ),
    ]
}

test "a `let` lasts until its block ends" {
  expect parsed("if hits \{ let a = 1 }; let b = 2; let a = b; heal self a")[2..]
    == [Action.let(:local(0)), :heal(:actor, :local(1))]
  expect message_for_lines("if hits \{ let a = 1 }; heal self a") == "no `let` names `a`"
  expect message_for_lines("let a = a") == "no `let` names `a`"
  expect message_for_lines("let a = 1; if hits \{ let a = 2 }")
    == "`a` already means something here"
  expect message_for_lines("let round = 1") == "`round` already means something here"
}

test "mistakes in lines" {
  expect message_for_lines("hurt self 1")
    == "expected damage, heal, apply, remove, let or if, but found `hurt`"
  expect message_for_lines("heal self 1; uses 2")
    == "`uses` belongs at the top of an ability, before its actions"
  expect message_for_lines("damage 3") == "expected `self` or `target`, but found `3`"
  expect message_for_lines("damage self 3 held")
    == "expected a kind of damage, but `held` is an effect"
  expect message_for_lines("heal self 1 2") == "expected the end of the line, but found `2`"
  expect message_for_lines("apply held to self") == "expected `for`, but found `}`"
  expect message_for_lines("if hits \{") == "expected `}`, but found the end of the file"
  expect message_for_lines(each("if hits \{", "if hits \{} else ").repeat(101))
    == "`if` and `else if` can nest at most 100 deep"
}
