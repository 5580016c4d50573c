import ./helpers { message_for }

const cast = `hero giant { hp 50000; power 7 }; effect weary { power -10 }; `

fn message_for_formula(formula: Str) -> Text {
  message_for(cast + "ability a \{ heal self {formula} }")
}

test "a formula that could overflow is refused" {
  expect message_for_formula("self.hp * 20000") == "no mistake"
  expect message_for_formula("min(self.hp, 100) * self.hp") == "no mistake"
  expect message_for_formula("self.hp * self.hp")
    == "this could reach 2,500,000,000, but numbers must stay within ±1,000,000,000"
  expect message_for_formula("-1000000000 + self.power")
    .starts_with("this could reach -1,000,000,003")
  expect message_for_formula("1000d1000 * 1001").starts_with("this could reach 1,001,000,000")
}

test "a divisor has to be at least 1" {
  expect message_for_formula("self.hp * 100 / self.max_hp / d4 / round") == "no mistake"
  expect message_for_formula("12 / max(1, enemies)") == "no mistake"
  expect message_for_formula("12 / enemies")
    == "this could divide by 0. Divide by max(1, …) instead"
  expect message_for_formula("12 / self.power").starts_with("this could divide by -3.")
}

test "every place that holds a formula is checked" {
  source = each(
    `ability a { when not (1 > 2 or 1 < 2 and 1 / 0 > 1) }`,
    `ability a { cooldown 1 / 0 }`,
    `ability a { if 1 > 2 {} else { apply weary to self for 1 / 0 } }`,
    `ability a { if 1 > 2 { let x = 1 }; let y = 0; damage self 1 / y }`,
    `effect a { each turn { if 1 > 1 / 0 {} } }`,
    `hero a { hp 1; each turn { if 1 > 2 { heal self 1 / 0 } } }`,
  )
  expect message_for(cast + source).starts_with("this could divide by 0.")
}

test "effects and round limits count" {
  expect message_for(cast + `effect a { power 999999994 }`)
    .starts_with("with this effect, power could reach 1,000,000,001")
  expect message_for(
    cast + `ability a { heal self round * round }; encounter e { giant vs giant; rounds 40000 }`
  ).starts_with("this could reach 1,600,000,000")
}
