import ./parse

const source: Str = embed "../test/rules/den.rules"
const den = parse.bestiary(source)

fn in_den(arguments: [Text]) -> Sweep {
  Sweep(Fight { book: den, encounter: den.encounters[0] }, arguments)
}

test "the first setting that's refused is named" {
  expect in_den(["patrol.count=52,51,1", "rat.hp=4,3"]) fails Refusal {
    reason: "patrol.count=51 rat.hp=3: a side can have at most 100 fighters",
    offset: none,
  }
}

test "too many settings are refused before any is checked" {
  expect in_den(["rat.hp=0..6", "ogre.hp=1..143"]) fails Refusal {
    reason: "a sweep can have at most 1,000 settings",
    offset: none,
  }
}
