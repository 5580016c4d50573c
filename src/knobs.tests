import ./parse

const den: Str = embed "../test/rules/den.rules"

const source = den
  + `ability hex {}; hero witch { hp 9; abilities hex }; effect cursed {}; `
  + `encounter mutiny { patrol, scout vs ogre }; encounter mirror { ogre vs ogre }`

fn fight_in(text: Str, name: Str) -> Fight {
  book = parse.bestiary(text) catch mistake { panic("{mistake.message}") }
  Fight { book, encounter: book.encounters.filter(encounter => encounter.name == name)[0] }
}

// Sets each knob to its lowest value.
fn turned(arguments: Str, encounter: Str = "den", text: Str = source) -> Fight {
  fight = fight_in(text, encounter)
  knobs = fight.knobs(arguments.words().map(word => "{word}"))
  fight.edited(knobs, knobs.map(knob => knob.values[0]))
}

fn reason(arguments: Str, encounter: Str = "den") -> Text {
  _ = turned(arguments, encounter) catch refusal { return refusal.reason }
  "allowed"
}

test "a value replaces or adds its line" {
  (argument, before, after) = each(
    ("ogre.hp=7", "hp 45", "hp 7"),
    ("scout.armor=-3", "armor 13", "armor -3"),
    ("scout.attack=0", "attack 4", "attack 0"),
    ("rat.power=2", "hp 5;", "hp 5; power 2;"),
    ("rat.initiative=-2", "hp 5;", "hp 5; initiative -2;"),
    ("dazed.attack=6", "attack -2", "attack 6"),
    ("cursed.armor=1", `cursed {}`, `cursed { armor 1 }`),
    ("roar.cooldown=3", "cooldown d4", "cooldown 3"),
    ("roar.uses=2", "cooldown d4", "cooldown d4; uses 2"),
    ("roar.chance=30", "cooldown d4", "cooldown d4; chance 30"),
  )

  // The padding keeps the rest of the file at the same offsets.
  expect turned(argument, text: source.replace(before, before.pad_end(30)))
    == fight_in(source.replace(before, after.pad_end(30)), "den")
}

test "a count changes its own entry, and 0 leaves that out" {
  crowd = turned("patrol.count=2 ogre.count=0 rat.count=3").encounter
  expect (lineup(crowd.heroes), lineup(crowd.monsters)) == ([0, 0, 0, 0], [2, 2, 2])
  expect lineup(turned("scout.count=0", "mutiny").encounter.heroes) == [0, 0]
}

test "a knob that's refused is named" {
  (argument, why) = each(
    ("ogre.hp", "expected NAME.FIELD=VALUES, as in troll.hp=50..120:10"),
    ("ogre=1..2", "expected NAME.FIELD=VALUES, as in troll.hp=50..120:10"),
    ("orc.hp=1", "no fighter, effect or ability is named `orc`"),
    ("patrol.hp=1", "no fighter, effect or ability is named `patrol`"),
    ("ogre.max_hp=1", "a fighter's knobs are hp, armor, attack, power, initiative and count"),
    ("dazed.hp=1", "an effect's knobs are armor, attack and power"),
    ("roar.power=1", "an ability's knobs are uses, cooldown and chance"),
    ("witch.hp=1", "`witch` isn't in den"),
    ("hex.uses=1", "nobody in den has `hex`"),
    ("scout.count=1", "the `vs` line of den has to name `scout` once, not 0 times"),
    ("ogre.hp=9..1", "a range has to go from low to high"),
  )
  expect reason("rat.hp=1 {argument}") == "{argument}: {why}"
}

test "a knob can't be given twice, or count a name that's listed twice" {
  expect reason("rat.hp=1 ogre.hp=1 rat.hp=2") == "rat.hp is given twice"
  expect reason("rat.count=1", "split").ends_with("has to name `rat` once, not 2 times")
  expect reason("ogre.count=1", "mirror").ends_with("has to name `ogre` once, not 2 times")
}

test "a setting is refused just where the edited file would be" {
  (arguments, why) = each(
    ("rat.hp=1 ogre.armor=1000000000 roar.uses=1 roar.cooldown=-1000000000", "allowed"),
    ("rat.hp=0", "rat.hp has to be at least 1"),
    ("rat.count=0 rat.hp=0", "rat.hp has to be at least 1"),
    ("roar.uses=0", "roar.uses has to be at least 1"),
    ("roar.chance=1 salve.chance=100", "allowed"),
    ("roar.chance=0", "roar.chance has to be at least 1"),
    ("roar.chance=101", "roar.chance can be at most 100"),
    ("roar.chance=1000000001", "roar.chance can be at most 100"),
    ("rat.count=-1", "rat.count has to be at least 0"),
    ("rat.initiative=-1000000001", "rat.initiative has to be at least -1,000,000,000"),
    ("patrol.count=9223372036854775807", "a number can be at most 1,000,000,000"),
    ("patrol.count=0", "a side can't be empty"),
    ("patrol.count=50", "allowed"),
    ("patrol.count=51", "a side can have at most 100 fighters"),
    ("rat.count=100", "a side can have at most 100 fighters"),
    ("rat.count=100 ogre.count=0", "allowed"),
    ("rat.power=999999992", "allowed"),
  )
  expect reason(arguments) == why
}

test "a formula that could overflow is refused with its place" {
  expect reason("ogre.hp=1000000000").starts_with("this could reach 2,000,000,000")

  refusal = Refusal {
    reason: "this could reach 1,000,000,001, but numbers must stay within ±1,000,000,000",
    offset: source.find_bytes("+ self.power"),
  }

  _ = turned("rat.power=999999992 cursed.power=1") catch found {
    expect found == refusal
    return
  }

  panic("it was allowed")
}
