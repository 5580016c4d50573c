import random { Rng }
import ./helpers { mistake_in }

const sample: Str = embed "../test/rules/unordered.rules"

test "declarations come in any order" {
  book = bestiary(sample)
  expect book.kinds == ["fire", "cold"]
  expect book.effects.map(effect => effect.traits) == [Traits { skips_turn: true, power: -4 }]
  expect book.abilities[1] == Ability {
    name: "shove",
    is_basic: true,
    aim: Aim { pick: :weakest, team: :enemies },
    when: :has(:target, 0),
    uses: 2,
    cooldown: :dice(1, 4),
    actions: [:remove(0, :target)],
  }

  expect book.fighters[0] == Fighter {
    name: "knight",
    max_hp: 30,
    initiative: -1,
    traits: Traits { armor: 16, attack: 5 },
    abilities: [1, 0],
  }

  expect book.fighters[1].traits == Traits {
    resists: [1],
    weak_to: [0, 1],
    immune_to: [0],
    wards_off: [0],
    each_turn: [:heal(:actor, :literal(5))],
  }

  fights = book.encounters.map(
    fight => (fight.name, lineup(fight.heroes), lineup(fight.monsters), fight.round_limit)
  )
  expect fights == [("ford", [0, 0], [1, 2, 2], 30), ("brawl", [2], [0, 0, 0, 0], 7)]
}

test "an encounter keeps the entries of its `vs` line" {
  ford = bestiary(sample).encounters[0]
  expect ford.heroes == [Group { name: "pair", count: 1, members: [0, 0] }]
  expect ford.monsters == [
    Group { name: "troll", count: 1, members: [1] },
    Group { name: "rat", count: 2, members: [2] },
  ]
}

test "mistakes in declarations" {
  expect mistake_in(`spell a {}`).starts_with("0: expected damage, effect, ability, hero,")
  expect mistake_in(`hero 3 {}`) == "5: expected a name, but found `3`"
  expect mistake_in(`hero a {}`) == "5: `a` needs an `hp` line"
  expect mistake_in(`hero a { hp 0 }`) == "12: this has to be at least 1"
  expect mistake_in(`hero a { hp 1; hp 2 }`) == "15: `hp` is given twice"
  expect mistake_in(`damage a; effect a {}`) == "17: `a` is already the name of a kind of damage"
  expect mistake_in(`damage a; effect b { weak a, a }`) == "29: `a` is listed twice"
  expect mistake_in(`effect a { hp 1 }`).starts_with("11: expected armor, attack, power,")
  expect mistake_in(`ability a { when d6 > 4 }`).starts_with("17: a `when` can't roll dice")
  expect mistake_in(`ability a { target every foe }`).starts_with("25: expected `enemy` or `ally`")
  expect mistake_in(`party a { a }`) == "10: expected a hero or a monster, but `a` is a party"
}

test "a broken or repeated declaration is blamed, and not an earlier use of its name" {
  for (rest, message) in [
    ("damage fire,\nhero a \{ hp 1 }", "35: expected the end of the line, but found `a`"),
    (
      `effect e { weak self }; damage self hero a { hp 1 }`,
      "53: expected the end of the line, but found `hero`",
    ),
    (
      `effect e { weak party }; damage } hero, party; hero a { hp 1 }`,
      "49: expected a name, but found `}`",
    ),
    (`hero big a { hp 1 }`, "26: expected `\{`, but found `a`"),
    (`effect a {}; hero a { hp 1 }`, "35: `a` is already the name of an effect"),
    (`ability b { damage a 1 }; hero a { hp 1 }`, "36: expected `self` or `target`, but found `a`"),
  ] {
    expect mistake_in(`party p { 10 a };` + rest) == message
  }
}

test "`vs` can still be a name" {
  source = each(
    `encounter e { vs vs 2 vs }; hero vs { hp 1 }`,
    `effect e { weak vs }; damage vs, fire`,
    `effect e { weak vs }; damage vs`,
  )
  expect mistake_in(source) == "no mistake"
}

test "a chance can be anywhere at an ability's top, and is 100 without the line" {
  var lines: List<Text> = ["basic", "target first enemy", "when round > 1", "uses 2", "cooldown 1"]
  without = bestiary("ability a \{ {lines.join("; ")} }").abilities[0]
  chance = each(1, 30, 100)
  lines.insert(each(0..6), "chance {chance}")
  expect without.chance == 100
  expect bestiary("ability a \{ {lines.join("; ")} }").abilities == [Ability { ..without, chance }]
}

test "a chance is one plain whole number from 1 to 100" {
  for word in ["0", "101", "99999999999999999999", "d100", "round"] {
    expect mistake_in("ability a \{ chance {word} }")
      == "19: expected a whole number from 1 to 100, but found `{word}`"
  }

  for rest in ["", "-5", "+30", "(30)", "\n30"] {
    expect mistake_in("ability a \{ chance {rest}}").starts_with("19: expected a whole number from")
  }

  for rest in ["+1", ".5", "%", ",40"] {
    expect mistake_in("ability a \{ chance 30{rest} }").starts_with("21: ")
  }

  expect mistake_in(`ability a { chance 100; chance 100 }`) == "24: `chance` is given twice"
  expect mistake_in(`ability a { heal self 1; chance 30 }`)
    == "25: `chance` belongs at the top of an ability, before its actions"
}

test "`chance` can still be a name" {
  source = each(
    `damage chance; ability a { chance 5; damage self 1 chance }`,
    `effect chance {}; ability a { when self has chance; chance 5; remove chance from self }`,
    `ability chance { chance 5; let chance = d4; heal self chance }`,
    `hero chance { hp 1 }; encounter e { chance vs 2 chance }`,
  )
  expect mistake_in(source) == "no mistake"
}

test "a side has 1 to 100 fighters" {
  start = "hero a \{ hp 1 }; party p \{ 50 a }; encounter e \{ a vs "
  expect mistake_in("{start}2 p }") == "no mistake"
  for roster in ["2 p, a", "101 a", "1000000000 p"] {
    expect mistake_in("{start}{roster} }").ends_with("a side can have at most 100 fighters")
  }

  expect mistake_in("{start}0 a }").ends_with("this has to be at least 1")
  expect mistake_in("{start}}").ends_with("but found `}`")
}

// Each sort of name is used, in each place where it could be taken for a declaration's keyword. A
// letter between < and > stands for a name.
const declarations: List<Text> = [
  "damage <a> , <b>",
  "damage <c> , \n <d>",
  "damage <e>",
  "effect <f> \{ resists <a> , <e> ; each turn \{ damage self d4 <c> } }",
  "effect <g> \{ \n immune <b> , <f> \n }",
  "ability <h> \{ \n target first enemy \n let hero = d6 \n damage target hero <d> \n"
    + " if target has <f> \{ damage self 1 } else \{ \n apply <g> to target for hero \n } \n }",
  "ability <i> \{ if self has <g> \{ remove <f> from self } }",
  "hero <j> \{ hp 9 ; abilities <h> , <i> }",
  "monster <k> \{ \n hp 9 \n weak <a> \n }",
  "party <l> \{ <j> }",
  "party <m> \{ \n <k> , 2 <j> \n }",
  "encounter <n> \{ <l> vs <k> }",
  "encounter <o> \{ \n <j> \n vs <m> \n rounds 3 \n }",
]

// Returns a valid file, with its declarations in any order, and the language's own words as names.
fn jumbled_file(edit rng: Rng) -> Text {
  var source = " " + rng.sample(declarations, declarations.size).join(" \n ") + " "
  words = "damage effect ability hero monster party encounter self target hp turn if else to rounds"
  for at, name in rng.sample(words.words().list(), 15) {
    source = source.replace("<{"abcdefghijklmno"[at..at + 1]}>", name)
  }

  source
}

test "a valid file declares just its own names, each with its place in its list" (seed: u64) {
  var rng = random.new(seed)
  source = jumbled_file(edit rng)
  (book, all) = (bestiary(source), Tokens(source).all)
  known = Names(all)
  lists: List<(names.Sort, List<Text>)> = [
    (:kind, book.kinds),
    (:effect, book.effects.map(effect => effect.name)),
    (:ability, book.abilities.map(ability => ability.name)),
    (:fighter, book.fighters.map(fighter => fighter.name)),
    (:encounter, book.encounters.map(encounter => encounter.name)),
  ]

  for (sort, list) in lists {
    for token in all {
      id: Size? = known.id(token, sort) catch _ { none }
      expect id == list.find(token.text)
    }
  }
}

// What a parser says of `broken` if it's told all the names beforehand, as though each were
// declared before it's used. The two files have their words at the same offsets.
fn mistake_knowing_names(broken: Str, valid: Str) -> Text {
  {
    var parser = Parser { input: Tokens(broken), names: Names(Tokens(valid).all) }
    _ = parser.file()
    "no mistake"
  } catch mistake {
    "{mistake.offset}: {mistake.message}"
  }
}

test "a wrong brace or a lost line break is never blamed on a name that's declared" (seed: u64) {
  var rng = random.new(seed)
  valid = jumbled_file(edit rng)
  for at, byte in valid.bytes {
    slips: List<Text> = match byte {
      ' ' => ["\{", "}"]
      '{' | '}' | '\n' => [" "]
      else => []
    }

    for slip in slips {
      broken = valid[..at] + slip + valid[at + 1..]
      expect mistake_in(broken) == mistake_knowing_names(broken, valid)
    }
  }
}

// Each way to use the target, with a ^ where it does so.
const target_numbers: List<Text> = ["^target.power", "1 + min(d4, ^target.hp)"]
const target_conditions: List<Text> = ["^hits", "not ^target has held", "1 < ^target.armor"]

fn target_actions() -> List<Text> {
  direct: List<Text> = [
    "damage ^target 1",
    "heal ^target 1",
    "apply held to ^target for 1",
    "remove held from ^target",
  ]

  direct
    + target_numbers.flat_map(number => ["let x = {number}", "damage self {number}"])
    + target_conditions.map(condition => "if {condition} \{}")
    + direct.map(action => "if round > 1 \{} else \{ {action} }")
}

// Returns the message about a file, which has to be for the place that's marked.
fn told_at_mark(marked: Str) -> Text {
  source = `effect held {}; ` + marked
  (place, message) = mistake_in(source.replace("^", "")).cut(':')
  expect place.to_int() == source.find('^')
  (message else "").trim()
}

test "a `target` line is only asked for where it would mend the file" {
  for action in target_actions() {
    expect told_at_mark("ability a \{ {action} }").contains("`target` line above")
    expect mistake_in(
      "effect held \{}; ability a \{ target first enemy; {action.replace("^", "")} }"
    ) == "no mistake"

    for owner in ["effect e \{", "hero h \{ hp 1;"] {
      expect told_at_mark("{owner} each turn \{ {action} } }") == "`each turn` has no target"
    }
  }

  for formula in target_numbers + target_conditions {
    for (above, below) in [("", ""), ("target first enemy", ""), ("", "target first enemy")] {
      expect told_at_mark("ability a \{ {above}; cooldown {formula}; {below} }")
        == "a cooldown can't read the target"
    }
  }
}
