// Makes up valid rule files that use the whole language. There are few names and small numbers, so
// that effects meet, hit points tie, and the battles of one batch go different ways.
import random { Rng }

const effects: List<Text> = ["e0", "e1", "e2"]

data Place { has_target: Bool, may_roll: Bool = true, locals: Int = 0 }

fn one_of(edit rng: Rng, choices: [Str]) -> Text { choices[rng.below(choices.size)] }
fn effect(edit rng: Rng) -> Text { effects[rng.below(effects.size)] }
fn kind(edit rng: Rng) -> Text { one_of(edit rng, ["fire", "cold"]) }

fn who(edit rng: Rng, place: Place) -> Text {
  if place.has_target and rng.chance(0.7) { "target" } else { "self" }
}

fn number(edit rng: Rng, place: Place, depth: Int = 2) -> Text {
  if depth > 0 and rng.chance(0.4) {
    (left, right) = (number(edit rng, place, depth - 1), number(edit rng, place, depth - 1))
    return match rng.below(7) {
      0 => "({left} + {right})"
      1 => "({left} - {right})"
      2 => "({left} * min(2, max(-1, {right})))"
      3 => "({left} / max(1, {right}))"
      4 => "(-{left} / {rng.between(1, 4)})"
      5 => "min({left}, {right})"
      else => "max({left}, {right})"
    }
  }

  match rng.below(6) {
    0 if place.may_roll and rng.chance(0.1) => "{rng.between(1, 6)}d{rng.between(1, 20)}"
    0 | 1 if place.may_roll => "{rng.between(1, 3)}d{rng.between(1, 6)}"
    2 => "{who(edit rng, place)}.{one_of(edit rng, ["hp", "max_hp", "armor", "attack", "power"])}"
    3 => one_of(edit rng, ["round", "allies", "enemies"])
    4 if place.locals > 0 => "v{rng.below(place.locals)}"
    else => "{rng.below(6)}"
  }
}

fn condition(edit rng: Rng, place: Place, depth: Int = 2) -> Text {
  match rng.below(7) {
    0 | 1 if depth > 0 => {
      left = condition(edit rng, place, depth - 1)
      "({left} {one_of(edit rng, ["and", "or"])} {condition(edit rng, place, depth - 1)})"
    }
    2 if depth > 0 => "not {condition(edit rng, place, depth - 1)}"
    3 => "{who(edit rng, place)} has {effect(edit rng)}"
    4 if place.has_target and place.may_roll => "hits"
    else => {
      comparison = one_of(edit rng, ["<", "<=", "==", "!=", ">=", ">"])
      "{number(edit rng, place)} {comparison} {number(edit rng, place)}"
    }
  }
}

fn actions(edit rng: Rng, outer: Place, depth: Int = 2) -> Text {
  var place = outer, lines = List<Text>()
  for _ in 0..rng.between(1, 3) {
    (subject, amount) = (who(edit rng, place), number(edit rng, place))
    lines.push(match rng.below(10) {
      0 => "heal {subject} {amount}"
      1 | 2 => "apply {effect(edit rng)} to {subject} for {amount}"
      3 => "remove {effect(edit rng)} from {subject}"
      4 => {
        place.locals += 1
        "let v{place.locals - 1} = {one_of(edit rng, ["{subject}.hp", "min(9, max(-9, {amount}))"])}"
      }
      5 | 6 if depth > 0 => {
        (then, otherwise) =
          (actions(edit rng, place, depth - 1), actions(edit rng, place, depth - 1))
        "if {condition(edit rng, place)} \{ {then} }"
          + one_of(edit rng, ["", " else \{ {otherwise} }"])
      }
      else => "damage {subject} {amount} {one_of(edit rng, ["", "fire", "cold"])}"
    })
  }

  lines.join("\n")
}

fn traits(edit rng: Rng, skip_chance: F64) -> Text {
  var lines = List<Text>()
  for stat in ["armor", "attack", "power"] {
    if rng.chance(0.5) { lines.push("{stat} {rng.between(-4, 12)}") }
  }

  if rng.chance(0.3) { lines.push("resists {kind(edit rng)}") }
  if rng.chance(0.3) { lines.push("weak {kind(edit rng)}") }
  if rng.chance(0.3) {
    lines.push("immune {one_of(edit rng, [kind(edit rng), effect(edit rng)])}")
  }

  if rng.chance(skip_chance) { lines.push("skips turn") }
  if rng.chance(0.4) {
    lines.push("each turn \{ {actions(edit rng, Place { has_target: false })} }")
  }

  lines.join("\n")
}

// `also_when` is added to the ability's condition.
pub fn ability(edit rng: Rng, name: Str, also_when: Str? = none) -> Text {
  place = Place { has_target: rng.chance(0.85) }
  var lines = List<Text>()
  if place.has_target {
    pick = one_of(edit rng, ["first", "last", "weakest", "strongest", "random", "every"])
    lines.push("target {pick} {one_of(edit rng, ["enemy", "enemy", "enemy", "ally"])}")
  }

  when = condition(edit rng, Place { ..place, may_roll: false })
  if also_when is some(more) {
    lines.push("when {when} and {more}")
  } else if rng.chance(0.5) {
    lines.push("when {when}")
  }

  if rng.chance(0.3) { lines.push("uses {rng.between(1, 3)}") }
  if rng.chance(0.4) {
    lines.push("cooldown {number(edit rng, Place { has_target: false })}")
  }

  if rng.chance(0.3) {
    percent =
      one_of(edit rng, ["1", "99", "100", "50", "{rng.between(1, 100)}", "{rng.between(1, 100)}"])
    lines.insert(rng.below(lines.size + 1), "chance {percent}")
  }

  "ability {name} \{\n{lines.join("\n")}\n{actions(edit rng, place)}\n}\n"
}

fn roster(edit rng: Rng) -> Text {
  most = if rng.chance(0.1) { 9 } else { 3 }
  List.filled_by(rng.between(1, most), _ => "f{rng.below(4)}").join(", ")
}

// Returns a file with one encounter.
pub fn file(edit rng: Rng) -> Text {
  var source = "damage fire, cold\n"
  for name in effects { source += "effect {name} \{\n{traits(edit rng, 0.25)}\n}\n" }
  names = List.filled_by(6, id => "a{id}")
  for name in names { source += ability(edit rng, name) }
  for id in 0..4 {
    hp = if rng.chance(0.1) {
      one_of(edit rng, ["1", "1025", "4100"])
    } else {
      one_of(edit rng, ["8", "20", "20", "45"])
    }

    source += "hero f{id} \{\nhp {hp}\n"
    source += "initiative {rng.between(-3, 3)}\nabilities {rng.sample(names, 3).join(", ")}\n"
    source += "{traits(edit rng, 0.03)}\n}\n"
  }

  source
    + "encounter e \{ {roster(edit rng)} vs {roster(edit rng)}; rounds {rng.between(1, 12)} }\n"
}

// A fighter that falls in a third of its turns. On a side of its own, it makes a batch thin out.
pub const sudden_end =
  `hero frail { hp 60; abilities a0, a1; each turn { if d3 == 1 { damage self 60 } } }`
