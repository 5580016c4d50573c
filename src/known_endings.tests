// Battles whose endings were worked out by hand. Each engine has to pass them all.
import ./matchup { Outcome }

pub data Case { source: Text, outcome: Outcome, rounds: Int, hp: List<Int> }

const props = `damage fire, cold; monster post { hp 100 }; monster twig { hp 10 }; `
  + `ability jab { target first enemy; damage target 1 }; `

// The hero `ann` has 50 hp, acts first, and tries the ability `move` before she jabs.
fn duel(
  move: Str,
  foes: Str,
  rounds: Int,
  hp: [Int],
  more: Str = "",
  outcome: Outcome = :draw,
) -> Case {
  ann = `hero ann { hp 50; initiative 99; power 3; abilities move, jab }`
  limit = if outcome is :draw { rounds } else { 30 }
  encounter = "encounter e \{ ann vs {foes}; rounds {limit} }"
  Case {
    source: "{props}{ann}; {encounter}; ability move \{ {move} }; {more}",
    outcome,
    rounds,
    hp,
  }
}

const first = "target first enemy; "

pub fn endings() -> List<Case> {
  [
    // The limit is a draw, but a win in the last round counts.
    duel("when 1 > 2", "twig", 9, [50, 1]),
    Case { ..duel("when 1 > 2", "twig", 10, [50, 0]), outcome: :heroes_win },
    duel("damage self 20", "twig", 3, [0, 10], outcome: :monsters_win),
    Case { ..duel(first + "damage self 50; damage target 10", "twig", 5, [0, 0]), rounds: 1 },
    // The fallen don't strike back.
    duel(
      first + "damage target 5",
      "orc",
      2,
      [49, 0],
      `monster orc { hp 9; abilities jab }`,
      :heroes_win,
    ),
    duel(
      first + "damage target 9",
      "orc",
      1,
      [49, 0],
      `monster orc { hp 9; initiative 200; abilities jab }`,
      :heroes_win,
    ),
  ]
}

pub fn tactics() -> List<Case> {
  [
    duel("target weakest enemy; damage target 6", "post, 2 twig", 3, [50, 100, 0, 4]),
    duel("target strongest enemy; damage target 6", "twig, 2 post", 3, [50, 10, 88, 94]),
    duel("target last enemy; damage target 6", "post, twig", 3, [50, 94, 0]),
    duel("target every enemy; when target.hp > 5; damage target 6", "post, twig", 2, [50, 88, 4]),
    duel("target random enemy; when target.hp < 50; damage target 2", "post, twig", 3, [
      50, 100, 4,
    ]),
    duel("target every ally; damage target allies + 10 * enemies", "2 post", 1, [29, 100, 100]),
    // The imp picks itself, and is only counted out once when it falls.
    duel(
      "when 1 > 2",
      "post, imp",
      1,
      [50, 99, 0],
      `monster imp { hp 5; abilities burst }; ability burst { target weakest ally; `
        + `damage target 5; if allies == 1 { let witness = d6 } }`,
    ),
    duel(first + "uses 2; damage target 10", "post", 5, [50, 77]),
    duel(first + "cooldown 2; damage target 10", "post", 7, [50, 66]),
    duel(first + "when round == 2 or round >= 4; damage target 10", "post", 4, [50, 78]),
  ]
}

pub fn numbers() -> List<Case> {
  kinds = `monster a { hp 50; resists fire }; monster b { hp 50; weak fire }; `
    + `monster c { hp 50; immune fire }; monster d { hp 50; resists fire; weak fire }`
  [
    duel(
      "target every enemy; damage target 7 fire; damage target 1 cold",
      "a, b, c, d",
      1,
      [50, 46, 35, 49, 42],
      kinds,
    ),
    duel(first + "damage target 10 + -7 / 2 + 7 / max(1, self.power) + 3d1", "post", 1, [50, 89]),
    duel(first + "damage target -5; damage self 9; heal self -5", "post", 1, [41, 100]),
    duel("damage self 5; heal self 9", "post", 1, [50, 100]),
    duel(first + "damage target 99; heal target 5", "twig, post", 1, [50, 0, 100]),
    duel(first + "let was = target.hp; damage target 4; damage self was", "twig", 2, [34, 2]),
    duel(
      first + `if hits { damage target 9 } else { damage self 2 }`,
      "wall",
      3,
      [44, 9],
      `monster wall { hp 9; armor 21 }`,
    ),
  ]
}

pub fn effects() -> List<Case> {
  burn = `effect burn { each turn { damage self 10 } }; `
  orc = `monster orc { hp 100; abilities jab }; `
  once = first + "uses 1; "
  [
    duel(once + "apply burn to target for 2", "post", 4, [50, 77], burn),
    duel(once + "apply burn to self for 2", "post", 4, [30, 97], burn),
    duel(
      once + "apply burn to target for 3; apply burn to target for 1",
      "post",
      5,
      [50, 66],
      burn,
    ),
    duel(once + "apply burn to self for 0; apply burn to target for -1", "post", 2, [50, 99], burn),
    duel(once + "apply burn to target for 3; remove burn from target", "post", 2, [50, 99], burn),
    duel(
      once + "apply burn to target for 3",
      "imp",
      2,
      [50, 8],
      burn + `monster imp { hp 9; immune burn }`,
    ),
    duel(
      once + "apply burn to target for 1",
      "imp",
      1,
      [50, 0],
      burn + `monster imp { hp 9; abilities jab }`,
      :heroes_win,
    ),
    duel(
      once + "apply stun to target for 2",
      "orc",
      5,
      [47, 96],
      orc + `effect stun { skips turn }`,
    ),
    duel(
      first + `if round == 1 { apply oil to target for 1 }; damage target 4 - target.power fire`,
      "post",
      2,
      [50, 82],
      `effect oil { weak fire; power -3 }`,
    ),
    // One turn, applied as a turn starts, covers that turn and the next.
    duel(
      "when 1 > 2",
      "imp",
      5,
      [47, 4],
      `effect stun { skips turn }; monster imp { hp 9; abilities jab; `
        + `each turn { if round == 2 { apply stun to self for 1 } } }`,
    ),
    // Each effect brings on the next.
    duel(
      once + "apply itch to target for 1",
      "post",
      1,
      [50, 90],
      `effect itch { each turn { apply rash to self for 1 } }; `
        + `effect rash { each turn { apply burn to self for 1 } }; `
        + burn,
    ),
    // A fighter's own `each turn` comes before its effects'.
    duel(
      once + "apply burn to target for 1",
      "troll",
      1,
      [50, 30],
      burn + `monster troll { hp 40; each turn { heal self 5 } }`,
    ),
  ]
}

pub fn all() -> List<Case> { endings() + tactics() + numbers() + effects() }
