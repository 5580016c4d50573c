// What's said about pairs of abilities: a flag, its warning, or that no combination stands out.
import server/scenarios { run_command, write_file }
import ../main { all_clear, unsure, with_tool }

const lucky: Str = embed "../../test/rules/lucky.rules"
const pairs: Str = embed "../../test/rules/pairs.rules"
const separate_duels: Str = embed "../../test/rules/separate_duels.rules"
const swamp: Str = embed "../../examples/swamp.rules"
const web: Str = embed "../../test/rules/web.rules"

test "a report flags a pair that's lost without either half" with scenarios {
  with_tool(() => {
    write_file(
      "pool.rules",
      `effect wet {}; ability soak { target first enemy; uses 1; apply wet to target for 9 }; `
        + `ability zap { target first enemy; if target has wet { damage target 5 } }; `
        + `ability gloat { when round > 99 }; monster eel { hp 9 }; `
        + `hero ann { hp 9; abilities gloat, soak, zap }; encounter pool { ann vs eel }`,
    )
    expect run_command("report pool.rules -n 100").stdout.lines()[8..] == [
      "",
      "  heroes' ability  wins without it   worth",
      "  soak                        0.0%  +100.0  ±7.4",
      "  zap                         0.0%  +100.0  ±7.4",
      "  gloat                     100.0%    +0.0  ±7.4",
      "",
      "  OVERPOWERED? soak + zap: +99.9 points for the heroes",
      "    They win 100.0% with both, where the parts suggest 0.1%:",
      "    0.0% with just soak, 0.0% with just zap, 0.0% with neither.",
      "    They hardly ever win with neither, so two unrelated boosts could look like this too.",
      "    To tell, try the pair in a closer fight.",
    ]
    for options in ["-n 3", "-n 100 --threshold 100"] {
      expect run_command("report pool.rules {options}").stdout.ends_with(all_clear + unsure)
    }
  })
}

test "a report admits that a hopeless fight can't tell a pair from two boosts" with scenarios {
  with_tool(() => {
    write_file("hard.rules", pairs.replace("hp 140", "hp 170").replace("+ 18", "+ 40"))
    expect run_command("report hard.rules -e batter -n 1000").stdout.lines().last_items(2) == [
      "    They hardly ever win with neither, so two unrelated boosts could look like this too.",
      "    To tell, try the pair in a closer fight.",
    ]

    write_file("pairs.rules", pairs)
    expect run_command("report pairs.rules -e burn -n 2000").stdout.ends_with("with neither.\n")
  })
}

test "boosts beside a fluke win are flagged with a warning" with scenarios {
  with_tool(() => {
    write_file("lucky.rules", lucky)
    expect run_command("report lucky.rules -n 4000").stdout.lines() == [
      "lucky: a fair fight",
      "  tank, paladin, rogue vs giant",
      "  4,000 battles, lasting 9.2 rounds on average (the limit is 30)",
      "",
      "  heroes win    53.6%  ±1.6",
      "  monsters win  46.4%  ±1.6",
      "  draw           0.0%  ±0.1",
      "  a hero falls  80.5%  ±1.3",
      "",
      "  heroes' ability  wins without it  worth",
      "  stab                       10.7%  +43.0  ±2.6",
      "  smite                      12.4%  +41.2  ±2.7",
      "",
      "  OVERPOWERED? smite + stab: +37.4 points for the heroes",
      "    They win 53.6% with both, where the parts suggest 16.2%:",
      "    10.7% with just smite, 12.4% with just stab, 7.9% with neither.",
      "    Each also helps alone, so two unrelated boosts could look like this too.",
      "    To tell, see in a replay whether one sets up the other.",
    ]
  })
}

test "boosts in separate duels are flagged with a warning" with scenarios {
  with_tool(() => {
    write_file("separate_duels.rules", separate_duels)
    expect run_command("report separate_duels.rules -n 2000").stdout.lines() == [
      "duels: the heroes are favored",
      "  paladin, rogue vs ogre, orc",
      "  2,000 battles, lasting 16.2 rounds on average (the limit is 30)",
      "",
      "  heroes win    46.3%  ±2.2",
      "  monsters win  10.1%  ±1.4",
      "  draw          43.6%  ±2.2",
      "  a hero falls  53.8%  ±2.2",
      "",
      "  heroes' ability  wins without it  worth",
      "  smite                       5.5%  +40.7  ±3.3",
      "  stab                        6.1%  +40.2  ±3.4",
      "",
      "  OVERPOWERED? smite + stab: +25.5 points for the heroes",
      "    They win 46.3% with both, where the parts suggest 20.8%:",
      "    6.1% with just smite, 5.5% with just stab, 1.0% with neither.",
      "    Each also helps alone, so two unrelated boosts could look like this too.",
      "    To tell, see in a replay whether one sets up the other.",
    ]
  })
}

test "a pair that only turns losses into draws doesn't get the all-clear" with scenarios {
  with_tool(() => {
    write_file("tough.rules", swamp.replace("hp 112", "hp 1000"))
    expect run_command("report tough.rules -e troll_in_the_rain -n 500").stdout.lines() == [
      "troll_in_the_rain: a stalemate",
      "  knight, rainmaker, ice_witch vs swamp_troll",
      "  500 battles, lasting 28.3 rounds on average (the limit is 30)",
      "",
      "  heroes win     0.0%  ±0.8",
      "  monsters win  15.4%  ±3.5",
      "  draw          84.6%  ±3.5",
      "  a hero falls  21.0%  ±3.8",
      "",
      "  heroes' ability  wins without it  worth",
      "  second_wind                 0.0%   +0.0  ±1.6",
      "  downpour                    0.0%   +0.0  ±1.6",
      "  frost_ray                   0.0%   +0.0  ±1.6",
      "",
      "  monsters' ability  wins without it  worth",
      "  bog_breath                   10.4%   +5.0  ±6.5",
      "",
      "  No combination stands out.",
      "  A one-sided or mostly drawn fight can hide one. To tell, try a closer fight.",
    ]
  })
}

// The abilities do nothing. Ann falls as often as her power says, and otherwise Bo does, unless he
// has more hit points than there are rounds.
fn idlers(power: Int, hp: Int, ann: Str, bo: Str) -> Text {
  `ability a {}; ability b {}; ability c { basic }; ability d { basic }; `
    + "hero ann \{ hp 1; power {power}; initiative 99; abilities {ann}; "
    + `each turn { if d100 <= self.power { damage self 1 } } }; `
    + "monster bo \{ hp {hp}; abilities {bo}; each turn \{ damage self 1 } }; "
    + `monster cy { hp 1; abilities a; each turn { damage self 1 } }; `
    + `encounter e { ann vs bo, cy; rounds 1 }`
}

test "the all-clear is only given where a pair could show, or there is none" with scenarios {
  (power, hp, verdict, could_show) = each(
    (2, 1, "a pushover", false),
    (22, 1, "the heroes are favored", true),
    (50, 1, "a fair fight", true),
    (78, 1, "the monsters are favored", true),
    (98, 1, "a massacre", false),
    (20, 2, "a stalemate", false),
  )

  with_tool(() => {
    for (ann, bo, has_a_pair) in [
      ("c, d", "c", false),
      ("b, c, d", "a, c", false),
      ("a, b", "c", true),
      ("c", "b", true),
    ] {
      write_file("e.rules", idlers(power, hp, ann, bo))
      ending = if has_a_pair and not could_show { all_clear + unsure } else { all_clear }
      for command in ["report e.rules -n 400", "sweep e.rules e ann.armor=1,2 -n 400"] {
        printed = run_command(command).stdout
        expect printed.contains(verdict) and printed.ends_with(ending)
        expect not run_command("{command} --no-combos").stdout.contains(unsure)
      }
    }
  })
}

test "one setting where a pair could show, or there is none, clears a sweep" with scenarios {
  with_tool(() => {
    write_file("e.rules", idlers(2, 1, "c", "b"))
    for (knob, ending) in [
      ("ann.power=2,98", all_clear + unsure),
      ("ann.power=2,50,98", all_clear),
      ("cy.count=1,2", all_clear + unsure),
      ("cy.count=0..2", all_clear),
    ] {
      expect run_command("sweep e.rules e {knob} -n 400").stdout.ends_with(ending)
    }
  })
}

test "the monsters' pair is flagged where they win, and hidden where they don't" with scenarios {
  with_tool(() => {
    write_file("web.rules", web)
    expect run_command("report web.rules -n 1200").stdout.lines() == [
      "lair: a pushover",
      "  2 guard vs spider",
      "  1,200 battles, lasting 5.4 rounds on average (the limit is 30)",
      "",
      "  heroes win    95.8%  ±1.3",
      "  monsters win   4.2%  ±1.3",
      "  draw           0.0%  ±0.4",
      "  a hero falls  14.2%  ±2.1",
      "",
      "  monsters' ability  wins without it  worth",
      "  web                           0.0%   +4.2  ±1.7",
      "  drain                         0.0%   +4.2  ±1.7",
      "",
      "  No combination stands out.",
      "  A one-sided or mostly drawn fight can hide one. To tell, try a closer fight.",
      "",
      "nest: a massacre",
      "  guard vs 2 spider",
      "  1,200 battles, lasting 2.0 rounds on average (the limit is 2)",
      "",
      "  heroes win     0.0%  ±0.4",
      "  monsters win  97.3%  ±1.1",
      "  draw           2.7%  ±1.1",
      "  a hero falls  97.3%  ±1.1",
      "",
      "  monsters' ability  wins without it  worth",
      "  web                           0.0%  +97.3  ±1.4",
      "  drain                         0.0%  +97.3  ±1.4",
      "",
      "  OVERPOWERED? web + drain: +97.2 points for the monsters",
      "    They win 97.3% with both, where the parts suggest 0.1%:",
      "    0.0% with just web, 0.0% with just drain, 0.0% with neither.",
      "    They hardly ever win with neither, so two unrelated boosts could look like this too.",
      "    To tell, try the pair in a closer fight.",
    ]
  })
}
