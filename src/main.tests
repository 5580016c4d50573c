// These tests run the real main on a simulated machine.
import server/scenarios { CommandResult, run_command, start_command, write_file }

const cellar: Str = embed "../test/rules/cellar.rules"
const pairs: Str = embed "../test/rules/pairs.rules"
const swamp: Str = embed "../examples/swamp.rules"

fn with_tool(scene: fn()) {
  scenarios.run(
    main,
    autostart: false,
    files: [("cellar.rules", cellar), ("swamp.rules", swamp)],
    scene,
  )
}

test "a replay tells the battle" with scenarios {
  with_tool(() => {
    expect run_command("replay cellar.rules cellar").stdout.lines() == [
      "The heroes go first.",
      "Round 1",
      "  ann uses torch on rat#1: rat#1 gets burning for 3 turns, rat#1 gets dazed for 1 turn",
      "  rat#1 has burning: rat#1 takes 2 fire (2 left)",
      "  rat#1 loses the turn",
      "  rat#2 uses bite on ann: ann takes 3 damage (9 left)",
      "Round 2",
      "  ann uses rest: ann heals 3 (12 left)",
      "  rat#1 has burning: rat#1 takes 2 fire and falls",
      "  rat#2 uses bite on ann: ann takes 3 damage (9 left)",
      "Round 3",
      "  ann uses kick on rat#2: rat#2 takes 4 damage and falls",
      "The heroes win after 3 rounds. Hit points: ann 9, rat#1 0, rat#2 0.",
    ]
  })
}

test "a replay tells the report's battle of that number and seed" with scenarios {
  with_tool(() => {
    write_file(
      "toss.rules",
      `ability kill { target first enemy; damage target 1 }; `
        + `hero ann { hp 1; abilities kill }; encounter toss { ann vs ann }`,
    )

    var wins = 0
    for battle in 1..=12 {
      told = run_command("replay toss.rules toss --seed 7 --battle {battle}").stdout
      wins += Int(told.contains("The heroes win"))
      reported = run_command("report toss.rules --seed 7 -n {battle} --no-combos").stdout
      expect reported.lines()[4].contains(" {rates.percent(F64(wins) / F64(battle))} ")
    }
  })
}

test "a report covers each encounter" with scenarios {
  with_tool(() => {
    expect run_command("report cellar.rules -n 100 --no-combos").stdout.lines() == [
      "cellar: a pushover",
      "  ann vs 2 rat",
      "  100 battles, lasting 3.0 rounds on average (the limit is 30)",
      "",
      "  heroes win    100.0%  ±3.7",
      "  monsters win    0.0%  ±3.7",
      "  draw            0.0%  ±3.7",
      "  a hero falls    0.0%  ±3.7",
      "",
      "practice: a stalemate",
      "  ann vs post",
      "  100 battles, lasting 2.0 rounds on average (the limit is 2)",
      "",
      "  heroes win      0.0%  ±3.7",
      "  monsters win    0.0%  ±3.7",
      "  draw          100.0%  ±3.7",
      "  a hero falls    0.0%  ±3.7",
    ]
    expect run_command("report cellar.rules -n 1 -e practice").stdout.starts_with("practice: ")
  })
}

test "a report flags a pair that's lost without either half" with scenarios {
  with_tool(() => {
    write_file(
      "pair.rules",
      `effect wet {}; ability soak { target first enemy; uses 1; apply wet to target for 9 }; `
        + `ability zap { target first enemy; if target has wet { damage target 5 } }; `
        + `ability gloat { when round > 99 }; monster eel { hp 9 }; `
        + `hero ann { hp 9; abilities gloat, soak, zap }; encounter pool { ann vs eel }`,
    )
    expect run_command("report pair.rules -n 100").stdout.lines()[8..] == [
      "",
      "  heroes' ability  wins without it   worth",
      "  soak                        0.0%  +100.0  ±7.4",
      "  zap                         0.0%  +100.0  ±7.4",
      "  gloat                     100.0%    +0.0  ±7.4",
      "",
      "  OVERPOWERED? soak + zap: +99.9 points for the heroes",
      "    They win 100.0% with both, where the parts suggest 0.1%:",
      "    0.0% with just soak, 0.0% with just zap, 0.0% with neither.",
      "    They hardly ever win with neither, so two unrelated boosts could look like this too.",
      "    To tell, try the pair in a closer fight.",
    ]
    for options in ["-n 3", "-n 100 --threshold 100"] {
      expect run_command("report pair.rules {options}").stdout
        .ends_with("No combination stands out.\n")
    }
  })
}

test "a report admits that a hopeless fight can't tell a pair from two boosts" with scenarios {
  with_tool(() => {
    write_file("hard.rules", pairs.replace("hp 140", "hp 170").replace("+ 18", "+ 40"))
    expect run_command("report hard.rules -e batter -n 1000").stdout.lines().last_items(2) == [
      "    They hardly ever win with neither, so two unrelated boosts could look like this too.",
      "    To tell, try the pair in a closer fight.",
    ]

    write_file("close.rules", pairs)
    expect run_command("report close.rules -e burn -n 2000").stdout.ends_with("with neither.\n")
  })
}

test "the engines agree on the example bestiary" with scenarios {
  with_tool(() => {
    agreed = ["troll_bridge", "troll_in_the_rain", "rat_nest", "hag_hut"].map(
      name => "{name}: both engines agree on 70 battles\n"
    )
    expect run_command("verify swamp.rules -n 70 --seed 9")
      == CommandResult { stdout: agreed.join("") }
  })
}

test "verify says what went wrong with a battle" {
  expect batch.Fault.all.map(fault => complaint(batch.Difference { battle: 7, fault }, "ford")) == [
    "the engines end battle 7 of ford differently",
    "the vector engine never ends battle 7 of ford",
    "the vector engine fights battle 7 of ford too often",
  ]
}

test "each trouble has its message and its exit code" with scenarios {
  with_tool(() => {
    write_file("typo.rules", "\u{feff}hero ann \{\r\n  hp 9\r\n  abilities kik\r\n}\r\n")
    expect run_command("replay typo.rules e") == CommandResult {
      exit_code: 1,
      stderr: "typo.rules:3:13: expected an ability, but nothing is named `kik`\n"
        + "    abilities kik\n              ^\n",
    }

    write_file("empty.rules", "")
    expect run_command("replay empty.rules e")
      == CommandResult { exit_code: 1, stderr: "balance: the file has no encounters\n" }
    expect run_command("replay x e")
      == CommandResult { exit_code: 2, stderr: "balance: \"x\": no such file or folder\n" }
    expect run_command("replay cellar.rules attic") == CommandResult {
      exit_code: 2,
      stderr: "balance: no encounter is named `attic`. The file has cellar, practice\n",
    }

    expect run_command("replay cellar.rules cellar --battle 0").exit_code == 2
  })
}

test "a reader that goes away ends the tool with 141" with scenarios {
  with_tool(() => {
    process = start_command("replay cellar.rules cellar")
    process.close_output()
    expect process.wait_for_exit(1m) == 141
  })
}
