// What `sweep` prints, and what it refuses.
import server/scenarios { CommandResult, run_command, write_file }
import ../main { with_tool }

const bog: Str = embed "../../test/rules/bog.rules"
const cellar: Str = embed "../../test/rules/cellar.rules"
const den: Str = embed "../../test/rules/den.rules"
const ford: Str = embed "../../test/rules/ford.rules"
const pairs: Str = embed "../../test/rules/pairs.rules"
const swamp: Str = embed "../../examples/swamp.rules"
const trolls: Str = embed "../../test/rules/trolls.rules"

// Returns the lines of a sweep that has to succeed.
fn swept(arguments: Str) -> List<Text> {
  ran = run_command("sweep {arguments}")
  expect ran.exit_code == 0 and ran.stderr == "" and ran.stdout.ends_with("\n")
  ran.stdout.lines().map(line => "{line}")
}

test "a sweep has a row for each setting" with scenarios {
  with_tool(() => {
    write_file("den.rules", den)
    arguments = "patrol.count=2,1,2 rat.count=0..1 dazed.attack=-6,0"
    expect swept("den.rules den {arguments} -n 1000 --seed 7 --no-combos") == [
      "den: 8 settings, 1,000 battles each",
      "",
      "  patrol.count  rat.count  dazed.attack  heroes win  margin   draw  a hero falls  rounds  verdict",
      "             1          0            -6       25.3%    ±2.8  47.7%         54.1%    10.6  a fair fight",
      "             1          0             0       51.5%    ±3.1  27.9%         43.8%     9.3  the heroes are favored",
      "             1          1            -6       10.8%    ±2.1  44.9%         69.8%    10.2  the monsters are favored",
      "             1          1             0       28.9%    ±2.9  34.3%         60.0%     9.9  a fair fight",
      "             2          0            -6       99.4%    ±0.8   0.6%          7.9%     5.3  a pushover",
      "             2          0             0      100.0%    ±0.4   0.0%          2.4%     3.8  a pushover",
      "             2          1            -6       96.3%    ±1.4   3.6%         16.8%     6.6  a pushover",
      "             2          1             0       99.9%    ±0.5   0.0%          5.5%     4.6  a pushover",
      "",
      "  Closest to 50%: patrol.count=1 rat.count=0 dazed.attack=0, where the heroes win 51.5%.",
    ]
  })
}

test "a tie for the closest goes to the earlier row" with scenarios {
  with_tool(() => {
    write_file(
      "alley.rules",
      `ability jab { basic; target first enemy; damage target 3 + self.power }; `
        + `hero duelist { hp 6; initiative 30; abilities jab }; `
        + `monster thug { hp 6; abilities jab }; `
        + `encounter alley { duelist vs thug }`,
    )
    expect swept("alley.rules alley thug.hp=3..9:3 thug.power=0,3 -n 1") == [
      "alley: 6 settings, 1 battle each",
      "",
      "  thug.hp  thug.power  heroes win  margin  draw  a hero falls  rounds  verdict",
      "        3           0      100.0%   ±79.4  0.0%          0.0%     1.0  a pushover",
      "        3           3      100.0%   ±79.4  0.0%          0.0%     1.0  a pushover",
      "        6           0      100.0%   ±79.4  0.0%          0.0%     2.0  a pushover",
      "        6           3        0.0%   ±79.4  0.0%        100.0%     1.0  a massacre",
      "        9           0        0.0%   ±79.4  0.0%        100.0%     2.0  a massacre",
      "        9           3        0.0%   ±79.4  0.0%        100.0%     1.0  a massacre",
      "",
      "  Closest to 50%: thug.hp=3 thug.power=0, where the heroes win 100.0%.",
      "",
      "  No combination stands out.",
    ]
  })
}

test "a sweep says when every setting is strictly above or below" with scenarios {
  with_tool(() => {
    write_file("cellar.rules", cellar)
    for (hp, want, last) in [
      (1, 99, "  Every setting is above 99%."),
      (1, 100, "  Closest to 100%: rat.hp=1, where the heroes win 100.0%."),
      (9000, 1, "  Every setting is below 1%."),
      (9000, 0, "  Closest to 0%: rat.hp=9000, where the heroes win 0.0%."),
    ] {
      lines = swept("cellar.rules cellar rat.hp={hp} -n 10 --want {want} --no-combos")
      expect lines[0] == "cellar: 1 setting, 10 battles each" and lines.last() == last
    }
  })
}

test "a sweep finds a pair that shows at only one setting" with scenarios {
  with_tool(() => {
    write_file("trolls.rules", trolls)
    expect swept("trolls.rules two troll.count=1..3 troll.hp=50..120:30 -n 500 --want 70") == [
      "two: 9 settings, 500 battles each",
      "",
      "  troll.count  troll.hp  heroes win  margin  draw  a hero falls  rounds  verdict",
      "            1        50       99.2%    ±1.3  0.0%         13.4%     2.2  a pushover",
      "            1        80       94.4%    ±2.4  0.0%         18.6%     3.4  a pushover",
      "            1       110       87.8%    ±3.2  0.0%         21.4%     4.3  the heroes are favored",
      "            2        50       72.0%    ±4.1  0.0%         57.6%     5.2  the heroes are favored",
      "            2        80       48.4%    ±4.4  0.0%         75.8%     7.4  a fair fight",
      "            2       110       11.2%    ±3.1  0.0%         97.2%     9.0  the monsters are favored",
      "            3        50       40.0%    ±4.4  0.0%         80.0%     5.5  a fair fight",
      "            3        80        4.0%    ±2.1  0.0%         98.4%     5.2  a massacre",
      "            3       110        0.0%    ±0.8  0.0%        100.0%     4.5  a massacre",
      "",
      "  Closest to 70%: troll.count=2 troll.hp=50, where the heroes win 72.0%.",
      "",
      "  OVERPOWERED? hold + execute: +31.4 points for the heroes",
      "    They win 48.4% with both, where the parts suggest 17.0%:",
      "    17.0% with just hold, 4.0% with just execute, 4.0% with neither.",
      "    Flagged in 1 of 9 settings, and shown at troll.count=2 troll.hp=80.",
    ]
  })
}

test "a sweep shows a pair where it gains most" with scenarios {
  with_tool(() => {
    write_file("pairs.rules", pairs)
    expect swept("pairs.rules burn door.hp=160,80..120:20 -n 2000") == [
      "burn: 4 settings, 2,000 battles each",
      "",
      "  door.hp  heroes win  margin  draw  a hero falls  rounds  verdict",
      "       80      100.0%    ±0.2  0.0%          0.0%     4.7  a pushover",
      "      100      100.0%    ±0.2  0.0%          0.0%     5.6  a pushover",
      "      120      100.0%    ±0.2  0.0%          0.0%     6.5  a pushover",
      "      160       98.0%    ±0.8  2.0%          0.0%     8.3  a pushover",
      "",
      "  Closest to 50%: door.hp=160, where the heroes win 98.0%.",
      "  Every setting is above 50%.",
      "",
      "  OVERPOWERED? oil + spark: +76.4 points for the heroes",
      "    They win 100.0% with both, where the parts suggest 23.6%:",
      "    23.6% with just oil, 23.6% with just spark, 23.6% with neither.",
      "    Flagged in 3 of 4 settings, and shown at door.hp=120.",
    ]
    expect swept("pairs.rules burn door.hp=120,160 -n 2000 --threshold 80").last_items(2) == [
      "    To tell, try the pair in a closer fight.",
      "    Flagged in 1 of 2 settings, and shown at door.hp=160.",
    ]
  })
}

test "a sweep shows a pair where it has neither warning" with scenarios {
  with_tool(() => {
    write_file("ford.rules", ford)
    expect swept("ford.rules ford witch.power=0..2 -n 2000") == [
      "ford: 3 settings, 2,000 battles each",
      "",
      "  witch.power  heroes win  margin  draw  a hero falls  rounds  verdict",
      "            0       72.3%    ±2.1  0.0%         33.4%    10.5  the heroes are favored",
      "            1       77.3%    ±1.9  0.0%         28.3%     9.5  the heroes are favored",
      "            2       80.2%    ±1.9  0.0%         25.1%     8.6  the heroes are favored",
      "",
      "  Closest to 50%: witch.power=0, where the heroes win 72.3%.",
      "  Every setting is above 50%.",
      "",
      "  OVERPOWERED? douse + frost: +71.5 points for the heroes",
      "    They win 72.3% with both, where the parts suggest 0.8%:",
      "    0.8% with just douse, 0.4% with just frost, 0.4% with neither.",
      "    Flagged in 3 of 3 settings, and shown at witch.power=0.",
    ]
  })
}

test "a sweep of only very easy and hopeless fights doesn't give the all-clear" with scenarios {
  with_tool(() => {
    write_file("swamp.rules", swamp)
    expect swept("swamp.rules troll_in_the_rain swamp_troll.hp=20 swamp_troll.count=1,20 -n 500")
      == [
        "troll_in_the_rain: 2 settings, 500 battles each",
        "",
        "  swamp_troll.hp  swamp_troll.count  heroes win  margin  draw  a hero falls  rounds  verdict",
        "              20                  1      100.0%    ±0.8  0.0%          3.2%     2.2  a pushover",
        "              20                 20        0.0%    ±0.8  0.0%        100.0%     1.0  a massacre",
        "",
        "  Closest to 50%: swamp_troll.hp=20 swamp_troll.count=1, where the heroes win 100.0%.",
        "",
        "  No combination stands out.",
        "  A one-sided or mostly drawn fight can hide one. To tell, try a closer fight.",
      ]
  })
}

test "a sweep replaces a rolled cooldown, and adds a limit on uses" with scenarios {
  with_tool(() => {
    write_file("den.rules", den)
    expect swept("den.rules den roar.cooldown=0..4:4 salve.uses=1,9 -n 1000 --want 90") == [
      "den: 4 settings, 1,000 battles each",
      "",
      "  roar.cooldown  salve.uses  heroes win  margin   draw  a hero falls  rounds  verdict",
      "              0           1       19.8%    ±2.6   0.5%         86.5%     7.7  the monsters are favored",
      "              0           9        6.6%    ±1.8  58.8%         45.7%    10.4  a stalemate",
      "              4           1       15.1%    ±2.4   1.6%         91.7%     7.2  the monsters are favored",
      "              4           9        8.3%    ±1.9  25.3%         81.8%     8.6  the monsters are favored",
      "",
      "  Closest to 90%: roar.cooldown=0 salve.uses=1, where the heroes win 19.8%.",
      "  Every setting is below 90%.",
      "",
      "  No combination stands out.",
    ]
  })
}

test "a sweep adds or replaces a chance" with scenarios {
  with_tool(() => {
    write_file("bog.rules", bog.replace("chance 30;", each("", "chance 30;")))
    expect swept("bog.rules bog wail.chance=1,25..100:25 -n 1001 --want 85") == [
      "bog: 5 settings, 1,001 battles each",
      "",
      "  wail.chance  heroes win  margin  draw  a hero falls  rounds  verdict",
      "            1       99.4%    ±0.8  0.0%         23.2%     5.2  a pushover",
      "           25       89.2%    ±2.1  0.0%         45.5%     5.4  the heroes are favored",
      "           50       79.5%    ±2.7  0.0%         62.3%     5.5  the heroes are favored",
      "           75       73.8%    ±2.9  0.0%         68.0%     5.6  the heroes are favored",
      "          100       73.8%    ±2.9  0.0%         67.5%     5.5  the heroes are favored",
      "",
      "  Closest to 85%: wail.chance=25, where the heroes win 89.2%.",
      "",
      "  No combination stands out.",
    ]
  })
}

test "a chance outside 1 to 100 is a refused setting" with scenarios {
  with_tool(() => {
    write_file("bog.rules", bog.replace("chance 30;", each("", "chance 30;")))
    for (values, why) in [
      ("0..100:50", "wail.chance=0: wail.chance has to be at least 1"),
      ("99..102", "wail.chance=101: wail.chance can be at most 100"),
    ] {
      expect run_command("sweep bog.rules bog wail.chance={values}")
        == CommandResult { exit_code: 2, stderr: "balance: {why}\n" }
    }
  })
}

test "a sweep that's refused prints only why" with scenarios {
  with_tool(() => {
    write_file("den.rules", den)
    for (arguments, why) in [
      ("den ogre.count=0..1 rat.count=0..2", "ogre.count=0 rat.count=0: a side can't be empty"),
      ("split rat.count=1..3", "rat.count=1..3: the `vs` line of split has to name `rat` once"),
      ("attic rat.hp=1", "no encounter is named `attic`"),
      ("den", "KNOB"),
      ("den rat.hp=1 --want 101", "--want must be 0 to 100"),
    ] {
      ran = run_command("sweep den.rules {arguments} -n 100")
      expect ran.exit_code == 2 and ran.stdout == "" and ran.stderr.contains(why)
    }

    // The knob would mend this mistake, but the file is judged as it's written.
    write_file("dead.rules", den.replace("hp 5", "hp 0"))
    expect run_command("sweep dead.rules den rat.hp=5").exit_code == 1
  })
}

test "a setting that could overflow a formula is shown with its place" with scenarios {
  with_tool(() => {
    crush = `ability crush { basic; target first enemy; damage target self.hp * self.hp / 500 }`
    write_file(
      "crush.rules",
      "{crush}\n"
        + `hero knight { hp 40; abilities crush }; monster troll { hp 84; abilities crush }; `
        + `encounter bridge { knight vs troll }`,
    )
    expect run_command("sweep crush.rules bridge troll.hp=84,40000,50000 -n 100") == CommandResult {
      exit_code: 2,
      stderr: "crush.rules:1:66: troll.hp=40000: this could reach 1,600,000,000,"
        + " but numbers must stay within ±1,000,000,000\n  {crush}\n  {" ".repeat(65)}^\n",
    }
  })
}
