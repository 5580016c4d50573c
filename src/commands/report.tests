// The win rates and worths that `report` prints.
import server/scenarios { run_command, write_file }
import ../main { with_tool }

const bog: Str = embed "../../test/rules/bog.rules"
const cave: Str = embed "../../test/rules/cave.rules"
const cellar: Str = embed "../../test/rules/cellar.rules"

test "a report covers each encounter" with scenarios {
  with_tool(() => {
    write_file("cellar.rules", cellar)
    expect run_command("report cellar.rules -n 100 --no-combos").stdout.lines() == [
      "cellar: a pushover",
      "  ann vs 2 rat",
      "  100 battles, lasting 3.0 rounds on average (the limit is 30)",
      "",
      "  heroes win    100.0%  ±3.7",
      "  monsters win    0.0%  ±3.7",
      "  draw            0.0%  ±3.7",
      "  a hero falls    0.0%  ±3.7",
      "",
      "practice: a stalemate",
      "  ann vs post",
      "  100 battles, lasting 2.0 rounds on average (the limit is 2)",
      "",
      "  heroes win      0.0%  ±3.7",
      "  monsters win    0.0%  ±3.7",
      "  draw          100.0%  ±3.7",
      "  a hero falls    0.0%  ±3.7",
    ]
    expect run_command("report cellar.rules -n 1 -e practice").stdout.starts_with("practice: ")
  })
}

test "a hag who wails on three turns in ten is easier than one who always does" with scenarios {
  with_tool(() => {
    write_file("bog.rules", bog)
    expect run_command("report bog.rules -n 2001").stdout.lines() == [
      "bog: the heroes are favored",
      "  3 guard vs hag",
      "  2,001 battles, lasting 5.5 rounds on average (the limit is 30)",
      "",
      "  heroes win    86.7%  ±1.6",
      "  monsters win  13.3%  ±1.6",
      "  draw           0.0%  ±0.2",
      "  a hero falls  48.6%  ±2.2",
      "",
      "  monsters' ability  wins without it  worth",
      "  wail                          1.1%  +12.2  ±2.2",
      "",
      "  No combination stands out.",
    ]

    write_file("bog.rules", bog.replace("chance 30;", each("chance 100;", "")))
    expect run_command("report bog.rules -n 1001").stdout.lines() == [
      "bog: the heroes are favored",
      "  3 guard vs hag",
      "  1,001 battles, lasting 5.5 rounds on average (the limit is 30)",
      "",
      "  heroes win    73.8%  ±2.9",
      "  monsters win  26.2%  ±2.9",
      "  draw           0.0%  ±0.4",
      "  a hero falls  67.5%  ±3.0",
      "",
      "  monsters' ability  wins without it  worth",
      "  wail                          0.8%  +25.4  ±3.6",
      "",
      "  No combination stands out.",
    ]
  })
}

test "a fighter can have several chances, and one of them can be named so" with scenarios {
  with_tool(() => {
    write_file("cave.rules", cave)
    expect run_command("report cave.rules -n 1501 --seed 7").stdout.lines() == [
      "cave: a pushover",
      "  3 scout vs 3 imp",
      "  1,501 battles, lasting 9.3 rounds on average (the limit is 12)",
      "",
      "  heroes win    82.7%  ±2.0",
      "  monsters win   7.8%  ±1.5",
      "  draw           9.5%  ±1.6",
      "  a hero falls  38.2%  ±2.5",
      "",
      "  heroes' ability  wins without it  worth",
      "  mend                       65.2%  +17.5  ±4.5",
      "  spark                      88.3%   -5.7  ±3.8",
      "",
      "  monsters' ability  wins without it  worth",
      "  spark                        16.2%   -8.4  ±3.5",
      "  chance                       16.3%   -8.5  ±3.5",
      "",
      "  No combination stands out.",
      "  A one-sided or mostly drawn fight can hide one. To tell, try a closer fight.",
    ]
  })
}

test "a file can have keywords as names, a byte-order mark and CR LF" with scenarios {
  lines: List<Text> = [
    `encounter encounter { hero vs 2 monster; rounds 6 }`,
    `party party {`,
    `  hero`,
    `}`,
    `encounter rematch { party, hero vs monster }`,
    `hero hero { hp 15; armor 10; attack 3; abilities ability }`,
    `monster monster { hp 8; armor 11; weak damage; abilities ability }`,
    `ability ability {`,
    `  basic`,
    `  target random enemy`,
    `  if hits {`,
    `    damage target d6 damage`,
    `  }`,
    `}`,
    `damage damage`,
  ]

  with_tool(() => {
    write_file("words.rules", "\u{feff}" + lines.join("\r\n") + "\r\n")
    expect run_command("report words.rules -n 700").stdout.lines() == [
      "encounter: the heroes are favored",
      "  hero vs 2 monster",
      "  700 battles, lasting 3.8 rounds on average (the limit is 6)",
      "",
      "  heroes win    62.7%  ±3.7",
      "  monsters win  32.1%  ±3.6",
      "  draw           5.1%  ±1.9",
      "  a hero falls  32.1%  ±3.6",
      "",
      "  No combination stands out.",
      "",
      "rematch: a pushover",
      "  2 hero vs monster",
      "  700 battles, lasting 1.5 rounds on average (the limit is 30)",
      "",
      "  heroes win    100.0%  ±0.6",
      "  monsters win    0.0%  ±0.6",
      "  draw            0.0%  ±0.6",
      "  a hero falls    0.0%  ±0.6",
      "",
      "  No combination stands out.",
    ]
  })
}
