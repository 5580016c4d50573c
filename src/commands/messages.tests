// What a designer is told about a mistake in the file.
import server/scenarios { CommandResult, run_command, write_file }
import ../main { with_tool }

const bog: Str = embed "../../test/rules/bog.rules"
const cellar: Str = embed "../../test/rules/cellar.rules"

test "a chance above 100 is a mistake, with its place" with scenarios {
  with_tool(() => {
    write_file("bog.rules", bog.replace("chance 30", "chance 101"))
    ran = run_command("report bog.rules")
    expect ran.exit_code == 1 and ran.stdout == ""
    expect ran.stderr.lines()[0]
      == "bog.rules:4:51: expected a whole number from 1 to 100, but found `101`"
  })
}

test "a missing or extra brace is blamed where it first shows" with scenarios {
  (braces, message) = each(
    ("}", "4:1: expected damage, heal, apply, remove, let or if, but found `monster`"),
    (
      "} } }",
      "3:74: expected damage, effect, ability, hero, monster, party or encounter, but found `}`",
    ),
  )

  with_tool(() => {
    write_file(
      "crypt.rules",
      [
        `encounter crypt { scout vs ghoul }`,
        `hero scout { hp 20; abilities club }`,
        `ability club { basic; target first enemy; if hits { damage target d8 ` + braces,
        `monster ghoul { hp 22; abilities club }` + "\n",
      ].join("\n"),
    )
    ran = run_command("report crypt.rules")
    expect ran.exit_code == 1 and ran.stdout == ""
    expect ran.stderr.lines()[0] == "crypt.rules:{message}"
  })
}

test "a cooldown that reads the target is told that it can't" with scenarios {
  with_tool(() => {
    write_file(
      "stomp.rules",
      "ability stomp \{\n  target first enemy\n  cooldown target.power\n  damage target d6\n}\n"
        + "hero ox \{ hp 9; power 2; abilities stomp }\nencounter e \{ ox vs ox }\n",
    )
    ran = run_command("report stomp.rules")
    expect ran.exit_code == 1 and ran.stdout == ""
    expect ran.stderr.lines()[0] == "stomp.rules:3:12: a cooldown can't read the target"
  })
}

test "a file that's saved as Latin-1 is a mistake, with its place" with scenarios {
  with_tool(() => {
    write_file("latin.rules", concat(["damage fire\n# caf", [0xe9], "\n", cellar]))
    command = each(
      "report latin.rules",
      "sweep latin.rules cellar rat.hp=1",
      "replay latin.rules cellar",
      "verify latin.rules",
    )
    expect run_command(command) == CommandResult {
      exit_code: 1,
      stderr: "latin.rules:2:6: it isn't UTF-8 text\n  # caf\u{fffd}\n       ^\n",
    }
  })
}

test "the first bad byte is placed by its line and letter, whatever is around it" (
  before: Text,
  after: List<u8>,
) with scenarios {
  good = each("", "é\r\n\t鬼 ") + before.replace("\u{feff}", "")
  line = good.count("\n") + 1
  column = good.char_list().reversed().find('\n') else good.char_count()

  // A stray byte, a letter that's cut short, an overlong one and a surrogate.
  bad_bytes: List<List<u8>> = [[0x80], [0xff], [0xe9, ' '], [0xc0, 0xaf], [0xed, 0xa0, 0x80]]
  with_tool(() => {
    for mark in ["", "\u{feff}"] {
      for bad in bad_bytes.map(bytes => bytes + after) + [[0xe2, 0x82]] {
        write_file("bad.rules", concat([mark, good, bad]))
        ran = run_command("report bad.rules")
        expect ran.exit_code == 1 and ran.stdout == ""
        expect ran.stderr.starts_with("bad.rules:{line}:{column + 1}: it isn't UTF-8 text\n")
      }
    }
  })
}

test "each command refuses a file with a mistake, and gives its place" with scenarios {
  start = "hero ann \{ hp 9; abilities jab }\nencounter alley \{ ann vs ann }\n"
  jab = "ability jab \{ basic; target first enemy; damage target d6 }\n"
  (rest, message) = each(
    (jab + `effect ann { armor 1 }`, "4:8: `ann` is already the name of a hero or a monster"),
    (
      "ability jab \{\n  target first enemy\n  damage target d6\n  cooldown 2\n}",
      "6:3: `cooldown` belongs at the top of an ability, before its actions",
    ),
    (
      jab + "party band \{ 50 ann }\nencounter war \{ ann vs 2 band, ann }",
      "5:32: a side can have at most 100 fighters",
    ),
    (
      `ability jab { target every enemy; damage target 12 / enemies }`,
      "3:52: this could divide by 0. Divide by max(1, …) instead",
    ),
  )

  with_tool(() => {
    write_file("slip.rules", "{start}{rest}\n")
    for command in [
      "report slip.rules",
      "sweep slip.rules alley ann.hp=1",
      "replay slip.rules alley",
      "verify slip.rules",
    ] {
      ran = run_command(command)
      expect ran.exit_code == 1 and ran.stdout == ""
      expect ran.stderr.lines()[0] == "slip.rules:{message}"
    }
  })
}
