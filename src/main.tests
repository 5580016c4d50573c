// Runs the real main on a simulated machine. The tests of `verify` and of the exit codes are here,
// and the others that do so are in commands/.
import server/scenarios { CommandResult, run_command, start_command, write_file }

const cellar: Str = embed "../test/rules/cellar.rules"
const swamp: Str = embed "../examples/swamp.rules"

// The lines that can end a report or a sweep in which no pair is flagged.
pub const all_clear = "  No combination stands out.\n"

pub const unsure =
  "  A one-sided or mostly drawn fight can hide one. To tell, try a closer fight.\n"

// The machine starts with no files, so each test writes the ones that it uses.
pub fn with_tool(scene: fn()) { scenarios.run(main, autostart: false, scene) }

test "the engines agree on the example bestiary" with scenarios {
  with_tool(() => {
    write_file("swamp.rules", swamp)
    agreed = ["troll_bridge", "troll_in_the_rain", "rat_nest", "hag_hut"].map(
      name => "{name}: both engines agree on 70 battles\n"
    )
    expect run_command("verify swamp.rules -n 70 --seed 9")
      == CommandResult { stdout: agreed.join("") }
  })
}

test "verify says what went wrong with a battle" {
  expect batch.Fault.all.map(fault => complaint(batch.Difference { battle: 7, fault }, "ford")) == [
    "the engines end battle 7 of ford differently",
    "the vector engine never ends battle 7 of ford",
    "the vector engine fights battle 7 of ford too often",
  ]
}

test "each trouble has its message and its exit code" with scenarios {
  with_tool(() => {
    write_file("cellar.rules", cellar)
    write_file("typo.rules", "\u{feff}hero ann \{\r\n  hp 9\r\n  abilities kik\r\n}\r\n")
    expect run_command("replay typo.rules e") == CommandResult {
      exit_code: 1,
      stderr: "typo.rules:3:13: expected an ability, but nothing is named `kik`\n"
        + "    abilities kik\n              ^\n",
    }

    write_file("empty.rules", "")
    expect run_command("replay empty.rules e")
      == CommandResult { exit_code: 1, stderr: "balance: the file has no encounters\n" }
    expect run_command("replay x e")
      == CommandResult { exit_code: 2, stderr: "balance: \"x\": no such file or folder\n" }
    expect run_command("replay cellar.rules attic") == CommandResult {
      exit_code: 2,
      stderr: "balance: no encounter is named `attic`. The file has cellar, practice\n",
    }

    expect run_command("replay cellar.rules cellar --battle 0").exit_code == 2
  })
}

test "a reader that goes away ends the tool with 141" with scenarios {
  with_tool(() => {
    write_file("cellar.rules", cellar)
    process = start_command("replay cellar.rules cellar")
    process.close_output()
    expect process.wait_for_exit(1m) == 141
  })
}
