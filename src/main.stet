// The `balance` command: its arguments, its one input file and its exit codes.
import cli
import io
import parallel
import ./batch
import ./bestiary { Bestiary, Encounter }
import ./compiler
import ./dice { Dice }
import ./knobs { Fight }
import ./matchup { Matchup }
import ./parse
import ./plain
import ./report
import ./story
import ./study { Plan }
import ./sweep
import ./tokens { Mistake }

// Plays out battles between the heroes and monsters of a rule file.
type Command =
  | report(file: cli.File, Report)  // report win rates and overpowered pairs
  // try values, as in troll.hp=50..90:10
  | sweep(file: cli.File, encounter: Text, knobs: Knobs, Sweep)
  | replay(file: cli.File, encounter: Text, Replay)  // tell one battle blow by blow
  | verify(file: cli.File, Verify)  // check the vector engine against the plain interpreter

data Report {
  encounter: Text?,            // report only this encounter
  battles: Positive = 10_000,  // how many battles to fight in each matchup
  seed: u64 = 1,               // what the dice start from
  threshold: Points = 10,      // flag a pair that beats its parts by N points
  no_combos: Bool,             // report only the win rates
}

data Sweep {
  want: Points = 50,           // look for the setting where the heroes win N% of the battles
  battles: Positive = 10_000,  // how many battles to fight in each matchup
  seed: u64 = 1,               // what the dice start from
  threshold: Points = 10,      // flag a pair that beats its parts by N points
  no_combos: Bool,             // report only the win rates
}

data Replay {
  battle: Positive = 1,  // which battle to tell
  seed: u64 = 1,         // what the dice start from
}

data Verify {
  battles: Positive = 10_000,  // how many battles to compare in each encounter
  seed: u64 = 1,               // what the dice start from
}

type Positive = Int where it >= 1
type Points = Int where 0 <= it <= 100
type Knobs = List<Text> where it.size > 0

Command is cli.Cli

Report is cli.Cli {
  encounter as "-e --encounter NAME", battles as "-n --battles"
}

Sweep is cli.Cli { battles as "-n --battles" }
Replay is cli.Cli
Verify is cli.Cli { battles as "-n --battles" }

table Trouble  | exit_code: u8 {
  mistake      | 1
  usage        | 2
  lost_output  | 3
  disagreement | 4
}

type Failure { trouble: Trouble, message: Text }

fn failure(trouble: Trouble, message: Str) -> Failure {
  Failure { trouble, message: "balance: {message}" }
}

// A failure that shows its place in the file.
fn failure_at(trouble: Trouble, mistake: Mistake, file: cli.File, source: Str) -> Failure {
  Failure { trouble, message: mistake.explain(file.text(), source) }
}

fn read_source(file: cli.File) -> Text {
  contents = io.read(file.path()) catch e { fail failure(:usage, "{e}") }
  bytes = contents.strip_prefix("\u{feff}") else contents
  source = bytes.utf8_lossy()
  if bytes.find_invalid_utf8() is some(offset) {
    fail failure_at(:mistake, Mistake { offset, message: "it isn't UTF-8 text" }, file, source)
  }

  source
}

fn parsed(file: cli.File, source: Str) -> Bestiary {
  parse.bestiary(source) catch mistake { fail failure_at(:mistake, mistake, file, source) }
}

fn load(file: cli.File) -> Bestiary { parsed(file, read_source(file)) }

// Returns the encounter with this name, or all of them if there's no name.
fn choose(book: Bestiary, name: Str?) -> List<Encounter> {
  if book.encounters.is_empty() { fail failure(:mistake, "the file has no encounters") }
  wanted = name else return book.encounters
  chosen = book.encounters.filter(encounter => encounter.name == wanted)
  if chosen.is_empty() {
    known = book.encounters.map(encounter => encounter.name).join(", ")
    fail failure(:usage, "no encounter is named `{wanted}`. The file has {known}")
  }

  chosen
}

fn lost_output(cause: io.Error) -> Failure { failure(:lost_output, "output was lost: {cause}") }

fn print(text: Str) {
  io.with_stdout(add => add(text)) catch e { fail lost_output(e) }
}

// Encounters are fought side by side, so that no core waits for another. But a long report should
// be printed as it goes, so their own matchups only add up to this many battles at a time.
const battles_at_once = 4_000_000

fn plan_of(seed: u64, battles: Positive, threshold: Points, no_combos: Bool) -> Plan {
  Plan { seed, battles, threshold: F64(threshold) / 100.0, no_combos }
}

fn print_report(book: Bestiary, options: Report) {
  plan = plan_of(options.seed, options.battles, options.threshold, options.no_combos)
  var separator = ""
  for group in choose(book, options.encounter).chunks(max(battles_at_once / plan.battles, 1)) {
    reports = parallel.map(group, one => report.of_encounter(book, one, study.of(book, one, plan)))
    print(separator + reports.join("\n"))
    separator = "\n"
  }
}

fn checked_sweep(file: cli.File, name: Str, arguments: [Text]) -> sweep.Sweep {
  source = read_source(file)
  book = parsed(file, source)
  encounter = choose(book, name)[0]
  sweep.Sweep(Fight { book, encounter }, arguments) catch refusal {
    offset = refusal.offset else fail failure(:usage, refusal.reason)
    fail failure_at(:usage, Mistake { offset, message: refusal.reason }, file, source)
  }
}

fn print_sweep(swept: sweep.Sweep, options: Sweep) {
  samples =
    swept.fight(plan_of(options.seed, options.battles, options.threshold, options.no_combos))
  print(report.sweep_table(swept, samples, options.battles))
  print(report.sweep_closest(swept, samples, options.want))
  print(report.sweep_pairs(swept, samples))
}

fn print_replay(book: Bestiary, name: Str, options: Replay) {
  matchup = Matchup(book, choose(book, name)[0])
  (names, dice) = (story.labels(matchup), Dice(options.seed, options.battle))
  io.with_stdout(add => {
    ending = plain.replay(matchup, dice, events => add(story.tell(matchup, names, events)))
    add(story.tell_ending(names, ending))
  }) catch e {
    fail lost_output(e)
  }
}

fn complaint(difference: batch.Difference, encounter: Str) -> Text {
  battle = "battle {difference.battle} of {encounter}"
  match difference.fault {
    :ends_differently => "the engines end {battle} differently"
    :dropped => "the vector engine never ends {battle}"
    :fought_too_often => "the vector engine fights {battle} too often"
  }
}

fn verify(book: Bestiary, options: Verify) {
  for encounter in choose(book, none) {
    matchup = Matchup(book, encounter)
    compiled = compiler.compile(matchup)
    if batch.first_difference(matchup, compiled, options.seed, options.battles) is some(found) {
      fail failure(:disagreement, complaint(found, encounter.name))
    }

    print("{encounter.name}: both engines agree on {options.battles.with_noun("battle")}\n")
  }
}

fn run(command: Command) {
  match command {
    :report(file, options) => print_report(load(file), options)
    :sweep(file, name, arguments, options) =>
      print_sweep(checked_sweep(file, name, arguments), options)
    :replay(file, name, options) => print_replay(load(file), name, options)
    :verify(file, options) => verify(load(file), options)
  }
}

fn main() -> u8 {
  command = cli.read<Command>("balance") catch e { return cli.report(e) }
  run(command) catch e {
    io.print_error(e.message)
    return e.trouble.exit_code
  }

  0
}
