# balance

Is the new swamp troll a fair fight, or does one pair of spells make it helpless? Describe monsters,
heroes and abilities in a rule file. `balance` plays out each encounter thousands of times, reports
the win rates, and flags pairs of abilities that do much better together than their parts suggest.

To try it, build the program from this folder, and have it report on one encounter of the example
bestiary. Leave out `-e` and its name to get them all.

```sh
stet build -o tmp/balance
tmp/balance report examples/swamp.rules -e troll_in_the_rain
```
```text
troll_in_the_rain: a pushover
  knight, rainmaker, ice_witch vs swamp_troll
  10,000 battles, lasting 7.4 rounds on average (the limit is 30)

  heroes win    93.7%  ±0.5
  monsters win   6.3%  ±0.5
  draw           0.0%  ±0.1
  a hero falls   7.5%  ±0.6

  heroes' ability  wins without it  worth
  downpour                   22.7%  +71.0  ±1.4
  frost_ray                  47.4%  +46.3  ±1.5
  second_wind                93.8%   -0.1  ±1.0

  monsters' ability  wins without it  worth
  bog_breath                    4.6%   +1.7  ±1.0

  OVERPOWERED? downpour + frost_ray: +46.3 points for the heroes
    They win 93.7% with both, where the parts suggest 47.4%:
    47.4% with just downpour, 22.7% with just frost_ray, 47.3% with neither.
```

The heroes win this fight 93.7% of the time, but less than half of the time if they lose either
`downpour` or `frost_ray`, and the two are flagged as a pair. [Reading the report](#reading-the-report)
explains each number. To test your own monsters, copy examples/swamp.rules and edit it.

| Command | What it does |
|-|-|
| `report FILE` | Reports every encounter, or one with `-e NAME`. `-n` sets the battles per matchup (10,000), `--threshold` the points that flag a pair (10), and `--no-combos` leaves out the abilities. |
| `sweep FILE ENCOUNTER KNOB=VALUES...` | Fights one encounter at every setting of some of its numbers, as below. It takes `report`'s `-n`, `--threshold` and `--no-combos`, and `--want` sets the heroes' wanted win rate (50). |
| `replay FILE ENCOUNTER` | Tells one of the report's battles blow by blow. `--battle N` says which. |
| `verify FILE` | Fights `-n` battles of each encounter in both engines, and checks that each ends just once, and alike. |

Each takes `--seed N`. The exit code is 1 for a mistake in the file, 2 for a wrong argument, a refused
sweep or a file that can't be read, 3 if output was lost, and 4 if `verify` finds a difference.

## The rule language

```text
damage fire, cold                      # the kinds of damage

effect burning { each turn { damage self d4 fire } }

ability torch {
  target weakest enemy
  when not target has burning
  cooldown 1
  if hits { apply burning to target for 3 }
}
ability club { basic; target random enemy; if hits { damage target d8 + self.power } }

hero scout { hp 20; armor 13; attack 4; power 1; abilities torch, club }
monster ghoul { hp 22; armor 11; attack 3; weak fire; abilities club }

party patrol { 2 scout }
encounter crypt { patrol vs 3 ghoul; rounds 20 }
```

Declarations come in any order, and each name means one thing. A line ends at a line break or `;`,
unless it ends with a comma, `(`, `+ - * /`, `and`, `or` or `vs`. The file is UTF-8, and a byte that
isn't is a mistake, even in a comment.

| In | Line | Meaning |
|-|-|-|
| a hero or monster | `hp N` | Required. |
| | `initiative N` | See below. |
| | `abilities A, B` | Its tactics: it uses the first one that it can. |
| those, or an effect | `armor N`, `attack N`, `power N` | 0 by default. An effect's are added while it lasts. |
| | `resists KIND`, `weak KIND` | Half damage, rounded down, or double. The two cancel, and neither stacks. |
| | `immune KIND, EFFECT` | No such damage, and the effect can't be applied. |
| | `skips turn` | Uses no ability. |
| | `each turn { ACTIONS }` | Runs as its turn starts. There's no target. |
| an ability's top | `target PICK enemy`, `target PICK ally` | `first`, `last`, `weakest` or `strongest` by current hp, `random` or `every`. Allies include itself. Without this line there's only `self`. |
| | `when CONDITION` | Only targets that meet it are considered. It can't roll dice. |
| | `uses N` | For each fighter, in each battle. |
| | `cooldown NUMBER` | The fighter can't use it in its next so many turns. The number can't read the target. |
| | `chance N` | It's only used if a d100 shows N or less. N is a plain number from 1 to 100, and 100 rolls nothing. |
| | `basic` | The report never takes it away. Mark ordinary attacks so. |
| an encounter | `HEROES vs MONSTERS` | Each is a list of fighters and parties, with counts. Anyone can be on either side. |
| | `rounds N` | The round limit, 30 by default. |

- **Actions** are `damage WHO NUMBER [KIND]`, `heal WHO NUMBER`, `apply EFFECT to WHO for NUMBER`,
  `remove EFFECT from WHO`, `let NAME = NUMBER` and `if CONDITION { … } else { … }`. WHO is `self` or
  `target`.
- **Numbers** are whole: `7`, `d20`, `2d6`, `round`, `allies` and `enemies` (how many are standing),
  and `WHO.hp`, `.max_hp`, `.armor`, `.attack` and `.power`, with `+ - * /`, `min(a, b)` and
  `max(a, b)`. Division rounds down.
- **Conditions** are `< <= == != >= >`, `WHO has EFFECT`, `and`, `or`, `not`, and `hits`, which is
  short for `d20 + self.attack >= target.armor`.
- **Limits.** A file is refused if a formula could pass ±1,000,000,000 or divide by less than 1. A
  side has at most 100 fighters, a roll at most 1000 dice of 1000 sides, a formula 200 terms, and
  `if`s nest 100 deep.

## How a battle goes

1. Each side rolls d20 plus its best `initiative`, and a coin breaks a tie. The winner goes first in
   every round. A side's fighters act in the order that they're listed.
2. A turn starts with the fighter's own `each turn`, and then its effects', in the file's order.
3. It then uses its first ability that has uses left, isn't cooling down, and has a standing target
   that meets the `when`. Ties go to whoever is listed first. `every` runs the actions once for each.
   If that ability has a `chance`, the fighter first rolls for it. On a higher roll it passes over the
   ability, which spends no use and starts no cooldown, and tries its next one in the same turn.
4. Its effects then each lose a turn. So `for 2` covers the bearer's next two turns. One that a
   fighter puts on itself also covers the rest of that turn, so `apply … for 1` in an `each turn`
   covers that turn and the next. Applying an effect again keeps the longer time.
5. A fighter at 0 hp has fallen for good. After each turn, a side with nobody standing has lost. If
   both have, or the round limit passes, it's a draw.

## Reading the report

A `±` is a 95% margin of error in points, from Wilson's interval. A fight is *fair* if the heroes win
35% to 65% of the battles that somebody wins, a *pushover* above 90% and a *massacre* below 10%. If
half or more are draws, it's a *stalemate*.

An ability's *worth* is how far its side's win rate drops when nobody on that side has it. For a pair,
the side also fights with neither. What *the parts suggest* is the highest of those three rates, of
the two gains added up, and of the gains added along the S-curve that win rates follow (probits). A
pair is flagged if it beats that by the threshold, and still beats it with all four rates at the
least favorable end of their margins.

If a side wins nearly always without a pair, or nearly never with it, nothing can show. So in a
pushover, a massacre or a stalemate, "No combination stands out" comes with advice to try a closer
fight, if a side has two or more different abilities that aren't `basic`. In any fight:
- Only wins are measured, so a pair that turns losses into draws isn't flagged.
- A spare ability that does the same job can hide a pair, since the side falls back on it.

Win rates can't always tell a combination from two unrelated boosts, so a flagged pair gets the first
of these warnings that applies:
- *They hardly ever win with neither:* the side may win less than 0.1% that way. Try a closer fight.
- *Each also helps alone:* the side wins more battles with each ability alone than with neither, even
  if only by one. See in a replay whether one sets up the other.

Unrelated boosts that each win nothing extra alone can still be flagged without a warning. So can a
pair in which just one wins nothing extra.

## Sweeping a fight's numbers

A sweep fights one encounter again and again with some of its numbers changed, to find a setting that
gives the win rate you want. Each number that it changes is a *knob*. This one tries one troll and
two, each with three amounts of hit points.

```sh
tmp/balance sweep examples/swamp.rules troll_in_the_rain swamp_troll.count=1..2 swamp_troll.hp=20..50:15
```
```text
troll_in_the_rain: 6 settings, 10,000 battles each

  swamp_troll.count  swamp_troll.hp  heroes win  margin  draw  a hero falls  rounds  verdict
                  1              20       99.8%    ±0.2  0.0%          4.2%     2.2  a pushover
                  1              35       99.2%    ±0.2  0.0%          5.3%     3.1  a pushover
                  1              50       98.1%    ±0.3  0.0%          5.9%     3.9  a pushover
                  2              20       61.9%    ±1.0  0.0%         57.9%     5.5  a fair fight
                  2              35       31.5%    ±1.0  0.0%         77.7%     7.2  the monsters are favored
                  2              50       15.2%    ±0.8  0.0%         90.0%     7.9  the monsters are favored

  Closest to 50%: swamp_troll.count=2 swamp_troll.hp=20, where the heroes win 61.9%.

  OVERPOWERED? downpour + frost_ray: +11.5 points for the heroes
    They win 15.2% with both, where the parts suggest 3.8%:
    1.9% with just downpour, 0.3% with just frost_ray, 3.8% with neither.
    Flagged in 1 of 6 settings, and shown at swamp_troll.count=2 swamp_troll.hp=50.
```

| A knob is NAME.FIELD, for | Fields |
|-|-|
| a fighter in the encounter | `hp`, `armor`, `attack`, `power`, `initiative` |
| an effect | `armor`, `attack`, `power` |
| an ability that one of those fighters has | `uses`, `cooldown`, `chance` |
| a fighter or party that the `vs` line names exactly once | `count`, where 0 leaves it out |

Any value but a count replaces or adds that line of the declaration, so it reaches both sides. The
file itself isn't changed.

- **Values** are a comma list of whole numbers and inclusive ranges, such as `-2..2,5` or
  `40..100:25` (40, 65, 90). They're tried from low to high, each once, with the first knob changing
  slowest. There can be at most 1,000 settings.
- **Each row** is what `report` gives for the file edited to that setting. If any such file would be
  refused, nothing is fought, and the message names the first such setting.
- **The closest** goes by the heroes' exact share of all battles, draws included.
- **A pair** is listed once for each side that has it flagged. It's shown where it gains most, but any
  setting with neither warning about unrelated boosts is preferred. The heroes' pairs come first, and
  then larger gains. Here and for the closest, a tie goes to the earlier row.
- **The advice to try a closer fight** follows "No combination stands out" only if `report` would give
  it at every setting.

## How it works

src/compiler.stet turns a matchup into masked steps, which src/program.stet runs on 512 battles at a
time. src/plain.stet is the plain interpreter.

- **A row holds one bit of each battle** (src/row.stet), and a number gets only the rows that its
  range needs. So formulas compile to logic gates (src/binary.stet and src/circuit.stet).
- **Dice cost the most,** and as much for one battle as for all. So branches that exclude each other
  share their draws, and a face is worked out from a word's high bits, and only again from all of
  them if it's in doubt (src/lane_dice.stet).
- **Finished battles sit idle** until half of a batch has ended. The rest then wait for others to
  fill a batch with (src/bench.stet).
- **Matchups are spread over all cores,** and a pair's is stopped once no result could get it
  flagged.

examples/campaign.rules is the load for timing. Its full report at `-n 100000` fights some 30
million battles, and takes about 2.5 s and 7 MB on four AVX-512 cores, or about twice as long with
AVX2 only. On one core, 400,000 of the swamp's battles take about 0.05 s, against about 7 s in the
interpreter. Up to 512 battles cost about as much as one, so a lone battle of a million rounds
takes most of a second.

`stet test` runs the tests, and `stet prove` proves the claims. Most modules have their tests beside
them. Those in src/commands/ run whole commands on the files in test/rules/, and with `--scripts`, the
scripts in test/ run the built program at full size.

## What's proved, and what's tested

**A report's numbers are tested, and not proved from start to finish.** Some of the rules behind them
are proved, which means that the compiler has checked them for every possible input.

- It's proved that a die only shows its own faces, and that each face gets an even share of the four
  billion random numbers, to within one. That the rolls look random is only tested.
- It's proved that when the program sees a battle end, it counts that once, as a win, a loss or a draw
  by who is left standing. That each battle is started and ended just once is only tested.
- It's proved that a `when` can't roll dice. In the battles that `replay` tells, it's also proved that
  an ability whose condition is false changes nothing, and that a fight that's undecided at the round
  limit is a draw. That a report's battles keep those two rules throughout is only tested.
- It's only tested that a report's battles end as `replay` tells them. Run `verify` to try that on
  your own file.
- It's only tested that the combat rules are as this page gives them, and that the margins, verdicts,
  flagged pairs and messages about mistakes are right. So is that a sweep's rows match `report`'s.

The rest of this section gives the details, for programmers.

### The details

There are two engines. `report` and `sweep` use only the *vector engine*, which fights each battle in
a *lane* of its own. A *mask* says which lanes a step applies to. `replay` uses the *plain
interpreter*, and `verify` compares the two.

**That a whole battle ends alike in both engines is only tested,** in outcome, rounds, hit points,
effects and dice. That's tried on generated rule files, and `verify` tries it on yours. So a proof
about the plain interpreter doesn't cover a report.

Many of the parts are proved, as below. **That the compiler joins the vector engine's parts rightly is
only tested:** which steps and gates it picks, their order, and the masks and rows that it gives them.
Nothing proves that the program can't panic. The longer proofs are in src/proofs/.

**False conditions and chances**
- Proved: no `when` can roll dice.
- Proved, in the plain interpreter: an ability that's tried is used just when it's ready, a standing
  target meets its condition, and it makes its chance. If it isn't ready or has no such target, it
  changes nothing, not even the dice. If it's passed over by its chance, the dice move on by one roll
  and nothing else changes, so no use is spent and no cooldown starts.
- Proved, in the vector engine: when several abilities' changes are merged, a battle gets those of
  the one whose mask it's in, or none. That doesn't cover spending uses or rolling dice.
- Only tested, in the vector engine: that a false condition changes nothing, and all that it does with
  a chance.
- Only tested, in both: what makes an ability ready and a condition true, reading a `chance` line, the
  order of the rolls, that `chance 100` rolls nothing, and that the next ability is tried after a pass.

**The round limit**
- Proved, in the plain interpreter: a battle never passes the limit, and only the last side standing
  wins. If both stand, it's a draw, and the limit has been reached.
- Proved, in the vector engine: beginning a round stops a battle just when it has had its last, and
  makes nobody fall. A battle that has ended with both sides standing, or neither, is a draw.
- Only tested: that the vector engine begins each round once, and stops a battle when a side falls.

**Counting**
- Proved: a battle that the engine reports as ended is counted once, as a win, a loss or a draw by who
  is standing. Sorting battles by who goes first loses none and repeats none. A battle that waits for
  a fuller batch is stored and brought back unchanged.
- Checked on every run: as many battles are counted as were asked for, or the program panics.
- Only tested: that each battle is started and ended just once, which `verify` also looks for. So are
  the average rounds, the rate at which a hero falls, and the printed percentages and verdicts.

**Dice**
- Proved: a die shows a face from 1 to its sides. Each face gets an even share of the generator's 2^32
  outputs, to within one. A lane starts with the same dice as its battle has in the plain interpreter.
  A step that rolls shows what those dice would, and moves them on only in its mask's battles.
- Only tested: that the generator is xoshiro128++ and its rolls look independent, that branches
  share their draws rightly, and that a die such as a d6 can be read from a d12's high bits.

**Changing one battle and not its neighbors, in the vector engine**
- Proved: a write to a picked target reaches it in the mask's battles, and changes nothing else. A
  gate gives each battle an answer from its own bits. So does a sum, if its inputs aren't overwritten
  on the way. Counting down takes 1 in the mask's battles, stops at 0, and changes no other count.
- Proved, if the new number has room: setting an effect or a cooldown gives it its new time. For a
  fighter that isn't picked, such as `self`, the other battles keep their old time, and each battle
  gets just its own healing and harm.
- Only tested: a picked target's new hit points, and the changes that each action asks for.

**Targets**
- Proved, in the vector engine: the steps for `first`, `last`, `weakest`, `strongest` and `random`
  keep the right candidate, with ties going to the first, and leave other battles' candidates alone.
  The steps that fetch a target's stored hit points and effects, and count who stands, are right too.
- Only tested: who is a candidate, `weakest` and `strongest` above 1024 hp, and the plain
  interpreter's picks. So is what a formula gets for a stat, or for `allies` and `enemies`, which
  have to allow for anyone who fell earlier in the same ability.

**Arithmetic on bits**
- Proved: the gates for `+ - * /`, `min`, `max` and the comparisons give the exact answer, within
  the range that's worked out for it, if their inputs are within their own ranges. That includes the
  shortcuts that leave gates out.
- Only tested: that the inputs are within those ranges.

**Ranges**
- Proved: in a formula that passes the overflow check, no operator can pass ±1,000,000,000 or divide
  by less than 1. The check allows for whatever the plain interpreter works out, for any of the file's
  fighters under any effects. That takes for granted that hit points, the round, the sides and the
  `let`s are within their own limits.
- Only tested: that every formula is checked, and that every cooldown and effect gets room for its
  longest time.

**Sweeps**
- Proved: if no two knobs are for one field, each gets its own value in a setting, whatever is swept
  beside it. Every other number that a knob could change stays as written. An accepted setting's
  counts add up to 1 to 100 fighters on each side. There are as many settings as ways to combine the
  values, and at most 1,000. The vector engine fights no battle while the settings are checked, and a
  refused setting stops the sweep. The closest row is the earliest of those nearest the wanted rate.
- Only tested: reading knobs and values, the settings' order, that each is checked and is refused just
  when the edited file would be, lining up the fighters from their counts, the wording, and which
  pairs are shown and in what order. That rows and pairs equal `report`'s is tested too, by editing a
  file's text for generated sweeps.

**The rest is only tested:**
- The combat rules give the endings that were worked out by hand.
- The margins match published ones, and the number of cores changes nothing.
- Planted pairs are flagged, and luck isn't. A pair that's given up partway couldn't have been flagged.
- Unrelated boosts are never flagged without a warning, if each wins more alone than the side does
  with neither, or if their win rates follow the S-curve.
- The advice to try a closer fight is given for just the verdicts and abilities that call for it.
- The campaign's report stays the same from one version to the next, by a recorded checksum.
- Mistakes get a message with their place. A missing or extra brace is blamed where it first shows,
  whatever the order of the declarations.
