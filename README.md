# balance

Is the new swamp troll a fair fight, or does one pair of spells make it helpless? Describe monsters,
heroes and abilities in a rule file. `balance` plays out each encounter thousands of times, reports
the win rates, and flags pairs of abilities that do much better together than their parts suggest.

```sh
stet build -o tmp/balance
tmp/balance report examples/swamp.rules -e troll_in_the_rain
```
```text
troll_in_the_rain: a pushover
  knight, rainmaker, ice_witch vs swamp_troll
  10,000 battles, lasting 7.4 rounds on average (the limit is 30)

  heroes win    93.7%  ±0.5
  monsters win   6.3%  ±0.5
  draw           0.0%  ±0.1
  a hero falls   7.5%  ±0.6

  heroes' ability  wins without it  worth
  downpour                   22.7%  +71.0  ±1.4
  frost_ray                  47.4%  +46.3  ±1.5
  second_wind                93.8%   -0.1  ±1.0

  monsters' ability  wins without it  worth
  bog_breath                    4.6%   +1.7  ±1.0

  OVERPOWERED? downpour + frost_ray: +46.3 points for the heroes
    They win 93.7% with both, where the parts suggest 47.4%:
    47.4% with just downpour, 22.7% with just frost_ray, 47.3% with neither.
```

| Command | What it does |
|-|-|
| `report FILE` | Reports every encounter, or one with `-e NAME`. `-n` sets the battles per matchup (10,000), `--threshold` the points that flag a pair (10), and `--no-combos` leaves out the abilities. |
| `sweep FILE ENCOUNTER KNOB=VALUES...` | Fights one encounter at every setting of some of its numbers, as below. It takes `report`'s `-n`, `--threshold` and `--no-combos`, and `--want` sets the heroes' wanted win rate (50). |
| `replay FILE ENCOUNTER` | Tells one of the report's battles blow by blow. `--battle N` says which. |
| `verify FILE` | Fights `-n` battles of each encounter in both engines, and checks that each ends just once, and alike. |

Each takes `--seed N`. The exit code is 1 for a mistake in the file, 2 for a wrong argument, a refused
sweep or a file that can't be read, 3 if output was lost, and 4 if `verify` finds a difference.

## The rule language

```text
damage fire, cold                      # the kinds of damage

effect burning { each turn { damage self d4 fire } }

ability torch {
  target weakest enemy
  when not target has burning
  cooldown 1
  if hits { apply burning to target for 3 }
}
ability club { basic; target random enemy; if hits { damage target d8 + self.power } }

hero scout { hp 20; armor 13; attack 4; power 1; abilities torch, club }
monster ghoul { hp 22; armor 11; attack 3; weak fire; abilities club }

party patrol { 2 scout }
encounter crypt { patrol vs 3 ghoul; rounds 20 }
```

Declarations come in any order, and each name means one thing. A line ends at a line break or `;`,
unless it ends with a comma, `(`, `+ - * /`, `and`, `or` or `vs`.

| In | Line | Meaning |
|-|-|-|
| a hero or monster | `hp N` | Required. |
| | `initiative N` | See below. |
| | `abilities A, B` | Its tactics: it uses the first one that it can. |
| those, or an effect | `armor N`, `attack N`, `power N` | 0 by default. An effect's are added while it lasts. |
| | `resists KIND`, `weak KIND` | Half damage, rounded down, or double. The two cancel, and neither stacks. |
| | `immune KIND, EFFECT` | No such damage, and the effect can't be applied. |
| | `skips turn` | Uses no ability. |
| | `each turn { ACTIONS }` | Runs as its turn starts. There's no target. |
| an ability's top | `target PICK enemy`, `target PICK ally` | `first`, `last`, `weakest` or `strongest` by current hp, `random` or `every`. Allies include itself. Without this line there's only `self`. |
| | `when CONDITION` | Only targets that meet it are considered. It can't roll dice. |
| | `uses N` | For each fighter, in each battle. |
| | `cooldown NUMBER` | The fighter can't use it in its next so many turns. |
| | `chance N` | It's only used if a d100 shows N or less. N is a plain number from 1 to 100, and 100 rolls nothing. |
| | `basic` | The report never takes it away. Mark ordinary attacks so. |
| an encounter | `HEROES vs MONSTERS` | Each is a list of fighters and parties, with counts. Anyone can be on either side. |
| | `rounds N` | The round limit, 30 by default. |

- **Actions** are `damage WHO NUMBER [KIND]`, `heal WHO NUMBER`, `apply EFFECT to WHO for NUMBER`,
  `remove EFFECT from WHO`, `let NAME = NUMBER` and `if CONDITION { … } else { … }`. WHO is `self` or
  `target`.
- **Numbers** are whole: `7`, `d20`, `2d6`, `round`, `allies` and `enemies` (how many are standing),
  and `WHO.hp`, `.max_hp`, `.armor`, `.attack` and `.power`, with `+ - * /`, `min(a, b)` and
  `max(a, b)`. Division rounds down.
- **Conditions** are `< <= == != >= >`, `WHO has EFFECT`, `and`, `or`, `not`, and `hits`, which is
  short for `d20 + self.attack >= target.armor`.
- **Limits.** A file is refused if a formula could pass ±1,000,000,000 or divide by less than 1. A
  side has at most 100 fighters, a roll at most 1000 dice of 1000 sides, a formula 200 terms, and
  `if`s nest 100 deep.

## How a battle goes

1. Each side rolls d20 plus its best `initiative`, and a coin breaks a tie. The winner goes first in
   every round. A side's fighters act in the order that they're listed.
2. A turn starts with the fighter's own `each turn`, and then its effects', in the file's order.
3. It then uses its first ability that has uses left, isn't cooling down, and has a standing target
   that meets the `when`. Ties go to whoever is listed first. `every` runs the actions once for each.
   If that ability has a `chance`, the fighter first rolls for it. On a higher roll it passes over the
   ability, which spends no use and starts no cooldown, and tries its next one in the same turn.
4. Its effects then each lose a turn. So `for 2` covers the bearer's next two turns. Applying an
   effect again keeps the longer time.
5. A fighter at 0 hp has fallen for good. After each turn, a side with nobody standing has lost. If
   both have, or the round limit passes, it's a draw.

## Reading the report

A `±` is a 95% margin of error in points, from Wilson's interval. A fight is *fair* if the heroes win
35% to 65% of the battles that somebody wins, a *pushover* above 90% and a *massacre* below 10%. If
half or more are draws, it's a *stalemate*.

An ability's *worth* is how far its side's win rate drops when nobody on that side has it. For a pair,
the side also fights with neither. What *the parts suggest* is the highest of those three rates, of
the two gains added up, and of the gains added along the S-curve that win rates follow (probits). A
pair is flagged if it beats that by the threshold, and still beats it with all four rates at the
least favorable end of their margins. If a side wins nearly always without the pair, or nearly never
with it, nothing can show. If it may win less than 0.1% with neither, even unrelated boosts can be
flagged, and the report says so under the pair. So test a pair in a close fight.

## Sweeping a fight's numbers

```sh
tmp/balance sweep test/rules/trolls.rules two troll.count=1..3 troll.hp=50,80 --want 70
```
```text
two: 6 settings, 10,000 battles each

  troll.count  troll.hp  heroes win  margin  draw  a hero falls  rounds  verdict
            1        50       99.0%    ±0.3  0.0%         12.9%     2.2  a pushover
            1        80       95.6%    ±0.5  0.0%         16.2%     3.3  a pushover
            2        50       70.2%    ±1.0  0.0%         56.1%     5.2  the heroes are favored
            2        80       48.2%    ±1.0  0.0%         77.1%     7.4  a fair fight
            3        50       41.8%    ±1.0  0.0%         80.6%     5.4  a fair fight
            3        80        4.5%    ±0.5  0.0%         98.3%     5.1  a massacre

  Closest to 70%: troll.count=2 troll.hp=50, where the heroes win 70.2%.

  OVERPOWERED? hold + execute: +32.5 points for the heroes
    They win 48.2% with both, where the parts suggest 15.7%:
    15.7% with just hold, 4.5% with just execute, 4.5% with neither.
    Flagged in 2 of 6 settings, and shown at troll.count=2 troll.hp=80.
```

| A knob is NAME.FIELD, for | Fields |
|-|-|
| a fighter in the encounter | `hp`, `armor`, `attack`, `power`, `initiative` |
| an effect | `armor`, `attack`, `power` |
| an ability that one of those fighters has | `uses`, `cooldown`, `chance` |
| a fighter or party that the `vs` line names exactly once | `count`, where 0 leaves it out |

Any value but a count replaces or adds that line of the declaration, so it reaches both sides. The
file itself isn't changed.

- **Values** are a comma list of whole numbers and inclusive ranges, such as `-2..2,5` or
  `40..100:25` (40, 65, 90). They're tried from low to high, each once, with the first knob changing
  slowest. There can be at most 1,000 settings.
- **Each row** is what `report` gives for the file edited to that setting. If any such file would be
  refused, nothing is fought, and the message names the first such setting.
- **The closest** goes by the heroes' exact share of all battles, draws included.
- **A pair** is listed once for each side that has it flagged. It's shown where it gains most, but any
  setting without the warning about unrelated boosts is preferred. The heroes' pairs come first, and
  then larger gains. Here and for the closest, a tie goes to the earlier row.

## How it works

src/compiler.stet turns a matchup into masked steps, which src/program.stet runs on 512 battles at a
time. src/plain.stet is the plain interpreter.

- **A row holds one bit of each battle** (src/row.stet), and a number gets only the rows that its
  range needs. So formulas compile to logic gates (src/binary.stet and src/circuit.stet).
- **Dice cost the most,** and as much for one battle as for all. So branches that exclude each other
  share their draws, and a face is worked out from a word's high bits, and only again from all of
  them if it's in doubt (src/lane_dice.stet).
- **Finished battles sit idle** until half of a batch has ended. The rest then wait for others to
  fill a batch with (src/bench.stet).
- **Matchups are spread over all cores,** and a pair's is stopped once no result could get it
  flagged.

examples/campaign.rules is the load for timing. Its full report at `-n 100000` fights some 30
million battles, and takes about 2.5 s and 7 MB on four AVX-512 cores, or about twice as long with
AVX2 only. On one core, 400,000 of the swamp's battles take about 0.05 s, against about 7 s in the
interpreter. Up to 512 battles cost about as much as one, so a lone battle of a million rounds
takes most of a second.

## What's proved, and what's tested

**That a whole battle ends alike in both engines is only tested,** in outcome, rounds, hit points,
effects and dice. That's tried on generated rule files, with and without the bench, and `verify`
tries it on yours. Most of the parts are proved, as below, for calls that return. Nothing proves
that the program can't panic. The longer proofs are in src/proofs/.

**False conditions and chances**
- Proved: in the plain interpreter, an ability that's tried is used just when it's ready, a standing
  target meets its condition, and the next d100 would show its chance or less. If it isn't ready or
  has no such target, it changes nothing, not even the dice. If it's passed over by its chance, the
  dice move on by one roll and nothing else changes, so no use is spent and no cooldown starts. The
  parser lets no `when` roll dice. In the vector engine, a battle that's outside the masks of a
  block's abilities gets none of their changes, and one that's inside one gets just that one's.
- Only tested: what makes an ability ready and a condition true, and that the compiler turns the
  mask off where the condition is false and rolls no dice there. So are reading a `chance` line, the
  order of a used ability's rolls, that `chance 100` rolls nothing, that the next ability is tried
  after a pass, and all that the vector engine does with a chance.

**The round limit**
- Proved: a plain battle never passes the limit, and only the last side standing wins. If both
  stand, it's a draw, and the limit has been reached. In the vector engine, the gates that begin a
  round stop a battle just when it has had its last, and make nobody fall. A battle that has ended
  with both sides standing, or neither, is read as a draw.
- Only tested: that those gates run once in each round, and that a battle stops when a side falls.

**Counting**
- Proved: a run's order lists each of its battles once. The bench gives each battle a slot of its
  own, leaves the waiting ones alone, and empties each slot into a lane of its own. Each ending that's
  handed to a tally is counted once, as a win, a loss or a draw by who is standing.
- Checked on every run: a tally has as many battles as were asked for, or the program panics.
- Only tested: the split into runs and the loop that starts, benches and ends battles, and so that
  each battle ends just once. `verify` looks for that too. The average rounds and the rate at which
  a hero falls are also only tested.

**Dice**
- Proved: the plain dice show a face from 1 to their sides, and each face's share of the generator's
  words is even to within one word. A lane is seeded with the plain dice of its battle. They move on
  as those do where a roll's mask is on, and stay as they are elsewhere. A face, a total and a random
  pick's roll are what the plain dice would show, for every die and word, guessed or not.
- Only tested: that the generator is xoshiro128++ and its rolls look independent, that branches
  share their draws rightly, and that a die such as a d6 can be read from a d12's high bits.

**Masked writes**
- Proved: the step that writes to a picked target puts the value there in its own battles, and
  changes no other bit of any battle. A gate, or a sum whose inputs aren't overwritten on the way,
  gives each battle an answer from its own bits. The gates for a timer give it its new value in the
  change's battles, and for a fixed fighter keep its count in the others. Those for a fixed fighter's
  hit points give each battle just its own healing and harm. Both take for granted that the new count
  has room. Counting down takes 1 in the mask's battles, stops at 0, and changes no other count.
- Only tested: a picked target's new hit points, the changes that each action records, and that
  the answers are written to the right rows.

**Targets**
- Proved: the steps for `first`, `last`, `weakest`, `strongest` and `random` keep the right candidate,
  with ties going to the first, and leave other battles' candidates alone. Reading a target's rows
  and counting who stands are right too.
- Only tested: that the compiler chooses those steps rightly, and chains them for more than 1024 hp.

**Arithmetic on bits**
- Proved: the gates for `+ - * /`, `min`, `max` and the comparisons give the exact answer, within
  the range that's worked out for it, if their inputs are within their own ranges. That includes the
  shortcuts that leave gates out.
- Only tested: the ranges of those inputs, the walk from a formula to its gates, and how a block's
  gates are ordered, given rows and run as a list of steps.

**Ranges**
- Proved: a formula's range holds whatever the plain interpreter works out for it, for any of the
  file's fighters under any effects. That takes for granted that hit points, the round, the sides and
  the `let`s are within their own limits. A formula that passes the check has no operator that could
  pass ±1,000,000,000 or divide by less than 1.
- Only tested: the walk over a file's actions, and so that every formula is checked, and that every
  cooldown and effect gets room for its longest time.

**Sweeps**
- Proved: if no two knobs are for one field, each gets its own value in a setting, whatever is swept
  beside it. Every other number that a knob could change stays as written. An accepted setting's
  counts add up to 1 to 100 fighters on each side. There are as many settings as ways to combine the
  values, and at most 1,000. The vector engine fights no battle while they're checked, and one that's
  refused stops the sweep. The row that's picked as closest is the earliest of those nearest the
  wanted rate.
- Only tested: reading knobs and values, the settings' order, that each is checked and is refused just
  when the edited file would be, lining up the fighters from their counts, the wording, and which
  pairs are shown and in what order. That rows and pairs equal `report`'s is tested too, by editing a
  file's text for generated sweeps.

**The rest is only tested:**
- The combat rules give the endings that were worked out by hand.
- The margins match published ones, and the number of cores changes nothing.
- Planted pairs are flagged, and luck isn't. Boosts that just add along the S-curve are only flagged
  with that warning. A pair that's given up partway couldn't have been flagged.
- The campaign's rates and pairs are the ones that the first, simpler engine printed.
- Mistakes get a message with their place.
