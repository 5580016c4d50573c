# balance

Is the new swamp troll a fair fight, or does one pair of spells make it helpless? Describe monsters,
heroes and abilities in a rule file. `balance` plays out each encounter thousands of times, reports
the win rates, and flags pairs of abilities that do much better together than their parts suggest.

```sh
stet build -o tmp/balance
tmp/balance report examples/swamp.rules -e troll_in_the_rain
```
```text
troll_in_the_rain: a pushover
  knight, rainmaker, ice_witch vs swamp_troll
  10,000 battles, lasting 7.4 rounds on average (the limit is 30)

  heroes win    93.7%  ±0.5
  monsters win   6.3%  ±0.5
  draw           0.0%  ±0.1
  a hero falls   7.5%  ±0.6

  heroes' ability  wins without it  worth
  downpour                   22.7%  +71.0  ±1.4
  frost_ray                  47.4%  +46.3  ±1.5
  second_wind                93.8%   -0.1  ±1.0

  monsters' ability  wins without it  worth
  bog_breath                    4.6%   +1.7  ±1.0

  OVERPOWERED? downpour + frost_ray: +46.3 points for the heroes
    They win 93.7% with both, where the parts suggest 47.4%:
    47.4% with just downpour, 22.7% with just frost_ray, 47.3% with neither.
```

| Command | What it does |
|-|-|
| `report FILE` | Reports every encounter, or one with `-e NAME`. `-n` sets the battles per matchup (10,000), `--threshold` the points that flag a pair (10), and `--no-combos` leaves out the abilities. |
| `replay FILE ENCOUNTER` | Tells one of the report's battles blow by blow. `--battle N` says which. |
| `verify FILE` | Fights `-n` battles of each encounter in both engines, and checks that each ends just once, and alike. |

Each takes `--seed N`. The exit code is 1 for a mistake in the file, 2 for a wrong argument or a file
that can't be read, 3 if output was lost, and 4 if `verify` finds a difference.

## The rule language

```text
damage fire, cold                      # the kinds of damage

effect burning { each turn { damage self d4 fire } }

ability torch {
  target weakest enemy
  when not target has burning
  cooldown 1
  if hits { apply burning to target for 3 }
}
ability club { basic; target random enemy; if hits { damage target d8 + self.power } }

hero scout { hp 20; armor 13; attack 4; power 1; abilities torch, club }
monster ghoul { hp 22; armor 11; attack 3; weak fire; abilities club }

party patrol { 2 scout }
encounter crypt { patrol vs 3 ghoul; rounds 20 }
```

Declarations come in any order, and each name means one thing. A line ends at a line break or `;`,
unless it ends with a comma, `(`, `+ - * /`, `and`, `or` or `vs`.

| In | Line | Meaning |
|-|-|-|
| a hero or monster | `hp N` | Required. |
| | `initiative N` | See below. |
| | `abilities A, B` | Its tactics: it uses the first one that it can. |
| those, or an effect | `armor N`, `attack N`, `power N` | 0 by default. An effect's are added while it lasts. |
| | `resists KIND`, `weak KIND` | Half damage, rounded down, or double. The two cancel, and neither stacks. |
| | `immune KIND, EFFECT` | No such damage, and the effect can't be applied. |
| | `skips turn` | Uses no ability. |
| | `each turn { ACTIONS }` | Runs as its turn starts. There's no target. |
| an ability's top | `target PICK enemy`, `target PICK ally` | `first`, `last`, `weakest` or `strongest` by current hp, `random` or `every`. Allies include itself. Without this line there's only `self`. |
| | `when CONDITION` | Only targets that meet it are considered. It can't roll dice. |
| | `uses N` | For each fighter, in each battle. |
| | `cooldown NUMBER` | The fighter can't use it in its next so many turns. |
| | `basic` | The report never takes it away. Mark ordinary attacks so. |
| an encounter | `HEROES vs MONSTERS` | Each is a list of fighters and parties, with counts. Anyone can be on either side. |
| | `rounds N` | The round limit, 30 by default. |

- **Actions** are `damage WHO NUMBER [KIND]`, `heal WHO NUMBER`, `apply EFFECT to WHO for NUMBER`,
  `remove EFFECT from WHO`, `let NAME = NUMBER` and `if CONDITION { … } else { … }`. WHO is `self` or
  `target`.
- **Numbers** are whole: `7`, `d20`, `2d6`, `round`, `allies` and `enemies` (how many are standing),
  and `WHO.hp`, `.max_hp`, `.armor`, `.attack` and `.power`, with `+ - * /`, `min(a, b)` and
  `max(a, b)`. Division rounds down.
- **Conditions** are `< <= == != >= >`, `WHO has EFFECT`, `and`, `or`, `not`, and `hits`, which is
  short for `d20 + self.attack >= target.armor`.
- **Limits.** A file is refused if a formula could pass ±1,000,000,000 or divide by less than 1. A
  side has at most 100 fighters, a roll at most 1000 dice of 1000 sides, a formula 200 terms, and
  `if`s nest 100 deep.

## How a battle goes

1. Each side rolls d20 plus its best `initiative`, and a coin breaks a tie. The winner goes first in
   every round. A side's fighters act in the order that they're listed.
2. A turn starts with the fighter's own `each turn`, and then its effects', in the file's order.
3. It then uses its first ability that has uses left, isn't cooling down, and has a standing target
   that meets the `when`. Ties go to whoever is listed first. `every` runs the actions once for each.
4. Its effects then each lose a turn. So `for 2` covers the bearer's next two turns. Applying an
   effect again keeps the longer time.
5. A fighter at 0 hp has fallen for good. After each turn, a side with nobody standing has lost. If
   both have, or the round limit passes, it's a draw.

## Reading the report

A `±` is a 95% margin of error in points, from Wilson's interval. A fight is *fair* if the heroes win
35% to 65% of the battles that somebody wins, a *pushover* above 90% and a *massacre* below 10%. If
half or more are draws, it's a *stalemate*.

An ability's *worth* is how far its side's win rate drops when nobody on that side has it. For a pair,
the side also fights with neither. What *the parts suggest* is the highest of those three rates, of
the two gains added up, and of the gains added along the S-curve that win rates follow (probits). A
pair is flagged if it beats that by the threshold, and still beats it with all four rates at the
least favorable end of their margins. If a side wins nearly always without the pair, or nearly never
with it, nothing can show, so test a pair in a close fight.

## How it works

src/compiler.stet turns a matchup into masked steps, which src/program.stet runs on 512 battles at a
time. src/plain.stet is the plain interpreter.

- **A row holds one bit of each battle** (src/row.stet), and a number gets only the rows that its
  range needs. So formulas compile to logic gates (src/binary.stet and src/circuit.stet).
- **Dice cost the most,** and as much for one battle as for all. So branches that exclude each other
  share their draws, and a face is worked out from a word's high bits, and only again from all of
  them if it's in doubt (src/lane_dice.stet).
- **Finished battles sit idle** until half of a batch has ended. The rest then wait for others to
  fill a batch with (src/bench.stet).
- **Matchups are spread over all cores,** and a pair's is stopped once no result could get it
  flagged.

examples/campaign.rules is the load for timing. Its full report at `-n 100000` fights some 30
million battles, and takes about 2.5 s and 7 MB on four AVX-512 cores, or about twice as long with
AVX2 only. On one core, 400,000 of the swamp's battles take about 0.05 s, against about 7 s in the
interpreter. Up to 512 battles cost about as much as one, so a lone battle of a million rounds
takes most of a second.

## What's proved, and what's tested

Proved:
- The step that writes to a picked target changes nothing in the battles where its mask is off, and
  no row outside the run that it's given. Moving the dice on leaves the other battles' dice alone.
  That these two do their jobs, that the compiler picks the right masks, and that the gates which
  make every other change keep to them, is only tested.
- The plain interpreter's dice always show a face from 1 to their number of sides.
- For each arithmetic operator, the range that the overflow check works out holds every possible
  answer. The ranges of stats, and the walk over a file's formulas, are only tested.
- A tally's wins, losses and draws add up to its count of battles, since a draw is whatever isn't a
  win. That the wins are right, and that this is the count you asked for, is only tested.

Only tested:
- Both engines end each battle alike, in outcome, rounds, hit points, effects and dice. That's tried
  on generated rule files, and `verify` tries it on yours.
- An ability whose condition is false changes nothing, and the combat rules give the endings that
  were worked out by hand, draws at the limit among them.
- The dice are fair, the margins match published ones, and the number of cores changes nothing.
- Planted pairs are flagged, while luck and unrelated boosts aren't. A pair that's given up partway
  couldn't have been flagged.
- The campaign's report is the one that the first, simpler engine printed.
- Mistakes get a message with their place.
