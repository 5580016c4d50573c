# Notes

## Open questions
- SPEC.md doesn't say what "much better together than their parts suggest" is. Here a combination
  is a pair of abilities on one side, and it's flagged when it wins 10 points more often than its
  parts suggest. README.md has the arithmetic. Three abilities that need each other show up as pairs.
- Should a pair be flagged when its side hardly ever wins with neither? Win rates can't then tell a
  real combination from two unrelated boosts. Here it's flagged, with a warning. Leaving it out would
  end those false alarms, but would hide real pairs, such as the campaign's wail + drain.
- SPEC.md says that an ability whose condition is false changes nothing. A condition that rolled
  dice would change the battle's later rolls, so the language refuses dice in a `when`.
- SPEC.md says that finished battles sit idle. Here they do until half of their batch has ended, and
  then the others are regrouped into full batches. I read that as allowed, and it changes no result.

## Rules that must always hold
1. A battle ends exactly as it would if it were fought alone, by the plain interpreter, whichever
   battles are fought beside it.
2. An ability whose condition is false changes nothing in that battle, not even the dice.
3. The same file and seed give me the same report, on any machine and any number of cores.
4. A fight that's undecided at the round limit is a draw, and every battle is counted exactly once.
5. The dice are fair, and no number in a battle overflows or stops being whole.
6. Luck, or two abilities that are each just good, isn't reported as a combination. Where the win
   rates can't tell, the report says so.
7. A mistake in my file gets a message that says where it is, and never a crash or a report.

## Other rules that a user would notice
- Battle N of a seed starts with the same dice in every encounter and with any abilities taken away.
  So adding or reordering encounters changes no other encounter's results.
- Damage or healing below 0 counts as 0, healing stops at `hp`, and an effect for less than 1 turn
  isn't applied. The fallen can't be healed, hurt or given effects.
- A block of actions runs to its end, and `every` goes through all the targets that it began with,
  even if someone falls partway. A fighter who falls to an `each turn` does nothing more.
- An effect that a fighter puts on itself also covers the rest of the turn in progress. `immune`
  stops an effect from being applied, but doesn't remove one that's there.
- Dice are rolled from left to right, and `and` and `or` skip their right side when they can. A random
  target is rolled first, then the cooldown, then the actions.
- The overflow check allows for any fighter under all of the file's effects at once, and ignores
  conditions. So it can refuse a formula that no battle would break. `min` and `max` get past that.
- A worth's margin is the sum of its two rates' margins, which errs on the wide side. Rates within
  0.1% of never or always count as 0.1% or 99.9% on the S-curve.
- Only the first mistake in a file is reported, and a file with no encounters is a mistake.
- A file that isn't UTF-8 counts as one that can't be read, so its message has no line number.
- `verify` fights each encounter as it's written, and not with abilities taken away as `report` does.
- `report` prints its encounters in groups, when a whole group is done. That's 40 at a time at 100,000
  battles, and one at a time above 2 million.
