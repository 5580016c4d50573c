# Notes

## Open questions
- SPEC.md doesn't say what "much better together than their parts suggest" is. Here a combination
  is a pair of abilities on one side, and it's flagged when it wins 10 points more often than its
  parts suggest. README.md has the arithmetic. Three abilities that need each other show up as pairs.
- SPEC.md says that an ability whose condition is false changes nothing. A condition that rolled
  dice would change the battle's later rolls, so the language refuses dice in a `when`.

## Rules that must always hold
1. A battle ends exactly as it would if it were fought alone, by the plain interpreter, whichever
   battles are fought beside it.
2. An ability whose condition is false changes nothing in that battle, not even the dice.
3. The same file and seed give me the same report, on any machine and any number of cores.
4. A fight that's undecided at the round limit is a draw, and every battle is counted exactly once.
5. The dice are fair, and no number in a battle overflows or stops being whole.
6. Luck, or two abilities that are each just good, isn't reported as a combination.
7. A mistake in my file gets a message that says where it is, and never a crash or a report.
