# Notes

## Open questions
None.

## Rules that must always hold
1. A battle ends exactly as it would if it were fought alone, by the plain interpreter, whichever
   battles are fought beside it.
2. An ability whose condition is false changes nothing in that battle, not even the dice. So it rolls
   its `chance` only if a standing target meets its `when`.
3. The same file and seed give me the same report, on any machine and any number of cores.
4. A fight that's undecided at the round limit is a draw, and every battle is counted exactly once.
5. The dice are fair, and no number in a battle overflows or stops being whole.
6. Luck, or two abilities that are each just good, isn't reported as a combination. Where the win
   rates can't tell, the report says so, within the limits that README.md gives.
7. A mistake in my file gets a message that names a real mistake and says where it is, and never a
   crash or a report.
8. Each row and each pair of a sweep is exactly what `report` gives for the file edited by hand to
   that setting, whatever else is swept beside it. If any such file would be refused, no battle is
   fought. My file is never changed.
9. A fighter who passes over an ability by its `chance` spends none of its uses, and starts no
   cooldown. `chance 100` is the same as no line, and rolls nothing.

## Other rules that a user would notice
### Battles
- Battle N of a seed starts with the same dice in every encounter and with any abilities taken away.
  So adding or reordering encounters changes no other encounter's results.
- Damage or healing below 0 counts as 0, healing stops at `hp`, and an effect for less than 1 turn
  isn't applied. The fallen can't be healed, hurt or given effects.
- A block of actions runs to its end, and `every` goes through all the targets that it began with,
  even if someone falls partway. A fighter who falls to an `each turn` does nothing more.
- `immune` stops an effect from being applied, but doesn't remove one that's there.
- Dice are rolled from left to right, and `and` and `or` skip their right side when they can. A chance
  is rolled first, as one d100 however many targets there are. Then come a random target, the
  cooldown and the actions.

### Rule files
- A `chance` is written in digits alone, so `+30` is a mistake. A cooldown can be below 0.
- A name can be one of the language's own words, such as `chance` or `hero`.
- The overflow check allows for any fighter under all of the file's effects at once, and ignores
  conditions. So it can refuse a formula that no battle would break. `min` and `max` get past that.
- Only one mistake in a file is reported, and it needn't be the earliest. A file with no encounters is
  a mistake.
- A declaration with a misspelled keyword declares nothing, so an earlier use of its name is told that
  nothing has that name. A `}` that ends a fighter before its `hp` line shows as a missing `hp` line.
- A column counts letters and not bytes, and leaves out a byte-order mark.

### `report`, `replay` and `verify`
- Three abilities that need each other show up as pairs.
- A worth's margin is the sum of its two rates' margins, which errs on the wide side. Rates within
  0.1% of never or always count as 0.1% or 99.9% on the S-curve.
- `report` prints its encounters in groups, when a whole group is done. That's 40 at a time at 100,000
  battles, and one at a time above 2 million.
- `replay` prints no line for a pass, and a fighter who passes over all that it could use "has no
  ability to use".
- `verify` fights each encounter as it's written, and not with abilities taken away as `report` does.

### `sweep`
- It prints nothing until every setting is fought. Its values are written without commas.
- A value may have a `+`. One that's listed twice counts once toward the 1,000 settings. A number that
  doesn't fit in 64 bits counts as malformed.
- Any of the file's effects can be swept, even one that nobody in the encounter applies.
- A fighter's `count` is that of its own entry in the `vs` line, and leaves any party's alone. A count
  below 0 is a refused setting.
- A refused setting's place is in the file as it's written. `sweep` looks for a mistake in the file,
  then at the encounter, each knob in turn, the number of settings, and each setting in turn.
- Two gains tie if they differ only by floating-point error, as 60% - 50% and 80% - 70% do.
