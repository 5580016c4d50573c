# Reviews

## 2027-01-07, at e11cfdf

Two bugs. Neither is in how a battle is fought.

### What I tried
- 15,000 generated files, with chances, numbers up to the limit and up to 40 fighters a side. `verify`
  passed on each, and a replayed battle of each ended as it did in a separate model of the combat
  rules. A fifth of them also had their reports' rates checked against that model.
- 300 generated sweeps against `report` on the edited files, and knobs at and past their limits.
- 6,000 garbled or cut copies of the swamp, with no panic, and each brace of both examples left out.
- Keywords as names, other scripts, CR LF, a link, a pipe, a folder, a full disk, one core against
  four, 100 against 100, 1,000 settings and 20 million battles.

### Bug 1: two unrelated boosts are called overpowered, with no warning
```text
ability sword { basic; target first enemy; if hits { damage target d8 + 2 } }
ability vorpal { basic; target first enemy; if d100 == 100 { damage target 999 } else if hits { damage target d8 + 2 } }
ability smite { target first enemy; if hits { damage target d8 + 8 } }
ability stab { target first enemy; if hits { damage target d8 + 8 } }
ability slam { basic; target first enemy; damage target 2d6 + 6 }
hero tank { hp 100; attack 8; abilities vorpal }
hero paladin { hp 10; attack 8; abilities smite, sword }
hero rogue { hp 10; attack 8; abilities stab, sword }
monster giant { hp 240; armor 12; abilities slam }
encounter lucky { tank, paladin, rogue vs giant }
```
**Right answer:** no flag, or the warning about unrelated boosts. `smite` and `stab` each add 6 to a
different hero's hits, and neither affects the other. Rule 6 of NOTES.md says that two abilities that
are each just good aren't reported as a combination, and that where the rates can't tell, the report
says so.

**What `report` did:** it flagged them with no warning, in what it calls a fair fight.
```text
  OVERPOWERED? smite + stab: +38.0 points for the heroes
    They win 53.8% with both, where the parts suggest 15.8%:
    10.6% with just smite, 12.2% with just stab, 7.8% with neither.
```
`sweep FILE lucky giant.hp=180..280:20` shows the same. Give the tank `sword` in place of `vorpal`,
and the pair gains 18.1 points and has the warning.

### Bug 2: a missing or extra brace is blamed on a line that's right
```text
encounter crypt { scout vs ghoul }
hero scout { hp 20; abilities club }
ability club { basic; target first enemy; if hits { damage target d8 }
monster ghoul { hp 22; abilities club }
```
**Right answer:** a message at line 3, which lacks a `}`, or at line 4, where that first shows. That's
the only mistake. Rule 7 of NOTES.md says that a message says where the mistake is, and README.md
says that declarations come in any order.

**What `report` did:** it pointed at line 1, and said something false, since line 4 declares `ghoul`.
```text
t.rules:1:28: expected a hero or a monster or a party, but nothing is named `ghoul`
```
One `}` too many does the same. With the swamp's four sections in reverse order, which is a valid
file, leaving out any of 100 of its 104 braces was blamed on an earlier line. Both examples are fine
as they're written, since they declare each name before they use it.

### For the owner to decide
- **Should a spare ability hide a pair?** In the swamp, copy `downpour` as `drizzle`, and give the
  rainmaker `downpour, drizzle, ember`. `troll_in_the_rain` is still won 93.7% of the time, by the
  same trick. But both spells are now worth +0.0, and the report says "No combination stands out."
  That follows README.md's arithmetic, but nothing tells the user that it can happen.
- **Should the report say when no pair could show?** `sweep examples/swamp.rules troll_in_the_rain
  swamp_troll.count=4` has the heroes win 0.0%, and says "No combination stands out." So does
  `swamp_troll.hp=20,40`, where they nearly always win. README.md names this gap, but rule 6 of
  NOTES.md has the report itself say so.
- **Should a `chance` roll when no target meets the `when`?** It doesn't, as NOTES.md's open question
  says. I found no harm in that.
- **Are many area abilities on large sides worth speeding up?** I gave each fighter 20 of them, each
  with a `when`, a chance and an effect. At 20 against 20, `report -n 512` took 130 s. At 100 against
  100, `report -n 1 --no-combos` took 17 s and 2.5 GB, where `replay` took 0.1 s. That's far from a
  real bestiary: 100 against 100 of the swamp's fighters take 1 s.
- **Should names allow combining marks?** `राक्षस`, `ยักษ์` and a `café` with a separate accent are
  refused, as in "the character U+093E means nothing here". `鬼` works.

## 2027-01-07, at 2a02301

Two more bugs, numbered after the two above, since the code is the same. Again neither is in how a
battle is fought.

### What I tried
- 12,000 generated files of another shape: up to 25 effects and 10 abilities a fighter, many of them
  aimed at allies, dice of any size, and numbers around powers of two. `verify` passed on each, a
  quarter of them at 1,700 battles, and `report` never panicked.
- Seven rolls whose exact odds are known. The margins held the true rate for 94% or more of 400 seeds,
  and 50 million battles gave it to the printed digit. So did 4.4 billion battles of one of them.
- 400 ordinary fights with two unrelated damage boosts, each at 20 values of the monsters' `hp`. None
  had the pair flagged without the warning.
- The campaign under valgrind, which has no AVX-512. The report was the same, byte for byte.
- A bestiary of 3,000 fighters and 3,000 encounters (15 s with `--no-combos`), an ability of 3,000
  lines, 3,000 chained `let`s, a d100 table of `else if`s, and the same file twice over.
- Options that are repeated, malformed or at the ends of their ranges.

### Bug 3: boosts in two separate duels are called overpowered, with no warning
```text
ability sword { basic; target first enemy; when target.power == self.power; if hits { damage target d8 + 2 } }
ability smite { target first enemy; when target.power == self.power; if hits { damage target d8 + 8 } }
ability stab { target first enemy; when target.power == self.power; if hits { damage target d8 + 8 } }
hero paladin { hp 30; armor 14; attack 8; power 1; abilities smite, sword }
hero rogue { hp 30; armor 14; attack 8; power 2; abilities stab, sword }
monster ogre { hp 50; armor 12; attack 8; power 1; initiative 20; abilities sword }
monster orc { hp 50; armor 12; attack 8; power 2; initiative 20; abilities sword }
encounter duels { paladin, rogue vs ogre, orc }
encounter one { paladin vs ogre }
```
**Right answer:** no flag, or the warning about unrelated boosts, by rule 6 of NOTES.md. The paladin
only ever fights the ogre, and the rogue the orc, so neither ability can help the other. The heroes
need both duels, and their rates are just the products of one duel's. At `-n 1000000`, `one` is won
67.9% of the time with `smite` and 9.4% without. `duels` is won 46.1% with both abilities, 6.4% with
either and 0.9% with neither.

**What `report` did:**
```text
  OVERPOWERED? smite + stab: +21.7 points for the heroes
    They win 46.8% with both, where the parts suggest 25.1%:
    6.6% with just smite, 6.8% with just stab, 1.0% with neither.
```
Seeds 1 to 10 all give +19 or more, with no warning. `sweep FILE duels ogre.hp=40..60:10
orc.hp=40..60:10` flags the pair in 9 of 9 settings. This breaks the same rule as bug 1, but nobody
here can win by a fluke, which is the only such case that README.md names. So try a fix on both files.

### Bug 4: a cooldown that reads the target is refused, for a false reason
```text
ability stomp {
  target first enemy
  cooldown target.power
  damage target d6
}
hero ox { hp 9; power 2; abilities stomp }
encounter e { ox vs ox }
```
**Right answer:** a report, or else a message that a cooldown can't read the target. README.md has
`cooldown NUMBER`, and `target.power` is one of its numbers. It says that `each turn` has no target,
but neither it nor NOTES.md says that of a cooldown.

**What `report` did:** it asked for the line that's just above, and exited with 1.
```text
c.rules:3:12: there's no `target` line above this
```

### For the owner to decide
- **Should a pair be flagged for turning losses into draws?** Give the swamp's troll `hp 1000`. In
  `troll_in_the_rain` it then wins 14.8% of the battles, and the rest are draws. Without either
  `downpour` or `frost_ray`, it wins 100.0%. So the pair makes it helpless, which is what SPEC.md asks
  about. But only the heroes' wins are measured, so each spell is worth +0.0, and the report says "No
  combination stands out."
- **Should `for 1` in an `each turn` cover two turns?** A fighter with `each turn { if d2 == 1 { apply
  stunned to self for 1 } }`, where `stunned` has `skips turn`, lost 7,489 of 10,000 turns. Its designer
  would expect half. That follows NOTES.md, since the effect covers this turn and the next. But
  README.md only says that `for 2` covers the next two turns, and `for 0` does nothing.
- **Should a very high `rounds` get a warning?** A designer may use one to mean "to the death". Taking
  an ability away can then leave a fight that nobody can win, such as a knight who outheals a ghost
  that he can't hurt. With `rounds 1000000`, a fight of 6 rounds on average took 18 s to report, and
  0.004 s with `--no-combos`. The time grows with the limit, so the largest would take hours, with
  nothing printed.
- **Does "the first mistake", in NOTES.md, mean the earliest in the file?** It isn't always. With
  `hero h { hp }` on line 1 and `hero g { hp 3! }` on line 2, the message is about line 2. It's still a
  real mistake.
