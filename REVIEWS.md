# Reviews

## 2027-01-07, at e11cfdf

Two bugs. Neither is in how a battle is fought.

### What I tried
- 15,000 generated files, with chances, numbers up to the limit and up to 40 fighters a side. `verify`
  passed on each, and a replayed battle of each ended as it did in a separate model of the combat
  rules. A fifth of them also had their reports' rates checked against that model.
- 300 generated sweeps against `report` on the edited files, and knobs at and past their limits.
- 6,000 garbled or cut copies of the swamp, with no panic, and each brace of both examples left out.
- Keywords as names, other scripts, CR LF, a link, a pipe, a folder, a full disk, one core against
  four, 100 against 100, 1,000 settings and 20 million battles.

### Bug 1: two unrelated boosts are called overpowered, with no warning
```text
ability sword { basic; target first enemy; if hits { damage target d8 + 2 } }
ability vorpal { basic; target first enemy; if d100 == 100 { damage target 999 } else if hits { damage target d8 + 2 } }
ability smite { target first enemy; if hits { damage target d8 + 8 } }
ability stab { target first enemy; if hits { damage target d8 + 8 } }
ability slam { basic; target first enemy; damage target 2d6 + 6 }
hero tank { hp 100; attack 8; abilities vorpal }
hero paladin { hp 10; attack 8; abilities smite, sword }
hero rogue { hp 10; attack 8; abilities stab, sword }
monster giant { hp 240; armor 12; abilities slam }
encounter lucky { tank, paladin, rogue vs giant }
```
**Right answer:** no flag, or the warning about unrelated boosts. `smite` and `stab` each add 6 to a
different hero's hits, and neither affects the other. Rule 6 of NOTES.md says that two abilities that
are each just good aren't reported as a combination, and that where the rates can't tell, the report
says so.

**What `report` did:** it flagged them with no warning, in what it calls a fair fight.
```text
  OVERPOWERED? smite + stab: +38.0 points for the heroes
    They win 53.8% with both, where the parts suggest 15.8%:
    10.6% with just smite, 12.2% with just stab, 7.8% with neither.
```
`sweep FILE lucky giant.hp=180..280:20` shows the same. Give the tank `sword` in place of `vorpal`,
and the pair gains 18.1 points and has the warning.

### Bug 2: a missing or extra brace is blamed on a line that's right
```text
encounter crypt { scout vs ghoul }
hero scout { hp 20; abilities club }
ability club { basic; target first enemy; if hits { damage target d8 }
monster ghoul { hp 22; abilities club }
```
**Right answer:** a message at line 3, which lacks a `}`, or at line 4, where that first shows. That's
the only mistake. Rule 7 of NOTES.md says that a message says where the mistake is, and README.md
says that declarations come in any order.

**What `report` did:** it pointed at line 1, and said something false, since line 4 declares `ghoul`.
```text
t.rules:1:28: expected a hero or a monster or a party, but nothing is named `ghoul`
```
One `}` too many does the same. With the swamp's four sections in reverse order, which is a valid
file, leaving out any of 100 of its 104 braces was blamed on an earlier line. Both examples are fine
as they're written, since they declare each name before they use it.

### For the owner to decide
- **Should a spare ability hide a pair?** In the swamp, copy `downpour` as `drizzle`, and give the
  rainmaker `downpour, drizzle, ember`. `troll_in_the_rain` is still won 93.7% of the time, by the
  same trick. But both spells are now worth +0.0, and the report says "No combination stands out."
  That follows README.md's arithmetic, but nothing tells the user that it can happen.
- **Should the report say when no pair could show?** `sweep examples/swamp.rules troll_in_the_rain
  swamp_troll.count=4` has the heroes win 0.0%, and says "No combination stands out." So does
  `swamp_troll.hp=20,40`, where they nearly always win. README.md names this gap, but rule 6 of
  NOTES.md has the report itself say so.
- **Should a `chance` roll when no target meets the `when`?** It doesn't, as NOTES.md's open question
  says. I found no harm in that.
- **Are many area abilities on large sides worth speeding up?** I gave each fighter 20 of them, each
  with a `when`, a chance and an effect. At 20 against 20, `report -n 512` took 130 s. At 100 against
  100, `report -n 1 --no-combos` took 17 s and 2.5 GB, where `replay` took 0.1 s. That's far from a
  real bestiary: 100 against 100 of the swamp's fighters take 1 s.
- **Should names allow combining marks?** `राक्षस`, `ยักษ์` and a `café` with a separate accent are
  refused, as in "the character U+093E means nothing here". `鬼` works.
