// Finds the effects that each fighter of a matchup could ever have, and for how long, so that the
// rest of a large bestiary costs no rows and no steps.
import ./bestiary { EffectId, Fighter }
import ./matchup { Matchup }
import ./ranges { Applied }

// The most turns that could be left of each effect.
pub type Reach = Map<EffectId, Int>

fn add(edit reach: Reach, bearer: Fighter, applied: Applied, is_own: Bool) {
  if applied.turns < 1 or bearer.traits.wards_off.has(applied.effect) { return }
  edit longest = reach.get_or_insert(applied.effect, 0)
  longest = max(longest, applied.turns + Int(is_own))
}

// Returns each seat's effects, in the file's order.
pub fn possible_effects(matchup: Matchup) -> List<Reach> {
  (book, fighters) = (matchup.book, matchup.fighters)
  var checker = ranges.of(book), possible = List.filled(fighters.size, Reach())
  for actor, fighter in fighters {
    for applied in checker.applied_by(fighter.traits.each_turn) {
      add(edit possible[actor], fighter, applied, true)
    }

    for id in fighter.abilities {
      ability = book.abilities[id]
      for applied in checker.applied_by(ability.actions) {
        if applied.who is :target and ability.aim is some(aim) {
          for seat in matchup.team_of(actor, aim.team) {
            add(edit possible[seat], fighters[seat], applied, seat == actor)
          }
        } else {
          add(edit possible[actor], fighter, applied, true)
        }
      }
    }
  }

  // An effect can bring others onto whoever has it.
  for seat, edit reach in possible {
    var found = reach.keys(), at = 0
    while at < found.size {
      for applied in checker.applied_by(book.effects[found[at]].traits.each_turn) {
        add(edit reach, fighters[seat], applied, true)
        if reach.size > found.size { found.push(applied.effect) }
      }

      at += 1
    }

    reach = Map.of_pairs(reach.map((id, turns) => (id, turns)).sorted())
  }

  possible
}
