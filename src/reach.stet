// Finds the effects that each fighter of a matchup could ever have, so that the rest of a large
// bestiary costs no rows and no steps.
import ./bestiary { Action, EffectId, Who }
import ./matchup { Matchup }

// Calls `found` for every `apply`, whatever the conditions around it.
fn each_applied(actions: [Action], found: fn(EffectId, Who)) {
  for action in actions {
    if action is :apply(effect, who, _) { found(effect, who) }
    if action is :branch(_, then, otherwise) {
      each_applied(then, found)
      each_applied(otherwise, found)
    }
  }
}

// Returns a sorted list for each seat.
pub fn possible_effects(matchup: Matchup) -> List<List<EffectId>> {
  var possible = List.filled(matchup.fighters.size, List<EffectId>())
  for actor, fighter in matchup.fighters {
    each_applied(fighter.traits.each_turn, (effect, _) => _ = possible[actor].push_unique(effect))
    for id in fighter.abilities {
      ability = matchup.book.abilities[id]
      each_applied(ability.actions, (effect, who) => {
        if who is :target and ability.aim is some(aim) {
          for seat in matchup.team_of(actor, aim.team) { _ = possible[seat].push_unique(effect) }
        } else {
          _ = possible[actor].push_unique(effect)
        }
      })
    }
  }

  // An effect can bring others onto whoever has it.
  for edit effects in possible {
    var at = 0
    while at < effects.size {
      each_turn = matchup.book.effects[effects[at]].traits.each_turn
      each_applied(each_turn, (effect, _) => _ = effects.push_unique(effect))
      at += 1
    }

    effects.sort()
  }

  possible
}
