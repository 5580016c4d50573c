// Tells what happened in one battle, a line for each thing that a fighter did.
import ./bestiary { AbilityId, EffectId, KindId }
import ./matchup { Ending, Matchup, Seat, Side }

pub type Event =
  | initiative(Side)
  | round(Int)
  | each_turn(Seat, EffectId?)
  | uses(Seat, AbilityId, target: Seat)
  | skips(Seat)
  | waits(Seat)
  | damaged(Seat, amount: Int, KindId?, hp: Int)
  | healed(Seat, amount: Int, hp: Int)
  | gains(Seat, EffectId, turns: Int)
  | loses(Seat, EffectId)

// Fighters who share a name are numbered, as in rat#2.
pub fn labels(matchup: Matchup) -> List<Text> {
  var seen = Map<Text, Int>()
  matchup.fighters.map(fighter => {
    seen.increment(fighter.name)
    is_alone = matchup.fighters.count(other => other.name == fighter.name) == 1
    if is_alone { fighter.name } else { "{fighter.name}#{seen[fighter.name]}" }
  })
}

fn Event.is_consequence(self) -> Bool {
  self is :damaged(_, _, _, _) | :healed(_, _, _) | :gains(_, _, _) | :loses(_, _)
}

fn Event.phrase(self, matchup: Matchup, names: [Text]) -> Text {
  book = matchup.book
  match self {
    :initiative(side) => "The {side.name} go first."
    :round(number) => "Round {number}"
    :each_turn(seat, some(effect)) => "  {names[seat]} has {book.effects[effect].name}"
    :each_turn(seat, none) => "  {names[seat]} starts a turn"
    :uses(seat, ability, target) => {
      aim = if target == seat { "" } else { " on {names[target]}" }
      "  {names[seat]} uses {book.abilities[ability].name}{aim}"
    }
    :skips(seat) => "  {names[seat]} loses the turn"
    :waits(seat) => "  {names[seat]} has no ability to use"
    :damaged(seat, amount, kind, hp) => {
      sort = if kind is some(id) { book.kinds[id] } else { "damage" }
      "{names[seat]} takes {amount} {sort} " + if hp == 0 { "and falls" } else { "({hp} left)" }
    }
    :healed(seat, amount, hp) => "{names[seat]} heals {amount} ({hp} left)"
    :gains(seat, effect, turns) =>
      "{names[seat]} gets {book.effects[effect].name} for {turns.with_noun("turn")}"
    :loses(seat, effect) => "{names[seat]} loses {book.effects[effect].name}"
  }
}

// The events have to be those of whole turns.
pub fn tell(matchup: Matchup, names: [Text], events: [Event]) -> Text {
  var story = "", at = 0
  while at < events.size {
    cause = events[at]
    rest = events[at + 1..]
    consequences = rest[..rest.find_where(event => not event.is_consequence()) else rest.size]
    at += 1 + consequences.size
    if cause is :each_turn(_, _) and consequences.is_empty() { continue }

    story.add(cause.phrase(matchup, names))
    if not consequences.is_empty() {
      story.add(": {consequences.map(event => event.phrase(matchup, names)).join(", ")}")
    } else if cause is :uses(_, _, _) {
      story.add(": nothing happens")
    }

    story.add("\n")
  }

  story
}

pub fn tell_ending(names: [Text], ending: Ending) -> Text {
  result = match ending.outcome {
    :heroes_win => "The heroes win"
    :monsters_win => "The monsters win"
    :draw => "It's a draw"
  }

  hp = List.filled_by(names.size, seat => "{names[seat]} {ending.hp[seat]}").join(", ")
  "{result} after {ending.rounds.with_noun("round")}. Hit points: {hp}.\n"
}
