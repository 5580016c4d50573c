// The plain interpreter, which fights one battle at a time. It defines the combat rules, and the
// vector engine is checked against it, so keep it obvious and share no rule between the two.
import ./bestiary {
  Ability, AbilityId, Action, Aim, Condition, EffectId, KindId, Number, Stat, Team, Traits, Who,
  certain,
}
import ./dice { Dice }
import ./matchup { Ending, Lingering, Matchup, Outcome, Seat, Side }
import ./ranges { Checker }
import ./story { Event }

// `effects` has the turns that are left of every effect in the file. The other two lists go with
// the fighter's own list of abilities.
type Body { hp: Int, effects: List<Int>, times_used: List<Int>, ready_in_round: List<Int> }

type Battle {
  matchup: read Matchup,
  dice: Dice,
  bodies: List<Body>,
  round: Int = 0,
  events: List<Event>? = none,  // These are only kept for a replay.
}

// Who is acting on whom. Where there's no target, the parser has made sure that none is named.
type Scene { actor: Seat, target: Seat, locals: List<Int> = [] }

fn Scene.seat(self, who: Who) -> Seat {
  if who is :actor { @actor } else { @target }
}

spec fn has_survivor(matchup: Matchup, hp: [Int], side: Side) -> Bool {
  any seat in 0..hp.size {
    hp[seat] > 0 and (seat < matchup.hero_count) == (side is :heroes)
  }
}

// Only the last side standing wins. If both stand, it's a draw, and the limit has just been
// reached.
spec fn is_fair_end(matchup: Matchup, outcome: Outcome, rounds: Int, hp: [Int]) -> Bool {
  limit = matchup.round_limit
  rounds <= limit
    and match (has_survivor(matchup, hp, :heroes), has_survivor(matchup, hp, :monsters)) {
      (true, true) => outcome is :draw and rounds == limit
      (true, false) => outcome is :heroes_win
      (false, true) => outcome is :monsters_win
      (false, false) => outcome is :draw
    }
}

pub fn fight(matchup: Matchup, dice: Dice) -> Ending {
  require matchup.round_limit >= 1
  claim is_fair_end(matchup, result.outcome, result.rounds, result.hp)

  var battle = Battle(matchup, dice)
  outcome = battle.play(_ => {})
  battle.ending(outcome)
}

// Fights the same battle, and hands what happens to `tell`, a turn at a time.
pub fn replay<E>(matchup: Matchup, dice: Dice, tell: fn([Event]) fails E) -> Ending {
  require matchup.round_limit >= 1
  claim if succeeds {
    is_fair_end(matchup, result.outcome, result.rounds, result.hp)
  }

  var battle = Battle { ..Battle(matchup, dice), events: [] }
  outcome = battle.play(tell)
  battle.ending(outcome)
}

fn Battle.new(matchup: Matchup, dice: Dice) -> Battle {
  bodies = matchup.fighters.map(fighter => Body {
    hp: fighter.max_hp,
    effects: List.filled(matchup.book.effects.size, 0),
    times_used: List.filled(fighter.abilities.size, 0),
    ready_in_round: List.filled(fighter.abilities.size, 0),
  })

  Battle { matchup, dice, bodies }
}

fn Battle.note(edit self, event: Event) {
  if edit @events is some(events) { events.push(event) }
}

fn Battle.play<E>(edit self, tell: fn([Event]) fails E) -> Outcome {
  proved require @round < @matchup.round_limit
  claim if succeeds {
    is_fair_end(old @matchup, result, @round, @bodies.map(body => body.hp))
  }

  first = @roll_initiative()
  @note(:initiative(first))
  order = @matchup.seats(first) + @matchup.seats(first.other())

  // A round has at least one turn.
  prove order.has(0)
  while @round < @matchup.round_limit {
    // Both sides stand after each full round, so they still do if the limit is reached.
    invariant @round <= @matchup.round_limit and (@round == old @round or @is_undecided())

    @round += 1
    @note(:round(@round))
    for _done, seat in order {
      invariant _done == 0 or @is_undecided()

      if @is_standing(seat) { @take_turn(seat) }
      if edit @events is some(events) {
        tell(events)
        events.clear()
      }

      match (@standing(:heroes) > 0, @standing(:monsters) > 0) {
        (true, true) => {}
        (true, false) => return :heroes_win
        (false, true) => return :monsters_win
        (false, false) => return :draw
      }
    }
  }

  :draw
}

spec fn Battle.is_undecided(self) -> Bool { @stands(:heroes) and @stands(:monsters) }

spec fn Battle.stands(self, side: Side) -> Bool {
  has_survivor(@matchup, @bodies.map(body => body.hp), side)
}

fn Battle.ending(self, outcome: Outcome) -> Ending {
  var effects = List<Lingering>()
  for seat, body in @bodies {
    for effect, turns in body.effects {
      if turns > 0 { effects.push(Lingering { seat, effect, turns }) }
    }
  }

  Ending { outcome, rounds: @round, hp: @bodies.map(body => body.hp), effects, dice: @dice }
}

fn Battle.roll_initiative(edit self) -> Side {
  heroes = @dice.roll(20) + @best_initiative(:heroes)
  monsters = @dice.roll(20) + @best_initiative(:monsters)
  if heroes > monsters or (heroes == monsters and @dice.roll(2) == 1) { :heroes } else { :monsters }
}

fn Battle.best_initiative(self, side: Side) -> Int {
  @matchup.seats(side).map(seat => @matchup.fighters[seat].initiative).max()
    else panic("the parser gives each side a fighter")
}

fn Battle.is_standing(self, seat: Seat) -> Bool { @bodies[seat].hp > 0 }
fn Battle.has(self, seat: Seat, effect: EffectId) -> Bool { @bodies[seat].effects[effect] > 0 }

fn Battle.standing(self, side: Side) -> Int {
  claim (result > 0) == @stands(side)
  claim 0 <= result <= max(@matchup.hero_count, @bodies.size - @matchup.hero_count)

  var count = 0
  for seat, body in @bodies {
    invariant 0
      <= count
      <= if side is :heroes {
        min(seat, @matchup.hero_count)
      } else {
        max(seat - @matchup.hero_count, 0)
      }

    count += Int(body.hp > 0 and @matchup.side_of(seat) == side)
  }

  count
}

fn Battle.side(self, actor: Seat, team: Team) -> Side {
  if team is :allies { @matchup.side_of(actor) } else { @matchup.side_of(actor).other() }
}

// Adds up something over a fighter's own traits and those of the effects that are on it.
fn Battle.total(self, seat: Seat, amount: fn(Traits) -> Int) -> Int {
  var total = amount(@matchup.fighters[seat].traits)
  for id, effect in @matchup.book.effects {
    if @has(seat, id) { total += amount(effect.traits) }
  }

  total
}

fn Battle.boosted(self, seat: Seat, stat: Stat) -> Int {
  claim if seat < @bodies.size {
    result == ranges.boosted(
      @matchup.book,
      @matchup.fighters[seat],
      stat,
      @bodies[seat].effects,
      @matchup.book.effects.size,
    )
  }

  @total(seat, traits => traits.bonus(stat))
}

fn Battle.has_trait(self, seat: Seat, holds: fn(Traits) -> Bool) -> Bool {
  @total(seat, traits => Int(holds(traits))) > 0
}

fn Battle.take_turn(edit self, actor: Seat) {
  matchup = @matchup
  scene = Scene { actor, target: actor }
  @note(:each_turn(actor, none))
  @perform(matchup.fighters[actor].traits.each_turn, scene)
  for id, effect in matchup.book.effects {
    if not @is_standing(actor) or not @has(actor, id) { continue }
    @note(:each_turn(actor, id))
    @perform(effect.traits.each_turn, scene)
  }

  if @is_standing(actor) {
    if @has_trait(actor, traits => traits.skips_turn) { @note(:skips(actor)) } else { @act(actor) }
  }

  for edit turns in @bodies[actor].effects { turns = max(turns - 1, 0) }
}

// Uses the first ability that's ready, has a target that meets its condition, and makes its chance.
fn Battle.act(edit self, actor: Seat) {
  matchup = @matchup
  for slot, id in matchup.fighters[actor].abilities {
    if @try_to_use(actor, slot, id) { return }
  }

  @note(:waits(actor))
}

fn Battle.try_to_use(edit self, actor: Seat, slot: Size, id: AbilityId) -> Bool {
  spec tried = (old @matchup).book.abilities[id]
  spec is_usable = (old self).is_ready(actor, slot, tried)
    and any target: Seat { (old self).is_candidate(actor, tried, target) }
  spec is_lucky = tried.chance == 100 or (old @dice).face(100) + 1 <= tried.chance
  claim tried.rolls_to_decide() or result == (is_usable and is_lucky)

  // An ability whose condition is false isn't used, and then changes nothing, not even the dice.
  claim is_usable or tried.rolls_to_decide() or identical(self, old self)

  // One that's passed over costs one roll and nothing else: no use, no cooldown and no event.
  claim if is_usable and not result and not tried.rolls_to_decide() {
    identical(self, Battle { ..old self, dice: (old @dice).moved_on() })
  }

  matchup = @matchup
  ability = matchup.book.abilities[id]
  if not @is_ready(actor, slot, ability) { return false }
  candidates = @candidates(actor, ability)
  if candidates.is_empty() { return false }
  if ability.chance < certain and @dice.roll(100) > ability.chance { return false }

  targets = if ability.aim is some(aim) { @pick(aim, candidates) } else { candidates }
  @bodies[actor].times_used[slot] += 1
  if ability.cooldown is some(formula) {
    turns = @number(formula, Scene { actor, target: actor })
    @bodies[actor].ready_in_round[slot] = @round + turns + 1
  }

  for target in targets {
    @note(:uses(actor, id, target))
    @perform(ability.actions, Scene { actor, target })
  }

  true
}

fn Battle.is_ready(self, actor: Seat, slot: Size, ability: Ability) -> Bool {
  if ability.uses is some(uses) and @bodies[actor].times_used[slot] >= uses { return false }
  @round >= @bodies[actor].ready_in_round[slot]
}

fn Battle.in_reach(self, actor: Seat, ability: Ability) -> List<Seat> {
  claim every target: Seat { result.has(target) == @is_in_reach(actor, ability, target) }

  if ability.aim is some(aim) { @matchup.seats(@side(actor, aim.team)) } else { [actor] }
}

spec fn Battle.is_in_reach(self, actor: Seat, ability: Ability, target: Seat) -> Bool {
  aim = ability.aim else return target == actor
  is_ally = @matchup.side_of(target) == @matchup.side_of(actor)
  target < @matchup.fighters.size and is_ally == (aim.team is :allies)
}

spec fn Battle.is_candidate(self, actor: Seat, ability: Ability, target: Seat) -> Bool {
  if not @is_in_reach(actor, ability, target) or not @is_standing(target) { return false }
  when = ability.when else return true
  var trial = self
  trial.holds(when, Scene { actor, target })
}

fn Battle.candidates(edit self, actor: Seat, ability: Ability) -> List<Seat> {
  claim if not ability.rolls_to_decide() {
    identical(self, old self) and every target: Seat {
      result.has(target) == (old self).is_candidate(actor, ability, target)
    }
  }

  seats = @in_reach(actor, ability)
  var candidates = List<Seat>()
  for _done, target in seats {
    invariant if not ability.rolls_to_decide() {
      identical(self, old self) and every seat: Seat {
        candidates.has(seat)
          == (seats[.._done].has(seat) and (old self).is_candidate(actor, ability, seat))
      }
    }

    if not @is_standing(target) { continue }
    if ability.when is some(when) and not @holds(when, Scene { actor, target }) { continue }
    candidates.push(target)
  }

  candidates
}

// A tie goes to whoever is listed first.
fn Battle.pick(edit self, aim: Aim, candidates: [Seat]) -> List<Seat> {
  position = match aim.pick {
    :every => return candidates
    :first => 0
    :last => candidates.size - 1
    :random => @dice.roll(candidates.size) - 1
    :weakest => candidates.find_min_by(seat => @bodies[seat].hp) else panic("there's a candidate")
    :strongest =>
      candidates.find_min_by(seat => -@bodies[seat].hp) else panic("there's a candidate")
  }

  [candidates[position]]
}

fn Battle.perform(edit self, actions: [Action], outer: Scene) {
  var scene = copy outer
  for action in actions {
    match action {
      :let(value) => scene.locals.push(@number(value, scene))
      :damage(who, amount, kind) => @damage(scene.seat(who), @number(amount, scene), kind)
      :heal(who, amount) => @heal(scene.seat(who), @number(amount, scene))
      :apply(effect, who, turns) =>
        @apply(scene.seat(who), effect, @number(turns, scene), scene.actor)
      :remove(effect, who) => @remove(scene.seat(who), effect)
      :branch(condition, then, otherwise) =>
        @perform(if @holds(condition, scene) { then } else { otherwise }, scene)
    }
  }
}

fn Battle.damage(edit self, seat: Seat, rolled: Int, kind: KindId?) {
  if not @is_standing(seat) { return }
  var amount = max(rolled, 0)
  if kind is some(id) {
    if @has_trait(seat, traits => traits.immune_to.has(id)) { amount = 0 }
    if @has_trait(seat, traits => traits.weak_to.has(id)) { amount *= 2 }
    if @has_trait(seat, traits => traits.resists.has(id)) { amount /= 2 }
  }

  @bodies[seat].hp = max(@bodies[seat].hp - amount, 0)
  @note(:damaged(seat, amount, kind, @bodies[seat].hp))
}

fn Battle.heal(edit self, seat: Seat, rolled: Int) {
  if not @is_standing(seat) { return }
  amount = rolled.clamp(0, @matchup.fighters[seat].max_hp - @bodies[seat].hp)
  @bodies[seat].hp += amount
  if amount > 0 { @note(:healed(seat, amount, @bodies[seat].hp)) }
}

fn Battle.apply(edit self, seat: Seat, effect: EffectId, turns: Int, actor: Seat) {
  if turns < 1 or not @is_standing(seat) { return }
  if @has_trait(seat, traits => traits.wards_off.has(effect)) { return }

  // The turn that's in progress doesn't count, though its end takes one off.
  edit left = @bodies[seat].effects[effect]
  left = max(left, turns + Int(seat == actor))
  @note(:gains(seat, effect, turns))
}

fn Battle.remove(edit self, seat: Seat, effect: EffectId) {
  if @has(seat, effect) { @note(:loses(seat, effect)) }
  @bodies[seat].effects[effect] = 0
}

fn Battle.holds(edit self, condition: Condition, scene: Scene) -> Bool {
  claim condition.rolls() or identical(self, old self)

  match condition {
    :has(who, effect) => @has(scene.seat(who), effect)
    :negated(inner) => not @holds(inner, scene)
    :both(left, right) => @holds(left, scene) and @holds(right, scene)
    :either(left, right) => @holds(left, scene) or @holds(right, scene)
    :compare(comparison, left, right) => {
      x = @number(left, scene)
      y = @number(right, scene)
      match comparison {
        :less => x < y
        :at_most => x <= y
        :equal => x == y
        :unequal => x != y
        :at_least => x >= y
        :greater => x > y
      }
    }
  }
}

spec fn Battle.is_within(self, checker: Checker, scene: Scene) -> Bool {
  is_in_bounds(@matchup, @bodies, @round)
    and checker.is_for(@matchup.book)
    and checker.knows(scene.locals)
}

// What the ranges take for granted about a battle.
spec fn is_in_bounds(matchup: Matchup, bodies: [Body], round: Int) -> Bool {
  bodies.size == matchup.fighters.size
    and max(matchup.hero_count, bodies.size - matchup.hero_count) <= bestiary.max_side
    and (any encounter in matchup.book.encounters { 1 <= round <= encounter.round_limit })
    and every seat, fighter in matchup.fighters {
      matchup.book.fighters.has(fighter)
        and fighter.max_hp >= 1
        and 0 <= bodies[seat].hp <= fighter.max_hp
    }
}

fn Battle.number(edit self, number: Number, scene: Scene) -> Int {
  claim number.rolls() or identical(self, old self)

  // The ranges that size the vector engine's timers allow for this answer.
  claim every checker: Checker {
    if (old self).is_within(checker, scene) { checker.allows(number, result) }
  }

  match number {
    :literal(value) => value
    :local(slot) => scene.locals[slot]
    :round => @round
    :standing(team) => @standing(@side(scene.actor, team))
    :stat(who, stat) => @stat(scene.seat(who), stat)
    :dice(count, sides) => {
      var total = 0
      for _ in 0..count { total += @dice.roll(sides) }

      total
    }
    :arithmetic(operator, left, right, _) => {
      x = @number(left, scene)
      y = @number(right, scene)
      match operator {
        :add => x + y
        :subtract => x - y
        :multiply => x * y
        :divide => x.floor_div(y)
        :min => min(x, y)
        :max => max(x, y)
      }
    }
  }
}

fn Battle.stat(self, seat: Seat, stat: Stat) -> Int {
  claim every checker: Checker {
    if is_in_bounds(@matchup, @bodies, @round) and checker.is_for(@matchup.book) {
      checker.allows(:stat(:actor, stat), result)
    }
  }

  match stat {
    :hp => @bodies[seat].hp
    :max_hp => @matchup.fighters[seat].max_hp
    :armor | :attack | :power => @boosted(seat, stat)
  }
}
