// Compiles a matchup's whole battle to masked steps. Where the plain interpreter decides whether to
// do something, this works out a mask of the battles that do it.
part compiler_actions

import ./assembler { Assembler }
import ./bestiary { Ability, Action, Condition, EffectId, KindId, Number, Pick, Stat, Traits, Who }
import ./machine { Operation, Program, Row, off, on }
import ./matchup { Matchup, Seat, Side }
import ./reach

// `effects` has the turns that are left of each effect that the fighter could have, in file order.
pub data Body { hp: Row, effects: Map<EffectId, Row> }

// A program, and the rows in which it leaves each battle's ending.
pub data Compiled { program: Program, round: Row, bodies: List<Body>, hero_count: Size }

type Compiler {
  matchup: read Matchup,
  code: Assembler,
  bodies: List<Body>,
  everywhere: Row,
  nowhere: Row,
  round: Row,
  running: Row,    // The battles that haven't ended.
  undecided: Row,  // The battles in which the fighter whose turn it is hasn't yet found an ability.
}

pub fn compile(matchup: Matchup) -> Compiled {
  var code = Assembler(), bodies = List<Body>()
  for seat, possible in reach.possible_effects(matchup) {
    var effects = Map<EffectId, Row>()
    for effect, _ in possible { effects[effect] = code.state(0) }
    bodies.push(Body { hp: code.state(matchup.fighters[seat].max_hp), effects })
  }

  (everywhere, nowhere) = (code.constant(on), code.constant(off))
  (round, running, undecided) = (code.state(0), code.state(on), code.state(off))
  var compiler = Compiler { matchup, code, bodies, everywhere, nowhere, round, running, undecided }
  compiler.battle()

  (program, places) = compiler.code.finish()
  for edit body in compiler.bodies {
    body.hp = places[body.hp]
    for _, edit row in body.effects { row = places[row] }
  }

  Compiled {
    program,
    round: places[round],
    bodies: compiler.bodies,
    hero_count: matchup.hero_count,
  }
}

fn Compiler.both(edit self, left: Row, right: Row) -> Row { @code.compute(:both, left, right) }
fn Compiler.either(edit self, left: Row, right: Row) -> Row { @code.compute(:either, left, right) }
fn Compiler.unless(edit self, left: Row, right: Row) -> Row { @code.compute(:unless, left, right) }
fn Compiler.is_positive(edit self, row: Row) -> Row { @code.compute(:less, @code.constant(0), row) }
fn Compiler.is_standing(edit self, seat: Seat) -> Row { @is_positive(@bodies[seat].hp) }

// The sides alternate in every battle, so all lanes share one loop of heroes and then monsters.
// Where the monsters go first, the heroes sit out the first pass, and rounds begin halfway through.
fn Compiler.battle(edit self) {
  heroes_first = @code.state(off)
  @code.store(heroes_first, @everywhere, @roll_initiative())

  start = @code.here()
  @begin_round(@both(@running, heroes_first))
  has_begun = @is_positive(@round)
  for seat in @matchup.seats(:heroes) { @turn(seat, @both(@running, has_begun)) }
  @begin_round(@unless(@running, heroes_first))
  for seat in @matchup.seats(:monsters) { @turn(seat, @running) }
  @code.repeat_while(@running, start)
}

// Returns the battles in which the heroes go first.
fn Compiler.roll_initiative(edit self) -> Row {
  heroes = @initiative(:heroes)
  monsters = @initiative(:monsters)
  tied = @code.compute(:equal, heroes, monsters)
  coin = @code.roll(tied, 1, @code.constant(2))
  @code.select(tied, @code.compute_with(:equal, coin, 1), @code.compute(:less, monsters, heroes))
}

fn Compiler.initiative(edit self, side: Side) -> Row {
  best = @matchup.seats(side).map(seat => @matchup.fighters[seat].initiative).max()
    else panic("the parser gives each side a fighter")
  @code.compute_with(:add, @code.roll(@everywhere, 1, @code.constant(20)), best)
}

fn Compiler.begin_round(edit self, mask: Row) {
  at_limit = @both(mask, @code.compute_with(:equal, @round, @matchup.round_limit))
  @code.store(@round, @unless(mask, at_limit), @code.compute_with(:add, @round, 1))
  @code.store(@running, at_limit, @nowhere)
}

fn Compiler.turn(edit self, actor: Seat, playing: Row) {
  matchup = @matchup
  mask = @both(playing, @is_standing(actor))
  skip = @code.skip_unless(mask)
  scene = alone(actor)
  @perform(matchup.fighters[actor].traits.each_turn, scene, mask)
  effects = @bodies[actor].effects
  for effect, turns in effects {
    actions = matchup.book.effects[effect].traits.each_turn
    if actions.is_empty() { continue }
    @perform(actions, scene, @both(mask, @both(@is_standing(actor), @is_positive(turns))))
  }

  able = @unless(@is_standing(actor), @has_trait(actor, traits => traits.skips_turn))
  @code.store(@undecided, @everywhere, @both(mask, able))
  for id in matchup.fighters[actor].abilities { @try_ability(actor, matchup.book.abilities[id]) }

  // A mask that's on is -1.
  for _, turns in effects {
    @code.store(turns, mask, @code.compute(:add, turns, @is_positive(turns)))
  }

  @code.store(@running, mask, @both(@is_side_standing(:heroes), @is_side_standing(:monsters)))
  @code.end_skip(skip)
}

fn Compiler.is_side_standing(edit self, side: Side) -> Row {
  var any_hp = @nowhere
  for seat in @matchup.seats(side) { any_hp = @either(any_hp, @bodies[seat].hp) }
  @is_positive(any_hp)
}

fn Compiler.try_ability(edit self, actor: Seat, ability: Ability) {
  var ready = @undecided
  uses_left = ability.uses.map(uses => @code.state(uses))
  if uses_left is some(row) { ready = @both(ready, @is_positive(row)) }
  resting_until = ability.cooldown.map(_ => @code.state(0))
  if resting_until is some(row) { ready = @both(ready, @code.compute(:less, row, @round)) }

  skip = @code.skip_unless(ready)
  candidates = @candidates(actor, ability, ready)
  var used = @nowhere
  for candidate in candidates { used = @either(used, candidate.mask) }

  // From here on, every store and roll is under `used` or a part of it.
  skip_use = @code.skip_unless(used)
  pick = ability.aim?.pick else Pick.every
  targets = @pick(pick, candidates, used)
  if uses_left is some(row) {
    @code.store(row, used, @code.compute_with(:subtract, row, 1))
  }

  if ability.cooldown is some(turns) and resting_until is some(row) {
    @code.store(row, used, @code.compute(:add, @round, @number(turns, alone(actor), used)))
  }

  if pick is :every {
    for target in targets {
      @perform(ability.actions, @against(actor, target.seat), target.mask)
    }
  } else {
    @perform(ability.actions, Scene { actor, targets }, used)
  }

  // This comes last, since `used` may be the very row that it changes.
  @code.store(@undecided, used, @nowhere)
  @code.end_skip(skip_use)
  @code.end_skip(skip)
}

fn Compiler.candidates(edit self, actor: Seat, ability: Ability, ready: Row) -> List<Choice> {
  seats: List<Seat> = if ability.aim is some(aim) {
    @matchup.team_of(actor, aim.team)
  } else {
    [actor]
  }

  seats.map(seat => {
    var mask = if seat == actor { ready } else { @both(ready, @is_standing(seat)) }
    if ability.when is some(when) {
      mask = @both(mask, @condition(when, @against(actor, seat), mask))
    }

    Choice { seat, mask }
  })
}

// Narrows the candidates' masks, so that each lane has one target unless the pick is `every`.
fn Compiler.pick(edit self, pick: Pick, candidates: [Choice], used: Row) -> List<Choice> {
  match pick {
    :every => candidates
    :first => @first_of(candidates)
    :last => @first_of(candidates.reversed())
    :weakest => @first_of(@by_hp(candidates, :min, bestiary.max_number))
    :strongest => @first_of(@by_hp(candidates, :max, 0))
    :random => {
      var count = @code.constant(0)
      for candidate in candidates { count = @code.compute(:subtract, count, candidate.mask) }
      var left = @code.roll(used, 1, count)
      candidates.map(candidate => {
        left = @code.compute(:add, left, candidate.mask)
        Choice { ..candidate, mask: @both(candidate.mask, @code.compute_with(:equal, left, 0)) }
      })
    }
  }
}

fn Compiler.first_of(edit self, candidates: [Choice]) -> List<Choice> {
  var earlier = @nowhere
  candidates.map(candidate => {
    mask = @unless(candidate.mask, earlier)
    earlier = @either(earlier, candidate.mask)
    Choice { ..candidate, mask }
  })
}

// Keeps the candidates with the least or the most hit points.
fn Compiler.by_hp(edit self, candidates: [Choice], extreme: Operation, start: Int) -> List<Choice> {
  if candidates.size == 1 { return candidates }
  var best = @code.constant(start)
  for candidate in candidates {
    best =
      @code.select(candidate.mask, @code.compute(extreme, best, @bodies[candidate.seat].hp), best)
  }

  candidates.map(candidate => {
    is_best = @code.compute(:equal, @bodies[candidate.seat].hp, best)
    Choice { ..candidate, mask: @both(candidate.mask, is_best) }
  })
}
