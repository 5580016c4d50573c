// Compiles a matchup to masked steps. Where the plain interpreter decides whether to do something,
// this works out a mask of the battles that do it.
part compiler_actions, compiler_paths

import ./bestiary {
  Ability, Action, Aim, Condition, EffectId, Fighter, KindId, Number, Pick, Stat, Team, Traits, Who,
  certain,
}
import ./binary { Binary }
import ./circuit { Circuit, Wire, off, on }
import ./layout { Gauge, Layout, Track }
import ./matchup { Matchup, Seat, Side }
import ./program { Program }
import ./row { Place }
import ./signals { Signals }
import ./targets { Column }

// The steps before `lap` roll initiative. The rest are a lap: each hero's turn, then each
// monster's. The row `always` has to be turned on before they run.
pub data Compiled {
  program: Program,
  lap: Size,
  always: Place,
  layout: Layout,
  initiative_lead: Int,  // What the heroes add to their roll, less what the monsters do.
}

type Compiler {
  matchup: read Matchup,
  layout: read Layout,
  code: Circuit,
  waiting: Place,         // The battles that sit out the heroes' part of their first lap.
  playing: Place,         // The battles in which the fighter whose turn it is began it standing.
  undecided: Place,       // Those of them in which it hasn't yet found an ability.
  used: Place,            // For each of its abilities, the battles in which it uses that one.
  masks: Place,           // For each seat, the battles in which that fighter is a target.
  hurt: List<Side> = [],  // The sides that could have been hurt in this turn.
}

pub fn compile(matchup: Matchup) -> Compiled {
  layout = Layout(matchup)
  var code = Circuit(layout.end)
  var compiler = Compiler {
    matchup,
    layout,
    waiting: code.keep(1),
    playing: code.keep(1),
    undecided: code.keep(1),
    used: code.keep(matchup.fighters.map(fighter => fighter.abilities.size).max() else 0),
    masks: code.keep(matchup.fighters.size),
    code,
  }

  compiler.roll_initiative()
  (lap, always) = (compiler.code.here(), compiler.code.always())
  compiler.lap()
  program = compiler.code.finish()
  initiative_lead = best_initiative(matchup, :heroes) - best_initiative(matchup, :monsters)
  Compiled { program, lap, always, layout, initiative_lead }
}

fn best_initiative(matchup: Matchup, side: Side) -> Int {
  matchup.seats(side).map(seat => matchup.fighters[seat].initiative).max()
    else panic("the parser gives each side a fighter")
}

fn Compiler.initiative(edit self, side: Side, edit path: Path) -> Binary {
  best = binary.constant(best_initiative(@matchup, side))
  binary.add(edit @code, @roll(edit path, path.mask, 1, 20), best)
}

fn Compiler.roll_initiative(edit self) {
  running = @code.read(@layout.running)
  var path = Path { mask: running }
  heroes = @initiative(:heroes, edit path)
  monsters = @initiative(:monsters, edit path)
  tied = binary.equal(edit @code, heroes, monsters)
  coin = @roll(edit path, @code.both(running, tied), 1, 2)
  wins_toss = binary.equal(edit @code, coin, binary.constant(1))
  first = @code.select(tied, wins_toss, binary.less(edit @code, monsters, heroes))
  @code.write(@layout.heroes_first, first)
}

// The sides alternate in every battle, so all lanes share one lap. Where the monsters go first, the
// heroes sit out the first one, and rounds begin halfway through.
fn Compiler.lap(edit self) {
  (running, heroes_first) = (@layout.running, @layout.heroes_first)
  has_begun = binary.less(edit @code, binary.constant(0), @round(0))
  is_held = @code.inverse(@code.either(has_begun, @code.read(heroes_first)))
  @code.write(@waiting, @code.both(@code.read(running), is_held))
  @code.write(running, @code.unless(@code.read(running), is_held))
  @begin_round(@code.read(heroes_first))
  for seat in @layout.lineup(:heroes).seats { @turn(seat) }

  @code.write(running, @code.either(@code.read(running), @code.read(@waiting)))
  @begin_round(@code.inverse(@code.read(heroes_first)))
  for seat in @layout.lineup(:monsters).seats { @turn(seat) }
}

fn Compiler.round(edit self, earliest: Int) -> Binary {
  claim @code.extends(old @code)
  claim every lane: Signals {
    round = round_in(old @code, @layout, lane)
    if @code.gives(lane) and earliest <= round <= @matchup.round_limit { result.shows(lane, round) }
  }

  binary.of(0, @code.read_bits(@layout.round, @layout.round_bits), earliest, @matchup.round_limit)
}

spec fn round_in(code: Circuit, layout: Layout, lane: Signals) -> Int {
  code.number_left(lane, layout.round, layout.round_bits)
}

fn Compiler.begin_round(edit self, mask: Wire) {
  require @layout.running < @layout.round, 0 <= @layout.round_bits < 63
  require @matchup.round_limit < 1 << @layout.round_bits

  // A battle that's due a round stops if it has had its last, and otherwise counts one more.
  claim every lane: Signals {
    (round, limit) = (round_in(old @code, @layout, lane), @matchup.round_limit)
    goes_on = (old @code).leaves(lane, @layout.running) and not (lane.at(mask) and round == limit)
    if @code.gives(lane) and round <= limit {
      @code.leaves(lane, @layout.running) == goes_on
        and round_in(@code, @layout, lane) == round + Int(goes_on and lane.at(mask))
    }
  }

  // Nobody falls by that, so a fight that's undecided is left a draw.
  claim every lane: Signals {
    every place: Int {
      place == @layout.running
        or @layout.round <= place < @layout.round + @layout.round_bits
        or @code.leaves(lane, place) == (old @code).leaves(lane, place)
    }
  }

  at_limit = binary.at_most(edit @code, binary.constant(@matchup.round_limit), @round(0))
  running = @code.unless(@code.read(@layout.running), @code.both(mask, at_limit))
  @code.write(@layout.running, running)
  count_up(edit @code, @layout.round, @layout.round_bits, @code.both(running, mask))
}

fn count_up(edit code: Circuit, first: Place, size: Int, mask: Wire) {
  claim code.follows(old code)
  claim every lane: Signals { code.same_but(old code, lane, first, size) }
  claim every lane: Signals {
    sum = (old code).number_left(lane, first, size) + Int(lane.at(mask))
    if code.gives(lane) and sum < 1 << size { code.number_left(lane, first, size) == sum }
  }

  next = code.sum(code.read_bits(first, size), binary.zeros(size), mask)
  prove every lane: Signals { lane.number(next[..size]) == lane.low(next, size) }
  code.write_bits(first, next[..size])
}

fn Compiler.turn(edit self, actor: Seat) {
  (matchup, layout) = (@matchup, @layout)
  body = layout.bodies[actor]
  skip = @code.skip_unless(layout.running, body.hp.first)
  @code.write(@playing, @code.both(@code.read(layout.running), @code.read(body.hp.first)))
  @each_turn(actor, matchup.fighters[actor].traits.each_turn, @playing)
  for effect, turns in body.effects {
    @each_turn(actor, matchup.book.effects[effect].traits.each_turn, turns.first)
  }

  choices = @decide(actor)
  for rest in body.rests {
    if rest is some(turns) { @count_down(turns, @playing) }
  }

  for choice in choices {
    if body.uses[choice.slot] is some(uses) { @count_down(uses, choice.used) }
  }

  @pick_targets(choices)
  @act(actor, choices)
  for _, turns in body.effects { @count_down(turns, @playing) }
  for side in replace(edit @hurt, []) {
    @code.step(:any(layout.running, layout.running, layout.lineup(side).hp.column))
  }

  @code.end_skip(skip)
}

fn Compiler.each_turn(edit self, actor: Seat, actions: [Action], has_it: Place) {
  if actions.is_empty() { return }
  skip = @code.skip_unless(@playing, has_it)
  standing = @code.both(@code.read(@playing), @code.read(@layout.bodies[actor].hp.first))
  var path = Path { mask: @code.both(standing, @code.read(has_it)) }
  @perform(actions, alone(actor), edit path)
  @commit([path])
  @code.end_skip(skip)
}

// The battle's count in a gauge, if the block were to end now.
spec fn count_in(code: Circuit, gauge: Gauge, lane: Signals) -> Int {
  if code.leaves(lane, gauge.first) {
    1 + code.number_left(lane, gauge.first + 1, gauge.bits())
  } else {
    0
  }
}

fn Compiler.count_down(edit self, gauge: Gauge, mask: Place) {
  // The count drops by 1 in the mask's battles, unless it's 0, and nothing else changes.
  claim @code.follows(old @code)
  claim every lane: Signals { @code.same_but(old @code, lane, gauge.first, gauge.size()) }
  claim every lane: Signals {
    if @code.gives(lane) {
      count_in(@code, gauge, lane)
        == max(count_in(old @code, gauge, lane) - Int((old @code).leaves(lane, mask)), 0)
    }
  }

  var borrow = @code.read(mask)
  for at in 0..gauge.bits() {
    invariant every lane: Signals { @code.same_but(old @code, lane, gauge.first + 1, at) }
    invariant every lane: Signals {
      if @code.gives(lane) {
        @code.number_left(lane, gauge.first + 1, at) - row.worth(lane.at(borrow), at)
          == (old @code).number_left(lane, gauge.first + 1, at)
            - Int((old @code).leaves(lane, mask))
      }
    }

    place = gauge.first + 1 + u32(at)
    bit = @code.read(place)
    @code.write(place, @code.differ(bit, borrow))
    borrow = @code.unless(borrow, bit)
  }

  @code.write(gauge.first, @code.unless(@code.read(gauge.first), borrow))
}

// An ability that some battles may use. `pick` is none if there's only one fighter that it could be
// aimed at. `has_candidates` says that its condition has already chosen those.
type Choice {
  slot: Size,
  ability: read Ability,
  used: Place,
  side: Side,
  target: Subject,
  pick: Pick?,
  has_candidates: Bool,
}

fn Compiler.masks_of(self, side: Side) -> Column {
  seats = @layout.lineup(side).seats
  Column { first: @masks + u32(seats[0]), stride: 1, fighters: u32(seats.size) }
}

// Finds the ability that each battle uses. No battle uses two.
fn Compiler.decide(edit self, actor: Seat) -> List<Choice> {
  (matchup, layout) = (@matchup, @layout)
  body = layout.bodies[actor]
  skips = @has_trait(:seat(actor), Path {}, traits => traits.skips_turn)
  var undecided = @code.unless(@code.both(@code.read(@playing), @code.read(body.hp.first)), skips)
  var choices = List<Choice>(), path = Path {}
  for slot in 0..body.uses.size {
    var ready = undecided
    if body.uses[slot] is some(uses) { ready = @code.both(ready, @code.read(uses.first)) }
    if body.rests[slot] is some(rest) { ready = @code.unless(ready, @code.read(rest.first)) }
    if ready == off { continue }

    choice = choice_of(matchup, actor, slot, @used + u32(slot))
    if choice.has_candidates {
      @code.write(choice.used, ready)
      @code.write(@undecided, undecided)
      @find_candidates(
        actor,
        choice,
        choices.any(earlier => earlier.has_candidates and earlier.side == choice.side),
      )
      undecided = @code.read(@undecided)
      path = Path {}  // That began a new block, which has no rolls yet.
    } else {
      // Both sides have somebody standing, so there's always a target.
      scene = Scene { actor, target: choice.target }
      used = @code.both(ready, @when(choice.ability, scene))
      if used == off { continue }
      @code.write(choice.used, used)
    }

    @roll_chance(choice, edit path)
    undecided = @code.unless(undecided, @code.read(choice.used))
    choices.push(choice)
  }

  choices
}

// Turns `used` off in the battles that pass over the ability. Only those where it's on roll, so a
// false condition leaves the dice alone.
fn Compiler.roll_chance(edit self, choice: Choice, edit path: Path) {
  if choice.ability.chance == certain { return }
  usable = @code.read(choice.used)
  rolled = @roll(edit path, usable, 1, 100)
  is_lucky = binary.at_most(edit @code, rolled, binary.constant(choice.ability.chance))
  @code.write(choice.used, @code.both(usable, is_lucky))
}

fn choice_of(matchup: Matchup, actor: Seat, slot: Size, used: Place) -> Choice {
  ability = matchup.book.abilities[matchup.fighters[actor].abilities[slot]]
  side = matchup.side_of_team(actor, ability.aim?.team else Team.allies)
  seats: List<Seat> = if ability.aim is none { [actor] } else { matchup.seats(side) }
  is_open = seats.size > 1
  Choice {
    slot,
    ability,
    used,
    side,
    target: if is_open { :picked(side) } else { :seat(seats[0]) },
    pick: if is_open { ability.aim?.pick } else { none },
    has_candidates: is_open and ability.when is some(when) and is_about_target(when),
  }
}

fn Compiler.when(edit self, ability: Ability, scene: Scene) -> Wire {
  var path = Path {}
  if ability.when is some(when) { @condition(when, scene, edit path, on) } else { on }
}

// Sets the side's masks where `used` is on, and turns that off where there's no candidate.
fn Compiler.find_candidates(edit self, actor: Seat, choice: Choice, are_masks_taken: Bool) {
  layout = @layout
  skip = @code.skip_unless(choice.used, choice.used)
  ready = if are_masks_taken { @code.read(choice.used) } else { on }
  for seat in layout.lineup(choice.side).seats {
    meets = @when(choice.ability, Scene { actor, target: :seat(seat) })
    is_candidate = @code.both(@code.read(layout.bodies[seat].hp.first), meets)
    mask = @masks + u32(seat)
    @code.write(mask, @code.select(ready, is_candidate, @code.read(mask)))
  }

  @code.step(:any(choice.used, choice.used, @masks_of(choice.side)))
  @code.end_skip(skip)
}

// Returns a row with the battles that use any of these, which lasts until the next block.
fn Compiler.group(edit self, choices: [Choice]) -> Place? {
  if choices.size <= 1 { return choices.first()?.used }
  var union = off
  for choice in choices { union = @code.either(union, @code.read(choice.used)) }
  place = @code.spare(1)
  @code.write(place, union)
  place
}

// Narrows the masks, so that each lane has one target unless its pick is `every`.
fn Compiler.pick_targets(edit self, choices: [Choice]) {
  var steps = List<program.Step>()
  for side in Side.all {
    aimed = choices.filter(choice => choice.side == side and choice.pick is not none)
    Column { first: masks, fighters, .. } = @masks_of(side)
    hp = @layout.lineup(side).hp.column
    if @group(aimed.filter(choice => not choice.has_candidates)) is some(group) {
      steps.push(:offer(masks, group, hp))
    }

    for pick in Pick.all {
      if pick is :every { continue }
      group = @group(aimed.filter(choice => choice.pick == pick)) else continue
      match pick {
        :weakest | :strongest if hp.stride > 1 =>
          steps.append(by_hp(masks, group, hp, pick is :strongest))
        :random => {
          spare = @code.spare(fighters.bit_width())
          steps.push(:keep_random(masks, group, fighters, spare))
        }
        :last => steps.push(:keep_last(masks, group, fighters))
        else => steps.push(:keep_first(masks, group, fighters))
      }
    }
  }

  @code.end_block()
  for step in steps { @code.step(step) }
}

fn by_hp(masks: Place, group: Place, hp: Column, wants_most: Bool) -> List<program.Step> {
  bits = hp.stride - 1
  low_bits = min(bits, targets.most_rows)
  var steps = List<program.Step>()
  for bit in reverse low_bits..bits {
    steps.push(:prefer(masks, group, Column { ..hp, first: hp.first + 1 + bit }, wants_most))
  }

  low = Column { ..hp, first: hp.first + 1 }
  steps + [:keep_extreme(masks, group, low, u8(low_bits), wants_most)]
}

// The abilities that have one target share a block, and so their draws and the target's rows. The
// last is usually all that a fighter has left, so it also has a cheaper block to itself.
fn Compiler.act(edit self, actor: Seat, choices: [Choice]) {
  singles = choices.filter(choice => choice.pick != Pick.every)
  if singles.last() is some(last) {
    if @group(singles[..singles.size - 1]) is some(others) {
      skip = @code.skip_unless(others, others)
      paths = singles.map(choice => @use(actor, choice))
      @code.write(last.used, off)
      @commit(paths)
      @code.end_skip(skip)
    }

    skip = @code.skip_unless(last.used, last.used)
    @commit([@use(actor, last)])
    @code.end_skip(skip)
  }

  for choice in choices {
    if choice.pick == Pick.every { @act_on_every(actor, choice) }
  }
}

fn Compiler.use(edit self, actor: Seat, choice: Choice) -> Path {
  var path = Path { mask: @code.read(choice.used) }

  // A lone candidate still takes a roll.
  if choice.pick is none and choice.ability.aim?.pick == Pick.random {
    _ = @roll(edit path, path.mask, 1, 1)
  }

  @rest(actor, choice, edit path)
  @perform(choice.ability.actions, Scene { actor, target: choice.target }, edit path)
  path
}

fn Compiler.act_on_every(edit self, actor: Seat, choice: Choice) {
  layout = @layout
  skip = @code.skip_unless(choice.used, choice.used)
  var resting = Path { mask: @code.read(choice.used) }
  @rest(actor, choice, edit resting)
  @commit([resting])
  for seat in layout.lineup(choice.side).seats {
    mask = @masks + u32(seat)
    skip_target = @code.skip_unless(choice.used, mask)
    var path = Path { mask: @code.both(@code.read(choice.used), @code.read(mask)) }
    scene = Scene { actor, target: :seat(seat), may_have_fallen: true }
    @perform(choice.ability.actions, scene, edit path)
    @commit([path])
    @code.end_skip(skip_target)
  }

  @code.end_skip(skip)
}

fn Compiler.rest(edit self, actor: Seat, choice: Choice, edit path: Path) {
  formula = choice.ability.cooldown else return
  turns = @number(formula, alone(actor), edit path, path.mask)
  gauge = @layout.bodies[actor].rests[choice.slot] else return
  is_resting = binary.less(edit @code, binary.constant(0), turns)
  change = Change { mask: on, is_on: is_resting, value: turns.within(1, gauge.most) }
  @record(edit path, Cell { subject: :seat(actor), part: :rest(choice.slot) }, change)
}
