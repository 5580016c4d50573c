// Compiles actions, conditions and numbers.
part of compiler

import ./dice

// Both fighters were standing when the block began, unless the actor `may_have_fallen`.
type Scene {
  actor: Seat,
  target: Subject,
  locals: List<Binary> = [],
  may_have_fallen: Bool = false,
}

fn alone(actor: Seat) -> Scene { Scene { actor, target: :seat(actor) } }

fn Scene.subject(self, who: Who) -> Subject {
  if who is :actor { :seat(@actor) } else { @target }
}

fn Compiler.perform(edit self, actions: [Action], outer: Scene, edit path: Path) {
  if path.mask == off { return }
  var scene = copy outer
  for action in actions {
    match action {
      :let(value) => scene.locals.push(@number(value, scene, edit path, path.mask))
      :damage(who, formula, kind) =>
        @damage(scene.subject(who), @amount(formula, scene, edit path), kind, scene, edit path)
      :heal(who, formula) =>
        @heal(scene.subject(who), @amount(formula, scene, edit path), scene, edit path)
      :apply(effect, who, formula) => {
        turns = @number(formula, scene, edit path, path.mask)
        @apply(scene.subject(who), effect, turns, scene, edit path)
      }
      :remove(effect, who) => {
        cell = Cell { subject: scene.subject(who), part: :effect(effect) }
        if @gauge(cell) is none { continue }
        @change(edit path, scene, cell, Change { mask: on, is_on: off, value: binary.constant(1) })
      }
      :branch(condition, then, otherwise) => {
        holds = @condition(condition, scene, edit path, path.mask)
        var yes = Path { ..path, mask: @code.both(path.mask, holds) }
        var no = Path { ..path, mask: @code.unless(path.mask, holds) }
        @perform(then, scene, edit yes)
        @perform(otherwise, scene, edit no)
        path.changes = @join(holds, yes, no)
        path.rolls = max(yes.rolls, no.rolls)
      }
    }
  }
}

fn Compiler.amount(edit self, formula: Number, scene: Scene, edit path: Path) -> Binary {
  rolled = @number(formula, scene, edit path, path.mask)
  binary.most(edit @code, rolled, binary.constant(0))
}

fn Compiler.was_standing(edit self, subject: Subject, scene: Scene) -> Wire {
  if scene.may_have_fallen and subject == Subject.seat(scene.actor) {
    @was_on(Cell { subject, part: :hp })
  } else {
    on
  }
}

fn Compiler.is_standing(edit self, subject: Subject, scene: Scene, path: Path) -> Wire {
  @code.both(@was_standing(subject, scene), @health(subject, path).0)
}

fn Compiler.damage(
  edit self,
  subject: Subject,
  rolled: Binary,
  kind: KindId?,
  scene: Scene,
  edit path: Path,
) {
  var amount = binary.rebased(edit @code, rolled, 0), mask = on
  if kind is some(id) {
    mask = @code.inverse(@has_trait(subject, path, traits => traits.immune_to.has(id)))
    is_weak = @has_trait(subject, path, traits => traits.weak_to.has(id))
    resists = @has_trait(subject, path, traits => traits.resists.has(id))
    doubled = binary.of(0, [off] + amount.bits, 2 * amount.low, 2 * amount.high)
    halved = binary.of(0, amount.bits[min(1, amount.bits.size)..], amount.low / 2, amount.high / 2)
    amount = binary.select(edit @code, @code.unless(resists, is_weak), halved, amount)
    amount = binary.select(edit @code, @code.unless(is_weak, resists), doubled, amount)
  }

  cell = Cell { subject, part: :harm }
  earlier = @value(cell, path)
  @change(edit path, scene, cell, Change { mask, value: binary.add(edit @code, earlier, amount) })
}

fn Compiler.heal(edit self, subject: Subject, amount: Binary, scene: Scene, edit path: Path) {
  mask = @is_standing(subject, scene, path)
  (_, hp) = @health(subject, path)
  most = @natural(subject, fighter => fighter.max_hp)
  value = binary.least(edit @code, binary.add(edit @code, hp, amount), most)
  @change(edit path, scene, Cell { subject, part: :hp }, Change { mask, value })
  harm = Cell { subject, part: :harm }
  if path.changes.has(harm) {
    @change(edit path, scene, harm, Change { mask, value: binary.constant(0) })
  }
}

fn Compiler.apply(
  edit self,
  subject: Subject,
  effect: EffectId,
  turns: Binary,
  scene: Scene,
  edit path: Path,
) {
  cell = Cell { subject, part: :effect(effect) }
  gauge = @gauge(cell) else return
  lasts = binary.less(edit @code, binary.constant(0), turns)
  is_warded = @has_trait(subject, path, traits => traits.wards_off.has(effect))
  mask = @code.unless(@code.both(lasts, @is_standing(subject, scene, path)), is_warded)

  // The turn that's in progress doesn't count, though its end takes one off.
  is_own = match subject {
    :seat(seat) => if seat == scene.actor { on } else { off }
    :picked(_) => @is_self_picked(scene)
  }

  given = binary.add(edit @code, turns.within(1, turns.high), binary.of(0, [is_own], 0, 1))
    .within(1, gauge.most)
  longest = binary.most(edit @code, given, @value(cell, path))
  value = binary.select(edit @code, @is_on(cell, path), longest, given)
  @change(edit path, scene, cell, Change { mask, value })
}

// Returns something that's fixed for each fighter.
fn Compiler.natural(edit self, subject: Subject, amount: fn(Fighter) -> Int) -> Binary {
  matchup = @matchup
  seats: List<Seat> = match subject {
    :seat(seat) => return binary.constant(amount(matchup.fighters[seat]))
    :picked(side) => @layout.lineup(side).seats
  }

  values = seats.map(seat => amount(matchup.fighters[seat]))
  (low, high) = (values.min() else 0, values.max() else 0)
  var bits = List.filled((high - low).bit_width(), off)
  for run in seats.chunks_by(seat => matchup.fighters[seat].name[..]) {
    extra = amount(matchup.fighters[run[0]]) - low
    if extra == 0 { continue }
    masks = Column { first: @masks + u32(run[0]), stride: 1, fighters: u32(run.size) }
    is_picked = @code.read(if run.size == 1 { masks.first } else { @code.fetch(:any(masks)) })
    for at, edit bit in bits {
      if (extra >> at) & 1 == 1 { bit = @code.either(bit, is_picked) }
    }
  }

  binary.of(low, bits, low, high)
}

// Returns, for each effect that gives some of a trait, where the fighter has it and how much it
// gives.
fn Compiler.boosts(
  edit self,
  subject: Subject,
  path: Path,
  amount: fn(Traits) -> Int,
) -> List<(Wire, Int)> {
  (book, layout) = (@matchup.book, @layout)
  effects = match subject {
    :seat(seat) => layout.bodies[seat].effects.keys()
    :picked(side) => layout.lineup(side).effects.keys()
  }

  effects.filter_map(effect => {
    boost = amount(book.effects[effect].traits)
    if boost == 0 {
      none
    } else {
      (@is_on(Cell { subject, part: :effect(effect) }, path), boost)
    }
  })
}

// Returns the battles in which a fighter has a trait, by nature or from an effect.
fn Compiler.has_trait(edit self, subject: Subject, path: Path, holds: fn(Traits) -> Bool) -> Wire {
  by_nature = @natural(subject, fighter => Int(holds(fighter.traits)))
  var mask = binary.bits_above(edit @code, by_nature, 0, 1)[0]
  for (has_it, _) in @boosts(subject, path, traits => Int(holds(traits))) {
    mask = @code.either(mask, has_it)
  }

  mask
}

fn Compiler.stat(edit self, subject: Subject, stat: Stat, scene: Scene, path: Path) -> Binary {
  match stat {
    :hp => {
      is_standing = @is_standing(subject, scene, path)
      binary.select(edit @code, is_standing, @health(subject, path).1, binary.constant(0))
    }
    :max_hp => @natural(subject, fighter => fighter.max_hp)
    :armor | :attack | :power => {
      var total = @natural(subject, fighter => fighter.traits.bonus(stat))
      for (has_it, bonus) in @boosts(subject, path, traits => traits.bonus(stat)) {
        boost = binary.select(edit @code, has_it, binary.constant(bonus), binary.constant(0))
        total = binary.add(edit @code, total, boost)
      }

      total
    }
  }
}

// Counts those who stood when the block began, less those who have fallen since.
fn Compiler.standing(edit self, side: Side, scene: Scene, path: Path) -> Binary {
  hp = @layout.lineup(side).hp.column
  first = @code.fetch(:count(hp))
  var count = binary.of(0, @code.read_bits(first, hp.fighters.bit_width()), 0, hp.fighters)
  var subjects: List<Subject> = [:seat(scene.actor)]
  _ = subjects.push_unique(scene.target)
  for subject in subjects {
    if @side(subject) != side { continue }
    var has_fallen = @code.unless(@was_standing(subject, scene), @health(subject, path).0)
    if subject is :picked(_) {
      has_fallen = @code.unless(has_fallen, @is_self_picked(scene))
    }

    count = binary.subtract(edit @code, count, binary.of(0, [has_fallen], 0, 1))
  }

  count.within(0, count.high)
}

// More dice than this are rolled by one step, which can't share its draws.
const most_shared_dice = 4

fn Compiler.roll(edit self, edit path: Path, mask: Wire, count: Int, sides: dice.Sides) -> Binary {
  if count > most_shared_dice {
    path.rolls += 1
    bits = @code.roll_many(path.rolls - 1, mask, count, sides)
    return binary.of(count, bits, count, count * sides)
  }

  var total = binary.constant(0)
  for _ in 0..count {
    face = binary.of(1, @code.roll(path.rolls, mask, sides), 1, sides)
    total = binary.add(edit @code, total, face)
    path.rolls += 1
  }

  total
}

// The answer only means something where `mask` is on, and dice are only rolled there.
fn Compiler.condition(
  edit self,
  condition: Condition,
  scene: Scene,
  edit path: Path,
  mask: Wire,
) -> Wire {
  match condition {
    :has(who, effect) => @is_on(Cell { subject: scene.subject(who), part: :effect(effect) }, path)
    :negated(inner) => @code.inverse(@condition(inner, scene, edit path, mask))
    :both(left, right) => {
      so_far = @condition(left, scene, edit path, mask)
      @code.both(so_far, @condition(right, scene, edit path, @code.both(mask, so_far)))
    }
    :either(left, right) => {
      so_far = @condition(left, scene, edit path, mask)
      @code.either(so_far, @condition(right, scene, edit path, @code.unless(mask, so_far)))
    }
    :compare(comparison, left, right) => {
      x = @number(left, scene, edit path, mask)
      y = @number(right, scene, edit path, mask)
      match comparison {
        :less => binary.less(edit @code, x, y)
        :at_most => binary.at_most(edit @code, x, y)
        :equal => binary.equal(edit @code, x, y)
        :unequal => @code.inverse(binary.equal(edit @code, x, y))
        :at_least => binary.at_most(edit @code, y, x)
        :greater => binary.less(edit @code, y, x)
      }
    }
  }
}

fn Compiler.number(edit self, number: Number, scene: Scene, edit path: Path, mask: Wire) -> Binary {
  match number {
    :literal(value) => binary.constant(value)
    :local(slot) => scene.locals[slot]
    :round => @round(1)
    :dice(count, sides) => @roll(edit path, mask, count, sides)
    :stat(who, stat) => @stat(scene.subject(who), stat, scene, path)
    :standing(team) => @standing(@matchup.side_of_team(scene.actor, team), scene, path)
    :arithmetic(operator, left, right, _) => {
      x = @number(left, scene, edit path, mask)
      y = @number(right, scene, edit path, mask)
      match operator {
        :add => binary.add(edit @code, x, y)
        :subtract => binary.subtract(edit @code, x, y)
        :multiply => binary.multiply(edit @code, x, y)
        :divide => binary.divide(edit @code, x, y)
        :min => binary.least(edit @code, x, y)
        :max => binary.most(edit @code, x, y)
      }
    }
  }
}

fn is_about_target(condition: Condition) -> Bool {
  match condition {
    :has(who, _) => who is :target
    :negated(inner) => is_about_target(inner)
    :both(left, right) | :either(left, right) => is_about_target(left) or is_about_target(right)
    :compare(_, left, right) => reads_target(left) or reads_target(right)
  }
}

fn reads_target(number: Number) -> Bool {
  match number {
    :stat(who, _) => who is :target
    :arithmetic(_, left, right, _) => reads_target(left) or reads_target(right)
    :literal(_) | :dice(_, _) | :local(_) | :round | :standing(_) => false
  }
}
