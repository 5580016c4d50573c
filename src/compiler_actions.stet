// Compiles actions, conditions and numbers.
part of compiler

// A fighter, and the battles in which it's the one that's meant.
type Choice { seat: Seat, mask: Row }

// The target can differ from lane to lane. Each lane that's in play has exactly one of `targets`.
type Scene { actor: Seat, targets: List<Choice> = [], locals: List<Row> = [] }

fn alone(actor: Seat) -> Scene { Scene { actor } }

fn Compiler.against(self, actor: Seat, seat: Seat) -> Scene {
  Scene { actor, targets: [Choice { seat, mask: @everywhere }] }
}

// Returns who is meant, within `mask`.
fn Compiler.subjects(edit self, who: Who, scene: Scene, mask: Row) -> List<Choice> {
  if who is :actor { return [Choice { seat: scene.actor, mask }] }
  if scene.targets is [only] { return [Choice { seat: only.seat, mask }] }
  scene.targets.map(target => Choice { ..target, mask: @both(mask, target.mask) })
}

fn Compiler.perform(edit self, actions: [Action], outer: Scene, mask: Row) {
  if actions.is_empty() or @code.is_never(mask) { return }
  skip = @code.skip_unless(mask)
  var scene = copy outer
  for action in actions {
    match action {
      :let(value) => scene.locals.push(@code.snapshot(@number(value, scene, mask)))
      :damage(who, formula, kind) => {
        amount = @code.compute_with(:max, @number(formula, scene, mask), 0)
        for subject in @subjects(who, scene, mask) { @damage(subject, amount, kind) }
      }
      :heal(who, formula) => {
        amount = @code.compute_with(:max, @number(formula, scene, mask), 0)
        for subject in @subjects(who, scene, mask) { @heal(subject, amount) }
      }
      :apply(effect, who, formula) => {
        turns = @number(formula, scene, mask)
        for subject in @subjects(who, scene, @both(mask, @is_positive(turns))) {
          @apply(subject, effect, @code.compute_with(:add, turns, Int(subject.seat == scene.actor)))
        }
      }
      :remove(effect, who) => for subject in @subjects(who, scene, mask) {
        row = @bodies[subject.seat].effects.get(effect) else continue
        @code.store(row, subject.mask, @code.constant(0))
      }
      :branch(condition, then, otherwise) => {
        holds = @condition(condition, scene, mask)
        @perform(then, scene, @both(mask, holds))
        if not otherwise.is_empty() { @perform(otherwise, scene, @unless(mask, holds)) }
      }
    }
  }

  @code.end_skip(skip)
}

fn Compiler.damage(edit self, subject: Choice, rolled: Row, kind: KindId?) {
  var amount = rolled, mask = subject.mask
  if kind is some(id) {
    mask = @unless(mask, @has_trait(subject.seat, traits => traits.immune_to.has(id)))
    amount =
      @adjust(amount, :add, amount, @has_trait(subject.seat, traits => traits.weak_to.has(id)))
    is_resistant = @has_trait(subject.seat, traits => traits.resists.has(id))
    amount = @adjust(amount, :shift_right, @code.constant(1), is_resistant)
  }

  hp = @bodies[subject.seat].hp
  @code.store(hp, mask, @code.compute_with(:max, @code.compute(:subtract, hp, amount), 0))
}

// Applies the operation to `amount` only where the mask is on.
fn Compiler.adjust(edit self, amount: Row, operation: Operation, operand: Row, mask: Row) -> Row {
  if @code.is_never(mask) { return amount }
  @code.select(mask, @code.compute(operation, amount, operand), amount)
}

fn Compiler.heal(edit self, subject: Choice, amount: Row) {
  (hp, max_hp) = (@bodies[subject.seat].hp, @matchup.fighters[subject.seat].max_hp)
  healed = @code.compute_with(:min, @code.compute(:add, hp, amount), max_hp)
  @code.store(hp, @both(subject.mask, @is_standing(subject.seat)), healed)
}

fn Compiler.apply(edit self, subject: Choice, effect: EffectId, turns: Row) {
  row = @bodies[subject.seat].effects.get(effect) else return
  is_warded = @has_trait(subject.seat, traits => traits.wards_off.has(effect))
  mask = @unless(@both(subject.mask, @is_standing(subject.seat)), is_warded)
  @code.store(row, mask, @code.compute(:max, row, turns))
}

// Returns the battles in which a fighter has a trait, by nature or from an effect.
fn Compiler.has_trait(edit self, seat: Seat, holds: fn(Traits) -> Bool) -> Row {
  if holds(@matchup.fighters[seat].traits) { return @everywhere }
  var mask = @nowhere
  for effect, turns in copy @bodies[seat].effects {
    if holds(@matchup.book.effects[effect].traits) { mask = @either(mask, @is_positive(turns)) }
  }

  mask
}

// The answer only means something where `mask` is on, and dice are only rolled there.
fn Compiler.condition(edit self, condition: Condition, scene: Scene, mask: Row) -> Row {
  match condition {
    :has(who, effect) => @is_positive(@read_fact(who, scene, :turns_of(effect)))
    :negated(inner) => @unless(@everywhere, @condition(inner, scene, mask))
    :both(left, right) => {
      so_far = @both(mask, @condition(left, scene, mask))
      @both(so_far, @condition(right, scene, so_far))
    }
    :either(left, right) => {
      so_far = @condition(left, scene, mask)
      @either(so_far, @condition(right, scene, @unless(mask, so_far)))
    }
    :compare(comparison, left, right) => {
      x = @number(left, scene, mask)
      y = @number(right, scene, mask)
      match comparison {
        :less => @code.compute(:less, x, y)
        :at_most => @code.compute(:at_most, x, y)
        :equal => @code.compute(:equal, x, y)
        :unequal => @code.compute(:unequal, x, y)
        :at_least => @code.compute(:at_most, y, x)
        :greater => @code.compute(:less, y, x)
      }
    }
  }
}

table operation_for(operator: bestiary.Operator) -> Operation {
  :add      => :add
  :subtract => :subtract
  :multiply => :multiply
  :divide   => :divide
  :min      => :min
  :max      => :max
}

fn Compiler.number(edit self, number: Number, scene: Scene, mask: Row) -> Row {
  match number {
    :literal(value) => @code.constant(value)
    :local(slot) => scene.locals[slot]
    :round => @round
    :dice(count, sides) => @code.roll(mask, count, @code.constant(sides))
    :stat(who, stat) => @read_fact(who, scene, :stat(stat))
    :standing(team) => {
      var count = @code.constant(0)
      for seat in @matchup.team_of(scene.actor, team) {
        count = @code.compute(:subtract, count, @is_standing(seat))
      }

      count
    }
    :arithmetic(operator, left, right, _) => {
      x = @number(left, scene, mask)
      y = @number(right, scene, mask)
      @code.compute(operation_for(operator), x, y)
    }
  }
}

type Fact = stat(Stat) | turns_of(EffectId)

// Reads a fact about every fighter who could be meant, and keeps the right one in each lane.
fn Compiler.read_fact(edit self, who: Who, scene: Scene, fact: Fact) -> Row {
  if who is :actor { return @fact(scene.actor, fact) }
  var value = @fact(scene.targets[0].seat, fact)
  for target in scene.targets[1..] {
    value = @code.select(target.mask, @fact(target.seat, fact), value)
  }

  value
}

fn Compiler.fact(edit self, seat: Seat, fact: Fact) -> Row {
  match fact {
    :turns_of(effect) => @bodies[seat].effects.get(effect) else @code.constant(0)
    :stat(:hp) => @bodies[seat].hp
    :stat(:max_hp) => @code.constant(@matchup.fighters[seat].max_hp)
    :stat(stat) => {
      var total = @code.constant(@matchup.fighters[seat].traits.bonus(stat))
      for effect, turns in copy @bodies[seat].effects {
        bonus = @matchup.book.effects[effect].traits.bonus(stat)
        if bonus == 0 { continue }
        total = @code.compute(:add, total, @both(@is_positive(turns), @code.constant(bonus)))
      }

      total
    }
  }
}
