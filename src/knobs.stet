// The numbers of a file that a sweep can change, and what the file says once they're changed.
import ./bestiary {
  AbilityId, Bestiary, Chance, EffectId, Encounter, FighterId, Group, Number, Traits, certain,
  lineup, max_number, side_problem,
}
import ./grid { Setting }
import ./matchup { Side }
import ./ranges

// `offset` is the place in the file that it's about, if there is one.
pub data Refusal { reason: Text, offset: Size? = none }

// Puts the knob or the setting that's refused before the reason.
pub fn Refusal.about(self, subject: Str) -> Refusal {
  Refusal { ..self, reason: "{subject}: {@reason}" }
}

type Bonus = armor | attack | power

type Field =
  | hp(FighterId)
  | initiative(FighterId)
  | fighter_bonus(FighterId, Bonus)
  | effect_bonus(EffectId, Bonus)
  | uses(AbilityId)
  | cooldown(AbilityId)
  | chance(AbilityId)
  | count(Side, group: Size)

pub type Knob { pub readonly name: Text, field: Field, pub readonly values: List<Int> }

// A file and the encounter that's swept. A count changes only this copy of the encounter.
pub data Fight { book: Bestiary, encounter: Encounter }

// Reads arguments such as `troll.hp=50..120:30`.
pub fn Fight.knobs(self, arguments: [Text]) -> List<Knob> {
  var knobs = List<Knob>()
  for argument in arguments {
    knob = @knob(argument) catch refusal { fail refusal.about(argument) }
    if knobs.any(earlier => earlier.field == knob.field) {
      fail Refusal { reason: "{knob.name} is given twice" }
    }

    knobs.push(knob)
  }

  knobs
}

fn Fight.knob(self, argument: Str) -> Knob {
  shapeless = Refusal { reason: "expected NAME.FIELD=VALUES, as in troll.hp=50..120:10" }
  (name, some(list)) = argument.cut('=') else fail shapeless
  (owner, some(word)) = name.cut('.') else fail shapeless
  field = if word == "count" { @count_of(owner) } else { @line_of(owner, word) }
  values = grid.values(list) catch problem { fail Refusal { reason: problem.message } }
  Knob { name, field, values }
}

fn Fight.count_of(self, owner: Str) -> Field {
  var found = List<Field>()
  for at, group in @encounter.heroes {
    if group.name == owner { found.push(:count(:heroes, at)) }
  }

  for at, group in @encounter.monsters {
    if group.name == owner { found.push(:count(:monsters, at)) }
  }

  if found is [only] { return only }
  fail Refusal {
    reason: "the `vs` line of {@encounter.name} has to name `{owner}` once, not {found.size} times",
  }
}

fn Fight.line_of(self, owner: Str, word: Str) -> Field {
  cast = lineup(@encounter.heroes) + lineup(@encounter.monsters)
  if @book.fighters.find_where(fighter => fighter.name == owner) is some(id) {
    if not cast.has(id) {
      fail Refusal { reason: "`{owner}` isn't in {@encounter.name}" }
    }

    if word == "hp" { return :hp(id) }
    if word == "initiative" { return :initiative(id) }
    if Bonus.from_name(word) is some(bonus) { return :fighter_bonus(id, bonus) }
    fail Refusal { reason: "a fighter's knobs are hp, armor, attack, power, initiative and count" }
  }

  if @book.effects.find_where(effect => effect.name == owner) is some(id) {
    if Bonus.from_name(word) is some(bonus) { return :effect_bonus(id, bonus) }
    fail Refusal { reason: "an effect's knobs are armor, attack and power" }
  }

  if @book.abilities.find_where(ability => ability.name == owner) is some(id) {
    if not cast.any(fighter => @book.fighters[fighter].abilities.has(id)) {
      fail Refusal { reason: "nobody in {@encounter.name} has `{owner}`" }
    }

    if word == "uses" { return :uses(id) }
    if word == "cooldown" { return :cooldown(id) }
    if word == "chance" { return :chance(id) }
    fail Refusal { reason: "an ability's knobs are uses, cooldown and chance" }
  }

  fail Refusal { reason: "no fighter, effect or ability is named `{owner}`" }
}

// Returns what the parser would make of the file edited to this setting, and fails where it would.
// One knob can make up for another, so the sides and the formulas are checked once all are set.
pub fn Fight.edited(self, knobs: [Knob], setting: Setting) -> Fight {
  require setting.size == knobs.size
  claim if succeeds { 1 <= headcount(result.encounter.heroes) <= 100 }
  claim if succeeds { 1 <= headcount(result.encounter.monsters) <= 100 }

  // Each knob gets its own value whatever is swept beside it, and what isn't swept stays as
  // written.
  claim if succeeds and are_distinct(knobs) {
    every at, knob in knobs { result.number_in(knob.field) == Number.literal(setting[at]) }
  }

  claim if succeeds { result.differs_only_in(knobs, self) }

  var fight = copy self
  for at, knob in knobs {
    invariant if are_distinct(knobs) {
      every done in 0..at {
        fight.number_in(knobs[done].field) == Number.literal(setting[done])
      }
    }

    knob.check(setting[at])
    fight.set(knob.field, setting[at])
  }

  check_side(fight.encounter.heroes)
  check_side(fight.encounter.monsters)
  ranges.check(fight.book) catch mistake {
    fail Refusal { reason: mistake.message, offset: mistake.offset }
  }

  fight
}

// Returns the least and the most that a file can have in this field.
fn Field.limits(self) -> (Int, Int) {
  match self {
    :chance(_) => (1, certain)
    :hp(_) | :uses(_) => (1, max_number)
    :count(_, _) => (0, max_number)
    :initiative(_) | :fighter_bonus(_, _) | :effect_bonus(_, _) | :cooldown(_) =>
      (-max_number, max_number)
  }
}

fn Knob.check(self, value: Int) {
  (least, most) = @field.limits()
  if value < least {
    fail Refusal { reason: "{@name} has to be at least {least.with_commas()}" }
  }

  if value > most {
    subject: Str = if most == max_number { "a number" } else { @name }
    fail Refusal { reason: "{subject} can be at most {most.with_commas()}" }
  }
}

spec fn headcount(groups: [Group]) -> Int { groups.sum(group => group.count * group.members.size) }

fn check_side(groups: [Group]) {
  fighters = groups.sum(group => group.count * group.members.size)
  if side_problem(fighters) is some(reason) { fail Refusal { reason } }
}

spec fn bonus_in(traits: Traits, bonus: Bonus) -> Int {
  match bonus {
    :armor => traits.armor
    :attack => traits.attack
    :power => traits.power
  }
}

// What the file has in this field. Only a cooldown can be a formula.
spec fn Fight.number_in(self, field: Field) -> Number? {
  match field {
    :hp(id) => :literal((try @book.fighters.get(id)).max_hp)
    :initiative(id) => :literal((try @book.fighters.get(id)).initiative)
    :fighter_bonus(id, bonus) => :literal(bonus_in((try @book.fighters.get(id)).traits, bonus))
    :effect_bonus(id, bonus) => :literal(bonus_in((try @book.effects.get(id)).traits, bonus))
    :uses(id) => :literal(try (try @book.abilities.get(id)).uses)
    :cooldown(id) => (try @book.abilities.get(id)).cooldown
    :chance(id) => :literal((try @book.abilities.get(id)).chance)
    :count(:heroes, at) => :literal((try @encounter.heroes.get(at)).count)
    :count(:monsters, at) => :literal((try @encounter.monsters.get(at)).count)
  }
}

spec fn are_distinct(knobs: [Knob]) -> Bool {
  every at, knob in knobs {
    every earlier in 0..at { knobs[earlier].field != knob.field }
  }
}

spec fn Fight.differs_only_in(self, knobs: [Knob], written: Fight) -> Bool {
  every field: Field {
    @number_in(field) == written.number_in(field) or any knob in knobs { knob.field == field }
  }
}

fn Fight.set(edit self, field: Field, value: Int) {
  claim @number_in(field) == Number.literal(value)

  // Turning one knob never moves another.
  claim every other: Field {
    other == field or @number_in(other) == (old self).number_in(other)
  }

  match field {
    :hp(id) => @book.fighters[id].max_hp = value
    :initiative(id) => @book.fighters[id].initiative = value
    :fighter_bonus(id, bonus) => set_bonus(edit @book.fighters[id].traits, bonus, value)
    :effect_bonus(id, bonus) => set_bonus(edit @book.effects[id].traits, bonus, value)
    :uses(id) => @book.abilities[id].uses = value
    :cooldown(id) => @book.abilities[id].cooldown = :literal(value)
    :chance(id) => @book.abilities[id].chance = Chance(value)
    :count(:heroes, at) => @encounter.heroes[at].count = value
    :count(:monsters, at) => @encounter.monsters[at].count = value
  }
}

fn set_bonus(edit traits: Traits, bonus: Bonus, value: Int) {
  match bonus {
    :armor => traits.armor = value
    :attack => traits.attack = value
    :power => traits.power = value
  }
}
