// What a rule file says, with every name resolved. Both engines read these types, and neither finds
// any combat rule here.
import ./dice { Sides }

// No number in a battle is further from 0 than this, so twice one still fits a 32-bit lane.
pub const max_number = 1_000_000_000

// A matchup compiles to steps for each fighter against each other, so its size is their square.
pub const max_side = 100

// Returns why a side can't have this many fighters, or none if it can.
pub fn side_problem(fighters: Int) -> Text? {
  claim (result is none) == (1 <= fighters <= max_side)

  if fighters < 1 { return "a side can't be empty" }
  if fighters > max_side { return "a side can have at most {max_side} fighters" }
  none
}

// Each of these is a position among the file's declarations of that sort.
pub type KindId = Size
pub type EffectId = Size
pub type AbilityId = Size
pub type FighterId = Size

// `actor` is the fighter whose turn it is, which the language calls `self`.
pub type Who = actor | target
pub type Team = allies | enemies
pub type Stat = hp | max_hp | armor | attack | power

pub type Operator = add | subtract | multiply | divide | min | max
pub type Comparison = less | at_most | equal | unequal | at_least | greater

pub type Number =
  | literal(Int)
  | dice(count: Size, sides: Sides)
  | local(slot: Size)  // The slot counts the `let`s that were already in scope.
  | stat(Who, Stat)
  | round
  | standing(Team)
  | arithmetic(Operator, Number, Number, offset: Size)

pub type Condition =
  | compare(Comparison, Number, Number)
  | has(Who, EffectId)
  | negated(Condition)
  | both(Condition, Condition)
  | either(Condition, Condition)

pub spec fn Number.rolls(self) -> Bool {
  match self {
    :dice(_, _) => true
    :arithmetic(_, left, right, _) => left.rolls() or right.rolls()
    else => false
  }
}

pub spec fn Condition.rolls(self) -> Bool {
  match self {
    :compare(_, left, right) => left.rolls() or right.rolls()
    :has(_, _) => false
    :negated(inner) => inner.rolls()
    :both(left, right) | :either(left, right) => left.rolls() or right.rolls()
  }
}

pub type Action =
  | let(Number)  // Takes the next slot until its block ends.
  | damage(Who, amount: Number, KindId?)
  | heal(Who, amount: Number)
  | apply(EffectId, Who, turns: Number)
  | remove(EffectId, Who)
  | branch(Condition, then: List<Action>, otherwise: List<Action>)

// What a fighter has by nature, or what an effect gives it while the effect lasts.
pub data Traits {
  armor: Int = 0,
  attack: Int = 0,
  power: Int = 0,
  resists: List<KindId> = [],
  weak_to: List<KindId> = [],
  immune_to: List<KindId> = [],
  wards_off: List<EffectId> = [],
  skips_turn: Bool = false,
  each_turn: List<Action> = [],
}

// Traits add to armor, attack and power only.
pub fn Traits.bonus(self, stat: Stat) -> Int {
  match stat {
    :armor => @armor
    :attack => @attack
    :power => @power
    :hp | :max_hp => 0
  }
}

pub data Effect { name: Text, offset: Size, traits: Traits }

pub type Pick = first | last | weakest | strongest | random | every
pub data Aim { pick: Pick, team: Team }

// The highest roll of a d100 on which an ability is used. One that's `certain` rolls nothing.
pub type Chance = Int where 1 <= it <= certain
pub const certain = 100

pub data Ability {
  name: Text,
  is_basic: Bool = false,  // The search for combinations never takes a basic ability away.
  aim: Aim? = none,
  when: Condition? = none,
  uses: Int? = none,
  cooldown: Number? = none,
  chance: Chance = certain,
  actions: List<Action> = [],
}

pub spec fn Ability.rolls_to_decide(self) -> Bool { @when is some(when) and when.rolls() }

pub data Fighter {
  name: Text,
  max_hp: Int,
  initiative: Int = 0,
  traits: Traits = Traits {},
  abilities: List<AbilityId> = [],  // The fighter uses the first that it can.
}

// A fighter or a party on a `vs` line, as in `2 patrol`. A fighter is its own only member.
pub data Group { name: Text, count: Int, members: List<FighterId> }

// Returns a side's fighters, in the order that they act.
pub fn lineup(groups: [Group]) -> List<FighterId> {
  var fighters = List<FighterId>()
  for group in groups {
    for _ in 0..group.count { fighters.extend(group.members) }
  }

  fighters
}

pub data Encounter { name: Text, heroes: List<Group>, monsters: List<Group>, round_limit: Int }

pub data Bestiary {
  kinds: List<Text> = [],
  effects: List<Effect> = [],
  abilities: List<Ability> = [],
  fighters: List<Fighter> = [],
  encounters: List<Encounter> = [],
}
