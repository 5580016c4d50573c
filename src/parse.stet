// Parses a whole rule file.
import ./actions { TopLine, end_line, has_line }
import ./bestiary {
  Ability, Aim, Bestiary, Chance, Effect, Encounter, Fighter, FighterId, Group, Pick, Team, Traits,
  lineup, side_problem,
}
import ./formulas { Scope }
import ./names { Names }
import ./ranges
import ./tokens { Token, Tokens }

pub const default_round_limit = 30

// A roster may name a party that's declared later, so rosters are filled in at the end.
type Entry { name: Token, count: Int, is_party: Bool, id: Size }
type Draft { name: Text, heroes: List<Entry>, monsters: List<Entry>, round_limit: Int }

type Parser { input: Tokens, names: Names }

pub fn bestiary(source: Str) -> Bestiary {
  claim if succeeds {
    every ability in result.abilities { not ability.rolls_to_decide() }
  }

  input = Tokens(source)
  var parser = Parser { names: Names(input.all), input }
  book = parser.file()
  ranges.check(book)
  book
}

fn Parser.file(edit self) -> Bestiary {
  var book = Bestiary {}, parties = List<List<Entry>>(), drafts = List<Draft>()
  @input.skip_line_ends()
  while @input.peek().kind is not :file_end {
    keyword = @input.next()
    sort = names.declared_by(keyword.text)
      else fail keyword.unexpected("damage, effect, ability, hero, monster, party or encounter")
    name = @input.next()
    _ = @names.declare(name)
    if sort is not :kind { @input.need("\{") }
    match sort {
      :kind => {
        book.kinds.push(name.text)
        while @input.eat(",") { book.kinds.push(@names.declare(@input.next())) }
      }
      :effect => book.effects.push(@effect(name))
      :ability => book.abilities.push(@ability(name))
      :fighter => book.fighters.push(@fighter(name))
      :party => parties.push(@party())
      :encounter => drafts.push(@encounter(name))
    }

    end_line(@input)
    @input.skip_line_ends()
  }

  for draft in drafts {
    book.encounters.push(Encounter {
      name: draft.name,
      heroes: side(draft.heroes, parties),
      monsters: side(draft.monsters, parties),
      round_limit: draft.round_limit,
    })
  }

  book
}

// Reads a line's first word. A second line that began the same way would hide the first.
fn Parser.keyword(edit self, edit seen: Set<Text>) -> Token {
  keyword = @input.next()
  if seen.has(keyword.text) { fail keyword.mistake("`{keyword.text}` is given twice") }
  seen.add(keyword.text)
  keyword
}

fn Parser.signed(edit self) -> Int {
  if @input.eat("-") { return -formulas.literal(@input.next()) }
  _ = @input.eat("+")
  formulas.literal(@input.next())
}

fn Parser.positive(edit self) -> Int {
  token = @input.next()
  value = formulas.literal(token)
  if value == 0 { fail token.mistake("this has to be at least 1") }
  value
}

fn Parser.chance(edit self) -> Chance {
  token = @input.next()
  if token.text.to_int() is some(value) and Chance.of(value) is some(chance) { return chance }
  fail token.unexpected("a whole number from 1 to 100")
}

fn Parser.ids(edit self, sort: names.Sort) -> List<Size> {
  var ids = List<Size>()
  loop {
    name = @input.next()
    id = @names.id(name, sort)
    if ids.has(id) { fail name.mistake("`{name.text}` is listed twice") }
    ids.push(id)
    if not @input.eat(",") { return ids }
  }
}

const trait_words = "armor, attack, power, resists, weak, immune, skips turn or each turn"

// Reads the rest of a line that fighters and effects share, and returns false for any other line.
fn Parser.trait_line(edit self, keyword: Token, edit traits: Traits) -> Bool {
  match keyword.text {
    "armor" => traits.armor = @signed()
    "attack" => traits.attack = @signed()
    "power" => traits.power = @signed()
    "resists" => traits.resists = @ids(:kind)
    "weak" => traits.weak_to = @ids(:kind)
    "immune" => loop {
      meaning = @names.find(@input.next(), [:kind, :effect])
      edit list = if meaning.sort is :kind { traits.immune_to } else { traits.wards_off }
      list.push(meaning.id)
      if not @input.eat(",") { break }
    }
    "skips" => {
      @input.need("turn")
      traits.skips_turn = true
    }
    "each" => {
      @input.need("turn")
      traits.each_turn = actions.block(edit @input, Scope { names: @names, target: :in_each_turn })
    }
    else => return false
  }

  true
}

fn Parser.effect(edit self, name: Token) -> Effect {
  var traits = Traits {}, seen = Set<Text>()
  while has_line(edit @input) {
    keyword = @keyword(edit seen)
    if not @trait_line(keyword, edit traits) { fail keyword.unexpected(trait_words) }
    end_line(@input)
  }

  Effect { name: name.text, offset: name.offset, traits }
}

fn Parser.fighter(edit self, name: Token) -> Fighter {
  var fighter = Fighter { name: name.text, max_hp: 0 }, seen = Set<Text>()
  while has_line(edit @input) {
    keyword = @keyword(edit seen)
    match keyword.text {
      "hp" => fighter.max_hp = @positive()
      "initiative" => fighter.initiative = @signed()
      "abilities" => fighter.abilities = @ids(:ability)
      else => if not @trait_line(keyword, edit fighter.traits) {
        fail keyword.unexpected("hp, initiative, abilities, {trait_words}")
      }
    }

    end_line(@input)
  }

  if not seen.has("hp") { fail name.mistake("`{name.text}` needs an `hp` line") }
  fighter
}

fn target_of(ability: Ability) -> formulas.Target {
  if ability.aim is none { :no_line_above } else { :picked }
}

fn Parser.ability(edit self, name: Token) -> Ability {
  claim if succeeds { not result.rolls_to_decide() }

  var ability = Ability { name: name.text }, seen = Set<Text>()
  @input.skip_line_ends()
  while TopLine.from_name(@input.peek().text) is some(line) {
    _ = @keyword(edit seen)
    match line {
      :basic => ability.is_basic = true
      :target => ability.aim = @aim()
      :when => {
        scope = Scope { names: @names, target: target_of(ability), may_roll: false }
        ability.when = formulas.condition(edit @input, scope)
      }
      :uses => ability.uses = @positive()
      :chance => ability.chance = @chance()
      :cooldown => {
        scope = Scope { names: @names, target: :in_cooldown }
        ability.cooldown = formulas.number(edit @input, scope)
      }
    }

    end_line(@input)
    @input.skip_line_ends()
  }

  scope = Scope { names: @names, target: target_of(ability) }
  ability.actions = actions.rest_of_block(edit @input, scope)
  ability
}

fn Parser.aim(edit self) -> Aim {
  word = @input.next()
  pick = Pick.from_name(word.text)
    else fail word.unexpected("first, last, weakest, strongest, random or every")
  if @input.eat("enemy") { return Aim { pick, team: :enemies } }
  if @input.eat("ally") { return Aim { pick, team: :allies } }
  fail @input.peek().unexpected("`enemy` or `ally`")
}

fn Parser.roster(edit self, sorts: [names.Sort]) -> List<Entry> {
  var entries = List<Entry>()
  loop {
    count = if @input.peek().kind is :number { @positive() } else { 1 }
    name = @input.next()
    meaning = @names.find(name, sorts)
    entries.push(Entry { name, count, is_party: meaning.sort is :party, id: meaning.id })
    if not @input.eat(",") { return entries }
  }
}

fn Parser.party(edit self) -> List<Entry> {
  @input.skip_line_ends()
  entries = @roster([:fighter])
  @input.skip_line_ends()
  @input.need("}")
  entries
}

fn Parser.encounter(edit self, name: Token) -> Draft {
  @input.skip_line_ends()
  heroes = @roster([:fighter, :party])
  if not @input.eat_below("vs") { fail @input.peek().unexpected("`,` or `vs`") }
  monsters = @roster([:fighter, :party])
  end_line(@input)
  round_limit = if @input.eat_below("rounds") { @positive() } else { default_round_limit }
  if has_line(edit @input) { fail @input.peek().unexpected("`rounds` or `}`") }
  Draft { name: name.text, heroes, monsters, round_limit }
}

fn side(entries: [Entry], parties: [List<Entry>]) -> List<Group> {
  var groups = List<Group>(), fighters = 0
  for entry in entries {
    members: List<FighterId> = if entry.is_party {
      lineup(side(parties[entry.id], []))
    } else {
      [entry.id]
    }

    fighters += entry.count * members.size
    if side_problem(fighters) is some(problem) { fail entry.name.mistake(problem) }
    groups.push(Group { name: entry.name.text, count: entry.count, members })
  }

  groups
}
