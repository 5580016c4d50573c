import random
import ./helpers { first_matchup }
import ./parse
import ./random_rules

test "gauges share no rows, and only hit points and uses start full" (seed: u64) {
  var rng = random.new(seed)
  book = parse.bestiary(random_rules.file(edit rng))
  matchup = first_matchup(book)
  layout = Layout(matchup)
  var rows = List.filled(layout.end, row.off), free = layout.round + layout.round_bits
  for place in layout.starts_on { rows[place] = row.on }

  var gauges = List<Gauge>()
  for seat, body in layout.bodies {
    fighter = matchup.fighters[seat]
    expect body.hp.read(rows, 0) == fighter.max_hp
    expect body.uses.map(uses => uses?.read(rows, 0))
      == fighter.abilities.map(id => book.abilities[id].uses)
    timers = body.effects.values() + body.rests.filter_map(rest => rest)
    expect timers.all(timer => timer.read(rows, 0) == 0)
    gauges += [body.hp] + timers + body.uses.filter_map(uses => uses)
  }

  for gauge in gauges.sorted_by(gauge => gauge.first) {
    expect gauge.first >= free
    free = gauge.first + gauge.size()
  }

  expect free <= layout.end and (layout.end - lane_dice.state) % 32 == 0
}
