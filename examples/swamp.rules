# The Blackfen: a made-up bestiary that uses most of the language.

damage fire, cold, poison, radiant

# ---- Effects

effect burning { each turn { damage self d4 fire } }
effect poisoned { attack -2; each turn { damage self d4 poison } }
effect soaked { armor -1 }
effect frozen { skips turn; armor -4 }
effect snared { armor -3; attack -3 }
effect blessed { attack +2; power +1 }

# ---- Heroes

ability longsword {
  basic
  target first enemy
  let roll = d20
  if roll == 20 {
    damage target 2d8 + self.power
  } else if roll + self.attack >= target.armor {
    damage target d8 + self.power
  }
}

ability second_wind {
  when self.hp <= self.max_hp / 2
  uses 1
  heal self d10 + 5
}

ability mace {
  basic
  target weakest enemy
  if hits { damage target d6 + self.power }
}

ability mend {
  target weakest ally
  when target.hp * 3 <= target.max_hp
  uses 2
  heal target 2d8 + self.power
  remove poisoned from target
}

ability bless {
  target every ally
  uses 1
  apply blessed to target for 8
}

ability downpour {
  target strongest enemy
  when not target has soaked
  damage target d6
  apply soaked to target for 4
}

ability frost_ray {
  target strongest enemy
  if hits {
    damage target d8 cold
    if target has soaked { apply frozen to target for 2 }
  }
}

ability ember {
  basic
  target strongest enemy
  if hits {
    damage target d6 fire
    apply burning to target for 1
  }
}

ability shortbow {
  basic
  target weakest enemy
  if hits { damage target d8 + self.power }
}

ability snare {
  target strongest enemy
  when not target has snared
  cooldown 3
  if d20 > 6 { apply snared to target for 3 }
}

hero knight { hp 44; armor 17; attack 6; power 3; abilities second_wind, longsword }
hero cleric { hp 33; armor 15; attack 4; power 2; abilities mend, bless, mace }
hero ranger { hp 32; armor 14; attack 7; power 3; initiative 3; abilities snare, shortbow }
hero rainmaker { hp 26; armor 12; attack 5; abilities downpour, ember }
hero ice_witch { hp 24; armor 12; attack 6; abilities frost_ray, ember }

party wardens { knight, cleric, ranger }
party storm_circle { knight, rainmaker, ice_witch }

# ---- Monsters

ability claws {
  basic
  target random enemy
  if hits { damage target 2d6 + self.power }
  if hits { damage target d6 + self.power }
}

ability bog_breath {
  target every enemy
  when enemies >= 2
  cooldown d4 + 1
  if d20 > 10 {
    damage target 2d4 poison
    apply poisoned to target for 2
  }
}

ability gnaw {
  basic
  target weakest enemy
  if hits { damage target d4 + min(allies, 3) }
}

ability leech {
  target random enemy
  cooldown 1
  if hits {
    let blood = 2d6 + self.power
    damage target blood
    heal self blood / 2
  }
}

ability hex {
  target strongest enemy
  when not target has poisoned
  uses 2
  apply poisoned to target for 4
}

monster swamp_troll {
  hp 112
  armor 14
  attack 6
  power 3
  weak fire
  immune poison, poisoned
  each turn { if not (self has burning or self has frozen) { heal self 4 } }
  abilities bog_breath, claws
}

monster bog_rat { hp 11; armor 12; attack 4; initiative 2; abilities gnaw }
monster mire_hag { hp 52; armor 15; attack 6; power 3; resists cold; abilities leech, hex, gnaw }

# ---- Encounters

encounter troll_bridge { wardens vs swamp_troll }
encounter troll_in_the_rain { storm_circle vs swamp_troll }
encounter rat_nest { wardens vs 8 bog_rat }
encounter hag_hut { storm_circle, cleric vs 2 mire_hag, bog_rat; rounds 20 }
