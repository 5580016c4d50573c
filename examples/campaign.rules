# The Ashen Crown: a whole campaign, which uses all of the language. It's the load for timing.

damage fire, cold, poison, radiant, shadow, lightning

# ---- Effects

effect burning { each turn { damage self d6 fire } }
effect poisoned { attack -2; each turn { damage self d4 poison } }
effect bleeding { each turn { damage self 2; if d20 >= 15 { remove bleeding from self } } }
effect soaked { armor -1; resists fire; weak lightning; immune burning }
effect frozen { skips turn; armor -4 }
effect stunned { skips turn }
effect snared { armor -3; attack -3 }
effect blessed { attack +2; power +1 }
effect shielded { armor +4; immune shadow }
effect raging { power +3; armor -2; immune stunned }
effect cursed { attack -1; power -2; weak shadow }
effect renewing { each turn { heal self d4 + 1 } }

# ---- Heroes

ability longsword {
  basic
  target first enemy
  let roll = d20
  if roll == 20 {
    damage target 2d8 + self.power
  } else if roll + self.attack >= target.armor {
    damage target d8 + self.power
  }
}

ability greataxe { basic; target strongest enemy; if hits { damage target d12 + self.power } }
ability mace { basic; target weakest enemy; if hits { damage target d6 + self.power } }
ability shortbow { basic; target last enemy; if hits { damage target d8 + self.power } }
ability spark { basic; target random enemy; if hits { damage target d10 lightning } }

ability second_wind {
  when self.hp <= self.max_hp / 2
  uses 1
  heal self d10 + 5
}

ability shield_bash {
  target strongest enemy
  when not target has stunned
  cooldown 3
  if hits {
    damage target d4 + self.power
    if d20 + self.power > 12 { apply stunned to target for 1 }
  }
}

ability rage {
  when not self has raging and self.hp < self.max_hp
  uses 2
  apply raging to self for 5
}

ability mend {
  target weakest ally
  when target.hp * 3 <= target.max_hp
  uses 3
  heal target 2d8 + self.power
  remove poisoned from target
  remove bleeding from target
}

ability bless {
  target every ally
  when allies >= 3
  uses 1
  apply blessed to target for 5
}

ability smite {
  target strongest enemy
  uses 2
  if hits { damage target d8 + self.power; damage target 2d8 radiant }
}

ability ward {
  target weakest ally
  when target.hp < target.max_hp / 2 and not target has shielded
  cooldown 4
  apply shielded to target for 3
}

ability fireball {
  target every enemy
  when enemies >= 3
  uses 1
  let blast = 3d6
  if d20 >= 12 { damage target blast / 2 fire } else { damage target blast fire }
}

ability frost_ray {
  target strongest enemy
  cooldown 1
  if hits {
    damage target 2d8 cold
    if target has soaked { apply frozen to target for 2 }
  }
}

ability downpour {
  target strongest enemy
  when not target has soaked
  cooldown 2
  damage target d6
  apply soaked to target for 4
}

ability regrowth {
  target random ally
  when target.hp * 2 < target.max_hp and not target has renewing
  uses 2
  apply renewing to target for d4 + 1
}

ability snare {
  target strongest enemy
  when not target has snared
  cooldown 3
  if d20 > 6 { apply snared to target for 3 }
}

ability backstab {
  target weakest enemy
  when target has snared or target has stunned or target has frozen or round == 1
  if hits { damage target 3d6 + self.power; apply bleeding to target for 3 }
}

ability flurry {
  target first enemy
  cooldown d2
  if hits { damage target d6 + self.power }
  if target.hp > 0 and hits { damage target d6 + self.power }
}

ability hex {
  target strongest enemy
  when not target has cursed
  uses 2
  apply cursed to target for 4
  damage target d6 shadow
}

ability drain {
  target random enemy
  cooldown 1
  if hits {
    let blood = 2d6 + self.power
    damage target blood shadow
    heal self blood / 2
  }
}

hero knight { hp 52; armor 18; attack 6; power 3; abilities second_wind, shield_bash, longsword }
hero barbarian { hp 64; armor 14; attack 6; power 4; resists cold; abilities rage, greataxe }
hero paladin { hp 48; armor 17; attack 6; power 3; immune cursed; abilities ward, smite, longsword }
hero cleric { hp 40; armor 16; attack 5; power 2; resists shadow; abilities mend, bless, mace }
hero druid { hp 38; armor 14; attack 5; power 2; resists poison; abilities regrowth, downpour, spark }
hero wizard { hp 28; armor 12; attack 7; initiative 1; abilities fireball, frost_ray, spark }
hero ranger { hp 40; armor 15; attack 7; power 3; initiative 3; abilities snare, shortbow }
hero rogue { hp 34; armor 15; attack 7; power 3; initiative 4; abilities backstab, shortbow }
hero monk { hp 38; armor 16; attack 6; power 3; initiative 2; abilities flurry, mace }
hero warlock { hp 33; armor 13; attack 6; power 3; abilities hex, drain, spark }
hero guard { hp 20; armor 15; attack 4; power 1; abilities longsword }
hero archer { hp 15; armor 13; attack 5; power 1; abilities shortbow }

party wardens { knight, cleric, ranger }
party storm_circle { paladin, druid, wizard, rogue }
party outcasts { barbarian, monk, warlock, rogue }
party company { knight, barbarian, cleric, wizard, ranger }
party crown_seekers { paladin, barbarian, cleric, druid, wizard, rogue }
party garrison { 8 guard, 6 archer }

# ---- Monsters

ability blade { basic; target random enemy; if hits { damage target d6 + self.power } }
ability bite { basic; target weakest enemy; if hits { damage target d4 + min(allies, 3) } }
ability slam { basic; target first enemy; if hits { damage target 2d8 + self.power } }

ability claws {
  basic
  target random enemy
  if hits { damage target 2d6 + self.power }
  if hits { damage target d6 + self.power }
}

ability javelin { target last enemy; uses 1; if hits { damage target d8 + self.power } }

ability pounce {
  target random enemy
  when target.armor < 17
  cooldown 2
  if hits { damage target 2d4 + self.power; apply bleeding to target for 2 }
}

ability venom {
  target random enemy
  when not target has poisoned
  if hits { damage target d8 poison; apply poisoned to target for d3 }
}

ability web {
  target strongest enemy
  when not target has snared
  cooldown d4
  if d20 + self.attack > 10 + target.power { apply snared to target for 2 }
}

ability paralyze {
  target first enemy
  cooldown 2
  if hits {
    damage target 2d4
    if d20 <= 8 { apply stunned to target for 1 }
  }
}

ability war_cry {
  target every ally
  when round != 1 and not target has raging
  uses 1
  apply raging to target for 2
}

ability dark_mending {
  target weakest ally
  when target.max_hp - target.hp >= 10
  uses 2
  heal target 2d6 + round
}

ability bog_breath {
  target every enemy
  when enemies >= 2
  cooldown d4 + 1
  if d20 > 10 { damage target 2d4 poison; apply poisoned to target for 2 }
}

ability fire_breath {
  target every enemy
  cooldown d4 + 2
  if d20 + target.attack >= 18 {
    damage target 2d6 fire
  } else {
    damage target 4d6 fire
    apply burning to target for 1
  }
}

ability scorch { target random enemy; cooldown 1; if hits { damage target d8 fire; apply burning to target for 2 } }

ability crush {
  target weakest enemy
  when target.hp <= 20 or target has stunned
  cooldown 1
  if hits { damage target 3d8 + self.power }
}

ability boulder {
  target last enemy
  cooldown 3
  if hits { damage target max(3d10, 10) + self.power; apply stunned to target for 1 }
}

ability wail {
  target every enemy
  when self.hp * 2 <= self.max_hp
  uses 1
  damage target 24 / max(1, enemies) + d6 shadow
  apply cursed to target for 2
}

ability deluge {
  target every enemy
  when not target has soaked
  cooldown 5
  apply soaked to target for 3
  remove burning from target
}

ability frenzy {
  target random enemy
  when self.hp < self.max_hp / 3
  damage self d4
  if hits { damage target d6 * 2 + (self.max_hp - self.hp) / 10 }
}

monster goblin { hp 14; armor 13; attack 4; power 2; initiative 2; abilities javelin, blade }
monster bog_rat { hp 11; armor 12; attack 4; initiative 2; abilities bite }
monster wolf { hp 22; armor 13; attack 5; power 2; initiative 3; abilities pounce, bite }
monster skeleton { hp 17; armor 13; attack 4; power 2; weak radiant; immune poison, poisoned, bleeding; abilities blade }
monster orc { hp 28; armor 13; attack 5; power 3; abilities frenzy, javelin, blade }
monster orc_chief { hp 70; armor 16; attack 6; power 4; abilities war_cry, shield_bash, greataxe }
monster shaman { hp 30; armor 12; attack 5; power 1; abilities dark_mending, hex, spark }
monster spider { hp 32; armor 14; attack 5; power 3; weak fire; abilities web, venom, blade }
monster ghoul { hp 30; armor 12; attack 4; power 2; weak radiant; immune poison; abilities paralyze, blade }
monster imp { hp 16; armor 14; attack 5; immune fire, burning; weak cold; abilities scorch, bite }
monster ogre { hp 75; armor 11; attack 6; power 4; initiative -1; abilities crush, slam }
monster mire_hag { hp 66; armor 15; attack 6; power 3; resists cold; abilities deluge, drain, spark }
monster wraith { hp 60; armor 14; attack 6; power 3; resists cold, fire; weak radiant; immune shadow, snared; abilities wail, drain, blade }
monster hill_giant { hp 150; armor 13; attack 8; power 5; abilities boulder, crush, slam }
monster iron_golem { hp 210; armor 18; attack 8; power 6; immune poison, poisoned, bleeding, stunned; weak lightning; abilities crush, slam }

monster swamp_troll {
  hp 120
  armor 14
  attack 6
  power 3
  weak fire
  immune poison, poisoned
  each turn { if not (self has burning or self has frozen) { heal self 5 } }
  abilities bog_breath, frenzy, claws
}

monster lich { hp 140; armor 17; attack 9; power 5; immune cold, frozen, poison; abilities wail, dark_mending, hex, frost_ray, drain, spark }
monster ash_dragon { hp 300; armor 18; attack 10; power 6; initiative 2; immune fire, burning; abilities fire_breath, crush, claws }

party warband { orc_chief, shaman, 4 orc }

# ---- Encounters

encounter roadside_ambush { wardens vs 4 goblin }
encounter rat_cellar { wardens vs 11 bog_rat }
encounter wolf_pack { outcasts vs 7 wolf }
encounter goblin_warren { company vs 11 goblin, shaman }
encounter old_barrow { storm_circle vs 8 skeleton, 2 ghoul }
encounter troll_bridge { wardens vs swamp_troll }
encounter troll_in_the_rain { storm_circle vs swamp_troll, 3 bog_rat }
encounter spider_hollow { outcasts vs 5 spider }
encounter orc_camp { company vs warband }
encounter ogre_toll { paladin, monk, warlock vs 2 ogre }
encounter hag_hut { storm_circle vs 2 mire_hag, 2 bog_rat; rounds 20 }
encounter ghoul_pit { wardens, monk vs 6 ghoul }
encounter imp_forge { outcasts, druid vs 10 imp }
encounter giant_steps { company vs hill_giant, ogre }
encounter haunted_keep { crown_seekers vs 3 wraith, 4 skeleton }
encounter the_vault { storm_circle vs iron_golem; rounds 15 }
encounter night_watch { knight, rogue, 2 guard vs 3 wolf, 2 goblin }
encounter rival_band { storm_circle vs outcasts }
encounter giants_kennel { crown_seekers vs hill_giant, 6 wolf }
encounter twin_trolls { company, warlock vs 2 swamp_troll }
encounter lich_sanctum { crown_seekers vs lich, 2 ghoul, 6 skeleton; rounds 25 }
encounter ashen_crown { crown_seekers vs ash_dragon }
encounter siege_of_highgate { garrison, crown_seekers vs 2 warband, 2 ogre, 7 goblin; rounds 40 }
encounter field_of_bones { company, outcasts, 7 guard, 4 archer vs lich, 3 wraith, 5 ghoul, 11 skeleton; rounds 40 }
