# For the parser. Names are used before they're declared, and lines are broken in several ways.
encounter ford { pair vs
  troll, 2 rat }
party pair {
  2 knight
}
hero knight { hp 30; armor 16; attack +5; initiative -1; abilities shove, wait }
monster troll {
  hp 80
  resists cold; weak fire, cold; immune held, fire
  each turn { heal self 5 }
}
monster rat { hp 3 }
damage fire, cold
effect held { skips turn; power -4 }
ability wait {}
ability shove {
  basic
  target weakest enemy
  when target has held
  uses 2
  cooldown d4
  remove held from target
}
encounter brawl { rat vs 2 pair; rounds 7 }
