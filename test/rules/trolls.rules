# A full party for larger sweeps. Its pair, hold and execute, only shows in some of the fights.
damage fire
effect held { skips turn; armor -5 }
effect blessed { attack +2 }
ability sword { basic; target weakest enemy; if hits { damage target d8 + self.power }; if hits { damage target d8 + self.power } }
ability dagger { basic; target weakest enemy; if hits { damage target d6 + self.power } }
ability bolt { basic; target weakest enemy; if hits { damage target 2d10 fire } }
ability hold { target strongest enemy; when not target has held; uses 2; if d20 + 2 < 15 { apply held to target for 2 } }
ability execute { target strongest enemy; when target has held; damage target 10d6 }
ability fireball { target every enemy; when enemies >= 3; uses 2; let x = 8d6; if d20 + 2 >= 15 { damage target x / 2 fire } else { damage target x fire } }
ability cure { target weakest ally; when target.hp * 2 < target.max_hp; uses 3; heal target 2d8 + 3 }
ability bless { target every ally; uses 1; apply blessed to target for 10 }
hero fighter { hp 44; armor 18; attack 7; power 4; abilities sword }
hero rogue { hp 33; armor 15; attack 7; power 4; initiative 4; abilities execute, dagger }
hero wizard { hp 27; armor 12; attack 7; abilities fireball, hold, bolt }
hero cleric { hp 38; armor 18; attack 5; power 2; abilities cure, bless, dagger }
party four { wizard, cleric, fighter, rogue }
ability rend { basic; target random enemy; if hits { damage target 2d6 + self.power }; if hits { damage target 2d6 + self.power }; if hits { damage target d6 + self.power } }
monster troll { hp 84; armor 15; attack 7; power 4; abilities rend; each turn { heal self 10 } }
encounter two { four vs 2 troll }
