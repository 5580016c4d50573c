# Several abilities of one fighter have a chance, and the word is also used as a name.
damage fire
effect dazed { attack -5 }
effect burning { each turn { damage self d4 fire } }
ability chance { target random enemy; chance 25; cooldown d3; let chance = d4; apply dazed to target for chance }
ability spark { target weakest enemy; chance 60; uses 3; if hits { apply burning to target for 3 } }
ability mend { target weakest ally; when target.hp < 8; uses 1; heal target 2d6 }
ability club { basic; target random enemy; chance 90; if hits { damage target d8 + 1 } }
hero scout { hp 18; armor 12; attack 3; abilities mend, spark, club }
monster imp { hp 17; armor 11; attack 3; abilities chance, spark, club }
encounter cave { 3 scout vs 3 imp; rounds 12 }
