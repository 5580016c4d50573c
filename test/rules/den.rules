# For sweeps. It has something for each kind of knob, and `split` lists one fighter twice.
effect dazed { attack -2 }
ability club { basic; target random enemy; if hits { damage target d8 + self.power } }
ability roar { target every enemy; cooldown d4; damage target d4; apply dazed to target for 2 }
ability salve { target weakest ally; when target.hp * 2 < target.max_hp; heal target d6 }
hero scout { hp 20; armor 13; attack 4; power 1; abilities salve, club }
monster ogre { hp 45; armor 11; attack 5; power 4; abilities roar, club }
monster rat { hp 5; armor 11; attack 2; abilities club }
party patrol { 2 scout }
encounter den { patrol vs ogre, 2 rat; rounds 12 }
encounter split { patrol vs rat, ogre, rat }
