# The monsters have the pair. It's flagged in the nest, and the lair is too easy to show it.
effect webbed { armor -2 }
ability sword { basic; target first enemy; if hits { damage target d8 + 2 } }
ability bite { basic; target weakest enemy; if hits { damage target d2 } }
ability web { target first enemy; when not target has webbed; cooldown 1; apply webbed to target for 3 }
ability drain { target first enemy; when target has webbed; damage target 3d6 }
hero guard { hp 22; armor 15; attack 4; abilities sword }
monster spider { hp 40; armor 12; attack 2; abilities web, drain, bite }
encounter lair { 2 guard vs spider }
encounter nest { guard vs 2 spider; rounds 2 }
