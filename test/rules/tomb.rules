# For a replay that has each kind of line, and a mage whose last blast fells both sides.
damage fire, cold
effect burning { each turn { damage self 3 fire } }
effect frozen { skips turn }
ability torch { target every enemy; uses 1; apply burning to target for 2 }
ability frost { target strongest enemy; uses 1; damage target 5 cold; apply frozen to target for 1 }
ability blast { target every enemy; damage target 9; damage self 3 }
ability douse { when self has burning; remove burning from self }
ability jab { basic; target first enemy; damage target 2 }
hero mage { hp 19; initiative 30; abilities torch, frost, blast }
monster mummy { hp 20; weak fire; resists cold; abilities jab }
monster imp { hp 6; immune burning; abilities jab }
monster troll { hp 9; each turn { heal self 1 }; abilities douse }
encounter tomb { mage vs mummy, 2 imp, troll }
