# Two unrelated boosts that get flagged, since the tank can win by a fluke without either.
ability sword { basic; target first enemy; if hits { damage target d8 + 2 } }
ability vorpal { basic; target first enemy; if d100 == 100 { damage target 999 } else if hits { damage target d8 + 2 } }
ability smite { target first enemy; if hits { damage target d8 + 8 } }
ability stab { target first enemy; if hits { damage target d8 + 8 } }
ability slam { basic; target first enemy; damage target 2d6 + 6 }
hero tank { hp 100; attack 8; abilities vorpal }
hero paladin { hp 10; attack 8; abilities smite, sword }
hero rogue { hp 10; attack 8; abilities stab, sword }
monster giant { hp 240; armor 12; abilities slam }
encounter lucky { tank, paladin, rogue vs giant }
