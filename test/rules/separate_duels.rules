# Two unrelated boosts that get flagged, since the heroes have to win two separate duels.
# Each fighter only attacks the enemy who has the same power.
ability sword { basic; target first enemy; when target.power == self.power; if hits { damage target d8 + 2 } }
ability smite { target first enemy; when target.power == self.power; if hits { damage target d8 + 8 } }
ability stab { target first enemy; when target.power == self.power; if hits { damage target d8 + 8 } }
hero paladin { hp 30; armor 14; attack 8; power 1; abilities smite, sword }
hero rogue { hp 30; armor 14; attack 8; power 2; abilities stab, sword }
monster ogre { hp 50; armor 12; attack 8; power 1; initiative 20; abilities sword }
monster orc { hp 50; armor 12; attack 8; power 2; initiative 20; abilities sword }
encounter duels { paladin, rogue vs ogre, orc }
