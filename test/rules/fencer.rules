# For a replay of passes. The fencer has another ability to fall back on, and the wolf has none.
ability lunge { chance 40; target first enemy; uses 2; cooldown 1; damage target 2d6 }
ability jab { basic; target first enemy; damage target d4 }
ability bite { basic; target first enemy; chance 50; damage target d6 }
hero fencer { hp 20; abilities lunge, jab }
monster wolf { hp 30; abilities bite }
encounter duel { fencer vs wolf }
