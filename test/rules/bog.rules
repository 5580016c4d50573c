# One ability has a chance. Tests change or remove that line, and sweep it.
ability sword { basic; target weakest enemy; if hits { damage target d8 + 3 } }
ability claw { basic; target random enemy; if hits { damage target 2d6 + 2 } }
ability wail { target every enemy; uses 2; chance 30; damage target 2d6 }
hero guard { hp 22; armor 14; attack 4; abilities sword }
monster hag { hp 60; armor 13; attack 5; abilities wail, claw }
encounter bog { 3 guard vs hag }
