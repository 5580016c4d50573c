# A real pair. Frost only helps alone once the witch has some power, so a sweep of that has
# settings with a warning and without one.
effect soaked { armor -1 }
effect frozen { skips turn }
ability staff { basic; target first enemy; if hits { damage target d6 } }
ability douse { target first enemy; when not target has soaked; damage target d6; apply soaked to target for 3 }
ability frost {
  target first enemy
  if hits {
    damage target d6 + self.power
    if target has soaked { apply frozen to target for 1 }
  }
}
ability maul { basic; target random enemy; if hits { damage target 2d6 } }
hero druid { hp 14; armor 12; attack 4; abilities douse, staff }
hero witch { hp 14; armor 12; attack 6; abilities frost, staff }
monster bear { hp 60; armor 12; attack 6; abilities maul }
encounter ford { druid, witch vs bear }
