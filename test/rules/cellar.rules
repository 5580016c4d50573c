# No roll matters here, so every battle goes the same way.
damage fire
effect burning { each turn { damage self 2 fire } }
effect dazed { skips turn }

ability torch {
  target first enemy
  uses 1
  apply burning to target for 3
  apply dazed to target for 1
}
ability rest { uses 1; when self.hp < 10; heal self 5; remove burning from self }
ability bite { basic; target first enemy; if target.hp > 9 { damage target 3 } }
ability kick { basic; target weakest enemy; damage target 4 }

hero ann { hp 12; initiative 20; abilities torch, rest, kick }
monster rat { hp 4; abilities bite }
monster post { hp 999 }

encounter cellar { ann vs 2 rat }
encounter practice { ann vs post; rounds 2 }
