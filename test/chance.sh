#!/bin/sh
# Compares the built program's engines on abilities that have a chance. It runs in an empty folder.
set -eu
cave=$(dirname "$0")/rules/cave.rules

[ "$("$PROGRAM" verify "$cave" -n 2000)" = 'cave: both engines agree on 2,000 battles' ]

# The largest sides, with an ability of each chance. Every seventh has a condition on its target.
{
  for chance in $(seq 100); do
    echo "ability a$chance { target random enemy; chance $chance; uses 1; cooldown d2"
    [ $((chance % 7)) != 0 ] || echo 'when target.hp > 15'
    echo 'damage target d20 }'
  done
  echo "hero gambler { hp 30; abilities $(seq -s , -f 'a%g' 100) }"
  echo 'encounter casino { 100 gambler vs 100 gambler }'
} > largest.rules
[ "$("$PROGRAM" verify largest.rules -n 100)" = 'casino: both engines agree on 100 battles' ]
