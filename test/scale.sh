#!/bin/sh
# Runs the built program, whose vector code is real, at full size. It runs in an empty folder.
set -eu
swamp=$(dirname "$0")/../examples/swamp.rules

# 400,000 battles have to finish in seconds. They usually take well under one.
start=$(date +%s)
"$PROGRAM" report "$swamp" -n 100000 --no-combos > rates
[ $(($(date +%s) - start)) -le 10 ]
[ "$(grep -c '100,000 battles' rates)" = 4 ]

# The example's planted pair is found, and nothing else is.
"$PROGRAM" report "$swamp" > all_cores
[ "$(grep -c 'OVERPOWERED?' all_cores)" = 2 ]
[ "$(grep -c 'OVERPOWERED? downpour + frost_ray' all_cores)" = 2 ]

# The report depends on the seed, and not on the number of cores.
if command -v taskset > /dev/null; then
  core=$(taskset -cp $$ | sed 's/.*: //; s/[-,].*//')
  taskset -c "$core" "$PROGRAM" report "$swamp" > one_core
  diff all_cores one_core
fi
"$PROGRAM" report "$swamp" --seed 2 > other_seed
if cmp -s all_cores other_seed; then echo 'the seed changed nothing'; exit 1; fi

"$PROGRAM" verify "$swamp" -n 20000 > /dev/null

# The largest sides, the deepest nesting and the longest formula.
{
  cat "$swamp"
  echo 'encounter war { 20 wardens, 13 storm_circle, cleric vs 3 swamp_troll, 7 mire_hag, 90 bog_rat }'
  echo 'ability deep { target random enemy'
  for _ in $(seq 100); do echo 'if d100 > 1 {'; done
  printf 'damage target d2'
  for _ in $(seq 199); do printf ' + d2'; done
  for _ in $(seq 101); do echo '}'; done
  echo 'hero diver { hp 900; abilities deep }; encounter depths { 3 diver vs 3 diver }'
} > largest.rules
"$PROGRAM" verify largest.rules -n 200 > agreed
[ "$(grep -c 'both engines agree' agreed)" = 6 ]
"$PROGRAM" report largest.rules -n 1000 > /dev/null
