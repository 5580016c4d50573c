#!/bin/sh
# Runs the built program on a sweep of the most settings allowed. It runs in an empty folder.
set -eu
trolls=$(dirname "$0")/rules/trolls.rules

"$PROGRAM" sweep "$trolls" two troll.count=1..4 troll.hp=1..250 -n 500 > swept
[ "$(head -n 1 swept)" = 'two: 1,000 settings, 500 battles each' ]
[ "$(grep -c '±' swept)" = 1000 ]

# Settings are fought side by side on real threads here, and each has to read as it does alone.
"$PROGRAM" sweep "$trolls" two troll.count=2 troll.hp=80 -n 500 > alone
tr -s ' ' < swept | grep -qxF -- "$(grep '±' alone | tr -s ' ')"

# The pair that's shown is the one that report gives at that setting.
grep -A 3 'hold + execute' swept > pair
count=$(sed -n 's/.*shown at troll.count=\([0-9]*\).*/\1/p' pair)
hp=$(sed -n 's/.*shown at .*troll.hp=\([0-9]*\).*/\1/p' pair)
sed "s/vs 2 troll/vs $count troll/; s/hp 84/hp $hp/" "$trolls" > edited.rules
"$PROGRAM" report edited.rules -n 500 | grep -A 2 'hold + execute' > reported
head -n 3 pair | diff - reported

# Only the last setting is refused. Fighting even the first would take days.
code=0
timeout 20 "$PROGRAM" sweep "$trolls" two troll.count=1..101 -n 10000000000000 > out 2> err || code=$?
[ "$code" = 2 ]
[ ! -s out ]
grep -qF 'troll.count=101: a side can have at most 100 fighters' err
