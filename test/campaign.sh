#!/bin/sh
# Runs the built program on the campaign that it's timed on. It runs in an empty folder.
set -eu
campaign=$(dirname "$0")/../examples/campaign.rules

# The first engine printed no warnings, so they're left out of the checksums, and counted apart.
without_doubts() { sed '/unrelated boosts/{N;d;}; /can hide one/d' report; }

# Designers keep their seeds, so tuning mustn't change a report. The first engine printed this one.
"$PROGRAM" report "$campaign" > report
[ "$(without_doubts | cksum)" = '2540996332 22236' ] || { echo 'the report has changed'; exit 1; }
[ "$(grep -c 'unrelated boosts' report)" = 4 ]
[ "$(grep -A 3 'OVERPOWERED? wail + drain' report | grep -c 'hardly ever win')" = 2 ]
[ "$(grep -A 3 'OVERPOWERED? downpour + frost_ray' report | grep -c 'Each also helps')" = 2 ]
[ "$(grep -c 'can hide one' report)" = 8 ]

# This many battles take several runs, and most of its pairs are given up partway.
"$PROGRAM" report "$campaign" -n 100000 -e haunted_keep > report
[ "$(without_doubts | cksum)" = '894450676 1156' ] || { echo 'the long report has changed'; exit 1; }
[ "$(grep -c 'unrelated boosts' report)" = 1 ]
[ "$(grep -c 'can hide one' report)" = 0 ]

"$PROGRAM" verify "$campaign" -n 3000 > agreed
[ "$(grep -c 'both engines agree' agreed)" = 24 ]
