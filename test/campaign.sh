#!/bin/sh
# Runs the built program on the campaign that it's timed on. It runs in an empty folder.
set -eu
campaign=$(dirname "$0")/../examples/campaign.rules

# Only wail + drain is flagged in a fight that's hopeless without it. The first engine didn't say so.
without_doubts() { sed '/OVERPOWERED? wail + drain/{n;n;n;N;/unrelated boosts/d;}' report; }

# Designers keep their seeds, so tuning mustn't change a report. The first engine printed this one.
"$PROGRAM" report "$campaign" > report
[ "$(without_doubts | cksum)" = '2540996332 22236' ] || { echo 'the report has changed'; exit 1; }
[ "$(grep -c 'unrelated boosts' report)" = 2 ]

# This many battles take several runs, and most of its pairs are given up partway.
"$PROGRAM" report "$campaign" -n 100000 -e haunted_keep > report
[ "$(without_doubts | cksum)" = '894450676 1156' ] || { echo 'the long report has changed'; exit 1; }

"$PROGRAM" verify "$campaign" -n 3000 > agreed
[ "$(grep -c 'both engines agree' agreed)" = 24 ]
