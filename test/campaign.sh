#!/bin/sh
# Runs the built program on the campaign that it's timed on. It runs in an empty folder.
set -eu
campaign=$(dirname "$0")/../examples/campaign.rules

# Designers keep their seeds, so tuning mustn't change a report. Each checksum is of a whole one. If
# a report is meant to change, compare it with the last commit's before you record its new checksum.
"$PROGRAM" report "$campaign" > report
[ "$(cksum < report)" = '4126028696 23410' ] || { echo 'the report has changed'; exit 1; }

# This many battles take several runs, and most of its pairs are given up partway.
"$PROGRAM" report "$campaign" -n 100000 -e haunted_keep > report
[ "$(cksum < report)" = '1212441974 1290' ] || { echo 'the long report has changed'; exit 1; }

"$PROGRAM" verify "$campaign" -n 3000 > agreed
[ "$(grep -c 'both engines agree' agreed)" = 24 ]
