#!/bin/sh
# Tests the output and exit codes of the built program, $PROGRAM. It runs in an empty folder.
set -eu

# Runs a command, saves what it prints in the files out and err, and checks its exit code.
expect_exit() {
  expected_code=$1
  shift
  code=0
  "$@" > out 2> err || code=$?
  if [ "$code" != "$expected_code" ]; then
    echo "$*: expected exit code $expected_code, but got $code: $(cat err)"
    exit 1
  fi
}

expect_text() {
  grep -qF -- "$2" "$1" || { echo "expected '$2' in $1, but got: $(cat "$1")"; exit 1; }
}

cat > duel.rules <<'END'
ability jab { target first enemy; damage target 3 }
hero ann { hp 9; abilities jab }
monster post { hp 9 }
encounter duel { ann vs post }
END
expect_exit 0 "$PROGRAM" replay duel.rules duel
expect_text out 'The heroes win after 3 rounds.'

# A report this long is printed an encounter at a time, and has to read the same.
echo 'encounter rematch { ann vs ann }' >> duel.rules
for name in duel rematch; do "$PROGRAM" report duel.rules -n 2100000 --no-combos -e $name > $name; done
expect_exit 0 "$PROGRAM" report duel.rules -n 2100000 --no-combos
{ cat duel; echo; cat rematch; } | diff - out

# A replay is told as it goes, so even the longest battle's start can be read.
echo 'hero idler { hp 1; each turn { let x = 1000d6 } }' > endless.rules
echo 'encounter wait { idler vs idler; rounds 1000000000 }' >> endless.rules
timeout 20 "$PROGRAM" replay endless.rules wait | head -n 5 > out
expect_text out 'Round 2'

expect_exit 2 "$PROGRAM" replay missing duel
expect_text err 'no such file or folder'

if [ -w /dev/full ]; then
  for command in 'replay endless.rules wait' 'report duel.rules' 'verify duel.rules -n 1' \
    'sweep duel.rules duel post.hp=1..3'; do
    expect_exit 3 sh -c 'timeout 20 "$0" $1 > /dev/full' "$PROGRAM" "$command"
    expect_text err 'output was lost'
  done
fi

expect_exit 0 "$PROGRAM" --help
expect_text out usage
