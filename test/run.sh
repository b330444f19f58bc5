#!/bin/sh
# Tests the output and exit codes of the built program, $PROGRAM. It runs in an empty folder.
set -eu

# Runs a command, saves what it prints in the files out and err, and checks its exit code.
expect_exit() {
  expected_code=$1
  shift
  code=0
  "$@" > out 2> err || code=$?
  if [ "$code" != "$expected_code" ]; then
    echo "$*: expected exit code $expected_code, but got $code: $(cat err)"
    exit 1
  fi
}

expect_text() {
  grep -qF -- "$2" "$1" || { echo "expected '$2' in $1, but got: $(cat "$1")"; exit 1; }
}

weekday=$(dirname "$0")/../examples/weekday.json
expect_exit 0 "$PROGRAM" "$weekday"
expect_text out 'shoes and watches: '

# A second run gives the same report.
mv out first
expect_exit 0 "$PROGRAM" - --seed 1 < "$weekday"
diff first out

# The example's stress test. A day of it that's run alone has the same figures.
expect_exit 0 "$PROGRAM" "$weekday" --stress 1 --seed 6
stressed=$(tr -d '!' < out | awk '$1 == "gentle" && $3 == "slump" { print $5, $6, $7, $8 }')
expect_exit 0 "$PROGRAM" "$weekday" --seed 6 --surprise 'afternoon slump'
alone=$(awk '$1 == "gentle" { print $5, $3, $7, $10 }' out)
[ "$stressed" = "$alone" ] || { echo "the stress test has '$stressed', not '$alone'"; exit 1; }

# Ten times the example's traffic and budgets.
sed -E 's/000(,|$)/0000\1/g' "$weekday" > busy.json
expect_exit 0 "$PROGRAM" busy.json
expect_text out 'Visitors: 3,520,000'
expect_text out 'shoes and watches: '

# With no clicks, a huge bid takes the smallest step up in every minute: 9e18 × 1.000001^1439.
sed -e 's/"rate": 0.1/"rate": 0/' \
  -e 's/"opening_bid": 45, "max_bid": 150/"opening_bid": 9000000000000000000, "max_bid": 9223372036854775807/' \
  -e 's/"fixed"}/"step", "size": 0.000001}, "every_minutes": 1/' "$weekday" > climb.json
expect_exit 0 "$PROGRAM" climb.json --json
expect_text out '9012960316230939071]'

expect_exit 2 "$PROGRAM" missing
expect_text err 'no such file or folder'

if [ -w /dev/full ]; then
  expect_exit 3 sh -c '"$PROGRAM" "$1" > /dev/full' sh "$weekday"
  expect_text err 'the output is incomplete'
  expect_exit 3 sh -c '"$PROGRAM" "$1" --stress 1 --json > /dev/full' sh "$weekday"
  expect_text err 'the output is incomplete'
fi

expect_exit 0 "$PROGRAM" --help
expect_text out usage
