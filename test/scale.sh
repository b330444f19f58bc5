#!/bin/sh
# Tests that the time $PROGRAM takes grows with the scenario's size, and not with its square.
set -eu

# Prints a scenario with $1 audiences, of one visitor an hour, and $2 campaigns. The two lists are
# paired off, and the shorter one goes round again.
scenario() {
  awk -v audiences="$1" -v campaigns="$2" 'BEGIN {
    printf "{\"auction\": {\"relevance_floor\": 0.3, \"reserve_price\": 10},"
    printf "\"clicks\": {\"rate\": 0.1, \"min_delay_minutes\": 10, \"max_delay_minutes\": 30},"
    printf "\"controllers\": [{\"name\": \"unpaced\", \"rule\": {\"type\": \"fixed\"}}],"
    printf "\"audiences\": ["
    for (a = 0; a < audiences; a++) {
      printf "%s{\"name\": \"audience-%d\", \"hourly_visitors\": [1", (a ? "," : ""), a
      for (hour = 1; hour < 24; hour++) printf ",1"
      printf "]}"
    }
    printf "], \"campaigns\": ["
    for (c = 0; c < campaigns; c++) {
      printf "%s{\"name\": \"campaign-%d\", \"budget\": 1000, ", (c ? "," : ""), c
      printf "\"opening_bid\": 40, \"max_bid\": 150, \"relevance\": {\"audience-%d\": 0.8", c % audiences
      for (a = c + campaigns; a < audiences; a += campaigns) printf ", \"audience-%d\": 0.8", a
      printf "}}"
    }
    print "]}"
  }'
}

expect_quick() {
  scenario "$1" "$2" > day.json
  timeout 30 "$PROGRAM" day.json > out || { echo "$1 audiences, $2 campaigns: exit code $?"; exit 1; }
  grep -qF "Visitors: $3," out || { echo "expected $3 visitors, but got: $(head -1 out)"; exit 1; }
}

# Each list is long by itself, and then both are. None takes more than a few seconds.
expect_quick 10000 1 240,000
expect_quick 1 5000 24
expect_quick 10000 2500 240,000
expect_quick 5000 5000 120,000
