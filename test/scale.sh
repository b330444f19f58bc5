#!/bin/sh
# Tests that the time $PROGRAM takes grows with the scenario's size, and not with its square.
set -eu

# Prints a scenario with $1 audiences, of one visitor an hour, and $2 campaigns. The two lists are
# paired off, and the shorter one goes round again.
scenario() {
  awk -v audiences="$1" -v campaigns="$2" 'BEGIN {
    printf "{\"auction\": {\"relevance_floor\": 0.3, \"reserve_price\": 10},"
    printf "\"clicks\": {\"rate\": 0.1, \"min_delay_minutes\": 10, \"max_delay_minutes\": 30},"
    printf "\"controllers\": [{\"name\": \"unpaced\", \"rule\": {\"type\": \"fixed\"}}],"
    printf "\"audiences\": ["
    for (a = 0; a < audiences; a++) {
      printf "%s{\"name\": \"audience-%d\", \"hourly_visitors\": [1", (a ? "," : ""), a
      for (hour = 1; hour < 24; hour++) printf ",1"
      printf "]}"
    }
    printf "], \"campaigns\": ["
    for (c = 0; c < campaigns; c++) {
      printf "%s{\"name\": \"campaign-%d\", \"budget\": 1000, ", (c ? "," : ""), c
      printf "\"opening_bid\": 40, \"max_bid\": 150, \"relevance\": {\"audience-%d\": 0.8", c % audiences
      for (a = c + campaigns; a < audiences; a += campaigns) printf ", \"audience-%d\": 0.8", a
      printf "}}"
    }
    print "]}"
  }'
}

expect_quick() {
  scenario "$1" "$2" > day.json
  timeout 30 "$PROGRAM" day.json > out || { echo "$1 audiences, $2 campaigns: exit code $?"; exit 1; }
  grep -qF "Visitors: $3," out || { echo "expected $3 visitors, but got: $(head -1 out)"; exit 1; }
}

# Each list is long by itself, and then both are. None takes more than a few seconds.
expect_quick 10000 1 240,000
expect_quick 1 5000 24
expect_quick 10000 2500 240,000
expect_quick 5000 5000 120,000

# Adds a surprise that doubles each of $1 audiences, with a change for every hour of each.
with_surprise() {
  sed 's/}$//'
  awk -v audiences="$1" 'BEGIN {
    printf ", \"surprises\": [{\"name\": \"double\", \"changes\": ["
    for (a = 0; a < audiences; a++) for (hour = 0; hour < 24; hour++) {
      printf "%s{\"audience\": \"audience-%d\", ", (a || hour ? "," : ""), a
      printf "\"from_hour\": %d, \"to_hour\": %d, \"percent\": 200}", hour, hour + 1
    }
    print "]}]}"
  }'
}

scenario 10000 1 | with_surprise 10000 > day.json
timeout 30 "$PROGRAM" day.json --surprise double > out
grep -qF 'Visitors: 480,000,' out || { echo "expected twice the visitors: $(head -1 out)"; exit 1; }

# The longest stress test.
scenario 2 2 | with_surprise 2 > day.json
timeout 30 "$PROGRAM" day.json --stress 1000 > out
grep -qF 'Seeds 1 to 1000. Days: 2,000,' out || { echo "wrong heading: $(head -1 out)"; exit 1; }
timeout 30 "$PROGRAM" day.json --stress 1000 --json > out
days=$(tr '{' '\n' < out | grep -c '"seed":')
[ "$days" = 2000 ] || { echo "expected 2000 days, but got $days"; exit 1; }

# Prints a scenario with $1 separate markets, of one audience and two campaigns that chase.
markets() {
  awk -v markets="$1" 'BEGIN {
    printf "{\"auction\": {\"relevance_floor\": 0.3, \"reserve_price\": 10},"
    printf "\"clicks\": {\"rate\": 0.5, \"min_delay_minutes\": 10, \"max_delay_minutes\": 30},"
    printf "\"controllers\": [{\"name\": \"paced\", \"rule\": {\"type\": \"step\", \"size\": 0.1}}],"
    printf "\"audiences\": ["
    for (a = 0; a < markets; a++) {
      printf "%s{\"name\": \"a%d\", \"relevance_spread\": 0.1, \"hourly_visitors\": [120", (a ? "," : ""), a
      for (hour = 1; hour < 24; hour++) printf ",120"
      printf "]}"
    }
    printf "], \"campaigns\": ["
    for (c = 0; c < 2 * markets; c++) {
      printf "%s{\"name\": \"c%d\", \"budget\": 16000, \"opening_bid\": 40, ", (c ? "," : ""), c
      printf "\"max_bid\": 150, \"relevance\": {\"a%d\": 0.8}}", c / 2
    }
    print "]}"
  }'
}

markets 500 > day.json
timeout 30 "$PROGRAM" day.json --stress 1 > out || { echo "500 markets: exit code $?"; exit 1; }
figures=$(awk '$1 == "paced" { $1 = $1; printf "%s; ", $0 }' out)
[ "$figures" = 'paced forecast 0 !247 100.0% 0.807 !499 1; paced 0 0.809; ' ] ||
  { echo "500 markets: wrong figures: $figures"; exit 1; }

# At these sizes, any step that looks at every pair of markets takes too long: first with replays,
# and then with none.
markets 2000 > day.json
timeout 60 "$PROGRAM" day.json --stress 1 > out || { echo "2000 markets: exit code $?"; exit 1; }
scenario 150000 15000 > day.json
timeout 60 "$PROGRAM" day.json > out || { echo "15000 markets: exit code $?"; exit 1; }
