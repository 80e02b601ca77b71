#!/bin/sh
# The sample writer keeps its time at a steady rate, below a stage that can't finish.
set -e
. "$(dirname "$0")/helpers.sh"

# The stage above sends so many readings at half the writer's rate. Then, well into the countdown, it
# goes at ten times the writer's rate.
surge() {
  seq 100000 199999 | sed 's/$/,42000/' > readings
  cat > middle.sh <<END
head -n $1 readings | "$PROGRAM" sample despike --rate 1000
sleep $((16 - $1 / 1000))
while :; do "$PROGRAM" sample despike --rate 20000 < readings; done
END
  cat > chain.json <<END
{"deadline_seconds": 30, "save_seconds": 2, "files": ["o.csv"], "stages": [
  {"name": "sonar", "command": ["cat", "readings"]},
  {"name": "middle", "command": ["sh", "middle.sh"]},
  {"name": "record", "command": ["$PROGRAM", "sample", "record", "--out", "o.csv", "--rate", "2000"]}
]}
END
  start_chain
  await test -e o.csv
  sleep 5
  lose_power
  expect_exit 1
  expect_report "record: clean"
}

start_case slow_samples 30 4000 2000
start_case slow_samples 30 3000 1500
start_case surge 0
start_case surge 16000
expect_cases_to_pass
