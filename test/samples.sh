#!/bin/sh
# The sample chains: every reading that the sonar took reaches the disk, unless a stage overruns.
set -e
. "$(dirname "$0")/helpers.sh"

use_samples

start_chain "$samples/survey.json"
await test -s survey.csv
sleep 1
lose_power
expect_exit 0
expect_within_ms 15000
taken=$(cut -d ' ' -f 2 runs/0001/sonar.log)
[ "$(tail -n 1 survey.csv)" = "# end of $taken readings" ] || fail "$taken readings were taken"
expect_report "survey.csv: "
cmp out runs/0001/report.txt

rm survey.csv
start_chain "$samples/overrun.json"
await test -s survey.csv
sleep 5
lose_power
expect_exit 1
expect_within_ms 15000
expect_report "record: clean"
expect_report "Data may be missing at: despike."
taken=$(cut -d ' ' -f 2 runs/0001/sonar.log)
tail -n 1 runs/0001/despike.undelivered | grep -q "^$taken," || fail "the last reading is lost"
