#!/bin/sh
# A slow stage above a real `sort` leaves the writer time to write all that the sort hoarded.
set -e
. "$(dirname "$0")/helpers.sh"

cat > chain.json <<END
{"deadline_seconds": 30, "save_seconds": 2, "files": ["o.csv"], "stages": [
  {"name": "sonar", "command": ["$PROGRAM", "sample", "sonar", "--rate", "20000"]},
  {"name": "despike", "command": ["$PROGRAM", "sample", "despike", "--rate", "2000"]},
  {"name": "order", "command": ["sort", "-n"]},
  {"name": "record", "command": ["$PROGRAM", "sample", "record", "--out", "o.csv", "--rate", "2500"]}
]}
END
start_chain
sleep 5
lose_power
expect_exit 1
expect_within_ms 30000
expect_report "record: clean"
expect_report "saved in runs/0001/despike.undelivered"
expect_report "Data may be missing at: despike."
tail -n 1 o.csv | grep -q '^# end of' || fail "o.csv has no closing line"
