#!/bin/sh
# With the default backlog, a stage that has far more than that to write at the end loses nothing.
#
# The writer has to really reach 500,000 lines a second, so run this by itself, on an idle machine.
# Start it in an empty folder, with the built program in $PROGRAM.
set -e
. "$(dirname "$0")/../test/helpers.sh"

cat > chain.json <<END
{"deadline_seconds": 65, "save_seconds": 2, "files": ["o.csv"], "stages": [
  {"name": "sonar", "command": ["seq", "15000000"]},
  {"name": "reverse", "command": ["tac"]},
  {"name": "record", "command": ["$PROGRAM", "sample", "record", "--out", "o.csv", "--rate", "500000"]}
]}
END
start_chain
sleep 1
lose_power
expect_exit 0
expect_within_ms 65000
expect_report "o.csv: 123,888,924 bytes, synced"
