#!/bin/sh
# A real `sort -R` finishes above a writer that pauses at its first reading.
#
# The sort has to take under 20 s, so run this by itself, on an idle machine. Start it in an empty
# folder, with the built program in $PROGRAM.
set -e
. "$(dirname "$0")/../test/helpers.sh"

# The arguments are the deadline and the pause.
run_survey() {
  cat > chain.json <<END
{"deadline_seconds": $1, "stages": [
  {"name": "sonar", "command": ["sh", "-c", "trap '' TERM; seq 2000000; sleep 2"]},
  {"name": "shuffle", "command": ["sh", "-c", "sort -R"]},
  {"name": "record", "command": ["sh", "-c", "read x; sleep $2; echo \$x; cat"]}
]}
END
  start_chain
  sleep 1
  lose_power
  expect_exit 0
  [ "$(wc -l < runs/0001/output)" = 2000000 ] || fail "lines are missing"
}

run_survey 300 0.5
run_survey 60 0.1
