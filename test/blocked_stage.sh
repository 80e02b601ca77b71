#!/bin/sh
# A stage gets back the time for which drain blocked it, as far as the writer can spare it.
set -e
. "$(dirname "$0")/helpers.sh"

# Runs `seq COUNT`, a middle stage and a slow writer, and loses power after a second.
start_survey() {
  count=$1 middle=$2 deadline=$3
  cat > chain.json <<END
{"deadline_seconds": $deadline, "save_seconds": 2, "backlog_bytes": 100000, "files": ["o.csv"],
 "stages": [
  {"name": "sonar", "command": ["seq", "$count"]},
  {"name": "middle", "command": ["sh", "-c", "echo \$\$ > pid; $middle"]},
  {"name": "record", "command": ["$PROGRAM", "sample", "record", "--out", "o.csv", "--rate", "20000"]}
]}
END
  start_chain
  await test -s pid
  sleep 1
  lose_power
}

has_middle_ended() { ! kill -0 "$(cat pid)" 2> /dev/null; }

# The middle stage dies as soon as it's asked to stop.
expect_middle_asked_between_ms() {
  await has_middle_ended
  asked=$(($(now_ms) - power_lost_at))
  [ "$asked" -ge "$1" ] && [ "$asked" -le "$2" ] || fail "it was asked to stop after $asked ms"
  expect_exit 1
  expect_report "It overran"
  expect_report "record: clean"
  expect_report "Data may be missing at: middle."
}

with_time_for_it_all() {
  start_survey 400000 'exec sort -n' 40
  expect_exit 0
  expect_report "o.csv: 2,688,920 bytes, synced"
}

with_too_little_time() {
  start_survey 400000 'exec sort -n' 25
  expect_middle_asked_between_ms 11000 14500
}

never_blocked() {
  start_survey 10 'cat; exec sleep 100' 30
  expect_middle_asked_between_ms 10700 11500
}

start_case with_time_for_it_all
start_case with_too_little_time
start_case never_blocked
expect_cases_to_pass
