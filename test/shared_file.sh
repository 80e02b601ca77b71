#!/bin/sh
# Sample writers that share a file record every reading, whole and once.
set -e
. "$(dirname "$0")/helpers.sh"

use_samples

resume_beside_survey() {
  start_chain "$samples/overrun.json"
  await test -s survey.csv
  sleep 5
  lose_power
  expect_exit 1

  drain resume "$samples/overrun.json" --run 1 --out runs > out 2> err &
  resume=$!
  await test -d runs/0002
  start_supervisor drain run "$samples/survey.json" --out runs > survey.out 2>&1
  sleep 5
  lose_power
  expect_exit 0
  wait "$resume" || fail "the resume's exit code was $?"

  [ "$(grep -c '^# end of [0-9]* readings$' survey.csv)" = 3 ] || fail "a closing line is lost"
  for run in 0001 0003; do seq "$(cut -d ' ' -f 2 runs/$run/sonar.log)"; done | sort > pings
  grep -v '^# end of' survey.csv | sed -E 's/,[0-9]{5}$//' | sort | cmp - pings
}

# The first writer is still waiting for its input when the others have ended.
at_full_speed() {
  { echo 0; await test -e ended; echo 1; } | drain sample record --out survey.csv &
  first=$!
  await test -s survey.csv
  writers=
  for from in 2 3 4; do
    seq "$from" 3 600000 | timeout 60 drain sample record --out survey.csv &
    writers="$writers $!"
  done

  for writer in $writers; do wait "$writer"; done
  touch ended
  wait "$first"
  seq 0 600000 > readings
  grep -v '^# end of' survey.csv | sort -n | cmp - readings
}

start_case resume_beside_survey
start_case at_full_speed
expect_cases_to_pass
