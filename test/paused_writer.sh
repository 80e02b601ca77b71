#!/bin/sh
# A writer that pauses, or was slow to start, doesn't get the stage above it stopped.
set -e
. "$(dirname "$0")/helpers.sh"

# The middle stage stands in for a `sort -R`, whose time depends on how busy the machine is.
pause() {
  run_survey "$1" 1 'cat > hoard; sleep 4; tac hoard' "read x; sleep $2; echo \$x; cat"
  expect_lines 2000000
}

slow_start() {
  run_survey 60 5 'echo ping; cat > hoard; sleep 3; cat hoard' 'sleep 3; cat'
  expect_lines 2000001
}

# The writer takes a page at a time, and is so little faster than the stage above it that its pipe
# is neither empty nor full for several seconds.
partly_full_pipe() {
  echo 'for i in $(seq 40); do seq 100000 100584; sleep 0.2; done' > middle.sh
  cat > record.sh <<'END'
read x; sleep 1; echo "$x"
while dd bs=4096 count=1 of=page 2> /dev/null && [ -s page ]; do cat page; sleep 0.17; done
END
  run_survey 30 1 'cat > hoard; sh middle.sh' 'sh record.sh'
  expect_lines 23400
}

# The middle stage writes so many batches of so many lines, with so many seconds after each.
sample_writer() {
  echo "for i in \$(seq $1); do seq 100001 $((100000 + $2)); sleep $3; done" > middle.sh
  run_survey 30 1 'cat > hoard; sh middle.sh' \
    "read x; sleep 1; exec '$PROGRAM' sample record --out o.csv --rate 3500"
  [ "$(tail -n 1 o.csv)" = "# end of $(($1 * $2 - 1)) readings" ] || fail "readings are missing"
}

start_case pause 300 0.5
start_case pause 60 0.1
start_case slow_start
start_case partly_full_pipe
start_case sample_writer 40 585 0.2
start_case sample_writer 1 11000 8
expect_cases_to_pass
