#!/bin/sh
# Every kind of stray gets its time to exit, then SIGTERM, then a grace period, unless the countdown
# can't wait for that.
set -e
. "$(dirname "$0")/helpers.sh"

# Writes three stages with a grace period of 2 s. The one that's named starts a stray, does its
# usual work and then runs the last argument.
write_stages() {
  stage=$1 place=$2 temper=$3 ending=$4
  cat > stray.sh <<END
trap 'date +%s%N >> asked; echo last; [ $temper = stubborn ] || exit 0' TERM
echo \$\$ > pids
while :; do date +%s%N >> alive; sleep 0.2 & wait; done
END
  case $place in
    group) start='sh stray.sh' ;;
    session) start='setsid sh stray.sh' ;;
    nested) start='setsid sh -c "trap : TERM; setsid sh stray.sh & wait; wait"' ;;
  esac

  echo 'echo first' > source.sh
  echo 'cat' > middle.sh
  echo 'cat' > writer.sh
  echo "$start & until [ -s pids ]; do sleep 0.1; done
    $(cat "$stage.sh"); date +%s%N > ended; $ending" > "$stage.sh"
  write_chain '"deadline_seconds": 14, "save_seconds": 2' source middle writer
  set_grace 2
}

# Standard input has a time in nanoseconds.
expect_ms_after_end() {
  ms=$((($(cat) - $(cat ended)) / 1000000))
  [ "$ms" -ge "$1" ] && [ "$ms" -le "$2" ] || fail "the stray $3 $ms ms after its stage ended"
}

with_no_countdown() {
  case $4 in
    exits) write_stages "$1" "$2" "$3" 'exit 0' ;;
    crashes) write_stages "$1" "$2" "$3" 'kill -KILL $$' ;;
  esac
  start_chain
  expect_exit 1
  expect_gone pids
  [ -s asked ] || fail "the stray was killed without being asked to stop"
  head -n 1 asked | expect_ms_after_end 2000 3500 "was asked to stop"
  if [ "$temper" = stubborn ]; then tail -n 1 alive | expect_ms_after_end 3000 5500 "was last seen"; fi
  printf 'first\nlast\n' | cmp - runs/0001/output || fail "the stray's output wasn't passed on"
  expect_report "Processes that it started had to be stopped"
  expect_report "Data may be missing at: $stage."
}

has_stray_ended() { ! kill -0 "$(cat pids)" 2> /dev/null; }

# The writer is due to be asked to stop 9.75 s into the countdown, and killed after 11.75 s.
near_the_deadline() {
  case $2 in
    exits) write_stages writer "$1" stubborn 'sleep 9.5' ;;
    hangs) write_stages writer "$1" stubborn 'trap "" TERM; exec sleep 100' ;;
  esac
  start_chain
  await test -s ended
  lose_power
  await has_stray_ended
  expect_within_ms 12500
  expect_exit 1
  expect_report "Data may be missing at: writer."
}

for stage in source middle writer; do
  for place in group session nested; do
    for temper in obedient stubborn; do
      for ending in exits crashes; do start_case with_no_countdown $stage $place $temper $ending; done
    done
  done
  expect_cases_to_pass
done

for place in group session nested; do
  for ending in exits hangs; do start_case near_the_deadline $place $ending; done
done
expect_cases_to_pass
