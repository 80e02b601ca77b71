#!/bin/sh
# The stages are stopped in time even if drain's own messages go to a disk that has hung.
set -e
. "$(dirname "$0")/helpers.sh"

if ! strace -o trace true 2> /dev/null; then
  echo "strace can't run here, so no write could be held up" > "$SKIP_FILE"
  exit 0
fi

echo 'trap "" TERM; echo $$ > pids; exec sleep 100' > source.sh
echo 'cat' > writer.sh
write_chain '"deadline_seconds": 6, "save_seconds": 2' source writer

# Each write to the log but the first takes 8 s.
: > err
start_supervisor strace -D -f -o trace -P err -e inject=write:delay_enter=8s:when=2+ \
  "$PROGRAM" run chain.json --out runs > out 2> err
await test -s pids
lose_power
sleep 6
expect_gone pids
expect_exit 1
grep -q "running as process $supervisor" err || fail "the log doesn't say which process to signal"
