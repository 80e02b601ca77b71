#!/bin/sh
# A signal that comes just after the source has started gets an orderly shutdown, even if drain has
# yet to see that the launch is over.
set -e
. "$(dirname "$0")/helpers.sh"

echo 'trap "" TERM; echo ping; kill -s PWR "$DRAIN"' > source.sh
echo 'cat' > writer.sh
write_chain '"deadline_seconds": 60' source writer

# Several run at once, so that some are kept waiting for a processor.
for _ in $(seq 10); do
  for _ in $(seq 12); do
    sh -c 'DRAIN=$$ exec "$PROGRAM" run chain.json --out "runs/$$"' >> out 2>> err &
  done
  wait
done

count=$(cat runs/*/*/output | grep -c ping) || true
[ "$count" = 120 ] || fail "only $count of 120 readings were written"
