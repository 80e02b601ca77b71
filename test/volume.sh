#!/bin/sh
# A lot of data passes through a long chain unchanged, and a full backlog is saved in time.
set -e
. "$(dirname "$0")/helpers.sh"

head -c 10000000 /dev/urandom > block
echo 'for _ in $(seq 100); do cat block; done' > source.sh
for name in a b c d; do echo cat > "$name.sh"; done
mkdir results
echo 'cksum > results/sum' > writer.sh
write_chain '"deadline_seconds": 20, "files": ["results/sum"]' source a b c d writer
start_chain
expect_exit 0
[ "$(cat results/sum)" = "$(sh source.sh | cksum)" ] || fail "the data changed on the way"
expect_report "writer: clean, read 1,000,000,000 of 1,000,000,000 bytes"

# This is more than the usual backlog holds, so the source can finish only in the countdown.
echo 'trap "" TERM; touch started; for _ in $(seq 6); do cat block; done' > source.sh
echo 'exec sleep 100' > writer.sh
write_chain '"deadline_seconds": 10' source writer
start_chain
await test -e started
lose_power
expect_exit 1
expect_within_ms 10000
expect_report "source: clean"
sh source.sh | cmp - runs/0001/writer.undelivered
