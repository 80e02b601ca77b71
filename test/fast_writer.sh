#!/bin/sh
# A writer that takes a pipeful at a time, and still falls behind, keeps the time that it needs.
set -e
. "$(dirname "$0")/helpers.sh"

# The slow stage makes a megabyte of each line, and the writer takes under a tick for each pipeful.
echo 'trap "exit 0" TERM; seq 100000; touch sent; while :; do sleep 0.1; done' > source.sh
echo 'while read line; do head -c 1000000 /dev/zero; sleep 0.07; done' > slow.sh
cat > writer.sh <<'END'
while dd bs=65536 count=1 of=block 2> /dev/null && [ -s block ]; do sleep 0.004; done
END
write_chain '"deadline_seconds": 20, "save_seconds": 2, "backlog_bytes": 200000000' source slow writer
start_chain
await test -e sent
lose_power
expect_exit 1
expect_within_ms 20000
expect_report "writer: clean"
expect_report "Data may be missing at: slow."
