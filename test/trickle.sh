#!/bin/sh
# A writer that falls behind on a trickle, under 4 KiB in all, keeps the time that it needs.
set -e
. "$(dirname "$0")/helpers.sh"

echo 'seq 10000; touch sent' > source.sh
echo 'while read line; do echo "$line"; sleep 0.1; done' > slow.sh
echo 'while read line; do echo "$line"; sleep 0.17; done' > writer.sh
write_chain '"deadline_seconds": 16, "save_seconds": 1' source slow writer
start_chain
await test -e sent
lose_power
expect_exit 1
expect_within_ms 16000
expect_report "writer: clean"
expect_report "Data may be missing at: slow."
