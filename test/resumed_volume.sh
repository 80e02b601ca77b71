#!/bin/sh
# Saved input that's far over the backlog's limit is fed whole, and the deadline still holds.
set -e
. "$(dirname "$0")/helpers.sh"

mkdir -p runs/0001
seq 12000000 > runs/0001/record.undelivered
seq 12000001 24000000 > runs/0001/clip.undelivered
echo false > sonar.sh
echo cat > clip.sh
echo 'head -c 20000003 > got; touch stalled; exec sleep 100' > record.sh
write_chain '"deadline_seconds": 13, "save_seconds": 7, "backlog_bytes": 1000000' sonar clip record
label clip record
start_resume 1
await test -e stalled
lose_power
expect_exit 1
expect_within_ms 13000

echo cksum > record.sh
start_resume 2
expect_exit 0
first=$(($(wc -l < got) + 1))
[ "$(cat runs/0003/output)" = "$(seq "$first" 24000000 | cksum)" ] || fail "a line is out of place"
