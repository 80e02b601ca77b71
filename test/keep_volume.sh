#!/bin/sh
# Thousands of old runs are cleared out after a countdown, and a slow reader misses no message.
set -e
. "$(dirname "$0")/helpers.sh"

echo 'trap "exit 0" TERM; echo ping; while :; do sleep 0.1; done' > sonar.sh
echo 'cat' > record.sh
write_chain '"deadline_seconds": 6, "save_seconds": 2' sonar record
mkdir -p $(seq -f runs/%04g 3000)

# The messages are more than a pipeful, and the shell reads them a byte at a time.
mkfifo pipe
while read -r line; do echo "$line"; done < pipe > err &
reader=$!
start_supervisor "$PROGRAM" run chain.json --out runs --keep 2 > out 2> pipe
await test -s runs/3001/output
[ -d runs/0001 ] || fail "a run was removed while the chain was running"

lose_power
await test ! -d runs/0001
grep -q "Every stage was clean" runs/3001/report.txt || fail "the report wasn't saved first"
expect_exit 0
wait "$reader"
[ "$(echo runs/*)" = "runs/3000 runs/3001" ] || fail "the wrong runs were kept"
{ echo "drain: shutting down within 6.00 s"; seq -f "drain: removed run %g" 2999; } > expected
sed 1d err | cmp - expected
