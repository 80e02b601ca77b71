#!/bin/sh
# Everything is gone by the deadline, however badly it behaves.
set -e
. "$(dirname "$0")/helpers.sh"

# A grandchild that has its own session, ignores SIGTERM and keeps its stage's pipes open.
cat > stray.sh <<'END'
trap '' TERM
exec 3<&0
setsid sh -c 'echo $$ >> pids; exec sleep 100' <&3 &
END
has_pids() { [ -e pids ] && [ "$(wc -l < pids)" -eq "$1" ]; }

# The stages exit properly, but the first two leave strays.
echo '. ./stray.sh; trap "exit 0" TERM; echo ping; while :; do sleep 0.1; done' > source.sh
echo '. ./stray.sh; cat' > middle.sh
echo 'cat' > writer.sh
write_chain '"deadline_seconds": 8, "save_seconds": 2' source middle writer
start_chain
await has_pids 2
await test -s runs/0001/output
lose_power
expect_exit 1
expect_within_ms 8000
expect_gone pids
expect_report "Processes that it started had to be stopped"
expect_report "Data may be missing at: source, middle."

# No stage stops, one floods and one is suspended. The supervisor gets more signals, and nobody
# reads what it prints.
rm -r pids runs
echo '. ./stray.sh; echo $$ >> pids; exec yes' > source.sh
echo '. ./stray.sh; echo $$ >> pids; while :; do kill -STOP $$; done' > middle.sh
echo '. ./stray.sh; echo $$ >> pids; exec sleep 100' > writer.sh
write_chain '"deadline_seconds": 9, "save_seconds": 3, "backlog_bytes": 1000000' source middle writer
mkfifo clogged
exec 4<> clogged
head -c 65536 /dev/zero >&4
start_supervisor "$PROGRAM" run chain.json --out runs > clogged 2>&1
await has_pids 6
lose_power
sleep 2
for signal in TERM INT TSTP HUP; do kill -s "$signal" "$supervisor"; done
expect_exit 1
expect_within_ms 9000
expect_gone pids
expect_report "Data may be missing at: source, middle, writer."
