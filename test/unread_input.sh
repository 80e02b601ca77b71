#!/bin/sh
# With real pipes, whatever a stage didn't read is saved, to the byte.
set -e
. "$(dirname "$0")/helpers.sh"

seq 100000 > readings
echo 'cat readings; touch sent' > source.sh

# A stage that overruns, and ignores SIGTERM, leaves input in both its pipe and its backlog.
echo 'trap "touch asked" TERM; dd bs=1 count=1000; touch stalled; while :; do sleep 1; done' > slow.sh
echo 'cat > written; sleep 0.5; touch flushed' > writer.sh
write_chain '"deadline_seconds": 9, "save_seconds": 3' source slow writer
start_chain
await test -e sent -a -e stalled
sleep 0.2
lose_power
expect_exit 1
expect_within_ms 9000
[ -e asked ] || fail "the stage was killed without being asked to stop"
[ -e flushed ] || fail "the writer didn't get its time"
cat written runs/0001/slow.undelivered | cmp - readings
expect_report "ended by SIGKILL"
expect_report "writer: clean, read 1,000 of 1,000 bytes"

# A stage that empties its pipe once it has been asked to stop isn't told that its input has ended.
echo 'echo ping; touch sent' > source.sh
echo 'trap "cat; touch saw_the_end" TERM; touch ready; while :; do sleep 0.1; done' > writer.sh
write_chain '"deadline_seconds": 5, "save_seconds": 1' source writer
rm sent
start_chain
await test -e sent -a -e ready
lose_power
expect_exit 1
expect_report "writer: NOT CLEAN, read 5 of 5 bytes"
expect_report "ended by SIGKILL"
[ ! -e saw_the_end ] || fail "the overrunning stage got an end of input"

# Everything fits in the pipe and the writer exits with 0, but it leaves one byte there.
echo 'printf abc' > source.sh
echo 'dd bs=1 count=2' > writer.sh
write_chain '"deadline_seconds": 9, "save_seconds": 3' source writer
start_chain
expect_exit 1
expect_report "writer: NOT CLEAN, read 2 of 3 bytes"
[ "$(cat runs/0001/output runs/0001/writer.undelivered)" = abc ] || fail "a byte is lost"

# A crash starts the countdown, and the source's last words are saved.
echo 'trap "echo last; exit 0" TERM; echo first; while :; do sleep 0.1; done' > source.sh
echo 'read line; exit 7' > writer.sh
start_chain
expect_exit 1
expect_report "The early end of writer started a countdown"
expect_report "exited with code 7"
[ "$(cat runs/0001/writer.undelivered)" = last ] || fail "the source's last line is lost"

# A source that dies of SIGTERM isn't clean, though all that it wrote is delivered.
echo 'echo a; kill -TERM $$' > sonar.sh
echo 'cat' > record.sh
write_chain '"deadline_seconds": 9, "save_seconds": 1, "files": []' sonar record
start_chain
expect_exit 1
expect_whole_report <<'END'
The chain ended by itself, with no countdown.

sonar: NOT CLEAN
  It was ended by SIGTERM, so what it had buffered is lost.
record: clean, read 2 of 2 bytes

On disk:
  runs/0001/output: 2 bytes, synced

Data may be missing at: sonar.
END
