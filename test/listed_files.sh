#!/bin/sh
# Of the entries under `files`, only real files are called synced.
set -e
. "$(dirname "$0")/helpers.sh"

echo 'seq 100000' > sonar.sh
echo 'mkdir -p lines; split -l 50000 - lines/part; ln -s lines today' > record.sh

start_with_files() {
  rm -rf lines today
  write_chain "\"deadline_seconds\": 9, \"save_seconds\": 1, \"files\": [$1]" sonar record
  start_chain
}

start_with_files '"lines"'
expect_exit 1
expect_whole_report <<'END'
The chain ended by itself, with no countdown.

sonar: clean
record: clean, read 588,895 of 588,895 bytes

On disk:
  lines: is a folder, so its files are not confirmed
  runs/0001/output: 0 bytes, synced

Data may be missing at: lines.
END

start_with_files '"today", "lines/partaa"'
expect_exit 1
expect_whole_report <<'END'
The chain ended by itself, with no countdown.

sonar: clean
record: clean, read 588,895 of 588,895 bytes

On disk:
  today: is a folder, so its files are not confirmed
  lines/partaa: 288,894 bytes, synced
  runs/0001/output: 0 bytes, synced

Data may be missing at: today.
END

start_with_files '"lines/partaa", "lines/partab"'
expect_exit 0
expect_whole_report <<'END'
The chain ended by itself, with no countdown.

sonar: clean
record: clean, read 588,895 of 588,895 bytes

On disk:
  lines/partaa: 288,894 bytes, synced
  lines/partab: 300,001 bytes, synced
  runs/0001/output: 0 bytes, synced

Every stage was clean, and every file is on disk.
END

mkfifo pipe
start_with_files '"/dev/null", "pipe"'
expect_exit 1
expect_report "Data may be missing at: /dev/null, pipe."

# A sync succeeds on a file system that's only in memory.
if [ "$(stat -f -c %T /dev/shm)" != tmpfs ] || ! memory=$(mktemp -d -p /dev/shm); then
  echo "/dev/shm isn't a tmpfs that can be written, so no file in memory was tried" > "$SKIP_FILE"
  exit 0
fi

seq 10 > "$memory/data"
ln -s "$memory/data" latest
start_with_files '"latest"'
code=0
wait "$supervisor" || code=$?
trap - EXIT
rm -r "$memory"
expect_report "Data may be missing at: latest."
[ "$code" = 1 ] || fail "expected exit code 1, but got $code"

# Nor is undelivered input called saved there.
memory=$(mktemp -d -p /dev/shm)
echo 'read line; exit 1' > record.sh
"$PROGRAM" run chain.json --out "$memory" > out 2> err || true
rm -r "$memory"
grep -q "NOT SAVED in .*/record.undelivered: is only in memory" out || fail "it's called saved"
