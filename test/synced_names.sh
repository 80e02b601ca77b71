#!/bin/sh
# The built program really syncs each folder on the way to a listed file. Only it has the limits in
# package.stet, and a folder that they deny is passed over without a failure.
set -e
. "$(dirname "$0")/helpers.sh"

echo 'seq 100' > sonar.sh
echo 'mkdir -p a/b c; cat > a/b/data; ln -sf ../a/b/data c/link' > record.sh
write_chain '"deadline_seconds": 9, "save_seconds": 1, "files": ["c/link"]' sonar record
start_chain
expect_exit 0
expect_report "c/link: 292 bytes, synced"
if grep -q denied err; then fail "a folder was denied"; fi

if ! strace -o trace true 2> /dev/null; then
  echo "strace can't run here, so the syncs weren't watched" > "$SKIP_FILE"
  exit 0
fi

strace -f -y -e trace=fsync,fdatasync -o trace "$PROGRAM" run chain.json --out runs > out 2> err
for name in a/b/data a/b a c; do
  grep -qF "<$(pwd -P)/$name>" trace || fail "$name wasn't synced"
done
