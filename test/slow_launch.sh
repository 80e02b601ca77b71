#!/bin/sh
# A signal that comes while the launch is held up leaves nothing running at the deadline.
set -e
. "$(dirname "$0")/helpers.sh"

echo 'exec sleep 100' > source.sh
echo 'trap "" TERM; exec > survey.csv; echo $$ > pids; exec sleep 100' > writer.sh
write_chain '"deadline_seconds": 5, "save_seconds": 1' source writer

# Something else has locked the folder, so no stage has been started.
echo precious > survey.csv
mkdir runs
exec 4< runs
flock 4
mkfifo chain.pipe
start_drain run chain.pipe --out runs 4<&-
cat chain.json > chain.pipe  # drain is catching signals by the time that it opens this.
lose_power
sleep 1
exec 4<&-
expect_exit 2
[ "$(cat survey.csv)" = precious ] || fail "the writer was started after the signal"

if ! strace -o trace true 2> /dev/null; then
  echo "strace can't run here, so no start could be held up" > "$SKIP_FILE"
  exit 0
fi

# The writer is running, and the source's program takes 8 s to load.
printf '#!/bin/sh\nexec sleep 100\n' > sonar
chmod +x sonar
sed -i 's|"sh", "source.sh"|"./sonar"|' chain.json
start_supervisor strace -D -f -o trace -P ./sonar -e inject=execve:delay_enter=8s \
  "$PROGRAM" run chain.json --out runs > out 2> err
await test -s pids
lose_power
sleep 5
expect_gone pids
expect_exit 2
