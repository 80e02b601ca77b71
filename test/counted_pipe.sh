#!/bin/sh
# Counting what's in a pipe leaves it as it was, even while the stage is reading it.
set -e
. "$(dirname "$0")/helpers.sh"

# The source sends bursts of so many lines, and the writer reads so many bytes at a time.
bursts() {
  echo "for i in \$(seq 0 59); do seq \$((i * $1 + 1)) \$((i * $1 + $1)); sleep 0.1; done" > source.sh
  echo "dd bs=$2 2> /dev/null" > writer.sh
  write_chain '"deadline_seconds": 30' source writer
  run_chain 0
  seq $((60 * $1)) | cmp - runs/0001/output
}

start_case bursts 5000 1
start_case bursts 9000 3
expect_cases_to_pass
