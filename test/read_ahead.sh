#!/bin/sh
# drain takes a stage to have handled all but a pipeful of what it was sent. However slow a sample
# stage is, that's true to within a page and a line.
set -e
. "$(dirname "$0")/helpers.sh"

# The arguments are the rate and the stage. It starts late, so that it finds its pipe full.
flood() {
  rate=$1
  shift
  yes 1000000,42000 | head -n 200000 > readings
  { LC_ALL=C timeout -s INT 2 dd if=readings bs=4096 2> err || true; } |
    { sleep 0.5; timeout 3 "$PROGRAM" sample "$@" --rate "$rate" >> handled || true; }

  [ -s handled ] || fail "the stage did nothing"
  ahead=$(($(sed -n 's/ bytes .*//p' err) - $(wc -c < handled)))
  [ "$ahead" -le $((65536 + 4096 + 14)) ] || fail "it was sent $ahead bytes more than it handled"
}

for rate in 2 100 2000; do
  start_case flood $rate record --out handled
  start_case flood $rate despike
done
expect_cases_to_pass
