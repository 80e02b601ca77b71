#!/bin/sh
# A real `sort -R` finishes above a writer that pauses at its first reading.
#
# The sort has to take under 20 s, so run this by itself, on an idle machine. Start it in an empty
# folder, with the built program in $PROGRAM.
set -e
. "$(dirname "$0")/../test/helpers.sh"

# The arguments are the deadline and the pause.
pause() {
  run_survey "$1" 1 'sort -R' "read x; sleep $2; echo \$x; cat"
  expect_lines 2000000
}

pause 300 0.5
pause 60 0.1
