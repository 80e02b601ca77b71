#!/bin/sh
# The sample writer keeps its time when it can only just record 64 KiB in its finish time.
#
# This takes about a minute. Start it in an empty folder, with the built program in $PROGRAM.
set -e
. "$(dirname "$0")/../test/helpers.sh"

slow_samples 60 1000 500
