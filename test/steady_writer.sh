#!/bin/sh
# The sample writer keeps its time at a steady rate, below a despike that can't finish.
set -e
. "$(dirname "$0")/helpers.sh"

start_case slow_samples 30 4000 2000
start_case slow_samples 30 3000 1500
expect_cases_to_pass
