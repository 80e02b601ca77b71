# What the scripts share. Each runs in an empty folder, with the built program in $PROGRAM.

if [ "$(stat -f -c %T .)" = tmpfs ]; then
  echo "this folder is in memory, where drain calls nothing synced" > "$SKIP_FILE"
  exit 0
fi

fail() {
  echo "$*"
  cat out err 2>/dev/null
  exit 1
}

# Writes chain.json, whose stages are the scripts NAME.sh. The first argument is its other fields.
write_chain() {
  fields=$1
  shift
  stages=
  for name in "$@"; do
    stages="$stages${stages:+,}{\"name\": \"$name\", \"command\": [\"sh\", \"$name.sh\"],
      \"finish_seconds\": 1, \"grace_seconds\": 0.5}"
  done
  echo "{$fields, \"stages\": [$stages]}" > chain.json
}

# Writes a chain of sonar.sh and record.sh. The arguments are those two scripts, and any files.
write_pair() {
  echo "$1" > sonar.sh
  echo "$2" > record.sh
  write_chain "\"deadline_seconds\": 30, \"save_seconds\": 1, \"files\": [$3]" sonar record
}

# Gives every stage that write_chain wrote this many seconds of grace.
set_grace() { sed -i "s/\"grace_seconds\": 0.5/\"grace_seconds\": $1/g" chain.json; }

# Marks these stages of chain.json as line-for-line.
label() {
  for name in "$@"; do
    sed -i "s/\"name\": \"$name\",/& \"line_for_line\": true,/" chain.json
  done
}

# Starts a command that runs drain, in the background. It's killed if the script ends first.
start_supervisor() {
  "$@" &
  supervisor=$!
  trap 'kill -KILL "$supervisor" 2>/dev/null || true' EXIT
}

start_drain() { start_supervisor "$PROGRAM" "$@" > out 2> err; }

start_chain() {
  rm -rf runs
  start_drain run "${1:-chain.json}" --out runs
}

# The arguments are the run's number and any options.
start_resume() { start_drain resume chain.json --out runs --run "$@"; }

# The sample chains run their stages as `drain`, and are in $samples.
use_samples() {
  samples=$(dirname "$0")/../samples
  mkdir bin
  ln -s "$PROGRAM" bin/drain
  PATH=$PWD/bin:$PATH
}

# Resuming this run is refused with this message, and makes no run.
expect_refusal() {
  before=$(ls runs)
  start_resume "$1"
  expect_exit 2
  grep -qF -- "$2" err || fail "the refusal doesn't say: $2"
  [ ! -s out ] && [ "$(ls runs)" = "$before" ] || fail "a refused resume made a run"
}

# Waits up to 30 s for a command to succeed.
await() {
  tries=0
  until "$@"; do
    tries=$((tries + 1))
    [ "$tries" -lt 600 ] || fail "gave up waiting for: $*"
    sleep 0.05
  done
}

now_ms() { echo $(($(date +%s%N) / 1000000)); }

lose_power() {
  power_lost_at=$(now_ms)
  kill -s PWR "$supervisor"
}

expect_exit() {
  code=0
  wait "$supervisor" || code=$?
  trap - EXIT
  [ "$code" = "$1" ] || fail "expected exit code $1, but got $code"
}

expect_within_ms() {
  elapsed=$(($(now_ms) - power_lost_at))
  [ "$elapsed" -le "$1" ] || fail "took $elapsed ms, and the deadline was $1 ms"
}

expect_report() {
  grep -qF -- "$1" runs/0001/report.txt || fail "the report doesn't say: $1"
}

# Standard input has the whole report, of the run with this folder or else of the first.
expect_whole_report() {
  diff - out || fail "the printed report is wrong"
  cmp out "runs/${1:-0001}/report.txt" || fail "the saved report isn't the printed one"
}

# Runs chain.json beside any earlier runs. The arguments are the exit code to expect, and any options.
run_chain() {
  expected=$1
  shift
  start_drain run chain.json --out runs "$@"
  expect_exit "$expected"
}

expect_runs() {
  left=$(LC_ALL=C ls -A runs/ | paste -s -d ' ')
  [ "$left" = "$*" ] || fail "runs has $left, and should have $*"
}

expect_messages() {
  head -1 err | grep -q "^drain: running as process" || fail "the first message was overwritten"
  sed 1d err > messages
  printf 'drain: %s\n' "$@" | diff - messages || fail "the messages are wrong"
}

# The file lists process IDs.
expect_gone() {
  for pid in $(cat "$1"); do
    if kill -0 "$pid" 2>/dev/null; then fail "process $pid is still running"; fi
  done
}

# Sends 2,000,000 lines down a chain that loses power, and expects every stage to be clean.
# The arguments are the deadline, when the power fails, the middle stage and the writer.
run_survey() {
  cat > chain.json <<END
{"deadline_seconds": $1, "stages": [
  {"name": "sonar",
   "command": ["sh", "-c", "trap '' TERM; touch ready; seq 2000000; sleep $(($2 + 1))"]},
  {"name": "middle", "command": ["sh", "-c", "$3"]},
  {"name": "record", "command": ["sh", "-c", "$4"]}
]}
END
  start_chain
  await test -e ready
  sleep "$2"
  lose_power
  expect_exit 0
}

expect_lines() {
  [ "$(wc -l < runs/0001/output)" = "$1" ] || fail "the output doesn't have $1 lines"
}

# Runs the sample stages with a despike that can't finish, and expects no reading to be lost. The
# arguments are the deadline, despike's rate and the writer's.
slow_samples() {
  cat > chain.json <<END
{"deadline_seconds": $1, "save_seconds": 2, "files": ["o.csv"], "stages": [
  {"name": "sonar", "command": ["$PROGRAM", "sample", "sonar", "--rate", "20000"]},
  {"name": "despike", "line_for_line": true,
   "command": ["$PROGRAM", "sample", "despike", "--rate", "$2"]},
  {"name": "record", "line_for_line": true,
   "command": ["$PROGRAM", "sample", "record", "--out", "o.csv", "--rate", "$3"]}
]}
END
  start_chain
  await test -s o.csv
  sleep 5
  lose_power
  expect_exit 1
  expect_within_ms "${1}000"
  expect_report "sonar: clean"
  expect_report "It overran"
  expect_report "record: clean"
  expect_report "Data may be missing at: despike."

  sed '$d' o.csv > recorded
  [ "$(tail -n 1 o.csv)" = "# end of $(wc -l < recorded) readings" ] || fail "no closing line"
  seq "$(cut -d ' ' -f 2 runs/0001/sonar.log)" > pings
  cat recorded runs/0001/despike.undelivered | cut -d, -f1 | cmp - pings
}

# Starts a function, with its arguments, in a folder of its own and beside any others.
start_case() {
  folder=$(echo "$*" | tr ' ' -)
  mkdir "$folder"
  (cd "$folder"; "$@") > "$folder.log" 2>&1 &
  cases="$cases $!:$folder"
}

expect_cases_to_pass() {
  failed=
  for entry in $cases; do
    wait "${entry%%:*}" || { failed="$failed ${entry#*:}"; cat "${entry#*:}.log"; }
  done
  cases=
  [ -z "$failed" ] || fail "these cases failed:$failed"
}
