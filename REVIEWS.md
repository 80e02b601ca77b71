# Reviews

## 2027-01-06, at 38cd3ae (after `--keep`)
One bug was found.

### Bug: renaming a run while it's running loses its readings, or overwrites another run's
README.md says "you can rename a run to keep it", and doesn't say to wait until it has ended.

**Input.** Set up as under "Try it" in README.md, with no earlier runs or survey.csv.

    drain run ../samples/overrun.json --out runs --keep 10 &
    sleep 4; mv runs/0001 runs/leg-1; sleep 1; kill -PWR $!; wait $!

**Right answer.** despike's undelivered input and the report are saved in the run's folder, and the
exit code is 1, as without the rename. Rule 2 says that no byte goes missing between two stages, and
here the folder still exists and the disk is sound.

**What it did.** It printed "The last 149,544 bytes of its input went unhandled: NOT SAVED in
runs/0001/despike.undelivered: no such file or folder", saved no report and exited with 3. Of 24,953
readings, 12,491 were in survey.csv, and the rest were nowhere.

**It gives no warning if a second run starts after the rename.** That run is numbered 0001 too. Each
should keep its own report and saved input. In both of these cases, the first run's source is
`seq 1000`, and the second run's writer is `sh -c 'sleep .2; exit 1'`. Both writers are named w.
- The first run's writer is `sh -c 'sleep 1.5; exit 1'`, and the second's source is `seq 7`. The
  second reported 14 bytes "saved in runs/0001/w.undelivered". The first then replaced that file
  with its own 3,893 bytes, and replaced the report too. Nothing shows that the 14 were lost.
- The first run's writer is `sh -c 'sleep 2; cat'`. It exited with 0 and "runs/0001/output: 0 bytes,
  synced", though its output was 3,893 bytes in runs/leg-1. The failed second run's report.txt now
  read "Every stage was clean, and every file is on disk."

### For the owner to decide
Each of these was seen, and could hurt a user. None is counted as a bug, since it's a stated limit
or no rule forbids it. The first five are new with `--keep`.

1. **A resume that recorded nothing counts as finished** (rule 23). Run 1 saved 1,000 lines. Its
   resume's writer, `cat >> /dev/full`, read them all and failed, as on a full disk. `--again` could
   still have recovered them, but the next `--keep 2` removed the only copy, saying just "removed
   run 1". It did the same after a resume whose file was "only in memory". Should the input stay?
2. **Half-saved input is removed.** drain was killed while it saved 500 MB, as when the battery dies
   (rule 11). That left 291 MB in a hidden file in the run's folder. `drain resume` said "it saved
   no input", and `--keep 1` removed it all.
3. **A folder that's named by a year or a date counts as a run.** `--out runs --keep 1` removed
   runs/2026, which was another `--out` folder with unresumed input in it. It also removed
   runs/2027/survey.csv just after reporting it as synced, and exited with 0. A run that was renamed
   to 20270106 to keep it was removed two runs later, by `--keep 2`.
4. **An old run stays for good if its finished resume is renamed.** README.md's advice to use
   `--again` would then feed its readings twice.
5. **The last `--keep` wins.** `--keep 5 --keep 1` kept one run.
6. **A listed file that's replaced during the run goes unnoticed.** With `cat >> s.csv` running, a
   2-byte file was renamed over s.csv, as some editors do when they save. All 1,000 lines were lost.
   The report said "s.csv: 2 bytes, synced" and "every file is on disk", with exit code 0.
7. **A resume can join parts of two readings.** An ordinary stage failed after writing `1,42` of
   `1,42000`. After a clean resume, the file had the line `1,422,43000`.
8. **A stopped writer loses what it had read ahead, even if it's line-for-line.** With the sample
   writer, 562 of 19,937 readings were missing after a clean resume. The first report did warn.
9. **The chain file can't be inside `--out`,** which README.md doesn't say. `drain run chain.json
   --out .` exits with 2 and "access is denied".
10. **These stated limits lose or repeat data too.**
    - A `sort` that wrote a header first left the writer too little time, and it was stopped.
      Without the header, it finished.
    - A `grep -v` that was labeled line-for-line repeated a line on resume.
    - A `cat > file` writer wiped the earlier data on resume, with a clean report.
    - A line-for-line stage that read 23 MB and then failed had nothing saved.
    - SIGUSR1 killed drain, and the waiting input was lost.

### What was tried and held
- The 24 cases in ticket.jsonl and examples.jsonl, and what the ticket's leave in runs/.
- 120 random chains of real line-for-line stages, with 292 resumes, crashes, SIGPWR, tiny backlogs
  and `--keep` 1 to 3. The input had empty, binary and 150 kB lines, and sometimes no last newline.
  Each chain's file ended up equal to its input.
- Fifteen spellings of K, 20,000 old runs (4 s, and in order), and six runs clearing out at once.
- Old runs with links, hard links, pipes, names that aren't UTF-8 and a tree 3,000 deep. `--out` as
  a link, and with `..` in it.
- Standard error as a terminal, a socket, the same file as standard output, closed and full.
- Each of the four signals, sent to drain and its helper processes together, and huge deadlines.
- The three kinds of writer in rule 4. An earlier stage got 3 s more, but each writer finished.

A real power cut, a mount inside an old run and a user other than root weren't tried.

## 2027-01-06, at 9374fbc (a second look at the same code)
Three more bugs were found. The one above is still open.

### Bug: one short pause by a fast writer gets the stage above it stopped, with minutes to spare
**Input.** Save this as chain.json, and run `timeout -s PWR 1 drain run chain.json --out runs`. The
writer pauses once, for half a second, as it might to open a database at its first reading.

    {"deadline_seconds": 300, "stages": [
      {"name": "s", "command": ["sh", "-c", "trap '' TERM; seq 2000000; sleep 2"]},
      {"name": "m", "command": ["sort", "-R"]},
      {"name": "w", "command": ["sh", "-c", "read x; sleep 0.5; echo $x; cat"]}]}

**Right answer.** Every stage is clean, and all 2,000,000 lines are in runs/0001/output. The chain
needs about 17 of its 300 seconds, as it shows if m is given `"finish_seconds": 60`. SPEC.md has
drain share out the remaining time, and no stage needed what was taken from m. README.md does let a
writer that falls behind bring a cutoff forward, but no owner would want this result.

**What it did.** It stopped m in the middle of its output, said "It overran", and exited with 1
after 15 to 18 s, leaving over 280 s unused. In three runs, 413,751 to 487,972 lines were recorded.
The rest were lost, and nothing was saved to resume. With a 60 s deadline, a pause of 0.1 s lost 93%.

**The pause can be long past.** Take a 60 s deadline, and a writer that's slow to start,
`sleep 3; cat`. Make m `echo ping; cat >held; sleep 3; cat held`, have the source sleep for 31 s, and
send the signal at 30 s. The writer had been idle for 27 s by then. m was stopped 4 s into the
countdown, and 23,697 of 2,000,001 lines were recorded.

### Bug: a resume beside a new run loses and garbles readings in the sample writer's file
When the power is back, a technician may well restart the survey and resume the old run together.
drain allows that, and README.md asks only that the writer adds to its file.

**Input.** Set up as under "Try it" in README.md, with no earlier runs or survey.csv.

    timeout -s PWR 5 drain run ../samples/overrun.json --out runs
    timeout -s PWR 5 drain run ../samples/survey.json --out runs &
    drain resume ../samples/overrun.json --run 1 --out runs; wait

**Right answer.** survey.csv has every reading that the two sonar.log files count, whole. It does if
the resume waits for the new run to end, or if the writer is `grep --line-buffered "" >> survey.csv`.

**What it did.** The new run and the resume both exited with 0, saying "Every stage was clean, and
every file is on disk." In three tries, 146, 194 and 255 of about 49,800 readings were missing. The
file was shorter than the bytes that the writers had read, and had lines like `12692,4230576,42424`.

### Bug: a stage that quits early is called clean if a child of it lingers
**Input.** Run this with no signal.

    {"deadline_seconds": 30, "stages": [
      {"name": "s", "command": ["sh", "-c", "seq 1000; sleep .5"]},
      {"name": "w", "command": ["sh", "-c", "sleep .9 & exec head -n 1"]}]}

**Right answer.** w isn't clean, and the exit code is 1, as it is without `sleep .9 &`. w exits half a
second before its source does, and its child reads nothing. NOTES.md says that a stage that ends
before its input does "isn't clean, even with exit code 0 and an empty pipe".

**What it did.** It recorded 1 of the 1,000 lines, said "w: clean, read 3,893 of 3,893 bytes", and
exited with 0, each time. A line-for-line middle stage with that command was called clean too, and
its other 999 lines weren't saved.

### For the owner to decide
Each of these was seen, and isn't counted as a bug, since it's a stated limit or no rule forbids it.

1. **A source in a wrapper script can lose its readings and be clean,** since children that die of
   the stop signal aren't strays. The source `trap "exit 0" TERM; drain sample sonar --rate 100 |
   cut -d, -f2 & wait` took 200 readings. All died in cut's buffer, and drain exited with 0. Should
   rule 9 cover a source's children?
2. **A resume doesn't notice that saved input is incomplete.** drain was killed after saving one
   stage's input, and before it had saved the writer's 500 MB. The resume fed only the first, and
   exited with 0 and no warning. So did a resume of a file that was cut from 3,893 bytes to 1,001.
3. **Saving takes three times the backlog in memory.** With a 4.5 GB backlog, drain used 4.5 GB while
   relaying, and 13.5 GB at its peak. README.md suggests a larger `backlog_bytes` without saying so.
4. **The source doesn't get drain's standard input,** which README.md doesn't say. With `cat` as the
   source, `seq 1000 | drain run ...` recorded nothing, and exited with 0.
5. **A script with a bad `#!` line isn't caught before the launch.** With DOS line ends in the
   source, the writer, `cat > o`, had already emptied its file when drain exited with 2. The message
   was "no such file or folder", though the script was there.
6. **One bad line blocks a resume.** The sample despike fails at an empty line. Its resume failed at
   the same line and saved the same input again, so the 995 good readings after it stayed unrecorded.
7. **drain can't stop in order as the source of another drain.** The outer SIGTERM reached all the
   inner stages at once. Both reports did say that data may be missing.
8. **A grandchild survives if drain's helper processes get SIGKILL along with it.** It didn't when
   drain alone was killed.

### What was tried and held
- Stage names such as `aux`, `-`, `output` and one of 200 letters. Twenty odd names under `files`,
  and an `--out` that isn't UTF-8.
- A chain file from a pipe, with a byte order mark, cut short, and with a misspelled or null field.
  Grace times from 0 to 10,000,000 s, and a finish time of 0.
- Starting with SIGCHLD or SIGTERM ignored, with signals blocked, and with no standard streams. A
  terminal that hangs up, and a full or closed standard output. `--keep` still worked after each.
- Strays that ignore SIGTERM in sessions of their own: 300 of them, a line of them 100 deep, one
  whose main thread has exited, and one with `)` and a newline in its name. All were gone in time.
- 150 line-for-line stages in a row, too few file descriptors, a file size limit while saving, and a
  stage that kills its own process group.
- Saving and resuming 4.5 GB. Two minutes of relaying, with no growth in memory or open files.
- Resuming through a link that leads out of `--out`, which is refused with exit code 2.
