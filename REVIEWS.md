# Reviews

## 2027-01-06, at 38cd3ae (after `--keep`)
One bug was found.

### Bug: renaming a run while it's running loses its readings, or overwrites another run's
README.md says "you can rename a run to keep it", and doesn't say to wait until it has ended.

**Input.** Set up as under "Try it" in README.md, with no earlier runs or survey.csv.

    drain run ../samples/overrun.json --out runs --keep 10 &
    sleep 4; mv runs/0001 runs/leg-1; sleep 1; kill -PWR $!; wait $!

**Right answer.** despike's undelivered input and the report are saved in the run's folder, and the
exit code is 1, as without the rename. Rule 2 says that no byte goes missing between two stages, and
here the folder still exists and the disk is sound.

**What it did.** It printed "The last 149,544 bytes of its input went unhandled: NOT SAVED in
runs/0001/despike.undelivered: no such file or folder", saved no report and exited with 3. Of 24,953
readings, 12,491 were in survey.csv, and the rest were nowhere.

**It gives no warning if a second run starts after the rename.** That run is numbered 0001 too. Each
should keep its own report and saved input. In both of these cases, the first run's source is
`seq 1000`, and the second run's writer is `sh -c 'sleep .2; exit 1'`. Both writers are named w.
- The first run's writer is `sh -c 'sleep 1.5; exit 1'`, and the second's source is `seq 7`. The
  second reported 14 bytes "saved in runs/0001/w.undelivered". The first then replaced that file
  with its own 3,893 bytes, and replaced the report too. Nothing shows that the 14 were lost.
- The first run's writer is `sh -c 'sleep 2; cat'`. It exited with 0 and "runs/0001/output: 0 bytes,
  synced", though its output was 3,893 bytes in runs/leg-1. The failed second run's report.txt now
  read "Every stage was clean, and every file is on disk."

### For the owner to decide
Each of these was seen, and could hurt a user. None is counted as a bug, since it's a stated limit
or no rule forbids it. The first five are new with `--keep`.

1. **A resume that recorded nothing counts as finished** (rule 23). Run 1 saved 1,000 lines. Its
   resume's writer, `cat >> /dev/full`, read them all and failed, as on a full disk. `--again` could
   still have recovered them, but the next `--keep 2` removed the only copy, saying just "removed
   run 1". It did the same after a resume whose file was "only in memory". Should the input stay?
2. **Half-saved input is removed.** drain was killed while it saved 500 MB, as when the battery dies
   (rule 11). That left 291 MB in a hidden file in the run's folder. `drain resume` said "it saved
   no input", and `--keep 1` removed it all.
3. **A folder that's named by a year or a date counts as a run.** `--out runs --keep 1` removed
   runs/2026, which was another `--out` folder with unresumed input in it. It also removed
   runs/2027/survey.csv just after reporting it as synced, and exited with 0. A run that was renamed
   to 20270106 to keep it was removed two runs later, by `--keep 2`.
4. **An old run stays for good if its finished resume is renamed.** README.md's advice to use
   `--again` would then feed its readings twice.
5. **The last `--keep` wins.** `--keep 5 --keep 1` kept one run.
6. **A listed file that's replaced during the run goes unnoticed.** With `cat >> s.csv` running, a
   2-byte file was renamed over s.csv, as some editors do when they save. All 1,000 lines were lost.
   The report said "s.csv: 2 bytes, synced" and "every file is on disk", with exit code 0.
7. **A resume can join parts of two readings.** An ordinary stage failed after writing `1,42` of
   `1,42000`. After a clean resume, the file had the line `1,422,43000`.
8. **A stopped writer loses what it had read ahead, even if it's line-for-line.** With the sample
   writer, 562 of 19,937 readings were missing after a clean resume. The first report did warn.
9. **The chain file can't be inside `--out`,** which README.md doesn't say. `drain run chain.json
   --out .` exits with 2 and "access is denied".
10. **These stated limits lose or repeat data too.**
    - A `sort` that wrote a header first left the writer too little time, and it was stopped.
      Without the header, it finished.
    - A `grep -v` that was labeled line-for-line repeated a line on resume.
    - A `cat > file` writer wiped the earlier data on resume, with a clean report.
    - A line-for-line stage that read 23 MB and then failed had nothing saved.
    - SIGUSR1 killed drain, and the waiting input was lost.

### What was tried and held
- The 24 cases in ticket.jsonl and examples.jsonl, and what the ticket's leave in runs/.
- 120 random chains of real line-for-line stages, with 292 resumes, crashes, SIGPWR, tiny backlogs
  and `--keep` 1 to 3. The input had empty, binary and 150 kB lines, and sometimes no last newline.
  Each chain's file ended up equal to its input.
- Fifteen spellings of K, 20,000 old runs (4 s, and in order), and six runs clearing out at once.
- Old runs with links, hard links, pipes, names that aren't UTF-8 and a tree 3,000 deep. `--out` as
  a link, and with `..` in it.
- Standard error as a terminal, a socket, the same file as standard output, closed and full.
- Each of the four signals, sent to drain and its helper processes together, and huge deadlines.
- The three kinds of writer in rule 4. An earlier stage got 3 s more, but each writer finished.

A real power cut, a mount inside an old run and a user other than root weren't tried.
