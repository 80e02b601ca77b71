# Notes

## Open questions
1. **Does a sudden burst, late in the countdown, count as a flood under rule 28?** It's taken to,
   since the stage above may not be stopped until the writer's speed has been measured (rule 24). So
   a `cat` that starts late still overruns a slow sample writer. So can a stage that jumps to four
   times the writer's rate or more, if the writer can barely record 64 KiB in its finish time. The
   writer then loses up to 4 KiB, and the rest of its input is saved. Holding every burst back would
   keep the writer clean, but the stage would be stopped instead, and all that a `sort` had yet to
   write would be lost.

## Rules that must always hold
1. Everything that the chain started is stopped by the deadline, stray grandchildren included.
2. No byte goes missing between two stages. The next stage either read it, in order, or it's saved
   for later. The exception is the unfinished last line of a line-for-line stage that isn't clean.
   That's dropped, and the line that it was being made from is saved.
3. A stage's input is closed only once everything upstream has been delivered to it. The limit is
   that if drain itself is killed, a stage may see an end of input. A writer's closing line is then
   no proof of a whole run, and only report.txt is.
4. A slow early stage never eats the time that the final writer needs. Nobody can know what the
   writer needs for output that a stage is holding, so there the rule is that a stage whose turn is
   capped leaves at least half of the spare time to the stages below it. Other turns aren't capped,
   and the rule goes by the speed that drain can measure. So a writer needs a longer
   `finish_seconds` if it:
   - reads more at once than it can handle in its finish time
   - keeps up for a while and then slows down, before its pipe has filled
   - has a pipe that holds more than 64 KiB
   - can't handle one more pipeful, which a stage may write while it's held back under rule 24.
5. Time that one stage doesn't use passes down the chain.
6. A stage that overruns is asked to stop before it's killed. So are a stage's strays, unless the
   countdown can't wait for that.
7. A stage is called clean only if its input pipe was emptied and it exited properly. One whose own
   process exits before its input has ended never is, whatever its children do.
8. The report calls an entry synced only if it's a file and the bytes that it counts were forced to
   disk.
9. A source that dies of the stop signal isn't clean. Only exit code 0 counts as exiting properly,
   since a program that's ended by a signal loses what it had buffered.
10. An overrunning stage gets signals and no end of input, since it would take a part of its input
    for the whole. That goes for a writer that can't finish too, as after a last flood from above.
    Its file is left unclosed, and the rest of its input is saved.
11. The stages are stopped in time whatever the disk does, but saving goes on past the deadline,
    since the battery may last. The report says that it was late.
12. A stage isn't stopped for time that drain made it wait, while there's a surplus to give it and
    its turn isn't capped. The limit is that a middle stage above a slow writer reads in bursts, so
    its measured backlog time can be several times too long. That can use up the surplus, and the
    stage above it then gets nothing added.
13. The time that's added for that is never time that a later stage needs for its minimum or its
    backlog, apart from a backlog time that's in doubt (rule 24).
14. Across a run and its resumes, each line that's sent to a line-for-line middle stage comes out of
    it once, whole and in order, or is still saved. drain trusts the label, and a stage for which it
    would have to keep over 16 MiB more is an ordinary one for the rest of the run.
15. A stage's saved input never starts after its first unread byte.
16. Saved input is never fed twice without `--again`. A resume counts even if it was killed, lost
    power or is still running, but not if it exited with 2.
17. A resume never changes the saved input or the report of the run that it resumes.
18. A resume is stopped by the deadline like any run. It has no source, so its first stage gets no
    signal until it overruns.
19. A line-for-line writer that was given its end of input has read its last line whole, even with
    no newline. Otherwise that line is saved, as it is if only a child of the writer saw the end.
20. `--keep K` never removes the newest K runs, or the run that it was given to.
21. Nothing outside an old run's folder is removed.
22. Clearing out never delays stopping the chain or saving its report.
23. Clearing out gives way to rules 2, 14, 16 and 17. An old run stays, whole, while it's running or
    being resumed, and the run that was just resumed stays too. One that saved input stays until a
    resume of it has reported every stage clean and every file on disk, and a clean resume of that
    resume doesn't count. A run that's only partly removed never has its saved input without the
    marks of its resumes.
24. A later stage's pause of up to a second gets no stage stopped, and nor does one that it has
    caught up from. While its speed is in doubt, the stage whose turn it is is held back instead.
25. Clearing out never removes a file that this run listed, or any folder or link on the way to it.
    Nor does it remove saved input that has had no clean resume, at any depth in an old run.
26. A run never writes its report or saved input into another run's folder, and nor does a resume
    leave its mark in the wrong one, whatever is renamed or removed meanwhile.
27. Sample writers that share a file record every reading, whole and once, and none waits for another
    to end. That needs a local disk, since appends over NFS can overwrite each other.
28. A slow early stage never eats the time that a steady sample writer needs, with the default
    `finish_seconds`, if it can record 64 KiB in that time and isn't flooded before the stage above
    may be stopped. So the sample stages read a page at a time, and never enlarge their pipes.

## Other rules
- Only the first signal counts. Later ones neither restart the countdown nor hurry it.
- If a signal comes before any stage has been started, none is, and the exit code is 2. If it comes
  while they're being started, they get 0.5 s more to start, and it counts from when drain was
  started. If that isn't enough, those that had started are killed, and the exit code is 2.
- Ctrl-Z is ignored, so that the supervisor isn't suspended while the battery runs down.
- If the supervisor itself is killed, as by SIGKILL or SIGQUIT, the stages are killed and their
  backlogs are lost. Until a run ends, its report.txt says that data may be missing everywhere.
- A source that ends by itself starts no countdown, and the rest of the chain takes as long as it
  needs. A stage that ends while an earlier one is still running does start it, once its
  descendants have gone too.
- A stage that ends before its input does isn't clean, even with exit code 0 and an empty pipe. If
  its children then overrun, the report says both. Seeing that it has exited while they're still
  there takes /proc.
- Each stage is judged by itself, so one can be clean below a stage that lost data, and whose last
  line may have been cut short.
- SIGTERM goes to a stage and all its descendants, with SIGCONT to its process group in case it's
  suspended. A source that overruns gets a second SIGTERM before it's killed.
- Once the source has been told to stop, the descendants that got that signal have the rest of its
  turn to exit, up to 60 s, and it's reported as overrunning if they use all of that turn. Those
  that end at that signal don't count as strays, even if the source itself had already exited.
- Strays that are still there at their stage's cutoff make it overrun. Their own SIGTERM comes with
  no SIGCONT, so one that's suspended is only killed.
- A stage counts as held back whenever the next backlog is at its limit, even if it has nothing to
  write or the next stage has ended. That puts off its cutoff, but not its kill once it has been
  asked to stop.
- A stage that's still there 0.2 s after SIGKILL is reported, and the chain goes on without it.
  Its input is closed when the others have ended, so that what's in its pipe can be saved.
- To count a pipe that's partly full, drain takes its bytes out and puts them straight back, at most
  every 50 ms. A stage that reads without waiting may find it empty for that instant.
- Progress of under 4 KiB can't be seen, and a pipe that has filled isn't counted again until it has
  been emptied. So the backlog time of a very slow stage is overestimated, and so is that of a
  writer whose last pipeful takes much longer than its finish time. The byte counts in the report
  are exact.
- Every stage is taken to have read at least 4 KiB, or all that it was given if that's less. Until
  it has, its backlog time can be too short. A stage that had kept up is measured afresh once it has
  read 4 KiB since falling behind. One that slows down while it's behind is measured at its new
  speed after two seconds, or after 8 KiB of reading if that's longer. Either stays in doubt for
  that long.
- The writer's backlog time covers what has reached it. What the stages above it will go on to write
  during their own finish and grace times isn't foreseen.
- If a stage's program is missing, no stage is started. The source is always started last.
- A listed file is synced along with every name on the way to it, from the working folder or the
  root and through any links. If drain's user may write one of those folders but not read it, the
  file isn't called synced. A folder that the user may only enter is passed over, and so is one
  whose disk can't sync folders.
- A file counts as only in memory if /proc lists its file system as a tmpfs or a ramfs. An overlay
  on top of one, or a RAM disk, isn't noticed.
- A first report is saved before the writer's files are synced, and lists them as "not confirmed".
- Messages and the printed report are dropped if nobody is reading them. report.txt is the record.
- "shutting down within" isn't printed if standard error is a file, since its disk may have hung.
- A line ends at a newline. `"line_for_line": false` is accepted on the source.
- The 16 MiB covers a stage's unhandled input from when it goes into the pipe, and its unfinished
  line of output. When a stage becomes ordinary, that line is passed on, and only the word "unread"
  in the report shows the change.
- A resume checks the whole chain file, but looks only for the programs of the stages that it
  starts.
- Saved input counts toward its stage's backlog, so it can hold back the stage above. It doesn't
  count as something that the stage above has written. An empty file isn't saved input.
- A resume that's killed before it has saved has nothing to resume. `--again` on the earlier run
  recovers its input.
- A resume whose stages couldn't be started leaves a run with nothing to resume. If the disk won't
  let it take back its mark, it says so, and the next try needs `--again`.
- If a run has been resumed several times, the refusal names each of those runs.
- `--keep` refuses a K of 2^63 or more as out of range.
- A run's name is its number, from 1 up, padded with zeros to four digits. So `--keep` leaves `7`,
  `00007` and `0000` alone. A folder with a run's name counts whatever is in it, even nothing.
- An old run stays if a listed name leads through it, even to a file that's missing. It doesn't stay
  for a hard link to a listed file, since removing that loses nothing.
- A renamed run counts toward `--keep` by its new name. An old run stays if this run has been moved
  into it, and the reason that's given is a listed file.
- A signal doesn't stop the clearing out, which may go on past the deadline.
- If a message about clearing out waits 1 s for a reader, it and the later ones are dropped.
- An old run that someone else removes first isn't mentioned.
