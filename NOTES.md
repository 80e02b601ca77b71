# Notes

## Rules that must always hold
1. **The deadline.** Everything that a run or a resume started is stopped by the deadline, stray
   grandchildren included, whatever the disk does. Saving goes on past the deadline, since the
   battery may last, and the report then says that it was late.
2. **Stopping.** A stage that overruns is asked to stop before it's killed. So are a stage's strays,
   unless the countdown can't wait for that. A resume has no source, so its first stage gets no
   signal until it overruns.
3. **The end of input.** A stage's input is closed only once everything upstream has been delivered
   to it. A stage that overruns gets signals and no end of input, even if it's the writer, since it
   would take a part of its input for the whole. The limit is that a stage may see an end of input
   if drain itself is killed.
4. **No byte goes missing between two stages.** The next stage either read it, in order, or it's
   saved for later, so saved input never starts after the first unread byte. The exception is the
   unfinished last line of a line-for-line stage that isn't clean. That's dropped, and the line that
   it was being made from is saved.
5. **Whole lines.** Across a run and its resumes, each line that's sent to a line-for-line middle
   stage comes out of it once, whole and in order, or is still saved. A line-for-line writer's last
   line with no newline is saved unless the writer itself, and not just a child, was given its end
   of input. drain trusts the label, and a stage for which it would have to keep over 16 MiB more is
   an ordinary one for the rest of the run.
6. **A slow early stage never eats the time that the final writer needs.** Time that's added to a
   turn is never time that any later stage needs for its minimum, or for a backlog time that isn't
   in doubt. Nobody can know what the writer needs for output that a stage is hoarding, so a capped
   turn leaves at least half of the spare time to the stages below it. Otherwise the rule goes by
   the speed that drain can measure, and README.md lists the kinds of writer that need a longer
   `finish_seconds`. A steady sample writer needs none, if it can record 64 KiB in its default
   finish time and isn't flooded before the stage above may be stopped. So the sample stages read a
   page at a time, and never enlarge their pipes.
7. **No stage is stopped needlessly.** Time that one stage doesn't use passes down the chain. A
   later stage's pause of up to a second gets no stage stopped, and nor does one that it has caught
   up from. A stage isn't stopped for time that drain made it wait, while there's a surplus to give
   it and its turn isn't capped. The limit is that a middle stage above a slow writer reads in
   bursts, so its measured backlog time can be several times too long, and use up the surplus.
8. **A stage is called clean only if its input pipe was emptied and it exited properly.** Only exit
   code 0 counts, even for a source that dies of the stop signal, since a program that's ended by a
   signal loses what it had buffered. A stage whose own process exits before its input has ended is
   never clean, whatever its children do.
9. **The report calls an entry synced only if** it's a file and the bytes that it counts were forced
   to disk.
10. **Saved input is never fed twice without `--again`.** A resume counts even if it was killed,
    lost power or is still running, but not if it exited with 2.
11. **A run leaves other runs' records alone.** It never writes its report or saved input into
    another run's folder, and nor does a resume leave its mark in the wrong one, whatever is renamed
    or removed meanwhile. A resume never changes the saved input or the report that it resumes.
12. **Clearing out gives way to every other rule.** It never delays stopping the chain or saving its
    report. A run that's only partly removed never has its saved input without the marks of its
    resumes. `--keep K` never removes:
    - anything outside an old run's folder
    - the newest K runs, this run, or the one that this run resumed
    - any part of a run that's running or being resumed
    - saved input, at any depth in an old run, until a resume of it has reported every stage clean
      and every file on disk. A clean resume of that resume doesn't count.
    - a file that this run listed, or any folder or link on the way to it.
13. **Sample writers that share a file** record every reading, whole and once, and none waits for
    another to end. That needs a local disk, since appends over NFS can overwrite each other.

## Other rules
### Starting and signals
- The source is started last. A resume checks the whole chain file, but looks only for the programs
  of the stages that it starts. `"line_for_line": false` is accepted on the source.
- If a signal comes before any stage has been started, none is, and the exit code is 2. If it comes
  while they're being started, they get 0.5 s more to start, and it counts from when drain was
  started. If that isn't enough, those that had started are killed, and the exit code is 2.
- Only the first signal counts. Later ones neither restart the countdown nor hurry it. Ctrl-Z is
  ignored, so that the supervisor isn't suspended while the battery runs down.
- A source that ends by itself starts no countdown, and the rest of the chain takes as long as it
  needs. A stage that ends while an earlier one is still running does start it.

### Stopping
- SIGTERM goes to a stage and all its descendants, with SIGCONT to its process group in case it's
  suspended. A source that overruns gets a second SIGTERM before it's killed. The strays' own
  SIGTERM comes with no SIGCONT, so one that's suspended is only killed.
- Once the source has been told to stop, the descendants that got that signal have the rest of its
  turn to exit, up to 60 s, and it's reported as overrunning if they use all of that turn. Those
  that end at that signal aren't strays even if the source itself had already exited.
- A stage counts as blocked even if it has nothing to write, or the next stage has ended. That puts
  off its cutoff, but not its kill once it has been asked to stop.
- A stage that's still there 0.2 s after SIGKILL is reported, and the chain goes on without it. Its
  input is closed when the others have ended, so that what's in its pipe can be saved.

### Measuring
- To count a pipe that's partly full, drain takes its bytes out and puts them straight back, at most
  every 50 ms. A stage that reads without waiting may find it empty for that instant.
- Progress of under 4 KiB can't be seen, and a pipe that has filled isn't counted again until it has
  been emptied. So the backlog time of a very slow stage is overestimated, and so is that of a
  writer whose last pipeful takes much longer than its finish time. The byte counts in the report
  are exact.
- Every stage is taken to have read at least 4 KiB, or all that it was given if that's less. Until
  it has, its backlog time can be too short. A stage that had kept up is measured afresh once it has
  read 4 KiB since falling behind. One that slows down while it's behind is measured at its new
  speed after two seconds, or after 8 KiB of reading if that's longer. Either stays in doubt for
  that long.
- The writer's backlog time covers what has reached it. What the stages above it will go on to write
  during their own finish and grace times isn't foreseen.

### The report
- Until a run ends, its report.txt says that data may be missing everywhere. A first full report is
  saved before the writer's files are synced, and lists them as "not confirmed".
- Each stage is judged by itself, so one can be clean below a stage that lost data, and whose last
  line may have been cut short.
- If a stage ends before its input does and its children then overrun, the report says both. Seeing
  that it has exited while they're still there takes /proc.
- The way to a listed file starts from the working folder or the root. If drain's user may write one
  of its folders but not read it, the file isn't called synced. A folder that the user may only
  enter is passed over, and so is one whose disk can't sync folders.
- A file counts as only in memory if /proc lists its file system as a tmpfs or a ramfs. An overlay
  on top of one, or a RAM disk, isn't noticed.
- Messages and the printed report are dropped if nobody is reading them, since report.txt is the
  record. Those about clearing out wait 1 s for a reader, but only once. "shutting down within"
  isn't printed if standard error is a file, since its disk may have hung.

### Lines and resumes
- A line ends at a newline. The 16 MiB covers a stage's unhandled input from when it goes into the
  pipe, and its unfinished line of output. When a stage becomes ordinary, that line is passed on,
  and only the word "unread" in the report shows the change.
- An empty file isn't saved input. A resume follows a link to saved input, and feeds nothing from a
  folder inside the run.
- Saved input counts toward its stage's backlog, so it can block the stage above. It doesn't count
  as something that the stage above has written.
- A resume that's killed before it has saved, or whose stages couldn't be started, leaves a run with
  nothing to resume. After a kill, `--again` on the earlier run recovers its input. After a failed
  start that's needed only if the disk won't let drain take back its mark, and drain says so.
- If a run has been resumed several times, the refusal names each of those runs.

### Clearing out
- `--keep` refuses a K of 2^63 or more as out of range.
- A run's name is its number, from 1 up, padded with zeros to four digits. So `--keep` leaves `7`,
  `00007` and `0000` alone, and a renamed run counts by its new name.
- An old run stays if a listed name leads through it, even to a file that's missing. It doesn't stay
  for a hard link to a listed file, since removing that loses nothing. It also stays if this run has
  been moved into it, and the reason that's given is a listed file.
- A signal doesn't stop the clearing out, which may go on past the deadline.
- An old run that someone else removes first isn't mentioned.
