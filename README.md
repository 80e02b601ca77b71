# drain
Shuts down a chain of programs, stage by stage, before the battery dies. It runs on Linux.

drain launches the chain and relays every pipe itself. SIGPWR, SIGTERM, SIGINT or SIGHUP starts the
countdown. drain sends the source SIGTERM, and closes each later stage's input once that stage has
read all that came from upstream. A stage that overruns gets SIGTERM and then SIGKILL, and the input
that it didn't read is saved. A report then says what reached the disk, and `drain resume` feeds the
saved input through the chain later.

## Try it
    stet build -o tmp/drain
    export PATH="$PWD/tmp:$PATH"
    cd tmp

    # The power fails after 5 seconds, and every reading reaches survey.csv.
    timeout -s PWR 5 drain run ../samples/survey.json --out runs

    # The same, with a middle stage that's too slow.
    timeout -s PWR 5 drain run ../samples/overrun.json --out runs

The second run prints a report like this one.

    SIGPWR started a countdown of 15.00 s.
    The last stage's turn ended after 7.52 s.

    sonar: clean
    despike: NOT CLEAN, read 140,726 of 288,486 bytes
      It overran and was asked to stop, so what it was working on may be missing.
      It was ended by SIGTERM, so what it had buffered is lost.
      The last 149,676 bytes of its input went unhandled: saved in runs/0002/despike.undelivered
    record: clean, read 138,810 of 138,810 bytes

    On disk:
      survey.csv: 427,356 bytes, synced
      runs/0002/output: 0 bytes, synced

    Data may be missing at: despike.

When the power is back, one command finishes the job. It takes about 12 seconds here, and
survey.csv then has every reading, whole and once.

    drain resume ../samples/overrun.json --run 2 --out runs

A new survey can run beside the resume. The two sample writers' lines are then mixed, but whole.

Each run gets a numbered folder, with `report.txt`, each stage's standard error in `NAME.log`, any
`NAME.undelivered`, and the last stage's standard output in `output`. drain exits with 0 if every
stage was clean and every file was synced, 1 if data may be missing, 2 if the chain couldn't start,
and 3 if the report couldn't be saved.

You can rename a run within `--out` even while it's running. It goes on saving in its own folder,
though its report uses the name that it began with. If the folder is removed, saving fails, even if
another run has taken the name.

Other signals, such as SIGKILL, SIGQUIT and SIGUSR1, kill drain and its stages with no input saved.
A stage may see an end of input just before it's killed, so a writer's closing line is no proof of a
whole run. Only `report.txt` is. A stage's descendants can survive if drain's helper processes get
SIGKILL along with it.

## Line-for-line stages
Most programs read ahead, and lose what they had read when they're stopped. Give a stage
`"line_for_line": true` if it writes one line for each that it reads, in order. A line is *handled*
once its whole output line has come or, for the writer, once it has been read whole. A writer
that was given its end of input has read its last line whole, even with no newline.

- If such a stage isn't clean, its saved input starts at its first unhandled line, and never after
  its first unread byte. The report's heading still counts the bytes that it read.
- A middle stage's output is passed on in whole lines. An unfinished last line is passed on if the
  stage is clean. Otherwise it's dropped, since a resume makes it again.
- If this would take keeping over 16 MiB more for a stage, it's an ordinary stage for the rest of
  the run. An ordinary stage's saved input starts at its first unread byte, even within a line.

## Resuming
`drain resume CHAIN --run N --out FOLDER` feeds run N's saved input through the chain, as a new
numbered run. Stages are matched by name, so you can mend the chain file first.

It starts the first stage that has saved input and all below it, and never the source. Each gets its
own saved input, and then what the stage above writes. The report and the exit code speak of the new
run alone. If the power fails again, the first stage takes its turn like any other, and what's left
is saved in the new run. Resume that one next.

It refuses with exit code 2, starting nothing and making no run, if:
- run N doesn't exist, is still running or saved no input
- run N has saved input for a stage that the chain lacks, or has as its source
- run N was already resumed, even by a run that was killed, lost power or is still running. A
  resume that exited with 2 doesn't count. `--again` lifts this refusal alone, and feeds all of the
  saved input again, so some readings may then be recorded twice.

A resume never changes run N's saved input or report. Each adds an empty file to its folder, such as
`resumed-by-3`.

The limits are these.
- drain trusts the label, so a line-for-line stage that drops or adds lines can repeat or lose some.
- What a stopped ordinary stage or writer had read may still be lost, even if the writer is
  line-for-line.
- An ordinary stage that stopped in the middle of a line leaves that part in the file, and a resume
  can join it to a part of another reading.
- If the battery dies or drain is killed while it's saving, half-saved input is left in a hidden
  file. A resume doesn't feed that, and `--keep` doesn't keep the run for it.
- A resume doesn't notice that saved input is incomplete, as when one stage's file was never saved
  or has been cut short. It feeds what it finds, and can exit with 0.
- A line that makes a stage fail can make every resume fail too, as an empty line does with the
  sample despike. The readings after it stay saved until you mend the stage or take the line out.
- A resumed stage starts with no memory. The sample despike, for one, has no earlier depth to
  compare its first reading with.
- The writer must add to its file. One that replaces it wipes out what the earlier run recorded.
  If two runs share the file, it must append each line in one write, as the sample writer does.
- All the saved input is read into memory first, whatever `backlog_bytes` is. Leave `save_seconds`
  enough to write it out again.

## Clearing out old runs
`drain run` and `drain resume` both take `--keep K`, where K is a whole number, 1 or more. If it's
given twice, the last one counts.

    drain run ../samples/survey.json --out runs --keep 10

Once the final report is saved, drain keeps the K highest-numbered runs in the `--out` folder,
counting this one, and removes the older ones with all that's in them. A run that exits with 2 or 3
removes nothing. The report and the exit code are the same as without the option.

Only folders that are named as drain names its runs count, such as `0007` or `10000`. Anything else
is left alone, links included, so you can rename a run to keep it. A link inside an old run is
removed, and what it points to isn't.

**A folder that's named by a year or a date, such as `2026` or `20270106`, counts as a run,**
whatever is in it, so `--keep` can remove it. To keep one, give it a name with a letter, such as
`leg-1`.

Standard error names each older run, oldest first.

    drain: removed run 1
    drain: kept run 2: it has saved input, and no resume of it is known to have been clean
    drain: removed run 3

An older run stays, and the rest are still removed, if:
- it's this run, or the one that this run resumed
- it's still running, or is being resumed
- it has saved input, and no resume of it has reported every stage clean and every file on disk.
  Resume it, with `--again` if its readings never reached the disk, or remove it by hand. drain goes
  by the resume's report, so the run also stays if that has been removed or renamed. Remove such a
  run by hand, since `--again` would record its readings twice.
- a folder inside it has saved input, as when another run was moved there
- one of this chain's `files` is in it, or is reached through it, with or without links. If drain
  can't see the way to one of them, it says so and removes nothing.
- the disk won't let it be removed. A part of it may then be gone.

A run whose readings reached the disk only through several resumes stays until you remove it by
hand. Say that run 2 resumes run 1, loses power and saves the rest, and run 3 then resumes run 2
cleanly. No resume of run 1 itself was clean, so it's kept. Don't resume it to be rid of it, since
`--again` would then record its readings twice.

## Strays
A stage's descendants get its grace period to exit after it has. Any that are left are *strays*.
They get SIGTERM, even in a session of their own, and then the grace period again before SIGKILL.
What they write to the stage's output meanwhile is passed on. Whichever signal ends them, the stage
isn't clean, and the report says "Processes that it started had to be stopped".

A stage whose own process exits before its input has ended isn't clean, even if a child reads on.
The report says "It ended before its input did". The child still gets all the input and its end, and
no countdown starts until it has gone too.

The countdown comes first. Strays never put off a stage's cutoff or its kill, even if that leaves no
time for their own SIGTERM. If they're still there at the cutoff, the stage has overrun. The SIGTERM
that tells the source to stop reaches its descendants too, and those that it ends aren't strays.

So a source in a wrapper script can lose what its children had buffered, and still be clean if the
script exits with 0. Make the program that takes the readings the source itself, and any filter a
stage of its own. For the same reason, a drain that's the source of another can't stop in order,
since all of its stages get that SIGTERM at once.

## The chain file
It's JSON, as in [samples/survey.json](samples/survey.json). Paths start from the working folder.
The chain file can't be inside `--out`, so `--out .` is refused if the file is in the working
folder.

| Field | Default | Meaning |
|-|-|-|
| `deadline_seconds` | | How long the battery lasts after the signal |
| `save_seconds` | 5 | The end of that time, which is kept for saving and reporting |
| `backlog_bytes` | 32 MiB | How much may wait for a stage before the one above it is blocked. The countdown doubles it, so leave `save_seconds` enough to write that much for each stage |
| `files` | none | The files that the final writer writes, for drain to sync and report |
| `stages` | | Two or more, from the source to the final writer, each with the fields below |
| `name` | | Letters, digits, `-` and `_` |
| `command` | | The program and its arguments. There's no shell |
| `finish_seconds` | 2, and for the writer a fifth of the deadline | How long it needs once its input has ended |
| `grace_seconds` | 1 | The time from SIGTERM to SIGKILL, for the stage and for its strays |
| `line_for_line` | false | It writes one line for each that it reads, in order. The source can't have this |

Saving takes about three times the backlog in memory, so allow for that if you raise
`backlog_bytes`.

The source doesn't get drain's standard input. If a stage's program is missing, no stage is started.
A script with a bad `#!` line is found only as it's started, and is reported as "no such file or
folder". By then the writer may have emptied its file.

List the files themselves under `files`. An entry that's a folder when the report is made, or a link
to one, reads "NAME: is a folder, so its files are not confirmed". It's named under "Data may be
missing at", and the exit code is 1. The other entries are still synced and reported. A pipe or a
device, such as /dev/null, is never called synced either. A link to a file is followed, and each
folder on the way to the file is synced too.

Keep those files and `--out` on a disk. A file on a tmpfs, as /tmp often is, reads "is only in
memory, and won't survive a power cut", and the exit code is 1.

drain knows a listed file only by its name. If it's replaced during the run, as some editors do when
they save, that goes unnoticed: the new file is reported as synced, though the readings aren't in
it.

## How the time is divided
The stages take turns to finish, from the source down, and all of them keep working meanwhile. The
time from the start of the current turn is given out in this order.

1. Every stage gets its *minimum*: its finish and grace times, and 0.25 s to be killed. A chain
   whose minimums don't fit is refused before it starts.
2. The final writer gets its whole *backlog time*: its waiting input over its measured speed, and
   half as much again.
3. The other stages get their backlog times, or shares in proportion to them if time is short.
4. Any surplus is shared equally.

This is worked out again every 10 ms. So a writer that falls behind brings the current cutoff
forward, and time that one stage doesn't use goes to those after it.

The writer's backlog time goes by the speed that drain can measure, which is how fast it reads.
Four kinds of writer need a longer `finish_seconds`, or an earlier stage may take their time:
- One that reads more at once than it can handle in its finish time.
- One that keeps up for a while and then slows down, before its pipe has filled.
- One whose pipe holds more than 64 KiB, because it enlarged it or the kernel has larger pages.
- One that can't handle one more pipeful, which a stage may write while that speed is in doubt.

The sample writer reads 4 KiB at a time, which is worth copying. At a steady rate it keeps its time
with the default `finish_seconds`, if it can record 64 KiB in that time and isn't flooded before the
stage above may be stopped. That stage can't be stopped during its own finish time, or while the
writer's speed is in doubt (see below), so a sudden burst is a flood even late in the countdown. A
`cat` that starts late is one. So is a jump to four times the rate of a writer that can barely
record 64 KiB in its finish time. The sample writer then loses up to 4 KiB.

A writer that can't finish, as after a last flood from the stages above it, gets no early end of
input. It's stopped by signals with its file unclosed, and the rest of its input is saved.

### When a stage is blocked
A stage is *blocked* while the next stage's backlog is at its limit, since drain then takes no
more of its output. The time for which that happens during its own turn is added to that turn, and
this goes for the source too.

The added time comes only out of the surplus. It stops at the point that leaves every later stage
its minimum and its whole backlog time, unless that's in doubt (see below). So where there's no
surplus, nothing is added. It never makes a turn shorter, and doesn't lift the cap that's described
below. A later stage that's blocked too is measured as slow, so its backlog time may leave little
surplus.

What a stage has yet to write when it's stopped is lost. A larger `backlog_bytes` lets drain take
that output, and save whatever the next stage doesn't read.

### When a later stage pauses
A writer that pauses looks slow for a while, and so does a middle stage. So a stage's speed is *in
doubt* until it has been behind with its input for about two seconds, with no pause. That starts
again whenever it pauses or catches up. A backlog time that's in doubt stops no earlier stage. Where
it would have, that stage is *parked* instead: drain takes no more of its output, and adds the time
to its turn as if it were blocked. It goes on if the backlog clears.

A *pause* is a wait between two reads that's 0.1 to 1.5 s longer than the stage's recent ones. The
limits are these.
- A stage that pauses for longer is taken to be slow until it catches up, and so is one that keeps
  pausing. An earlier stage may be stopped for it meanwhile, unless its own `finish_seconds` covers
  all its work.
- A stage that's parked can still fill its output pipe. So a slow writer that has only just fallen
  behind may get 64 KiB more than if that stage had been stopped at once.

drain can't see a stage work through the last pipeful of a backlog, so it looks stalled then too.
Meanwhile, any backlog time beyond its own finish time is in doubt. For the writer, that lasts for
at most its finish time and 1.5 s.

### When a stage hoards its output
A stage such as `sort` writes nothing until its input ends, so the writer has no backlog to show how
long it will need. A stage is *hoarding* if it's running, has been sent input, and has written
nothing.

A stage's turn is *capped* if, as that turn begins, a stage between it and the running writer is
hoarding. It then gets at most its finish time and half of the *spare time*, or its share and any
added time if that's less. Spare time is what's left at the start of the turn, after saving and
every running stage's minimum. The time that's kept back passes down the chain.

The cap lifts once all those hoarding stages have written something or ended, or the writer has
ended. A turn that began uncapped stays uncapped.

Half may not be enough for the writer, and a stage that writes a header before hoarding the rest
isn't noticed. In either case, raise the writer's `finish_seconds` to cover writing all that may be
hoarded. That's a part of its minimum, which no earlier stage can take.

## What's proved
The proofs stop at the calls that read a pipe, send a signal or sync a file. They hold for any
answers to those calls, and don't say that Linux, or the thin layer in src/processes.stet, does what
it's asked. They don't cover a panic, or how long drain's own work takes. They know a listed
file only by its name, so they don't cover one that's renamed or replaced during a run.

A stage's *backlog* is the input that drain keeps for it, until its pipe has room.

**The bytes**
- What's read from a stage goes to the end of the next stage's backlog, apart from a line-for-line
  stage's unfinished line, which waits. The backlog is offered to that stage's pipe in order, and
  loses just what the pipe accepts.
- What's taken out of a running stage's pipe to be counted is put straight back, and nothing else
  is. That the pipe takes it all is checked on every call. That the stage meanwhile gets no bytes
  out of order is only tested.
- A stage's undelivered input is what its pipe gave back and then its backlog, after any that it
  read and didn't handle. A save of it is always tried, and it's marked as saved only if that
  succeeded, was synced and wasn't found to be only in memory.
- While the chain runs, a stage's input is closed only when any stage above has ended, its backlog
  is empty and its pipe was seen to be empty. Nothing is queued for it after that.
- Once a stage has been asked to stop, it gets no input and no end of input until every stage has
  ended or been given up on.
- The report and undelivered input are saved through the folder that the run opened when it began,
  and never by that folder's name. Its output is synced and counted through that folder too.

That the supervisor keeps the bytes moving is only tested. So is saving them under the right name,
and that each run opens a folder of its own.

**Lines and resumes**
- While a middle stage is treated as line-for-line, only its whole lines are passed on. Its
  undelivered input starts after that many lines, or at its first unread byte if that's sooner.
- If the report calls a writer's input unhandled, it starts with the line that the writer was
  reading. This and the rule above assume that the pipe gives back just what the stage didn't read.
- A stage that ends clean has its unfinished line passed on. That any other is treated as
  line-for-line up to the 16 MiB limit, and no further, is only tested.
- A resume's chain is the first stage that has saved input and all below it. The saved input is
  accepted unless there's none, or some is for the source or an unknown stage. Each stage's backlog
  starts as exactly its own saved input. Getting that from the files to the supervisor is only
  tested.
- A resume starts no stage until its *mark*, the `resumed-by` file, has been synced. It makes no run
  if it found an earlier mark, unless it has `--again`. It never takes its mark back once a stage
  may have had input. Finding the marks, taking one back on exit code 2, keeping two resumes apart
  and seeing that a run is still running are only tested.

**Stopping**
- The supervisor asks to wait for 10 ms at most. Between two waits, it looks for a signal and takes
  a *step*, in which it attends to the stages.
- Any signal that drain catches starts the countdown, apart from Ctrl-Z, and nothing moves the
  deadline afterward. That it catches SIGPWR, SIGTERM, SIGINT and SIGHUP is only tested. Others,
  such as SIGQUIT and SIGUSR1, kill it with no input saved.
- After any step in the last 0.25 s before the time that's kept for saving, every stage has ended or
  been sent SIGKILL. A step gives up on a stage that was killed 0.2 s ago or more.
- A stage is asked to stop when its cutoff has come, and only a source is ever asked sooner. It's
  killed only after that, when its grace period or its time has run out.
- While it supervises the stages, drain touches no file, so it doesn't wait for the disk. It prints
  only if standard error was found not to be a file. Finding that out is only tested.

How and when a stage's strays are stopped is only tested, and so is a signal during the launch.

**Dividing the time**
- A chain that's accepted has the deadline, the commands and the times that its file gives.
- The time is divided among just the running stages, by their own allowances and backlog times.
- A stage's cutoff leaves every later stage its minimum. Once its own finish time is over, it's
  stopped or marked as parked unless the writer still has its whole backlog time. Backlog
  time that's in doubt never brings its cutoff forward. Telling how much is in doubt, and then
  parking the stage, is only tested.
- A stage's share is all of its own backlog time and an equal part of the surplus if there's time
  for every backlog. If not, it's in proportion to its backlog time. More spare time never makes its
  share smaller, and the last stage gets all that's left.
- A turn counts as delayed from each of its steps that leaves the next backlog at its limit, or
  finds its time up but for a doubt, until the step after. Before any cap, all of that time is added
  to its share, or else just as much as leaves every later stage its minimum and any backlog time
  that isn't in doubt. Nothing is added if there's no surplus or it was never delayed, and nothing
  is ever taken away.
- A capped turn's cutoff leaves the later stages their minimums and at least half of the spare time,
  even if the stage has to be killed. A turn is capped just while some stage between it and the
  running writer has been hoarding at every step since it began.
- A backlog time is at most half as long again as the measured speed suggests, either lately or
  since the stage fell behind. It's at least half as long again as the stage needs at its top speed,
  if the stage has been behind whenever it had input, has been seen to read 4 KiB, and has a 64 KiB
  pipe. For a stage that kept up and then fell behind, it's only tested that the estimate catches up
  once it has read 4 KiB more.
- The sample writer and despike never ask for more than 4 KiB of input at once. That they handle the
  whole lines in it before they ask again is only tested.

**The report**
- A stage is clean exactly when it read all its input, didn't end early or overrun, exited with 0,
  left no strays to be stopped and left its output closed. Its exit and its strays are as drain was
  told when it ended, and its input and output count as closed only if they were.
- Before it closes a stage's input, drain always asks whether that stage's own process has exited.
  If so, the stage isn't clean. That Linux is asked about the right process is only tested.
- An entry under `files` is marked as synced only if it's a file, a sync of it succeeded after the
  size that's reported was read, and so did a sync of each name that was found on the way to it.
  Nor is it marked if it was found to be only in memory. Finding those names, a folder that can't be
  read and a file system that's in memory is only tested.
- Once a chain has run, the exit code is 0 just if every stage was clean, every file was synced and
  the report was saved. The report's wording is only tested.

**Clearing out**
- It happens only with `--keep`, after the chain has stopped and the final report has been saved,
  and it always happens then. The exit code is still the report's.
- It never removes this run, or the newest K of the runs that were found. It considers every older
  one, even if some can't be removed, unless it couldn't see the way to a listed file.
- The only folder that it asks to remove for a run has that run's name.
- Saved input that was found is removed only if a resume of it was found to be clean. It's gone
  from the disk before the rest of the run is removed, so it can't outlast the marks of its resumes.
- Nothing is removed from a run that was found to be on the way to one of the chain's `files`.

Finding the runs, their saved input, their clean resumes and the way to each file is only tested. So
is sparing a run that's still running, is being resumed or has just been resumed by this one. So are
the messages, that a run with no reason to stay really goes, and that nothing outside it does.

## What's only tested
- On simulated stages that stall, crash, expand or shrink their input, exit and leave a child,
  ignore signals or survive a kill: that all are stopped or killed in time, that each byte is either
  read by the next stage or kept for saving, and that each verdict agrees with what the stage really
  did. With a writer of any steady speed up to 300 kB/s that has read 4 KiB, that no stage goes on
  past its own time while the writer really needs it, unless it's parked while that speed is in
  doubt. Where some hoard their output, that a capped turn really ends with half of the spare time
  left. That a source or a sort that only waits for drain is stopped only when the stages below it
  need the time, as far as drain can measure that. That with time for everything, a pause of up to a
  second below a sort or a steady stage gets no stage stopped, and nor does a longer one that was
  caught up from before the signal. That a steady sample writer finishes below a stage that goes at
  twice its rate from the start, or at up to three times once it may be stopped. That can be ten
  times if the writer records 128 KiB in its finish time.
- On the same simulated stages, as line-for-line ones: that over several resumes that each lose
  power, every line is recorded once, whole and in order, or is still saved.
- On a simulated machine: power cuts, a full, failing or slow disk, a signal during the launch, and
  two runs at once. Also that a folder, or a link to one, is reported as a folder, and that a new
  file survives a power cut whichever links and new folders lead to it. That of three resumes at
  once just one runs, and that a resume counts when it should, wherever a signal or a power cut
  comes. That three runs that clear out at once spare a running one, that a killed resume's input
  stays, and that a removal that's cut short leaves no input that could be fed twice. That a listed
  file can still be read after clearing out, whichever links and old runs lead to it. That a run
  whose folder is renamed or removed changes nothing in the folder that takes its name. That sample
  writers that share a file record each reading whole and once.
- On real processes: that unread input is saved to the byte, that an overrunning stage sees no end
  of input, that a blocked terminal delays no stop, that a gigabyte passes through unchanged, and
  that a writer finishes below a slow stage and a `sort`, or below one that floods it or sends it a
  trickle. That a `sort` that's blocked finishes if there's time, and is stopped in time for the
  writer if there isn't. That strays, even in sessions of their own, get their time, SIGTERM and a
  grace period, have their output passed on, and are killed by the deadline. Where strace can run,
  that a listed file's folders are synced, and that neither a hung log nor a hung start keeps a
  stage running. That resuming the overrun sample records every reading, even if the power fails
  again or despike is stopped in the middle of a line, and that 200 MB of saved input is fed whole.
  That the sample writer finishes below a slow despike with no reading lost, and below a stage that
  speeds up, and that no sample stage enlarges its pipe. That counting a pipe changes none of its
  bytes. That `--keep` follows no link, clears out 3,000 runs, and finishes if nobody reads its
  messages. That a writer's pause or slow start gets no stage stopped, that a renamed run saves in
  its own folder, and that a stage that quits early isn't clean while its child lingers or reads on.

drain can't see inside a stage. What a stopped writer or ordinary stage had read and not yet written
is reported as possibly missing, and isn't saved.
