# drain
drain shuts down a chain of programs in order when the power fails, so that the last readings reach
the disk before the battery dies. It was made for a research vessel's sonar, and runs on Linux.

A chain is like a shell pipeline. Its first *stage* is the *source*, its last is the *writer*, and
drain starts them all and passes the bytes between them. SIGPWR, SIGTERM, SIGINT or SIGHUP starts a
countdown. drain then sends the source SIGTERM, and closes each later stage's input once that stage
has read all that came from above. A stage that takes too long gets SIGTERM and then SIGKILL, and
the input that it didn't read is saved for later. A report says what reached the disk.

## Try it
Build drain, and go to a scratch folder. That has to be on a disk, and not in memory.

    stet build -o tmp/drain
    export PATH="$PWD/tmp:$PATH"
    cd tmp

Write a chain file. This one has 15 seconds of battery, and two of the sample stages that come with
drain. Any program that reads standard input and writes standard output can go between them.

    cat > chain.json <<'END'
    {
      "deadline_seconds": 15,
      "stages": [
        {"name": "sonar", "command": ["drain", "sample", "sonar"]},
        {"name": "record", "command": ["drain", "sample", "record", "--out", "depths.csv"]}
      ],
      "files": ["depths.csv"]
    }
    END

Run it. Here `timeout` plays a power failure after 3 seconds.

    timeout -s PWR 3 drain run chain.json --out runs

Every reading reaches depths.csv, and drain prints a report like this one.

    SIGPWR started a countdown of 15.00 s.
    The last stage's turn ended after 0.02 s.

    sonar: clean
    record: clean, read 31,893 of 31,893 bytes

    On disk:
      depths.csv: 31,916 bytes, synced
      runs/0001/output: 0 bytes, synced

    Every stage was clean, and every file is on disk.

A stage is *clean* if it read all of its input, exited with 0 in time and left nothing running.
[samples/overrun.json](samples/overrun.json) has a middle stage that's too slow for that.
([samples/survey.json](samples/survey.json) is the same chain with one that's fast enough.)

    timeout -s PWR 5 drain run ../samples/overrun.json --out runs

This time, the report says where data may be missing.

    despike: NOT CLEAN, read 140,726 of 288,486 bytes
      It overran and was asked to stop, so what it was working on may be missing.
      It was ended by SIGTERM, so what it had buffered is lost.
      The last 149,676 bytes of its input went unhandled: saved in runs/0002/despike.undelivered

When the power is back, one command finishes the job. It takes about 12 seconds here, and survey.csv
then has every reading, whole and once.

    drain resume ../samples/overrun.json --run 2 --out runs

## The chain file
The chain file is JSON, with the fields below. Its paths start from the working folder. It can't be
inside `--out`, so `--out .` is refused if the file is in the working folder.

| Field | Default | Meaning |
|-|-|-|
| `deadline_seconds` | | How long the battery lasts after the signal |
| `save_seconds` | 5 | The end of that time, which is kept for saving and reporting |
| `backlog_bytes` | 32 MiB | The most input that waits in drain for one stage, which is called its *backlog*. The countdown doubles it, so leave `save_seconds` enough to write that much for each stage |
| `files` | none | The files that the final writer writes, for drain to sync and report |
| `stages` | | Two or more, from the source to the final writer, each with the fields below |
| `name` | | Letters, digits, `-` and `_` |
| `command` | | The program and its arguments. There's no shell |
| `finish_seconds` | 2, and for the writer a fifth of the deadline | How long it needs once its input has ended |
| `grace_seconds` | 1 | The time from SIGTERM to SIGKILL, for the stage and for its strays |
| `line_for_line` | false | It writes one line for each that it reads, in order, so [drain can save what it read and didn't handle](#line-for-line-stages). The source can't have this |

Saving takes about three times the backlog in memory, so allow for that if you raise
`backlog_bytes`.

The source doesn't get drain's standard input. If a stage's program is missing, no stage is started.
A script with a bad `#!` line is found only as it's started, and is reported as "no such file or
folder". By then the writer may have emptied its file.

## What's proved
`stet prove` proves these rules of drain's own code, whatever the stages do. The proofs trust Linux
and the thin layer that calls it, in src/processes.stet. They don't cover a panic, or how long
drain's own work takes. The sections below explain the terms.

- **No byte is dropped or reordered between stages.** Whatever a stage didn't read is gathered in
  order, and is marked as saved only once it has been synced. A line-for-line middle stage's
  unfinished line waits, and what's saved for that stage goes back to its first unhandled line.
- **No input is closed early.** While the chain runs, drain closes a stage's input only after the
  stage above has ended and the pipe was seen to be empty, and never after asking it to stop.
- **The deadline never moves.** Once drain has looked at the clock in the last 0.25 s before the
  time that's kept for saving, every stage has ended or been sent SIGKILL, and SIGTERM before that.
  It asks to wait no more than 10 ms between looks, and touches no file meanwhile.
- **The time is divided by [the rule below](#how-the-time-is-divided),** given what was measured. A
  stage's cutoff leaves every later stage its minimum. After its own finish time, a stage is stopped
  or marked as parked unless the writer still has its whole backlog time.
- **The report goes by what was seen.** A stage is clean exactly when it read all its input, didn't
  end early or overrun, exited with 0, and left no strays or open output. A listed file is marked as
  synced only after a sync of it succeeded. Once a chain has run, the exit code is 0 just if every
  stage was clean, every file was synced and the report was saved.
- **A resume is on record before any stage starts.** It makes no run if it found an earlier resume's
  mark, unless it has `--again`.
- **Clearing out comes after the report is saved.** It never removes this run, the newest K that it
  found, or a run that it found on the way to a listed file. It removes saved input that it found
  only if a resume of that run was found to be clean.

## What's only tested
`stet test --scripts` tries the rest on simulated stages, a simulated disk and real processes.

- The tests check that the bytes keep moving, and that counting what's in a pipe doesn't reorder
  them. drain also checks, on every count, that the pipe takes all of them back.
- Catching the signals, handling one during the launch, and stopping strays are only tested.
- Measuring a stage is mostly tested, since only some bounds on it are proved. The tests check that
  a real writer gets the time it needs, that a pause gets no stage stopped, and that drain stops
  reading from a parked stage.
- Finding things on disk is only tested. That covers runs and whether they're in use, saved input,
  marks, clean resumes, the folders on the way to a file, and files that are only in memory.
- Getting saved input from its file to the right stage is only tested, and so is recording each line
  once over several resumes.
- Power cuts, failing disks, renamed runs and several drains at once are only tested.
- So are the report's wording and the sample stages, though despike and the sample writer are proved
  to read at most 4 KiB at a time.

## What a run leaves
Each run gets a numbered folder in `--out`. That has `report.txt`, each stage's standard error in
`NAME.log`, any saved input in `NAME.undelivered`, and the writer's standard output in `output`.

| Exit code | Meaning |
|-|-|
| 0 | Every stage was clean, and every file was synced |
| 1 | Data may be missing, and the report says where |
| 2 | The chain couldn't start |
| 3 | The report couldn't be saved |

You can rename a run within `--out` even while it's running. It goes on saving in its own folder,
though its report uses the name that it began with. If the folder is removed, saving fails, even if
another run has taken the name.

A signal that drain doesn't catch, such as SIGKILL, SIGQUIT or SIGUSR1, kills it and its stages with
no input saved. A stage may see an end of input just before it's killed, so a writer's closing line
is no proof of a whole run. Only `report.txt` is. A stage's descendants can survive if drain's
helper processes get SIGKILL along with it.

## Listed files
List the files themselves under `files`. An entry that's a folder when the report is made, or a link
to one, reads "NAME: is a folder, so its files are not confirmed". It's named under "Data may be
missing at", and the exit code is 1. The other entries are still synced and reported. A pipe or a
device, such as /dev/null, is never called synced either. A link to a file is followed, and each
folder on the way to the file is synced too.

Keep those files and `--out` on a disk. A file on a tmpfs, as /tmp often is, reads "is only in
memory, and won't survive a power cut", and the exit code is 1.

drain knows a listed file only by its name. If it's replaced during the run, as some editors do when
they save, that goes unnoticed: the new file is reported as synced, though the readings aren't in
it.

## Line-for-line stages
Most programs read ahead, and lose what they had read when they're stopped. Give a stage
`"line_for_line": true` if it writes one line for each that it reads, in order. A line is *handled*
once its whole output line has come or, for the writer, once it has been read whole. A writer
that was given its end of input has read its last line whole, even with no newline.

- If such a stage isn't clean, its saved input starts at its first unhandled line, and never after
  its first unread byte. The report's heading still counts the bytes that it read.
- A middle stage's output is passed on in whole lines. An unfinished last line is passed on if the
  stage is clean. Otherwise it's dropped, since a resume makes it again.
- If this would take keeping over 16 MiB more for a stage, it's an ordinary stage for the rest of
  the run. An ordinary stage's saved input starts at its first unread byte, even within a line.

## Resuming
`drain resume CHAIN --run N --out FOLDER` feeds run N's saved input through the chain, as a new
numbered run. Stages are matched by name, so you can mend the chain file first.

It starts the first stage that has saved input and all below it, and never the source. Each gets its
own saved input, and then what the stage above writes. The report and the exit code speak of the new
run alone. If the power fails again, the first stage takes its turn like any other, and what's left
is saved in the new run. Resume that one next.

It refuses with exit code 2, starting nothing and making no run, if:
- run N doesn't exist, is still running or saved no input
- run N has saved input for a stage that the chain lacks, or has as its source
- run N was already resumed, even by a run that was killed, lost power or is still running. A
  resume that exited with 2 doesn't count. `--again` lifts this refusal alone, and feeds all of the
  saved input again, so some readings may then be recorded twice.

A resume never changes run N's saved input or report. It adds a *mark* to run N's folder, which is
an empty file such as `resumed-by-3`. A new survey can run beside a resume, and two sample writers'
lines are then mixed, but whole.

The limits are these.
- drain trusts the label, so a line-for-line stage that drops or adds lines can repeat or lose some.
- What a stopped ordinary stage or writer had read may still be lost, even if the writer is
  line-for-line.
- An ordinary stage that stopped in the middle of a line leaves that part in the file, and a resume
  can join it to a part of another reading.
- If the battery dies or drain is killed while it's saving, half-saved input is left in a hidden
  file. A resume doesn't feed that, and `--keep` doesn't keep the run for it.
- A resume doesn't notice that saved input is incomplete, as when one stage's file was never saved
  or has been cut short. It feeds what it finds, and can exit with 0.
- A line that makes a stage fail can make every resume fail too, as an empty line does with the
  sample despike. The readings after it stay saved until you mend the stage or take the line out.
- A resumed stage starts with no memory. The sample despike, for one, has no earlier depth to
  compare its first reading with.
- The writer must add to its file. One that replaces it wipes out what the earlier run recorded.
  If two runs share the file, it must append each line in one write, as the sample writer does.
- All the saved input is read into memory first, whatever `backlog_bytes` is. Leave `save_seconds`
  enough to write it out again.

## Clearing out old runs
`drain run` and `drain resume` both take `--keep K`, where K is a whole number, 1 or more. If it's
given twice, the last one counts.

    drain run ../samples/survey.json --out runs --keep 10

Once the final report is saved, drain keeps the K highest-numbered runs in the `--out` folder,
counting this one, and removes the older ones with all that's in them. A run that exits with 2 or 3
removes nothing. The report and the exit code are the same as without the option.

Only folders that are named as drain names its runs count, such as `0007` or `10000`. Anything else
is left alone, links included, so you can rename a run to keep it. A link inside an old run is
removed, and what it points to isn't.

**A folder that's named by a year or a date, such as `2026` or `20270106`, counts as a run,** even
if drain didn't make it, so `--keep` can remove it. To keep one, give it a name with a letter, such
as `leg-1`.

Standard error names each older run, oldest first.

    drain: removed run 1
    drain: kept run 2: it has saved input, and no resume of it is known to have been clean
    drain: removed run 3

An older run stays, and the rest are still removed, if:
- it's this run, or the one that this run resumed
- it's still running, or is being resumed
- it has saved input, and no resume of it has reported every stage clean and every file on disk.
  Resume it, with `--again` if its readings never reached the disk, or remove it by hand. drain goes
  by the resume's report, so the run also stays if that has been removed or renamed. Remove such a
  run by hand, since `--again` would record its readings twice.
- a folder inside it has saved input, as when another run was moved there
- one of this chain's `files` is in it, or is reached through it, with or without links. If drain
  can't see the way to one of them, it says so and removes nothing.
- the disk won't let it be removed. A part of it may then be gone.

A run whose readings reached the disk only through several resumes stays until you remove it by
hand. Say that run 2 resumes run 1, loses power and saves the rest, and run 3 then resumes run 2
cleanly. No resume of run 1 itself was clean, so it's kept. Don't resume it to be rid of it, since
`--again` would then record its readings twice.

## Strays
A stage's descendants get its grace period to exit after it has. Any that are left are *strays*.
They get SIGTERM, even in a session of their own, and then the grace period again before SIGKILL.
What they write to the stage's output meanwhile is passed on. Whichever signal ends them, the stage
isn't clean, and the report says "Processes that it started had to be stopped".

A stage whose own process exits before its input has ended isn't clean, even if a child reads on.
The report says "It ended before its input did". The child still gets all the input and its end, and
no countdown starts until it has gone too.

The countdown comes first. Strays never put off a stage's cutoff or its kill, even if that leaves no
time for their own SIGTERM. If they're still there at the cutoff, the stage has overrun. The SIGTERM
that tells the source to stop reaches its descendants too, and those that it ends aren't strays.

So a source in a wrapper script can lose what its children had buffered, and still be clean if the
script exits with 0. Make the program that takes the readings the source itself, and any filter a
stage of its own. For the same reason, a drain that's the source of another can't stop in order,
since all of its stages get that SIGTERM at once.

## How the time is divided
The stages take turns to finish, from the source down, and all of them keep working meanwhile. The
time from the start of the current turn is given out in this order.

1. Every stage gets its *minimum*: its finish and grace times, and 0.25 s to be killed. A chain
   whose minimums don't fit is refused before it starts.
2. The final writer gets its whole *backlog time*: its waiting input over its measured speed, and
   half as much again.
3. The other stages get their backlog times, or shares in proportion to them if time is short.
4. Any surplus is shared equally.

This is worked out again every 10 ms. So a writer that falls behind brings the current cutoff
forward, and time that one stage doesn't use goes to those after it. A stage's *cutoff* is when it's
asked to stop, and one that's still running then has *overrun*.

The writer's backlog time goes by the speed that drain can measure, which is how fast it reads.
Four kinds of writer need a longer `finish_seconds`, or an earlier stage may take their time:
- One that reads more at once than it can handle in its finish time.
- One that keeps up for a while and then slows down, before its pipe has filled.
- One whose pipe holds more than 64 KiB, because it enlarged it or the kernel has larger pages.
- One that can't handle one more pipeful, which a stage may write while that speed is in doubt.

The sample writer reads 4 KiB at a time, which is worth copying. At a steady rate it keeps its time
with the default `finish_seconds`, if it can record 64 KiB in that time and isn't flooded before the
stage above may be stopped. That stage can't be stopped during its own finish time, or while the
writer's speed is in doubt (see below), so a sudden burst is a flood even late in the countdown. A
`cat` that starts late is one. So is a jump to four times the rate of a writer that can barely
record 64 KiB in its finish time. The sample writer then loses up to 4 KiB.

A writer that can't finish, as after a last flood from the stages above it, gets no early end of
input. It's stopped by signals with its file unclosed, and the rest of its input is saved.

### When a stage is blocked
A stage is *blocked* while the next stage's backlog is at its limit, since drain then takes no
more of its output. The time for which that happens during its own turn is added to that turn, and
this goes for the source too.

The added time comes only out of the surplus. It stops at the point that leaves every later stage
its minimum and its whole backlog time, unless that's in doubt (see below). So where there's no
surplus, nothing is added. It never makes a turn shorter, and doesn't lift the cap that's described
below. A later stage that's blocked too is measured as slow, so its backlog time may leave little
surplus.

What a stage has yet to write when it's stopped is lost. A larger `backlog_bytes` lets drain take
that output, and save whatever the next stage doesn't read.

### When a later stage pauses
A writer that pauses looks slow for a while, and so does a middle stage. So a stage's speed is *in
doubt* until it has been behind with its input for about two seconds, with no pause. That starts
again whenever it pauses or catches up. A backlog time that's in doubt stops no earlier stage. Where
it would have, that stage is *parked* instead: drain takes no more of its output, and adds the time
to its turn as if it were blocked. It goes on if the backlog clears.

A *pause* is a wait between two reads that's 0.1 to 1.5 s longer than the stage's recent ones. The
limits are these.
- A stage that pauses for longer is taken to be slow until it catches up, and so is one that keeps
  pausing. An earlier stage may be stopped for it meanwhile, unless its own `finish_seconds` covers
  all its work.
- A stage that's parked can still fill its output pipe. So a slow writer that has only just fallen
  behind may get 64 KiB more than if that stage had been stopped at once.

drain can't see a stage work through the last pipeful of a backlog, so it looks stalled then too.
Meanwhile, any backlog time beyond its own finish time is in doubt. For the writer, and for a middle
stage that has closed its output, that lasts for at most its finish time and 1.5 s.

### When a stage hoards its output
A stage such as `sort` writes nothing until its input ends, so the writer has no backlog to show how
long it will need. A stage is *hoarding* if it's running, has been sent input, and has written
nothing.

A stage's turn is *capped* if, as that turn begins, a stage between it and the running writer is
hoarding. It then gets at most its finish time and half of the *spare time*, or its share and any
added time if that's less. Spare time is what's left at the start of the turn, after saving and
every running stage's minimum. The time that's kept back passes down the chain.

The cap lifts once all those hoarding stages have written something or ended, or the writer has
ended. A turn that began uncapped stays uncapped.

Half may not be enough for the writer, and a stage that writes a header before hoarding the rest
isn't noticed. In either case, raise the writer's `finish_seconds` to cover writing all that may be
hoarded. That's a part of its minimum, which no earlier stage can take.
