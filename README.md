# drain
Shuts down a chain of programs, stage by stage, before the battery dies. It runs on Linux.

drain launches the chain and relays every pipe itself. SIGPWR, SIGTERM, SIGINT or SIGHUP starts the
countdown. drain sends the source SIGTERM, and closes each later stage's input once that stage has
read all that came from upstream. A stage that overruns gets SIGTERM and then SIGKILL, and the input
that it didn't read is saved. A report then says what reached the disk.

## Try it
    stet build -o tmp/drain
    export PATH="$PWD/tmp:$PATH"
    cd tmp

    # The power fails after 5 seconds, and every reading reaches survey.csv.
    timeout -s PWR 5 drain run ../samples/survey.json --out runs

    # The same, with a middle stage that's too slow.
    timeout -s PWR 5 drain run ../samples/overrun.json --out runs

The second run prints a report like this one.

    SIGPWR started a countdown of 15.00 s.
    The last stage's turn ended after 7.52 s.

    sonar: clean
    despike: NOT CLEAN, read 172,942 of 288,534 bytes
      It overran and was asked to stop, so what it was working on may be missing.
      It was ended by SIGTERM, so what it had buffered is lost.
      The last 115,592 bytes of its input went unread: saved in runs/0002/despike.undelivered
    record: clean, read 138,822 of 138,822 bytes

    On disk:
      survey.csv: 427,308 bytes, synced
      runs/0002/output: 0 bytes, synced

    Data may be missing at: despike.

When the power is back, feed the saved input to the rest of the chain. It starts at the first byte
that the stage didn't read, which may be in the middle of a line.

    tail -n +2 runs/0002/despike.undelivered | drain sample despike | drain sample record --out survey.csv

Each run gets a numbered folder, with `report.txt`, each stage's standard error in `NAME.log`, any
`NAME.undelivered`, and the last stage's standard output in `output`. drain exits with 0 if every
stage was clean and every file was synced, 1 if data may be missing, 2 if the chain couldn't start,
and 3 if the report couldn't be saved.

## The chain file
It's JSON, as in [samples/survey.json](samples/survey.json). Paths start from the working folder.

| Field | Default | Meaning |
|-|-|-|
| `deadline_seconds` | | How long the battery lasts after the signal |
| `save_seconds` | 5 | The end of that time, which is kept for saving and reporting |
| `backlog_bytes` | 32 MiB | How much may wait for a stage before the one above it is held back. The countdown doubles it, so leave `save_seconds` enough to write that much for each stage |
| `files` | none | The files that the final writer writes, for drain to sync and report |
| `stages` | | Two or more, from the source to the final writer, each with the fields below |
| `name` | | Letters, digits, `-` and `_` |
| `command` | | The program and its arguments. There's no shell |
| `finish_seconds` | 2, and for the writer a fifth of the deadline | How long it needs once its input has ended |
| `grace_seconds` | 1 | The time from SIGTERM to SIGKILL |

List the files themselves under `files`. An entry that's a folder when the report is made, or a link
to one, reads "NAME: is a folder, so its files are not confirmed". It's named under "Data may be
missing at", and the exit code is 1. The other entries are still synced and reported. A pipe or a
device, such as /dev/null, is never called synced either.

## How the time is divided
The stages take turns to finish, from the source down, and all of them keep working meanwhile. The
time from the start of the current turn is given out in this order.

1. Every stage gets its *minimum*: its finish and grace times, and 0.25 s to be killed. A chain
   whose minimums don't fit is refused before it starts.
2. The final writer gets its whole *backlog time*: its waiting input over its measured speed, and
   half as much again.
3. The other stages get their backlog times, or shares in proportion to them if time is short.
4. Any surplus is shared equally.

This is worked out again every 10 ms. So a writer that falls behind brings the current cutoff
forward, and time that one stage doesn't use goes to those after it.

### When a stage holds its output
A stage such as `sort` writes nothing until its input ends, so the writer has no backlog to show how
long it will need. A stage is *holding* if it's running, has been sent input, and has written nothing.

A stage's turn is *capped* if, as that turn begins, a stage between it and the running writer is
holding. It then gets at most its finish time and half of the *spare time*, or its share as above if
that's less. Spare time is what's left at the start of the turn, after saving and every running
stage's minimum. The time that's kept back passes down the chain.

The cap lifts once all those holding stages have written something or ended, or the writer has
ended. A turn that began uncapped stays uncapped.

Half may not be enough for the writer, and a stage that writes a header before holding the rest
isn't noticed. In either case, raise the writer's `finish_seconds` to cover writing all that may be
held. That's a part of its minimum, which no earlier stage can take.

## What's proved
These are about the functions that decide. That the supervisor gives them the right facts, and acts
on their answers, is only tested.

- Every stage's time to be killed comes before the time that's kept for saving. A stage is asked to
  stop before it's killed, and once its time to be killed has come, the kill is ordered.
- A stage's cutoff leaves every later stage its minimum. It's later than the stage's own minimum
  only if the writer still has its whole backlog time. That time is an estimate, and is only tested.
- Before any cap, a stage gets all of its own backlog time if there's time for every backlog. More
  spare time never makes that share smaller, and the last stage gets all that's left.
- A capped turn's cutoff leaves the later stages their minimums and at least half of the spare time,
  even if the stage has to be killed. A turn is capped just while some stage has been holding ever
  since it began. Finding the holding stages above a running writer is only tested.
- A backlog gives up its bytes in the order that they came. A stage's input is closed only when no
  more can come, its backlog is empty and its pipe was seen to be empty.
- A stage is clean exactly when it read all its input, didn't end early or overrun, exited with 0,
  left no process to be killed and left its output closed. Undelivered input is marked as saved only
  after its save has succeeded.
- An entry under `files` is marked as synced only if it's a file, and a sync of it succeeded after
  the size that's reported was read.

## What's only tested
- On simulated stages that stall, crash, ignore signals or survive a kill: that all are stopped or
  killed in time, and that each byte is either read by the next stage or kept for saving. Where some
  hold their output, that a capped turn really ends with half of the spare time left.
- On a simulated machine: power cuts, a full, failing or slow disk, and two runs at once. Also that
  a folder, or a link to one, is reported as a folder.
- On real processes: that strays in sessions of their own are killed, that unread input is saved to
  the byte, that a blocked terminal delays no stop, that a gigabyte passes through unchanged, and
  that a writer finishes below a slow stage and a `sort`.

drain can't see inside a stage. What a stopped stage had read and not yet written is reported as
possibly missing, and isn't saved.
