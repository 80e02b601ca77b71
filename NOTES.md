# Notes

## Open questions
- **Is a source that dies of the stop signal clean?** We say no. Only exit code 0 counts as exiting
  properly, since a program that's ended by a signal loses what it had buffered.
- **Should an overrunning stage have its input closed?** We say no. It would take a part of its
  input for the whole, so it only gets the signals.
- **What if the disk is still busy at the deadline?** The stages are stopped in time whatever the
  disk does, but the supervisor goes on saving, since the battery may last. The report says that it
  was late.

## Rules that must always hold
1. Everything that the chain started is stopped by the deadline, stray grandchildren included.
2. No byte goes missing between two stages. The next stage either read it, in order, or it's saved
   for later.
3. A stage's input is closed only once everything upstream has been delivered to it.
4. A slow early stage never eats the time that the final writer needs.
5. Time that one stage doesn't use passes down the chain.
6. A stage that overruns is asked to stop before it's killed.
7. A stage is called clean only if its input pipe was emptied and it exited properly.
