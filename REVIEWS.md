# Reviews

## Independent review, 2027-01-07
I read all of the code and its claims, and ran the built program with real shell jobs. I tried the
gaps that README.md and NOTES.md name, odd job lists and extreme options, 3,000 jobs on 1,500 nodes,
1,200 saves on 600 writers, signals to each process, closed, full and unread output, slow storage,
and a file system that lacks a rename that won't replace. `stet test --for 3m` found nothing.

### Bugs, worst first
All five are fixed.
1. **The researcher's own files were deleted.** With `--out .`, in a folder that had a drafts/ of
   its own, everything in that was removed without a word.
2. **Partial results were shown as finished.** A job saved, finished, and had its results moved
   away. Run again, it resumed from its old save with no output, and "finished" with 11 rows of 30.
3. **A complete save was thrown away.** A job that finished its save during `--grace` and exited
   with 75 was "cut off", because the worker's own shell had died at the SIGTERM. For the same
   reason, a job got only 60 s of `--grace 90s`.
4. **An unread log froze the worker.** With its output in a full pipe, it made no saves, stopped no
   jobs and wrote no reports.
5. **A save that fitted wasn't made.** With two writers, turns of 3, 3 and 6 s and a window of 6.5 s,
   the short ones went first and the long one was cut off.

### For the owner to decide
These can hurt a user, but the spec doesn't settle them. I saw each one happen. Those that have since
been mended are left out: changed commands, a second list's effect on resume.csv, warning signals,
saves at an outside SIGTERM, nodes that were shared with a lost process, and saves at a job's limit.

**Work that's lost**
- **With TERM, a background helper that ignores it holds the job's turn** for up to 60 s after the
  job has saved. That cost the next job its save.
- **A `save_signal` goes to the whole process group.** A wrapper script, `| tee`, `& wait`, `timeout`
  and `setsid` each lost the save. An earlier step of the command is killed by it, and the next step
  then begins. The job list could name a command that asks for the save.
- **A final save that never ends, but keeps writing, keeps its turn** until the cutoff, and those
  behind it are lost too. It could be stopped after three turns, as routine and limit saves are.

**Results that may be wrong**
- **A command that exits with 0 and leaves work in the background is finished,** though that work is
  killed half done. It could count as failed, but so would a job that leaves a harmless helper.
- **A job that exits with 0 at an outside SIGTERM is finished** if it gets the signal before the
  worker does. 50 ms was enough. The worker could wait a moment before it publishes results.
- **A job that starts again finds its old output.** One that appends ended with 30 rows, not 20.
  The folder could be emptied when there's no save to resume from.

**Nodes and time**
- **A large job gets no reservation if the stated limits say that it can't start in time.** One was
  then kept out by a later job, though the job ahead of it ended early enough for it to run.
- **Starting a job waits for the storage, and the whole worker waits with it.** When making a folder
  took 2 s, a running job was stopped 3 s late, and a short one failed for running past its limit.
- **Each running job takes a file descriptor.** With a hard limit of 1,024 and 1,500 nodes, two
  thirds of 3,000 jobs failed at once. They stay on the resumption list, but could wait instead.
- **A job's node names have to fit in one variable,** of 128 KB. A job on 10,000 nodes couldn't start.
