# Notes

## Rules that must always hold
1. No node runs two jobs at once.
2. A job jumps the line only if its stated time limit won't delay the reserved job. Nor does one that
   starts again, after a save or a crash, delay that job beyond the stated limits.
3. My previous save is kept until the new one is confirmed complete, whenever the worker is killed
   or the power fails. A save is never ahead of the output that it carries on from.
4. No job goes missing from an `--out` folder, whichever lists I run there: it has results, or stays
   on resume.csv until I delete it. Half-done work is never shown as finished, so neither is a job
   that the worker started and didn't see finish, while its partial/NAME is there.
5. The worker never asks more jobs to save at once than I allowed. If every save keeps to its turn,
   no routine or limit save costs a final save its turn, and if the final turns all fit in the
   window, taken longest first, all are made before the cutoff.
6. Every job has been stopped, and the reports written, before the allocation ends, unless the
   storage hangs.
7. The tally adds up: all node time was either a job's or idle.
8. I'm never given one command's results, save or half-done output as another's, unless I accepted
   that or the command is unknown.
9. A draft that a killed worker left never looks like a request, or becomes part of a save.
10. A job never runs twice at once, and always starts again from its latest confirmed save.
11. No job is tried again after a crash more than `--retries` times in one allocation.
12. No limit save is given a turn that a job with more unsaved work then needs for its own. Not every
    order of the turns is tried, though, so with unlike turns a job can be missed that only some
    other order has room for.
13. After a warning, a job that goes ahead never costs another a turn that would have ended by the
    cutoff. So a job that the usual order would save keeps its save, even against one with more
    unsaved work.

## Other rules
- Limit saves that don't all fit are picked one at a time. One goes out of the order of the limits if
  that makes room for it.
- After a warning, a job only goes ahead once it can't wait for the next turn, so a save that overruns
  its turn can still cost it its own. One whose turn can't end by its limit anyway doesn't go ahead.
- Rule 13 is judged as if each save took its whole turn. If the jobs can't all be saved, working that
  out delays the first save, by up to about 2 s for 1,500 jobs.
- The only bound on how early a limit save is asked for is a turn's length of running. If many jobs
  share a limit and few writers, the first give up their nodes long before it.
- Until the window opens, limit saves leave room for the final save of every waiting job that might
  still start. A job waits to rejoin the line, even for a retry, while a limit save is using the room
  for its own.
- A routine save is also put off if its job, which then has to run for a turn's length, would have no
  time left for its own limit save. One that's put off doesn't hold up the others that are due.
- A job whose routine save isn't in place by its limit rejoins the line once it is. The time that it
  holds its nodes for while its save is synced counts with that save.
- The worker can't stop a job's command from using nodes that aren't its own.
- A job that has a save, but whose output is gone, fails without being started, until its owner puts
  partial/NAME back or removes the save.
- A power cut just as a job's results are put in place can leave it with both folders, on a file
  system that doesn't rename in one step. It's then refused like any other that has both.
- Work whose command is unknown stays unknown, and so trusted, until its job next starts. Results or
  output that are put back by hand count as the work of the command that's in made-by/NAME.
- A power cut soon after a job first starts can leave its command unknown, unless it has saved or
  finished. A worker that's only killed never does.
- If nobody is reading the log, its lines wait in memory and the work goes on. The worker writes its
  reports, and then waits for the log to be read before it exits.
- idle.csv describes only the latest run in a folder. If that was killed, idle.csv is still the one
  from before, and every job that it might have run is listed in resume.csv as `unknown`.
- resume.csv is read once, at the start, so an edit that's made during a run is lost. If it keeps
  another list's rows, it has that list's columns too.
- An unasked exit with 75 that doesn't count as a save can be a crash, and so be tried again.
- A job that may be tried again keeps its nodes until its draft has been cleared away, though not
  past its limit, and that time counts with the crash. If that fails, it isn't tried again.
- Retries wait behind the reserved job in the order of their crashes, and are reserved in their turn.
  Other jobs may still jump one that can't start yet. The reserved job needn't be large, so on one
  node the next job in the line runs first, and then the retry.
- A finished job's last save is kept.
- Until there's a warning, a routine or limit save that has stalled is only stopped for a save that's
  due.
- A final save that's still writing may overrun its turn, even if that costs others theirs. Of the
  other saves that have had three turns, the oldest is stopped first, and no more than are needed.
- With several writers and too little time for all the saves, they're chosen for one writer at a
  time, so the choice may not be the best one overall.
- A job that exits with 0 after writing a save, or after its save signal, counts as neither finished
  nor saved. Its files stay in drafts/NAME until a worker next starts with that job on its list.
- The `--out` folder may hold other files. The worker only touches its reports, its lock, and what's
  under the names of the listed jobs.
- A save that's confirmed after its job was told to stop, within `--grace`, still counts. If the job
  was stopped after three turns, it keeps that save but fails.
- Ending a job's processes on other nodes is up to its launcher. After a SIGTERM from the worker,
  even as a `save_signal`, what the command leaves behind gets up to 60 seconds from that signal
  before it's killed, or `--grace` if the job is being stopped and that's less.
- A job whose helper process is killed has the rest of its processes killed, with no chance to save.
- A job with a process that outlives SIGKILL is judged by its exit after 5 to 10 seconds, or sooner
  at the cutoff. Its nodes count as its own in the tally until they're back in use. No reservation
  counts on them, and the worker doesn't wait for them if nothing else is running. The job itself
  doesn't start again, or rejoin the line, until that process is gone.
- Starting takes about 2 ms for each job, so the last of a thousand that start together loses about
  two seconds of its limit.
- A node that's listed twice in the host file, in any case, is one node. Ranges aren't expanded.
- Sizes such as `2G` are in powers of 1,000, and such as `2GiB` in powers of 1,024.
- A column that's repeated or isn't known is refused. Only one worker may use an `--out` folder at a
  time.
