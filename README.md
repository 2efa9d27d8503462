# fill

fill is for a researcher who has hundreds of small jobs and one timed allocation of supercomputer
nodes. It runs the jobs on those nodes, and slips short ones into the gaps ahead of a waiting large
one. As the end nears, it has the unfinished jobs save one after another, so that they don't swamp
the storage. It leaves you the finished results, a list of the jobs to resume, and a tally of idle
time.

## Try it
Run these commands in the project's folder. They build fill, and then play a 20-second allocation of
four pretend nodes, with the six jobs in [example/jobs.csv](example/jobs.csv).

    stet release -o out/fill
    out/fill example/jobs.csv --nodes example/hosts --out run --time 20s \
      --grace 500ms --bandwidth 100M --save-delay 1s --save-window 4s

Four jobs finish, and their results are in run/results. The other two are saved and listed in
run/resume.csv, so fill exits with 3. A second allocation finishes them in about ten seconds:

    out/fill run/resume.csv --nodes example/hosts --out run --time 2h --bandwidth 100M

In a real batch script, give it the allocation's nodes, the time that's left, and what the storage
can write each second:

    scontrol show hostnames > hosts
    exec fill jobs.csv --nodes hosts --out run --time 5h59m --bandwidth 2G

## How an allocation goes
This page calls the running program **the worker**, and gives each option's default in parentheses.

The jobs wait in **the line**, in the order of your list. **The reserved job** is the first in the
line that can count on getting its nodes in time, going by the running jobs' time limits. Another
job may only start ahead of it if its own limit shows that it won't delay it.

To stop a job, the worker sends SIGTERM, and then SIGKILL after `--grace` (15s). **The cutoff** is
when it stops all that are still running. That's twice `--grace` before the end, which leaves time
for the jobs to exit and for the reports to be written.

**A save** is the state that a job writes so that it can carry on later. Only `--writers` (1) jobs
are asked to save at once. **A turn** is the time that's allowed for one job's save: `--save-delay`
(30s), plus one and a half times what its size needs at one writer's share of `--bandwidth`.

**The save window** is the time that's set aside for the final saves. It lasts `--save-window` (a
tenth of `--time`), and ends `--grace` before the cutoff. A job starts only if it can finish before
the cutoff, or if it can save and the window hasn't opened.

When there isn't time for every save, the worker goes by each job's **unsaved work**, which is its
nodes × the time since it last started × its priority.

**A warning** is a signal that tells the worker to end early. It can be SIGTERM, SIGUSR1, SIGUSR2,
SIGXCPU, SIGHUP or Ctrl-C.

## The job list
The list is a CSV file with a row for each job. Quote a cell that has commas or quotes, and double
its quotes. Spaces around a cell or a column's name are ignored.

| Column | |
|-|-|
| `name` | Letters, digits, dots, dashes and underscores |
| `nodes` | How many nodes it needs at once |
| `limit` | The longest that it may run once it has its nodes, such as `90m`. It's stopped then |
| `command` | A line for `sh`, which runs on the worker's machine and in its working folder |
| `save_size` | Optional. The size of its save, such as `20G`. Without it, the job can't save |
| `save_signal` | Optional. `USR1`, `USR2`, `INT` or `TERM`, sent to its process group when it's asked to save |
| `save_every` | Optional, with a `save_size`. How often it saves along the way, such as `45m` |
| `priority` | Optional. A whole number that multiplies the worth of its unsaved work |

If a different command made a listed job's results or save, or left anything in its partial/NAME, the
worker names each such job and exits with 2, having changed nothing. `--accept-changed` lets it go on,
and that work then belongs to the new commands. A job with none of those may change freely. Only the
command's text is compared, so an edited script isn't noticed. Work whose command isn't on record,
such as an older version's, is trusted.

A job is known by its name. One that has a save resumes from it, and one that has results/NAME alone
is skipped. The worker can't tell who made that folder, so don't let a job or anything else make it,
as is easily done with `--out .`. A job that also has partial/NAME, even empty, isn't finished. If
it's listed, the worker names it and exits with 2 until you move one of the two away, even with
`--accept-changed`. If it isn't, its row stays on resume.csv.

## What a job has to do
- **Use its own nodes,** as in `srun -N $FILL_NODE_COUNT -w $FILL_NODES ./model`. `$FILL_NODES` has
  commas between the names, and `$FILL_JOB` is the job's name.
- **Write its results in `$FILL_OUTPUT`,** and exit with 0 only when it has finished.
- **Expect its old output.** That folder is never emptied, so a job that starts again finds what its
  last run left there, even with no save or an accepted command. One that appends would repeat its rows.
- **Wait for its background work.** Whatever is still running when the command exits is killed, and
  an exit with 0 counts as finished all the same.
- **Save when the folder `$FILL_SAVE` appears.** It writes its state there, closes the files, and
  exits with **75** to confirm that the save is complete. If its `save_signal` is `TERM`, it may
  also save at any SIGTERM, whoever sent that and with or without a turn. It then has to make the
  folder, as with `mkdir -p`. Any other job's save only counts if the worker asked for it, even if
  the batch system sent that job its `save_signal`.
- **Resume from `$FILL_RESTORE`** unless that's empty, and leave that folder as it is.
- **Survive its signals.** SIGTERM and any `save_signal` go to its whole process group. A wrapper
  script has to `exec` the program or trap them, or it dies and the 75 is lost. With a `save_signal`,
  don't use `| tee` or `& wait`, which it cuts short, or `timeout` or `setsid`, which keep it away.

[example/count.sh](example/count.sh) is a whole job.

## The final saves
Each job whose limit runs past the cutoff, and that can save, gets a turn. The turns begin as late
as leaves time for all of them, but not before the save window opens. If they don't all fit, the
worker picks the set that rescues the most unsaved work. The others run to the cutoff, and keep
their previous saves. After a final save, a job doesn't run again in this allocation.

A warning begins the saves at once, and stops the jobs that can't save. A further Ctrl-C stops them
all. If the batch system signals the jobs too, each has to survive that signal in order to save.
Many programs exit with 0 at such a signal, so no job counts as finished after a warning, even if it
really did finish as it waited for its turn.

The saves then keep their usual order, except that a job goes ahead if waiting would leave no room
for its turn before its limit, with or without a `save_every`. Such jobs go earliest limit first,
and if they don't all fit, more unsaved work wins. Going ahead never costs another job a turn that
would have ended by the cutoff. The save is final.

## Saving along the way
A job with a `save_every` gets two more kinds of save. They're asked for and confirmed like a final
one, with the same turns and `--writers`, but only once it has run for a turn's length since it last
started. So it needs a limit of over two turns. If its turn is longer than `--save-window` it can't
save, and the log says so.

**A routine save** is due when the job has run for `save_every` since it last started. Those with
most unsaved work get a writer first. One is put off if its turn would delay a limit save, or end
after the job's limit or the window's opening. The job keeps its nodes and starts again from the
save, while its limit keeps counting. If by then the window has opened, or there has been a
warning, the save is final.

**A limit save** is for a job whose limit ends by the cutoff. These go earliest limit first, as late
as lets each end `--grace` before its limit, and before the final saves begin (by `--grace`, if
those fill the window). A late one is still made if it would end by the limit and cost no final
save. If they don't all fit, more unsaved work wins. That goes by what each job has done so far, and
ties go by the list. The job then gives up its nodes and joins the back of the line, and has a fresh
limit if it starts again.

A job that reaches its limit anyway is stopped. It rejoins the line if it has saved since it got its
nodes, even at that stop, and otherwise it fails. Any other unasked save is final.

## A save that outlasts its turn
A save that writes nothing for a whole turn is stopped once another is waiting for its writer. After
a warning, it's stopped even if no other is waiting, so set `--save-delay` to cover a slow
beginning. A routine or limit save that's still writing after three turns is stopped once a limit or
final save is waiting. In each case its job fails. A job that fails keeps its latest save.

## Trying a crashed job again
With `--retries N` (0), a job that crashes is tried again, up to N times in this allocation. A crash
is a failure that's shown as `exit code …` or `killed by signal …`. No other is tried again, and
nothing is after a warning. Starting again after a save neither uses a retry nor gives one back.

The job goes ahead of all that are waiting, except the reserved one. Like any job, it only jumps
that one if its limit won't delay it. It gets its nodes anew, with a fresh limit, and finds its old
output and its latest save.

The log adds `, and will be tried again` to a crash if the job has a retry left, and time to finish
or save. If it then never starts again, the crash stays as its status.

## When a node is used again
A node is only used again once all of its last job's processes on the worker's machine are gone. A
helper process tracks each job. If that's killed, or gives up on a process, the worker takes over
and kills what's left. Where it can't be sure, as with a process that's stuck in a disk call, it
logs that and keeps the nodes out of use until it is. Everything else carries on. There are limits:
- It can't see processes on other nodes, or those that a service such as `sshd` or `at` starts for a
  job. Nor can it see what an earlier worker left, if that was killed along with its helpers or
  ended with nodes out of use.
- It can't tell whose a leftover process is, so one may hold up other jobs that end at the same time.
  It spares what the batch script started before `exec fill`, but if that leaves an orphan shortly
  before a job is killed, or while nodes are out of use, the orphan may be taken for the job's.
- Taking over needs Linux and /proc. Without them, the nodes of any job that was stopped or killed,
  or that left a process behind, stay out of use.

## What it puts out
The worker logs events to standard error, and prints a tally of node time at the end. It keeps these
files in the `--out` folder:

| | |
|-|-|
| `results/NAME/` | The output of each finished job. Until then it's in `partial/NAME/` |
| `resume.csv` | Every unfinished job and its status, as a job list for the next allocation |
| `idle.csv` | Each node's busy and idle seconds, and why it was idle |
| `saves/NAME/N/`, `logs/NAME.log` | Each job's latest save, and what it printed |
| `made-by/NAME` | The command that made the job's output, results or save |

The tally counts each job once, by its last status, which is `saved` if it ends back in the line.
Node time that ended in a save counts as saved, or as finished if the job went on to finish. What a
job lost at its limit before it rejoined the line counts as cut off. What a crash lost counts as
failed, even if the job went on to finish.

resume.csv keeps the unfinished jobs of earlier lists, after this run's own. They aren't run, and
don't affect the tally or the exit code. To drop one, delete its row between runs. If resume.csv
can't be read as a job list, the worker leaves it alone and doesn't begin.

It exits with 0 if every job has finished, 3 if the rest only need another allocation, and 1 if any
failed or can't fit. 2 means that it couldn't begin, and 4 that it couldn't write its reports.

## How you can still lose work
These gaps are known, on top of those above.

**Saves**
- A save mustn't have symbolic links into `$FILL_RESTORE`. That folder is removed once the new save
  is confirmed, and the job can then never resume.
- A job that starts just before the window can get its `save_signal` before it's ready for one, and
  be killed by it. In a command of several steps, that signal can also kill an earlier step, and the
  next then begins.
- A job without a `save_every` isn't asked to save if its limit ends by the cutoff, however
  narrowly, unless there's a warning. Which side it falls on can depend on how long it waits for its
  nodes.
- A job whose turn is longer than the window is never asked to save, even at a warning with hours
  left. If it starts and has no `save_every`, the log doesn't say so.
- Nor does the log say when a limit is too short for any save along the way, or when other jobs'
  limit saves keep putting off a routine one, as they can for good.
- A save that writes something and then hangs can hold its writer for two turns. With a
  `save_signal` of `TERM`, a background process that ignores it can hold the writer for up to 60
  seconds. Either can cost the next job its save.

**Retries**
- A retried job's output may be ahead of its save, so it has to cut that output back to match. One
  that just appends finishes with some rows twice.
- One broken node can fail nearly the whole list, since each job or retry that fails there frees it
  for the next.

**The machine**
- A job that exits with 0 at the batch system's SIGTERM counts as finished, half done as it is, if
  it gets that signal before the worker does.
- A link that leads out of `--out` is refused with "access is denied", as when saves/ or
  partial/NAME has been moved to a scratch disk. Put the whole folder there instead.
- A slow disk at a job's start holds up the worker, so other jobs can be saved or stopped late.
- Each running job takes a file descriptor, and jobs fail if those run out, so raise `ulimit -n` for
  a large allocation. A job also fails if its node names don't fit in one variable, of 128 KB.

## What is proved, and what is only tested
The proofs are about the worker's decisions in one allocation, and the order of its file operations.
That it reads the job list and options correctly, and starts, signals and kills the right processes
on time, is only tested. `stet prove` runs the proofs, and `stet test --scripts` runs the tests.

**Nodes.** It's proved that a job is given as many nodes as it needs, none of which another job
holds. It keeps them until its exit is recorded, and that frees no other job's. It only keeps them
longer if they've been put out of use, if it has confirmed a routine save, or if it may have crashed
and has a retry left.

Only tests check that nodes are freed only once the job's processes are gone, even if its helper is
killed or a process outlives SIGKILL, and that it's told the right host names.

**The reservation.** It's proved that a job that jumps the line never makes the reserved job's nodes
come later, counting each job for its limit plus `--grace`, or until `--grace` after the cutoff if
that's sooner. The line gives the reserved job its nodes as soon as they're free.

Only tests check which job is reserved, that a retry doesn't take that job's place at the front of
the line, and the count of free nodes that the proof shares with the code.

**Starting again.** These rules are proved:
- A job is never started while it's running, while its last run's files aren't in place, or while
  its nodes are out of use.
- After a routine save, a job only starts again once that save is in place. It uses only nodes that
  it still holds, and its limit keeps counting. If the save is still being synced at that limit, its
  nodes are freed, unless they're out of use.
- Each crash is counted, and a job with more crashes than `--retries` never starts again and stays
  failed. No job starts once the worker has acted on a warning.

Only tests check that a job starts again or rejoins the line just when it should, that it's given
all of its nodes after a routine save, which failures are crashes, and where a retry goes in the
line.

**Stopping on time.** It's proved that the cutoff is twice `--grace` before the end. Each round of
decisions orders a stop for every job that has reached its limit or the cutoff, and the next round
is due no later than the next such time.

Only tests check that no job is stopped early without cause, that one which ignores SIGTERM is
killed after `--grace`, and that the reports are then written in time, even if nobody reads the log.

**Keeping saves.** These rules are proved:
- All that the worker ever removes is a job's draft (its `$FILL_SAVE` folder) or one of its numbered
  saves. It removes a save only after a newer one of the same job has been synced and renamed into
  place. The job's output folder, and that folder's name, are synced before that rename.
- A save is only picked to resume from if the job's output folder is still there. What's in that
  folder isn't checked.

Only tests check that the paths of different saves and drafts are really apart, that other files are
left alone, that a job resumes from its latest save, and recovery from kills, power cuts and disk
errors.

**Whose work it is.** It's proved that before any job starts, the worker has removed the old draft
of each one that it may run. No job starts until the step that records its command has succeeded.

Only tests check what that step writes, that the record outlasts a kill and is synced before results
or a save are in place, and that a list is refused, with nothing changed, just when it differs.

**Finished or not.** These rules are proved:
- Only exit code 75, from a job that was asked to save or whose `save_signal` is TERM, is judged to
  be a save. If the worker then finds something in `$FILL_SAVE`, it doesn't discard that.
- Only exit code 0, from a job that was neither stopped nor asked by a signal, is judged to be a
  finish, and not after a warning. The worker looks for a warning before it judges any exit.
- A run ends as "finished" or "saved" just when its results or save have been synced and renamed
  into place, with two exceptions. A job that's stopped after three turns fails even if it saves.
  One that's stopped at its limit is "saved" if the worker has noted an earlier save.
- A job's folders only show it as finished if results/NAME is there and partial/NAME isn't.
- Each job that isn't finished is picked for the resumption list, and a list is written before the
  first job starts and again before the worker exits with 0, 1 or 3.

Only tests check reading the exit code, passing each outcome from one of those steps to the next,
noting whether a job has saved since it got its nodes, which jobs are skipped as already finished or
refused for having both folders, the text of the list, and that it keeps other lists' jobs.

**Sharing the storage.** It's proved that each running job that's asked to save has a turn, which
lasts until its files are in place, and that no more turns are out than `--writers`. The length
that's worked out for a turn is exactly what "How an allocation goes" says, rounded up to a
microsecond.

The rest is only tested:
- Tests check when the turns begin, that all are made if they fit, the choice of saves (against
  trying every set, for one writer), and telling a stalled save from a slow or unreadable one.
- Generated allocations check when routine and limit saves are asked for, and that they cost no
  final save its turn if every save keeps to its own. For one writer, they also check that no limit
  save takes a turn that a job with more unsaved work could have had, at once or in the order of the
  limits.
- Generated jobs that keep to their turns check that going ahead after a warning costs no job its
  save and, for one writer, that each job goes ahead if it should.

**The tally.** It's proved that each node's busy and idle times add up to the time that has passed,
and that it's counted as busy just while a job holds it.

Only tests check why a node was idle, each job's share, and the figures as they're printed.

**Some rules are checked as the worker runs,** and it panics if one is broken. Time doesn't go
backward, and only a running job exits. A job's turn isn't ended, nor its nodes restored, while it's
still running. No job goes back in the line while it still has nodes, and a routine or limit save is
only given a writer that's free.

The scripts in test/ run real processes, up to 1,000 jobs on 128 pretend nodes. fill hasn't been run
under a real batch system, or on a parallel file system. [NOTES.md](NOTES.md) has the rules that
must always hold, and the finer ones that this page leaves out.
