# fill

Packs many small jobs into one timed allocation of supercomputer nodes. It slips short jobs into the
gaps ahead of a waiting large one, and staggers the final saves so that progress survives the cutoff.

## Try it
Build it with `stet release -o out/fill`. This plays a 20-second allocation of four pretend nodes:

    out/fill example/jobs.csv --nodes example/hosts --out run --time 20s \
      --grace 500ms --bandwidth 100M --save-delay 1s --save-window 4s

Two jobs are saved at the end. A second allocation finishes them:

    out/fill run/resume.csv --nodes example/hosts --out run --time 2h --bandwidth 100M

In a real batch script, give it the allocation's nodes and the time that's left:

    scontrol show hostnames > hosts
    exec fill jobs.csv --nodes hosts --out run --time 5h59m --bandwidth 2G

## The job list
It's CSV, in the order of the line. Quote a cell that has commas or quotes, and double its quotes.
Spaces around a cell or a column's name are ignored.

| Column | |
|-|-|
| `name` | Letters, digits, dots, dashes and underscores |
| `nodes` | How many nodes it needs at once |
| `limit` | The longest that it may run once it has its nodes, such as `90m`. It's stopped then |
| `command` | A line for `sh`, which runs on the worker's machine and in its working folder |
| `save_size` | Optional. The size of its save, such as `20G`. Without it, the job can't save |
| `save_signal` | Optional. `USR1`, `USR2`, `INT` or `TERM`, sent to its process group when it's asked to save |
| `save_every` | Optional, with a `save_size`. How often it saves along the way, such as `45m` |
| `priority` | Optional. A whole number that multiplies the worth of its unsaved work |

A job starts only if it can finish before the cutoff, or can save and the save window hasn't opened.

If a different command made a listed job's results or save, or left anything in its partial/NAME, the
worker names each such job and exits with 2, having changed nothing. `--accept-changed` lets it go on,
and that work then belongs to the new commands. A job with none of those may change freely. Only the
command's text is compared, so an edited script isn't noticed. Work whose command isn't on record,
such as an older version's, is trusted.

A job that has results/NAME alone is skipped. The worker can't tell who made that folder, so don't let
a job or anything else make it, as is easily done with `--out .`. A job that also has partial/NAME,
even empty, isn't finished. If it's listed, the worker names it and exits with 2 until you move one of
the two away, even with `--accept-changed`. If it isn't, its row stays on resume.csv.

## What a job has to do
- **Use its own nodes,** as in `srun -N $FILL_NODE_COUNT -w $FILL_NODES ./model`. `$FILL_NODES` has
  commas between the names, and `$FILL_JOB` is the job's name.
- **Write its results in `$FILL_OUTPUT`,** and exit with 0 only when it has finished.
- **Expect its old output.** That folder is never emptied, so a job that starts again finds what its
  last run left there, even with no save or an accepted command. One that appends would repeat its rows.
- **Wait for its background work.** Whatever is still running when the command exits is killed, and
  an exit with 0 counts as finished all the same.
- **Save when the folder `$FILL_SAVE` appears.** It writes its state there, closes the files, and
  exits with **75** to confirm that the save is complete.
  If its `save_signal` is `TERM`, it may also save at any SIGTERM, whoever sent that and with or
  without a turn. It then has to make the folder, as with `mkdir -p`.
- **Resume from `$FILL_RESTORE`** unless that's empty, and leave that folder as it is.
- **Survive its signals.** SIGTERM and any `save_signal` go to its whole process group. A wrapper
  script has to `exec` the program or trap them, or it dies and the 75 is lost. With a `save_signal`,
  don't use `| tee` or `& wait`, which it cuts short, or `timeout` or `setsid`, which keep it away.

[example/count.sh](example/count.sh) is a whole job.

## The final saves
The cutoff is twice `--grace` (15s) before the end. Each job whose limit runs past it, and that can
save, gets a turn at the storage: `--save-delay` (30s), plus one and a half times what its size needs
at its share of `--bandwidth`. Only `--writers` (1) jobs save at once.

The turns begin as late as leaves time for all of them, but take no more than `--save-window` (a
tenth of `--time`). If they don't all fit, the worker picks the ones that rescue the most work, as
nodes × time since the job last started × priority. The others run to the cutoff, and keep their
previous saves.

SIGTERM, SIGUSR1, SIGUSR2, SIGXCPU, SIGHUP or Ctrl-C begins the saves at once, and stops the jobs
that can't save. A further Ctrl-C stops them all. If the batch system signals the jobs too, each has
to survive that signal in order to save.

Those saves keep their usual order, except that a job goes ahead if waiting would leave no room for
its turn before its limit, with or without a `save_every`. Such jobs go earliest limit first, and if
they don't all fit, more unsaved work wins. Going ahead never costs another job a turn that would have
ended by the cutoff. The save is final.

## Saving along the way
A job with a `save_every` gets two more kinds of save. They're asked for and confirmed like a final
one, with the same turns and `--writers`, but only once it has run for a turn's length since it last
started. So it needs a limit of over two turns. If its turn is longer than `--save-window` it can't
save, and the log says so.

**A routine save** is due when the job has run for `save_every` since it last started. Those with
most unsaved work get a writer first. One is put off if its turn would delay a limit save, or end
after the job's limit or the window's opening. The job keeps its nodes and starts again from the
save, while its limit keeps counting. If by then the window has opened, or the worker has been told
to stop, the save is final.

**A limit save** is for a job whose limit ends by the cutoff. These go earliest limit first, as late
as lets each end `--grace` before its limit, and before the final saves begin (by `--grace`, if
those fill the window). A late one is still made if it would end by the limit and cost no final
save. If they don't all fit, more unsaved work wins. That's what each job has done so far, weighed as
for the final saves, and ties go by the list. The job then gives up its nodes and joins the back of
the line, and has a fresh limit if it starts again.

A job that reaches its limit anyway is stopped. It rejoins the line if it has saved since it got its
nodes, even at that stop, and otherwise it fails. Any other unasked save is final.

A save that writes nothing for a whole turn is stopped once another is waiting for its writer. So is
one that's still writing after three turns, once a limit or final save is. Its job fails. A job that
fails keeps its latest save.

## Trying a crashed job again
With `--retries N` (0), a job that crashes is tried again, up to N times in this allocation. A crash
is a failure that's shown as `exit code …` or `killed by signal …`. No other is tried again, and
nothing is once the worker has been told to stop. Starting again after a save neither uses a retry
nor gives one back.

The job goes ahead of all that are waiting, except the reserved one, which is the first in the line
that can count on getting its nodes. Like any job, it only jumps that one if its limit won't delay it.
It gets its nodes anew, with a fresh limit, and finds its old output and its latest save.

The log adds `, and will be tried again` to a crash if the job has a retry left, and time to finish
or save. If it then never starts again, the crash stays as its status.

## When a node is used again
Only once all of its last job's processes on the worker's machine are gone. A helper process tracks
each job. If that's killed, or gives up on a process, the worker takes over and kills what's left.
Where it can't be sure, as with a process that's stuck in a disk call, it logs that and keeps the
nodes out of use until it is. Everything else carries on. There are limits:
- It can't see processes on other nodes, or those that a service such as `sshd` or `at` starts for a
  job. Nor can it see what an earlier worker left, if that was killed along with its helpers or
  ended with nodes out of use.
- It can't tell whose a leftover process is, so one may hold up other jobs that end at the same time.
  It spares what the batch script started before `exec fill`, but if that leaves an orphan shortly
  before a job is killed, or while nodes are out of use, the orphan may be taken for the job's.
- Taking over needs Linux and /proc. Without them, the nodes of any job that was stopped or killed,
  or that left a process behind, stay out of use.

## What it puts out
It logs events to standard error, and prints a tally of node time at the end. In the `--out` folder:

| | |
|-|-|
| `results/NAME/` | The output of each finished job. Until then it's in `partial/NAME/` |
| `resume.csv` | Every unfinished job and its status, as a job list for the next allocation |
| `idle.csv` | Each node's busy and idle seconds, and why it was idle |
| `saves/NAME/N/`, `logs/NAME.log` | Each job's latest save, and what it printed |
| `made-by/NAME` | The command that made the job's output, results or save |

The tally counts each job once, by its last status, which is `saved` if it ends back in the line.
Node time that ended in a save counts as saved, or as finished if the job went on to finish. What a
job lost at its limit before it rejoined the line counts as cut off. What a crash lost counts as
failed, even if the job went on to finish.

resume.csv keeps the unfinished jobs of earlier lists, after this run's own. They aren't run, and
don't affect the tally or the exit code. To drop one, delete its row between runs. If resume.csv
can't be read as a job list, the worker leaves it alone and doesn't begin.

It exits with 0 if every job has finished, 3 if the rest only need another allocation, and 1 if any
failed or can't fit. 2 means that it couldn't begin, and 4 that it couldn't write its reports.

## How far to trust it
The proofs are about the worker's decisions in one allocation, and the order of its file operations.
That it reads the job list and options correctly, and starts, signals and kills the right processes on
time, is only tested.

**Nodes**
- Proved: a job is given as many nodes as it needs, none of which another job holds. It keeps them
  until its exit is recorded, and that frees no other job's.
- Proved: it only keeps them longer if they've been put out of use, if it has confirmed a routine
  save, or if it may have crashed and has a retry left.
- Only tested: that nodes are only freed once the job's processes are gone, even if its helper is
  killed or a process outlives SIGKILL, and that it's told the right host names.

**The reservation**
- Proved: a job that jumps the line never makes the reserved job's nodes come later, counting each
  job for its limit plus `--grace`, or until `--grace` after the cutoff if that's sooner. The line
  gives the reserved job its nodes as soon as they're free.
- Only tested: which job is reserved, that a retry doesn't take that job's place at the front of the
  line, and the count of free nodes that the proof shares with the code.

**Starting again**
- Proved: a job is never started while it's running, while its last run's files aren't in place, or
  while its nodes are out of use.
- Proved: after a routine save, a job only starts again once that save is in place. It uses only nodes
  that it still holds, and its limit keeps counting. If the save is still being synced at that limit,
  its nodes are freed, unless they're out of use.
- Proved: each crash is counted, and a job with more crashes than `--retries` never starts again and
  stays failed. No job starts once the worker has acted on a signal.
- Only tested: that a job starts again or rejoins the line just when it should, that it's given all of
  its nodes after a routine save, which failures are crashes, and where a retry goes in the line.

**Stopping on time**
- Proved: the cutoff is twice `--grace` before the end. Each round of decisions orders a stop for
  every job that has reached its limit or the cutoff, and the next round is due no later than the
  next such time.
- Only tested: that no job is stopped early without cause, that one which ignores SIGTERM is killed
  after `--grace`, and that the reports are then written in time, even if nobody reads the log.

**Keeping saves**
- Proved: all that the worker ever removes is a job's draft (its `$FILL_SAVE` folder) or one of its
  numbered saves. It removes a save only after a newer one of the same job has been synced and renamed
  into place. The job's output folder, and that folder's name, are synced before that rename.
- Proved: a save is only picked to resume from if the job's output folder is still there. What's in
  that folder isn't checked.
- Only tested: that the paths of different saves and drafts are really apart, that other files are
  left alone, that a job resumes from its latest save, and recovery from kills, power cuts and disk
  errors.

**Whose work it is**
- Proved: before any job starts, the worker has removed the old draft of each one that it may run.
- Proved: no job starts until the step that records its command has succeeded.
- Only tested: what that step writes, that the record outlasts a kill and is synced before results or
  a save are in place, and that a list is refused, with nothing changed, just when it differs.

**Finished or not**
- Proved: only exit code 75, from a job that was asked to save or whose `save_signal` is TERM, is
  judged to be a save. If the worker then finds something in `$FILL_SAVE`, it doesn't discard that.
- Proved: only exit code 0, from a job that was neither stopped nor asked by a signal, is judged to
  be a finish, and not once the worker has had a signal. It looks for one before it judges any exit.
- Proved: a run ends as "finished" or "saved" just when its results or save have been synced and
  renamed into place, with two exceptions. A job that's stopped after three turns fails even if it
  saves. One that's stopped at its limit is "saved" if the worker has noted an earlier save.
- Proved: a job's folders only show it as finished if results/NAME is there and partial/NAME isn't.
- Proved: each job that isn't finished is picked for the resumption list, and a list is written
  before the first job starts and again before the worker exits with 0, 1 or 3.
- Only tested: reading the exit code, passing each outcome from one of those steps to the next,
  noting whether a job has saved since it got its nodes, which jobs are skipped as already finished or
  refused for having both folders, the text of the list, and that it keeps other lists' jobs.

**Sharing the storage**
- Proved: each running job that's asked to save has a turn, which lasts until its files are in place,
  and no more turns are out than `--writers`. The length that's worked out for a turn is exactly what
  "The final saves" says, rounded up to a microsecond.
- Only tested: when the turns begin, that all are made if they fit, the choice of saves (against
  trying every set, for one writer), and telling a stalled save from a slow or unreadable one.
- Only tested, on generated allocations too: when routine and limit saves are asked for, and that
  they cost no final save its turn if every save keeps to its own. For one writer, the same goes for
  no limit save taking a turn that a job with more unsaved work could have had, at once or in the
  order of the limits.
- Only tested, on generated jobs that keep to their turns: that going ahead after a signal costs no
  job its save and, for one writer, that each job goes ahead if it should.

**The tally**
- Proved: each node's busy and idle times add up to the time that has passed, and it's counted as
  busy just while a job holds it.
- Only tested: why a node was idle, each job's share, and the figures as they're printed.

**Checked as it runs,** by a panic: time doesn't go backward, only a running job exits, a job's turn
isn't ended, nor its nodes restored, while it's still running, a retry doesn't join the line while it
still has nodes, and a routine or limit save is only given a writer that's free.

Scripts run real processes, up to 1,000 jobs on 128 pretend nodes. It hasn't been run under a real
batch system, or on a parallel file system. [REVIEWS.md](REVIEWS.md) lists the known bugs and gaps.
