# Reviews

## Independent review, 2027-01-07
I read all of the code and its claims, and ran the built program with real shell jobs. I tried the
gaps that README.md and NOTES.md name, odd job lists and extreme options, 3,000 jobs on 1,500 nodes,
1,200 saves on 600 writers, signals to each process, closed, full and unread output, slow storage,
and a file system that lacks a rename that won't replace. `stet test --for 3m` found nothing.

### Bugs, worst first
All five are fixed.
1. **The researcher's own files were deleted.** With `--out .`, in a folder that had a drafts/ of
   its own, everything in that was removed without a word.
2. **Partial results were shown as finished.** A job saved, finished, and had its results moved
   away. Run again, it resumed from its old save with no output, and "finished" with 11 rows of 30.
3. **A complete save was thrown away.** A job that finished its save during `--grace` and exited
   with 75 was "cut off", because the worker's own shell had died at the SIGTERM. For the same
   reason, a job got only 60 s of `--grace 90s`.
4. **An unread log froze the worker.** With its output in a full pipe, it made no saves, stopped no
   jobs and wrote no reports.
5. **A save that fitted wasn't made.** With two writers, turns of 3, 3 and 6 s and a window of 6.5 s,
   the short ones went first and the long one was cut off.

### For the owner to decide
These can hurt a user, but the spec doesn't settle them. I saw each one happen. Those that have since
been mended are left out: changed commands, a second list's effect on resume.csv, warning signals,
saves at an outside SIGTERM, nodes that were shared with a lost process, and saves at a job's limit.

**Work that's lost**
- **With TERM, a background helper that ignores it holds the job's turn** for up to 60 s after the
  job has saved. That cost the next job its save.
- **A `save_signal` goes to the whole process group.** A wrapper script, `| tee`, `& wait`, `timeout`
  and `setsid` each lost the save. An earlier step of the command is killed by it, and the next step
  then begins. The job list could name a command that asks for the save.
- **A final save that never ends, but keeps writing, keeps its turn** until the cutoff, and those
  behind it are lost too. It could be stopped after three turns, as routine and limit saves are.

**Results that may be wrong**
- **A command that exits with 0 and leaves work in the background is finished,** though that work is
  killed half done. It could count as failed, but so would a job that leaves a harmless helper.
- **A job that exits with 0 at an outside SIGTERM is finished** if it gets the signal before the
  worker does. 50 ms was enough. The worker could wait a moment before it publishes results.
- **A job that starts again finds its old output.** One that appends ended with 30 rows, not 20.
  The folder could be emptied when there's no save to resume from.

**Nodes and time**
- **A large job gets no reservation if the stated limits say that it can't start in time.** One was
  then kept out by a later job, though the job ahead of it ended early enough for it to run.
- **Starting a job waits for the storage, and the whole worker waits with it.** When making a folder
  took 2 s, a running job was stopped 3 s late, and a short one failed for running past its limit.
- **Each running job takes a file descriptor.** With a hard limit of 1,024 and 1,500 nodes, two
  thirds of 3,000 jobs failed at once. They stay on the resumption list, but could wait instead.
- **A job's node names have to fit in one variable,** of 128 KB. A job on 10,000 nodes couldn't start.

## Second independent review, 2027-01-07
I read all of the code and its claims, looking hardest at saves along the way and at retries, and ran
the built program with real jobs. I tried the gaps that README.md and NOTES.md name, odd values of
`--retries`, links, pipes and odd names in a job's output, killing the worker mid-save and restarting
it at once, and up to 3,000 long jobs on 1,500 nodes. In 400 random allocations with saves, crashes
and SIGTERMs, no node was shared, no job went missing or got a stale save, and neither `--writers` nor
`--retries` was exceeded.

### Bugs
I found one, and it's fixed.
1. **Jobs with the most unsaved work never get a limit save, while others are saved over and over.**
   - Input: 16 jobs that each need 15 s, with a limit of 10 s. A turn is 1 s, and a save takes 0.2 s
     at most.

         seq -f n%g 16 > hosts
         echo name,nodes,limit,save_size,save_every,command > jobs.csv
         seq -f 'j%02g,1,10s,1k,4s,sh example/count.sh 75' 16 >> jobs.csv
         tmp/main jobs.csv --nodes hosts --out run --time 1h --bandwidth 1G \
           --save-delay 1s --grace 500ms

   - Right answer: README.md says that if the limit saves don't all fit, "more unsaved work wins", and
     NOTES.md counts that from when a job last started. So a job that has never saved should get a turn
     before one that has just saved gets another. There's time for all: when the same jobs finish as
     soon as they resume, all 16 are saved in about 6 s.
   - What it did: j01 to j09 were each saved two or three times. j10 to j16 were never asked for a save
     of either kind, and lost all of their work as `failed: ran past its limit`. It exited with 1.
   - It does the same with the default grace, delay and window. With rows of `1,5m,1G,2m`, `count.sh 2000`
     and `--time 6h --bandwidth 2G`, nine jobs got 33 saves in five minutes, most for about a minute's
     work. The other seven lost five minutes each, though the writer was idle nearly all the time.

### For the owner to decide
These come on top of the first review's. They look deliberate, but can hurt a user. I saw each happen.

**Retries**
- **A retry may never get its nodes back** (the owner has settled that it may not delay the reserved
  job). The next job in the line is the reserved one, however small, and takes them. A 4-node job
  crashed 0.1 s into an allocation, and the log said that it would be tried again. Then 24 one-node
  jobs with long limits started, and it never did. A retry could go ahead of a job that can only
  start because of the crash.
- **One bad node fails nearly the whole list.** Retries follow at once, on the node that has just come
  free. With one of four nodes failing every job and `--retries 2`, 37 of 40 jobs failed within 2 s.
  A retry could wait for other nodes, or a node could be put out of use after a run of crashes.
- **A retry can turn a failure into wrong results.** Its output may be ahead of its save. A job that
  appends, and is right across every save, crashed once and finished with 38 rows of 30 and exit code
  0. README.md warns of old output, but a job also has to cut that back to match its save.

**Saving along the way**
- **Routine saves can be put off for good, with nothing in the log.** Beside two jobs with limits of
  about 4 s, one with a 3.5 s turn and a `save_every` of 4 s was never asked, and lost 24 s at a crash.
- **A limit of under two turns makes `save_every` useless, with nothing in the log.** The job fails at
  its limit, unsaved. The log could say so, as it does for a turn that's longer than the window.
- **A limit save with a `save_signal` fails a job that's about to finish.** One that ignored USR1 in its
  last second, wrote its results and exited with 0 within its limit was "failed: exited with 0 and not 75".
- **Room is kept for more final saves than there are nodes.** On one node, a job that needed 22 s of
  its 27 s limit finished if one job was waiting. With 20 waiting, it was sent to the back at 15 s.
- **After a SIGTERM, a save that's slow to begin is stopped even if no other is waiting.** A lone job
  lost all of its work after one turn, with an hour left. README.md only gives that rule for a save
  that's in another's way.

## Third independent review, 2027-01-07
I read all of the code and its claims, and ran the built program where the other reviews hadn't. I
tried a warning signal that meets a job's limit, what a job inherits from the worker, saves with odd
names, links, deep folders and 20,000 files, and an `--out` with links in it or moved during a run.
I also tried odd commands through resume.csv, lists from pipes, a worker as another's job, a list of
30,000 jobs, and more of the gaps that README.md and NOTES.md name.

### Bugs
I found one, and it's fixed.
1. **After a warning signal, a job that's near its limit waits behind jobs with hours left, and loses
   all of its work.**
   - Input: four jobs whose saves take 1.5 s of a 2 s turn. The signal comes 4 s before one's limit.

         seq -f n%g 4 > hosts
         echo 'until [ -d "$FILL_SAVE" ]; do sleep 0.05; done' > slow.sh
         echo 'echo 1 > "$FILL_SAVE/state"; sleep 1.5; exit 75' >> slow.sh
         echo name,nodes,limit,save_size,save_every,command > jobs.csv
         printf '%s,1,2h,1k,,sh slow.sh\n' a b c >> jobs.csv
         echo near,1,10s,1k,1h,sh slow.sh >> jobs.csv
         timeout --foreground --preserve-status -s USR1 6 tmp/main jobs.csv --nodes hosts \
           --out run --time 1h --bandwidth 1G --save-delay 2s --grace 500ms

   - Right answer: all four are saved, and it exits with 3. README.md promises `near` a limit save,
     "before the final saves begin", and says that a late one "is still made if it would end by the
     limit and cost no final save". Both hold here. The warning is there to rescue work, so it
     shouldn't cost a save: without it, `near` is asked at 7.5 s and saved. There's time for all,
     too: with `near` in the first row, all four are saved.
   - What it did: it asked a, b and c, at about 6, 7.5 and 9 s. `near` was never asked, and at 10 s it
     was `failed: ran past its limit`, with no save. It exited with 1, with nearly an hour left.
   - It does the same with the default grace, delay and window: three rows of `1,12h,1G,` and then
     `near,1,3m,1G,1h`, saves of 25 s, `--time 6h --bandwidth 2G`, and the signal at two minutes.

### For the owner to decide
These come on top of the earlier reviews'. They follow rules in README.md or NOTES.md, or aren't
settled there, but can hurt a user. I saw each one happen. Two that have since been mended are left
out: half-done output that passed to another command, and a failed job that made its own results.

**Work that's lost**
- **With two writers, the job with most to lose may be the only one that isn't saved.** Seven one-node
  jobs had turns of 1 s, and a four-node job one of 5.5 s, in a window of 6 s. Both writers took small
  jobs, and then sat idle for 3 s until the large one was cut off. A writer for each kind rescues more.
- **A job that finishes after a warning, while it waits for its turn, loses all of its work.** Only the
  worker got the SIGUSR1, but the job was "interrupted", with neither results nor a save.
- **A job whose turn is longer than the window can't save, and without a `save_every` nothing says
  so.** A lone job with a 75-minute turn was stopped unsaved at a SIGUSR1, with three hours left.
- **A slightly shorter allocation can cost a job its final save.** One with a `save_size` and no
  `save_every` was saved when its limit ended 0.1 s after the cutoff. When that ended 0.1 s before the
  cutoff, it failed unsaved. A job that waits for its nodes can't know which it will be.
- **A final save that writes and then hangs held the writer for two turns.** That cost the last of
  three good jobs its save, though over half of the window had gone unused.
- **A save that links to a file in `$FILL_RESTORE` is confirmed, and that file is then removed.** A job
  that used `ln -s` for an unchanged file could never resume. README.md could warn of it.

**Jobs that fail needlessly**
- **A job that starts just before the window can get its `save_signal` before it's ready for one.** It
  was sent within a second of the start: `failed: killed by signal 10`, and the worker exited with 1.
  Routine and limit saves wait until a job has run for a turn, but final ones don't.
- **A link that leads out of `--out` is refused,** as when saves/ or partial/NAME has been moved to a
  scratch disk. No save is lost, but README.md doesn't give the rule, and the message says "access is
  denied" and tells the user to edit package.stet.
