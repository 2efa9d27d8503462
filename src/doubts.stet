// Making sure that a job's processes are all gone before its nodes are used again. This looks for
// strays and kills them, and strays.stet decides whose they may be.
part of worker

// The exit of a job that may have left processes behind. It isn't recorded until that's settled.
data DoubtfulExit { exit: Exit, give_up_time: Duration }

// A helper that was killed looks like a shell that was, and one that gave up on a process looks
// like one that killed it.
fn is_surely_gone(result: exec.RunResult) -> Bool {
  match result.status {
    :exited(_) => result.complete
    :not_runnable => true
    :failed(cause) => cause is not (:busy | :canceled | :other)  // With these it may have begun.
    :killed(_) | :needs_terminal | :canceled | :timed_out | :too_large => false
  }
}

fn Worker.settle_doubts(edit self) {
  suspects = @doubtful.keys() + @allocation.withheld.keys()

  // Strays that aren't a job's can leave more, which have to be seen before a job is suspected.
  if suspects.is_empty() and @strays.is_empty() { return }

  for job in @kill_strays(suspects) {
    if @doubtful.swap_remove(job) is some(doubt) {
      @record_exit(job, doubt.exit)
    } else {
      @note(job, :nodes_restored)
      @allocation.restore(job, @now())
    }
  }

  for job, doubt in copy @doubtful {
    if @now() < doubt.give_up_time { continue }
    @note(job, :nodes_withheld)
    @doubtful.swap_remove(job)
    @allocation.withhold(job)
    @record_exit(job, doubt.exit)
  }
}

// Kills the strays that may be these jobs', and returns the jobs that surely have none.
fn Worker.kill_strays(edit self, suspects: [JobId]) -> List<JobId> {
  :ok(running) = Exec.adopted() else return []
  :ok(exited) = Exec.unreaped() else return []

  // Asking takes a call for each job, and the answer only bears on a new stray.
  has_news = (running + exited).any(pid => not @strays.knows(pid))
  ended_jobs = if has_news { @ended_jobs() } else { [] }
  found = @strays.review(Look { running, exited, ended_jobs }, suspects)

  // If one of these fails, the next look finds the process again.
  for pid in found.to_kill { _ = Exec.signal_adopted(pid, :kill) }
  for pid in exited {
    if Exec.take_adopted(pid) is :ok(child) { _ = exec.wait_for_end(child) }
  }

  found.cleared
}

fn Worker.ended_jobs(self) -> List<JobId> {
  @allocation.running_jobs()
    .filter(job => @commands.child(job) is some(child) and Exec.has_ended(child))
}

// Nothing wakes the worker when a stray exits.
fn Worker.time_between_looks(self) -> Duration {
  if not @doubtful.is_empty() { return 10ms }
  if @allocation.withheld.is_empty() { forever } else { 1s }
}
