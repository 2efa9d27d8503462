// How a job with a save_every comes to run again in the same allocation.
part of allocation

// A job that's stopped at its limit doesn't fail if it has saved since it got its nodes.
fn fate_of(run: Run, outcome: Outcome) -> Fate {
  if outcome is :saved { return :saved }
  if outcome is :crashed(_) { return :crashed }
  if outcome is :stopped(:limit) and run.has_saved { :lost } else { :unsaved }
}

// Returns a job's status after this run. A save that comes too slowly is kept, but its job fails.
fn status_of(run: Run, outcome: Outcome) -> Outcome {
  match fate_of(run, outcome) {
    :saved if run.stopped_for is some(:slow_save) => :stopped(:slow_save)
    :saved | :lost => :saved
    :unsaved | :crashed => outcome
  }
}

// Starts each paused job again once its save is in place, or frees its nodes if it can't go on.
fn Allocation.resume_jobs(edit self, now: Duration) -> List<Order> {
  claim @keeps_leases_in_use(old self) and @has_no_late_pause(now)
  claim every job: JobId {
    if @is_stopping(job) { (old self).is_stopping(job) }
  }

  claim every job, _ in old @runs { @runs.has(job) }
  claim every order in result {
    order is :restart(placement) and @has_resumed(placement, old self)
  }

  var orders = List<Order>()
  paused = @paused.keys()
  for position, job in paused {
    invariant every other, run in @paused {
      paused[position..].has(other) or @withheld.has(other) or now < run.placed + @jobs[other].limit
    }

    invariant every other, run in @paused { (old @paused).get(other) == run }
    invariant every other, _ in old @runs { @runs.has(other) }
    invariant every order in orders {
      order is :restart(placement) and @has_resumed(placement, old self)
    }

    placed = @paused[job].placed

    // However long the sync takes, the nodes are free when the line was told that they would be.
    is_in_time = now < @limit_end(job, placed)
    if @withheld.has(job) or (@filing.has(job) and is_in_time) { continue }

    @accounts[job].charge(now)
    has_routine_save = @outcomes[job] is :saved and not @retrying.has(job)
    if is_in_time and has_routine_save and @is_before_final_saves(now) {
      @accounts[job].begin_run(now)
      @runs[job] = Run { placed, started: now, has_saved: true }
      orders.push(:restart(Placement { job, nodes: @nodes.held_by(job) }))
    } else {
      @nodes.release(job)
      if not is_in_time and not @retrying.has(job) { @rejoining.add(job) }
    }

    @paused.swap_remove(job)
  }

  orders
}

// A job starts again once its run has been filed as saved, on nodes that it has held all along, and
// its limit keeps counting.
spec fn Allocation.has_resumed(self, placement: Placement, before: Allocation) -> Bool {
  job = placement.job
  before.is_at_rest(job)
    and @may_be_tried(job)
    and @outcomes.get(job) is some(:saved)
    and before.paused.get(job) is some(earlier)
    and @runs.get(job) is some(run)
    and run.placed == earlier.placed
    and every node in placement.nodes {
      @nodes.leases.get(node) is some(some(held)) and held.job == job
    }
}

fn Allocation.has_ended_for_limit(self, job: JobId, run: Run) -> Bool {
  if @paused.has(job) or @retrying.has(job) { return false }
  if run.stopped_for is some(reason) {
    return reason is :limit and @jobs[job].save_every is not none
  }

  @storage.turns.get(job)?.kind is some(:limit)
}

fn Allocation.rejoin_line(edit self, now: Duration) {
  ready = @rejoining.filter(job => not @filing.has(job) and not @withheld.has(job))
  for job in ready {
    if not @would_crowd_final_saves(job, now) { @rejoin(job) }
  }
}

fn Allocation.rejoin(edit self, job: JobId) {
  require @rejoining.has(job), not @filing.has(job), not @withheld.has(job)

  @rejoining.swap_remove(job)
  if @outcomes[job] is :saved { @line.join(request_for(job, @jobs[job], @terms)) }
}

fn Allocation.is_before_final_saves(self, now: Duration) -> Bool {
  @stage is :working and now < @terms.window_opens()
}
