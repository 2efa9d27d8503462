// How a job comes to run again in the same allocation: on its own nodes after a routine save, or by
// way of the line after its limit or a crash.
part of allocation

// A job is only known to rejoin the line later, once it's been filed or its limit has come.
fn Allocation.way_back_at_exit(
  self,
  job: JobId,
  run: Run,
  outcome: Outcome,
  now: Duration,
) -> WayBack? {
  if outcome is :saved and run.stopped_for is none and @storage.turns[job].kind is :routine {
    return :restart
  }

  if outcome.may_be_crash() and @can_retry(job, @crashes[job] + 1, now) { :retry } else { none }
}

fn Allocation.has_ended_for_limit(self, job: JobId, run: Run) -> Bool {
  if run.stopped_for is some(reason) {
    return reason is :limit and @jobs[job].save_every is not none
  }

  @storage.turns.get(job)?.kind is some(:limit)
}

// Whether a job is to join the back of the line, provided that it's filed as saved.
pub fn Allocation.is_rejoining(self, job: JobId) -> Bool {
  @interludes.way_back(job) is some(:rejoin)
}

// Deals with each job that has kept its nodes, once it's been filed or its limit has come. It
// starts again on them if it can, and otherwise they're freed.
fn Allocation.resume_jobs(edit self, now: Duration) -> List<Order> {
  claim @keeps_leases_in_use(old self) and @has_no_late_holder(now)
  claim @has_same_unfiled_runs(old self)
  claim every job: JobId {
    if @is_stopping(job) { (old self).is_stopping(job) }
  }

  claim every job, _ in old @runs { @runs.has(job) }
  claim every order in result {
    order is :restart(placement) and @has_resumed(placement, old self)
  }

  var orders = List<Order>()
  holders = @interludes.holders.keys()
  for position, job in holders {
    invariant every other, interlude in @interludes.by_job {
      if interlude.keeps_nodes { (old @interludes).by_job.get(other) == interlude }
    }

    invariant every other: JobId {
      if @interludes.holding_run(other) is some(run) {
        holders[position..].has(other)
          or @withheld.has(other)
          or now < run.placed + @jobs[other].limit
      }
    }

    invariant @has_same_unfiled_runs(old self)
    invariant every other, _ in old @runs { @runs.has(other) }
    invariant every order in orders {
      order is :restart(placement) and @has_resumed(placement, old self)
    }

    Interlude { run, way_back, is_filed, .. } = @interludes.by_job[job]

    // However long the sync takes, the nodes are free when the line was told that they would be.
    is_at_limit = now >= @jobs[job].limit_end(run.placed)
    if @withheld.has(job) or not (is_filed or is_at_limit) { continue }

    @accounts[job].charge(now)
    has_routine_save = way_back is some(:restart) and @outcomes[job] is :saved
    if has_routine_save and not is_at_limit and @is_before_final_saves(now) {
      orders.push(:restart(@restart(job, now)))
    } else {
      @interludes.give_up_nodes(job, is_at_limit)
      @nodes.release(job)
    }
  }

  orders
}

fn Allocation.restart(edit self, job: JobId, now: Duration) -> Placement {
  proved require @keeps_nodes(job) and @is_at_rest(job)
  proved require @stage is :working and @outcomes.get(job) is some(:saved)
  claim result.job == job and @has_resumed(result, old self)
  claim @interludes.changes_only(job, old @interludes)
  claim every other: JobId { other == job or @runs.get(other) == (old @runs).get(other) }
  claim not @is_stopping(job)

  placed = @interludes.by_job[job].run.placed
  @interludes.end(job)
  @accounts[job].begin_run(now)
  @runs[job] = Run { placed, started: now, has_saved: true }
  Placement { job, nodes: @nodes.held_by(job) }
}

spec fn Allocation.has_same_unfiled_runs(self, before: Allocation) -> Bool {
  every job: JobId {
    @interludes.unfiled_run(job) == before.interludes.unfiled_run(job)
  }
}

spec fn Allocation.has_same_holding_runs(self, before: Allocation) -> Bool {
  every job: JobId {
    @interludes.holding_run(job) == before.interludes.holding_run(job)
  }
}

// A job starts again once its run has been filed as saved, on nodes that it has held all along, and
// its limit keeps counting.
spec fn Allocation.has_resumed(self, placement: Placement, before: Allocation) -> Bool {
  job = placement.job
  before.is_at_rest(job)
    and @may_be_tried(job)
    and @outcomes.get(job) is some(:saved)
    and before.interludes.holding_run(job) is some(earlier)
    and @runs.get(job) is some(run)
    and run.placed == earlier.placed
    and every node in placement.nodes {
      @nodes.leases.get(node) is some(some(held)) and held.job == job
    }
}

fn Allocation.is_before_final_saves(self, now: Duration) -> Bool {
  @stage is :working and now < @terms.window_opens()
}

// Call this after `resume_jobs`, which frees the nodes of the retries that have been filed.
fn Allocation.return_jobs_to_line(edit self, now: Duration) {
  claim @has_same_unfiled_runs(old self) and @has_same_holding_runs(old self)

  for job in @interludes.bound_for_line() {
    invariant @has_same_unfiled_runs(old self) and @has_same_holding_runs(old self)

    is_ready = @interludes.by_job[job].is_filed and not @withheld.has(job)
    if is_ready and not @would_crowd_final_saves(job, now) { @return_to_line(job, now) }
  }
}

fn Allocation.return_to_line(edit self, job: JobId, now: Duration) {
  require @interludes.by_job.get(job) is some(Interlude { is_filed: true, keeps_nodes: false, .. })
  require not @withheld.has(job)

  way_back = @interludes.way_back(job)
  @interludes.end(job)

  request = request_for(job, @jobs[job], @terms)
  if way_back is some(:rejoin) and @outcomes[job] is :saved {
    @line.join(request)
  } else if way_back is some(:retry) and @will_retry(job, now) {
    // Its fresh limit could delay the reserved job, and the line sees that it doesn't. That goes by
    // the last orders, since the nodes that the crash has freed were promised to nobody.
    @line.cut_in(request, @has_reservation)
  }
}
