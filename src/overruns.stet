// What's done about a save that outlasts its turn.
part of allocation

// Records whether a save that has outlasted its turn has changed since it was last checked.
//
// A slow save is left to finish. If the storage is slower than it was said to be, then stopping
// each save at the end of its turn would lose them all.
pub fn Allocation.save_checked(edit self, job: JobId, has_changed: Bool, now: Duration) {
  // Only `orders` may mark a job as stopping, or it would never be told.
  claim @adds_no_stops(old self, now)

  // It may have exited during the check, and even started again.
  if @runs.get(job) is not some(Run { save_request: some(_), next_check: none, .. }) { return }

  turn = @storage.turns[job]
  is_in_the_way =
    @is_writer_wanted(now) or (turn.kind is :final and @storage.is_holding_up(@at_risk(now), now))
  if is_in_the_way and not has_changed {
    @runs[job].save_fault = :stalled_save
  } else {
    @runs[job].next_check = now + turn.length
    @runs[job].seems_stalled = not has_changed and turn.kind is not :final
  }
}

fn Allocation.check_saves(edit self, now: Duration) -> List<Order> {
  claim @adds_no_stops(old self, now)
  claim every order in result { order is :check_save(_) }
  claim every job: JobId { @is_saving(job) == (old self).is_saving(job) }

  // A save that's due can't wait a turn for the next check of one that seems to have stalled.
  is_urgent = @runs.any((_, run) => run.seems_stalled) and @is_writer_wanted(now)

  var orders = List<Order>()
  for job, edit run in @runs {
    if run.next_check is some(time) and (time <= now or (is_urgent and run.seems_stalled)) {
      run.next_check = none
      orders.push(:check_save(job))
    }
  }

  orders
}

fn Allocation.is_writer_wanted(self, now: Duration) -> Bool {
  if @stage is :warned { return true }
  @storage.free_writers() == 0
    and (@count_pressing_saves(now) > 0 or not @routine_saves_due(now, 1).is_empty())
}

// Counts the limit saves and final saves that are due, and that there's still time for.
fn Allocation.count_pressing_saves(self, now: Duration) -> Int {
  @limit_saves_due(now, @runs.size).size + @storage.count_due(@at_risk(now), now)
}

// Picks the routine and limit saves that have had three turns, and whose writers are needed.
fn Allocation.mark_slow_saves(edit self, now: Duration) {
  claim @adds_no_stops(old self, now)
  claim every job, _ in old @runs { @runs.has(job) }

  slow = @storage.turns.filter_map((job, turn) => {
    is_slow = now >= try turn.give_up_time() and @runs.has(job) and not @is_giving_way(job)
    if is_slow { (turn.began, job) } else { none }
  })

  if slow.is_empty() { return }

  freed = @storage.free_writers() + @storage.turns.count((job, _) => @is_giving_way(job))
  needed = max(@count_pressing_saves(now) - freed, 0)
  for (_, job) in slow.sorted().first_items(needed) { @runs[job].save_fault = :slow_save }
}

// Whether a job that has a turn has been stopped, or is about to be if its writer is wanted.
fn Allocation.is_giving_way(self, job: JobId) -> Bool {
  (@runs.get(job) else @interludes.by_job.get(job)?.run) is some(run)
    and (run.stopped_for is not none or run.save_fault is not none or run.seems_stalled)
}
