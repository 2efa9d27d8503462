// How a job that has crashed comes to be tried again in the same allocation.
part of allocation

// Whether a job that has just been filed is to be tried again, provided that it gets nodes in time.
pub fn Allocation.will_retry(self, job: JobId, now: Duration) -> Bool {
  @outcomes[job] is :crashed(_) and @can_retry(job, @crashes[job], now)
}

fn Allocation.can_retry(self, job: JobId, crashes: Int, now: Duration) -> Bool {
  crashes <= @terms.retries and @stage is :working and now <= @terms.latest_start(@jobs[job])
}

fn Allocation.queue_retries(edit self, now: Duration) {
  ready = @retrying.filter(job => not @filing.has(job) and not @withheld.has(job))
  for job in ready {
    if not @would_crowd_final_saves(job, now) { @queue_retry(job, now) }
  }
}

// A retry has a fresh limit, so it could delay the reserved job. The line sees that it doesn't.
fn Allocation.queue_retry(edit self, job: JobId, now: Duration) {
  require @retrying.has(job), not @paused.has(job), not @filing.has(job), not @withheld.has(job)

  @retrying.retain(other => other != job)
  if not @will_retry(job, now) { return }

  // This goes by the last orders, since the nodes that the crash has freed were promised to nobody.
  @line.cut_in(request_for(job, @jobs[job], @terms), @has_reservation)
}
