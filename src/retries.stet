// Whether a job that has crashed may be tried again in the same allocation.
part of allocation

// Whether a job that has just been filed is to be tried again, provided that it gets nodes in time.
pub fn Allocation.will_retry(self, job: JobId, now: Duration) -> Bool {
  @outcomes[job] is :crashed(_) and @can_retry(job, @crashes[job], now)
}

fn Allocation.can_retry(self, job: JobId, crashes: Int, now: Duration) -> Bool {
  crashes <= @terms.retries and @stage is :working and now <= @terms.latest_start(@jobs[job])
}
