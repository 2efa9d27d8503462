// The allocation's terms, and what they allow each job. Times are measured from its start.
import ./jobs { Job }

pub table Obstacle | message: Str {
  too_wide         | "it needs more nodes than there are"
  too_long         | "its limit is longer than the time there is"
}

pub data Terms {
  node_count: Size,
  length: Duration,
  grace: Duration,  // how long a job has between SIGTERM and SIGKILL
}

// When the last jobs are stopped. That leaves one grace period for them to exit, and another for
// the worker to write its reports.
pub fn Terms.cutoff(self) -> Duration { @length - @grace * 2 }

// Returns the last time at which it's worth starting a job, which is negative if there is none.
pub fn Terms.latest_start(self, job: Job) -> Duration { @cutoff() - job.limit }

// Returns why a job couldn't start even if it had the allocation to itself.
pub fn Terms.obstacle(self, job: Job) -> Obstacle? {
  if job.nodes > @node_count { return :too_wide }
  if @latest_start(job) < 0s { :too_long } else { none }
}
