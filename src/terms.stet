// The allocation's terms, and what they allow each job. Times are measured from its start.
import ./jobs { Count, Job, Period }

pub table Obstacle | message: Str {
  too_wide         | "it needs more nodes than there are"
  too_long         | "its limit is longer than the time there is, and it has no save_size"
  save_too_long    | "its save wouldn't fit in --save-window"
}

// A process that has been killed can take this long to go, if it has a lot of memory to give back.
const dying_time = 5s

pub type Retries = Int where it >= 0, "can't be negative"

pub data Terms {
  node_count: Size,
  length: Period,
  grace: Period,          // how long a job has between SIGTERM and SIGKILL
  bandwidth: Count?,      // in bytes a second, for all saves together
  writers: Count,         // how many saves share that at once
  save_delay: Period,     // how long a job may take to begin writing
  save_window: Duration,  // how long the final saves may take together
  retries: Retries = 0,   // how many times a job may be tried again after a crash
}

// When the last jobs are stopped. That leaves one grace period for them to exit, and another for
// the worker to write its reports.
pub fn Terms.cutoff(self) -> Duration {
  claim result < 0s or result.micros() + 2 * @grace.micros() == @length.micros()

  @length - @grace - @grace
}

// How long to wait for a job's helper once it has been killed at the end of a grace period. At the
// cutoff, this and the wait for strays come out of the time for the reports.
pub fn Terms.wait_for_helper(self) -> Duration { min(dying_time, @grace / 2) }

// When to stop waiting for the strays of a job that exited at this time.
pub fn Terms.give_up_time(self, exited: Duration) -> Duration {
  min(exited + dying_time, @length - @grace / 3)
}

// The saves are planned to end this long before the cutoff.
pub fn Terms.save_lead(self) -> Duration { @grace }

pub fn Terms.window_opens(self) -> Duration { @cutoff() - @save_lead() - @save_window }

// Returns how long to allow for a job's save, or none if it can't save in this allocation. The
// writing gets half as long again as it should need, since storage is shared with other people.
pub fn Terms.save_turn(self, job: Job) -> Duration? {
  // The turn is the shortest that's enough, and a job only goes without if the window is too short.
  claim if result is some(turn) {
    turn <= @save_window
      and is_enough(self, job, turn.micros())
      and not is_enough(self, job, turn.micros() - 1)
  } else {
    not is_enough(self, job, @save_window.micros())
  }

  bytes = i128(try job.save_size) * @writers
  writing = try bytes.mul_div(1_500_000, try @bandwidth, :ceiling)  // in microseconds
  if writing > @save_window.micros() - @save_delay.micros() { return none }
  Int(writing + @save_delay.micros()) * 1us
}

// Whether the storage could take one and a half such saves from every writer in this many
// microseconds, if none of them began until its delay was up.
spec fn is_enough(terms: Terms, job: Job, micros: Int) -> Bool {
  job.save_size is some(size)
    and terms.bandwidth is some(bandwidth)
    and 2 * (micros - terms.save_delay.micros()) * bandwidth >= 3 * size * terms.writers * 1_000_000
}

// Returns the last time at which it's worth starting a job, which is negative if there is none.
// It has to be able to finish, or else to be running when the final saves begin.
pub fn Terms.latest_start(self, job: Job) -> Duration {
  claim result < 0s or result < @cutoff()

  to_finish = @cutoff() - job.limit
  if @save_turn(job) is none { to_finish } else { max(to_finish, @window_opens()) }
}

// Returns why a job couldn't start even if it had the allocation to itself.
pub fn Terms.obstacle(self, job: Job) -> Obstacle? {
  if job.nodes > @node_count { return :too_wide }
  if @latest_start(job) >= 0s { return none }
  if job.save_size is none { :too_long } else { :save_too_long }
}
