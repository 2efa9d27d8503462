// Whose a stray process may be. A stray is one that has passed to the worker, as a job's processes
// do if the helper that tracks them is killed, or gives up on them.
//
// Nothing says where a stray came from, but it can't be a job's if it was seen while that job's
// helper was still running. Any other may be, so one stray can hold up several jobs.
import ./jobs { JobId }

pub type Pid = Int

// What the worker saw, in this order.
pub data Look {
  running: List<Pid>,
  exited: List<Pid>,        // These may have left more strays since `running` was listed.
  ended_jobs: List<JobId>,  // Their helpers have ended, though their exits haven't been read yet.
}

pub data Findings { to_kill: List<Pid>, cleared: List<JobId> }

// Times are counted in looks.
pub type Strays {
  looks: Int = 0,
  seen_at: Map<Pid, Int> = Map(),
  ended_at: Map<JobId, Int> = Map(),
}
  claim every _, time in @ended_at { time <= @looks }

pub fn Strays.new() -> Strays { Strays {} }

pub fn Strays.is_empty(self) -> Bool { @seen_at.is_empty() }

pub fn Strays.knows(self, pid: Pid) -> Bool { @seen_at.has(pid) }

// Call this when a job starts, so that the strays from before then aren't taken for this run's.
pub fn Strays.forget(edit self, job: JobId) { @ended_at.swap_remove(job) }

// The suspects are the jobs that have exited, and may have left processes behind. Returns the
// strays that may be theirs, and those of them that have none.
pub fn Strays.review(edit self, look: Look, suspects: [JobId]) -> Findings {
  // While there's a process that hasn't been seen before, no job is cleared.
  claim result.cleared.is_empty() or every pid in look.running { (old self).knows(pid) }
  claim if suspects.is_empty() { result.to_kill.is_empty() }

  @looks += 1
  for job in suspects + look.ended_jobs { _ = @ended_at.get_or_insert(job, @looks) }
  @seen_at = Map.of(look.running + look.exited, pid => (pid, @seen_at.get(pid) else @looks))

  cleared = suspects.filter(job => not @seen_at.any((pid, _) => @may_own(job, pid)))
  to_kill = look.running.filter(pid => suspects.any(job => @may_own(job, pid)))

  // The ID of a process that has exited can go to another, so it has to look new if it comes again.
  for pid in look.exited { @seen_at.swap_remove(pid) }
  Findings { to_kill, cleared }
}

fn Strays.may_own(self, job: JobId, pid: Pid) -> Bool { @seen_at[pid] >= @ended_at[job] }
