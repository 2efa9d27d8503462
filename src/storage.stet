// Staggers the final saves: who is writing to the storage, and when the next one begins.
import ./jobs { Count, JobId }
import ./triage { Candidate }

pub type Storage {
  pub readonly writers: Count,
  window: Duration,  // the most time that the saves may take from the jobs' work
  lead: Duration,    // how much earlier than they strictly need to the saves begin
  cutoff: Duration,
  is_hurried: Bool = false,
  pub readonly turns: Map<JobId, Duration> = Map(),  // the saves under way, and their lengths
}
  claim @turns.size <= @writers

pub fn Storage.new(writers: Count, window: Duration, lead: Duration, cutoff: Duration) -> Storage {
  Storage { writers, window, lead, cutoff }
}

// Returns when the next save is due, or none if nobody is waiting. That's as late as still leaves
// time for all of them, since a job that has saved does no more work.
pub fn Storage.next_due(self, waiting: [Candidate]) -> Duration? {
  if waiting.is_empty() { return none }
  if @is_hurried { return 0s }
  turns = @turns.values() + waiting.map(candidate => candidate.turn)
  @cutoff - @lead - min(triage.time_for_all(turns, @writers), @window)
}

// Makes every save due at once.
pub fn Storage.hurry(edit self) { @is_hurried = true }

// Gives a turn to one of the waiting jobs, if one is due and the storage has room.
pub fn Storage.begin_next(edit self, waiting: [Candidate], now: Duration) -> JobId? {
  claim @writers == old @writers
  claim every job: JobId { @turns.has(job) == ((old @turns).has(job) or result == job) }

  if @turns.size == @writers or now < try @next_due(waiting) { return none }
  job = try triage.next_save(waiting, @cutoff - now)
  chosen = waiting.first_where(candidate => candidate.job == job) else panic("it's one of them")
  @turns[job] = chosen.turn
  job
}

// Returns whether a waiting job could still save in time, if only a writer were free.
pub fn Storage.is_holding_up(self, waiting: [Candidate], now: Duration) -> Bool {
  @turns.size == @writers and waiting.any(candidate => now + candidate.turn <= @cutoff)
}

// Ends a job's turn, if it has one.
pub fn Storage.release(edit self, job: JobId) { @turns.swap_remove(job) }
