// When a job with a save_every is asked for a save that isn't final.
part of allocation

// Returns the routine saves that may begin now, in the order in which they get a writer.
fn Allocation.routine_saves(self, now: Duration) -> List<Candidate> {
  due = @runs.filter_map((job, _) => {
    if now < try @routine_time(job) { return none }
    candidate = try @candidate(job, now)
    if now + candidate.turn > min(@limit_end(job), @terms.window_opens()) { return none }
    candidate
  })

  due.sorted_by(candidate => (-candidate.worth, candidate.job))
}

// Returns when a running job's routine save is due, or none if it isn't to be asked for one.
fn Allocation.routine_time(self, job: JobId) -> Duration? {
  if @stage is not :working or not @runs[job].can_be_asked() { return none }
  period = try @jobs[job].save_every
  @runs[job].started + max(period, try @terms.save_turn(@jobs[job]))
}
