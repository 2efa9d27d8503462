// When a job with a save_every is asked for a save that isn't final.
part of allocation

// Returns at most `count` routine saves that may begin now, in the order in which they get a
// writer.
fn Allocation.routine_saves_due(self, now: Duration, count: Size) -> List<Candidate> {
  if count == 0 { return [] }
  due = @runs.filter_map((job, _) => {
    if now < try @routine_time(job) { return none }
    candidate = try @candidate(job, now)
    if now + candidate.turn > min(candidate.limit, @terms.window_opens()) { return none }
    candidate
  })

  if due.is_empty() { return [] }

  var timetable = @timetable(now), admitted = List<Candidate>()
  for candidate in due.sorted_by(other => other.standing()) {
    if admitted.size == count { break }
    if edit timetable is some(plan) and not plan.admit(candidate.job, candidate.turn) { continue }
    admitted.push(candidate)
  }

  admitted
}

// Returns when a running job's routine save is due, or none if it isn't to be asked for one.
fn Allocation.routine_time(self, job: JobId) -> Duration? {
  if @stage is not :working or not @runs[job].can_be_asked() { return none }
  period = try @jobs[job].save_every
  @runs[job].started + max(period, try @terms.save_turn(@jobs[job]))
}

// Returns at most `count` limit saves that have to begin now.
fn Allocation.limit_saves_due(self, now: Duration, count: Size) -> List<LimitSave> {
  if count == 0 { return [] }
  timetable = @timetable(now) else return []
  timetable.due().first_items(count)
}

// Returns the times at which the plan for limit saves has to be looked at again.
fn Allocation.limit_save_times(self, now: Duration) -> List<Duration> {
  timetable = @timetable(now) else return []

  // Once the window has opened, no more room is kept for jobs that haven't started.
  var times: List<Duration> = [@terms.window_opens() + 1us]
  if timetable.next_upset() is some(time) { times.push(time) }
  if timetable.next_due() is some(due) {
    // The turns that have just begun may have made another due.
    times.push(if @storage.free_writers() > 0 { max(due, now + 1us) } else { due })
  }

  times
}

// Returns none if no job is to have a limit save.
fn Allocation.timetable(self, now: Duration) -> Timetable? {
  if @stage is not :working { return none }
  var saves = @runs.filter_map((job, run) => @limit_save(job, run, now))
  saves += @interludes.by_job.filter_map((job, interlude) => {
    if interlude.way_back is some(:restart) { @limit_save(job, interlude.run, now) } else { none }
  })

  if saves.is_empty() { return none }

  finals = @storage.final_saves(@expected_final_saves(now), now)
  Timetable.new(saves, @storage.bookings(), finals, @terms.grace, now)
}

fn Allocation.limit_save(self, id: JobId, run: Run, now: Duration) -> LimitSave? {
  job = @jobs[id]
  limit = job.limit_end(run.placed)
  if job.save_every is none or limit > @terms.cutoff() or run.stopped_for is not none {
    return none
  }

  // A job that's keeping to its turn for a routine save is expected to start again when that ends.
  started = if run.can_be_asked() {
    run.started
  } else {
    under_way = try @storage.turns.get(id)
    if under_way.kind is not :routine or now > under_way.end() { return none }
    under_way.end()
  }

  turn = try @terms.save_turn(job)
  LimitSave { job: id, turn, work: UnsavedWork.new(job, started), ready: started + turn, limit }
}

// Returns the final saves of the running jobs, and of those that may yet start or start again.
fn Allocation.expected_final_saves(self, now: Duration) -> List<Candidate> {
  var saves = @at_risk(now)
  opens = @terms.window_opens()
  if now > opens { return saves }

  for Request { job, .. } in @line.waiting {
    if @outcomes[job] is :unfit(_) { continue }
    if @future_final_save(job, opens) is some(save) { saves.push(save) }
  }

  for job, run in @runs {
    if @storage.turns.get(job)?.kind is not some(:routine) { continue }
    if @future_final_save(job, run.placed) is some(save) { saves.push(save) }
  }

  saves + @interludes.by_job.filter_map((job, interlude) => {
    if interlude.keeps_nodes { @future_final_save(job, interlude.run.placed) } else { none }
  })
}

// Returns the final save that a job would need if it got its nodes at this time.
fn Allocation.future_final_save(self, job: JobId, placed: Duration) -> Candidate? {
  if @jobs[job].limit_end(placed) <= @terms.cutoff() { return none }
  Candidate { job, turn: try @terms.save_turn(@jobs[job]), work: UnsavedWork {} }
}

// Whether this job, if it rejoined the line, might need a final save that there's no room for. The
// limit saves that are under way were given their turns without counting on that.
fn Allocation.would_crowd_final_saves(self, job: JobId, now: Duration) -> Bool {
  opens = @terms.window_opens()
  end = @storage.interim_end()
  if now > opens or end <= opens { return false }

  own = @future_final_save(job, opens) else return false
  finals = @storage.final_saves(@expected_final_saves(now) + [own], now)
  not finals.survive(@storage.bookings(), end)
}
