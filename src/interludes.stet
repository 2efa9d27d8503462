// The state of each job that's between runs. An interlude lasts from a job's exit until that run's
// files are in place and, if the job is to run again, until it has started or is in the line.
part of allocation

type WayBack =
  | restart  // on the nodes that it has kept through a routine save
  | rejoin   // at the back of the line, once its limit has ended its run
  | retry    // near the front of the line, after a crash

type Interlude {
  run: Run,            // the one that has just ended
  way_back: WayBack?,  // It's only taken if filing bears out the save or the crash.
  keeps_nodes: Bool,   // in order to start again. Any job's may be withheld as well.
  is_filed: Bool = false,
}

type Interludes {
  by_job: Map<JobId, Interlude> = Map(),  // in the order of the exits
  // These two only give the order in which such jobs are dealt with.
  holders: Set<JobId> = Set(),
  rejoiners: Set<JobId> = Set(),
}
  claim every job: JobId {
    @holders.has(job) == (@by_job.get(job)?.keeps_nodes is some(true))
  }
  claim every job: JobId {
    @rejoiners.has(job) == (@by_job.get(job)?.way_back is some(:rejoin))
  }

  // A restart needs the job's nodes, and nothing else but a retry keeps them.
  claim every _, interlude in @by_job {
    interlude.keeps_nodes == (interlude.way_back is some(:restart))
      or interlude.way_back is some(:retry)
  }

spec fn Interludes.changes_only(self, job: JobId, before: Interludes) -> Bool {
  every other: JobId {
    other == job or @by_job.get(other) == before.by_job.get(other)
  }
}

// The job's last run, if its files aren't in place yet.
spec fn Interludes.unfiled_run(self, job: JobId) -> Run? {
  interlude = try @by_job.get(job)
  if interlude.is_filed { none } else { interlude.run }
}

// The job's last run, if it keeps that run's nodes.
spec fn Interludes.holding_run(self, job: JobId) -> Run? {
  interlude = try @by_job.get(job)
  if interlude.keeps_nodes { interlude.run } else { none }
}

fn Interludes.way_back(self, job: JobId) -> WayBack? { @by_job.get(job)?.way_back }

fn Interludes.are_all_filed(self) -> Bool { @by_job.all((_, interlude) => interlude.is_filed) }

// Returns the retries in the order of their crashes, and then the jobs that are to rejoin.
fn Interludes.bound_for_line(self) -> List<JobId> {
  retries = @by_job.filter_map((job, interlude) => {
    if interlude.way_back is some(:retry) { job } else { none }
  })

  retries + @rejoiners.keys()
}

// A job that has a way back as it exits keeps its nodes. Until it's been filed it can't start or be
// in the line, and the jobs that are would take them.
fn Interludes.begin(edit self, job: JobId, run: Run, way_back: WayBack?) {
  require way_back is not some(:rejoin), not @by_job.has(job)

  keeps_nodes = way_back is not none
  @by_job[job] = Interlude { run, way_back, keeps_nodes }
  if keeps_nodes { @holders.add(job) }
}

// Records that the job's files are in place. Unless it has a way back already, `may_rejoin` decides
// whether it gets one.
fn Interludes.mark_filed(edit self, job: JobId, may_rejoin: Bool) {
  claim @changes_only(job, old self) and @unfiled_run(job) is none
  claim @holding_run(job) == (old self).holding_run(job)

  @by_job[job].is_filed = true
  if @way_back(job) is not none { return }
  if may_rejoin { @send_to_back(job) } else { @end(job) }
}

// A job can't restart without its nodes. If it's the limit that took them, it rejoins instead.
fn Interludes.give_up_nodes(edit self, job: JobId, is_at_limit: Bool) {
  require is_at_limit or @by_job[job].is_filed
  claim @changes_only(job, old self) and @holding_run(job) is none
  claim @unfiled_run(job) == (old self).unfiled_run(job)

  if @way_back(job) is some(:retry) {
    @by_job[job].keeps_nodes = false
    @holders.swap_remove(job)
  } else if is_at_limit {
    @send_to_back(job)
  } else {
    @end(job)
  }
}

fn Interludes.send_to_back(edit self, job: JobId) {
  @by_job[job].way_back = :rejoin
  @by_job[job].keeps_nodes = false
  @holders.swap_remove(job)
  @rejoiners.add(job)
}

fn Interludes.end(edit self, job: JobId) {
  claim @changes_only(job, old self) and not @by_job.has(job)

  @by_job.retain((other, _) => other != job)
  @holders.swap_remove(job)
  @rejoiners.swap_remove(job)
}
