// The state of the allocation, and every decision about it. It uses no ports: the worker tells it
// the time and what has happened, and carries out its orders.
part interim, interludes, overruns, restarts, retries

import ./account { Account, Fate }
import ./jobs { Job, JobId }
import ./line { Line, Placement, Request }
import ./nodes { Nodes }
import ./outcome { Exit, Outcome, SaveRequest, StopReason, judge }
import ./storage { SaveKind, Storage, Turn }
import ./tally { IdleCause, Tally }
import ./terms { Terms }
import ./timetable { LimitSave, Timetable }
import ./triage { Candidate }
import ./unsaved { UnsavedWork }

pub type Order =
  | start(Placement)
  | restart(Placement)  // on the nodes that the job kept through a routine save
  | save(JobId)
  | check_save(JobId)
  | stop(JobId)

// The first signal that the worker gets is a warning. Ctrl-C after that halts it.
pub type Stage = working | warned | halted

// A job that has processes.
type Run {
  placed: Duration,  // when the job got its nodes, which its limit counts from
  started: Duration,
  has_saved: Bool = false,  // since it got its nodes
  save_request: SaveRequest? = none,
  next_check: Duration? = none,    // when to see whether its save is still being written
  seems_stalled: Bool = false,     // Its routine or limit save hadn't changed at the last check.
  save_fault: StopReason? = none,  // Its save is in the way, so it's to be stopped.
  stopped_for: StopReason? = none,
}

fn Run.can_be_asked(self) -> Bool { @save_request is none and @stopped_for is none }

pub type Allocation {
  pub readonly jobs: List<Job>,
  pub readonly outcomes: List<Outcome>,  // one for each job
  pub readonly tally: Tally,
  pub readonly terms: Terms,
  pub readonly stage: Stage = :working,
  // The jobs that keep their nodes, as they may still have processes.
  pub readonly withheld: Set<JobId> = Set(),
  accounts: List<Account>,  // one for each job
  crashes: List<Size>,      // how many each job has had
  nodes: Nodes,
  has_reservation: Bool = false,    // as of the last orders
  idle_cause: IdleCause = :no_fit,  // as of the last orders
  line: Line,
  storage: Storage,
  runs: Map<JobId, Run> = Map(),
  interludes: Interludes = Interludes {},
}
  // A withheld lease has no end. Any other belongs to a job that's running or keeps its nodes
  // between runs, and lasts until a whole grace period after that job has to be stopped.
  claim leases_fit(@nodes, @runs, @interludes, @withheld, @jobs, @terms)
  claim every job in @withheld { job < @jobs.size and @line.places_of(job) == 0 }

  claim every job, _ in @runs { job < @jobs.size }

  // A job that's between runs is neither running nor in the line.
  claim every job, _ in @interludes.by_job {
    job < @jobs.size and not @runs.has(job) and @line.places_of(job) == 0
  }

  // A job that has crashed on its last try stays that way, and no crash is ever forgotten.
  claim @crashes.size == @jobs.size
  claim every job, count in @crashes {
    if count > @terms.retries {
      @outcomes.get(job) is some(:crashed(_))
        and not @runs.has(job)
        and @interludes.unfiled_run(job) is none
        and @line.places_of(job) == 0
    }
  }

  claim every pub method except [filed] { @crashes == old @crashes }

  // A running job that's been asked to save has a turn, and Storage limits those to its writers.
  claim @storage.writers == @terms.writers
  claim every job, run in @runs { run.save_request is none or @storage.turns.has(job) }

  // The line plans with the same times, and has no job twice, nor one that's running.
  claim line_fits(@line, @runs, @jobs, @terms)

// When a job that's still running has to be told to stop.
spec fn stop_time(run: Run, job: Job, terms: Terms) -> Duration {
  min(run.placed + job.limit, terms.cutoff())
}

spec fn leases_fit(
  nodes: Nodes,
  runs: Map<JobId, Run>,
  interludes: Interludes,
  withheld: Set<JobId>,
  jobs: [Job],
  terms: Terms,
) -> Bool {
  every lease in nodes.leases {
    if lease is some(held) {
      held.job < jobs.size
        and if withheld.has(held.job) {
          held.until == forever
        } else {
          (runs.get(held.job) else interludes.holding_run(held.job)) is some(run)
            and held.until == stop_time(run, jobs[held.job], terms) + terms.grace
        }
    }
  }
}

spec fn line_fits(line: Line, runs: Map<JobId, Run>, jobs: [Job], terms: Terms) -> Bool {
  line.end == terms.cutoff() + terms.grace
    and (every job: JobId {
      line.places_of(job) <= if runs.has(job) { 0 } else { 1 }
    })
    and every request in line.waiting {
      request.job < jobs.size
        and request.nodes == jobs[request.job].nodes
        and request.duration == jobs[request.job].limit + terms.grace
        and request.latest_start == terms.latest_start(jobs[request.job])
    }
}

pub fn Allocation.new(take jobs: List<Job>, terms: Terms) -> Allocation {
  claim result.jobs == old jobs and result.outcomes.size == result.jobs.size
  claim every outcome in result.outcomes { outcome is :not_started | :unfit(_) }

  var requests = List<Request>()
  for id, job in jobs { requests.push(request_for(id, job, terms)) }

  Allocation {
    outcomes: jobs.map(job => outcome_before_start(job, terms)),
    accounts: jobs.map(job => Account.new(job.nodes)),
    crashes: List.filled(jobs.size, 0),
    tally: Tally.new(terms.node_count),
    jobs,
    terms,
    nodes: Nodes.new(terms.node_count),
    line: Line.new(requests, terms.cutoff() + terms.grace),
    storage: Storage.new(terms.writers, terms.save_window, terms.save_lead(), terms.cutoff()),
  }
}

fn request_for(id: JobId, job: Job, terms: Terms) -> Request {
  Request {
    job: id,
    nodes: job.nodes,
    duration: job.limit + terms.grace,
    latest_start: terms.latest_start(job),
  }
}

fn outcome_before_start(job: Job, terms: Terms) -> Outcome {
  if terms.obstacle(job) is some(obstacle) { :unfit(obstacle) } else { :not_started }
}

// Returns what has to be done now. Call it after each event, and at `next_deadline`.
pub fn Allocation.orders(edit self, now: Duration) -> List<Order> {
  // Every job whose time is up has now been told to stop, by these orders or by earlier ones.
  claim every job: JobId {
    not @is_overdue(job, now)
      and if @is_stopping(job) { result.has(:stop(job)) or (old self).is_stopping(job) }
  }

  // No job that may have processes loses a node, and one that's started has as many as it needs,
  // none of which such a job held.
  claim @keeps_leases_in_use(old self)
  claim every order in result {
    if order is :start(placement) { @is_newly_leased(placement, old self) }
  }

  // A job never runs twice at once, and doesn't start again before its last run has been filed.
  claim every order in result {
    if order is (:start(placement) | :restart(placement)) { (old self).is_at_rest(placement.job) }
  }

  // No job starts once it's out of retries, or the worker has been warned.
  claim every order in result {
    if order is (:start(placement) | :restart(placement)) { @may_be_tried(placement.job) }
  }

  // A job that's between runs doesn't keep its nodes past its limit, unless it may have processes.
  claim @has_no_late_holder(now)

  claim @has_tallied(old self, now)

  // Each request to save is on record, and no turn is taken back.
  claim every job: JobId {
    (if result.has(:save(job)) { @is_saving(job) })
      and if (old @storage).turns.has(job) { @storage.turns.has(job) }
  }

  @tally.advance(now, @nodes, @idle_cause)
  @mark_slow_saves(now)
  var orders = @resume_jobs(now) + @stop_jobs(now)
  @return_jobs_to_line(now)
  orders += @start_jobs(now) + @begin_saves(now) + @check_saves(now)

  @has_reservation = @stage is :working and @line.find_reserved(@nodes, now) is not none
  @idle_cause = @why_idle()
  orders
}

// The time up to `now` has been counted, and as busy on just the nodes that had a job during it.
spec fn Allocation.has_tallied(self, before: Allocation, now: Duration) -> Bool {
  @tally.elapsed == now and every node, lease in before.nodes.leases {
    @tally.nodes.get(node) is some(time)
      and before.tally.nodes.get(node) is some(earlier)
      and time.busy - earlier.busy == if lease is none { 0s } else { now - before.tally.elapsed }
  }
}

spec fn Allocation.keeps_leases(self, before: Allocation) -> Bool {
  @nodes.leases.size == before.nodes.leases.size
    and every node, lease in before.nodes.leases { lease is none or @nodes.leases[node] == lease }
}

spec fn Allocation.keeps_nodes(self, job: JobId) -> Bool {
  @interludes.holding_run(job) is not none
}

// Whether a node is free, or is only kept between runs by a job whose processes are all gone.
spec fn Allocation.is_unused(self, node: Size) -> Bool {
  @nodes.leases.get(node) is some(lease)
    and if lease is some(held) { @keeps_nodes(held.job) and not @withheld.has(held.job) }
}

spec fn Allocation.keeps_leases_in_use(self, before: Allocation) -> Bool {
  @nodes.leases.size == before.nodes.leases.size and every node, lease in before.nodes.leases {
    before.is_unused(node) or @nodes.leases[node] == lease
  }
}

spec fn Allocation.is_at_rest(self, job: JobId) -> Bool {
  not @runs.has(job) and @interludes.unfiled_run(job) is none and not @withheld.has(job)
}

spec fn Allocation.may_be_tried(self, job: JobId) -> Bool {
  @stage is :working and @crashes.get(job) is some(count) and count <= @terms.retries
}

spec fn Allocation.has_no_late_holder(self, now: Duration) -> Bool {
  every job: JobId {
    if @interludes.holding_run(job) is some(run) {
      @withheld.has(job) or now < run.placed + @jobs[job].limit
    }
  }
}

spec fn Allocation.is_newly_leased(self, placement: Placement, before: Allocation) -> Bool {
  placement.job < @jobs.size
    and placement.nodes.size == @jobs[placement.job].nodes
    and every node in placement.nodes {
      before.is_unused(node)
        and @nodes.leases.get(node) is some(some(held))
        and held.job == placement.job
    }
}

spec fn Allocation.is_saving(self, job: JobId) -> Bool {
  @runs.get(job) is some(run) and run.save_request is not none
}

spec fn Allocation.is_stopping(self, job: JobId) -> Bool {
  @runs.get(job) is some(run) and run.stopped_for is not none
}

// The job's time is up, and it hasn't been told to stop.
spec fn Allocation.is_overdue(self, job: JobId, now: Duration) -> Bool {
  @runs.get(job) is some(run)
    and run.stopped_for is none
    and now >= stop_time(run, @jobs[job], @terms)
}

// No more jobs are overdue or stopping than were before.
spec fn Allocation.adds_no_stops(self, before: Allocation, now: Duration) -> Bool {
  every job: JobId {
    (if @is_overdue(job, now) { before.is_overdue(job, now) })
      and if @is_stopping(job) { before.is_stopping(job) }
  }
}

fn Allocation.stop_jobs(edit self, now: Duration) -> List<Order> {
  claim every order in result { order is :stop(_) }
  claim every job, _ in old @runs { @runs.has(job) }
  claim every job: JobId {
    not @is_overdue(job, now)
      and if @is_stopping(job) { result.has(:stop(job)) or (old self).is_stopping(job) }
  }

  var orders = List<Order>()
  running = @runs.keys()
  for position, job in running {
    invariant every other: JobId {
      if @is_overdue(other, now) { running[position..].has(other) }
    }

    invariant every other: JobId {
      if @is_stopping(other) { orders.has(:stop(other)) or (old self).is_stopping(other) }
    }

    reason = @reason_to_stop(job, now) else continue
    @runs[job].stopped_for = reason
    orders.push(:stop(job))
  }

  orders
}

fn Allocation.start_jobs(edit self, now: Duration) -> List<Order> {
  claim @adds_no_stops(old self, now) and @keeps_leases(old self)
  claim every order in result {
    order is :start(placement)
      and @has_leased_free_nodes(placement, old self)
      and (old self).is_at_rest(placement.job)
      and @may_be_tried(placement.job)
  }

  var orders = List<Order>()
  while @stage is :working and @line.start_next(edit @nodes, now) is some(placement) {
    invariant @keeps_leases(old self) and every job, _ in old @runs { @runs.has(job) }
    invariant every order in orders {
      order is :start(started)
        and @has_leased_free_nodes(started, old self)
        and not (old @runs).has(started.job)
    }

    @runs[placement.job] = Run { placed: now, started: now }
    @accounts[placement.job].begin_run(now)
    orders.push(:start(placement))
  }

  orders
}

spec fn Allocation.has_leased_free_nodes(self, placement: Placement, before: Allocation) -> Bool {
  placement.job < @jobs.size
    and placement.nodes.size == @jobs[placement.job].nodes
    and every node in placement.nodes {
      before.nodes.leases.get(node) is some(none)
        and @nodes.leases.get(node) is some(some(held))
        and held.job == placement.job
    }
}

fn Allocation.begin_saves(edit self, now: Duration) -> List<Order> {
  claim @adds_no_stops(old self, now)
  claim @have_been_asked(result)
  claim every job, _ in (old @storage).turns { @storage.turns.has(job) }

  var orders = List<Order>()

  // A limit save comes first, since it's only ever due if it costs no final save.
  for save in @limit_saves_due(now, @storage.free_writers()) {
    invariant @have_been_asked(orders)

    orders.push(@begin_turn(save.job, :limit, save.turn, now))
  }

  while @storage.begin_next(@at_risk(now), now) is some(job) {
    invariant @have_been_asked(orders)

    orders.push(@ask(job))
  }

  for save in @routine_saves_due(now, @storage.free_writers()) {
    orders.push(@begin_turn(save.job, :routine, save.turn, now))
  }

  orders
}

spec fn Allocation.have_been_asked(self, orders: [Order]) -> Bool {
  every order in orders { order is :save(job) and @is_saving(job) }
}

fn Allocation.begin_turn(
  edit self,
  job: JobId,
  kind: SaveKind,
  length: Duration,
  now: Duration,
) -> Order {
  @storage.begin(job, Turn { kind, began: now, length })
  @ask(job)
}

// Records a request to a job that has just been given its turn.
fn Allocation.ask(edit self, job: JobId) -> Order {
  @runs[job].next_check = @storage.turns[job].end()
  @runs[job].save_request = if @jobs[job].save_signal is none { :folder } else { :signal }
  :save(job)
}

fn Allocation.why_idle(self) -> IdleCause {
  if @line.waiting.is_empty() { return :no_jobs }
  if @has_reservation { :reserved } else { :no_fit }
}

// Returns the jobs that could save, and that will lose their work at the cutoff if they don't.
fn Allocation.at_risk(self, now: Duration) -> List<Candidate> {
  @runs.filter_map((id, run) => {
    if not run.can_be_asked() { return none }
    if @stage is :working and @jobs[id].limit_end(run.placed) <= @terms.cutoff() { return none }
    @candidate(id, now)
  })
}

// Returns a running job's save, or none if it can't make one.
fn Allocation.candidate(self, job: JobId, now: Duration) -> Candidate? {
  turn = try @terms.save_turn(@jobs[job])
  Run { placed, started, .. } = @runs[job]
  work = UnsavedWork.new(@jobs[job], started).at(now)
  Candidate { job, turn, work, limit: @jobs[job].limit_end(placed) }
}

fn Allocation.reason_to_stop(self, job: JobId, now: Duration) -> StopReason? {
  run = @runs[job]
  if run.stopped_for is not none { return none }
  if run.save_fault is some(fault) { return fault }
  if @stage is :halted or (@stage is :warned and @terms.save_turn(@jobs[job]) is none) {
    return :interruption
  }

  if now >= @jobs[job].limit_end(run.placed) { return :limit }
  if now >= @terms.cutoff() { :cutoff } else { none }
}

// Returns the next time after `now` at which there may be orders, even if nothing has happened.
pub fn Allocation.next_deadline(self, now: Duration) -> Duration? {
  // The worker never sleeps past the time to stop a job.
  claim every job, run in @runs {
    due = stop_time(run, @jobs[job], @terms)
    due <= now or (result is some(next) and now < next <= due)
  }

  // Nor does it sleep past the time to free the nodes that a job keeps between runs.
  claim every job, interlude in @interludes.by_job {
    due = interlude.run.placed + @jobs[job].limit
    not interlude.keeps_nodes or due <= now or (result is some(next) and now < next <= due)
  }

  var times: List<Duration> = [@terms.cutoff()]
  for job, run in @runs {
    invariant every other, its_run in @runs {
      _rest.has(other) or times.has(@jobs[other].limit_end(its_run.placed))
    }

    times.push(@jobs[job].limit_end(run.placed))
    if run.next_check is some(time) { times.push(time) }
    if @routine_time(job) is some(time) { times.push(time) }
  }

  times += @interludes.by_job.filter_map((job, interlude) => {
    if interlude.keeps_nodes { @jobs[job].limit_end(interlude.run.placed) } else { none }
  })

  if @storage.next_due(@at_risk(now)) is some(due) { times.push(due) }
  times += @limit_save_times(now) + @storage.turns.filter_map((_, turn) => turn.give_up_time())
  times.filter(time => time > now).min()
}

pub fn Allocation.running_jobs(self) -> List<JobId> { @runs.keys() }

// Has a job keep its nodes past its exit, until `restore`.
pub fn Allocation.withhold(edit self, job: JobId) {
  require @runs.has(job)
  claim @withheld.has(job) and @has_same_holders(old self)

  @withheld.add(job)
  @nodes.hold_until(job, forever)
}

// Frees the nodes that were withheld, once the job's processes are all gone. If it keeps them in
// order to start again, it has them for as long as it would have.
pub fn Allocation.restore(edit self, job: JobId, now: Duration) {
  require not @runs.has(job)
  claim @has_tallied(old self, now)
  claim if @keeps_nodes(job) { @has_same_holders(old self) } else { @frees_only(job, old self) }

  @tally.advance(now, @nodes, @idle_cause)
  @accounts[job].charge(now)
  @withheld.swap_remove(job)
  if @interludes.by_job.get(job) is some(Interlude { run, keeps_nodes: true, .. }) {
    @nodes.hold_until(job, min(@jobs[job].limit_end(run.placed), @terms.cutoff()) + @terms.grace)
  } else {
    @nodes.release(job)
  }
}

spec fn Allocation.has_same_holders(self, before: Allocation) -> Bool {
  @nodes.leases.size == before.nodes.leases.size
    and every node, lease in before.nodes.leases { @nodes.leases[node]?.job == lease?.job }
}

spec fn Allocation.frees_only(self, job: JobId, before: Allocation) -> Bool {
  @nodes.leases == before.nodes.leases.map(lease => if lease?.job == job { none } else { lease })
}

// Returns a job's node time, once it has exited.
pub fn Allocation.account(self, job: JobId) -> Account {
  var account = @accounts[job]
  if @withheld.has(job) { account.charge(@tally.elapsed) }
  account
}

// Records a job's exit, and returns how its files should be filed. Unless its nodes have been
// withheld, all of its processes have to be gone.
pub fn Allocation.exited(edit self, job: JobId, exit: Exit, now: Duration) -> Outcome {
  // A job only counts as finished if nobody has told it, or the worker, to stop.
  claim (result is :finished)
    == (exit is :code(0)
      and old @stage is :working
      and not (old self).is_stopping(job)
      and (old @runs)[job].save_request is not some(:signal))
  claim (result is :saved) == (exit is :code(75) and (old self).is_saving(job))
  claim (result is :may_have_saved(_))
    == (exit is :code(75)
      and not (old self).is_saving(job)
      and @jobs[job].save_signal is some(:term))

  claim @has_tallied(old self, now)

  // Only this job's nodes are freed. It keeps any turn that it has until it's `filed`.
  claim identical(@storage, old @storage)
  claim if (old @withheld).has(job) or @keeps_nodes(job) {
    @nodes.leases == (old @nodes).leases
  } else {
    @frees_only(job, old self)
  }

  // A job only keeps its nodes in order to start again if it has confirmed a routine save, or may
  // have crashed and has a retry left.
  claim if @keeps_nodes(job) {
    (result is :saved and @storage.turns[job].kind is :routine)
      or (result is (:crashed(_) | :may_have_saved(none)) and @crashes[job] < @terms.retries)
  }

  @tally.advance(now, @nodes, @idle_cause)
  run = @runs.get(job) else panic("only a running job can exit")
  @accounts[job].charge(now)

  // A batch system signals the jobs along with the worker, so they count as stopped from then on.
  interruption: StopReason? = if @stage is :working { none } else { :interruption }
  saves_at_term = @jobs[job].save_signal is some(:term)
  outcome = judge(exit, run.save_request, run.stopped_for else interruption, saves_at_term)
  way_back = @way_back_at_exit(job, run, outcome, now)

  @runs.swap_remove(job)
  @interludes.begin(job, run, way_back)
  if way_back is none and not @withheld.has(job) { @nodes.release(job) }
  outcome
}

// Records the outcome of a job's run, once its files are in place. Syncing a save is part of its
// turn.
pub fn Allocation.filed(edit self, job: JobId, outcome: Outcome) {
  require not @runs.has(job)

  // The outcome stands, but for a job that has an earlier save to go back to or was too slow.
  claim (old @interludes).unfiled_run(job) is some(run)
    and @outcomes[job]
      == if outcome is :stopped(:limit) and run.has_saved {
        Outcome.saved
      } else if outcome is :saved and run.stopped_for is some(:slow_save) {
        Outcome.stopped(:slow_save)
      } else {
        outcome
      }

  // Each crash is counted, and nothing else is.
  claim @crashes.size == (old @crashes).size and every other, before in old @crashes {
    @crashes[other] == before + if other == job and outcome is :crashed(_) { 1 } else { 0 }
  }

  claim every other, before in old @outcomes { other == job or @outcomes[other] == before }
  claim every other: JobId {
    @storage.turns.has(other) == ((old @storage).turns.has(other) and other != job)
  }

  some(Interlude { run, is_filed: false, .. }) =
    @interludes.by_job.get(job) else panic("only a job that has exited is filed")
  status = status_of(run, outcome)
  @interludes.mark_filed(job, may_rejoin: status is :saved and @has_ended_for_limit(job, run))
  @accounts[job].settle(fate_of(run, outcome))
  @outcomes[job] = status
  if outcome is :crashed(_) { @crashes[job] += 1 }
  @storage.release(job)
}

// A job that's stopped at its limit doesn't fail if it has saved since it got its nodes.
fn fate_of(run: Run, outcome: Outcome) -> Fate {
  if outcome is :saved { return :saved }
  if outcome is :crashed(_) { return :crashed }
  if outcome is :stopped(:limit) and run.has_saved { :lost } else { :unsaved }
}

// Returns a job's status after this run. A save that comes too slowly is kept, but its job fails.
fn status_of(run: Run, outcome: Outcome) -> Outcome {
  match fate_of(run, outcome) {
    :saved if run.stopped_for is some(:slow_save) => :stopped(:slow_save)
    :saved | :lost => :saved
    :unsaved | :crashed => outcome
  }
}

// A warning ends the allocation early: nothing more starts, jobs that can save do so, and the rest
// stop.
pub fn Allocation.warn(edit self) {
  if @stage is :working { @stage = :warned }
  @storage.warn()
}

// Stops every job without waiting for its save.
pub fn Allocation.halt(edit self) { @stage = :halted }

// Ask this after `orders`. If that left every node free, no waiting job will ever start.
pub fn Allocation.is_over(self) -> Bool { @runs.is_empty() and @interludes.are_all_filed() }
