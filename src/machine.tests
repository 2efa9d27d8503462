// Plays a whole allocation of fake jobs. The machine keeps its own record of who holds what, and
// checks each order against that.
import ./allocation { Allocation, Order, kind_of_turn, reservation }
import ./jobs { Job, JobId }
import ./line { Placement }
import ./outcome { Outcome }
import ./terms { Terms }

pub type Habit = keeps_to_turn | writes_slowly | syncs_slowly | ignores_requests | crashes

// A job's row in the list, and what it really does.
pub data Role {
  job: Job,
  turn: Duration,  // as the README says
  needs: Duration,
  habit: Habit = :keeps_to_turn,
  writing: Duration,       // from a request to save until it exits
  syncing: Duration = 0s,  // from then until its save is in place
  ignores_term: Bool = false,
  code_at_stop: Int = 143,
  lasts: List<Duration> = [],  // how long a run may go on, for each of the job's crashes in turn
}

pub data Process { exits_at: Duration, code: Int }

pub data FakeJob {
  role: Role,
  nodes: List<Size> = [],  // the last that it was given
  placed: Duration = 0s,
  started: Duration = 0s,
  process: Process? = none,
  filing: (Duration, Outcome)? = none,  // when its files will be in place
  has_turn: Bool = false,
  work: Duration = 0s,  // of all the runs that have ended
  saved_work: Duration = 0s,
  crashes: Size = 0,
  crashed_work: Duration = 0s,
  awaits_retry: Bool = false,
  is_done: Bool = false,  // It has finished or failed for good.
}

pub data Machine {
  allocation: Allocation,
  jobs: List<FakeJob>,
  grace: Duration,
  cutoff: Duration,
  window_opens: Duration,
  last_users: List<JobId?>,                // for each node
  promises: Map<JobId, Duration> = Map(),  // when each reserved job is to have started
  orders: List<Order> = [],                // all that it has been given
  now: Duration = 0s,
  checks_fairness: Bool = false,  // This needs one writer, and jobs that keep to their turns.
}

pub fn Machine.new(roles: [Role], terms: Terms) -> Machine {
  // These times are worked out here, so that a slip in Terms can't change what's expected too.
  cutoff = terms.length - terms.grace * 2
  Machine {
    allocation: Allocation.new(roles.map(role => role.job), terms),
    jobs: roles.map(role => FakeJob { role }),
    grace: terms.grace,
    cutoff,
    window_opens: cutoff - terms.grace - terms.save_window,
    last_users: List.filled(terms.node_count, none),
  }
}

// Like the worker, this only wakes when something happens or at the deadline that it was given.
pub fn Machine.play_until(edit self, end: Duration) {
  while @now <= end {
    orders = @allocation.orders(@now)
    for order in orders { @carry_out(order) }
    @check_reservation()
    if @allocation.is_over() {
      expect @jobs.all(fake => fake.process is none)
      return
    }

    if orders.any(order => order is :check_save(_)) { continue }

    events = @jobs.filter_map(fake => fake.process?.exits_at else fake.filing?.0)
    @now =
      min(events.min() else panic("it isn't over"), @allocation.next_deadline(@now) else forever)
    if @now > end {
      @now = end
      return
    }

    for id in 0..@jobs.size { @report_events(id) }
  }
}

fn Machine.carry_out(edit self, order: Order) {
  @orders.push(order)
  match order {
    :start(placement) => {
      edit fake = @jobs[placement.job]
      expect fake.nodes.is_empty() or fake.role.job.save_every is not none or fake.awaits_retry
      fake.placed = @now
      expect fake.role.job.save_size is not none or fake.limit_end() <= @cutoff
      @promises.swap_remove(placement.job)
      @start(placement)
    }
    :restart(placement) => {
      fake = @jobs[placement.job]
      expect fake.role.job.save_every is not none
      expect placement.nodes == fake.nodes
        and fake.nodes.all(node => @last_users[node] == placement.job)
      expect @now < min(@window_opens, fake.limit_end())
      @start(placement)
    }
    :save(id) => @ask(id)
    :check_save(id) => @allocation.save_checked(id, @jobs[id].role.habit is :writes_slowly, @now)
    :stop(id) => {
      edit fake = @jobs[id]
      if fake.role.habit is :keeps_to_turn { expect @now == min(fake.limit_end(), @cutoff) }

      end = if fake.role.ignores_term { @now + @grace } else { @now }
      fake.exit_by(end, fake.role.code_at_stop)
    }
  }
}

fn Machine.start(edit self, placement: Placement) {
  for node in placement.nodes {
    expect @jobs.all(other => other.process is none or not other.nodes.has(node))
    @last_users[node] = placement.job
  }

  // It isn't running, and its last save is in place.
  edit fake = @jobs[placement.job]
  expect fake.process is none and fake.filing is none and not fake.is_done
  expect placement.nodes.size == fake.role.job.nodes
  fake.nodes = placement.nodes
  fake.started = @now
  code = if fake.role.habit is :crashes { 1 } else { 0 }
  fake.process = Process { exits_at: @now + max(fake.role.needs - fake.saved_work, 1s), code }
  fake.awaits_retry = false
  if fake.role.lasts.get(fake.crashes) is some(length) { fake.exit_by(@now + length, 1) }
}

fn Machine.ask(edit self, id: JobId) {
  expect @jobs.count(other => other.has_turn) < @allocation.terms.writers
  if @checks_fairness and kind_of_turn(@allocation, id) is :limit { @check_fairness(id) }

  edit fake = @jobs[id]
  limit = fake.limit_end()
  is_final = @allocation.stage is :warned or (@now >= @window_opens and limit > @cutoff)
  if not is_final {
    expect fake.role.job.save_every is not none and @now >= fake.started + fake.role.turn
    expect @now + fake.role.turn <= if limit > @cutoff { @window_opens } else { limit }
  }

  fake.has_turn = true
  if fake.role.habit is not :ignores_requests { fake.exit_by(@now + fake.role.writing, 75) }
}

// The jobs with more unsaved work than this one have first claim on the writer, in that order. None
// of them may lose a turn that it could have had.
fn Machine.check_fairness(self, asked: JobId) {
  running = @allocation.running_jobs()
    .filter(id => @jobs[id].process is not none and @jobs[id].limit_end() > @now)
    .sorted_by(id => ((@jobs[id].started - @now) * @jobs[id].role.job.nodes, id))
  ahead = running[..running.find(asked) else panic("it's running")].map(id => @jobs[id])

  // Near the window, the final saves have a say too.
  if ahead.any(fake => fake.limit_end() > @window_opens) { return }

  var winners = List<FakeJob>()
  for fake in ahead {
    if fit_by_limit(winners + [fake], @now) {
      winners.push(fake)
    } else if all_fit(winners + [fake], @now) {
      // The worker doesn't try every order. It has to see that this job could go now, but past
      // here there's no telling who has won.
      can_begin =
        fake.started + fake.role.turn <= @now and @now + fake.role.turn <= fake.limit_end()
      if can_begin and fit_by_limit(winners, @now + fake.role.turn) { winners.push(fake) }
      break
    }
  }

  expect all_fit(winners, @now + @jobs[asked].role.turn)
}

// Whether one writer could make these limit saves earliest limit first, however ties are broken.
fn fit_by_limit(jobs: [FakeJob], from: Duration) -> Bool {
  var end = from
  for fake in jobs.sorted_by(other => (other.limit_end(), from - other.started - other.role.turn)) {
    end = max(end, fake.started + fake.role.turn) + fake.role.turn
    if end > fake.limit_end() { return false }
  }

  true
}

// Whether one writer could make these limit saves, in any order.
fn all_fit(jobs: [FakeJob], from: Duration) -> Bool {
  for at, first in jobs {
    end = max(from, first.started + first.role.turn) + first.role.turn
    if end <= first.limit_end() and all_fit(jobs[..at] + jobs[at + 1..], end) { return true }
  }

  jobs.is_empty()
}

pub fn FakeJob.limit_end(self) -> Duration { @placed + @role.job.limit }

fn FakeJob.exit_by(edit self, time: Duration, code: Int) {
  edit process = @process else panic("only a running job gets orders")
  if time < process.exits_at { process = Process { exits_at: time, code } }
}

fn Machine.report_events(edit self, id: JobId) {
  edit fake = @jobs[id]
  if fake.process is some(Process { exits_at, code }) and exits_at == @now {
    expect @now <= fake.limit_end() + @grace
    outcome = @allocation.exited(id, :code(code), @now)
    fake.work += @now - fake.started
    if outcome is :saved { fake.saved_work += @now - fake.started }
    if outcome is :crashed(_) {
      fake.crashes += 1
      fake.crashed_work += @now - fake.started
      fake.awaits_retry = fake.crashes <= @allocation.terms.retries
    }

    sync = if fake.role.habit is :syncs_slowly {
      15m
    } else if code == 75 {
      fake.role.syncing
    } else {
      0s
    }

    fake.process = none
    fake.filing = (@now + sync, outcome)
  }

  if fake.filing is some((time, outcome)) and time == @now {
    @allocation.filed(id, outcome)
    fake.is_done = @allocation.outcomes[id] is not :saved and not fake.awaits_retry
    fake.has_turn = false
    fake.filing = none
  }
}

// The reserved job has to start by the time that it was first promised.
fn Machine.check_reservation(edit self) {
  if @allocation.stage is not :working { return }

  expect @promises.all((_, promised) => promised > @now)
  (reserved, time) = reservation(@allocation, @now) else return
  _ = @promises.get_or_insert(reserved, time)
}
