import ./fixtures { hour, job, long, saver }

test "no job is asked for a routine save until it has run for a turn's length" {
  var allocation = Allocation.new([long(1, 2h, 1s)], hour)
  _ = allocation.orders(0s)
  expect allocation.orders_text(4m - 1us) == "" and allocation.next_deadline(4m - 1us) == 4m
  expect allocation.orders_text(4m) == "save 0"
}

test "routine saves wait for a writer, by unsaved work and then by the list's order" {
  jobs = [long(1, 2h, 10m), long(1, 2h, 10m), Job { ..long(1, 2h, 10m), priority: 2 }]
  var allocation = Allocation.new(jobs, hour)
  _ = allocation.orders(0s)
  expect allocation.orders_text(10m) == "save 2" and allocation.orders_text(11m) == ""
  allocation.end(2, 75)
  expect allocation.orders_text(11m) == "restart 2 on [2], save 0"
  allocation.end(0, 75)
  expect allocation.orders_text(12m) == "restart 0 on [0], save 1"
}

test "a routine save is put off if its turn would end after the window opens" {
  is_in_time = each(true, false)
  due = if is_in_time { 43m } else { 43m + 1us }
  var allocation = Allocation.new([long(1, 2h, due)], hour)
  _ = allocation.orders(0s)
  expect allocation.orders_text(due) == if is_in_time { "save 0" } else { "" }
}

test "work that a routine save has kept doesn't count toward a final save" {
  jobs = [long(2, 2h, 40m), saver(1, 2h)]
  var allocation = Allocation.new(jobs, Terms { ..hour, save_window: 4m })
  _ = allocation.orders(0s)
  expect allocation.orders_text(40m) == "save 0"
  allocation.end(0, 75)
  expect allocation.orders_text(41m) == "restart 0 on [0, 1]"
  expect allocation.orders_text(53m) == "save 1"
}

test "a routine save is put off for a limit save, but a shorter one behind it goes ahead" {
  small = Job { ..long(1, 2h, 12m), save_size: 40_000 }  // Its turn is 2m.
  var allocation = Allocation.new([long(1, 20m, 1h), long(2, 2h, 12m), small], hour)
  _ = allocation.orders(0s)
  expect allocation.orders_text(12m) == "save 2"
  allocation.end(2, 75)
  expect allocation.orders_text(13m) == "restart 2 on [3]"
  expect allocation.orders_text(15m) == "save 0"
  allocation.end(0, 75)
  expect allocation.orders_text(16m) == "start 0, save 1"
}

test "a limit save ends before the final saves, and doesn't bring them forward" {
  var allocation = Allocation.new([long(1, 58m, 1h), saver(1, 2h)], Terms { ..hour, writers: 2 })
  _ = allocation.orders(0s)

  // With two writers, each turn is 7m.
  expect allocation.next_deadline(0s) == 43m and allocation.orders_text(43m) == "save 0"
  expect allocation.orders_text(50m - 1us) == ""
    and allocation.orders_text(50m) == "save 1, check 0"
}

test "a limit save leaves room for the final save of a job that has yet to start" {
  huge = Job { ..saver(3, 2h), save_size: 360_000 }  // Its turn is the whole window.
  var allocation = Allocation.new([long(1, 51m, 1h), job(3, 50m), huge], hour)
  expect allocation.orders_text(0s) == "start 0, start 1"
  expect allocation.next_deadline(0s) == 42m and allocation.orders_text(42m) == "save 0"
}

test "the worker wakes in time for a limit save that has come to be worth more" {
  // At the start neither has done anything, and the first would have the only turn, at 6m.
  var allocation = Allocation.new([long(1, 11m, 1h), long(2, 10m, 1h)], hour)
  _ = allocation.orders(0s)
  expect allocation.check_until(1h, has_changed: true) == "5m: save 1"
}

// Plays whole allocations of generated jobs, most of which have a save_every. The machine here
// keeps its own record of who holds what, and checks each order against that.

const grace = 1m
const cutoff = 118m
const window = 16m
const window_opens = 101m

type Few = Int where 1 <= it <= 3
type Retries = Int where 0 <= it <= 3
type Quarters = Int where 1 <= it <= 4
type Minutes = Int where 1 <= it <= 130
type Period = Int where 1 <= it <= 60
type Kilobytes = Int where 1 <= it <= 120
type Habit = keeps_to_turn | writes_slowly | syncs_slowly | ignores_requests | crashes

// `uses` is how much of its turn a job takes if it keeps to it, up to when its files are in place.
// `lasts` is how long a run may go on before it crashes, for each of the job's crashes in turn.
data Sample {
  nodes: Few,
  limit: Minutes,
  needs: Minutes,
  save_every: Period?,
  size: Kilobytes,
  uses: Quarters,
  habit: Habit,
  ignores_term: Bool,
  lasts: List<Period>,
}

data Process { exits_at: Duration, code: Int }

data FakeJob {
  sample: Sample,
  turn: Duration,
  nodes: List<Size> = [],  // the last that it was given
  placed: Duration = 0s,
  started: Duration = 0s,
  process: Process? = none,
  filing: (Duration, Outcome)? = none,  // when its files will be in place
  has_turn: Bool = false,
  saved_work: Duration = 0s,
  crashes: Size = 0,
  crashed_work: Duration = 0s,
  awaits_retry: Bool = false,
  is_done: Bool = false,  // It has finished or failed for good.
}

type Machine {
  allocation: Allocation,
  jobs: List<FakeJob>,
  last_users: List<JobId?> = List.filled(6, none),  // for each node
  promises: Map<JobId, Duration> = Map(),           // when each reserved job is to have started
  now: Duration = 0s,
  checks_fairness: Bool = false,  // This needs one writer, and jobs that keep to their turns.
}

fn Machine.new(samples: [Sample], writers: Few, retries: Retries) -> Machine {
  terms = Terms {
    node_count: 6,
    length: 2h,
    grace,
    bandwidth: 1000 * writers,
    writers,
    save_delay: 1m,
    save_window: window,
    retries,
  }

  jobs = samples.map(sample => Job {
    name: "job",
    nodes: sample.nodes,
    limit: sample.limit * 1m,
    command: "true",
    save_size: sample.size * 2000,
    save_every: sample.save_every.map(minutes => minutes * 1m),
  })

  Machine {
    allocation: Allocation.new(jobs, terms),
    jobs: samples.map(sample => FakeJob { sample, turn: 1m + sample.size * 3s }),
  }
}

// Like the worker, this only wakes when something happens or at the deadline that it was given.
fn Machine.play_until(edit self, end: Duration) {
  while @now <= end {
    orders = @allocation.orders(@now)
    for order in orders { @carry_out(order) }
    @check_reservation()
    if @allocation.is_over() { return }
    if orders.any(order => order is :check_save(_)) { continue }

    events = @jobs.filter_map(job => job.process?.exits_at else job.filing?.0)
    @now =
      min(events.min() else panic("it isn't over"), @allocation.next_deadline(@now) else forever)
    if @now > end {
      @now = end
      return
    }

    for id in 0..@jobs.size { @report_events(id) }
  }
}

fn Machine.carry_out(edit self, order: Order) {
  match order {
    :start(placement) => {
      edit job = @jobs[placement.job]
      expect job.nodes.is_empty() or job.sample.save_every is not none or job.awaits_retry
      job.placed = @now
      @promises.swap_remove(placement.job)
      @start(placement)
    }
    :restart(placement) => {
      job = @jobs[placement.job]
      expect placement.nodes == job.nodes
        and job.nodes.all(node => @last_users[node] == placement.job)
      expect @now < min(window_opens, job.placed + job.sample.limit * 1m)
      @start(placement)
    }
    :save(id) => @ask(id)
    :check_save(id) => @allocation.save_checked(id, @jobs[id].sample.habit is :writes_slowly, @now)
    :stop(id) => {
      edit job = @jobs[id]
      if job.sample.habit is :keeps_to_turn {
        expect @now == min(job.placed + job.sample.limit * 1m, cutoff)
      }

      job.exit_by(if job.sample.ignores_term { @now + grace } else { @now }, 143)
    }
  }
}

fn Machine.start(edit self, placement: Placement) {
  for node in placement.nodes {
    expect @jobs.all(other => other.process is none or not other.nodes.has(node))
    @last_users[node] = placement.job
  }

  // It isn't running, and its last save is in place.
  edit job = @jobs[placement.job]
  expect job.process is none and job.filing is none and not job.is_done
  job.nodes = placement.nodes
  job.started = @now
  code = if job.sample.habit is :crashes { 1 } else { 0 }
  job.process = Process { exits_at: @now + max(job.sample.needs * 2m - job.saved_work, 1s), code }
  job.awaits_retry = false
  if job.sample.lasts.get(job.crashes) is some(minutes) { job.exit_by(@now + minutes * 1m, 1) }
}

fn Machine.ask(edit self, id: JobId) {
  expect @jobs.count(other => other.has_turn) < @allocation.terms.writers
  if @checks_fairness and @allocation.storage.turns[id].kind is :limit { @check_fairness(id) }

  edit job = @jobs[id]
  limit = job.placed + job.sample.limit * 1m
  is_final = @allocation.stage is :winding_up or (@now >= window_opens and limit > cutoff)
  if not is_final {
    expect job.sample.save_every is not none and @now >= job.started + job.turn
    expect @now + job.turn <= if limit > cutoff { window_opens } else { limit }
  }

  job.has_turn = true
  match job.sample.habit {
    :keeps_to_turn | :syncs_slowly | :crashes => job.exit_by(@now + job.time_to_save() / 2, 75)
    :writes_slowly => job.exit_by(@now + job.turn * 5, 75)
    :ignores_requests => {}
  }
}

// The jobs with more unsaved work than this one have first claim on the writer, in that order. None
// of them may lose a turn that it could have had.
fn Machine.check_fairness(self, asked: JobId) {
  running = @allocation.running_jobs()
    .filter(id => @jobs[id].process is not none and @jobs[id].limit_end() > @now)
    .sorted_by(id => ((@jobs[id].started - @now) * @jobs[id].sample.nodes, id))
  ahead = running[..running.find(asked) else panic("it's running")].map(id => @jobs[id])

  // Near the window, the final saves have a say too.
  if ahead.any(job => job.limit_end() > window_opens) { return }

  var winners = List<FakeJob>()
  for job in ahead {
    if fit_by_limit(winners + [job], @now) {
      winners.push(job)
    } else if all_fit(winners + [job], @now) {
      // The worker doesn't try every order. It has to see that this job could go now, but past
      // here there's no telling who has won.
      can_begin = job.started + job.turn <= @now and @now + job.turn <= job.limit_end()
      if can_begin and fit_by_limit(winners, @now + job.turn) { winners.push(job) }
      break
    }
  }

  expect all_fit(winners, @now + @jobs[asked].turn)
}

// Whether one writer could make these limit saves earliest limit first, however ties are broken.
fn fit_by_limit(jobs: [FakeJob], from: Duration) -> Bool {
  var end = from
  for job in jobs.sorted_by(other => (other.limit_end(), from - other.started - other.turn)) {
    end = max(end, job.started + job.turn) + job.turn
    if end > job.limit_end() { return false }
  }

  true
}

// Whether one writer could make these limit saves, in any order.
fn all_fit(jobs: [FakeJob], from: Duration) -> Bool {
  for at, first in jobs {
    end = max(from, first.started + first.turn) + first.turn
    if end <= first.limit_end() and all_fit(jobs[..at] + jobs[at + 1..], end) { return true }
  }

  jobs.is_empty()
}

fn FakeJob.limit_end(self) -> Duration { @placed + @sample.limit * 1m }

fn FakeJob.time_to_save(self) -> Duration { @turn * @sample.uses / 4 }

fn FakeJob.exit_by(edit self, time: Duration, code: Int) {
  edit process = @process else panic("only a running job gets orders")
  if time < process.exits_at { process = Process { exits_at: time, code } }
}

fn Machine.report_events(edit self, id: JobId) {
  edit job = @jobs[id]
  if job.process is some(Process { exits_at, code }) and exits_at == @now {
    expect @now <= job.placed + job.sample.limit * 1m + grace
    outcome = @allocation.exited(id, :code(code), @now)
    if outcome is :saved { job.saved_work += @now - job.started }
    if outcome is :crashed(_) {
      job.crashes += 1
      job.crashed_work += @now - job.started
      job.awaits_retry = job.crashes <= @allocation.terms.retries
    }

    sync = if job.sample.habit is :syncs_slowly {
      15m
    } else if code == 75 {
      job.time_to_save() / 2
    } else {
      0s
    }

    job.process = none
    job.filing = (@now + sync, outcome)
  }

  if job.filing is some((time, outcome)) and time == @now {
    @allocation.filed(id, outcome)
    job.is_done = @allocation.outcomes[id] is not :saved and not job.awaits_retry
    job.has_turn = false
    job.filing = none
  }
}

// The reserved job is promised the time by which the others' stated limits free enough nodes.
fn Machine.check_reservation(edit self) {
  if @allocation.stage is not :working { return }

  expect @promises.all((_, promised) => promised > @now)
  Allocation { line, nodes, .. } = @allocation
  reserved = line.waiting[line.find_reserved(nodes, @now) else return]
  time = nodes.first_time_free(reserved.nodes, @now, reserved.latest_start)
  _ = @promises.get_or_insert(reserved.job, time)
}

test "whatever the jobs do, none runs twice or delays the reserved one, and the accounts add up" (
  drawn: List<Sample>,
  writers: Few,
  retries: Retries,
) {
  var machine = Machine.new(drawn.first_items(10), writers, retries)
  machine.play_until(forever)
  ended = machine.allocation

  var total = 0s
  for id, job in machine.jobs {
    account = ended.account(id)
    total += account.saved + account.lost + account.crashed + account.unsaved
    expect account.saved >= job.saved_work * job.sample.nodes
    if job.saved_work == 0s { expect account.saved == 0s and account.lost == 0s }
    if ended.outcomes[id] is :saved { expect account.unsaved == 0s }
    if job.sample.save_every is none { expect account.lost == 0s }
    expect account.crashed >= job.crashed_work * job.sample.nodes
    if job.crashes == 0 { expect account.crashed == 0s }

    // A retry is only given up for lack of time.
    if job.awaits_retry {
      expect ended.outcomes[id] is :crashed(_) and machine.now > window_opens
    }
  }

  expect total.micros() == ended.tally.nodes.sum(node => node.busy.micros())
}

test "whatever is under way at a signal, the writers aren't overbooked and no job starts again" (
  drawn: List<Sample>,
  writers: Few,
  signal: Minutes,
) {
  var machine = Machine.new(drawn.first_items(10), writers, retries: 1)
  machine.play_until(signal * 1m)
  starts = machine.jobs.map(job => job.started)
  machine.allocation.wind_up()
  machine.play_until(forever)
  expect machine.jobs.map(job => job.started) == starts
}

// These jobs don't run out of retries, so they last until the final saves.
fn well_behaved(drawn: [Sample], retries: Retries) -> List<Sample> {
  drawn.first_items(10).map(sample => {
    Sample { ..sample, habit: :keeps_to_turn, needs: 130, lasts: sample.lasts.first_items(retries) }
  })
}

test "if every save keeps to its turn, no routine or limit save costs a final save its turn" (
  drawn: List<Sample>,
  writers: Few,
  retries: Retries,
) {
  var machine = Machine.new(well_behaved(drawn, retries), writers, retries)
  machine.play_until(window_opens)

  at_risk = machine.jobs.filter(job => {
    job.process is not none and job.placed + job.sample.limit * 1m > cutoff
  })

  var loads = List.filled(writers, 0s)
  for job in at_risk.sorted_by(other => other.turn).reversed() {
    loads.sort()
    loads[0] += job.turn
  }

  if loads.all(load => load <= window) {
    machine.play_until(forever)
    expect not machine.allocation.outcomes.has(:stopped(:cutoff))
  } else if writers == 1 and loads[0] > window + grace {
    // The final saves need all of the window, so nothing else may be using it.
    expect machine.jobs.all(job => not job.has_turn or job.placed + job.sample.limit * 1m > cutoff)
  }
}

test "with a writer each, jobs that keep to their turns lose nothing at their limits" (
  drawn: List<Sample>,
) {
  samples = well_behaved(drawn, retries: 0).first_items(3).map(sample => {
    Sample { ..sample, save_every: sample.save_every else 60, limit: max(sample.limit, 15) }
  })

  var machine = Machine.new(samples, 3, retries: 0)
  machine.play_until(forever)
  for id, outcome in machine.allocation.outcomes {
    expect outcome is (:saved | :not_started) and machine.allocation.account(id).lost == 0s
  }
}

test "no limit save is given a turn that a job with more unsaved work needs" (drawn: List<Sample>) {
  // The limits are short, so that the saves often don't all fit.
  samples = well_behaved(drawn, retries: 0).map(sample => {
    Sample { ..sample, save_every: sample.save_every else 60, limit: 6 + sample.limit % 20 }
  })

  var machine = Machine.new(samples, 1, retries: 0)
  machine.checks_fairness = true
  machine.play_until(forever)
}
