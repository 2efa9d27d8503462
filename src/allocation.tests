import ./fixtures { hour, job, saver }
import ./tally { NodeTime }

// The tests of this module's parts use these methods too.
fn Allocation.orders_text(edit self, now: Duration) -> Text {
  words = @orders(now).map(order => match order {
    :start(placement) => "start {placement.job}"
    :restart(placement) => "restart {placement.job} on {placement.nodes}"
    :save(job) => "save {job}"
    :check_save(job) => "check {job}"
    :stop(job) => "stop {job}"
  })

  words.join(", ")
}

// The job exits at the time of the last orders.
fn Allocation.end(edit self, job: JobId, code: Int) {
  @filed(job, @exited(job, :code(code), @tally.elapsed))
}

fn Allocation.node_time(self, job: JobId) -> Duration {
  account = @account(job)
  account.saved + account.lost + account.crashed + account.unsaved
}

fn Allocation.node_times(self) -> List<Duration> {
  List.filled_by(@jobs.size, job => @node_time(job))
}

// Answers each check that's ordered up to `end`, and returns the first other orders, with the time.
fn Allocation.check_until(edit self, end: Duration, has_changed: Bool) -> Text {
  var now = @tally.elapsed
  while now <= end {
    orders = @orders_text(now)
    if orders.is_empty() {
      now = @next_deadline(now) else forever
    } else if orders.split_text(", ").all(order => order.starts_with("check")) {
      for job in @running_jobs() { @save_checked(job, has_changed, now) }
    } else {
      return "{now.seconds() / 60}m: {orders}"
    }
  }

  "nothing"
}

test "a job is stopped once at its limit, and keeps its nodes until it's gone" {
  var allocation = Allocation.new([job(4, 10m), job(4, 10m)], hour)
  expect allocation.orders_text(0s) == "start 0" and allocation.next_deadline(0s) == 10m
  expect allocation.orders_text(10m) == "stop 0"
  expect allocation.orders_text(12m) == ""

  allocation.end(0, 0)
  expect allocation.orders_text(12m) == "start 1"
  expect allocation.outcomes[0] == :stopped(:limit)
}

test "a job that couldn't finish by the cutoff isn't started" {
  var allocation = Allocation.new([job(1, 58m + 1s), job(5, 1m), job(1, 58m)], hour)
  expect allocation.orders_text(0s) == "start 2"
  allocation.end(2, 0)
  expect allocation.orders_text(1m) == "" and allocation.is_over()
  expect allocation.outcomes == [:unfit(:too_long), :unfit(:too_wide), :finished]
}

test "a reservation allows for the grace period of the job that's in its way" {
  // The large job has to start by 48m. If it can't count on that, the last one needn't wait for it.
  is_in_time = each(true, false)
  first = job(2, if is_in_time { 47m } else { 47m + 1us })
  var allocation = Allocation.new([first, job(4, 10m), job(1, 50m)], hour)
  expect allocation.orders_text(0s) == if is_in_time { "start 0" } else { "start 0, start 2" }
}

test "nodes are used again while the last job's files are still being filed" {
  var allocation = Allocation.new([job(4, 10m), job(4, 10m)], hour)
  _ = allocation.orders(0s)
  expect allocation.exited(0, :code(0), 1m) == :finished
  expect allocation.orders_text(1m) == "start 1"

  allocation.end(1, 3)
  expect not allocation.is_over()
  allocation.filed(0, :finished)
  expect allocation.is_over() and allocation.outcomes == [:finished, :crashed("exit code 3")]
}

test "withheld nodes are the job's until they're restored, and nobody waits for them" {
  var allocation = Allocation.new([job(2, 10m), job(4, 10m), job(2, 40m), job(2, 5m)], hour)
  expect allocation.orders_text(0s) == "start 0, start 3"
  allocation.withhold(0)
  allocation.filed(0, allocation.exited(0, :code(0), 1m))
  allocation.end(3, 0)
  expect allocation.orders_text(1m) == "start 2"

  allocation.filed(2, allocation.exited(2, :code(0), 3m))
  expect allocation.orders_text(3m) == "" and allocation.is_over() and allocation.node_time(0) == 6m

  allocation.restore(0, 4m)
  expect allocation.orders_text(4m) == "start 1"
  allocation.filed(1, allocation.exited(1, :code(0), 5m))
  expect allocation.node_time(0) == 8m
}

test "the work that matters most is saved, one job at a time, and the rest is cut off" {
  urgent = Job { ..saver(1, 2h), priority: 3 }
  var allocation = Allocation.new([saver(1, 2h), saver(2, 2h), urgent], hour)
  _ = allocation.orders(0s)
  expect allocation.next_deadline(0s) == 47m and allocation.orders_text(47m) == "save 2"

  expect allocation.exited(2, :code(75), 49m) == :saved and allocation.orders_text(50m) == ""
  allocation.filed(2, :saved)
  expect allocation.orders_text(51m) == "save 1"

  allocation.end(1, 75)
  expect allocation.orders_text(55m) == "" and allocation.orders_text(58m) == "stop 0"
  allocation.end(0, 75)
  expect allocation.outcomes == [:stopped(:cutoff), :saved, :saved]
}

test "a job that started later has less to lose" {
  jobs = [job(2, 40m), saver(2, 2h), saver(2, 2h)]
  var allocation = Allocation.new(jobs, Terms { ..hour, save_window: 4m })
  _ = allocation.orders(0s)
  allocation.end(0, 0)
  expect allocation.orders_text(30m) == "start 2" and allocation.orders_text(53m) == "save 1"
}

test "a job whose limit ends by the cutoff is left to finish" {
  var allocation = Allocation.new([saver(1, 58m)], hour)
  _ = allocation.orders(0s)
  expect allocation.orders_text(54m) == "" and allocation.orders_text(58m) == "stop 0"
}

test "a job may finish instead of saving, unless it was sent a signal" {
  is_signaled = each(true, false)
  asked = Job { ..saver(1, 2h), save_signal: if is_signaled { :term } else { none } }
  var allocation = Allocation.new([asked], hour)
  _ = allocation.orders(0s)
  expect allocation.orders_text(53m) == "save 0"
  allocation.end(0, 0)
  expect allocation.outcomes[0] == if is_signaled { :unconfirmed } else { :finished }
}

test "once the saves have begun, only jobs that can finish are started" {
  var allocation = Allocation.new([saver(4, 2h), saver(1, 2h), saver(1, 2m)], hour)
  _ = allocation.orders(0s)
  expect allocation.orders_text(53m) == "save 0"
  allocation.end(0, 75)
  expect allocation.orders_text(55m) == "start 2"
}

test "a job that could neither finish nor save isn't started" {
  huge = Job { ..job(1, 2h), save_size: each(360_001, Int.max_value()) }
  var allocation = Allocation.new([huge], hour)
  expect allocation.orders_text(0s) == "" and allocation.outcomes == [:unfit(:save_too_long)]
}

test "winding up saves every job that can, stops the rest, and trusts no exit with 0" {
  var allocation = Allocation.new([saver(2, 20m), saver(1, 20m), job(1, 20m), job(1, 1m)], hour)
  _ = allocation.orders(0s)
  allocation.wind_up()
  expect allocation.orders_text(5m) == "stop 2, save 0"

  allocation.end(1, 0)
  allocation.end(2, 0)
  allocation.end(0, 75)
  expect allocation.orders_text(6m) == "" and allocation.is_over()
  expect allocation.outcomes
    == [:saved, :stopped(:interruption), :stopped(:interruption), :not_started]
}

test "idle time is put down to a reservation, to jobs that don't fit, or to an empty line" {
  has_long_job = each(true, false)
  var jobs: List<Job> = [job(3, 10m), job(2, 10m)]
  if has_long_job { jobs.push(job(1, 2h)) }
  var allocation = Allocation.new(jobs, hour)
  _ = allocation.orders(0s)
  allocation.filed(0, allocation.exited(0, :code(0), 8m))
  _ = allocation.orders(8m)
  allocation.filed(1, allocation.exited(1, :code(0), 13m))

  rest = if has_long_job { NodeTime { no_fit: 5m } } else { NodeTime { no_jobs: 5m } }
  expect allocation.tally.nodes == [
    NodeTime { busy: 13m },
    NodeTime { busy: 13m },
    NodeTime { ..rest, busy: 8m },
    NodeTime { ..rest, reserved: 8m },
  ]
  expect allocation.node_times()[..2] == [24m, 10m]
}

type Width = Int where 1 <= it <= 5
type Minutes = Int where 1 <= it <= 90
type Writers = Int where 1 <= it <= 2
type Habit = cannot_save | saves_in_time | saves_slowly | ignores_requests
data Sample { nodes: Width, limit: Minutes, needs: Minutes, habit: Habit, ignores_term: Bool }

// A job as the machine sees it.
data FakeJob { nodes: List<Size>, exits_at: Duration, code: Int = 0, is_saving: Bool = false }

fn FakeJob.exit_by(edit self, time: Duration, code: Int) {
  if time < @exits_at { self = FakeJob { ..self, exits_at: time, code } }
}

// Like the worker, this only wakes when a job exits or at the deadline that it was given.
test "whatever the jobs do, nodes and storage aren't overbooked, and it all ends in time" (
  samples: List<Sample>,
  writers: Writers,
) {
  jobs = samples.map(sample => {
    limit = sample.limit * 1m
    if sample.habit is :cannot_save { job(sample.nodes, limit) } else { saver(sample.nodes, limit) }
  })

  var allocation = Allocation.new(jobs, Terms { ..hour, writers })
  var running = Map<JobId, FakeJob>(), started = Set<JobId>(), now = 0s, busy = 0s
  loop {
    var has_news = false
    for order in allocation.orders(now) {
      match order {
        :start(Placement { job: id, nodes }) => {
          expect started.add(id) and nodes.size == samples[id].nodes
          expect running.all((_, other) => not other.nodes.any(node => nodes.has(node)))
          expect samples[id].habit is not :cannot_save or now + jobs[id].limit <= 58m
          running[id] = FakeJob { nodes, exits_at: now + samples[id].needs * 1m }
        }
        :restart(_) => panic("none of these jobs has a save_every")
        :save(id) => {
          running[id].is_saving = true
          expect now >= 47m and running.count((_, other) => other.is_saving) <= writers
          if samples[id].habit is :saves_in_time { running[id].exit_by(now + 3m, 75) }
          if samples[id].habit is :saves_slowly { running[id].exit_by(now + 9m, 75) }
        }
        :check_save(id) => {
          allocation.save_checked(id, samples[id].habit is :saves_slowly, now)
          has_news = true
        }
        :stop(id) => running[id].exit_by(if samples[id].ignores_term { now + 1m } else { now }, 0)
      }
    }

    if allocation.is_over() { break }
    if has_news { continue }

    next_exit = running.map((_, fake) => fake.exits_at).min() else panic("it isn't over")
    next = min(next_exit, allocation.next_deadline(now) else forever)
    busy += (next - now) * running.values().sum(fake => fake.nodes.size)
    now = next
    for id, fake in copy running {
      if fake.exits_at == now {
        running.swap_remove(id)
        allocation.filed(id, allocation.exited(id, :code(fake.code), now))
      }
    }
  }

  expect running.is_empty() and now <= 59m
  for id, sample in samples {
    outcome = allocation.outcomes[id]
    expect started.has(id) == (outcome is not (:not_started | :unfit(_)))
    if outcome is :finished { expect sample.needs <= sample.limit }
    if sample.habit is :saves_in_time { expect outcome != :stopped(:stalled_save) }
  }

  expect allocation.node_times().sum(time => time.micros()) == busy.micros()
  expect allocation.tally.nodes.sum(node => node.idle().micros()) == (now * 4 - busy).micros()
}

type Kilobytes = Int where 1 <= it <= 200
type Quarters = Int where 1 <= it <= 4

// `uses` is how much of its turn the job takes, up to when its files are in place.
data Saver { size: Kilobytes, priority: Width, uses: Quarters }

test "if the turns just fit in the window and each is kept to, every save is made in time" (
  drawn: List<Saver>,
  writers: Width,
) {
  savers = drawn.first_items(8)
  turns = savers.map(sample => 1m + sample.size * writers * 1500ms)  // as the README says
  longest = turns.max() else 1m
  save_window = (turns.sum(turn => turn.micros()) * 1us + longest * (writers - 1)) / writers
  jobs = savers.map(sample => {
    Job { ..job(1, 9h), save_size: sample.size * 1000, priority: sample.priority }
  })

  terms = Terms { ..hour, node_count: 8, length: 6h, writers, save_window }
  var allocation = Allocation.new(jobs, terms), save_ends = Map<JobId, Duration>(), now = 0s
  loop {
    for order in allocation.orders(now) {
      expect order is :start(_) | :save(_)
      if order is :save(id) { save_ends[id] = now + turns[id] * savers[id].uses / 4 }
    }

    expect save_ends.size <= writers
    if allocation.is_over() { break }

    now = min(save_ends.values().min() else forever, allocation.next_deadline(now) else forever)
    for id, end in copy save_ends {
      if end == now {
        save_ends.swap_remove(id)
        allocation.filed(id, allocation.exited(id, :code(75), now))
      }
    }
  }

  expect allocation.outcomes.all(outcome => outcome is :saved) and now <= 5h + 57m
}
