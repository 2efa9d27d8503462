import ./fixtures { hour, job, saver }
import ./tally { NodeTime }

// The tests of this module's parts use these methods too.
fn Allocation.orders_text(edit self, now: Duration) -> Text {
  words = @orders(now).map(order => match order {
    :start(placement) => "start {placement.job}"
    :restart(placement) => "restart {placement.job} on {placement.nodes}"
    :save(job) => "save {job}"
    :check_save(job) => "check {job}"
    :stop(job) => "stop {job}"
  })

  words.join(", ")
}

// The job exits at the time of the last orders.
fn Allocation.end(edit self, job: JobId, code: Int) {
  @filed(job, @exited(job, :code(code), @tally.elapsed))
}

fn Allocation.node_time(self, job: JobId) -> Duration {
  account = @account(job)
  account.saved + account.lost + account.crashed + account.unsaved
}

fn Allocation.node_times(self) -> List<Duration> {
  List.filled_by(@jobs.size, job => @node_time(job))
}

// Answers each check that's ordered up to `end`, and returns the first other orders, with the time.
fn Allocation.check_until(edit self, end: Duration, has_changed: Bool) -> Text {
  var now = @tally.elapsed
  while now <= end {
    orders = @orders_text(now)
    if orders.is_empty() {
      now = @next_deadline(now) else forever
    } else if orders.split_text(", ").all(order => order.starts_with("check")) {
      for job in @running_jobs() { @save_checked(job, has_changed, now) }
    } else {
      return "{now.seconds() / 60}m: {orders}"
    }
  }

  "nothing"
}

// Returns the reserved job, and the time by which the others' stated limits free enough nodes.
pub fn reservation(allocation: Allocation, now: Duration) -> (JobId, Duration)? {
  Allocation { line, nodes, .. } = allocation
  reserved = line.waiting[try line.find_reserved(nodes, now)]
  (reserved.job, nodes.first_time_free(reserved.nodes, now, reserved.latest_start))
}

pub fn kind_of_turn(allocation: Allocation, id: JobId) -> SaveKind {
  allocation.storage.turns[id].kind
}

test "a job is stopped once at its limit, and keeps its nodes until it's gone" {
  var allocation = Allocation.new([job(4, 10m), job(4, 10m)], hour)
  expect allocation.orders_text(0s) == "start 0" and allocation.next_deadline(0s) == 10m
  expect allocation.orders_text(10m) == "stop 0"
  expect allocation.orders_text(12m) == ""

  allocation.end(0, 0)
  expect allocation.orders_text(12m) == "start 1"
  expect allocation.outcomes[0] == :stopped(:limit)
}

test "a job that couldn't finish by the cutoff isn't started" {
  var allocation = Allocation.new([job(1, 58m + 1s), job(5, 1m), job(1, 58m)], hour)
  expect allocation.orders_text(0s) == "start 2"
  allocation.end(2, 0)
  expect allocation.orders_text(1m) == "" and allocation.is_over()
  expect allocation.outcomes == [:unfit(:too_long), :unfit(:too_wide), :finished]
}

test "a reservation allows for the grace period of the job that's in its way" {
  // The large job has to start by 48m. If it can't count on that, the last one needn't wait for it.
  is_in_time = each(true, false)
  first = job(2, if is_in_time { 47m } else { 47m + 1us })
  var allocation = Allocation.new([first, job(4, 10m), job(1, 50m)], hour)
  expect allocation.orders_text(0s) == if is_in_time { "start 0" } else { "start 0, start 2" }
}

test "nodes are used again while the last job's files are still being filed" {
  var allocation = Allocation.new([job(4, 10m), job(4, 10m)], hour)
  _ = allocation.orders(0s)
  expect allocation.exited(0, :code(0), 1m) == :finished
  expect allocation.orders_text(1m) == "start 1"

  allocation.end(1, 3)
  expect not allocation.is_over()
  allocation.filed(0, :finished)
  expect allocation.is_over() and allocation.outcomes == [:finished, :crashed("exit code 3")]
}

test "withheld nodes are the job's until they're restored, and nobody waits for them" {
  var allocation = Allocation.new([job(2, 10m), job(4, 10m), job(2, 40m), job(2, 5m)], hour)
  expect allocation.orders_text(0s) == "start 0, start 3"
  allocation.withhold(0)
  allocation.filed(0, allocation.exited(0, :code(0), 1m))
  allocation.end(3, 0)
  expect allocation.orders_text(1m) == "start 2"

  allocation.filed(2, allocation.exited(2, :code(0), 3m))
  expect allocation.orders_text(3m) == "" and allocation.is_over() and allocation.node_time(0) == 6m

  allocation.restore(0, 4m)
  expect allocation.orders_text(4m) == "start 1"
  allocation.filed(1, allocation.exited(1, :code(0), 5m))
  expect allocation.node_time(0) == 8m
}

test "the work that matters most is saved, one job at a time, and the rest is cut off" {
  urgent = Job { ..saver(1, 2h), priority: 3 }
  var allocation = Allocation.new([saver(1, 2h), saver(2, 2h), urgent], hour)
  _ = allocation.orders(0s)
  expect allocation.next_deadline(0s) == 47m and allocation.orders_text(47m) == "save 2"

  expect allocation.exited(2, :code(75), 49m) == :saved and allocation.orders_text(50m) == ""
  allocation.filed(2, :saved)
  expect allocation.orders_text(51m) == "save 1"

  allocation.end(1, 75)
  expect allocation.orders_text(55m) == "" and allocation.orders_text(58m) == "stop 0"
  allocation.end(0, 75)
  expect allocation.outcomes == [:stopped(:cutoff), :saved, :saved]
}

test "a job that started later has less to lose" {
  jobs = [job(2, 40m), saver(2, 2h), saver(2, 2h)]
  var allocation = Allocation.new(jobs, Terms { ..hour, save_window: 4m })
  _ = allocation.orders(0s)
  allocation.end(0, 0)
  expect allocation.orders_text(30m) == "start 2" and allocation.orders_text(53m) == "save 1"
}

test "a job whose limit ends by the cutoff is left to finish" {
  var allocation = Allocation.new([saver(1, 58m)], hour)
  _ = allocation.orders(0s)
  expect allocation.orders_text(54m) == "" and allocation.orders_text(58m) == "stop 0"
}

test "a job may finish instead of saving, unless it was sent a signal" {
  is_signaled = each(true, false)
  asked = Job { ..saver(1, 2h), save_signal: if is_signaled { :term } else { none } }
  var allocation = Allocation.new([asked], hour)
  _ = allocation.orders(0s)
  expect allocation.orders_text(53m) == "save 0"
  allocation.end(0, 0)
  expect allocation.outcomes[0] == if is_signaled { :unconfirmed } else { :finished }
}

test "once the saves have begun, only jobs that can finish are started" {
  var allocation = Allocation.new([saver(4, 2h), saver(1, 2h), saver(1, 2m)], hour)
  _ = allocation.orders(0s)
  expect allocation.orders_text(53m) == "save 0"
  allocation.end(0, 75)
  expect allocation.orders_text(55m) == "start 2"
}

test "a job that could neither finish nor save isn't started" {
  huge = Job { ..job(1, 2h), save_size: each(360_001, Int.max_value()) }
  var allocation = Allocation.new([huge], hour)
  expect allocation.orders_text(0s) == "" and allocation.outcomes == [:unfit(:save_too_long)]
}

test "a warning saves every job that can, stops the rest, and trusts no exit with 0" {
  var allocation = Allocation.new([saver(2, 20m), saver(1, 20m), job(1, 20m), job(1, 1m)], hour)
  _ = allocation.orders(0s)
  allocation.warn()
  expect allocation.orders_text(5m) == "stop 2, save 0"

  allocation.end(1, 0)
  allocation.end(2, 0)
  allocation.end(0, 75)
  expect allocation.orders_text(6m) == "" and allocation.is_over()
  expect allocation.outcomes
    == [:saved, :stopped(:interruption), :stopped(:interruption), :not_started]
}

test "idle time is put down to a reservation, to jobs that don't fit, or to an empty line" {
  has_long_job = each(true, false)
  var jobs: List<Job> = [job(3, 10m), job(2, 10m)]
  if has_long_job { jobs.push(job(1, 2h)) }
  var allocation = Allocation.new(jobs, hour)
  _ = allocation.orders(0s)
  allocation.filed(0, allocation.exited(0, :code(0), 8m))
  _ = allocation.orders(8m)
  allocation.filed(1, allocation.exited(1, :code(0), 13m))

  rest = if has_long_job { NodeTime { no_fit: 5m } } else { NodeTime { no_jobs: 5m } }
  expect allocation.tally.nodes == [
    NodeTime { busy: 13m },
    NodeTime { busy: 13m },
    NodeTime { ..rest, busy: 8m },
    NodeTime { ..rest, reserved: 8m },
  ]
  expect allocation.node_times()[..2] == [24m, 10m]
}
