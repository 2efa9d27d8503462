import ./jobs { Count }
import ./tally { NodeTime }

// The cutoff is at 58m, and the saves are made between 47m and 57m.
const hour = Terms {
  node_count: 4,
  length: 1h,
  grace: 1m,
  bandwidth: 1000,
  writers: 1,
  save_delay: 1m,
  save_window: 10m,
}

fn job(nodes: Count, limit: Duration) -> Job { Job { name: "job", nodes, limit, command: "true" } }

// Its save gets a turn of 4m.
fn saver(nodes: Count, limit: Duration) -> Job { Job { ..job(nodes, limit), save_size: 120_000 } }

fn long(nodes: Count, limit: Duration, save_every: Duration) -> Job {
  Job { ..saver(nodes, limit), save_every }
}

fn Allocation.orders_text(edit self, now: Duration) -> Text {
  words = @orders(now).map(order => match order {
    :start(placement) => "start {placement.job}"
    :restart(placement) => "restart {placement.job} on {placement.nodes}"
    :save(job) => "save {job}"
    :check_save(job) => "check {job}"
    :stop(job) => "stop {job}"
  })

  words.join(", ")
}

// The job exits at the time of the last orders.
fn Allocation.end(edit self, job: JobId, code: Int) {
  @filed(job, @exited(job, :code(code), @tally.elapsed))
}

fn Allocation.node_time(self, job: JobId) -> Duration {
  account = @account(job)
  account.saved + account.lost + account.crashed + account.unsaved
}

fn Allocation.node_times(self) -> List<Duration> {
  List.filled_by(@jobs.size, job => @node_time(job))
}

test "a job is stopped once at its limit, and keeps its nodes until it's gone" {
  var allocation = Allocation.new([job(4, 10m), job(4, 10m)], hour)
  expect allocation.orders_text(0s) == "start 0" and allocation.next_deadline(0s) == 10m
  expect allocation.orders_text(10m) == "stop 0"
  expect allocation.orders_text(12m) == ""

  allocation.end(0, 0)
  expect allocation.orders_text(12m) == "start 1"
  expect allocation.outcomes[0] == :stopped(:limit)
}

test "a job that couldn't finish by the cutoff isn't started" {
  var allocation = Allocation.new([job(1, 58m + 1s), job(5, 1m), job(1, 58m)], hour)
  expect allocation.orders_text(0s) == "start 2"
  allocation.end(2, 0)
  expect allocation.orders_text(1m) == "" and allocation.is_over()
  expect allocation.outcomes == [:unfit(:too_long), :unfit(:too_wide), :finished]
}

test "a reservation allows for the grace period of the job that's in its way" {
  // The large job has to start by 48m. If it can't count on that, the last one needn't wait for it.
  is_in_time = each(true, false)
  first = job(2, if is_in_time { 47m } else { 47m + 1us })
  var allocation = Allocation.new([first, job(4, 10m), job(1, 50m)], hour)
  expect allocation.orders_text(0s) == if is_in_time { "start 0" } else { "start 0, start 2" }
}

test "nodes are used again while the last job's files are still being filed" {
  var allocation = Allocation.new([job(4, 10m), job(4, 10m)], hour)
  _ = allocation.orders(0s)
  expect allocation.exited(0, :code(0), 1m) == :finished
  expect allocation.orders_text(1m) == "start 1"

  allocation.end(1, 3)
  expect not allocation.is_over()
  allocation.filed(0, :finished)
  expect allocation.is_over() and allocation.outcomes == [:finished, :crashed("exit code 3")]
}

test "withheld nodes are the job's until they're restored, and nobody waits for them" {
  var allocation = Allocation.new([job(2, 10m), job(4, 10m), job(2, 40m), job(2, 5m)], hour)
  expect allocation.orders_text(0s) == "start 0, start 3"
  allocation.withhold(0)
  allocation.filed(0, allocation.exited(0, :code(0), 1m))
  allocation.end(3, 0)
  expect allocation.orders_text(1m) == "start 2"

  allocation.filed(2, allocation.exited(2, :code(0), 3m))
  expect allocation.orders_text(3m) == "" and allocation.is_over() and allocation.node_time(0) == 6m

  allocation.restore(0, 4m)
  expect allocation.orders_text(4m) == "start 1"
  allocation.filed(1, allocation.exited(1, :code(0), 5m))
  expect allocation.node_time(0) == 8m
}

test "the work that matters most is saved, one job at a time, and the rest is cut off" {
  urgent = Job { ..saver(1, 2h), priority: 3 }
  var allocation = Allocation.new([saver(1, 2h), saver(2, 2h), urgent], hour)
  _ = allocation.orders(0s)
  expect allocation.next_deadline(0s) == 47m and allocation.orders_text(47m) == "save 2"

  expect allocation.exited(2, :code(75), 49m) == :saved and allocation.orders_text(50m) == ""
  allocation.filed(2, :saved)
  expect allocation.orders_text(51m) == "save 1"

  allocation.end(1, 75)
  expect allocation.orders_text(55m) == "" and allocation.orders_text(58m) == "stop 0"
  allocation.end(0, 75)
  expect allocation.outcomes == [:stopped(:cutoff), :saved, :saved]
}

test "a job that started later has less to lose" {
  jobs = [job(2, 40m), saver(2, 2h), saver(2, 2h)]
  var allocation = Allocation.new(jobs, Terms { ..hour, save_window: 4m })
  _ = allocation.orders(0s)
  allocation.end(0, 0)
  expect allocation.orders_text(30m) == "start 2" and allocation.orders_text(53m) == "save 1"
}

test "a job whose limit ends by the cutoff is left to finish" {
  var allocation = Allocation.new([saver(1, 58m)], hour)
  _ = allocation.orders(0s)
  expect allocation.orders_text(54m) == "" and allocation.orders_text(58m) == "stop 0"
}

test "a job may finish instead of saving, unless it was sent a signal" {
  is_signaled = each(true, false)
  asked = Job { ..saver(1, 2h), save_signal: if is_signaled { :term } else { none } }
  var allocation = Allocation.new([asked], hour)
  _ = allocation.orders(0s)
  expect allocation.orders_text(53m) == "save 0"
  allocation.end(0, 0)
  expect allocation.outcomes[0] == if is_signaled { :unconfirmed } else { :finished }
}

test "once the saves have begun, only jobs that can finish are started" {
  var allocation = Allocation.new([saver(4, 2h), saver(1, 2h), saver(1, 2m)], hour)
  _ = allocation.orders(0s)
  expect allocation.orders_text(53m) == "save 0"
  allocation.end(0, 75)
  expect allocation.orders_text(55m) == "start 2"
}

test "a job that could neither finish nor save isn't started" {
  huge = Job { ..job(1, 2h), save_size: each(360_001, Int.max_value()) }
  var allocation = Allocation.new([huge], hour)
  expect allocation.orders_text(0s) == "" and allocation.outcomes == [:unfit(:save_too_long)]
}

test "a save that outlasts its turn goes on while it's being written, and is stopped otherwise" {
  var allocation = Allocation.new([saver(2, 2h), saver(1, 2h)], hour)
  _ = allocation.orders(0s)
  expect allocation.orders_text(49m) == "save 0" and allocation.next_deadline(49m) == 53m
  expect allocation.orders_text(53m) == "check 0"

  has_changed = each(true, false)
  allocation.save_checked(0, has_changed, 53m)
  expect allocation.orders_text(53m) == if has_changed { "" } else { "stop 0" }

  allocation.end(0, if has_changed { 75 } else { 1 })
  expect allocation.orders_text(54m) == "save 1"
  expect allocation.outcomes[0] == if has_changed { :saved } else { :stopped(:stalled_save) }
}

test "a save that's in nobody's way has until the cutoff" {
  var allocation = Allocation.new([saver(1, 2h)], hour)
  _ = allocation.orders(0s)
  expect allocation.orders_text(53m) == "save 0" and allocation.orders_text(57m) == "check 0"
  allocation.save_checked(0, false, 57m)
  expect allocation.orders_text(57m) == "" and allocation.orders_text(58m) == "stop 0"
}

test "a check that comes back after its job has exited is ignored" {
  var allocation = Allocation.new([saver(1, 2h)], hour)
  _ = allocation.orders(0s)
  expect allocation.orders_text(53m) == "save 0" and allocation.orders_text(57m) == "check 0"
  allocation.end(0, 75)
  allocation.save_checked(0, each(true, false), 57m)
  expect allocation.orders_text(57m) == "" and allocation.outcomes == [:saved]
}

test "winding up saves every job that can, stops the rest, and trusts no exit with 0" {
  var allocation = Allocation.new([saver(2, 20m), saver(1, 20m), job(1, 20m), job(1, 1m)], hour)
  _ = allocation.orders(0s)
  allocation.wind_up()
  expect allocation.orders_text(5m) == "stop 2, save 0"

  allocation.end(1, 0)
  allocation.end(2, 0)
  allocation.end(0, 75)
  expect allocation.orders_text(6m) == "" and allocation.is_over()
  expect allocation.outcomes
    == [:saved, :stopped(:interruption), :stopped(:interruption), :not_started]
}

test "winding up doesn't wait for a stalled save" {
  var allocation = Allocation.new([saver(1, 2h)], hour)
  _ = allocation.orders(0s)
  allocation.wind_up()
  expect allocation.orders_text(5m) == "save 0" and allocation.orders_text(9m) == "check 0"
  allocation.save_checked(0, false, 9m)
  expect allocation.orders_text(9m) == "stop 0"
}

test "idle time is put down to a reservation, to jobs that don't fit, or to an empty line" {
  has_long_job = each(true, false)
  var jobs: List<Job> = [job(3, 10m), job(2, 10m)]
  if has_long_job { jobs.push(job(1, 2h)) }
  var allocation = Allocation.new(jobs, hour)
  _ = allocation.orders(0s)
  allocation.filed(0, allocation.exited(0, :code(0), 8m))
  _ = allocation.orders(8m)
  allocation.filed(1, allocation.exited(1, :code(0), 13m))

  rest = if has_long_job { NodeTime { no_fit: 5m } } else { NodeTime { no_jobs: 5m } }
  expect allocation.tally.nodes == [
    NodeTime { busy: 13m },
    NodeTime { busy: 13m },
    NodeTime { ..rest, busy: 8m },
    NodeTime { ..rest, reserved: 8m },
  ]
  expect allocation.node_times()[..2] == [24m, 10m]
}

test "a job keeps its nodes through a routine save, and starts again once that's in place" {
  var allocation = Allocation.new([job(1, 5m), long(3, 2h, 10m), job(3, 1m)], hour)
  expect allocation.orders_text(0s) == "start 0, start 1"
  allocation.end(0, 0)
  expect allocation.next_deadline(0s) == 10m and allocation.orders_text(10m) == "save 1"

  expect allocation.exited(1, :code(75), 11m) == :saved and allocation.orders_text(12m) == ""
  allocation.filed(1, :saved)
  expect allocation.orders_text(12m) == "restart 1 on [1, 2, 3]"
  expect allocation.next_deadline(12m) == 22m
}

test "no job is asked for a routine save until it has run for a turn's length" {
  var allocation = Allocation.new([long(1, 2h, 1s)], hour)
  _ = allocation.orders(0s)
  expect allocation.orders_text(4m - 1us) == "" and allocation.next_deadline(4m - 1us) == 4m
  expect allocation.orders_text(4m) == "save 0"
}

test "routine saves wait for a writer, by unsaved work and then by the list's order" {
  jobs = [long(1, 2h, 10m), long(1, 2h, 10m), Job { ..long(1, 2h, 10m), priority: 2 }]
  var allocation = Allocation.new(jobs, hour)
  _ = allocation.orders(0s)
  expect allocation.orders_text(10m) == "save 2" and allocation.orders_text(11m) == ""
  allocation.end(2, 75)
  expect allocation.orders_text(11m) == "restart 2 on [2], save 0"
  allocation.end(0, 75)
  expect allocation.orders_text(12m) == "restart 0 on [0], save 1"
}

test "a routine save is put off if its turn would end after the window opens" {
  is_in_time = each(true, false)
  due = if is_in_time { 43m } else { 43m + 1us }
  var allocation = Allocation.new([long(1, 2h, due)], hour)
  _ = allocation.orders(0s)
  expect allocation.orders_text(due) == if is_in_time { "save 0" } else { "" }
}

test "a routine save is final if the window has opened, or the worker was told to stop" {
  var allocation = Allocation.new([long(4, 2h, 40m), job(4, 1m)], hour)
  _ = allocation.orders(0s)
  expect allocation.orders_text(40m) == "save 0"
  allocation.end(0, 75)
  if each(true, false) {
    expect allocation.orders_text(47m) == "start 1"
  } else {
    allocation.wind_up()
    expect allocation.orders_text(41m) == "" and allocation.is_over()
  }

  expect allocation.outcomes[0] == :saved
}

test "a job whose routine save can't be put in place gives up its nodes, and isn't tried again" {
  var allocation = Allocation.new([long(4, 2h, 10m), job(4, 1m)], hour)
  _ = allocation.orders(0s)
  expect allocation.orders_text(10m) == "save 0" and allocation.exited(0, :code(75), 11m) == :saved
  allocation.filed(0, :failed("the disk is full"))
  expect allocation.orders_text(12m) == "start 1" and allocation.account(0).unsaved == 48m
  allocation.end(1, 0)
  expect allocation.orders_text(13m) == "" and allocation.is_over()
}

test "a slow sync doesn't keep a job's nodes past its limit" {
  var allocation = Allocation.new([long(4, 30m, 10m), job(4, 1m)], hour)
  _ = allocation.orders(0s)
  expect allocation.orders_text(10m) == "save 0" and allocation.exited(0, :code(75), 11m) == :saved
  expect allocation.orders_text(25m) == "" and allocation.next_deadline(25m) == 30m
  expect allocation.orders_text(30m) == "start 1"
}

test "a job whose routine save was synced too late rejoins the line, if that succeeded" {
  var allocation = Allocation.new([long(4, 30m, 10m)], hour)
  _ = allocation.orders(0s)
  expect allocation.orders_text(10m) == "save 0" and allocation.exited(0, :code(75), 11m) == :saved
  expect allocation.orders_text(30m) == ""

  is_saved = each(true, false)
  allocation.filed(0, if is_saved { :saved } else { :failed("the disk is full") })
  expect allocation.orders_text(31m) == if is_saved { "start 0" } else { "" }
}

// The first job saves at 10m, and ignores any later request.
fn stopped_at_limit(jobs: [Job]) -> Allocation {
  var allocation = Allocation.new([long(4, 25m, 10m)] + jobs, hour)
  _ = allocation.orders(0s)
  expect allocation.orders_text(10m) == "save 0"
  allocation.end(0, 75)
  expect allocation.orders_text(10m) == "restart 0 on [0, 1, 2, 3]"
  expect allocation.orders_text(25m) == "stop 0"
  allocation
}

test "a job that's stopped at its limit goes to the back of the line if it has saved" {
  var allocation = stopped_at_limit([job(4, 5m)])
  allocation.end(0, 143)
  expect allocation.orders_text(25m) == "start 1" and allocation.outcomes[0] == :saved
  allocation.end(1, 0)
  expect allocation.orders_text(26m) == "start 0"

  // It has a fresh limit, and hasn't saved since it got these nodes.
  expect allocation.orders_text(51m) == "stop 0"
  allocation.end(0, 143)
  expect allocation.orders_text(51m) == "" and allocation.outcomes[0] == :stopped(:limit)
  account = allocation.account(0)
  expect (account.saved, account.lost, account.unsaved) == (40m, 60m, 100m)
}

test "a job doesn't rejoin the line until it's filed and its processes are gone" {
  var allocation = stopped_at_limit([])
  allocation.withhold(0)
  outcome = allocation.exited(0, :code(143), 25m)
  expect allocation.orders_text(25m) == "" and allocation.line.waiting.is_empty()
  allocation.filed(0, outcome)
  expect allocation.orders_text(26m) == "" and allocation.line.waiting.is_empty()
  allocation.restore(0, 27m)
  expect allocation.orders_text(27m) == "start 0"
}

test "a job doesn't start again while it may still have processes" {
  var allocation = Allocation.new([long(3, 30m, 10m), job(1, 25m), job(4, 5m), job(1, 40m)], hour)
  _ = allocation.orders(0s)
  expect allocation.orders_text(10m) == "save 0"
  allocation.withhold(0)
  allocation.end(0, 75)
  expect allocation.orders_text(11m) == ""

  // The large job can count on those nodes again, so the last one can't jump it.
  allocation.restore(0, 12m)
  allocation.end(1, 0)
  expect allocation.orders_text(12m) == "restart 0 on [0, 1, 2]"
}

test "a check that comes back after its job has started again is ignored" {
  var allocation = Allocation.new([long(1, 2h, 10m), saver(1, 2h)], hour)
  _ = allocation.orders(0s)
  expect allocation.orders_text(10m) == "save 0" and allocation.orders_text(14m) == "check 0"
  allocation.end(0, 75)
  expect allocation.orders_text(14m) == "restart 0 on [0]"
  allocation.save_checked(0, each(true, false), 15m)
  expect allocation.orders_text(15m) == "" and allocation.next_deadline(15m) == 24m
}

test "work that a routine save has kept doesn't count toward a final save" {
  jobs = [long(2, 2h, 40m), saver(1, 2h)]
  var allocation = Allocation.new(jobs, Terms { ..hour, save_window: 4m })
  _ = allocation.orders(0s)
  expect allocation.orders_text(40m) == "save 0"
  allocation.end(0, 75)
  expect allocation.orders_text(41m) == "restart 0 on [0, 1]"
  expect allocation.orders_text(53m) == "save 1"
}

test "a job saves before its limit, and starts again from the back of the line" {
  var allocation = Allocation.new([long(4, 20m, 1h), job(4, 5m)], hour)
  _ = allocation.orders(0s)
  expect allocation.next_deadline(0s) == 15m and allocation.orders_text(15m) == "save 0"

  expect allocation.exited(0, :code(75), 16m) == :saved and allocation.orders_text(16m) == "start 1"
  allocation.filed(0, :saved)
  expect allocation.orders_text(17m) == ""
  allocation.end(1, 0)
  expect allocation.orders_text(17m) == "start 0" and allocation.next_deadline(17m) == 32m
}

test "a job that ignores the request for its only save fails at its limit" {
  var allocation = Allocation.new([long(4, 20m, 1h)], hour)
  _ = allocation.orders(0s)
  expect allocation.orders_text(15m) == "save 0"
  expect allocation.orders_text(20m) == "stop 0, check 0"
  allocation.end(0, 143)
  expect allocation.orders_text(20m) == "" and allocation.outcomes == [:stopped(:limit)]
}

test "a routine save is put off for a limit save, but a shorter one behind it goes ahead" {
  small = Job { ..long(1, 2h, 12m), save_size: 40_000 }  // Its turn is 2m.
  var allocation = Allocation.new([long(1, 20m, 1h), long(2, 2h, 12m), small], hour)
  _ = allocation.orders(0s)
  expect allocation.orders_text(12m) == "save 2"
  allocation.end(2, 75)
  expect allocation.orders_text(13m) == "restart 2 on [3]"
  expect allocation.orders_text(15m) == "save 0"
  allocation.end(0, 75)
  expect allocation.orders_text(16m) == "start 0, save 1"
}

test "a limit save ends before the final saves, and doesn't bring them forward" {
  var allocation = Allocation.new([long(1, 58m, 1h), saver(1, 2h)], Terms { ..hour, writers: 2 })
  _ = allocation.orders(0s)

  // With two writers, each turn is 7m.
  expect allocation.next_deadline(0s) == 43m and allocation.orders_text(43m) == "save 0"
  expect allocation.orders_text(50m - 1us) == ""
    and allocation.orders_text(50m) == "save 1, check 0"
}

test "a limit save leaves room for the final save of a job that has yet to start" {
  huge = Job { ..saver(3, 2h), save_size: 360_000 }  // Its turn is the whole window.
  var allocation = Allocation.new([long(1, 51m, 1h), job(3, 50m), huge], hour)
  expect allocation.orders_text(0s) == "start 0, start 1"
  expect allocation.next_deadline(0s) == 42m and allocation.orders_text(42m) == "save 0"
}

test "a job waits to rejoin the line while a limit save has the room for its final save" {
  // With two writers, the turns are 10m and 4m. The window holds one long one and both short ones.
  large = Job { ..long(1, 58m, 1h), save_size: 180_000 }
  small = Job { ..saver(1, 2h), save_size: 60_000 }
  var allocation = Allocation.new([large, large, small, small], Terms { ..hour, writers: 2 })
  _ = allocation.orders(0s)
  expect allocation.next_deadline(0s) == 41m and allocation.orders_text(41m) == "save 0, save 1"
  allocation.end(0, 75)
  expect allocation.orders_text(42m) == ""
  allocation.end(1, 75)
  expect allocation.orders_text(43m) == "start 0, start 1"
}

// Answers each check that's ordered up to `end`, and returns the first other orders, with the time.
fn Allocation.check_until(edit self, end: Duration, has_changed: Bool) -> Text {
  var now = @tally.elapsed
  while now <= end {
    orders = @orders_text(now)
    if orders.is_empty() {
      now = @next_deadline(now) else forever
    } else if orders.split_text(", ").all(order => order.starts_with("check")) {
      for job in @running_jobs() { @save_checked(job, has_changed, now) }
    } else {
      return "{now.seconds() / 60}m: {orders}"
    }
  }

  "nothing"
}

test "the worker wakes in time for a limit save that has come to be worth more" {
  // At the start neither has done anything, and the first would have the only turn, at 6m.
  var allocation = Allocation.new([long(1, 11m, 1h), long(2, 10m, 1h)], hour)
  _ = allocation.orders(0s)
  expect allocation.check_until(1h, has_changed: true) == "5m: save 1"
}

test "a stalled routine save is stopped once a save of any kind is due, and no sooner" {
  (other, minute) = each((long(1, 2h, 23m), 23), (long(1, 30m, 1h), 25), (saver(1, 2h), 53))
  var allocation = Allocation.new([long(1, 2h, 10m), other], hour)
  _ = allocation.orders(0s)
  expect allocation.orders_text(10m) == "save 0"
  expect allocation.check_until(1h, has_changed: false) == "{minute}m: stop 0"

  allocation.end(0, 143)
  expect allocation.orders_text(minute * 1m) == "save 1"
  expect allocation.outcomes[0] == :stopped(:stalled_save)
}

test "a save that seemed to have stalled isn't stopped if it has begun to write" {
  var allocation = Allocation.new([long(1, 2h, 10m), long(1, 2h, 15m)], hour)
  _ = allocation.orders(0s)
  expect allocation.orders_text(10m) == "save 0"
  expect allocation.check_until(14m, has_changed: false) == "nothing"
  expect allocation.orders_text(15m) == "check 0"
  allocation.save_checked(0, true, 15m)
  expect allocation.orders_text(15m) == ""
}

test "a save that's still writing is stopped after three turns, for a limit or final save" {
  (other, result) = each(
    (long(1, 2h, 11m), "53m: stop 0"),  // Its routine save doesn't count, but its final one does.
    (long(1, 30m, 1h), "25m: stop 0"),
    (long(1, 26m, 1h), "22m: stop 0"),  // It has been waiting since 21m.
    (long(1, 25m, 1h), "25m: stop 1"),  // By 22m it's too late to help.
  )

  var allocation = Allocation.new([long(1, 2h, 10m), other], hour)
  _ = allocation.orders(0s)
  expect allocation.orders_text(10m) == "save 0"
  expect allocation.check_until(1h, has_changed: true).trim_suffix(", check 0") == result
}

test "one slow save is stopped for each that's waiting, and fails even if it then completes" {
  jobs = [long(1, 2h, 8m), long(1, 2h, 7m), long(1, 40m, 1h)]
  var allocation = Allocation.new(jobs, Terms { ..hour, writers: 2 })
  _ = allocation.orders(0s)
  expect allocation.orders_text(7m) == "save 1" and allocation.orders_text(8m) == "save 0"
  expect allocation.check_until(1h, has_changed: true) == "32m: stop 1"

  outcome = allocation.exited(1, :code(75), 32m)
  expect outcome == :saved and allocation.orders_text(32m) == ""
  allocation.filed(1, outcome)
  expect allocation.orders_text(33m) == "save 2"
  expect allocation.outcomes[1] == :stopped(:slow_save) and allocation.account(1).saved == 32m
}

const retry_once = Terms { ..hour, retries: 1 }

test "a job is tried again as often as is allowed, each time with a fresh limit" {
  retries = each(0..4)
  var allocation = Allocation.new([job(2, 10m)], Terms { ..hour, retries })
  for tries in 0..=retries {
    now = tries * 3m
    expect allocation.orders_text(now) == "start 0" and allocation.next_deadline(now) == now + 10m
    allocation.filed(0, allocation.exited(0, :signal(9), now + 3m))
    expect allocation.will_retry(0, now + 3m) == (tries < retries)
  }

  expect allocation.orders_text(15m) == "" and allocation.is_over()
  expect allocation.outcomes == [:crashed("killed by signal 9")]
  expect allocation.account(0).crashed == (retries + 1) * 6m
}

test "no waiting job takes a crashed one's nodes while it's being filed" {
  var allocation = Allocation.new([job(2, 30m), job(2, 5m), job(4, 5m), job(2, 5m)], retry_once)
  expect allocation.orders_text(0s) == "start 0, start 1"
  outcome = allocation.exited(1, :code(1), 1m)
  expect allocation.orders_text(1m) == ""
  allocation.filed(1, outcome)
  expect allocation.orders_text(2m) == "start 1" and allocation.account(1).crashed == 4m
}

test "a retry goes ahead of the reserved job, unless its fresh limit would delay that" {
  is_in_time = each(true, false)
  var allocation = Allocation.new([job(2, 12m), job(2, 10m), job(4, 5m), job(4, 5m)], retry_once)
  _ = allocation.orders(0s)
  allocation.end(1, 1)
  if is_in_time {
    expect allocation.orders_text(2m) == "start 1"
  } else {
    expect allocation.orders_text(2m + 1us) == ""
    allocation.end(0, 0)
    expect allocation.orders_text(3m) == "start 2"
    allocation.end(2, 0)
    expect allocation.orders_text(4m) == "start 1"
  }
}

test "a retry goes ahead of a large job that had no reservation" {
  var allocation = Allocation.new([job(1, 50m), job(4, 20m)], retry_once)
  _ = allocation.orders(0s)
  allocation.end(0, 1)
  expect allocation.orders_text(1m) == "start 0"
}

test "jobs that crash together are tried again in that order, after only the reserved one" {
  var allocation = Allocation.new(List.filled(6, job(1, 10m)), retry_once)
  _ = allocation.orders(0s)
  for id in [2, 0, 3, 1] { allocation.end(id, 1) }
  expect allocation.orders_text(1m) == "start 4, start 2, start 0, start 3"
  allocation.end(4, 0)
  expect allocation.orders_text(2m) == "start 1"
}

test "a retry needs time to finish or to save" {
  (crasher, latest) = each((job(1, 50m), 8m), (saver(1, 2h), 47m))
  is_in_time = each(true, false)
  now = if is_in_time { latest } else { latest + 1us }
  var allocation = Allocation.new([crasher], retry_once)
  _ = allocation.orders(0s)
  allocation.filed(0, allocation.exited(0, :code(1), each(latest, now)))
  expect allocation.will_retry(0, now) == is_in_time
  expect allocation.orders_text(now) == if is_in_time { "start 0" } else { "" }
  expect allocation.outcomes == [:crashed("exit code 1")]
}

test "nothing is tried again once the worker has been told to stop" {
  var allocation = Allocation.new([job(1, 10m), job(1, 10m)], retry_once)
  _ = allocation.orders(0s)
  allocation.end(0, 1)
  allocation.wind_up()
  allocation.end(1, 1)
  expect not allocation.will_retry(0, 1m) and allocation.orders_text(1m) == ""
  expect allocation.outcomes == [:crashed("exit code 1"), :stopped(:interruption)]
}

test "no other failure is tried again" {
  var allocation = Allocation.new(List.filled(3, job(1, 10m)), retry_once)
  _ = allocation.orders(0s)
  allocation.filed(0, allocation.exited(0, :error("sh can't be run"), 0s))
  _ = allocation.exited(1, :code(1), 1m)
  allocation.filed(1, :failed("its draft can't be removed"))
  expect allocation.orders_text(2m) == "" and allocation.orders_text(10m) == "stop 2"
  allocation.end(2, 143)
  expect allocation.orders_text(10m) == "" and allocation.nodes.free_count() == 4
}

test "an unasked 75 is tried again if it left no save, and is final if it did" {
  var allocation = Allocation.new([Job { ..long(1, 20m, 1h), save_signal: :term }], retry_once)
  _ = allocation.orders(0s)
  expect allocation.exited(0, :code(75), 1m) == :may_have_saved(none)
  now = each(2m, 20m)
  expect allocation.orders_text(now) == ""

  is_saved = each(true, false)
  allocation.filed(0, if is_saved { :saved } else { :crashed("exit code 75") })
  expect allocation.orders_text(now) == if is_saved { "" } else { "start 0" }
}

test "a crashed job that's slow to be filed isn't asked to save, and loses its nodes at its limit" {
  var allocation = Allocation.new([long(4, 20m, 1h), job(4, 5m)], retry_once)
  _ = allocation.orders(0s)
  outcome = allocation.exited(0, :code(1), 1m)
  expect allocation.orders_text(15m) == "" and allocation.next_deadline(15m) == 20m
  expect allocation.orders_text(20m) == "start 1"
  allocation.filed(0, outcome)
  allocation.end(1, 0)
  expect allocation.orders_text(21m) == "start 0"
}

test "a job isn't tried again while it may still have processes, and the rest go on" {
  var allocation = Allocation.new([job(1, 10m), job(3, 10m), job(3, 10m)], retry_once)
  _ = allocation.orders(0s)
  allocation.withhold(0)
  allocation.end(0, 1)
  allocation.end(1, 0)
  expect allocation.orders_text(1m) == "start 2"
  allocation.restore(0, 2m)
  expect allocation.orders_text(2m) == "start 0" and allocation.account(0).crashed == 2m
}

test "starting again after a save neither uses a retry nor gives one back" {
  (crasher, again) = each((long(1, 2h, 15m), "restart 0 on [0]"), (long(1, 20m, 1h), "start 0"))
  var allocation = Allocation.new([crasher], retry_once)
  _ = allocation.orders(0s)
  for now in [15m, 30m] {
    expect allocation.orders_text(now) == "save 0"
    allocation.end(0, 75)
    expect allocation.orders_text(now) == again
    allocation.end(0, 1)
    expect allocation.orders_text(now) == if now == 15m { "start 0" } else { "" }
  }
}

test "a retry waits while a limit save has the room for its final save" {
  // With two writers, the turns are 10m and 4m. The window holds one long one and both short ones.
  large = Job { ..long(1, 58m, 1h), save_size: 180_000 }
  small = Job { ..saver(1, 2h), save_size: 60_000 }
  var allocation = Allocation.new([large, large, small, small], Terms { ..retry_once, writers: 2 })
  _ = allocation.orders(0s)
  expect allocation.orders_text(41m) == "save 0, save 1"
  allocation.end(0, 1)
  expect allocation.orders_text(42m) == ""
  allocation.end(1, 75)
  expect allocation.orders_text(43m) == "start 0, start 1"
}

type Width = Int where 1 <= it <= 5
type Minutes = Int where 1 <= it <= 90
type Writers = Int where 1 <= it <= 2
type Habit = cannot_save | saves_in_time | saves_slowly | ignores_requests
data Sample { nodes: Width, limit: Minutes, needs: Minutes, habit: Habit, ignores_term: Bool }

// A job as the machine sees it.
data FakeJob { nodes: List<Size>, exits_at: Duration, code: Int = 0, is_saving: Bool = false }

fn FakeJob.exit_by(edit self, time: Duration, code: Int) {
  if time < @exits_at { self = FakeJob { ..self, exits_at: time, code } }
}

// Like the worker, this only wakes when a job exits or at the deadline that it was given.
test "whatever the jobs do, nodes and storage aren't overbooked, and it all ends in time" (
  samples: List<Sample>,
  writers: Writers,
) {
  jobs = samples.map(sample => {
    limit = sample.limit * 1m
    if sample.habit is :cannot_save { job(sample.nodes, limit) } else { saver(sample.nodes, limit) }
  })

  var allocation = Allocation.new(jobs, Terms { ..hour, writers })
  var running = Map<JobId, FakeJob>(), started = Set<JobId>(), now = 0s, busy = 0s
  loop {
    var has_news = false
    for order in allocation.orders(now) {
      match order {
        :start(Placement { job: id, nodes }) => {
          expect started.add(id) and nodes.size == samples[id].nodes
          expect running.all((_, other) => not other.nodes.any(node => nodes.has(node)))
          expect samples[id].habit is not :cannot_save or now + jobs[id].limit <= 58m
          running[id] = FakeJob { nodes, exits_at: now + samples[id].needs * 1m }
        }
        :restart(_) => panic("none of these jobs has a save_every")
        :save(id) => {
          running[id].is_saving = true
          expect now >= 47m and running.count((_, other) => other.is_saving) <= writers
          if samples[id].habit is :saves_in_time { running[id].exit_by(now + 3m, 75) }
          if samples[id].habit is :saves_slowly { running[id].exit_by(now + 9m, 75) }
        }
        :check_save(id) => {
          allocation.save_checked(id, samples[id].habit is :saves_slowly, now)
          has_news = true
        }
        :stop(id) => running[id].exit_by(if samples[id].ignores_term { now + 1m } else { now }, 0)
      }
    }

    if allocation.is_over() { break }
    if has_news { continue }

    next_exit = running.map((_, fake) => fake.exits_at).min() else panic("it isn't over")
    next = min(next_exit, allocation.next_deadline(now) else forever)
    busy += (next - now) * running.values().sum(fake => fake.nodes.size)
    now = next
    for id, fake in copy running {
      if fake.exits_at == now {
        running.swap_remove(id)
        allocation.filed(id, allocation.exited(id, :code(fake.code), now))
      }
    }
  }

  expect running.is_empty() and now <= 59m
  for id, sample in samples {
    outcome = allocation.outcomes[id]
    expect started.has(id) == (outcome is not (:not_started | :unfit(_)))
    if outcome is :finished { expect sample.needs <= sample.limit }
    if sample.habit is :saves_in_time { expect outcome != :stopped(:stalled_save) }
  }

  expect allocation.node_times().sum(time => time.micros()) == busy.micros()
  expect allocation.tally.nodes.sum(node => node.idle().micros()) == (now * 4 - busy).micros()
}

type Kilobytes = Int where 1 <= it <= 200
type Quarters = Int where 1 <= it <= 4

// `uses` is how much of its turn the job takes, up to when its files are in place.
data Saver { size: Kilobytes, priority: Width, uses: Quarters }

test "if the turns just fit in the window and each is kept to, every save is made in time" (
  drawn: List<Saver>,
  writers: Width,
) {
  savers = drawn.first_items(8)
  turns = savers.map(sample => 1m + sample.size * writers * 1500ms)  // as the README says
  longest = turns.max() else 1m
  save_window = (turns.sum(turn => turn.micros()) * 1us + longest * (writers - 1)) / writers
  jobs = savers.map(sample => {
    Job { ..job(1, 9h), save_size: sample.size * 1000, priority: sample.priority }
  })

  terms = Terms { ..hour, node_count: 8, length: 6h, writers, save_window }
  var allocation = Allocation.new(jobs, terms), save_ends = Map<JobId, Duration>(), now = 0s
  loop {
    for order in allocation.orders(now) {
      expect order is :start(_) | :save(_)
      if order is :save(id) { save_ends[id] = now + turns[id] * savers[id].uses / 4 }
    }

    expect save_ends.size <= writers
    if allocation.is_over() { break }

    now = min(save_ends.values().min() else forever, allocation.next_deadline(now) else forever)
    for id, end in copy save_ends {
      if end == now {
        save_ends.swap_remove(id)
        allocation.filed(id, allocation.exited(id, :code(75), now))
      }
    }
  }

  expect allocation.outcomes.all(outcome => outcome is :saved) and now <= 5h + 57m
}
