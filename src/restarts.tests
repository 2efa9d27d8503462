import ./fixtures { hour, job, long, saver }

test "a job keeps its nodes through a routine save, and starts again once that's in place" {
  var allocation = Allocation.new([job(1, 5m), long(3, 2h, 10m), job(3, 1m)], hour)
  expect allocation.orders_text(0s) == "start 0, start 1"
  allocation.end(0, 0)
  expect allocation.next_deadline(0s) == 10m and allocation.orders_text(10m) == "save 1"

  expect allocation.exited(1, :code(75), 11m) == :saved and allocation.orders_text(12m) == ""
  allocation.filed(1, :saved)
  expect allocation.orders_text(12m) == "restart 1 on [1, 2, 3]"
  expect allocation.next_deadline(12m) == 22m
}

test "a routine save is final if the window has opened, or the worker was warned" {
  var allocation = Allocation.new([long(4, 2h, 40m), job(4, 1m)], hour)
  _ = allocation.orders(0s)
  expect allocation.orders_text(40m) == "save 0"
  allocation.end(0, 75)
  if each(true, false) {
    expect allocation.orders_text(47m) == "start 1"
  } else {
    allocation.warn()
    expect allocation.orders_text(41m) == "" and allocation.is_over()
  }

  expect allocation.outcomes[0] == :saved
}

test "a job whose routine save can't be put in place gives up its nodes, and isn't tried again" {
  var allocation = Allocation.new([long(4, 2h, 10m), job(4, 1m)], hour)
  _ = allocation.orders(0s)
  expect allocation.orders_text(10m) == "save 0" and allocation.exited(0, :code(75), 11m) == :saved
  allocation.filed(0, :failed("the disk is full"))
  expect allocation.orders_text(12m) == "start 1" and allocation.account(0).unsaved == 48m
  allocation.end(1, 0)
  expect allocation.orders_text(13m) == "" and allocation.is_over()
}

test "a slow sync doesn't keep a job's nodes past its limit" {
  var allocation = Allocation.new([long(4, 30m, 10m), job(4, 1m)], hour)
  _ = allocation.orders(0s)
  expect allocation.orders_text(10m) == "save 0" and allocation.exited(0, :code(75), 11m) == :saved
  expect allocation.orders_text(25m) == "" and allocation.next_deadline(25m) == 30m
  expect allocation.orders_text(30m) == "start 1"
}

test "a job whose routine save was synced too late rejoins the line, if that succeeded" {
  var allocation = Allocation.new([long(4, 30m, 10m)], hour)
  _ = allocation.orders(0s)
  expect allocation.orders_text(10m) == "save 0" and allocation.exited(0, :code(75), 11m) == :saved
  expect allocation.orders_text(30m) == ""

  is_saved = each(true, false)
  allocation.filed(0, if is_saved { :saved } else { :failed("the disk is full") })
  expect allocation.orders_text(31m) == if is_saved { "start 0" } else { "" }
}

// The first job saves at 10m, and ignores any later request.
fn stopped_at_limit(jobs: [Job]) -> Allocation {
  var allocation = Allocation.new([long(4, 25m, 10m)] + jobs, hour)
  _ = allocation.orders(0s)
  expect allocation.orders_text(10m) == "save 0"
  allocation.end(0, 75)
  expect allocation.orders_text(10m) == "restart 0 on [0, 1, 2, 3]"
  expect allocation.orders_text(25m) == "stop 0"
  allocation
}

test "a job that's stopped at its limit goes to the back of the line if it has saved" {
  var allocation = stopped_at_limit([job(4, 5m)])
  allocation.end(0, 143)
  expect allocation.orders_text(25m) == "start 1" and allocation.outcomes[0] == :saved
  allocation.end(1, 0)
  expect allocation.orders_text(26m) == "start 0"

  // It has a fresh limit, and hasn't saved since it got these nodes.
  expect allocation.orders_text(51m) == "stop 0"
  allocation.end(0, 143)
  expect allocation.orders_text(51m) == "" and allocation.outcomes[0] == :stopped(:limit)
  account = allocation.account(0)
  expect (account.saved, account.lost, account.unsaved) == (40m, 60m, 100m)
}

test "a job doesn't rejoin the line until it's filed and its processes are gone" {
  var allocation = stopped_at_limit([])
  allocation.withhold(0)
  outcome = allocation.exited(0, :code(143), 25m)
  expect allocation.orders_text(25m) == "" and allocation.line.waiting.is_empty()
  allocation.filed(0, outcome)
  expect allocation.orders_text(26m) == "" and allocation.line.waiting.is_empty()
  allocation.restore(0, 27m)
  expect allocation.orders_text(27m) == "start 0"
}

test "a job doesn't start again while it may still have processes" {
  var allocation = Allocation.new([long(3, 30m, 10m), job(1, 25m), job(4, 5m), job(1, 40m)], hour)
  _ = allocation.orders(0s)
  expect allocation.orders_text(10m) == "save 0"
  allocation.withhold(0)
  allocation.end(0, 75)
  expect allocation.orders_text(11m) == ""

  // The large job can count on those nodes again, so the last one can't jump it.
  allocation.restore(0, 12m)
  allocation.end(1, 0)
  expect allocation.orders_text(12m) == "restart 0 on [0, 1, 2]"
}

test "a job saves before its limit, and starts again from the back of the line" {
  var allocation = Allocation.new([long(4, 20m, 1h), job(4, 5m)], hour)
  _ = allocation.orders(0s)
  expect allocation.next_deadline(0s) == 15m and allocation.orders_text(15m) == "save 0"

  expect allocation.exited(0, :code(75), 16m) == :saved and allocation.orders_text(16m) == "start 1"
  allocation.filed(0, :saved)
  expect allocation.orders_text(17m) == ""
  allocation.end(1, 0)
  expect allocation.orders_text(17m) == "start 0" and allocation.next_deadline(17m) == 32m
}

test "a job that ignores the request for its only save fails at its limit" {
  var allocation = Allocation.new([long(4, 20m, 1h)], hour)
  _ = allocation.orders(0s)
  expect allocation.orders_text(15m) == "save 0"
  expect allocation.orders_text(20m) == "stop 0, check 0"
  allocation.end(0, 143)
  expect allocation.orders_text(20m) == "" and allocation.outcomes == [:stopped(:limit)]
}

test "a job waits to rejoin the line while a limit save has the room for its final save" {
  // With two writers, the turns are 10m and 4m. The window holds one long one and both short ones.
  large = Job { ..long(1, 58m, 1h), save_size: 180_000 }
  small = Job { ..saver(1, 2h), save_size: 60_000 }
  var allocation = Allocation.new([large, large, small, small], Terms { ..hour, writers: 2 })
  _ = allocation.orders(0s)
  expect allocation.next_deadline(0s) == 41m and allocation.orders_text(41m) == "save 0, save 1"
  allocation.end(0, 75)
  expect allocation.orders_text(42m) == ""
  allocation.end(1, 75)
  expect allocation.orders_text(43m) == "start 0, start 1"
}
