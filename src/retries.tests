import ./fixtures { hour, job, long, saver }

const retry_once = Terms { ..hour, retries: 1 }

test "a job is tried again as often as is allowed, each time with a fresh limit" {
  retries = each(0..4)
  var allocation = Allocation.new([job(2, 10m)], Terms { ..hour, retries })
  for tries in 0..=retries {
    now = tries * 3m
    expect allocation.orders_text(now) == "start 0" and allocation.next_deadline(now) == now + 10m
    allocation.filed(0, allocation.exited(0, :signal(9), now + 3m))
    expect allocation.will_retry(0, now + 3m) == (tries < retries)
  }

  expect allocation.orders_text(15m) == "" and allocation.is_over()
  expect allocation.outcomes == [:crashed("killed by signal 9")]
  expect allocation.account(0).crashed == (retries + 1) * 6m
}

test "no waiting job takes a crashed one's nodes while it's being filed" {
  var allocation = Allocation.new([job(2, 30m), job(2, 5m), job(4, 5m), job(2, 5m)], retry_once)
  expect allocation.orders_text(0s) == "start 0, start 1"
  outcome = allocation.exited(1, :code(1), 1m)
  expect allocation.orders_text(1m) == ""
  allocation.filed(1, outcome)
  expect allocation.orders_text(2m) == "start 1" and allocation.account(1).crashed == 4m
}

test "a retry goes ahead of the reserved job, unless its fresh limit would delay that" {
  is_in_time = each(true, false)
  var allocation = Allocation.new([job(2, 12m), job(2, 10m), job(4, 5m), job(4, 5m)], retry_once)
  _ = allocation.orders(0s)
  allocation.end(1, 1)
  if is_in_time {
    expect allocation.orders_text(2m) == "start 1"
  } else {
    expect allocation.orders_text(2m + 1us) == ""
    allocation.end(0, 0)
    expect allocation.orders_text(3m) == "start 2"
    allocation.end(2, 0)
    expect allocation.orders_text(4m) == "start 1"
  }
}

test "a retry goes ahead of a large job that had no reservation" {
  var allocation = Allocation.new([job(1, 50m), job(4, 20m)], retry_once)
  _ = allocation.orders(0s)
  allocation.end(0, 1)
  expect allocation.orders_text(1m) == "start 0"
}

test "jobs that crash together are tried again in that order, after only the reserved one" {
  var allocation = Allocation.new(List.filled(6, job(1, 10m)), retry_once)
  _ = allocation.orders(0s)
  for id in [2, 0, 3, 1] { allocation.end(id, 1) }
  expect allocation.orders_text(1m) == "start 4, start 2, start 0, start 3"
  allocation.end(4, 0)
  expect allocation.orders_text(2m) == "start 1"
}

test "it's the order of the crashes that counts, and not the order in which they're filed" {
  var allocation = Allocation.new(List.filled(4, job(1, 10m)), retry_once)
  _ = allocation.orders(0s)
  for id in [3, 2, 0, 1] {
    _ = allocation.exited(id, :code(if id == 3 { 0 } else { 1 }), 1m)
  }

  allocation.filed(3, :finished)
  for id in 0..3 { allocation.filed(id, :crashed("exit code 1")) }
  expect allocation.orders_text(1m) == "start 2, start 0, start 1"
}

test "a retry needs time to finish or to save" {
  (crasher, latest) = each((job(1, 50m), 8m), (saver(1, 2h), 47m))
  is_in_time = each(true, false)
  now = if is_in_time { latest } else { latest + 1us }
  var allocation = Allocation.new([crasher], retry_once)
  _ = allocation.orders(0s)
  allocation.filed(0, allocation.exited(0, :code(1), each(latest, now)))
  expect allocation.will_retry(0, now) == is_in_time
  expect allocation.orders_text(now) == if is_in_time { "start 0" } else { "" }
  expect allocation.outcomes == [:crashed("exit code 1")]
}

test "nothing is tried again once the worker has been warned" {
  var allocation = Allocation.new([job(1, 10m), job(1, 10m)], retry_once)
  _ = allocation.orders(0s)
  allocation.end(0, 1)
  allocation.warn()
  allocation.end(1, 1)
  expect not allocation.will_retry(0, 1m) and allocation.orders_text(1m) == ""
  expect allocation.outcomes == [:crashed("exit code 1"), :stopped(:interruption)]
}

test "no other failure is tried again" {
  var allocation = Allocation.new(List.filled(3, job(1, 10m)), retry_once)
  _ = allocation.orders(0s)
  allocation.filed(0, allocation.exited(0, :error("sh can't be run"), 0s))
  _ = allocation.exited(1, :code(1), 1m)
  allocation.filed(1, :failed("its draft can't be removed"))
  expect allocation.orders_text(2m) == "" and allocation.orders_text(10m) == "stop 2"
  allocation.end(2, 143)
  expect allocation.orders_text(10m) == "" and allocation.nodes.free_count() == 4
}

test "an unasked 75 is tried again if it left no save, and is final if it did" {
  var allocation = Allocation.new([Job { ..long(1, 20m, 1h), save_signal: :term }], retry_once)
  _ = allocation.orders(0s)
  expect allocation.exited(0, :code(75), 1m) == :may_have_saved(none)
  now = each(2m, 20m)
  expect allocation.orders_text(now) == ""

  is_saved = each(true, false)
  allocation.filed(0, if is_saved { :saved } else { :crashed("exit code 75") })
  expect allocation.orders_text(now) == if is_saved { "" } else { "start 0" }
}

test "a crashed job that's slow to be filed isn't asked to save, and loses its nodes at its limit" {
  var allocation = Allocation.new([long(4, 20m, 1h), job(4, 5m)], retry_once)
  _ = allocation.orders(0s)
  outcome = allocation.exited(0, :code(1), 1m)
  expect allocation.orders_text(15m) == "" and allocation.next_deadline(15m) == 20m
  expect allocation.orders_text(20m) == "start 1"
  allocation.filed(0, outcome)
  allocation.end(1, 0)
  expect allocation.orders_text(21m) == "start 0"
}

test "a job isn't tried again while it may still have processes, and the rest go on" {
  var allocation = Allocation.new([job(1, 10m), job(3, 10m), job(3, 10m)], retry_once)
  _ = allocation.orders(0s)
  allocation.withhold(0)
  allocation.end(0, 1)
  allocation.end(1, 0)
  expect allocation.orders_text(1m) == "start 2"
  allocation.restore(0, 2m)
  expect allocation.orders_text(2m) == "start 0" and allocation.account(0).crashed == 2m
}

test "starting again after a save neither uses a retry nor gives one back" {
  (crasher, again) = each((long(1, 2h, 15m), "restart 0 on [0]"), (long(1, 20m, 1h), "start 0"))
  var allocation = Allocation.new([crasher], retry_once)
  _ = allocation.orders(0s)
  for now in [15m, 30m] {
    expect allocation.orders_text(now) == "save 0"
    allocation.end(0, 75)
    expect allocation.orders_text(now) == again
    allocation.end(0, 1)
    expect allocation.orders_text(now) == if now == 15m { "start 0" } else { "" }
  }
}

test "a retry waits while a limit save has the room for its final save" {
  // With two writers, the turns are 10m and 4m. The window holds one long one and both short ones.
  large = Job { ..long(1, 58m, 1h), save_size: 180_000 }
  small = Job { ..saver(1, 2h), save_size: 60_000 }
  var allocation = Allocation.new([large, large, small, small], Terms { ..retry_once, writers: 2 })
  _ = allocation.orders(0s)
  expect allocation.orders_text(41m) == "save 0, save 1"
  allocation.end(0, 1)
  expect allocation.orders_text(42m) == ""
  allocation.end(1, 75)
  expect allocation.orders_text(43m) == "start 0, start 1"
}
