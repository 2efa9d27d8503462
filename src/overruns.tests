import ./fixtures { hour, long, saver }

test "a save that outlasts its turn goes on while it's being written, and is stopped otherwise" {
  var allocation = Allocation.new([saver(2, 2h), saver(1, 2h)], hour)
  _ = allocation.orders(0s)
  expect allocation.orders_text(49m) == "save 0" and allocation.next_deadline(49m) == 53m
  expect allocation.orders_text(53m) == "check 0"

  has_changed = each(true, false)
  allocation.save_checked(0, has_changed, 53m)
  expect allocation.orders_text(53m) == if has_changed { "" } else { "stop 0" }

  allocation.end(0, if has_changed { 75 } else { 1 })
  expect allocation.orders_text(54m) == "save 1"
  expect allocation.outcomes[0] == if has_changed { :saved } else { :stopped(:stalled_save) }
}

test "a save that's in nobody's way has until the cutoff" {
  var allocation = Allocation.new([saver(1, 2h)], hour)
  _ = allocation.orders(0s)
  expect allocation.orders_text(53m) == "save 0" and allocation.orders_text(57m) == "check 0"
  allocation.save_checked(0, false, 57m)
  expect allocation.orders_text(57m) == "" and allocation.orders_text(58m) == "stop 0"
}

test "a check that comes back after its job has exited is ignored" {
  var allocation = Allocation.new([saver(1, 2h)], hour)
  _ = allocation.orders(0s)
  expect allocation.orders_text(53m) == "save 0" and allocation.orders_text(57m) == "check 0"
  allocation.end(0, 75)
  allocation.save_checked(0, each(true, false), 57m)
  expect allocation.orders_text(57m) == "" and allocation.outcomes == [:saved]
}

test "a warning doesn't wait for a stalled save" {
  var allocation = Allocation.new([saver(1, 2h)], hour)
  _ = allocation.orders(0s)
  allocation.warn()
  expect allocation.orders_text(5m) == "save 0" and allocation.orders_text(9m) == "check 0"
  allocation.save_checked(0, false, 9m)
  expect allocation.orders_text(9m) == "stop 0"
}

test "a check that comes back after its job has started again is ignored" {
  var allocation = Allocation.new([long(1, 2h, 10m), saver(1, 2h)], hour)
  _ = allocation.orders(0s)
  expect allocation.orders_text(10m) == "save 0" and allocation.orders_text(14m) == "check 0"
  allocation.end(0, 75)
  expect allocation.orders_text(14m) == "restart 0 on [0]"
  allocation.save_checked(0, each(true, false), 15m)
  expect allocation.orders_text(15m) == "" and allocation.next_deadline(15m) == 24m
}

test "a stalled routine save is stopped once a save of any kind is due, and no sooner" {
  (other, minute) = each((long(1, 2h, 23m), 23), (long(1, 30m, 1h), 25), (saver(1, 2h), 53))
  var allocation = Allocation.new([long(1, 2h, 10m), other], hour)
  _ = allocation.orders(0s)
  expect allocation.orders_text(10m) == "save 0"
  expect allocation.check_until(1h, has_changed: false) == "{minute}m: stop 0"

  allocation.end(0, 143)
  expect allocation.orders_text(minute * 1m) == "save 1"
  expect allocation.outcomes[0] == :stopped(:stalled_save)
}

test "a save that seemed to have stalled isn't stopped if it has begun to write" {
  var allocation = Allocation.new([long(1, 2h, 10m), long(1, 2h, 15m)], hour)
  _ = allocation.orders(0s)
  expect allocation.orders_text(10m) == "save 0"
  expect allocation.check_until(14m, has_changed: false) == "nothing"
  expect allocation.orders_text(15m) == "check 0"
  allocation.save_checked(0, true, 15m)
  expect allocation.orders_text(15m) == ""
}

test "a save that's still writing is stopped after three turns, for a limit or final save" {
  (other, result) = each(
    (long(1, 2h, 11m), "53m: stop 0"),  // Its routine save doesn't count, but its final one does.
    (long(1, 30m, 1h), "25m: stop 0"),
    (long(1, 26m, 1h), "22m: stop 0"),  // It has been waiting since 21m.
    (long(1, 25m, 1h), "25m: stop 1"),  // By 22m it's too late to help.
  )

  var allocation = Allocation.new([long(1, 2h, 10m), other], hour)
  _ = allocation.orders(0s)
  expect allocation.orders_text(10m) == "save 0"
  expect allocation.check_until(1h, has_changed: true).trim_suffix(", check 0") == result
}

test "one slow save is stopped for each that's waiting, and fails even if it then completes" {
  jobs = [long(1, 2h, 8m), long(1, 2h, 7m), long(1, 40m, 1h)]
  var allocation = Allocation.new(jobs, Terms { ..hour, writers: 2 })
  _ = allocation.orders(0s)
  expect allocation.orders_text(7m) == "save 1" and allocation.orders_text(8m) == "save 0"
  expect allocation.check_until(1h, has_changed: true) == "32m: stop 1"

  outcome = allocation.exited(1, :code(75), 32m)
  expect outcome == :saved and allocation.orders_text(32m) == ""
  allocation.filed(1, outcome)
  expect allocation.orders_text(33m) == "save 2"
  expect allocation.outcomes[1] == :stopped(:slow_save) and allocation.account(1).saved == 32m
}
