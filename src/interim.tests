import ./fixtures { hour, job, long, saver }

test "no job is asked for a routine save until it has run for a turn's length" {
  var allocation = Allocation.new([long(1, 2h, 1s)], hour)
  _ = allocation.orders(0s)
  expect allocation.orders_text(4m - 1us) == "" and allocation.next_deadline(4m - 1us) == 4m
  expect allocation.orders_text(4m) == "save 0"
}

test "routine saves wait for a writer, by unsaved work and then by the list's order" {
  jobs = [long(1, 2h, 10m), long(1, 2h, 10m), Job { ..long(1, 2h, 10m), priority: 2 }]
  var allocation = Allocation.new(jobs, hour)
  _ = allocation.orders(0s)
  expect allocation.orders_text(10m) == "save 2" and allocation.orders_text(11m) == ""
  allocation.end(2, 75)
  expect allocation.orders_text(11m) == "restart 2 on [2], save 0"
  allocation.end(0, 75)
  expect allocation.orders_text(12m) == "restart 0 on [0], save 1"
}

test "a routine save is put off if its turn would end after the window opens" {
  is_in_time = each(true, false)
  due = if is_in_time { 43m } else { 43m + 1us }
  var allocation = Allocation.new([long(1, 2h, due)], hour)
  _ = allocation.orders(0s)
  expect allocation.orders_text(due) == if is_in_time { "save 0" } else { "" }
}

test "work that a routine save has kept doesn't count toward a final save" {
  jobs = [long(2, 2h, 40m), saver(1, 2h)]
  var allocation = Allocation.new(jobs, Terms { ..hour, save_window: 4m })
  _ = allocation.orders(0s)
  expect allocation.orders_text(40m) == "save 0"
  allocation.end(0, 75)
  expect allocation.orders_text(41m) == "restart 0 on [0, 1]"
  expect allocation.orders_text(53m) == "save 1"
}

test "a routine save is put off for a limit save, but a shorter one behind it goes ahead" {
  small = Job { ..long(1, 2h, 12m), save_size: 40_000 }  // Its turn is 2m.
  var allocation = Allocation.new([long(1, 20m, 1h), long(2, 2h, 12m), small], hour)
  _ = allocation.orders(0s)
  expect allocation.orders_text(12m) == "save 2"
  allocation.end(2, 75)
  expect allocation.orders_text(13m) == "restart 2 on [3]"
  expect allocation.orders_text(15m) == "save 0"
  allocation.end(0, 75)
  expect allocation.orders_text(16m) == "start 0, save 1"
}

test "a limit save ends before the final saves, and doesn't bring them forward" {
  var allocation = Allocation.new([long(1, 58m, 1h), saver(1, 2h)], Terms { ..hour, writers: 2 })
  _ = allocation.orders(0s)

  // With two writers, each turn is 7m.
  expect allocation.next_deadline(0s) == 43m and allocation.orders_text(43m) == "save 0"
  expect allocation.orders_text(50m - 1us) == ""
    and allocation.orders_text(50m) == "save 1, check 0"
}

test "a limit save leaves room for the final save of a job that has yet to start" {
  huge = Job { ..saver(3, 2h), save_size: 360_000 }  // Its turn is the whole window.
  var allocation = Allocation.new([long(1, 51m, 1h), job(3, 50m), huge], hour)
  expect allocation.orders_text(0s) == "start 0, start 1"
  expect allocation.next_deadline(0s) == 42m and allocation.orders_text(42m) == "save 0"
}

test "the worker wakes in time for a limit save that has come to be worth more" {
  // At the start neither has done anything, and the first would have the only turn, at 6m.
  var allocation = Allocation.new([long(1, 11m, 1h), long(2, 10m, 1h)], hour)
  _ = allocation.orders(0s)
  expect allocation.check_until(1h, has_changed: true) == "5m: save 1"
}
