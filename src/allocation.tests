import ./jobs { Count }

// The cutoff is at 58m.
const hour = Terms { node_count: 4, length: 1h, grace: 1m }

fn job(nodes: Count, limit: Duration) -> Job { Job { name: "job", nodes, limit, command: "true" } }

fn Allocation.orders_text(edit self, now: Duration) -> Text {
  words = @orders(now).map(order => match order {
    :start(placement) => "start {placement.job}"
    :stop(job) => "stop {job}"
  })

  words.join(", ")
}

fn Allocation.end(edit self, job: JobId, code: Int) { @filed(job, @exited(job, :code(code))) }

test "a job is stopped once at its limit, and keeps its nodes until it's gone" {
  var allocation = Allocation.new([job(4, 10m), job(4, 10m)], hour)
  expect allocation.orders_text(0s) == "start 0" and allocation.next_deadline(0s) == 10m
  expect allocation.orders_text(10m) == "stop 0"
  expect allocation.orders_text(12m) == ""

  allocation.end(0, 0)
  expect allocation.orders_text(12m) == "start 1"
  expect allocation.outcomes[0] == :stopped(:limit)
}

test "a job that couldn't finish by the cutoff isn't started" {
  var allocation = Allocation.new([job(1, 58m + 1s), job(5, 1m), job(1, 58m)], hour)
  expect allocation.orders_text(0s) == "start 2"
  allocation.end(2, 0)
  expect allocation.orders_text(1m) == "" and allocation.is_over()
  expect allocation.outcomes == [:unfit(:too_long), :unfit(:too_wide), :finished]
}

test "nodes are used again while the last job's files are still being filed" {
  var allocation = Allocation.new([job(4, 10m), job(4, 10m)], hour)
  _ = allocation.orders(0s)
  expect allocation.exited(0, :code(0)) == :finished
  expect allocation.orders_text(1m) == "start 1"

  allocation.end(1, 3)
  expect not allocation.is_over()
  allocation.filed(0, :finished)
  expect allocation.is_over() and allocation.outcomes == [:finished, :failed("exit code 3")]
}
