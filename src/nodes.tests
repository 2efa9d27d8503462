test "a job gets the first free nodes, and they come back when it's released" {
  var nodes = Nodes.new(5)
  expect nodes.lease(2, Lease { job: 0, until: 1h }) == [0, 1]
  expect nodes.lease(1, Lease { job: 1, until: 2h }) == [2]
  nodes.release(0)
  expect nodes.lease(3, Lease { job: 2, until: 3h }) == [0, 1, 3]
  expect nodes.free_count() == 1
}

test "nodes come free in the order of the jobs' limits" {
  var nodes = Nodes.new(4)
  _ = nodes.lease(2, Lease { job: 0, until: 2h })
  _ = nodes.lease(1, Lease { job: 1, until: 1h })
  expect [1, 2, 3, 4].map(count => nodes.first_time_free(count, 5m, 6h)) == [5m, 1h, 2h, 2h]
}

test "a job that outstays its limit keeps its nodes" {
  var nodes = Nodes.new(1)
  _ = nodes.lease(1, Lease { job: 0, until: 1h })
  expect nodes.free_by(2h) == 1 and nodes.free_count() == 0
}
