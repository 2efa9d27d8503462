import ./fixtures { hour, job }

// Each kind of idle time has a different total, so that one can't be shown in another's place.
test "each kind of node time is reported under its own name" {
  // The third job can't count on getting its nodes by 8m, but they come early.
  var ended = Allocation.new([job(3, 5m), job(2, 20m), job(4, 50m)], hour)
  _ = ended.orders(0s)
  for (id, code, minute) in [(0, 0, 1), (1, 7, 4), (2, 0, 11)] {
    ended.filed(id, ended.exited(id, :code(code), minute * 1m))
    _ = ended.orders(minute * 1m)
  }

  _ = ended.orders(16m)
  expect summary(ended) == """
    Ran for 16m0s of 1h0m0s on 4 nodes.
                                 jobs  node time   share
    finished                        2      31m0s   48.4%
    saved, to resume                0         0s    0.0%
    cut off, work lost              0         0s    0.0%
    failed                          1       6m0s    9.4%
    not started                     0         0s    0.0%
    idle, held for a large job              1m0s    1.6%
    idle, no waiting job fitted             6m0s    9.4%
    idle, no job was waiting               20m0s   31.3%
    total                           3     1h4m0s  100.0%

    """
  expect idle_table(["n1", "n2", "n3", "n4"], ended.tally) == """
    node,busy,idle,idle_reserved,idle_no_fit,idle_no_jobs
    n1,660.0,300.0,0.0,0.0,300.0
    n2,660.0,300.0,0.0,0.0,300.0
    n3,480.0,480.0,0.0,180.0,300.0
    n4,420.0,540.0,60.0,180.0,300.0

    """
}
