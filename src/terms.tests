const terms = Terms {
  node_count: 4,
  length: 6h,
  grace: 15s,
  bandwidth: 100_000_000,
  writers: 1,
  save_delay: 30s,
  save_window: 10m,
}

fn turn(gigabytes: Count, writers: Count) -> Duration? {
  job = Job { name: "job", nodes: 1, limit: 9h, command: "x", save_size: gigabytes * 1_000_000_000 }
  Terms { ..terms, writers }.save_turn(job)
}

test turn {
  4, 1               => 90s
  4, 2               => 150s
  4, 3               => 210s
  38, 1              => 10m
  39, 1              => none
  19, 2              => 10m
  20, 2              => none
  4, Int.max_value() => none
}
