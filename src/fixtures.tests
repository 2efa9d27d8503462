// Terms and jobs for the tests that take an allocation through its steps by hand.
import ./jobs { Count, Job }
import ./terms { Terms }

// The cutoff is at 58m, and the saves are made between 47m and 57m.
pub const hour = Terms {
  node_count: 4,
  length: 1h,
  grace: 1m,
  bandwidth: 1000,
  writers: 1,
  save_delay: 1m,
  save_window: 10m,
}

pub fn job(nodes: Count, limit: Duration) -> Job {
  Job { name: "job", nodes, limit, command: "true" }
}

// Its save gets a turn of 4m.
pub fn saver(nodes: Count, limit: Duration) -> Job {
  Job { ..job(nodes, limit), save_size: 120_000 }
}

pub fn long(nodes: Count, limit: Duration, save_every: Duration) -> Job {
  Job { ..saver(nodes, limit), save_every }
}
