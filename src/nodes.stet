// Which job holds each node, and until when. All times are measured from the allocation's start.
import ./jobs { JobId }

// A node's position in the host file.
pub type NodeId = Size

// By the job's stated limit, it will be gone at `until`. The node is only free once it really is.
pub data Lease { job: JobId, until: Duration }

// A node has room for one lease, and `lease` never replaces one, so it never has two jobs.
pub type Nodes { pub readonly leases: List<Lease?> }

pub fn Nodes.new(count: Size) -> Nodes { Nodes { leases: List.filled(count, none) } }

pub fn Nodes.free_count(self) -> Size { @leases.count(lease => lease is none) }

// Counts the nodes that will be free at `time` if every job runs to its limit.
pub fn Nodes.free_by(self, time: Duration) -> Size { @leases.count(lease => is_over(lease, time)) }

fn is_over(lease: Lease?, time: Duration) -> Bool {
  if lease is some(held) { held.until <= time } else { true }
}

// Returns the first time from `now` to `latest` at which `count` nodes will be free.
pub fn Nodes.first_time_free(self, count: Int, now: Duration, latest: Duration) -> Duration {
  proved require 0s <= now <= latest and @free_by(latest) >= count
  claim now <= result <= latest and @free_by(result) >= count
  claim every time: Duration {
    if now <= time < result { @free_by(time) < count }
  }

  var low = now, high = latest
  while low < high {
    // The answer is always from `low` to `high`.
    invariant now <= low <= high <= latest and @free_by(high) >= count

    // No earlier time will do.
    invariant low == now or @free_by(low - 1us) < count

    middle = low + (high - low) / 2
    if @free_by(middle) >= count { high = middle } else { low = middle + 1us }
  }

  high
}

// Gives a job the first `count` free nodes, and returns them.
pub fn Nodes.lease(edit self, count: Size, lease: Lease) -> List<NodeId> {
  proved require count <= @free_count()
  claim result.size == count and @leases.size == (old @leases).size
  claim every i in 1..result.size { result[i - 1] < result[i] }

  // The job gets only nodes that were free, and every other node keeps what it had.
  claim every node in result { node < @leases.size and (old @leases)[node] is none }
  claim every node in 0..@leases.size {
    @leases[node] == if result.has(node) { some(lease) } else { (old @leases)[node] }
  }

  claim every time: Duration {
    @free_by(time) == (old self).free_by(time) - if time < lease.until { count } else { 0 }
  }

  var taken = List<NodeId>()
  for node in 0..@leases.size {
    invariant every time: Duration {
      @free_by(time) == (old self).free_by(time) - if time < lease.until { taken.size } else { 0 }
    }

    invariant taken.size == min(count, (old @leases)[..node].count(other => other is none))

    if taken.size < count and @leases[node] is none {
      @leases[node] = lease
      taken.push(node)
    }
  }

  taken
}

// Returns a job's nodes, in the order in which `lease` gave them.
pub fn Nodes.held_by(self, job: JobId) -> List<NodeId> {
  claim every node in result { node < @leases.size and @leases[node]?.job == job }
  claim every node, lease in @leases {
    if lease?.job == job { result.has(node) }
  }

  var held = List<NodeId>()
  for node, lease in @leases {
    if lease?.job == job { held.push(node) }
  }

  held
}

// Changes when a job is expected to give its nodes back. With `forever`, no reservation counts on
// them.
pub fn Nodes.hold_until(edit self, job: JobId, until: Duration) {
  claim @leases.size == (old @leases).size
  claim every node, before in old @leases {
    @leases[node] == if before?.job == job { some(Lease { job, until }) } else { before }
  }

  for edit lease in @leases {
    if lease?.job == job { lease = Lease { job, until } }
  }
}

// Frees the nodes of a job whose processes are all gone.
pub fn Nodes.release(edit self, job: JobId) {
  claim @leases.size == (old @leases).size
  claim every node, before in old @leases {
    @leases[node] == if before is some(held) and held.job == job { none } else { before }
  }

  for edit lease in @leases {
    if lease is some(held) and held.job == job { lease = none }
  }
}
