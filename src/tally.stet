// Where each node's time has gone.
import ./nodes { Nodes }

// Why the nodes that are idle at some moment have no job.
pub type IdleCause =
  | reserved  // The reserved job is waiting for more nodes, and no other may jump it.
  | no_fit    // Jobs are waiting, but none can start in this allocation.
  | no_jobs

pub data NodeTime {
  busy: Duration = 0s,
  reserved: Duration = 0s,
  no_fit: Duration = 0s,
  no_jobs: Duration = 0s,
}

pub type Tally { pub readonly elapsed: Duration, pub readonly nodes: List<NodeTime> }
  claim @elapsed >= 0s and every node in @nodes { adds_up(node, @elapsed) }

spec fn adds_up(node: NodeTime, elapsed: Duration) -> Bool {
  parts = [node.busy.micros(), node.reserved.micros(), node.no_fit.micros(), node.no_jobs.micros()]
  parts.all(part => part >= 0) and parts.sum() == elapsed.micros()
}

pub fn Tally.new(node_count: Size) -> Tally {
  Tally { elapsed: 0s, nodes: List.filled(node_count, NodeTime {}) }
}

// Counts the time up to `now`, during which these leases didn't change.
pub fn Tally.advance(edit self, now: Duration, nodes: Nodes, cause: IdleCause) {
  require now >= @elapsed, nodes.leases.size == @nodes.size
  claim @elapsed == now and @nodes.size == nodes.leases.size
  claim every id, lease in nodes.leases {
    @nodes[id].busy - (old @nodes)[id].busy == if lease is none { 0s } else { now - old @elapsed }
  }

  passed = now - @elapsed
  for id, edit node in @nodes {
    if nodes.leases[id] is not none {
      node.busy += passed
    } else {
      match cause {
        :reserved => node.reserved += passed
        :no_fit => node.no_fit += passed
        :no_jobs => node.no_jobs += passed
      }
    }
  }

  @elapsed = now
}

pub fn NodeTime.idle(self) -> Duration { @reserved + @no_fit + @no_jobs }
