// The line of waiting jobs, with backfilling.
//
// The first job that can still get its nodes in time is the reserved one. Another job may start
// ahead of it only if, by the stated limits, the reserved job gets its nodes no later for it.
import ./jobs { Count, JobId }
import ./nodes { Lease, NodeId, Nodes }

pub data Request {
  job: JobId,
  nodes: Count,
  duration: Duration,      // the longest that the job may hold its nodes
  latest_start: Duration,  // There's no point in starting it after this.
  is_retry: Bool = false,
}

pub data Placement { job: JobId, nodes: List<NodeId> }

pub type Line {
  pub readonly waiting: List<Request>,
  pub readonly end: Duration,  // Every job is gone by this time, whatever its limit.
}

pub fn Line.new(take waiting: List<Request>, end: Duration) -> Line { Line { waiting, end } }

pub fn Line.join(edit self, request: Request) {
  claim @waiting == old @waiting + [request] and @end == old @end
  claim every job: JobId {
    @places_of(job) == (old self).places_of(job) + if job == request.job { 1 } else { 0 }
  }

  @waiting.push(request)
}

// Puts a retry ahead of the waiting jobs, except for earlier retries and the reserved job. If there
// is one, `start_next` has left it at the front.
pub fn Line.cut_in(edit self, request: Request, has_reservation: Bool) {
  claim if has_reservation { @waiting.first() == (old @waiting).first() }
  claim @end == old @end and every other in @waiting {
    (old @waiting).has(other) or other == Request { ..request, is_retry: true }
  }

  claim every job: JobId {
    @places_of(job) == (old self).places_of(job) + if job == request.job { 1 } else { 0 }
  }

  var position = if has_reservation { 1 } else { 0 }
  while position < @waiting.size and @waiting[position].is_retry { position += 1 }
  @waiting.insert(position, Request { ..request, is_retry: true })
}

// How many times a job is in the line.
pub spec fn Line.places_of(self, job: JobId) -> Int {
  @waiting.count(request => request.job == job)
}

// Returns the reserved job's position, or none if no waiting job can count on starting.
pub fn Line.find_reserved(self, nodes: Nodes, now: Duration) -> Size? {
  @waiting.find_where(request => {
    now <= request.latest_start and request.nodes <= nodes.free_by(request.latest_start)
  })
}

// Takes the next job that may start now out of the line, and leases its nodes.
pub fn Line.start_next(edit self, edit nodes: Nodes, now: Duration) -> Placement? {
  require now >= 0s

  // A job that jumps the line doesn't delay the reserved one: at any time when that would have had
  // enough nodes, it still has.
  claim if (old self).find_reserved(old nodes, now) is some(position) and result is some(started) {
    reserved = (old @waiting)[position]
    started.job == reserved.job or every time: Duration {
      if now <= time and (old nodes).free_by(time) >= reserved.nodes {
        nodes.free_by(time) >= reserved.nodes
      }
    }
  }

  // The reserved job starts as soon as its nodes are free, and until then it stays at the front.
  claim if (old self).find_reserved(old nodes, now) is some(position) {
    reserved = (old @waiting)[position]
    if reserved.nodes <= (old nodes).free_count() {
      result is some(started) and started.job == reserved.job
    } else {
      @waiting.first() == some(reserved)
    }
  }

  // A job gets as many nodes as it asked for, and they were all free. It holds them for as long
  // as it may run.
  claim if result is some(started) {
    any request in old @waiting {
      request.job == started.job
        and now <= request.latest_start
        and request.nodes == started.nodes.size
        and every node in started.nodes {
          nodes.leases[node]
            == some(Lease { job: request.job, until: min(now + request.duration, @end) })
        }
    }
  }

  claim if result is some(started) {
    every node in started.nodes { (old nodes).leases[node] is none }
  }

  // Nothing else changes hands, and only the job that starts leaves the line.
  claim nodes.leases.size == (old nodes).leases.size and @end == old @end
  claim every node, lease in nodes.leases {
    lease == (old nodes).leases[node] or (result is some(started) and started.nodes.has(node))
  }

  claim every request in @waiting { (old @waiting).has(request) }
  claim every job: JobId {
    has_started = result is some(started) and started.job == job
    @places_of(job) == (old self).places_of(job) - if has_started { 1 } else { 0 }
  }

  // At the front, it can't lose its reservation to a job that was passed over earlier.
  reserved = @waiting.remove(try @find_reserved(nodes, now))
  @waiting.insert(0, reserved)

  position = if reserved.nodes <= nodes.free_count() { 0 } else { try @find_backfill(nodes, now) }
  request = @waiting.remove(position)
  lease = Lease { job: request.job, until: @lease_end(request, now) }
  Placement { job: request.job, nodes: nodes.lease(request.nodes, lease) }
}

// Finds the first job that fits now, and either is gone by the time that the front job's nodes are
// free, or uses only nodes that the front job won't need.
fn Line.find_backfill(self, nodes: Nodes, now: Duration) -> Size? {
  proved require now >= 0s and @find_reserved(nodes, now) == some(0)
  claim if result is some(position) {
    position < @waiting.size
      and @waiting[position].nodes <= nodes.free_count()
      and now <= @waiting[position].latest_start
  }

  claim if result is some(position) {
    every time: Duration {
      if now <= time < @lease_end(@waiting[position], now)
          and nodes.free_by(time) >= @waiting[0].nodes {
        nodes.free_by(time) - @waiting[position].nodes >= @waiting[0].nodes
      }
    }
  }

  reserved = @waiting[0]
  free = nodes.free_count()
  reserved_for = nodes.first_time_free(reserved.nodes, now, reserved.latest_start)
  spare = nodes.free_by(reserved_for) - reserved.nodes

  @waiting.find_where(request => {
    request.nodes <= free
      and now <= request.latest_start
      and (@lease_end(request, now) <= reserved_for or request.nodes <= spare)
  })
}

fn Line.lease_end(self, request: Request, now: Duration) -> Duration {
  min(now + request.duration, @end)
}
