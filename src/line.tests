const end = 6h

// Each job is its node count and its limit. It has to start early enough to run for all of that.
fn line_of(jobs: [(Count, Duration)]) -> Line {
  var requests = List<Request>()
  for job, (nodes, duration) in jobs {
    requests.push(Request { job, nodes, duration, latest_start: end - duration })
  }

  Line.new(requests, end)
}

fn start_all(edit line: Line, edit nodes: Nodes, now: Duration) -> List<JobId> {
  var started = List<JobId>()
  while line.start_next(edit nodes, now) is some(placement) { started.push(placement.job) }
  started
}

test "jobs start in order while they fit" {
  var nodes = Nodes.new(4), line = line_of([(2, 1h), (1, 1h), (1, 1h), (1, 1h)])
  expect start_all(edit line, edit nodes, 0s) == [0, 1, 2]
}

test "a short job slips ahead of a large one, and one that's a moment too long doesn't" {
  var nodes = Nodes.new(4), line = line_of([(2, 1h), (4, 1h), (1, 1h + 1us), (1, 1h)])
  expect start_all(edit line, edit nodes, 0s) == [0, 3]
  for job in [0, 3] { nodes.release(job) }
  expect start_all(edit line, edit nodes, 1h) == [1]
}

test "long jobs may share the nodes that the large one won't need, and no more" {
  var nodes = Nodes.new(5), line = line_of([(2, 1h), (4, 1h), (1, 5h), (1, 5h)])
  expect start_all(edit line, edit nodes, 0s) == [0, 2]
}

test "a job that can't get its nodes in time holds nothing up, but starts if they come early" {
  var nodes = Nodes.new(4), line = line_of([(1, 5h), (4, 2h), (9, 1m), (3, 330m)])
  expect start_all(edit line, edit nodes, 0s) == [0, 3]
  for job in [0, 3] { nodes.release(job) }
  expect start_all(edit line, edit nodes, 1h) == [1]
}

test "a job that was passed over doesn't take the reservation back" {
  var nodes = Nodes.new(4), line = line_of([(2, 5h), (2, 5h), (2, 2h), (4, 30m)])
  expect start_all(edit line, edit nodes, 0s) == [0, 1]
  for job in [0, 1] { nodes.release(job) }
  expect start_all(edit line, edit nodes, 1h) == [3]
}

test "a job that outstays its limit doesn't let others onto the reserved nodes" {
  var nodes = Nodes.new(4), line = line_of([(2, 1h), (4, 1h), (1, 2h)])
  expect start_all(edit line, edit nodes, 0s) == [0]
  expect start_all(edit line, edit nodes, 61m) == []
}

test "retries cut in behind the reserved job, if there is one, in the order in which they come" {
  has_reservation = each(true, false)
  var nodes = Nodes.new(4), line = line_of([(1, 1h), (1, 1h)])
  for job in [3, 2] {
    line.cut_in(Request { job, nodes: 1, duration: 1h, latest_start: 5h }, has_reservation)
  }

  started = start_all(edit line, edit nodes, 0s)
  expect started == if has_reservation { [0, 3, 2, 1] } else { [3, 2, 0, 1] }
}

type Width = Int where 1 <= it <= 7
type Minutes = Int where 1 <= it <= 200
data Sample { nodes: Width, limit: Minutes, needs: Minutes }

// Plays a whole allocation of six nodes, a minute at a time, and keeps its own record of who holds
// what. Jobs often end before their limits.
test "every reservation is kept, and no node is shared" (samples: List<Sample>) {
  var nodes = Nodes.new(6), line = line_of(samples.map(job => (Count(job.nodes), job.limit * 1m)))
  var holders = Map<NodeId, JobId>(), ends = Map<JobId, Duration>()
  var promises = Map<JobId, Duration>()
  for minute in 0..=360 {
    now = minute * 1m
    for job, ends_at in ends {
      if ends_at == now {
        nodes.release(job)
        holders.retain((_, holder) => holder != job)
      }
    }

    while line.start_next(edit nodes, now) is some(Placement { job, nodes: given }) {
      expect not ends.has(job) and now + samples[job].limit * 1m <= end
      expect given.size == samples[job].nodes and not given.any(node => holders.has(node))
      for node in given { holders[node] = job }
      ends[job] = now + min(samples[job].limit, samples[job].needs) * 1m
      promises.swap_remove(job)
    }

    expect promises.all((_, promised) => promised > now)
    if line.find_reserved(nodes, now) is some(position) {
      reserved = line.waiting[position]
      promised = nodes.first_time_free(reserved.nodes, now, reserved.latest_start)
      expect promised <= promises.get_or_insert(reserved.job, promised)
    }
  }

  expect holders.is_empty() and promises.is_empty()
}
