// Plays the saves that follow a warning. They're compared with those of a worker that isn't told of
// the limits, and so keeps to the usual order.
import ./allocation { Allocation }
import ./jobs { Job, JobId }
import ./terms { Terms }

const warning = 10m

type Few = Int where 1 <= it <= 3
type Minutes = Int where 1 <= it <= 4
type Seconds = Int where 1 <= it <= 900
type Priority = Int where 1 <= it <= 5

// `left` is how long the job has before its limit at the warning, or none if that's hours.
data Sample { turn: Minutes, left: Seconds?, priority: Priority = 1, has_save_every: Bool = false }

fn Sample.limit(self) -> Duration { warning + (@left else 30_000) * 1s }

data Scene { samples: List<Sample>, writers: Few = 1, cutoff: Duration = 1h }

fn Scene.allocation(self, knows_limits: Bool) -> Allocation {
  jobs = @samples.map(sample => Job {
    name: "job",
    nodes: 1,
    limit: if knows_limits { sample.limit() } else { 9h },
    command: "true",
    save_size: (sample.turn * 60 - 30) * 2,
    priority: sample.priority,
    save_every: if sample.has_save_every { 9h } else { none },
  })

  Allocation.new(jobs, Terms {
    node_count: jobs.size,
    length: @cutoff + 2s,
    grace: 1s,
    bandwidth: 3 * @writers,
    writers: @writers,
    save_delay: 30s,
    save_window: 4m,
  })
}

// Returns the jobs that save, in the order in which they're asked. Each takes `quarters` of its
// turn, and dies at its limit or the cutoff.
fn Scene.saves(self, knows_limits: Bool = true, quarters: Int = 4) -> List<JobId> {
  var allocation = @allocation(knows_limits), saved = List<JobId>(), now = warning
  var exits = List.filled_by(@samples.size, job => (@deadline(job), 143))
  _ = allocation.orders(0s)  // The next orders come after the warning, so no limit save has begun.
  allocation.warn()
  loop {
    for order in allocation.orders(now) {
      :save(job) = order else continue
      end = now + @samples[job].turn * quarters * 15s
      if end > @deadline(job) { continue }
      exits[job] = (end, 75)
      saved.push(job)
    }

    now = allocation.running_jobs().map(job => exits[job].0).min() else return saved
    for job in allocation.running_jobs().filter(job => exits[job].0 == now) {
      allocation.filed(job, allocation.exited(job, :code(exits[job].1), now))
    }

    for job in 0..@samples.size { expect not allocation.is_rejoining(job) }
  }
}

fn Scene.deadline(self, job: JobId) -> Duration { min(@samples[job].limit(), @cutoff) }

// Whether one writer has time for all of these jobs' turns.
fn Scene.has_time_for(self, jobs: [JobId]) -> Bool {
  jobs.all(job => {
    due_by_then = jobs.filter(other => @deadline(other) <= @deadline(job))
    warning + due_by_then.sum(other => @samples[other].turn) * 1m <= @deadline(job)
  })
}

const far = Sample { turn: 2, left: none, priority: 5 }

fn near(left: Seconds, priority: Priority = 1) -> Sample { Sample { turn: 2, left, priority } }

test "a job only goes ahead once it can't wait for another turn" {
  (left, order) =
    each((360, [0, 1, 2]), (359, [0, 2, 1]), (240, [0, 2, 1]), (239, [2, 0, 1]), (120, [2, 0, 1]))

  expect Scene { samples: [far, far, near(left)] }.saves() == order
}

test "those that go ahead go earliest limit first, and more unsaved work wins" {
  expect Scene { samples: [far, near(250, 2), near(130)] }.saves() == [2, 1, 0]
  expect Scene { samples: [far, near(130), near(200, 2)] }.saves() == [2, 0]
  expect Scene { samples: [far, near(200), near(130)] }.saves() == [1, 0]
}

test "time that quick saves gain makes room for more to go ahead" {
  expect Scene { samples: [far, near(230), near(230), near(230)] }.saves(quarters: 1)
    == [1, 2, 3, 0]
}

test "a job goes ahead in the time that's to spare before the cutoff, and in no more" {
  short = Sample { turn: 1, left: 100 }
  samples: List<Sample> = [far, far, far, short]
  expect Scene { samples, cutoff: warning + 5m }.saves() == [3, 0, 1]
  expect Scene { samples, cutoff: warning + 5m - 1s }.saves() == [0, 1]
}

test "time that quick saves gain goes first to a job that the cutoff would keep out" {
  scene = Scene { samples: [far, far, far, near(260)], cutoff: warning + 270s }
  expect scene.saves(quarters: 2) == [0, 1, 2]
}

test "equally long turns go by the list, so it's known in advance who would be saved" {
  rows: List<(Minutes, Seconds?)> = [(2, none), (2, 120), (1, none), (4, 240), (4, none), (4, 300)]
  samples = rows.map(((turn, left)) => Sample { turn, left })
  scene = Scene { samples, writers: 2, cutoff: warning + 9m }
  expect scene.saves(knows_limits: false) == [2, 0, 4] and scene.saves() == [1, 3, 2, 0, 4]
}

test "a job is owed the writer that another's limit is about to free" {
  samples: List<Sample> = [
    Sample { turn: 4, left: 240 },
    Sample { turn: 1, left: none, priority: 2 },
    Sample { turn: 4, left: none, priority: 2 },
    Sample { turn: 1, left: 1, priority: 3 },
  ]

  expect Scene { samples, writers: 2, cutoff: warning + 241s }.saves() == [1, 2]
}

test "going ahead never costs a job its save" (drawn: List<Sample>, writers: Few, left: Seconds) {
  scene = Scene { samples: drawn.first_items(7), writers, cutoff: warning + left * 1s }
  saved = scene.saves()
  expect scene.saves(knows_limits: false).all(job => saved.has(job))
}

test "a job only loses its save to its limit for the usual saves, or those with more work" (
  drawn: List<Sample>,
) {
  scene = Scene { samples: drawn.first_items(7) }
  saved = scene.saves()
  usual = scene.saves(knows_limits: false)
  if usual.size == scene.samples.size { expect saved == usual }

  for job, sample in scene.samples {
    rivals = saved.filter(other => {
      usual.has(other) or (scene.samples[other].priority, job) > (sample.priority, other)
    })

    expect saved.has(job) or not scene.has_time_for(rivals + [job])
  }
}
