import ./unsaved { UnsavedWork }

type Seconds = Int where 1 <= it <= 20
type Writers = Int where 1 <= it <= 3

// A save's turn, and how long it really takes if that's less.
data Sample { turn: Seconds, takes: Seconds, worth: u8 }

data Save { job: JobId, from: Duration, to: Duration }

const cutoff = 200s

// Plays the end of an allocation a second at a time.
fn saves_made(samples: [Sample], writers: Count, window: Duration) -> List<Save> {
  var storage = Storage.new(writers, window, 1s, cutoff), saves = List<Save>()
  var waiting = List.filled_by(samples.size, job => {
    Candidate {
      job,
      turn: samples[job].turn * 1s,
      work: UnsavedWork { worth: F64(samples[job].worth) },
    }
  })

  for second in 0..=cutoff.seconds() {
    now = second * 1s
    for save in saves {
      if save.to == now { storage.release(save.job) }
    }

    while storage.begin_next(waiting, now) is some(job) {
      saves.push(Save { job, from: now, to: now + min(samples[job].turn, samples[job].takes) * 1s })
      waiting.retain(candidate => candidate.job != job)
    }
  }

  saves
}

fn exact(turn: Seconds, worth: u8) -> Sample { Sample { turn, takes: turn, worth } }

test "saves follow one another, and end just before the cutoff" {
  expect saves_made([exact(10, 1), exact(20, 9)], 1, 1m)
    == [Save { job: 1, from: 169s, to: 189s }, Save { job: 0, from: 189s, to: 199s }]
}

test "after a quick save, the next job works on until it has to save" {
  saves = saves_made([Sample { turn: 20, takes: 1, worth: 9 }, exact(10, 1)], 1, 1m)
  expect saves.map(save => save.from) == [169s, 189s]
}

test "a full window goes to the most valuable, and time that they leave goes to the rest" {
  expect saves_made([exact(20, 1), exact(20, 3), exact(20, 2)], 1, 45s).map(s => s.job) == [1, 2]

  quick = Sample { turn: 20, takes: 5, worth: 3 }
  expect saves_made([exact(20, 1), quick, exact(20, 2)], 1, 45s).map(s => s.job) == [1, 2, 0]
}

test "two short saves don't take both writers from a long one that has to begin now" {
  saves = saves_made([exact(10, 1), exact(10, 1), exact(20, 1)], 2, 20s)
  expect saves.map(save => (save.job, save.from)) == [(0, 179s), (2, 179s), (1, 189s)]
}

test "saves only hold up a job that has time for its own, and no free writer" {
  writers = each(1, 2)
  var storage = Storage.new(writers, 1m, 1s, cutoff)
  expect storage.begin_next(
    [Candidate { job: 0, turn: 20s, work: UnsavedWork { worth: 1.0 } }],
    179s,
  ) == 0

  waiting = [Candidate { job: 1, turn: 10s, work: UnsavedWork { worth: 1.0 } }]
  expect storage.is_holding_up(waiting, 190s) == (writers == 1)
  expect not storage.is_holding_up(waiting, 191s)
}

test "the final saves only begin earlier for a limit save that runs into them" {
  var storage = Storage.new(2, 1m, 1s, cutoff)
  is_late = each(true, false)
  storage.begin(2, Turn { kind: :limit, began: if is_late { 175s } else { 174s }, length: 10s })
  waiting = [0, 1].map(job => Candidate { job, turn: 10s, work: UnsavedWork { worth: 1.0 } })
  expect storage.next_due(waiting) == if is_late { 179s } else { 184s }
}

test "saves keep to the window and the writers, and all are made if there's time" (
  drawn: List<Sample>,
  writers: Writers,
  window: Seconds,
) {
  samples = drawn.first_items(8)
  saves = saves_made(samples, writers, window * 8s)
  for save in saves {
    expect cutoff - 1s - window * 8s <= save.from and save.to <= cutoff
    expect saves.count(other => other.from <= save.from < other.to) <= writers
  }

  longest = samples.map(sample => sample.turn).max() else 0
  if samples.sum(sample => sample.turn) + longest * (writers - 1) <= window * 8 * writers {
    expect saves.size == samples.size
  }
}

test "all saves are made if the window holds them longest first, however early they end" (
  drawn: List<Sample>,
  writers: Writers,
) {
  samples = drawn.first_items(8)
  var loads = List.filled(writers, 0s)
  for sample in samples.sorted_by(other => -other.turn) {
    loads.sort()
    loads[0] += sample.turn * 1s
  }

  window = loads.max() else panic("there's a writer")
  saves = saves_made(samples, writers, window)
  expect saves.size == samples.size and saves.all(save => save.to <= cutoff)
}
