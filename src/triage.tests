type Seconds = Int where 1 <= it <= 30
type Writers = Int where 1 <= it <= 4
data Sample { turn: Seconds, worth: u8 }

fn candidates_of(samples: [Sample]) -> List<Candidate> {
  List.filled_by(samples.size, job => {
    Candidate {
      job,
      turn: samples[job].turn * 1s,
      work: UnsavedWork { worth: F64(samples[job].worth) },
    }
  })
}

// Makes one save after another for as long as there's one to make, and returns their jobs.
fn saves_made(samples: [Sample], window: Duration) -> List<JobId> {
  var waiting = candidates_of(samples), time_left = window, saved = List<JobId>()
  while next_save(waiting, time_left) is some(job) {
    saved.push(job)
    time_left -= samples[job].turn * 1s
    waiting.retain(candidate => candidate.job != job)
  }

  expect time_left >= 0s
  saved
}

fn sample(turn: Seconds, worth: u8) -> Sample { Sample { turn, worth } }

test "when all fit, the one that rescues most for each second goes first, and ties go by the list" {
  expect saves_made([sample(10, 10), sample(2, 8), sample(10, 10), sample(5, 0)], 1m)
    == [1, 0, 2, 3]
}

test "a small save doesn't crowd out a large one that's worth more" {
  expect saves_made([sample(1, 5), sample(30, 100)], 30s) == [1]
}

test "nor does a large one crowd out two that are worth more together" {
  expect saves_made([sample(20, 70), sample(14, 45), sample(14, 45)], 30s) == [1, 2]
}

expect saves_made([sample(30, 1)], 29s).is_empty() and saves_made([sample(1, 1)], 0s).is_empty()

// The extra half second is more than rounding to ticks can cost, and too little for another save.
test "no other set of saves would have rescued more" (drawn: List<Sample>, window: Seconds) {
  samples = drawn.first_items(8)
  var most = 0
  for subset in 0..(1 << samples.size) {
    var seconds = 0, worth = 0
    for job, member in samples {
      if ((subset >> job) & 1) == 1 {
        seconds += member.turn
        worth += member.worth
      }
    }

    if seconds <= window { most = max(most, worth) }
  }

  expect saves_made(samples, window * 1s + 500ms).sum(job => Int(samples[job].worth)) == most
}

test "writers get through the turns in the time that's allowed" (
  seconds: List<Seconds>,
  writers: Writers,
) {
  turns = seconds.map(count => count * 1s)
  var busy_until = List.filled(writers, 0s)
  for turn in turns {
    busy_until.sort()
    busy_until[0] += turn
  }

  expect busy_until.all(end => end <= time_for_all(turns, writers))
}

expect time_for_all([1m, 2m, 3m], 1) == 6m and time_for_all([1m, 1m, 1m, 1m, 1m], 2) == 3m
