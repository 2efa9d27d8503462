import ./jobs { Count }

const grace = 1m
const no_finals = FinalSaves { turns: [], due: forever, earliest: 47m, cutoff: 58m }

fn save(job: JobId, turn: Duration, limit: Duration, weight: F64 = 1.0) -> LimitSave {
  LimitSave { job, turn, work: UnsavedWork { weight }, ready: turn, limit }
}

// Returns each job that's asked, and when. Like the worker, it only wakes when a save ends or at
// the time that it was given, and it's `lag` late for that. Each save takes `quarters` of its turn.
fn turns_given(
  saves: [LimitSave],
  writers: Count = 1,
  finals: FinalSaves = no_finals,
  quarters: Int = 4,
  lag: Duration = 0s,
) -> List<(JobId, Duration)> {
  var waiting = copy saves, writing = List<(Duration, Duration)>(), now = 0s
  var given = List<(JobId, Duration)>()
  loop {
    writing.retain(((_, end)) => end > now)
    bookings = Bookings.new(writers, writing.map(((planned, _)) => planned))
    timetable = Timetable.new(waiting, bookings, finals, grace, now)
    if timetable.due().first() is some(next) {
      expect writing.size < writers and now >= next.ready
      given.push((next.job, now))
      writing.push((now + next.turn, now + next.turn * quarters / 4))
      waiting.retain(other => other.job != next.job)
      continue
    }

    next_end = writing.map(((_, end)) => end).min() else forever
    next_due = timetable.next_due() else forever
    if writing.is_empty() and next_due == forever { return given }
    expect next_due > now
    now = min(min(next_end, next_due + lag), timetable.next_upset() else forever)
  }
}

test "turns go earliest limit first, and as late as lets each end a grace period early" {
  saves = [save(0, 4m, 32m), save(1, 4m, 30m), save(2, 4m, 45m)]
  expect turns_given(saves) == [(1, 23m), (0, 27m), (2, 40m)]
  expect turns_given(saves, writers: 2) == [(1, 25m), (0, 27m), (2, 40m)]
}

test "with a writer each, a short turn isn't brought forward by a long one" {
  expect turns_given([save(0, 1m, 30m), save(1, 10m, 31m)], writers: 2) == [(1, 20m), (0, 28m)]
}

test "a late turn is given as soon as it can be, if it would end by the limit" {
  expect turns_given([save(0, 4m, 8m), save(1, 4m, 30m)]) == [(0, 4m), (1, 25m)]
  expect turns_given([save(0, 4m, 8m - 1us)]) == []
}

test "if they don't all fit, the one with least to lose is left out" {
  saves = [save(0, 4m, 14m, 2.0), save(1, 4m, 13m, 1.0), save(2, 4m, 15m, 3.0)]
  expect turns_given(saves) == [(0, 6m), (2, 10m)]
}

test "the job that has done more so far wins, whatever its limit, and a tie goes by the list" {
  work = UnsavedWork { weight: 1.0, as_of: each(0s, 1s) }
  restarted = LimitSave { ..save(0, 4m, 11m), work, ready: 4m + 1s }
  winner = if work.as_of == 0s { (0, 6m) } else { (1, 5m) }
  expect turns_given([restarted, save(1, 4m, 10m)]) == [winner]
}

test "a job that catches up gets its turn, though that has to begin before the other's would" {
  work = UnsavedWork { weight: 2.0, as_of: 4m }
  heavy = LimitSave { ..save(1, 8m, 21m), work, ready: 12m }
  expect turns_given([LimitSave { ..save(0, 2m, 20m), ready: 16m }, heavy]) == [(1, 12m)]
}

test "a gap that a job can only use out of order doesn't go to one with less to lose" {
  saves = [save(0, 8m, 16m, 3.0), save(1, 4m, 17m, 2.0), save(2, 4m, 8m, 1.0)]
  expect turns_given(saves) == [(1, 4m), (0, 8m)]

  // The first job has the later limit, but has to save while the second gets ready.
  crossed = [save(0, 4m, 15m, 3.0), save(1, 6m, 14m, 2.0), save(2, 3m, 6m, 1.0)]
  expect turns_given(crossed) == [(0, 4m), (1, 8m)]

  // A long turn has to begin before two short ones that have earlier limits.
  mixed = [save(0, 1m, 7m, 4.0), save(1, 1m, 7m, 3.0), save(2, 4m, 8m, 2.0), save(3, 1m, 5m, 1.0)]
  given = turns_given(mixed.map(other => LimitSave { ..other, ready: 4m }), writers: 2)
  expect given.has((2, 4m)) and given.size == 4
}

test "a turn ends before the final saves begin, and a grace period before a full window" {
  roomy = FinalSaves { ..no_finals, turns: [4m], due: 53m }
  expect turns_given([save(0, 4m, 57m)], finals: roomy) == [(0, 49m)]

  full = FinalSaves { ..no_finals, turns: [4m, 4m, 4m], due: 47m }
  expect turns_given([save(0, 4m, 57m)], finals: full, lag: 1s) == [(0, 42m + 1s)]
}

test "a turn only runs into the final saves if they'd all still be made" {
  finals = FinalSaves { ..no_finals, turns: [4m], due: 53m }
  expect turns_given([LimitSave { ..save(0, 4m, 57m), ready: 50m }], finals: finals) == [(0, 50m)]

  too_late = [LimitSave { ..save(0, 4m, 57m), ready: 50m + 1us }]
  expect turns_given(too_late, finals: finals) == []
  expect turns_given(too_late, writers: 2, finals: finals) == [(0, 50m + 1us)]
}

fn admits(job: JobId, now: Duration, writers: Count) -> Bool {
  var timetable =
    Timetable.new([save(0, 4m, 30m)], Bookings.new(writers, []), no_finals, grace, now)
  timetable.admit(job, 4m)
}

// The limit save is planned for 25m. Its own job needs 4m to save, 4m to run, and 4m to save again.
test admits {
  1, 21m, 1       => true
  1, 21m + 1us, 1 => false
  1, 24m, 2       => true
  0, 18m, 2       => true
  0, 18m + 1us, 2 => false
}

type Minutes = Int where 1 <= it <= 6
type Limit = Int where 1 <= it <= 40
type Few = Int where 1 <= it <= 4
data Sample { turn: Minutes, limit: Limit, worth: u8 }

test "no turn ends after its limit, and if they all fit, each ends a grace period early" (
  drawn: List<Sample>,
  writers: Few,
  quarters: Few,
) {
  samples = drawn.first_items(8).sorted_by(sample => (sample.limit, -Int(sample.worth)))
  saves = List.filled_by(samples.size, job => {
    save(job, samples[job].turn * 1m, samples[job].limit * 1m, F64(samples[job].worth))
  })

  var free = List.filled(writers, 0s), all_fit = true
  for LimitSave { turn, ready, limit, .. } in saves {
    free.sort()
    free[0] = max(free[0], ready) + turn
    if free[0] > limit - grace { all_fit = false }
  }

  given = turns_given(saves, writers, quarters: quarters)
  margin = if all_fit { grace } else { 0s }
  expect given.all(((job, time)) => time + saves[job].turn <= saves[job].limit - margin)
  if all_fit { expect given.size == saves.size }

  // Whatever is left out, it isn't the one with most to lose.
  possible = saves.filter(other => other.turn * 2 <= other.limit)
  if possible.min_by(other => (-other.work.weight, other.job)) is some(best) {
    expect given.any(((job, _)) => job == best.job)
  }
}
