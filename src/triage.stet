// Decides whose unsaved work matters most, when the storage may not have time for everyone's.
import ./jobs { JobId }
import ./unsaved { Standing, UnsavedWork }

pub data Candidate {
  job: JobId,
  turn: Duration,             // how long its save is expected to occupy the storage
  work: UnsavedWork,          // as of the time of the choice
  limit: Duration = forever,  // when its job's limit ends
}

pub fn Candidate.at(self, time: Duration) -> Candidate {
  Candidate { ..self, work: @work.at(time) }
}

pub fn Candidate.standing(self) -> Standing { @work.standing(@job) }

// The search divides the time that's left into this many ticks, and rounds each turn up to them.
const tick_count = 4096

// The most valuable set of saves that's been found for some number of ticks.
data Selection { worth: F64 = 0.0, first: JobId? = none }

// Finds the set of saves that's worth most among those that fit in `time_left` one after another,
// and returns the one of them that rescues most for each second, since the last is least safe.
// It's asked again before each save, so time that one gains or loses is shared out afresh.
pub fn next_save(candidates: [Candidate], time_left: Duration) -> JobId? {
  if time_left <= 0s { return none }

  // This is the usual table for a knapsack. The candidates come in rising order of urgency, so the
  // last to join a selection is the first to be saved.
  var best = List.filled(tick_count + 1, Selection {})
  for candidate in candidates.sorted_by(other => (other.urgency(), -other.job)) {
    if candidate.turn > time_left { continue }
    needed = candidate.turn.micros().mul_div(tick_count, time_left.micros(), :ceiling)
      else panic("a turn that fits takes at most all the ticks")

    for ticks in reverse needed..=tick_count {
      worth = best[ticks - needed].worth + candidate.work.worth
      if worth >= best[ticks].worth { best[ticks] = Selection { worth, first: candidate.job } }
    }
  }

  best[tick_count].first
}

fn Candidate.urgency(self) -> F64 { @work.worth / @turn.float_seconds() }

// Returns a time in which `writers` can get through these turns, whatever order they come in. Each
// starts by the time that an even share of the others is done. For one writer it's their sum.
pub fn time_for_all(turns: [Duration], writers: Int) -> Duration {
  longest = turns.max() else return 0s
  var total = 0s
  for turn in turns { total += turn }
  (total - longest) / writers + longest
}
