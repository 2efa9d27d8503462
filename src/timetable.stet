// Plans the limit saves: which of them there's time for, and when each one begins.
//
// A plan takes the saves earliest limit first where it can, and gives each the next writer to come
// free. It's made afresh for each decision, so time that one gains or loses is shared out again.
import ./bookings { Bookings }
import ./jobs { JobId }
import ./unsaved { Standing, UnsavedWork }

pub data LimitSave {
  job: JobId,
  turn: Duration,
  work: UnsavedWork,  // from when its job started, or will once a routine save has ended
  ready: Duration,    // It can't be asked before this.
  limit: Duration,    // when the job will be stopped
}

fn LimitSave.standing(self, time: Duration) -> Standing { @work.at(time).standing(@job) }

// Returns when this job's unsaved work will pass the other's, if it's behind now and catching up.
fn LimitSave.passes(self, other: LimitSave, now: Duration) -> Duration? {
  gain = @work.weight - other.work.weight
  if gain <= 0.0 or @standing(now) < other.standing(now) { return none }
  seconds = (other.work.at(now).worth - @work.at(now).worth) / gain
  now + (try (seconds * 1e6).to_int()) * 1us + 1us
}

// The final saves that the others have to leave time for.
pub data FinalSaves {
  turns: List<Duration>,  // longest first
  due: Duration,          // when they begin, if they aren't held up
  earliest: Duration,     // when the window opens, or now if it has
  cutoff: Duration,
}

// Whether no final save loses its turn to the booked ones, the last of which ends at `end`.
pub fn FinalSaves.survive(self, take bookings: Bookings, end: Duration) -> Bool {
  end <= @due or @turns.all(turn => bookings.book(@earliest, turn) <= @cutoff)
}

// No turn begins just when it was planned to, so each needs some time to be late in. A window with
// room has that at its end, but a full one has none to spare.
fn FinalSaves.aim(self, grace: Duration) -> Duration {
  if @due > @earliest { @due } else { @due - grace }
}

data Slot { save: LimitSave, deadline: Duration }

pub type Timetable {
  now: Duration,
  bookings: Bookings,  // of the turns that are under way
  finals: FinalSaves,
  slots: List<Slot> = [],
  left_out: List<LimitSave> = [],
}

pub fn Timetable.new(
  saves: [LimitSave],
  take bookings: Bookings,
  take finals: FinalSaves,
  grace: Duration,
  now: Duration,
) -> Timetable {
  var timetable = Timetable { now, bookings, finals }
  timetable.choose(saves)

  // A turn that's bound to be late is to be no later than it has to.
  ends = timetable.ends(now)
  aim = timetable.finals.aim(grace)
  for position, edit slot in timetable.slots {
    slot.deadline = max(min(slot.save.limit - grace, aim), ends[position])
  }

  timetable
}

// Picks the saves that can end by their limits, preferring those with more unsaved work.
fn Timetable.choose(edit self, saves: [LimitSave]) {
  slots = saves
    .filter(save => max(save.ready, @now) + save.turn <= save.limit)
    .map(save => Slot { save, deadline: save.limit })

  @slots = slots.sorted_by(slot => slot.rank())
  if @holds(@now) { return }

  @slots.clear()
  for slot in slots.sorted_by(other => other.save.standing(@now)) {
    if not @make_room(slot) { @left_out.push(slot.save) }
  }
}

// Adds a turn if the plan still holds with it. The order of the limits may leave a writer idle, as
// it waits for a job to be ready or for a long turn to end, so other places are tried too.
fn Timetable.make_room(edit self, slot: Slot) -> Bool {
  rank = slot.rank()
  ready = max(slot.save.ready, @now)
  by_limit = @slots.find_last_where(other => other.rank() < rank).map(at => at + 1) else 0

  // It may save while an earlier turn's job is still getting ready.
  before_unready = @slots[..by_limit].find_where(other => other.save.ready > ready)

  // It may have to take a writer at once, and leave the shorter turns to share the others.
  before_shorter = @slots[..by_limit].find_where(other => other.save.turn < slot.save.turn)

  // Later turns may use the time in which its own job is getting ready.
  after_ready = @slots[by_limit..]
    .find_last_where(other => max(other.save.ready, @now) < ready)
    .map(at => by_limit + at + 1)

  places = [some(by_limit), before_unready, before_shorter, after_ready]
  for position in places.filter_map(place => place) {
    @slots.insert(position, slot)
    if @holds(@now) { return true }
    _ = @slots.remove(position)
  }

  false
}

// The order of the turns mustn't change as time passes, or one could be overdue without warning.
fn Slot.rank(self) -> (Duration, Standing) { (@save.limit, @save.standing(@save.limit)) }

// Returns when each turn would end, if none began before `from`.
fn Timetable.ends(self, from: Duration) -> List<Duration> {
  var bookings = copy @bookings
  @slots.map(slot => bookings.book(max(from, slot.save.ready), slot.save.turn))
}

// Whether each turn would meet its deadline and cost no final save, if none began before `from`.
fn Timetable.holds(self, from: Duration) -> Bool {
  var bookings = copy @bookings, last = 0s
  for Slot { save, deadline } in @slots {
    end = bookings.book(max(from, save.ready), save.turn)
    if end > deadline { return false }
    last = max(last, end)
  }

  @slots.is_empty() or @finals.survive(bookings, last)
}

// Returns the saves that can't be put off any longer, in the plan's order.
pub fn Timetable.due(self) -> List<LimitSave> {
  later = @now + 1us
  if @holds(later) { return [] }

  var plan = copy self, due = List<LimitSave>()
  ends = @ends(@now)
  for position, Slot { save, .. } in reverse @slots {
    if ends[position] > @now + save.turn { continue }  // It can't begin yet.
    plan.slots[position].save.ready = later
    if not plan.holds(@now) {
      plan.slots[position].save.ready = save.ready
      due.push(save)
    }
  }

  due.reversed()
}

// Returns the last time at which the next of these saves can begin, or none if there are none.
pub fn Timetable.next_due(self) -> Duration? {
  var low = @now, high = try @slots.first()?.deadline
  while low < high {
    middle = high - (high - low) / 2
    if @holds(middle) { low = middle } else { high = middle - 1us }
  }

  low
}

// Returns when a save that's left out will next come to be worth more than one that's planned.
pub fn Timetable.next_upset(self) -> Duration? {
  @left_out.filter_map(save => @slots.filter_map(slot => save.passes(slot.save, @now)).min()).min()
}

// Books a routine save that begins now, unless its turn would delay a limit save.
pub fn Timetable.admit(edit self, job: JobId, turn: Duration) -> Bool {
  var plan = copy self
  end = plan.bookings.book(@now, turn)

  // The job then has to run for a turn's length. Its own limit save may wait for that, if it still
  // ends by the limit.
  if edit plan.slots.first_where(slot => slot.save.job == job) is some(own) {
    own.save.ready = end + turn
    own.deadline = min(own.deadline + turn, own.save.limit)
  }

  if not plan.holds(@now) { return false }
  self = plan
  true
}
