// Who goes ahead of the usual order after a signal, so that its limit doesn't cost it its save.
//
// A plan is a list of saves, each of which gets the next writer to come free. If they'd all end in
// time, they still would once any of them is dropped or ends early.
part of storage

// Returns the usual choice, unless making it first would cost another job its save.
fn Storage.choose_in_hurry(
  edit self,
  usual: Candidate,
  waiting: [Candidate],
  now: Duration,
) -> Candidate {
  possible = waiting.filter(save => now + save.turn <= @deadline(save))
  if not @minds_limits(possible) { return usual }

  everyone = possible.sorted_by(save => @rank(save))
  if @holds(everyone, now) { return @begin_plan(everyone, usual, now) }

  // Some will be left out, but none that the usual order would save.
  forecast = @forecast.take() else @usual_order(waiting, now)
  by_job = Map.of(waiting, save => (save.job, save))
  order = forecast.filter_map(job => by_job.get(job))
  owed = @made_in_time(order, now)
  plan = @fill_plan(owed, possible, now)
  is_as_forecast = plan.size == owed.size and owed.first() == usual
  chosen = if is_as_forecast { usual } else { @begin_plan(plan, usual, now) }

  // Once the order has changed, the plan is what shows how they can all still be saved. Any time
  // that's gained goes first to the jobs that only the cutoff keeps out.
  is_owed = Set.of(owed.map(save => save.job))
  left_out = order.filter(save => not is_owed.has(save.job) and not @is_near(save))
  remade = plan.filter(save => is_owed.has(save.job)) + left_out
  @forecast = if order.first() == chosen { forecast } else { remade.map(save => save.job) }
  chosen
}

fn Storage.is_near(self, save: Candidate) -> Bool { save.limit < @cutoff }

fn Storage.deadline(self, save: Candidate) -> Duration { min(save.limit, @cutoff) }

// Earliest limit first, and then longest first, which shares the turns out best among writers.
fn Storage.rank(self, save: Candidate) -> (Duration, Duration, F64, JobId) {
  (@deadline(save), 0s - save.turn, -save.worth, save.job)
}

// Whether a limit has changed the order, or could among these saves.
fn Storage.minds_limits(self, saves: [Candidate]) -> Bool {
  @has_reordered or saves.any(save => @is_near(save))
}

fn Storage.holds(self, plan: [Candidate], now: Duration) -> Bool {
  var bookings = @bookings()
  plan.all(save => bookings.book(now, save.turn) <= @deadline(save))
}

// Returns the usual choice if the plan can wait for it, or else the first in the plan.
fn Storage.begin_plan(edit self, plan: [Candidate], usual: Candidate, now: Duration) -> Candidate {
  var bookings = @bookings()
  _ = bookings.book(now, usual.turn)
  can_wait =
    plan.all(save => save.job == usual.job or bookings.book(now, save.turn) <= @deadline(save))
  if can_wait or not @minds_limits(plan) { return usual }

  @has_reordered = true
  plan[0]
}

// Adds each job that would miss its limit and that there's room for, most unsaved work first.
fn Storage.fill_plan(
  self,
  owed: [Candidate],
  possible: [Candidate],
  now: Duration,
) -> List<Candidate> {
  var plan = owed.sorted_by(save => @rank(save))
  if not @holds(plan, now) { plan = copy owed }

  is_owed = Set.of(owed.map(save => save.job))
  missing = possible.filter(save => @is_near(save) and not is_owed.has(save.job))
  for save in missing.sorted_by(other => (-other.worth, other.job)) {
    position = plan.find_where(other => @rank(other) > @rank(save)) else plan.size
    plan.insert(position, save)
    if not @holds(plan, now) { _ = plan.remove(position) }
  }

  plan
}

// A plan allows for whole turns, since a job that's stopped may go on saving. To judge who is owed
// one, it's safer to suppose that it frees its writer at once.
fn Turn.end_or_limit(self) -> Duration { min(@end(), @limit) }

fn Storage.bookings_to_limits(self) -> Bookings {
  Bookings.new(@writers, @turns.map((_, turn) => turn.end_or_limit()))
}

// Returns the saves that would be made if the jobs were asked in this order, whatever their limits.
fn Storage.made_in_time(self, order: [Candidate], now: Duration) -> List<Candidate> {
  var bookings = @bookings_to_limits(), made = List<Candidate>()
  for save in order {
    begins = bookings.next_free(now)
    if begins >= save.limit or begins + save.turn > @cutoff { continue }
    _ = bookings.book(now, min(save.turn, save.limit - begins))
    if begins + save.turn <= save.limit { made.push(save) }
  }

  made
}

// Returns the order in which the jobs would be asked if none went ahead, and each used its whole
// turn or was stopped at its limit. Those that only the cutoff keeps out come last.
fn Storage.usual_order(self, waiting: [Candidate], from: Duration) -> List<JobId> {
  var storage = copy self, left = copy waiting, order = List<JobId>(), now = from
  loop {
    now = storage.bookings_to_limits().next_free(now)
    storage.turns.retain((_, turn) => turn.end_or_limit() > now)
    running = left.filter(save => save.limit > now).map(save => save.after(now - from))
    next = storage.choose(running, now) else break

    storage.begin(next.job, final_turn(next, now))
    left.retain(save => save.job != next.job)
    order.push(next.job)
  }

  left.retain(save => not @is_near(save))
  order + left.sorted_by(save => (-save.worth, save.job)).map(save => save.job)
}
