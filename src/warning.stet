// Who goes ahead of the usual order after a warning, so that its limit doesn't cost it its save.
//
// A plan is a list of saves, each of which gets the next writer to come free. If they'd all end in
// time, they still would once any of them is dropped or ends early.
part of storage

// What's kept from one choice to the next.
type Warning {
  has_reordered: Bool = false,  // A job has gone ahead because of its limit.
  // The order that shows who is owed a turn. It's slow to work out, so that's only done once.
  expected_order: List<JobId>? = none,
}

// What would become of the waiting saves if they were asked for in the expected order.
data Forecast {
  first: JobId?,
  owed: List<Candidate>,     // These would be made, so no job may go ahead at their cost.
  cut_off: List<Candidate>,  // Only the cutoff would keep these out.
}

// Returns the save to make in place of the usual one, if making that first would cost a job its
// own.
fn Storage.choose_to_go_ahead(
  edit self,
  usual: Candidate,
  waiting: [Candidate],
  now: Duration,
) -> Candidate? {
  if @warning is none { return none }
  possible = waiting.filter(save => now + save.turn <= @deadline(save))
  if not @minds_limits(possible) { return none }

  everyone = possible.sorted_by(save => @rank(save))
  ahead = try if @holds(everyone, now) {
    @first_if_pressed(everyone, usual, now)
  } else {
    @choose_among_too_many(usual, waiting, possible, now)
  }

  @since_warning().has_reordered = true
  ahead
}

// Some saves will be left out, but none that's owed.
fn Storage.choose_among_too_many(
  edit self,
  usual: Candidate,
  waiting: [Candidate],
  possible: [Candidate],
  now: Duration,
) -> Candidate? {
  forecast = @forecast(waiting, now)
  plan = @fill_plan(forecast.owed, possible, now)
  is_as_forecast = plan.size == forecast.owed.size and forecast.owed.first() == usual
  ahead = if is_as_forecast { none } else { @first_if_pressed(plan, usual, now) }
  if forecast.first != (ahead else usual).job {
    @since_warning().expected_order = forecast.order_under(plan)
  }

  ahead
}

fn Storage.since_warning(self) -> edit Warning { @warning else panic("there has been a warning") }

fn Storage.forecast(edit self, waiting: [Candidate], now: Duration) -> Forecast {
  order = @since_warning().expected_order.take() else @usual_order(waiting, now)
  by_job = Map.of(waiting, save => (save.job, save))
  saves = order.filter_map(job => by_job.get(job))
  @since_warning().expected_order = order

  owed = @made_in_time(saves, now)
  is_owed = jobs_in(owed)
  cut_off = saves.filter(save => not is_owed.has(save.job) and not @is_near(save))
  Forecast { first: saves.first()?.job, owed, cut_off }
}

// Once the order has changed, the plan is what shows how the owed saves can all still be made. Any
// time that's gained goes first to the jobs that only the cutoff keeps out.
fn Forecast.order_under(self, plan: [Candidate]) -> List<JobId> {
  is_owed = jobs_in(@owed)
  (plan.filter(save => is_owed.has(save.job)) + @cut_off).map(save => save.job)
}

fn jobs_in(saves: [Candidate]) -> Set<JobId> { Set.of(saves.map(save => save.job)) }

fn Storage.is_near(self, save: Candidate) -> Bool { save.limit < @cutoff }

fn Storage.deadline(self, save: Candidate) -> Duration { min(save.limit, @cutoff) }

// Earliest limit first, and then longest first, which shares the turns out best among writers.
fn Storage.rank(self, save: Candidate) -> (Duration, Duration, Standing) {
  (@deadline(save), 0s - save.turn, save.standing())
}

// Whether a limit has changed the order, or could among these saves.
fn Storage.minds_limits(self, saves: [Candidate]) -> Bool {
  @since_warning().has_reordered or saves.any(save => @is_near(save))
}

fn Storage.holds(self, plan: [Candidate], now: Duration) -> Bool {
  var bookings = @bookings()
  plan.all(save => bookings.book(now, save.turn) <= @deadline(save))
}

// Returns the plan's first save, or none if the plan can wait for the usual one.
fn Storage.first_if_pressed(
  self,
  plan: [Candidate],
  usual: Candidate,
  now: Duration,
) -> Candidate? {
  var bookings = @bookings()
  _ = bookings.book(now, usual.turn)
  can_wait =
    plan.all(save => save.job == usual.job or bookings.book(now, save.turn) <= @deadline(save))
  if can_wait or not @minds_limits(plan) { none } else { plan[0] }
}

// Adds each job that would miss its limit and that there's room for, most unsaved work first.
fn Storage.fill_plan(
  self,
  owed: [Candidate],
  possible: [Candidate],
  now: Duration,
) -> List<Candidate> {
  var plan = owed.sorted_by(save => @rank(save))
  if not @holds(plan, now) { plan = copy owed }

  is_owed = jobs_in(owed)
  missing = possible.filter(save => @is_near(save) and not is_owed.has(save.job))
  for save in missing.sorted_by(other => other.standing()) {
    position = plan.find_where(other => @rank(other) > @rank(save)) else plan.size
    plan.insert(position, save)
    if not @holds(plan, now) { _ = plan.remove(position) }
  }

  plan
}

// A plan allows for whole turns, since a job that's stopped may go on saving. To judge who is owed
// one, it's safer to suppose that it frees its writer at once.
fn Turn.end_or_limit(self) -> Duration { min(@end(), @limit) }

fn Storage.bookings_to_limits(self) -> Bookings {
  Bookings.new(@writers, @turns.map((_, turn) => turn.end_or_limit()))
}

// Returns the saves that would be made if the jobs were asked in this order, whatever their limits.
fn Storage.made_in_time(self, order: [Candidate], now: Duration) -> List<Candidate> {
  var bookings = @bookings_to_limits(), made = List<Candidate>()
  for save in order {
    begins = bookings.next_free(now)
    if begins >= save.limit or begins + save.turn > @cutoff { continue }
    _ = bookings.book(now, min(save.turn, save.limit - begins))
    if begins + save.turn <= save.limit { made.push(save) }
  }

  made
}

// Returns the order in which the jobs would be asked if none went ahead, and each used its whole
// turn or was stopped at its limit. Those that only the cutoff keeps out come last.
fn Storage.usual_order(self, waiting: [Candidate], from: Duration) -> List<JobId> {
  var storage = copy self, left = copy waiting, order = List<JobId>(), now = from
  loop {
    now = storage.bookings_to_limits().next_free(now)
    storage.turns.retain((_, turn) => turn.end_or_limit() > now)
    running = left.filter(save => save.limit > now).map(save => save.at(now))
    next = storage.choose(running, now) else break

    storage.begin(next.job, final_turn(next, now))
    left.retain(save => save.job != next.job)
    order.push(next.job)
  }

  left.retain(save => not @is_near(save))
  order + left.sorted_by(save => save.standing()).map(save => save.job)
}
