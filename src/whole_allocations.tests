// Plays whole allocations of generated jobs. The machine checks each order as it goes, and these
// tests check how it all ends.
import ./allocation { Allocation }
import ./fixtures { hour, job, saver }
import ./jobs { Job }
import ./machine { Habit, Machine, Role }
import ./terms { Terms }

fn accounted_time(ended: Allocation) -> Duration {
  var total = 0s
  for id in 0..ended.jobs.size {
    account = ended.account(id)
    total += account.saved + account.lost + account.crashed + account.unsaved
  }

  total
}

type Width = Int where 1 <= it <= 5
type FewMinutes = Int where 1 <= it <= 90
type Writers = Int where 1 <= it <= 2

table Saving | habit: Habit      | writing: Duration {
  impossible | :ignores_requests | 0s
  in_time    | :keeps_to_turn    | 3m
  slow       | :writes_slowly    | 9m
  ignored    | :ignores_requests | 0s
}

// A job with no save_every.
data Plain {
  nodes: Width,
  limit: FewMinutes,
  needs: FewMinutes,
  saving: Saving,
  ignores_term: Bool,
}

fn Plain.role(self, writers: Writers) -> Role {
  Role {
    job: if @saving is :impossible { job(@nodes, @limit * 1m) } else { saver(@nodes, @limit * 1m) },
    turn: 1m + writers * 3m,
    needs: @needs * 1m,
    habit: @saving.habit,
    writing: @saving.writing,
    ignores_term: @ignores_term,
    code_at_stop: 0,
  }
}

test "whatever the jobs do, nodes and storage aren't overbooked, and it all ends in time" (
  samples: List<Plain>,
  writers: Writers,
) {
  var machine = Machine.new(samples.map(sample => sample.role(writers)), Terms { ..hour, writers })
  machine.play_until(forever)
  ended = machine.allocation
  expect machine.now <= 59m

  var busy = 0s
  for id, sample in samples {
    outcome = ended.outcomes[id]
    expect machine.jobs[id].nodes.is_empty() == (outcome is :not_started | :unfit(_))
    if outcome is :finished { expect sample.needs <= sample.limit }
    if sample.saving is :in_time { expect outcome != :stopped(:stalled_save) }
    busy += machine.jobs[id].work * sample.nodes
  }

  expect accounted_time(ended) == busy
  expect ended.tally.nodes.sum(node => node.idle().micros()) == (machine.now * 4 - busy).micros()
}

type Kilobytes = Int where 1 <= it <= 200
type Quarters = Int where 1 <= it <= 4

// `uses` is how much of its turn the job takes, up to when its files are in place.
data Saver { size: Kilobytes, priority: Width, uses: Quarters }

fn Saver.role(self, writers: Width) -> Role {
  turn = 1m + @size * writers * 1500ms
  Role {
    job: Job { ..job(1, 9h), save_size: @size * 1000, priority: @priority },
    turn,
    needs: 9h,
    writing: turn * @uses / 4,
  }
}

test "if the turns just fit in the window and each is kept to, every save is made in time" (
  drawn: List<Saver>,
  writers: Width,
) {
  roles = drawn.first_items(8).map(sample => sample.role(writers))
  longest = roles.map(role => role.turn).max() else 1m
  save_window = (roles.sum(role => role.turn.micros()) * 1us + longest * (writers - 1)) / writers

  var machine =
    Machine.new(roles, Terms { ..hour, node_count: 8, length: 6h, writers, save_window })
  machine.play_until(forever)
  expect machine.orders.all(order => order is :start(_) | :save(_))
  expect machine.allocation.outcomes.all(outcome => outcome is :saved) and machine.now <= 5h + 57m
}

// The rest of these allocations last two hours, and most of their jobs have a save_every.
const grace = 1m
const cutoff = 118m
const window = 16m
const window_opens = 101m

type Few = Int where 1 <= it <= 3
type Retries = Int where 0 <= it <= 3
type Minutes = Int where 1 <= it <= 130
type Period = Int where 1 <= it <= 60
type Blocks = Int where 1 <= it <= 120  // of 2,000 bytes

// `uses` is how much of its turn a job takes if it keeps to it, up to when its files are in place.
// `lasts` is how long a run may go on before it crashes, for each of the job's crashes in turn.
data Sample {
  nodes: Few,
  limit: Minutes,
  needs: Minutes,
  save_every: Period?,
  size: Blocks,
  uses: Quarters,
  habit: Habit,
  ignores_term: Bool,
  lasts: List<Period>,
}

fn Sample.role(self) -> Role {
  turn = 1m + @size * 3s
  time_to_save = turn * @uses / 4
  save_every = @save_every.map(minutes => minutes * 1m)
  Role {
    job: Job { ..job(@nodes, @limit * 1m), save_size: @size * 2000, save_every },
    turn,
    needs: @needs * 2m,
    habit: @habit,
    writing: if @habit is :writes_slowly { turn * 5 } else { time_to_save / 2 },
    syncing: time_to_save / 2,
    ignores_term: @ignores_term,
    lasts: @lasts.map(minutes => minutes * 1m),
  }
}

fn machine_for(samples: [Sample], writers: Few, retries: Retries) -> Machine {
  terms = Terms {
    node_count: 6,
    length: 2h,
    grace,
    bandwidth: 1000 * writers,
    writers,
    save_delay: 1m,
    save_window: window,
    retries,
  }

  Machine.new(samples.map(sample => sample.role()), terms)
}

test "whatever the jobs do, none runs twice or delays the reserved one, and the accounts add up" (
  drawn: List<Sample>,
  writers: Few,
  retries: Retries,
) {
  var machine = machine_for(drawn.first_items(10), writers, retries)
  machine.play_until(forever)
  ended = machine.allocation

  for id, fake in machine.jobs {
    account = ended.account(id)
    expect account.saved >= fake.saved_work * fake.role.job.nodes
    if fake.saved_work == 0s { expect account.saved == 0s and account.lost == 0s }
    if ended.outcomes[id] is :saved { expect account.unsaved == 0s }
    if fake.role.job.save_every is none { expect account.lost == 0s }
    expect account.crashed >= fake.crashed_work * fake.role.job.nodes
    if fake.crashes == 0 { expect account.crashed == 0s }

    // A retry is only given up for lack of time.
    if fake.awaits_retry {
      expect ended.outcomes[id] is :crashed(_) and machine.now > window_opens
    }
  }

  expect accounted_time(ended).micros() == ended.tally.nodes.sum(node => node.busy.micros())
}

test "whatever is under way at a warning, the writers aren't overbooked and no job starts again" (
  drawn: List<Sample>,
  writers: Few,
  warning: Minutes,
) {
  var machine = machine_for(drawn.first_items(10), writers, retries: 1)
  machine.play_until(warning * 1m)
  starts = machine.jobs.map(fake => fake.started)
  machine.allocation.warn()
  machine.play_until(forever)
  expect machine.jobs.map(fake => fake.started) == starts
}

// These jobs don't run out of retries, so they last until the final saves.
fn well_behaved(drawn: [Sample], retries: Retries) -> List<Sample> {
  drawn.first_items(10).map(sample => {
    Sample { ..sample, habit: :keeps_to_turn, needs: 130, lasts: sample.lasts.first_items(retries) }
  })
}

test "if every save keeps to its turn, no routine or limit save costs a final save its turn" (
  drawn: List<Sample>,
  writers: Few,
  retries: Retries,
) {
  var machine = machine_for(well_behaved(drawn, retries), writers, retries)
  machine.play_until(window_opens)

  at_risk = machine.jobs.filter(fake => { fake.process is not none and fake.limit_end() > cutoff })

  var loads = List.filled(writers, 0s)
  for fake in at_risk.sorted_by(other => other.role.turn).reversed() {
    loads.sort()
    loads[0] += fake.role.turn
  }

  if loads.all(load => load <= window) {
    machine.play_until(forever)
    expect not machine.allocation.outcomes.has(:stopped(:cutoff))
  } else if writers == 1 and loads[0] > window + grace {
    // The final saves need all of the window, so nothing else may be using it.
    expect machine.jobs.all(fake => not fake.has_turn or fake.limit_end() > cutoff)
  }
}

test "with a writer each, jobs that keep to their turns lose nothing at their limits" (
  drawn: List<Sample>,
) {
  samples = well_behaved(drawn, retries: 0).first_items(3).map(sample => {
    Sample { ..sample, save_every: sample.save_every else 60, limit: max(sample.limit, 15) }
  })

  var machine = machine_for(samples, 3, retries: 0)
  machine.play_until(forever)
  for id, outcome in machine.allocation.outcomes {
    expect outcome is (:saved | :not_started) and machine.allocation.account(id).lost == 0s
  }
}

test "no limit save is given a turn that a job with more unsaved work needs" (drawn: List<Sample>) {
  // The limits are short, so that the saves often don't all fit.
  samples = well_behaved(drawn, retries: 0).map(sample => {
    Sample { ..sample, save_every: sample.save_every else 60, limit: 6 + sample.limit % 20 }
  })

  var machine = machine_for(samples, 1, retries: 0)
  machine.checks_fairness = true
  machine.play_until(forever)
}
