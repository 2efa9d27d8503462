// Where one job's node time has gone, over all of its runs.
import ./jobs { Count }

// What became of a run's work. It's `lost` if the job goes on without it, from an earlier save.
pub type Fate = unsaved | saved | lost | crashed

pub type Account {
  pub readonly saved: Duration = 0s,
  pub readonly lost: Duration = 0s,
  pub readonly crashed: Duration = 0s,
  pub readonly unsaved: Duration = 0s,  // the last run's, which is judged by the job's outcome
  nodes: Count,
  fate: Fate = :unsaved,  // of the last run
  charged_until: Duration = 0s,
}

pub fn Account.new(nodes: Count) -> Account { Account { nodes } }

pub fn Account.begin_run(edit self, now: Duration) {
  @fate = :unsaved
  @charged_until = now
}

// Counts the time up to `now` as the last run's. A job may keep its nodes after that has exited.
pub fn Account.charge(edit self, now: Duration) {
  @add((now - @charged_until) * @nodes)
  @charged_until = now
}

// Records what became of the last run's work.
pub fn Account.settle(edit self, fate: Fate) {
  @fate = fate
  @add(replace(edit @unsaved, 0s))
}

fn Account.add(edit self, time: Duration) {
  match @fate {
    :unsaved => @unsaved += time
    :saved => @saved += time
    :lost => @lost += time
    :crashed => @crashed += time
  }
}
