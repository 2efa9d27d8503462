// The wording of the log.
import time
import ./allocation { Allocation }
import ./jobs { JobId }
import ./outcome { Outcome }

pub type Event = job(JobId, JobEvent) | warned | halted

pub type JobEvent =
  | cannot_start
  | cannot_save
  | started(hosts: List<Text>)
  | asked_to_save
  | not_asked(cause: Text)
  | missed_signal(cause: Text)
  | nodes_withheld
  | nodes_restored
  | filed(Outcome)  // The allocation has to have been told of this already.

pub fn Event.log_line(self, allocation: Allocation, now: Duration) -> Text {
  message: Text = match self {
    :job(job, event) => "{allocation.jobs[job].name}: {event.describe(job, allocation, now)}"
    :warned => "ending early: making the final saves now. Ctrl-C skips them"
    :halted => "stopping every job"
  }

  "[{time.format_duration(now.round_down(1s))}] {message}"
}

fn JobEvent.describe(self, job: JobId, allocation: Allocation, now: Duration) -> Text {
  match self {
    :cannot_start => allocation.outcomes[job].describe()
    :cannot_save => "can't save: its turn is longer than --save-window"
    :started(hosts) => "started on {hosts.join(",")}"
    :asked_to_save => "asked to save"
    :not_asked(cause) => "couldn't be asked to save: {cause}"
    :missed_signal(cause) => "missed its signal: {cause}"
    :nodes_withheld => "may still have processes, so its nodes are out of use"
    :nodes_restored => "its processes are gone, so its nodes are back in use"
    :filed(outcome) => describe_filing(job, outcome, allocation, now)
  }
}

fn describe_filing(job: JobId, outcome: Outcome, allocation: Allocation, now: Duration) -> Text {
  status = allocation.outcomes[job]
  if allocation.will_retry(job, now) { return "{status.describe()}, and will be tried again" }
  if status is not :saved or not allocation.is_rejoining(job) { return status.describe() }
  if outcome is :saved { return "saved, and back in the line" }
  "stopped at its limit, and back in the line with its last save"
}
