// What the researcher is told at the end.
import csv
import time
import unicode
import ./account { Account }
import ./allocation { Allocation }
import ./jobs { Job, Name }
import ./outcome { Outcome }
import ./tally { Tally }

// Returns the name and status of each job that belongs on the resumption list.
pub fn unfinished(jobs: [Job], outcomes: [Outcome]) -> List<(Name, Text)> {
  require outcomes.size == jobs.size
  claim every id, job in jobs {
    outcomes[id] is :finished or any (name, _) in result { name == job.name }
  }

  var statuses = List<(Name, Text)>()
  for id, job in jobs {
    if outcomes[id] is not :finished { statuses.push((job.name, outcomes[id].describe())) }
  }

  statuses
}

// The summary has a row for each of these.
table Group   | label: Str {
  finished    | "finished"
  saved       | "saved, to resume"
  cut_off     | "cut off, work lost"
  failed      | "failed"
  not_started | "not started"
}

fn group_of(outcome: Outcome) -> Group {
  match outcome {
    :finished => :finished
    :saved | :may_have_saved(_) => :saved
    :not_started | :unfit(_) => :not_started
    :unconfirmed | :crashed(_) | :failed(_) => :failed
    :stopped(_) => if outcome.is_failure() { :failed } else { :cut_off }
  }
}

// Returns the part of a job's node time that belongs in a group's row.
fn time_in(group: Group, account: Account, outcome: Outcome) -> Duration {
  saved_group: Group = if outcome is :finished { :finished } else { :saved }
  var time = 0s
  if group == saved_group { time += account.saved }
  if group is :cut_off { time += account.lost }
  if group is :failed { time += account.crashed }
  if group == group_of(outcome) { time += account.unsaved }
  time
}

// Returns a table of where all of the node time went.
pub fn summary(ended: Allocation) -> Text {
  nodes = ended.tally.nodes
  total = ended.tally.elapsed * nodes.size

  var rows: List<List<Text>> = [["", "jobs", "node time", "share"]]
  for group in Group.all {
    count = ended.outcomes.count(outcome => group_of(outcome) == group)
    var used = 0s
    for job, outcome in ended.outcomes { used += time_in(group, ended.account(job), outcome) }
    rows.push(row(group.label, "{count}", used, total))
  }

  rows.push(row("idle, held for a large job", "", sum(nodes.map(node => node.reserved)), total))
  rows.push(row("idle, no waiting job fitted", "", sum(nodes.map(node => node.no_fit)), total))
  rows.push(row("idle, no job was waiting", "", sum(nodes.map(node => node.no_jobs)), total))
  rows.push(row("total", "{ended.jobs.size}", total, total))

  heading = "Ran for {readable(ended.tally.elapsed)} of {readable(ended.terms.length)} "
    + "on {nodes.size.with_noun("node", "nodes")}."
  "{heading}\n{unicode.format_table(rows, [:left, :right, :right, :right])}"
}

fn row(label: Str, jobs: Str, node_time: Duration, total: Duration) -> List<Text> {
  share = if total == 0s { 0.0 } else { 100.0 * node_time.float_seconds() / total.float_seconds() }
  [label, jobs, readable(node_time), "{share.to_fixed(1)}%"]
}

fn sum(lengths: [Duration]) -> Duration {
  var total = 0s
  for length in lengths { total += length }
  total
}

fn readable(length: Duration) -> Text { time.format_duration((length + 500ms).round_down(1s)) }

// Returns each node's time in seconds, as CSV.
pub fn idle_table(hosts: [Text], tally: Tally) -> Text {
  var writer = csv.Writer.for_programs(',', line_ending: :lf)
  writer.write_row(["node", "busy", "idle", "idle_reserved", "idle_no_fit", "idle_no_jobs"])
  for id, node in tally.nodes {
    writer.write_cell(hosts[id])
    for length in [node.busy, node.idle(), node.reserved, node.no_fit, node.no_jobs] {
      writer.write_cell(length.float_seconds().to_fixed(1))
    }

    writer.end_row()
  }

  writer.take_text()
}
