// fill JOBS --nodes FILE --time DURATION --out FOLDER
import cli
import exec
import io
import system
import ./allocation { Allocation }
import ./clerks
import ./earlier_work { Conflicts }
import ./hosts { InvalidHosts }
import ./jobs { Count, InvalidList, Job, JobList, Period }
import ./line
import ./logbook { Backlog, Logbook }
import ./nodes
import ./outcome { Outcome }
import ./report
import ./storage
import ./terms { Retries, Terms }
import ./worker { Site }
import ./workspace { Workspace }

// The workspace's functions have claims on what they remove and rename, and when. These show that
// nothing gets around them.
claim never uses files except [
  exec.start,  // It opens the job's log.
  files.read,
  io.lock,
  io.make_folders,
  io.remove_tree,
  io.rename_new,
  io.save,
  io.sync_all,
  io.sync_parent,
  io.sync_tree,
]

claim never uses io.save except [
  Workspace.record_command,
  Workspace.save_idle_table,
  Workspace.save_resumption_list,
]

claim never uses io.rename_new except [Workspace.confirm_save, Workspace.publish_results]
claim never uses Workspace.remove_save except [Workspace.confirm_save]
claim never uses Workspace.confirm_save except [clerks.file]
claim never uses Workspace.publish_results except [clerks.file]

// All that's ever removed is one job's draft, or one of its saves.
claim never uses io.remove_tree except [Workspace.remove_save, Workspace.discard_draft]

// A job may put out files from the moment that it starts, so by then its command is on record.
claim never uses exec.start except [worker.launch]

// Nodes only change hands through the line, and when the worker sees that a job is gone.
claim never uses nodes.Nodes.lease except [line.Line.start_next]

claim never uses nodes.Nodes.release except [
  Allocation.exited,
  Allocation.restore,
  Allocation.resume_jobs,
]

claim never uses Allocation.exited except [worker.Worker.handle_exits]
claim never uses Allocation.restore except [worker.Worker.handle_exits]

// A turn at the storage only ends when its job's files are in place.
claim never uses storage.Storage.release except [Allocation.filed]

// Packs many jobs into one timed allocation of nodes.
data Options {
  jobs: cli.File,            // the job list, as CSV
  nodes: cli.File,           // the allocation's host names, one on each line
  time: Period,              // how long the allocation has left, such as 6h
  out: cli.File,             // where to keep results, saves and logs
  grace: Period = 15s,       // how long a job has between SIGTERM and SIGKILL
  bandwidth: Text?,          // what the storage can write each second, such as 2G
  writers: Count = 1,        // how many saves share that bandwidth at once
  save_delay: Period = 30s,  // how long a job may take to begin its save
  save_window: Period?,      // the most time for the final saves (a tenth of --time by default)
  retries: Retries = 0,      // how many times to try a job again after it crashes
  accept_changed: Bool,      // let a job keep output or a save that another command made
}

Options is cli.Cli {
  jobs as "JOBS"
  nodes as "--nodes FILE"
  time as "--time DURATION"
  out as "--out FOLDER"
  grace as "--grace DURATION"
  bandwidth as "--bandwidth SIZE"
  save_delay as "--save-delay DURATION"
  save_window as "--save-window DURATION"
}

table Verdict  | exit_code: u8 {
  all_finished | 0
  some_failed  | 1
  refused      | 2
  more_to_do   | 3
  report_lost  | 4
}

// The run can't begin, and no job has been started.
data Refused { reason: Text }

// The jobs have run, but a report couldn't be written.
data ReportLost { reason: Text }

fn read_jobs(file: cli.File) -> JobList { parse_jobs("{file}", io.read_text(file.path())) }

fn parse_jobs(file: Str, text: Str) -> JobList {
  JobList.parse(text) catch InvalidList(e) {
    fail Refused { reason: "{file}: line {e.line}: {e.problem}" }
  }
}

fn read_hosts(file: cli.File) -> List<Text> {
  hosts.parse(io.read_text(file.path())) catch InvalidHosts(e) {
    fail Refused { reason: "{file}: {e.problem}" }
  }
}

fn read_terms(options: Options, list: JobList, node_count: Size) -> Terms {
  var terms = Terms {
    node_count,
    length: options.time,
    grace: options.grace,
    bandwidth: none,
    writers: options.writers,
    save_delay: options.save_delay,
    save_window: options.save_window else options.time / 10,
    retries: options.retries,
  }

  if options.bandwidth is some(size) {
    terms.bandwidth = jobs.parse_size(size)
      else fail Refused { reason: "--bandwidth must be a size, such as 2G" }
  } else if list.jobs.any(job => job.save_size is not none) {
    fail Refused { reason: "--bandwidth is needed, since a job has a save_size" }
  }

  if terms.window_opens() <= 0s {
    fail Refused { reason: "--time must be more than --save-window and three times --grace" }
  }

  terms
}

// Keeps the unfinished jobs of earlier lists on this one's resumption lists.
fn keep_other_jobs(edit list: JobList, folder: Workspace, out: cli.File) {
  text = folder.read_resumption_list() else return
  earlier = parse_jobs("{out}/resume.csv", text)
  for job in earlier.jobs {
    if not list.has(job.name) and not folder.is_finished(job.name) {
      list.keep_row(earlier, job.name)
    }
  }
}

fn fill(options: Options) -> Verdict {
  // No job starts before there's a resumption list, and no verdict is given without a new one.
  claim before worker.run(_, _) { Workspace.save_resumption_list returned _ }
  claim if succeeds {
    after worker.run(_, _) returned _ { Workspace.save_resumption_list returned _ }
  }

  // The drafts of a worker that's still running are never removed.
  claim before Workspace.discard_draft(_, _) { io.lock returned _ }

  // The folder isn't opened for a list that has to be refused.
  claim before Workspace.open(_, _) {
    Conflicts.refusal(accepts_changed: options.accept_changed) returned none
  }

  // No job starts with a draft that an earlier worker left.
  claim before worker.run(site, allocation) {
    any Workspace.open(opened, names) returned _ {
      opened == site.workspace and every job in allocation.jobs { names.has(job.name) }
    }
  }

  began = Clock.monotonic()
  var list = read_jobs(options.jobs)
  host_names = read_hosts(options.nodes)
  terms = read_terms(options, list, host_names.size)

  folder = Workspace { top: options.out.path() }
  _lock = folder.lock() catch io.Error { reason: :busy, .. } {
    fail Refused { reason: "another worker is using {options.out}" }
  }

  conflicts = earlier_work.find_conflicts(folder, list.jobs)
  if conflicts.refusal(options.accept_changed) is some(reason) { fail Refused { reason } }
  keep_other_jobs(edit list, folder, options.out)

  // Up to here nothing in the folder has changed, so a refusal leaves it as it was.
  folder.open(list.jobs.map(job => job.name))
  for job in conflicts.changed { folder.record_command(job.name, job.command) }

  unfinished = list.jobs.filter(job => not folder.is_finished(job.name))

  // If the worker is killed, this list still has every job that may be unfinished.
  folder.save_resumption_list(list.resumption_list(unfinished.map(job => (job.name, "unknown"))))

  site = Site { workspace: folder, hosts: host_names, began }
  {
    ended = with Logbook = Backlog.new() {
      logbook.print_during(worker.error_stream(), () => {
        run_and_report(site, list, Allocation.new(unfinished, terms))
      })
    }

    io.write_stdout(report.summary(ended))
    verdict_on(ended.outcomes)
  } catch io.Error(e) {
    fail ReportLost { reason: e.unquoted() }
  }
}

fn run_and_report(site: Site, list: JobList, take allocation: Allocation) -> Allocation {
  ended = worker.run(site, allocation)
  statuses = report.unfinished(ended.jobs, ended.outcomes)
  site.workspace.save_resumption_list(list.resumption_list(statuses))
  site.workspace.save_idle_table(report.idle_table(site.hosts, ended.tally))
  ended
}

fn verdict_on(outcomes: [Outcome]) -> Verdict {
  claim (result is :all_finished) == every outcome in outcomes { outcome is :finished }

  if outcomes.any(outcome => outcome.is_failure()) { return :some_failed }
  if outcomes.all(outcome => outcome is :finished) { :all_finished } else { :more_to_do }
}

fn report_error(verdict: Verdict, message: Str) -> u8 {
  io.report(verdict.exit_code, "fill: {system.unquoted_line(message)}")
}

fn main() -> u8 {
  options = cli.read<Options>("fill") catch e { return cli.report(e) }
  verdict = fill(options) catch e {
    return match e {
      Refused(refusal) => report_error(:refused, refusal.reason)
      ReportLost(loss) => report_error(:report_lost, loss.reason)
      io.Error(cause) => report_error(:refused, cause.unquoted())
    }
  }

  verdict.exit_code
}
