// The event loop. It carries out the allocation's orders, and waits for jobs to exit, for the
// clerks, for a signal and for the next deadline, all at once.
import children
import exec
import io
import net
import sockets { SignalQueue }
import tasks
import time
import unix
import ./allocation { Allocation, Order }
import ./clerks { Desk, Trays }
import ./jobs { Job, JobId }
import ./line { Placement }
import ./logbook { Logbook }
import ./outcome { Exit, Outcome, saved_code }
import ./strays { Look, Strays }
import ./workspace { OutputMissing, Workspace }

// A batch system may send any of these as the end nears, to the worker alone or to every process.
const batch_signals: List<unix.SignalKind> = [:term, :usr1, :usr2, :xcpu]

pub data Site {
  workspace: Workspace,
  hosts: List<Text>,
  began: MonotonicTime,  // the start of the allocation
}

// The exit of a job that may have left processes behind. It isn't recorded until that's settled.
data DoubtfulExit { exit: Exit, give_up_time: Duration }

type Worker {
  site: Site,
  allocation: Allocation,
  commands: children.Children<JobId>,
  drafts: Map<JobId, List<io.Stat>> = Map(),  // how each slow save looked when it was last checked
  start_errors: Map<JobId, Text> = Map(),     // for the jobs whose folders weren't fit to start in
  doubtful: Map<JobId, DoubtfulExit> = Map(),
  strays: Strays = Strays.new(),
}

// Runs jobs until none is running and no more can start.
pub fn run(site: Site, take allocation: Allocation) -> Allocation {
  // Printing blocks until someone reads it, and the deadlines can't wait for that.
  claim never uses Stderr
  claim never uses Stdout
  claim never uses Console
  claim never uses Log

  // Jobs aren't sent any input, so they need no room to queue it.
  var worker = Worker { site, allocation, commands: children.Children<JobId>.new(0) }

  // If this fails then so does every look for strays, and no doubt about a job is ever cleared. The
  // first look finds what the batch script had started before it became the worker.
  _ = Exec.adopt_orphans()
  _ = worker.kill_strays([])

  with Desk = Trays.new() {
    sockets.receive_signals([:int, :hup] + batch_signals, signals => {
      tasks.cancel_when(() => worker.serve(signals), () => clerks.work(site.workspace))
    })
  }

  take worker.allocation
}

// Returns standard error in a form that can be written to without blocking other tasks.
pub fn error_stream() -> net.ConnId? {
  if Exec.standard_stream(:error) is :ok(stream) { stream } else { none }
}

fn Worker.now(self) -> Duration { Clock.monotonic() - @site.began }

fn Worker.serve(edit self, signals: SignalQueue) {
  // Once a signal has been read, no exit is judged as if the allocation were still working.
  claim before Allocation.exited(allocation, _, _, _) {
    allocation.stage is not :working or SignalQueue.next never returned some(_)
  }

  @note_obstacles()

  loop {
    now = @now()
    for order in @allocation.orders(now) { @carry_out(order) }
    if @allocation.is_over() { return }

    time_left = if @allocation.next_deadline(now) is some(next) { next - @now() } else { forever }
    timeout = min(time_left, @time_between_looks())
    (_, _, signal) =
      tasks.race(() => @commands.wait(), () => clerks.wait_for_reply(timeout), () => signals.next())

    @handle_events(signal, signals)
  }
}

fn Worker.note_obstacles(self) {
  for id, job in @allocation.jobs {
    outcome = @allocation.outcomes[id]
    if outcome is :unfit(_) {
      @note(id, outcome.describe())
    } else if job.save_every is not none and @allocation.terms.save_turn(job) is none {
      @note(id, "can't save: its turn is longer than --save-window")
    }
  }
}

// Nothing wakes the worker when a stray exits.
fn Worker.time_between_looks(self) -> Duration {
  if not @doubtful.is_empty() { return 10ms }
  if @allocation.withheld.is_empty() { forever } else { 1s }
}

// A signal comes first, since it may be the reason for the exits that came with it. If the wait
// didn't bring one, it may have arrived as the wait ended.
fn Worker.handle_events(edit self, signal: unix.SignalKind?, signals: SignalQueue) {
  claim before Allocation.exited(allocation, _, _, _) {
    allocation.stage is not :working or (signal is none and last SignalQueue.next returned none)
  }

  if (signal else signals.next(wait: 0s)) is some(received) { @handle_signal(received) }
  @handle_exits()
  @handle_replies()
}

fn Worker.carry_out(edit self, order: Order) {
  match order {
    :start(placement) | :restart(placement) => @start(placement)
    :save(job) => @ask_to_save(job)
    :check_save(job) => Desk.add_chore(:check_save(job, @allocation.jobs[job].name))
    :stop(job) => @commands.stop(job)
  }
}

fn Worker.start(edit self, placement: Placement) {
  job = @allocation.jobs[placement.job]
  hosts = placement.nodes.map(node => @site.hosts[node])
  @note(placement.job, "started on {hosts.join(",")}")

  // What was seen of an earlier run of the job says nothing about this one.
  @drafts.swap_remove(placement.job)
  @strays.forget(placement.job)

  // A start that fails is reported later, as an exit.
  started = launch(@site.workspace, job, hosts) catch e {
    @start_errors[placement.job] = match e {
      io.Error(cause) => "couldn't start: {cause.unquoted()}"
      OutputMissing(_) =>
        "its save has no output folder. Put back partial/{job.name}, or remove saves/{job.name}"
    }

    :not_runnable
  }

  terms = @allocation.terms
  stop = exec.StopOptions { grace: terms.grace, after_kill: terms.wait_for_helper() }
  if not @commands.add(placement.job, started, forever, stop) {
    panic("a job never runs twice at once")
  }
}

fn launch(workspace: Workspace, job: Job, hosts: [Text]) -> exec.StartResult {
  claim before exec.start(_, _) {
    Workspace.record_command(workspace, job.name, job.command) returned _
  }

  folders = workspace.prepare(job.name)
  workspace.record_command(job.name, job.command)

  options = exec.Start {
    output: :file(workspace.log(job.name), :append),
    error: :same_as_output,
    // A helper process tracks all that the job starts, and kills what's left when it exits.
    group: :tree(0s),
    env: [
      exec.Variable { name: "FILL_JOB", value: job.name },
      exec.Variable { name: "FILL_NODES", value: hosts.join(",") },
      exec.Variable { name: "FILL_NODE_COUNT", value: "{hosts.size}" },
      exec.Variable { name: "FILL_OUTPUT", value: folders.output },
      exec.Variable { name: "FILL_SAVE", value: folders.draft },
      exec.Variable { name: "FILL_RESTORE", value: folders.latest_save else "" },
    ],
  }

  exec.start(exec.any_program("sh", ["-c", shell_line(job)]), options)
}

// Signals go to the job's whole process group. The shell has to survive them, in order to pass on
// the program's exit code. When it's stopped, it waits for the step that's running, and only goes
// on if that has saved, since the rest of the line may complete the save.
fn shell_line(job: Job) -> Text {
  var traps = batch_signals.map(signal => {
    "trap '[ $? = {saved_code} ] || exit {signal.exit_code()}' {signal.name.upper_ascii()}"
  })

  if job.save_signal is some(signal) { traps.push("trap : {signal.name.upper_ascii()}") }
  "{traps.join("; ")}; {job.command}"
}

fn Worker.ask_to_save(self, job: JobId) {
  @site.workspace.request_save(@allocation.jobs[job].name) catch e {
    return @note(job, "couldn't be asked to save: {e.unquoted()}")
  }

  @note(job, "asked to save")
  if @allocation.jobs[job].save_signal is some(signal) and @commands.child(job) is some(child) {
    if Exec.signal(child, signal, true) is :failed(cause) {
      @note(job, "missed its signal: {cause}")
    }
  }
}

// Only Ctrl-C gives up on the saves. A batch system and a wrapper script may each send a SIGTERM.
fn Worker.handle_signal(edit self, signal: unix.SignalKind) {
  claim @allocation.stage is not :working

  if @allocation.stage is :working {
    @log("ending early: making the final saves now. Ctrl-C skips them")
    @allocation.warn()
  } else if signal is :int {
    @log("stopping every job")
    @allocation.halt()
  }
}

fn Worker.handle_exits(edit self) {
  claim before Allocation.exited(allocation, _, _, _) { allocation.stage == old @allocation.stage }

  while @commands.next() is some(event) {
    :exited(job, result) = event else continue
    exit: Exit = if @start_errors.get(job) is some(why) { :error(why) } else { exit_of(result) }
    if is_surely_gone(result) {
      @record_exit(job, exit)
    } else {
      @doubtful[job] = DoubtfulExit { exit, give_up_time: @allocation.terms.give_up_time(@now()) }
    }
  }

  @settle_doubts()
}

fn Worker.record_exit(edit self, job: JobId, exit: Exit) {
  outcome = @allocation.exited(job, exit, @now())
  Job { name, command, .. } = @allocation.jobs[job]
  Desk.add_chore(:file(job, name, command, outcome))
}

// A helper that was killed looks like a shell that was, and one that gave up on a process looks
// like one that killed it.
fn is_surely_gone(result: exec.RunResult) -> Bool {
  match result.status {
    :exited(_) => result.complete
    :not_runnable => true
    :failed(cause) => cause is not (:busy | :canceled | :other)  // With these it may have begun.
    :killed(_) | :needs_terminal | :canceled | :timed_out | :too_large => false
  }
}

fn Worker.settle_doubts(edit self) {
  suspects = @doubtful.keys() + @allocation.withheld.keys()

  // Strays that aren't a job's can leave more, which have to be seen before a job is suspected.
  if suspects.is_empty() and @strays.is_empty() { return }

  for job in @kill_strays(suspects) {
    if @doubtful.swap_remove(job) is some(doubt) {
      @record_exit(job, doubt.exit)
    } else {
      @note(job, "its processes are gone, so its nodes are back in use")
      @allocation.restore(job, @now())
    }
  }

  for job, doubt in copy @doubtful {
    if @now() < doubt.give_up_time { continue }
    @note(job, "may still have processes, so its nodes are out of use")
    @doubtful.swap_remove(job)
    @allocation.withhold(job)
    @record_exit(job, doubt.exit)
  }
}

// Kills the strays that may be these jobs', and returns the jobs that surely have none.
fn Worker.kill_strays(edit self, suspects: [JobId]) -> List<JobId> {
  :ok(running) = Exec.adopted() else return []
  :ok(exited) = Exec.unreaped() else return []

  // Asking takes a call for each job, and the answer only bears on a new stray.
  has_news = (running + exited).any(pid => not @strays.knows(pid))
  ended_jobs = if has_news { @ended_jobs() } else { [] }
  found = @strays.review(Look { running, exited, ended_jobs }, suspects)

  // If one of these fails, the next look finds the process again.
  for pid in found.to_kill { _ = Exec.signal_adopted(pid, :kill) }
  for pid in exited {
    if Exec.take_adopted(pid) is :ok(child) { _ = exec.wait_for_end(child) }
  }

  found.cleared
}

fn Worker.ended_jobs(self) -> List<JobId> {
  @allocation.running_jobs()
    .filter(job => @commands.child(job) is some(child) and Exec.has_ended(child))
}

fn exit_of(result: exec.RunResult) -> Exit {
  // For a job that was stopped, the status only says so, and this says how it then ended.
  if result.stop_result is some(:exited(code)) { return :code(code) }
  match result.status {
    :exited(code) => :code(code)
    :killed(signal) => :signal(signal)
    :not_runnable => :error("sh can't be run")
    :failed(cause) => :error("couldn't start: {cause}")
    :needs_terminal => :error("needed the terminal")
    :canceled | :timed_out | :too_large => :error("was stopped")
  }
}

fn Worker.handle_replies(edit self) {
  for reply in Desk.take_replies() {
    match reply {
      :filed(job, outcome) => {
        @allocation.filed(job, outcome)
        @note(job, @describe_filing(job, outcome))
      }
      :checked(job, some(stats)) => {
        before = replace(edit @drafts.get_or_insert(job, []), stats)
        @allocation.save_checked(job, stats != before, @now())
      }
      // A job isn't stopped for what may be the storage's fault.
      :checked(job, none) => @allocation.save_checked(job, true, @now())
    }
  }
}

fn Worker.describe_filing(self, job: JobId, outcome: Outcome) -> Text {
  status = @allocation.outcomes[job]
  if @allocation.will_retry(job, @now()) { return "{status.describe()}, and will be tried again" }
  if status is not :saved or not @allocation.is_rejoining(job) { return status.describe() }
  if outcome is :saved { return "saved, and back in the line" }
  "stopped at its limit, and back in the line with its last save"
}

fn Worker.note(self, job: JobId, event: Str) { @log("{@allocation.jobs[job].name}: {event}") }

fn Worker.log(self, message: Str) {
  Logbook.add("[{time.format_duration(@now().round_down(1s))}] {message}")
}
