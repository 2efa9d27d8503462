// The event loop. It carries out the allocation's orders, and waits for jobs to exit, for the
// clerks, for a signal and for the next deadline, all at once.
part doubts, shell

import children
import exec
import io
import net
import sockets { SignalQueue }
import tasks
import unix
import ./allocation { Allocation, Order }
import ./clerks { Desk, Trays }
import ./events { Event, JobEvent }
import ./jobs { Job, JobId }
import ./line { Placement }
import ./logbook { Logbook }
import ./outcome { Exit, saved_code }
import ./strays { Look, Strays }
import ./workspace { OutputMissing, Workspace }

// A batch system may send any of these as the end nears, to the worker alone or to every process.
const batch_signals: List<unix.SignalKind> = [:term, :usr1, :usr2, :xcpu]

pub data Site {
  workspace: Workspace,
  hosts: List<Text>,
  began: MonotonicTime,  // the start of the allocation
}

type Worker {
  site: Site,
  allocation: Allocation,
  commands: children.Children<JobId>,
  drafts: Map<JobId, List<io.Stat>> = Map(),  // how each slow save looked when it was last checked
  start_errors: Map<JobId, Text> = Map(),     // for the jobs whose folders weren't fit to start in
  doubtful: Map<JobId, DoubtfulExit> = Map(),
  strays: Strays = Strays.new(),
}

// Runs jobs until none is running and no more can start.
pub fn run(site: Site, take allocation: Allocation) -> Allocation {
  // Printing blocks until someone reads it, and the deadlines can't wait for that.
  claim never uses Stderr
  claim never uses Stdout
  claim never uses Console
  claim never uses Log

  // Jobs aren't sent any input, so they need no room to queue it.
  var worker = Worker { site, allocation, commands: children.Children<JobId>.new(0) }

  // If this fails then so does every look for strays, and no doubt about a job is ever cleared. The
  // first look finds what the batch script had started before it became the worker.
  _ = Exec.adopt_orphans()
  _ = worker.kill_strays([])

  with Desk = Trays.new() {
    sockets.receive_signals([:int, :hup] + batch_signals, signals => {
      tasks.cancel_when(() => worker.serve(signals), () => clerks.work(site.workspace))
    })
  }

  take worker.allocation
}

// Returns standard error in a form that can be written to without blocking other tasks.
pub fn error_stream() -> net.ConnId? {
  if Exec.standard_stream(:error) is :ok(stream) { stream } else { none }
}

fn Worker.now(self) -> Duration { Clock.monotonic() - @site.began }

fn Worker.serve(edit self, signals: SignalQueue) {
  // Once a signal has been read, no exit is judged as if the allocation were still working.
  claim before Allocation.exited(allocation, _, _, _) {
    allocation.stage is not :working or SignalQueue.next never returned some(_)
  }

  @note_obstacles()

  loop {
    now = @now()
    for order in @allocation.orders(now) { @carry_out(order) }
    if @allocation.is_over() { return }

    time_left = if @allocation.next_deadline(now) is some(next) { next - @now() } else { forever }
    timeout = min(time_left, @time_between_looks())
    (_, _, signal) =
      tasks.race(() => @commands.wait(), () => clerks.wait_for_reply(timeout), () => signals.next())

    @handle_events(signal, signals)
  }
}

fn Worker.note_obstacles(self) {
  for id, job in @allocation.jobs {
    if @allocation.outcomes[id] is :unfit(_) {
      @note(id, :cannot_start)
    } else if job.save_every is not none and @allocation.terms.save_turn(job) is none {
      @note(id, :cannot_save)
    }
  }
}

// A signal comes first, since it may be the reason for the exits that came with it. If the wait
// didn't bring one, it may have arrived as the wait ended.
fn Worker.handle_events(edit self, signal: unix.SignalKind?, signals: SignalQueue) {
  claim before Allocation.exited(allocation, _, _, _) {
    allocation.stage is not :working or (signal is none and last SignalQueue.next returned none)
  }

  if (signal else signals.next(wait: 0s)) is some(received) { @handle_signal(received) }
  @handle_exits()
  @handle_replies()
}

fn Worker.carry_out(edit self, order: Order) {
  match order {
    :start(placement) | :restart(placement) => @start(placement)
    :save(job) => @ask_to_save(job)
    :check_save(job) => Desk.add_chore(:check_save(job, @allocation.jobs[job].name))
    :stop(job) => @commands.stop(job)
  }
}

fn Worker.start(edit self, placement: Placement) {
  job = @allocation.jobs[placement.job]
  hosts = placement.nodes.map(node => @site.hosts[node])
  @note(placement.job, :started(hosts))

  // What was seen of an earlier run of the job says nothing about this one.
  @drafts.swap_remove(placement.job)
  @strays.forget(placement.job)

  // A start that fails is reported later, as an exit.
  started = launch(@site.workspace, job, hosts) catch e {
    @start_errors[placement.job] = match e {
      io.Error(cause) => "couldn't start: {cause.unquoted()}"
      OutputMissing(_) =>
        "its save has no output folder. Put back partial/{job.name}, or remove saves/{job.name}"
    }

    :not_runnable
  }

  terms = @allocation.terms
  stop = exec.StopOptions { grace: terms.grace, after_kill: terms.wait_for_helper() }
  if not @commands.add(placement.job, started, forever, stop) {
    panic("a job never runs twice at once")
  }
}

fn Worker.ask_to_save(self, job: JobId) {
  @site.workspace.request_save(@allocation.jobs[job].name) catch e {
    return @note(job, :not_asked(e.unquoted()))
  }

  @note(job, :asked_to_save)
  if @allocation.jobs[job].save_signal is some(signal) and @commands.child(job) is some(child) {
    if Exec.signal(child, signal, true) is :failed(cause) { @note(job, :missed_signal("{cause}")) }
  }
}

// Only Ctrl-C gives up on the saves. A batch system and a wrapper script may each send a SIGTERM.
fn Worker.handle_signal(edit self, signal: unix.SignalKind) {
  claim @allocation.stage is not :working

  if @allocation.stage is :working {
    @log(:warned)
    @allocation.warn()
  } else if signal is :int {
    @log(:halted)
    @allocation.halt()
  }
}

fn Worker.handle_exits(edit self) {
  claim before Allocation.exited(allocation, _, _, _) { allocation.stage == old @allocation.stage }

  while @commands.next() is some(event) {
    :exited(job, result) = event else continue
    exit: Exit = if @start_errors.get(job) is some(why) { :error(why) } else { exit_of(result) }
    if is_surely_gone(result) {
      @record_exit(job, exit)
    } else {
      @doubtful[job] = DoubtfulExit { exit, give_up_time: @allocation.terms.give_up_time(@now()) }
    }
  }

  @settle_doubts()
}

fn Worker.record_exit(edit self, job: JobId, exit: Exit) {
  outcome = @allocation.exited(job, exit, @now())
  Job { name, command, .. } = @allocation.jobs[job]
  Desk.add_chore(:file(job, name, command, outcome))
}

fn Worker.handle_replies(edit self) {
  for reply in Desk.take_replies() {
    match reply {
      :filed(job, outcome) => {
        @allocation.filed(job, outcome)
        @note(job, :filed(outcome))
      }
      :checked(job, some(stats)) => {
        before = replace(edit @drafts.get_or_insert(job, []), stats)
        @allocation.save_checked(job, stats != before, @now())
      }
      // A job isn't stopped for what may be the storage's fault.
      :checked(job, none) => @allocation.save_checked(job, true, @now())
    }
  }
}

fn Worker.note(self, job: JobId, event: JobEvent) { @log(:job(job, event)) }

fn Worker.log(self, event: Event) { Logbook.add(event.log_line(@allocation, @now())) }
