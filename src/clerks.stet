// The tasks that do slow work on files, so that a busy disk doesn't hold up the worker's deadlines.
import cores
import io
import tasks
import ./jobs { JobId }
import ./outcome { Outcome, judge, saved_code }
import ./workspace { Workspace }

// There are enough that a few large syncs don't keep the small ones waiting.
const clerk_count = 32

const chore_added = tasks.Notify.new()
const reply_added = tasks.Notify.new()

pub type Chore =
  | file(job: JobId, name: Text, command: Text, outcome: Outcome)
  | check_save(job: JobId, name: Text)

pub type Reply =
  | filed(job: JobId, outcome: Outcome)
  | checked(job: JobId, stats: List<io.Stat>?)  // none if the draft couldn't be read

pub shared port Desk = Trays { add_chore, next_chore, add_reply, has_replies, take_replies }

pub type Trays { chores: Deque<Chore>, replies: List<Reply> }

pub fn Trays.new() -> Trays { Trays { chores: Deque(), replies: [] } }

fn Trays.add_chore(edit self, take chore: Chore) {
  @chores.push_back(chore)
  chore_added.wake_one()
}

fn Trays.next_chore(edit self) -> Chore? { @chores.pop_front() }

fn Trays.add_reply(edit self, take reply: Reply) {
  @replies.push(reply)
  reply_added.wake_all()
}

fn Trays.has_replies(self) -> Bool { not @replies.is_empty() }

fn Trays.take_replies(edit self) -> List<Reply> { replace(edit @replies, []) }

pub fn wait_for_reply(timeout: Duration) {
  _ = reply_added.wait_until(timeout, () => Desk.has_replies())
}

// Does the chores that are put on the desk, until it's canceled.
pub fn work(workspace: Workspace) {
  tasks.each_index(clerk_count, _ => {
    while chore_added.wait_for_item(() => Desk.next_chore()) is :ok(chore) {
      reply = cores.without_blocking(() => do_chore(workspace, chore)) catch cores.Interrupted(_) {
        return
      }

      Desk.add_reply(reply)
    }
  })
}

fn do_chore(workspace: Workspace, chore: Chore) -> Reply {
  // A job is reported as finished or saved just when its files have been put in place.
  claim if chore is :file(job, name, _, _) {
    result is :filed(filed_job, final)
      and filed_job == job
      and (final is :finished) == (Workspace.publish_results(name: name) returned _)
      and (final is :saved) == (Workspace.confirm_save(name: name) returned _)
  }

  match chore {
    :file(job, name, command, outcome) => {
      final = file(workspace, name, command, outcome) catch io.Error(e) { :failed(e.unquoted()) }
      :filed(job, final)
    }
    :check_save(job, name) => :checked(job, workspace.draft_stats(name) catch io.Error(_) { none })
  }
}

// Puts the files of a job that has exited in their place, and returns its final outcome.
fn file(workspace: Workspace, name: Str, command: Str, outcome: Outcome) -> Outcome {
  claim before Workspace.publish_results(_, owner) {
    owner == name and outcome is :finished and last Workspace.has_written_draft returned false
  }

  claim before Workspace.confirm_save(_, owner) {
    owner == name
      and outcome is (:saved | :may_have_saved(_))
      and last Workspace.has_written_draft returned true
  }

  // A save that a job has filled and confirmed is never thrown away.
  claim before Workspace.discard_draft(_, _) {
    outcome is not (:saved | :may_have_saved(_)) or last Workspace.has_written_draft returned false
  }

  claim if succeeds { result is not :may_have_saved(_) }

  // No results or save are put in place until it's on record which command made them.
  claim before io.rename_new(_, _, _) {
    Workspace.record_command(workspace, name, command) returned _
      and Workspace.record_command_durably(workspace, name, command) returned _
  }

  has_draft = workspace.has_written_draft(name)
  if outcome is (:saved | :may_have_saved(_)) and has_draft {
    workspace.record_command_durably(name, command)
    workspace.confirm_save(name)
    return :saved
  }

  // Many programs exit with 0 after they save, so its output may be only half done. The draft
  // stays until the job is next listed, in case its owner knows that it's good.
  if outcome is :unconfirmed or (outcome is :finished and has_draft) { return :unconfirmed }

  workspace.discard_draft(name)
  match outcome {
    :saved => :failed("it said that it had saved, but its save was empty")
    :may_have_saved(stopped_for) =>
      judge(:code(saved_code), none, stopped_for, saves_at_term: false)
    :finished => {
      workspace.record_command_durably(name, command)
      workspace.publish_results(name)
      :finished
    }
    else => outcome
  }
}
