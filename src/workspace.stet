// The folder that outlasts allocations. It's the only record of how far each job has got, and a
// job's state changes by a single rename, so a kill leaves nothing to repair. A power cut can lose
// a new record of a job's command. On a file system that doesn't rename in one step, it can also
// leave a job with both results/NAME and partial/NAME, and its owner then has to move one away.
//
//   partial/NAME/   what an unfinished job has put out so far
//   results/NAME/   the same folder, once the job has finished
//   drafts/NAME/    a save that's being written. Making this folder is what asks for one
//   saves/NAME/N/   the same folder, once the save is confirmed. The highest N is the latest
//   made-by/NAME    the command that made the job's output, results or save, if that's known
//   logs/NAME.log   what the job has printed
//   resume.csv      the jobs that aren't finished, whichever list they came from, as a job list
//   idle.csv        where each node's time went
import io
import ./logbook { Logbook }

// The paths that a job is given. They're absolute, since it may change its working folder.
pub data JobFolders { output: Text, draft: Text, latest_save: Text? }

// The job has a save, but its output was taken away, as when its results have been archived.
pub data OutputMissing {}

pub data Workspace { top: Path }

// The folders that say how far each job has got. Nothing depends on the logs.
const state_folders: List<Text> = ["partial", "results", "drafts", "saves", "made-by"]

fn Workspace.subfolder(self, folder: Str) -> Path { "{@top}/{folder}" }
fn Workspace.output(self, name: Str) -> Path { "{@top}/partial/{name}" }
pub fn Workspace.log(self, name: Str) -> Path { "{@top}/logs/{name}.log" }
fn Workspace.drafts(self) -> Path { "{@top}/drafts" }
fn Workspace.draft(self, name: Str) -> Path { "{@drafts()}/{name}" }
fn Workspace.maker(self, name: Str) -> Path { "{@top}/made-by/{name}" }
fn Workspace.results(self, name: Str) -> Path { "{@top}/results/{name}" }
fn Workspace.resumption_list(self) -> Path { "{@top}/resume.csv" }
fn Workspace.saves(self, name: Str) -> Path { "{@top}/saves/{name}" }
fn Workspace.save(self, name: Str, number: u32) -> Path { "{@saves(name)}/{number}" }

// Keeps other workers out until the lock is dropped.
pub fn Workspace.lock(self) -> io.Lock {
  io.make_folders(@top)
  io.lock("{@top}/lock", 0s)
}

// Makes the folders for the named jobs.
pub fn Workspace.open(self, names: [Text]) {
  // It removes all of these jobs' drafts, and no others.
  claim if succeeds {
    every name in names { Workspace.discard_draft(self, name) returned _ }
  }

  claim before Workspace.discard_draft(_, name) { names.has(name) }

  for folder in state_folders { io.make_folders(@subfolder(folder)) }
  io.make_folders(@subfolder("logs"))

  // A draft that an earlier worker left was never confirmed, and would look like a new request.
  for name in names { @discard_draft(name) }

  // An earlier worker may have been killed before it synced a name that this one will rely on.
  io.sync_all([@top] + state_folders.map(folder => @subfolder(folder)))
}

pub fn Workspace.is_finished(self, name: Str) -> Bool {
  // Finishing takes the output folder away, so a job that still has it wasn't seen to finish.
  claim if succeeds and result {
    io.exists(@results(name)) returned true and io.exists(@output(name)) returned false
  }

  io.exists(@results(name)) and not io.exists(@output(name))
}

// Finishing takes the output folder away, so something else may have made such results.
pub fn Workspace.has_results_and_output(self, name: Str) -> Bool {
  io.exists(@results(name)) and io.exists(@output(name))
}

// Whether the job has output, results or a save that a different command is known to have made.
pub fn Workspace.has_changed(self, name: Str, command: Str) -> Bool {
  maker = @recorded_command(name) else return false
  maker != command
    and (@is_finished(name)
      or @latest_save(name) is not none
      or not names_in(@output(name)).is_empty())
}

// A power cut can leave a new record empty, or with zeros in it, which no command is or has.
fn Workspace.recorded_command(self, name: Str) -> Text? {
  record = io.read(@maker(name)) catch io.Error { reason: :missing, .. } { [] }
  if record.is_empty() or record.has(0) { none } else { record.utf8_lossy() }
}

// Makes the job's work this command's. Call it before the job starts, so that a kill can't leave
// what it writes looking like another's. The worker's deadlines wait for this, so it only syncs if
// a power cut could otherwise bring back another command's record.
pub fn Workspace.record_command(self, name: Str, command: Str) {
  earlier = @recorded_command(name)
  if earlier != command { io.save(@maker(name), command, durable: earlier is not none) }
}

// Makes sure that the record will last as long as the results or save that are to be put in place.
// It's written again if someone has removed or changed it while the job ran. Otherwise the sync
// would fail and cost the job its work, or that work would look like another command's.
pub fn Workspace.record_command_durably(self, name: Str, command: Str) {
  @record_command(name, command)
  io.sync_all([@maker(name), "{@top}/made-by"])
}

// Whatever an earlier run of the job put out stays in the folder, for this one to add to.
pub fn Workspace.prepare(self, name: Str) -> JobFolders {
  // A job is only given a save along with the output that it carries on from. An empty folder is
  // never made in that one's place, since the next allocation couldn't tell them apart.
  claim if succeeds and result.latest_save is not none {
    io.exists(@output(name)) returned true and io.make_folders never called
  }

  latest = @latest_save(name)
  if latest is none {
    io.make_folders(@output(name), durable: false)
  } else if not io.exists(@output(name)) {
    fail OutputMissing {}
  }

  JobFolders {
    output: io.real_path(@output(name)),
    draft: "{io.real_path(@drafts())}/{name}",
    latest_save: if latest is some(save) { io.real_path(save) } else { none },
  }
}

pub fn Workspace.publish_results(self, name: Str) {
  // A power cut mustn't leave a job marked as finished with only part of its results.
  claim before io.rename_new(from, _, _) { from == @output(name) and io.sync_tree(from) returned _ }
  claim if succeeds {
    any io.rename_new(_, to, durable) returned _ { to == @results(name) and durable }
  }

  output = @output(name)
  io.sync_tree(output)
  io.rename_new(output, @results(name))
}

fn Workspace.save_numbers(self, name: Str) -> List<u32> {
  names_in(@saves(name)).filter_map(entry => save_number(entry))
}

fn names_in(folder: Path) -> List<Text> {
  io.list_names(folder) catch io.Error { reason: :missing, .. } { [] }
}

// Anything else that a person has put among the saves is left alone.
fn save_number(entry: Str) -> u32? {
  number = try u32.of(try entry.to_int())
  if "{number}" == entry { number } else { none }
}

fn Workspace.latest_save(self, name: Str) -> Path? { @save(name, try @save_numbers(name).max()) }

pub fn Workspace.request_save(self, name: Str) { io.make_folders(@draft(name), durable: false) }

pub fn Workspace.has_written_draft(self, name: Str) -> Bool {
  not names_in(@draft(name)).is_empty()
}

// Returns the size and time of everything in a draft, which change as it's written.
pub fn Workspace.draft_stats(self, name: Str) -> List<io.Stat> {
  entries = io.walk(@draft(name), _ => true) catch io.Error { reason: :missing, .. } { [] }
  entries.map(entry => entry.stat)
}

pub fn Workspace.discard_draft(self, name: Str) {
  claim before io.remove_tree(path, _) { path == @draft(name) }
  claim if succeeds { io.remove_tree returned _ }

  io.remove_tree(@draft(name), durable: false)
}

// Makes a complete draft the job's latest save, and only then removes the earlier ones.
pub fn Workspace.confirm_save(self, name: Str) {
  claim if succeeds { Workspace.promote_draft(name: name) returned _ }
  claim before io.rename_new(from, _, _) { from == @draft(name) and io.sync_tree(from) returned _ }
  claim before Workspace.remove_save(workspace, owner, number) {
    workspace == self
      and owner == name
      and any Workspace.promote_draft(place, promoted, newer) returned _ {
        place == self and promoted == name and newer > number
      }
  }

  // The job will carry on from its output too, so that has to be durable before the save is. That
  // includes the folder's own name, which `prepare` doesn't sync.
  claim before io.rename_new(_, _, _) {
    io.sync_tree(@output(name)) returned _ and io.sync_parent(@output(name)) returned _
  }

  io.sync_tree(@output(name))
  io.sync_parent(@output(name))

  earlier = @save_numbers(name)
  next = (earlier.max() else 0).checked_add(1) else fail io.error(@saves(name), :too_large)
  @promote_draft(name, next)
  for number in earlier {
    @remove_save(name, number) catch e { Logbook.add("an old save is still there: {e}") }
  }
}

fn Workspace.promote_draft(self, name: Str, number: u32) {
  claim if succeeds {
    any io.rename_new(_, to, durable) returned _ { to == @save(name, number) and durable }
  }

  io.sync_tree(@draft(name))
  io.make_folders(@saves(name))
  io.rename_new(@draft(name), @save(name, number))
}

fn Workspace.remove_save(self, name: Str, number: u32) {
  claim before io.remove_tree(path, _) { path == @save(name, number) }

  io.remove_tree(@save(name, number))
}

pub fn Workspace.read_resumption_list(self) -> Text? {
  io.read_text(@resumption_list()) catch io.Error { reason: :missing, .. } { none }
}

pub fn Workspace.save_resumption_list(self, list: Str) { io.save(@resumption_list(), list) }

pub fn Workspace.save_idle_table(self, table: Str) { io.save("{@top}/idle.csv", table) }
