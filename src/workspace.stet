// The folder that outlasts allocations. It's the only record of how far each job has got, and a
// job's state changes by a single rename, so a kill or a power cut leaves nothing to repair.
//
//   partial/NAME/   what an unfinished job has put out so far
//   results/NAME/   the same folder, once the job has finished
//   logs/NAME.log   what the job has printed
//   resume.csv      the jobs that aren't finished, as a job list
import io

pub data Workspace { top: Path }

pub fn Workspace.output(self, name: Str) -> Path { "{@top}/partial/{name}" }
pub fn Workspace.log(self, name: Str) -> Path { "{@top}/logs/{name}.log" }
fn Workspace.results(self, name: Str) -> Path { "{@top}/results/{name}" }

// Makes the folders, and keeps other workers out until the lock is dropped.
pub fn Workspace.open(self) -> io.Lock {
  io.make_folders(@top)
  lock = io.lock("{@top}/lock", 0s)
  for folder in ["partial", "results", "logs"] { io.make_folders("{@top}/{folder}") }
  lock
}

pub fn Workspace.is_finished(self, name: Str) -> Bool { io.exists(@results(name)) }

// Whatever an earlier run of the job put out stays in the folder, for this one to add to.
pub fn Workspace.prepare(self, name: Str) { io.make_folders(@output(name), durable: false) }

pub fn Workspace.publish_results(self, name: Str) {
  // A power cut mustn't leave a job marked as finished with only part of its results.
  claim before io.rename_new(from, _, _) { io.sync_tree(from) returned _ }

  output = @output(name)
  io.sync_tree(output)
  io.rename_new(output, @results(name))
}

pub fn Workspace.save_resumption_list(self, list: Str) { io.save("{@top}/resume.csv", list) }
