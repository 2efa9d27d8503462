// Whether a list's jobs would be given work in the --out folder that may not be theirs.
import ./jobs { Job }
import ./workspace { Workspace }

pub data Conflicts {
  with_both_folders: List<Job>,  // Something else may have made their results.
  changed: List<Job>,            // Another command made their output, results or save.
}

pub fn find_conflicts(folder: Workspace, jobs: [Job]) -> Conflicts {
  Conflicts {
    with_both_folders: jobs.filter(job => folder.has_results_and_output(job.name)),
    changed: jobs.filter(job => folder.has_changed(job.name, job.command)),
  }
}

// Returns all the reasons why the list can't be run, or none if it can.
pub fn Conflicts.refusal(self, accepts_changed: Bool) -> Text? {
  claim (result is none)
    == (@with_both_folders.is_empty() and (accepts_changed or @changed.is_empty()))

  var reasons = List<Text>()
  if not @with_both_folders.is_empty() { reasons.push(describe_both_folders(@with_both_folders)) }
  if not accepts_changed and not @changed.is_empty() { reasons.push(describe_changed(@changed)) }
  if reasons.is_empty() { none } else { reasons.join(". Also, ") }
}

fn describe_both_folders(jobs: [Job]) -> Text {
  "both results/NAME and partial/NAME are there for {names_of(jobs)}. Move one of the two "
    + "folders away"
}

fn describe_changed(jobs: [Job]) -> Text {
  "a different command made the output, results or save of {names_of(jobs)}. Use another "
    + "name or --out, or pass --accept-changed to keep that work for the new command"
}

fn names_of(jobs: [Job]) -> Text { jobs.map(job => job.name).join(", ") }
