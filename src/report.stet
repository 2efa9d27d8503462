// What the researcher is told at the end.
import ./jobs { Job, Name }
import ./outcome { Outcome }

// Returns the name and status of each job that belongs on the resumption list.
pub fn unfinished(jobs: [Job], outcomes: [Outcome]) -> List<(Name, Text)> {
  require outcomes.size == jobs.size
  claim every id, job in jobs {
    outcomes[id] is :finished or any (name, _) in result { name == job.name }
  }

  var statuses = List<(Name, Text)>()
  for id, job in jobs {
    if outcomes[id] is not :finished { statuses.push((job.name, outcomes[id].describe())) }
  }

  statuses
}
