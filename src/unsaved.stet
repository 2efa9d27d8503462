// What a job would lose if it weren't saved. Every kind of save is weighed by this.
import ./jobs { Job, JobId }

pub data UnsavedWork {
  worth: F64 = 0.0,
  as_of: Duration = 0s,  // when it's worth that
  weight: F64 = 0.0,     // how much the worth grows each second
}

// Returns the work of a run that starts at this time. Before then its worth is negative, so any job
// that's running comes first.
pub fn UnsavedWork.new(job: Job, started: Duration) -> UnsavedWork {
  UnsavedWork { as_of: started, weight: F64(job.priority) * F64(job.nodes) }
}

pub fn UnsavedWork.at(self, time: Duration) -> UnsavedWork {
  UnsavedWork { ..self, worth: @worth + @weight * (time - @as_of).float_seconds(), as_of: time }
}

// A key that sorts by most work, and then by the order of the list.
pub type Standing = (F64, JobId)

pub fn UnsavedWork.standing(self, job: JobId) -> Standing { (-@worth, job) }
