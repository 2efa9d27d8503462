# Notes

## Open questions about the spec
- **How is a job asked to save, and what confirms the save?** The spec doesn't say. Here the request
  is a folder that appears, and the job confirms by filling it and exiting with 75. So a save is
  final: the job doesn't run again in the same allocation.
- **Whose unsaved work matters most?** Here it's nodes × time run × the job's `priority`, and the
  worker saves the set of jobs with the largest total that the storage has time for.
- **Who puts a job on its nodes?** Here the job's own command does, with the site's launcher. The
  worker only says which nodes, so it can't stop a command that uses others.
- **Does a large job that can't start in time keep its reservation?** Here it doesn't get one, if by
  the running jobs' limits its nodes come free too late. Holding them would only leave them idle.

## Rules that must always hold
1. No node runs two jobs at once.
2. A job jumps the line only if its stated time limit won't delay the reserved job.
3. My previous save is kept until the new one is confirmed complete, whenever the worker is killed
   or the power fails.
4. No job goes missing: each one has finished results or is on the resumption list, and half-done
   work is never shown as finished.
5. The storage never has more saves to write at once than I allowed, and if it has time for all of
   them, all are made before the cutoff.
6. Every job has been stopped, and the reports written, before the allocation ends.
7. The tally adds up: all node time was either a job's or idle.
