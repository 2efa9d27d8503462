test "a stray that's seen before its job's exit is read still holds that job" {
  var strays = Strays.new()
  look = Look { running: [70], exited: [], ended_jobs: [] }
  expect strays.review(Look { ..look, ended_jobs: [1] }, [0]).cleared == []
  expect strays.review(look, [0, 1]) == Findings { to_kill: [70], cleared: [] }

  // One that can't be killed doesn't hold the jobs that end later.
  expect strays.review(look, [0, 1, 2]) == Findings { to_kill: [70], cleared: [2] }
}

test "a process that was there first is spared, but not another that gets its ID" {
  var strays = Strays.new()
  look = Look { running: [70], exited: [], ended_jobs: [] }
  _ = strays.review(look, [])
  expect strays.review(look, [0]) == Findings { to_kill: [], cleared: [0] }

  _ = strays.review(Look { ..look, running: [], exited: [70] }, [])
  expect strays.review(look, [1]) == Findings { to_kill: [70], cleared: [] }
}

test "a job that has started again isn't held by a stray from before its new run ended" {
  var strays = Strays.new()
  look = Look { running: [70], exited: [], ended_jobs: [] }
  expect strays.review(Look { ..look, running: [] }, [0]).cleared == [0]

  strays.forget(0)
  _ = strays.review(look, [])
  expect strays.review(look, [0]) == Findings { to_kill: [], cleared: [0] }
}

type Few = Size where it < 4

type Step =
  | helper_dies(Few)
  | exit_is_read(Few)
  | forks(Few)
  | dies(Few)
  | dies_during_look(Few)
  | looks

// Each job has a chain of processes. Once its helper is gone, the first of them is a stray.
test "however processes fork and die, a job is only cleared once it has none" (steps: List<Step>) {
  var strays = Strays.new(), next_pid = 4
  var chains: List<List<Pid>> = List.filled_by(4, job => [job])
  var ended = Set<JobId>(), read = Set<JobId>(), suspects = List<JobId>()
  for step in steps + [:looks] {
    match step {
      :helper_dies(job) => _ = ended.add(job)
      :exit_is_read(job) => if ended.has(job) and read.add(job) { suspects.push(job) }
      :forks(job) => if not chains[job].is_empty() {
        chains[job].push(next_pid)
        next_pid += 1
      }
      :dies(job) => if not chains[job].is_empty() { _ = chains[job].remove(0) }
      :looks | :dies_during_look(_) => {
        var running = ended.filter_map(job => chains[job].first()), exited = List<Pid>()
        if step is :dies_during_look(job) and ended.has(job) and not chains[job].is_empty() {
          exited.push(chains[job].remove(0))
          running.retain(pid => not exited.has(pid))
        }

        found = strays.review(
          Look { running, exited, ended_jobs: ended.difference(read).keys() },
          suspects,
        )
        expect found.cleared.all(job => chains[job].is_empty())
        expect running.all(
          pid => found.to_kill.has(pid) or not suspects.any(job => chains[job].has(pid))
        )
        if running.is_empty() and exited.is_empty() { expect found.cleared == suspects }
        suspects.retain(job => not found.cleared.has(job))
      }
    }
  }
}
