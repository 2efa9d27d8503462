// Which job gets which nodes, and when a node is used again.
import exec { Exec, Orphan }
import sim
import server/scenarios { read_file, run_command, start_command, wait, write_file }
import ./cluster { arguments, resumption_list, saving, with_jobs, with_savers }

test "a short job runs beside another, ahead of a large one, and a long one waits" with scenarios {
  rows = ["first,2,10m,work=9m", "large,4,10m,work=5m", "long,2,20m,work=1m", "short,2,5m,work=4m"]
  with_jobs(rows, () => {
    result = run_command(arguments)
    expect result.exit_code == 0
    expect result.stderr.lines().filter(line => line.contains("started")) == [
      "[0s] first: started on n1,n2",
      "[0s] short: started on n3,n4",
      "[9m0s] large: started on n1,n2,n3,n4",
      "[14m0s] long: started on n1,n2",
    ]
    expect read_file("out/results/short/nodes") == "n3,n4"
    expect read_file("out/results/large/answer") == "42"
  })
}

test "it's a job's limit that lets it jump the line, however quick it really is" with scenarios {
  with_jobs(
    ["first,2,10m,work=2s", "wide,4,10m,true", "long,2,11m,true", "short,2,9m,true"],
    () => {
      result = run_command(arguments)
      expect result.exit_code == 0
      expect result.stderr.lines().filter(line => line.contains("started"))[1..] == [
        "[0s] short: started on n3,n4",
        "[2s] wide: started on n1,n2,n3,n4",
        "[2s] long: started on n1,n2",
      ]
    },
  )
}

test "a node that's listed twice is one node" with scenarios {
  with_jobs(["three,3,1m,true"], () => {
    write_file("hosts", "# rack 1\nn1\nN1\n\nn2\n")
    result = run_command(arguments)
    expect result.exit_code == 1
    expect result.stderr == "[0s] three: can't start: it needs more nodes than there are\n"
  })
}

test "a job that fails or runs past its limit has no results, and the rest go on" with scenarios {
  with_jobs(["bad,4,1m,exit=7", "slow,4,1m,work=2m", "good,4,1m,work=1s"], () => {
    result = run_command(arguments)
    expect result.exit_code == 1
    expect result.stderr.contains("bad: failed: exit code 7")
    expect result.stderr.contains("[1m0s] slow: failed: ran past its limit")
    expect read_file("out/results/bad/answer") is none
      and read_file("out/partial/bad/answer") == "42"
    expect read_file("out/results/good/answer") == "42"
  })
}

test "jobs that ignore SIGTERM keep their nodes for the grace period, no longer" with scenarios {
  stubborn = "2,10m,work=1h ignores=TERM"
  with_jobs(["first,{stubborn}", "large,4,10m,work=1m", "jumper,{stubborn}"], () => {
    expect run_command(arguments).stderr.lines().filter(line => line.contains("started")) == [
      "[0s] first: started on n1,n2",
      "[0s] jumper: started on n3,n4",
      "[10m15s] large: started on n1,n2,n3,n4",
    ]
  })
}

const stray = Orphan { pid: 70_000, is_running: true, ignores_signals: true }

fn ignore_kills(count: Size) {
  for _ in 0..count { Exec.signal_adopted.answer_next(:done) }
}

test "a process that dies slowly holds its job's nodes and their reservation" with scenarios {
  with_jobs(["a,3,10m,work=1h", "large,4,10m,work=1m", "long,1,40m,work=1m"], () => {
    process = start_command(arguments)
    wait(1m)
    Exec.orphans.push(stray)
    ignore_kills(150)
    expect process.wait_for_exit(1h) == 1
    starts = process.stderr().lines().filter(line => line.contains("started"))
    expect starts[1] == "[10m1s] large: started on n1,n2,n3,n4"
  })
}

test "nodes are out of use while a process can't be killed, and the rest go on" with scenarios {
  sim.set_max_delay(0ms)  // When the kills run out depends on how often the worker wakes.
  rows = ["a,2,10m,work=1h", "b,2,20m,work=11m", "large,4,10m,work=1m", "c,2,10m,work=9m"]
  with_jobs(rows, () => {
    process = start_command(arguments)
    wait(1m)
    Exec.orphans.push(stray)
    ignore_kills(600)
    expect process.wait_for_exit(1h) == 1
    expect process.stderr().lines()[2..] == [
      "[10m5s] a: may still have processes, so its nodes are out of use",
      "[10m5s] a: failed: ran past its limit",
      "[11m0s] c: started on n3,n4",
      "[11m0s] b: finished",
      "[11m44s] a: its processes are gone, so its nodes are back in use",
      "[20m0s] large: started on n1,n2,n3,n4",
      "[20m0s] c: finished",
      "[21m0s] large: finished",
    ]
  })
}

test "a doubt about a job at the cutoff leaves time for the reports" with scenarios {
  with_savers(["deaf,2,2h,work=2h ignores=TERM,1G,", "saver,2,2h,work=2h saves=9s,1G,9"], () => {
    Exec.adopt_orphans.answer_next(:failed(:unsupported))
    process = start_command("{saving} --grace 3s")
    expect process.wait_for_exit(1h - 500ms) == 3 and process.stderr().contains("out of use")
    expect resumption_list() == ["deaf: cut off", "saver: saved"]
  })
}

test "a worker that can't look for strays only trusts a job that left nothing" with scenarios {
  with_jobs(["tidy,4,1m,work=1s", "slow,4,1m,work=1h", "next,1,1m,work=1s"], () => {
    Exec.adopt_orphans.answer_next(:failed(:unsupported))
    expect run_command(arguments).stderr.contains("slow: may still have processes")
    expect resumption_list() == ["slow: failed: ran past its limit", "next: not started"]
  })
}
