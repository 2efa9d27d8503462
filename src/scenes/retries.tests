// Jobs that crash and are tried again.
import server/scenarios { read_file, run_command, start_command, wait }
import ./cluster { arguments, resumption_list, saving, tally_rows, with_jobs, with_long_jobs }

test "a job that crashes and then finishes has its lost time counted as failed" with scenarios {
  with_jobs(["flaky,2,90s,work=1m crashes=2"], () => {
    result = run_command("{arguments} --retries {each(2, Int.max_value())}")
    expect result.exit_code == 0 and resumption_list().is_empty()
    expect result.stderr.lines() == [
      "[0s] flaky: started on n1,n2",
      "[1m0s] flaky: failed: exit code 11, and will be tried again",
      "[1m0s] flaky: started on n1,n2",
      "[2m0s] flaky: failed: exit code 12, and will be tried again",
      "[2m0s] flaky: started on n1,n2",
      "[3m0s] flaky: finished",
    ]
    expect tally_rows(result) == ["1 2m0s", "0 0s", "0 0s", "0 4m0s"]
  })
}

test "a job that runs out of retries fails, and has more in the next allocation" with scenarios {
  with_jobs(["flaky,1,90s,work=1m crashes=4"], () => {
    result = run_command("{arguments} --retries 2")
    expect result.exit_code == 1 and result.stderr.ends_with("[3m0s] flaky: failed: exit code 13\n")
    expect resumption_list() == ["flaky: failed: exit code 13"]
    expect tally_rows(result) == ["0 0s", "0 0s", "0 0s", "1 3m0s"]

    next = run_command("out/resume.csv --nodes hosts --out out --time 1h --retries 1")
    expect next.exit_code == 0 and next.stderr.ends_with("[2m0s] flaky: finished\n")
  })
}

test "a retry takes the gap that a waiting job would have had" with scenarios {
  rows = ["slow,3,30m,work=3m", "flaky,1,1m,work=9s crashes=1", "wide,4,1m,true", "small,1,1m,true"]
  with_jobs(rows, () => {
    result = run_command("{arguments} --retries 1")
    expect result.exit_code == 0
    expect result.stderr.lines().filter(line => line.contains("started"))[2..] == [
      "[9s] flaky: started on n4",
      "[18s] small: started on n4",
      "[3m0s] wide: started on n1,n2,n3,n4",
    ]
  })
}

test "a retry carries on from the latest save" with scenarios {
  with_long_jobs(["long,1,50m,work=15m saves=30s crashes=1,4G,10m10s"], () => {
    result = run_command("{saving} --retries 1")
    expect result.exit_code == 0 and result.stderr.ends_with("[20m10s] long: finished\n")
    expect tally_rows(result) == ["1 15m30s", "0 0s", "0 0s", "0 4m40s"]
  })
}

test "a save that ended in a crash isn't resumed from, or taken for a request" with scenarios {
  with_long_jobs(["long,1,50m,work=15m saves=30s save_exit=1,4G,10m10s"], () => {
    expect run_command("{saving} --retries 1").stderr.lines()[2..] == [
      "[10m50s] long: failed: exit code 1, and will be tried again",
      "[10m50s] long: started on n1",
      "[21m0s] long: asked to save",
      "[21m40s] long: failed: exit code 1",
    ]
    expect read_file("out/saves/long/1/a") is none
  })
}

test "the log only promises a retry for a crash, and if there's time for one" with scenarios {
  (row, status) = each(
    ("1m,work=5m", "failed: ran past its limit"),
    ("50m,work=10m crashes=1", "failed: exit code 11"),
  )

  with_jobs(["job,1,{row}"], () => {
    result = run_command("{arguments} --retries 3")
    expect result.exit_code == 1 and resumption_list() == ["job: {status}"]
    expect result.stderr.lines().size == 2 and result.stderr.ends_with("job: {status}\n")
  })
}

test "a retry that never gets its nodes leaves the crash as the job's status" with scenarios {
  is_warned = each(true, false)
  with_jobs(["flaky,1,30m,work=5m crashes=1", "wide,4,29m,work=28m"], () => {
    process = start_command("{arguments} --retries 1")
    wait(10m)
    if is_warned { process.signal(:term) }
    expect process.wait_for_exit(1h) == 1 and process.stderr().count("flaky: started") == 1
    expect process.stderr().contains("[5m0s] wide: started")
    expect resumption_list()[0] == "flaky: failed: exit code 11"
  })
}
