// The routine and limit saves of jobs that have a save_every.
import time
import server/scenarios { read_file, run_command, write_file }
import ./cluster {
  arguments, header, resumption_list, saving, tally_rows, with_list, with_long_jobs,
}

test "the log says when a save_every is no use, since the turn is too long" with scenarios {
  with_long_jobs(["huge,1,30m,work=1h saves=3s,400G,5m", "plain,1,30m,work=1m,400G,"], () => {
    expect run_command(saving).stderr.lines() == [
      "[0s] huge: can't save: its turn is longer than --save-window",
      "[0s] huge: started on n1",
      "[0s] plain: started on n2",
      "[1m0s] plain: finished",
      "[30m0s] huge: failed: ran past its limit",
    ]
  })
}

test "a job goes on from each routine save, and the next waits for its nodes" with scenarios {
  with_long_jobs(["long,4,50m,work=25m saves=30s,4G,10m10s", "next,1,1m,work=1s,,"], () => {
    result = run_command(saving)
    expect result.exit_code == 0
      and result.stderr.lines() == [
        "[0s] long: started on n1,n2,n3,n4",
        "[10m10s] long: asked to save",
        "[10m50s] long: saved",
        "[10m50s] long: started on n1,n2,n3,n4",
        "[21m0s] long: asked to save",
        "[21m40s] long: saved",
        "[21m40s] long: started on n1,n2,n3,n4",
        "[26m0s] next: started on n1",
        "[26m0s] long: finished",
        "[26m1s] next: finished",
      ]
    expect read_file("out/saves/long/2/c") == "1240" and read_file("out/saves/long/1/c") is none
  })
}

test "a job that fails keeps its latest save, and only the time since then is failed"
    with scenarios {
  with_long_jobs(["long,1,50m,work=25m saves=30s exit=9,4G,10m10s"], () => {
    result = run_command(saving)
    expect result.exit_code == 1 and resumption_list() == ["long: failed: exit code 9"]
    expect tally_rows(result) == ["0 0s", "0 21m40s", "0 0s", "1 4m20s"]
    expect run_command(saving).stderr.contains("[4m20s] long: failed: exit code 9")
  })
}

test "a job that needs longer than its limit finishes by way of limit saves" with scenarios {
  with_long_jobs(["long,4,20m,work=30m saves=30s,4G,1h", "short,4,5m,work=2m,,"], () => {
    result = run_command(saving)
    expect result.exit_code == 0
      and result.stderr.lines() == [
        "[0s] long: started on n1,n2,n3,n4",
        "[18m15s] long: asked to save",
        "[18m50s] short: started on n1,n2,n3,n4",
        "[18m50s] long: saved, and back in the line",
        "[20m50s] long: started on n1,n2,n3,n4",
        "[20m50s] short: finished",
        "[32m30s] long: finished",
      ]
    expect tally_rows(result) == ["2 2h10m0s", "0 0s", "0 0s", "0 0s"]
  })
}

test "sixteen alike jobs all finish, though only nine turns fit before their limit" with scenarios {
  rows = List.filled_by(16, number => "j{number},1,10m,work=15m saves=3s,1k,4m")
  with_long_jobs(rows, () => {
    write_file("hosts", List.filled_by(16, number => "n{number}\n").join(""))
    result = run_command("{saving} --save-delay 1m --grace 30s")
    expect resumption_list() == [] and result.exit_code == 0
  })
}

test "a job that ends back in the line is saved, and what it lost is cut off" with scenarios {
  // The job's saves overrun their turns, so only the routine one is made.
  rows = ["long,1,20m,work=9h saves=114s,4G,10m10s", "rest,4,39m,work=38m,,"]
  with_long_jobs(rows, () => {
    result = run_command(saving)
    expect result.exit_code == 3 and resumption_list() == ["long: saved"]
    expect result.stderr.contains(
      "[20m0s] long: stopped at its limit, and back in the line with its last save"
    )
    expect tally_rows(result) == ["1 2h32m0s", "1 12m14s", "0 7m46s", "0 0s"]
    expect read_file("out/saves/long/1/c") == "620" and read_file("out/drafts/long/a") is none
  })
}

test "an unasked save is final, unless it's made at the stop for the job's limit" with scenarios {
  is_at_limit = each(true, false)

  // The limit is too short for the job to be asked.
  work = if is_at_limit { "9h" } else { "1m" }
  list = """
    {header},save_size,save_every,save_signal
    long,4,2m,work={work} saves_at=TERM saves=3s,4G,1h,TERM
    """
  with_list(list, () => {
    result = run_command(saving)
    expect result.exit_code == 3 and resumption_list() == ["long: saved"]
    expect result.stderr.count("started") == if is_at_limit { 29 } else { 1 }
  })
}

test "whatever fails, a long job keeps a whole save and carries on from its latest" with scenarios {
  set_time_limit(120s)

  // This has time for a routine save and a limit save.
  short = "jobs.csv --nodes hosts --out out --time 4m --bandwidth 1G --save-window 1m"
  with_long_jobs(["long,4,3m,work=20m saves=3s,1G,50s"], () => {
    first = run_command(short)
    expect first.exit_code == 3 and first.stderr.count("long: saved") == 2
    before = saved_seconds("long")

    _ = simulate(() => run_command(short))

    after = saved_seconds("long")
    expect after >= before

    // With no more saves to make, it takes just as long as the work that's left.
    write_file("jobs.csv", "{header}\nlong,4,30m,work=20m saves=3s\n")
    log = run_command(arguments).stderr
    expect log.contains("[{time.format_duration(20m - after * 1s)}] long: finished")
  })
}

// Returns how much work the stand-in's latest save holds.
fn saved_seconds(name: Str) -> Int {
  texts = List
    .filled_by(30, number => number)
    .filter_map(number => read_file("out/saves/{name}/{number}/c"))
  (texts.last() else panic("there's no save")).to_int() else panic("the save is empty")
}
