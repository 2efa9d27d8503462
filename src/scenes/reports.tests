// The resumption list, the tally and the idle table.
import exec { Exec, Script }
import sim
import server/scenarios {
  main_host, read_file, read_file_bytes, run_command, set_disk_fault, start_command, wait,
  write_file,
}
import ./cluster {
  arguments, header, refusal, resumption_list, saving, with_jobs, with_list, with_savers,
}

test "whatever the jobs ignore, the reports are written with time to spare" with scenarios {
  rows = [
    "deaf,1,2h,work=2h ignores=TERM,4G,1",
    "slow,1,2h,work=2h ignores=TERM saves=1h,4G,9",
    "overruns,1,59m29s,work=2h ignores=TERM,,",
  ]

  with_savers(rows, () => {
    expect start_command(saving).wait_for_exit(59m + 46s) == 1
    expect resumption_list()
      == ["deaf: cut off", "slow: cut off", "overruns: failed: ran past its limit"]
    expect read_file("out/idle.csv") is not none
  })
}

test "the resumption list says why each job is on it, and can be run as it is" with scenarios {
  rows = ["a,4,40m,work=35m", "b,4,40m,work=35m", "wide,5,1m,work=1s", "long,1,2h,work=1s"]
  with_jobs(rows, () => {
    result = run_command(arguments)
    expect result.exit_code == 1 and result.stderr.starts_with("[0s] wide: can't start")
    expect resumption_list() == [
      "b: not started",
      "wide: can't start: it needs more nodes than there are",
      "long: can't start: its limit is longer than the time there is, and it has no save_size",
    ]

    write_file("hosts", "n1\nn2\nn3\nn4\nn5\n")
    expect run_command("out/resume.csv --nodes hosts --out out --time 3h").exit_code == 0
    expect resumption_list().is_empty() and read_file("out/results/b/answer") == "42"
  })
}

test "another list's unfinished jobs stay on the resumption list, and aren't run" with scenarios {
  with_savers(["done,1,1m,work=1s,,", "late,1,90m,work=70m saves=30s,4G,2"], () => {
    expect run_command(saving).exit_code == 3

    write_file("jobs.csv", "command,limit,nodes,name\nwork=5m,10m,1,other\n")
    process = start_command(arguments)
    wait(1m)
    columns = "command,limit,nodes,name,save_size,priority,status\n"
    late = "work=70m saves=30s,90m,1,late,4G,2,saved\n"
    expect read_file("out/resume.csv") == "{columns}work=5m,10m,1,other,,,unknown\n{late}"

    expect process.wait_for_exit(1h) == 0 and not process.stderr().contains("late")
    expect process.stdout().lines().last()?.words().get(1) == "1"
    expect read_file("out/resume.csv") == "{columns}{late}"

    result = run_command("out/resume.csv --nodes hosts --out out --time 1h --bandwidth 100M")
    expect result.exit_code == 0 and result.stderr.contains("[12m0s] late: finished")
  })
}

test "an earlier list's row leaves the resumption list once its job is finished" with scenarios {
  with_jobs(["look,1,10m,work=5m"], () => {
    write_file("out/results/done/answer", "42")
    write_file("out/resume.csv", "{header},status\ndone,1,1m,x,unknown\nleft,1,1m,x,unknown\n")
    process = start_command(arguments)
    wait(1m)
    expect resumption_list() == ["look: unknown", "left: unknown"]
    expect process.wait_for_exit(1h) == 0 and resumption_list() == ["left: unknown"]
  })
}

test "a job list and a resumption list may have spaces in their headers" with scenarios {
  with_list("name, nodes, limit , command\ntypo, 1, 1m, true\n", () => {
    write_file("out/resume.csv", "name , nodes, limit, command, status\nold, 1, 1m, x, saved\n")
    expect run_command(arguments).exit_code == 0
    expect read_file("out/resume.csv") == "{header},status\nold,1,1m,x,saved\n"
  })
}

test "a resumption list that can't be read is refused, and left alone" with scenarios {
  with_jobs(["a,1,1m,work=1s"], () => {
    (contents, problem) = each(
      (concat(["{header}\nlate,0,1m,true\n"]), "line 2: nodes must be 1 or more"),
      (concat(["my notes\n"]), `line 1: the column "name" is missing`),
      (concat([header, [0xff]]), "it isn't UTF-8 text"),
    )

    write_file("out/resume.csv", contents)
    write_file("out/drafts/a/half", "")
    expect run_command(arguments) == refusal("out/resume.csv: {problem}")
    expect read_file_bytes("out/resume.csv") == contents and read_file("out/drafts/a/half") == ""
  })
}

test "a worker that's killed has left a resumption list" with scenarios {
  with_jobs(["a,4,10m,work=5m", "b,4,10m,work=5m"], () => {
    process = start_command(arguments)
    wait(7m)
    process.signal(:kill)
    expect resumption_list() == ["a: unknown", "b: unknown"]

    result = run_command("out/resume.csv --nodes hosts --out out --time 1h")
    expect result.exit_code == 0 and not result.stderr.contains(" a: ")
  })
}

test "a job that can't be started isn't finished" with scenarios {
  with_jobs(["a,1,1m,work=1s"], () => {
    Exec.only_scripts = true
    is_missing = each(true, false)
    if not is_missing { Exec.register("sh", Script { runnable: false }) }

    expect run_command(arguments).exit_code == 1
    why = if is_missing { "couldn't start: no such file or folder" } else { "sh can't be run" }
    expect resumption_list() == ["a: failed: {why}"]
  })
}

test "a job whose results can't be put in place stays on the resumption list" with scenarios {
  with_jobs(["a,2,10m,work=5m", "b,2,10m,work=5m"], () => {
    process = start_command(arguments)
    wait(1m)
    main_host().edit_disk(disk => { disk.denied = ["out/results/a"] })
    expect process.wait_for_exit(1h) == 1
    expect resumption_list() == ["a: failed: out/partial/a: access is denied"]
    expect read_file("out/partial/a/answer") == "42" and read_file("out/results/b/answer") == "42"
  })
}

test "a report that can't be written has an exit code of its own" with scenarios {
  with_jobs(["a,4,10m,work=5m"], () => {
    process = start_command(arguments)
    wait(1m)
    set_disk_fault(:full)
    expect process.wait_for_exit(1h) == 4 and resumption_list() == ["a: unknown"]
  })
}

test "the summary and the idle table account for all of the node time" with scenarios {
  sim.set_max_delay(0ms)  // The figures are exact, so the fakes mustn't take any time.
  rows = [
    "first,2,30m,work=20m,,",
    "bad,1,30m,work=10m exit=1,,",
    "saver,4,2h,work=2h saves=30s,4G,",
    "late,1,50m,work=1m,,",
  ]

  with_savers(rows, () => {
    expect run_command(saving).stdout == """
      Ran for 58m30s of 1h0m0s on 4 nodes.
                                   jobs  node time   share
      finished                        1      40m0s   17.1%
      saved, to resume                1    2h34m0s   65.8%
      cut off, work lost              0         0s    0.0%
      failed                          1      10m0s    4.3%
      not started                     1         0s    0.0%
      idle, held for a large job             30m0s   12.8%
      idle, no waiting job fitted               0s    0.0%
      idle, no job was waiting                  0s    0.0%
      total                           4    3h54m0s  100.0%

      """

    // The tenth of a second is while the simulated disk syncs the last save.
    expect read_file("out/idle.csv") == """
      node,busy,idle,idle_reserved,idle_no_fit,idle_no_jobs
      n1,3510.0,0.1,0.0,0.1,0.0
      n2,3510.0,0.1,0.0,0.1,0.0
      n3,2910.0,600.1,600.0,0.1,0.0
      n4,2310.0,1200.1,1200.0,0.1,0.0

      """
  })
}
