// These tests run the real main on a simulated machine with four nodes.
import csv
import server/scenarios {
  CommandResult, read_file, run_command, set_disk_fault, start_command, wait, write_file,
}
import ./stand_in

const header = "name,nodes,limit,command"
const arguments = "jobs.csv --nodes hosts --out out --time 1h"

fn with_jobs(rows: [Str], scene: fn()) {
  list = "{header}\n{rows.join("\n")}\n"
  scenarios.run(
    main,
    autostart: false,
    files: [("jobs.csv", list), ("hosts", "n1\nn2\nn3\nn4\n")],
    other_programs: _ => stand_in.run_job(),
    scene,
  )
}

// Returns each job on the resumption list, with its status.
fn resumption_list() -> List<Text> {
  text = read_file("out/resume.csv") else panic("there's no resumption list")
  csv.rows(text, ',')[1..].map(row => "{row[0]}: {row[row.size - 1]}")
}

fn refusal(message: Str) -> CommandResult {
  CommandResult { exit_code: 2, stderr: "fill: {message}\n" }
}

test "a short job runs beside another, ahead of a large one, and a long one waits" with scenarios {
  rows = ["first,2,10m,work=9m", "large,4,10m,work=5m", "long,2,20m,work=1m", "short,2,5m,work=4m"]
  with_jobs(rows, () => {
    result = run_command(arguments)
    expect result.exit_code == 0
    expect result.stderr.lines().filter(line => line.contains("started")) == [
      "[0s] first: started on n1,n2",
      "[0s] short: started on n3,n4",
      "[9m0s] large: started on n1,n2,n3,n4",
      "[14m0s] long: started on n1,n2",
    ]
    expect read_file("out/results/short/nodes") == "n3,n4"
    expect read_file("out/results/large/answer") == "42"
  })
}

test "a job that fails or runs past its limit has no results, and the rest go on" with scenarios {
  with_jobs(["bad,4,1m,exit=7", "slow,4,1m,work=2m", "good,4,1m,work=1s"], () => {
    result = run_command(arguments)
    expect result.exit_code == 1
    expect result.stderr.contains("bad: failed: exit code 7")
    expect result.stderr.contains("[1m0s] slow: failed: ran past its limit")
    expect read_file("out/results/bad/answer") is none
      and read_file("out/partial/bad/answer") == "42"
    expect read_file("out/results/good/answer") == "42"
  })
}

test "the next allocation runs only what the last one didn't finish" with scenarios {
  with_jobs(["a,4,40m,work=35m", "b,4,40m,work=35m"], () => {
    expect run_command(arguments).exit_code == 3
    result = run_command(arguments)
    expect result.exit_code == 0 and not result.stderr.contains(" a: ")
  })
}

test "the resumption list says why each job is on it, and can be run as it is" with scenarios {
  rows = ["a,4,40m,work=35m", "b,4,40m,work=35m", "wide,5,1m,work=1s", "long,1,2h,work=1s"]
  with_jobs(rows, () => {
    result = run_command(arguments)
    expect result.exit_code == 1 and result.stderr.starts_with("[0s] wide: can't start")
    expect resumption_list() == [
      "b: not started",
      "wide: can't start: it needs more nodes than there are",
      "long: can't start: its limit is longer than the time there is",
    ]

    write_file("hosts", "n1\nn2\nn3\nn4\nn5\n")
    expect run_command("out/resume.csv --nodes hosts --out out --time 3h").exit_code == 0
    expect resumption_list().is_empty() and read_file("out/results/b/answer") == "42"
  })
}

test "a worker that's killed has left a resumption list" with scenarios {
  with_jobs(["a,4,10m,work=5m", "b,4,10m,work=5m"], () => {
    process = start_command(arguments)
    wait(7m)
    process.signal(:kill)
    expect resumption_list() == ["a: unknown", "b: unknown"]

    result = run_command("out/resume.csv --nodes hosts --out out --time 1h")
    expect result.exit_code == 0 and not result.stderr.contains(" a: ")
  })
}

test "a report that can't be written has an exit code of its own" with scenarios {
  with_jobs(["a,4,10m,work=5m"], () => {
    process = start_command(arguments)
    wait(1m)
    set_disk_fault(:full)
    expect process.wait_for_exit(1h) == 4 and resumption_list() == ["a: unknown"]
  })
}

test "a second worker is kept out of the folder" with scenarios {
  with_jobs(["a,1,10m,work=5m"], () => {
    first = start_command(arguments)
    wait(1m)
    expect run_command(arguments) == refusal("another worker is using out")
    expect first.wait_for_exit(1h) == 0
  })
}

test "bad input is refused before any job starts" with scenarios {
  with_jobs(["a,1,1m,work=1s"], () => {
    expect run_command("x --nodes hosts --out out --time 1h")
      == refusal("x: no such file or folder")
    expect run_command("{arguments} --grace 30m").stderr.contains("more than twice --grace")

    write_file("hosts", "n[1-4]")
    expect run_command(arguments) == refusal("hosts: line 1: expected one host name")

    write_file("jobs.csv", "{header}\na,0,1m,true\n")
    expect run_command(arguments) == refusal("jobs.csv: line 2: nodes must be 1 or more")
  })
}
