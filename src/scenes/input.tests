// Job lists and options that leave nothing to run.
import server/scenarios { read_file, run_command, write_file }
import ./cluster { arguments, header, refusal, saving, with_jobs, with_list, with_long_jobs }

test "bad input is refused before any job starts" with scenarios {
  with_jobs(["a,1,1m,work=1s"], () => {
    expect run_command("x --nodes hosts --out out --time 1h")
      == refusal("x: no such file or folder")
    expect run_command("{arguments} --grace 30m").stderr.contains("three times --grace")
    expect run_command("{arguments} --bandwidth fast")
      == refusal("--bandwidth must be a size, such as 2G")

    write_file("jobs.csv", "{header},save_size\na,1,1m,true,1G\n")
    expect run_command(arguments) == refusal("--bandwidth is needed, since a job has a save_size")

    write_file("hosts", "n[1-4]")
    expect run_command(arguments) == refusal("hosts: line 1: expected one host name")

    write_file("jobs.csv", "{header}\na,0,1m,true\n")
    expect run_command(arguments) == refusal("jobs.csv: line 2: nodes must be 1 or more")
  })
}

test "a misspelled column is refused" with scenarios {
  with_list("{header}, save_szie\na,1,1m,true,1G\n", () => {
    expect run_command(arguments) == refusal(`jobs.csv: line 1: the column "save_szie" is unknown`)
  })
}

test "a save_every without a save_size is refused with its line" with scenarios {
  with_long_jobs(["long,1,10m,true,,45m"], () => {
    expect run_command(saving)
      == refusal("jobs.csv: line 2: a job with a save_every needs a save_size")
  })
}

test "a bad or negative number of retries is refused" with scenarios {
  with_jobs(["a,1,1m,true"], () => {
    result = run_command("{arguments} --retries {each("many", "-1", "1.5", "")}")
    expect result.exit_code == 2 and result.stdout == "" and read_file("out/lock") is none
    expect result.stderr.lines()[0].contains("--retries")
  })
}

test "an empty list is done at once" with scenarios {
  with_jobs([], () => {
    result = run_command(arguments)
    expect result.exit_code == 0 and result.stdout.starts_with("Ran for 0s of 1h0m0s on 4 nodes.")
  })
}
