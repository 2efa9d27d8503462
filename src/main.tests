// These tests run the real main on a simulated machine.
import server/scenarios { CommandResult, run_command, write_file }

test "a job list is read, or refused with its file and line" with scenarios {
  scenarios.run(main, autostart: false, () => {
    expect run_command("jobs.csv")
      == CommandResult { exit_code: 2, stderr: "fill: jobs.csv: no such file or folder\n" }

    write_file("jobs.csv", "name,nodes,limit,command\na,0,1m,true\n")
    expect run_command("jobs.csv").stderr == "fill: jobs.csv: line 2: nodes must be 1 or more\n"

    write_file("jobs.csv", "name,nodes,limit,command\na,1,1m,true\n")
    expect run_command("jobs.csv") == CommandResult { stdout: "1 job\n" }
  })
}
