// fill JOBS
import cli
import io
import system
import ./jobs { InvalidList, JobList }

// Packs many jobs into one timed allocation of nodes.
data Options {
  jobs: cli.File,  // the job list, as CSV
}

Options is cli.Cli { jobs as "JOBS" }

// The run can't begin, and no job has been started.
data Refused { reason: Text }

fn read_text(file: cli.File) -> Text {
  io.read_text(file.path()) catch e { fail Refused { reason: e.unquoted() } }
}

fn read_jobs(file: cli.File) -> JobList {
  JobList.parse(read_text(file)) catch InvalidList(e) {
    fail Refused { reason: "{file}: line {e.line}: {e.problem}" }
  }
}

fn main() -> u8 {
  options = cli.read<Options>("fill") catch e { return cli.report(e) }
  list = read_jobs(options.jobs) catch e {
    return io.report(2, "fill: {system.unquoted_line(e.reason)}")
  }

  Console.print(list.jobs.size.with_noun("job", "jobs"))
  0
}
