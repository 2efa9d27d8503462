// Runs one generated list after another in the same --out folder, with the real main.
import csv
import io
import server/scenarios { main_host, read_file, run_command, start_command, wait, write_file }
import ./cluster { with_files }

const arguments = "jobs.csv --nodes hosts --out out --time 4m --bandwidth 1G --save-window 100s"
const hosts = "n1\nn2\nn3\n"

// There are few names and commands, so that they often meet again.
type JobName = a | b | c

table Work       | command: Str {
  heats          | "heat=300K"
  heats_more     | "heat=350K"
  saves          | "work=9h saves=3s"
  saves_slower   | "work=9h saves=6s"
  crashes        | "exit=1"
  writes_nothing | "saves_at=TERM save_exit=1"
}

fn all_files() -> Map<Text, List<u8>> { main_host().edit_disk(disk => copy disk.files) }

fn remove_folder(folder: Str, job: JobName) {
  main_host().run_function(() => io.remove_tree("out/{folder}/{job.name}") catch _ {
    panic("no fault is set")
  })
}

fn has_work(job: JobName) -> Bool {
  all_files().any((path, _) => {
    ["results", "saves", "partial"].any(folder => path.contains("out/{folder}/{job.name}/"))
  })
}

data Submission {
  jobs: Map<JobName, Work>,
  accepts: Bool,
  is_killed: Bool,
  clears: JobName?,
  keeps_output: Bool,  // of the job that it clears
}

test "a job is refused just when its work is known to be another command's" (
  submissions: List<Submission>,
) with scenarios {
  with_files([("hosts", hosts)], () => {
    // An older worker left these, so it isn't known what made them.
    write_file("out/results/b/answer", "42")
    write_file("out/partial/c/nodes", "n1")
    for part in ["a", "b", "c"] { write_file("out/saves/c/1/{part}", "60") }

    var makers = Map<JobName, Work>()
    for Submission { jobs, accepts, is_killed, clears, keeps_output } in submissions.first_items(
      6
    ) {
      if clears is some(job) {
        for folder in ["results", "saves"] { remove_folder(folder, job) }
        if not keeps_output { remove_folder("partial", job) }
      }

      rows = jobs.map((job, work) => "{job.name},1,1h,1G,{work.command}\n")
      write_file("jobs.csv", "name,nodes,limit,save_size,command\n{rows.join("")}")
      changed = jobs.keys().filter(job => {
        has_work(job) and makers.has(job) and makers[job] != jobs[job]
      })

      before = all_files()
      process = start_command(if accepts { "{arguments} --accept-changed" } else { arguments })
      wait(30s)
      if is_killed and process.exit_code() is none { process.signal(:kill) }
      exit_code = process.wait_for_exit(4m) else panic("it ends with the allocation")

      if not accepts and not changed.is_empty() {
        expect exit_code == 2 and all_files() == before
        expect process.stderr().contains(" of {changed.map(job => job.name).join(", ")}. ")
        continue
      }

      expect exit_code != 2
      for job, work in jobs {
        if process.stderr().contains(" {job.name}: started") or changed.has(job) {
          makers[job] = work
        }
      }
    }
  })
}

// A row's cells by their columns, without the empty ones.
type Cells = Map<Text, Text>

fn resumption_rows() -> List<Cells> {
  text = read_file("out/resume.csv") else return []
  rows = csv.rows(text, ',')
  rows[1..].map(row => {
    var cells = Cells()
    for at, cell in row {
      if not cell.is_empty() { cells[rows[0][at]] = cell }
    }

    cells
  })
}

fn cells_of(job: JobName, work: Work, extra: ExtraColumn) -> Cells {
  var cells = Cells()
  cells[extra.name] = extra.cell
  for (column, cell) in [
    ("name", job.name),
    ("nodes", "1"),
    ("limit", "2m"),
    ("command", work.command),
  ] {
    cells[column] = cell
  }

  cells
}

table ExtraColumn | cell: Str {
  priority        | "7"
  save_size       | "1G"
}

data Attempt { jobs: Map<JobName, Work>, extra: ExtraColumn, is_killed: Bool, deletes: JobName? }

fn has_results(name: Str) -> Bool { read_file("out/results/{name}/answer") is not none }

test "whichever lists are run, a job has results or keeps its row until that's deleted" (
  attempts: List<Attempt>,
) with scenarios {
  with_files([("hosts", hosts)], () => {
    var submitted = Map<Text, Cells>()
    for Attempt { jobs, extra, is_killed, deletes } in attempts.first_items(6) {
      if deletes is some(job) and read_file("out/resume.csv") is some(text) {
        lines = text.lines().filter(line => not line.split(',').has(job.name))
        write_file("out/resume.csv", lines.join("\n"))
        submitted.swap_remove(job.name)
      }

      rows = jobs.map((job, work) => cells_of(job, work, extra))
      lines = rows.map(row => "{row.values().join(",")}\n")
      write_file("jobs.csv", "{extra.name},name,nodes,limit,command\n{lines.join("")}")
      for row in rows { submitted[row["name"]] = row }

      others = resumption_rows().filter(row => {
        not rows.any(own => own["name"] == row["name"]) and not has_results(row["name"])
      })

      process = start_command("{arguments} --accept-changed")
      wait(30s)
      if is_killed and process.exit_code() is none { process.signal(:kill) }
      expect process.wait_for_exit(4m) is some(code) and code != 2

      after = resumption_rows()
      expect after.last_items(others.size) == others
      expect after.all(row => submitted.has(row["name"]))
      for name, cells in submitted {
        expect has_results(name)
          or after.any(row => cells.all((column, cell) => row.get(column) == cell))
      }
    }
  })
}

fn has_folder(folder: Str, job: JobName) -> Bool {
  main_host()
    .run_function(() => io.exists("out/{folder}/{job.name}") catch _ { panic("no fault is set") })
}

// Before each run, someone other than the worker may make a job's results, or move a folder away.
type Meddling = makes_results(JobName) | moves_results(JobName) | moves_output(JobName)

data Visit { meddling: Meddling?, jobs: Map<JobName, Work>, is_killed: Bool }

test "a job that wasn't seen to finish never counts as finished while its output is there" (
  visits: List<Visit>,
) with scenarios {
  with_files([("hosts", hosts)], () => {
    var unfinished = Set<JobName>()
    for Visit { meddling, jobs, is_killed } in visits.first_items(6) {
      match meddling {
        some(:makes_results(job)) => write_file("out/results/{job.name}/x", "half")
        some(:moves_results(job)) => remove_folder("results", job)
        some(:moves_output(job)) => {
          remove_folder("partial", job)
          unfinished.swap_remove(job)
        }
        none => {}
      }

      rows = jobs.map((job, work) => "{job.name},1,1m,{work.command}\n")
      write_file("jobs.csv", "name,nodes,limit,command\n{rows.join("")}")
      with_both = jobs.keys().filter(job => unfinished.has(job) and has_folder("results", job))
      to_run = jobs.keys().filter(job => not has_folder("results", job))
      before = all_files()

      process = start_command("{arguments} --accept-changed")
      wait(30s)
      if is_killed and process.exit_code() is none { process.signal(:kill) }
      expect (process.wait_for_exit(4m) == 2) == not with_both.is_empty()

      log = process.stderr()
      if with_both.is_empty() {
        expect jobs.keys().filter(job => log.contains(" {job.name}: started")) == to_run
        unfinished.extend(to_run)
        unfinished.retain(job => not log.contains(" {job.name}: finished"))
      } else {
        expect log.contains(" for {with_both.map(job => job.name).join(", ")}. ")
        expect all_files() == before
      }

      listed = resumption_rows().map(row => row["name"])
      expect unfinished.all(job => listed.has(job.name))
    }
  })
}

test "whatever fails, another list's job keeps its row" with scenarios {
  with_files([("hosts", hosts)], () => {
    write_file("jobs.csv", "name,nodes,limit,command\na,1,1m,exit=1\n")
    expect run_command(arguments).exit_code == 1
    before = resumption_rows()

    write_file("jobs.csv", "name,nodes,limit,command\nb,1,1m,exit=1\n")
    _ = simulate(() => run_command(arguments))
    expect resumption_rows().last_items(1) == before
  })
}
