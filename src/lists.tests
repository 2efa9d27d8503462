// Runs one generated list after another in the same --out folder, with the real main.
import io
import server/scenarios { main_host, read_file, run_command, write_file }
import ./main
import ./stand_in

const arguments = "jobs.csv --nodes hosts --out out --time 4m --bandwidth 1G --save-window 100s"

// There are few names and commands, so that they often meet again.
type JobName = a | b | c

table Work     | command: Str {
  heats        | "heat=300K"
  heats_more   | "heat=350K"
  saves        | "work=9h saves=3s"
  saves_slower | "work=9h saves=6s"
  crashes      | "exit=1"
}

fn with_folder(scene: fn()) {
  scenarios.run(
    main.main,
    autostart: false,
    files: [("hosts", "n1\nn2\nn3\n")],
    other_programs: _ => stand_in.run_job(),
    scene,
  )
}

fn all_files() -> Map<Text, List<u8>> { main_host().edit_disk(disk => copy disk.files) }

fn remove_folder(folder: Str, job: JobName) {
  main_host().run_function(() => io.remove_tree("out/{folder}/{job.name}") catch _ {
    panic("no fault is set")
  })
}

data Submission { jobs: Map<JobName, Work>, accepts: Bool, clears: JobName? }

test "a job is refused just when its work is known to be another command's" (
  submissions: List<Submission>,
) with scenarios {
  with_folder(() => {
    // An older worker left these, so it isn't known what made them.
    write_file("out/results/b/answer", "42")
    write_file("out/partial/c/nodes", "n1")
    for part in ["a", "b", "c"] { write_file("out/saves/c/1/{part}", "60") }

    var makers = Map<JobName, Work>()
    for Submission { jobs, accepts, clears } in submissions.first_items(6) {
      if clears is some(job) {
        for folder in ["results", "saves"] { remove_folder(folder, job) }
        makers.swap_remove(job)
      }

      rows = jobs.map((job, work) => "{job.name},1,1h,1G,{work.command}\n")
      write_file("jobs.csv", "name,nodes,limit,save_size,command\n{rows.join("")}")
      changed = jobs.keys().filter(job => makers.has(job) and makers[job] != jobs[job])
      before = all_files()
      result = run_command(if accepts { "{arguments} --accept-changed" } else { arguments })

      if not accepts and not changed.is_empty() {
        expect result.exit_code == 2 and all_files() == before
        expect result.stderr.contains(" of {changed.map(job => job.name).join(", ")}. ")
        continue
      }

      expect result.exit_code != 2
      for job, work in jobs {
        has_made = ["finished", "saved"].any(end => result.stderr.contains(" {job.name}: {end}"))
        if has_made or changed.has(job) { makers[job] = work }
      }
    }
  })
}
