// The tests in this folder run the real main on a simulated machine. This sets that machine up, and
// reads back its reports.
import csv
import server/scenarios { CommandResult, read_file }
import /src/main
import ./stand_in

pub const header = "name,nodes,limit,command"
pub const arguments = "jobs.csv --nodes hosts --out out --time 1h"

// A save of 4G gets a turn of 90s, and the window has room for four of those.
pub const saving = "{arguments} --bandwidth 100M"

pub fn with_jobs(rows: [Str], scene: fn()) { with_list("{header}\n{rows.join("\n")}\n", scene) }

pub fn with_savers(rows: [Str], scene: fn()) {
  with_list("{header},save_size,priority\n{rows.join("\n")}\n", scene)
}

pub fn with_long_jobs(rows: [Str], scene: fn()) {
  with_list("{header},save_size,save_every\n{rows.join("\n")}\n", scene)
}

pub fn with_list(list: Str, scene: fn()) {
  with_files([("jobs.csv", list), ("hosts", "n1\nn2\nn3\nn4\n")], scene)
}

pub fn with_files(files: [(Str, Str)], scene: fn()) {
  scenarios.run(
    main.main,
    autostart: false,
    files: files.map(x => (x.0, x.1.bytes)),
    other_programs: _ => stand_in.run_job(),
    scene,
  )
}

// Returns each job on the resumption list, with its status.
pub fn resumption_list() -> List<Text> {
  text = read_file("out/resume.csv") else panic("there's no resumption list")
  csv.rows(text, ',')[1..].map(row => "{row[0]}: {row[row.size - 1]}")
}

// Returns the jobs and the node time that were finished, saved, cut off and failed.
pub fn tally_rows(result: CommandResult) -> List<Text> {
  result.stdout.lines()[2..6].map(row => row.words().list().last_items(3)[..2].join(" "))
}

pub fn refusal(message: Str) -> CommandResult {
  CommandResult { exit_code: 2, stderr: "fill: {message}\n" }
}
