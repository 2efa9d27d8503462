// These tests run the real main on a simulated machine with four nodes.
import csv
import exec { Exec, Orphan, Script }
import io
import sim
import time
import unix
import server/scenarios {
  CommandResult, main_host, read_file, read_file_bytes, run_command, set_disk_fault, start_command,
  wait, write_file,
}
import ./stand_in

const header = "name,nodes,limit,command"
const arguments = "jobs.csv --nodes hosts --out out --time 1h"

// A save of 4G gets a turn of 90s, and the window has room for four of those.
const saving = "{arguments} --bandwidth 100M"

fn with_jobs(rows: [Str], scene: fn()) { with_list("{header}\n{rows.join("\n")}\n", scene) }

fn with_savers(rows: [Str], scene: fn()) {
  with_list("{header},save_size,priority\n{rows.join("\n")}\n", scene)
}

fn with_long_jobs(rows: [Str], scene: fn()) {
  with_list("{header},save_size,save_every\n{rows.join("\n")}\n", scene)
}

fn with_list(list: Str, scene: fn()) {
  scenarios.run(
    main,
    autostart: false,
    files: [("jobs.csv", list), ("hosts", "n1\nn2\nn3\nn4\n")],
    other_programs: _ => stand_in.run_job(),
    scene,
  )
}

// Returns each job on the resumption list, with its status.
fn resumption_list() -> List<Text> {
  text = read_file("out/resume.csv") else panic("there's no resumption list")
  csv.rows(text, ',')[1..].map(row => "{row[0]}: {row[row.size - 1]}")
}

// Returns the jobs and the node time that were finished, saved, cut off and failed.
fn tally_rows(result: CommandResult) -> List<Text> {
  result.stdout.lines()[2..6].map(row => row.words().list().last_items(3)[..2].join(" "))
}

fn refusal(message: Str) -> CommandResult {
  CommandResult { exit_code: 2, stderr: "fill: {message}\n" }
}

test "a short job runs beside another, ahead of a large one, and a long one waits" with scenarios {
  rows = ["first,2,10m,work=9m", "large,4,10m,work=5m", "long,2,20m,work=1m", "short,2,5m,work=4m"]
  with_jobs(rows, () => {
    result = run_command(arguments)
    expect result.exit_code == 0
    expect result.stderr.lines().filter(line => line.contains("started")) == [
      "[0s] first: started on n1,n2",
      "[0s] short: started on n3,n4",
      "[9m0s] large: started on n1,n2,n3,n4",
      "[14m0s] long: started on n1,n2",
    ]
    expect read_file("out/results/short/nodes") == "n3,n4"
    expect read_file("out/results/large/answer") == "42"
  })
}

test "a job that fails or runs past its limit has no results, and the rest go on" with scenarios {
  with_jobs(["bad,4,1m,exit=7", "slow,4,1m,work=2m", "good,4,1m,work=1s"], () => {
    result = run_command(arguments)
    expect result.exit_code == 1
    expect result.stderr.contains("bad: failed: exit code 7")
    expect result.stderr.contains("[1m0s] slow: failed: ran past its limit")
    expect read_file("out/results/bad/answer") is none
      and read_file("out/partial/bad/answer") == "42"
    expect read_file("out/results/good/answer") == "42"
  })
}

test "jobs that ignore SIGTERM keep their nodes for the grace period, no longer" with scenarios {
  stubborn = "2,10m,work=1h ignores=TERM"
  with_jobs(["first,{stubborn}", "large,4,10m,work=1m", "jumper,{stubborn}"], () => {
    expect run_command(arguments).stderr.lines().filter(line => line.contains("started")) == [
      "[0s] first: started on n1,n2",
      "[0s] jumper: started on n3,n4",
      "[10m15s] large: started on n1,n2,n3,n4",
    ]
  })
}

test "whatever the jobs ignore, the reports are written with time to spare" with scenarios {
  rows = [
    "deaf,1,2h,work=2h ignores=TERM,4G,1",
    "slow,1,2h,work=2h ignores=TERM saves=1h,4G,9",
    "overruns,1,59m29s,work=2h ignores=TERM,,",
  ]

  with_savers(rows, () => {
    expect start_command(saving).wait_for_exit(59m + 46s) == 1
    expect resumption_list()
      == ["deaf: cut off", "slow: cut off", "overruns: failed: ran past its limit"]
    expect read_file("out/idle.csv") is not none
  })
}

const stray = Orphan { pid: 70_000, is_running: true, ignores_signals: true }

fn ignore_kills(count: Size) {
  for _ in 0..count { Exec.signal_adopted.answer_next(:done) }
}

test "a process that dies slowly holds its job's nodes and their reservation" with scenarios {
  with_jobs(["a,3,10m,work=1h", "large,4,10m,work=1m", "long,1,40m,work=1m"], () => {
    process = start_command(arguments)
    wait(1m)
    Exec.orphans.push(stray)
    ignore_kills(150)
    expect process.wait_for_exit(1h) == 1
    starts = process.stderr().lines().filter(line => line.contains("started"))
    expect starts[1] == "[10m1s] large: started on n1,n2,n3,n4"
  })
}

test "nodes are out of use while a process can't be killed, and the rest go on" with scenarios {
  sim.set_max_delay(0ms)  // When the kills run out depends on how often the worker wakes.
  rows = ["a,2,10m,work=1h", "b,2,20m,work=11m", "large,4,10m,work=1m", "c,2,10m,work=9m"]
  with_jobs(rows, () => {
    process = start_command(arguments)
    wait(1m)
    Exec.orphans.push(stray)
    ignore_kills(600)
    expect process.wait_for_exit(1h) == 1
    expect process.stderr().lines()[2..] == [
      "[10m5s] a: may still have processes, so its nodes are out of use",
      "[10m5s] a: failed: ran past its limit",
      "[11m0s] c: started on n3,n4",
      "[11m0s] b: finished",
      "[11m44s] a: its processes are gone, so its nodes are back in use",
      "[20m0s] large: started on n1,n2,n3,n4",
      "[20m0s] c: finished",
      "[21m0s] large: finished",
    ]
  })
}

test "a doubt about a job at the cutoff leaves time for the reports" with scenarios {
  with_savers(["deaf,2,2h,work=2h ignores=TERM,1G,", "saver,2,2h,work=2h saves=9s,1G,9"], () => {
    Exec.adopt_orphans.answer_next(:failed(:unsupported))
    process = start_command("{saving} --grace 3s")
    expect process.wait_for_exit(1h - 500ms) == 3 and process.stderr().contains("out of use")
    expect resumption_list() == ["deaf: cut off", "saver: saved"]
  })
}

test "a worker that can't look for strays only trusts a job that left nothing" with scenarios {
  with_jobs(["tidy,4,1m,work=1s", "slow,4,1m,work=1h", "next,1,1m,work=1s"], () => {
    Exec.adopt_orphans.answer_next(:failed(:unsupported))
    expect run_command(arguments).stderr.contains("slow: may still have processes")
    expect resumption_list() == ["slow: failed: ran past its limit", "next: not started"]
  })
}

test "the next allocation runs only what the last one didn't finish" with scenarios {
  with_jobs(["a,4,40m,work=35m", "b,4,40m,work=35m"], () => {
    expect run_command(arguments).exit_code == 3
    result = run_command(arguments)
    expect result.exit_code == 0 and not result.stderr.contains(" a: ")
  })
}

test "the resumption list says why each job is on it, and can be run as it is" with scenarios {
  rows = ["a,4,40m,work=35m", "b,4,40m,work=35m", "wide,5,1m,work=1s", "long,1,2h,work=1s"]
  with_jobs(rows, () => {
    result = run_command(arguments)
    expect result.exit_code == 1 and result.stderr.starts_with("[0s] wide: can't start")
    expect resumption_list() == [
      "b: not started",
      "wide: can't start: it needs more nodes than there are",
      "long: can't start: its limit is longer than the time there is, and it has no save_size",
    ]

    write_file("hosts", "n1\nn2\nn3\nn4\nn5\n")
    expect run_command("out/resume.csv --nodes hosts --out out --time 3h").exit_code == 0
    expect resumption_list().is_empty() and read_file("out/results/b/answer") == "42"
  })
}

test "results or a save that another command made aren't taken for a job's" with scenarios {
  with_savers(["run1,1,1m,heat=300K,,", "run2,1,2h,work=2h saves=30s,4G,"], () => {
    expect run_command(saving).exit_code == 3

    rows = ["other,1,1m,work=1s,", "run1,1,1m,heat=350K,", "run2,1,2h,work=1h saves=30s,4G"]
    write_file("jobs.csv", "{header},save_size\n{rows.join("\n")}\n")
    expect run_command(saving) == refusal(
      "a different command made the output, results or save of run1, run2. Use another name or "
        + "--out, or pass --accept-changed to keep that work for the new command"
    )

    accepted = run_command("{saving} --accept-changed")
    expect accepted.exit_code == 0 and accepted.stderr.contains("other: finished")
    expect accepted.stderr.contains("[2m0s] run2: finished")
      and not accepted.stderr.contains("run1")
    expect run_command(saving).exit_code == 0
  })
}

test "nor is the output that another command left half done" with scenarios {
  with_jobs(["heat,1,10m,work=5m exit=1", "melt,1,10m,work=5m exit=1"], () => {
    first = start_command(arguments)
    wait(1m)
    if each(true, false) { first.signal(:kill) }
    expect first.wait_for_exit(1h) is not none
    before = read_file("out/resume.csv")

    write_file("jobs.csv", "{header}\nheat,1,1m,heat=350K\nnew,1,1m,true\nmelt,1,1m,true\n")
    refused = run_command(arguments)
    expect refused.exit_code == 2 and refused.stdout == "" and refused.stderr.contains("heat, melt")
    expect read_file("out/resume.csv") == before and read_file("out/logs/new.log") is none

    write_file("out/partial/heat/old", "300K")
    expect run_command("{arguments} --accept-changed").exit_code == 0
    expect read_file("out/results/heat/old") == "300K" and run_command(arguments).exit_code == 0
  })
}

test "whatever fails, output is never left looking like another command's" with scenarios {
  with_jobs(["job,1,1m,heat=300K"], () => {
    expect run_command(arguments).exit_code == 0
    main_host().run_function(() => io.remove_tree("out/results/job"))
    write_file("jobs.csv", "{header}\njob,1,1m,heat=350K\n")
    _ = simulate(() => run_command(arguments))

    has_output = main_host().run_function(() => {
      ["results", "partial"].any(place => {
        not (io.list_names("out/{place}/job") catch io.Error { reason: :missing, .. } {
          []
        }).is_empty()
      })
    })

    write_file("jobs.csv", "{header}\njob,1,1m,heat=300K\n")
    expect run_command(arguments).exit_code == if has_output { 2 } else { 0 }
  })
}

test "a failed job that made its own results folder doesn't pass for finished" with scenarios {
  with_jobs(["selfmade,1,1m,exit=1", "other,1,1m,exit=1"], () => {
    expect run_command(arguments).exit_code == 1
    for name in ["selfmade", "other"] { write_file("out/results/{name}/x", "half") }
    rows = resumption_list()

    expect run_command("{arguments} {each("", "--accept-changed")}") == refusal(
      "both results/NAME and partial/NAME are there for selfmade, other. Move one of the two "
        + "folders away"
    )

    write_file("jobs.csv", "{header}\nnew,1,1m,true\n")
    expect run_command(arguments).exit_code == 0 and resumption_list() == rows

    // One refusal names the jobs of both kinds.
    write_file("jobs.csv", "{header}\nselfmade,1,1m,exit=1\nnew,1,1m,false\n")
    log = run_command(arguments).stderr
    expect log.contains(" for selfmade. ") and log.contains(" of new. ")
  })
}

test "another list's unfinished jobs stay on the resumption list, and aren't run" with scenarios {
  with_savers(["done,1,1m,work=1s,,", "late,1,90m,work=70m saves=30s,4G,2"], () => {
    expect run_command(saving).exit_code == 3

    write_file("jobs.csv", "command,limit,nodes,name\nwork=5m,10m,1,other\n")
    process = start_command(arguments)
    wait(1m)
    columns = "command,limit,nodes,name,save_size,priority,status\n"
    late = "work=70m saves=30s,90m,1,late,4G,2,saved\n"
    expect read_file("out/resume.csv") == "{columns}work=5m,10m,1,other,,,unknown\n{late}"

    expect process.wait_for_exit(1h) == 0 and not process.stderr().contains("late")
    expect process.stdout().lines().last()?.words().get(1) == "1"
    expect read_file("out/resume.csv") == "{columns}{late}"

    result = run_command("out/resume.csv --nodes hosts --out out --time 1h --bandwidth 100M")
    expect result.exit_code == 0 and result.stderr.contains("[12m0s] late: finished")
  })
}

test "a job list and a resumption list may have spaces in their headers" with scenarios {
  with_list("name, nodes, limit , command\ntypo, 1, 1m, true\n", () => {
    write_file("out/resume.csv", "name , nodes, limit, command, status\nold, 1, 1m, x, saved\n")
    expect run_command(arguments).exit_code == 0
    expect read_file("out/resume.csv") == "{header},status\nold,1,1m,x,saved\n"
  })
}

test "a resumption list that can't be read is refused, and left alone" with scenarios {
  with_jobs(["a,1,1m,work=1s"], () => {
    (contents, problem) = each(
      (concat(["{header}\nlate,0,1m,true\n"]), "line 2: nodes must be 1 or more"),
      (concat(["my notes\n"]), `line 1: the column "name" is missing`),
      (concat([header, [0xff]]), "it isn't UTF-8 text"),
    )

    write_file("out/resume.csv", contents)
    write_file("out/drafts/a/half", "")
    expect run_command(arguments) == refusal("out/resume.csv: {problem}")
    expect read_file_bytes("out/resume.csv") == contents and read_file("out/drafts/a/half") == ""
  })
}

test "a worker that's killed has left a resumption list" with scenarios {
  with_jobs(["a,4,10m,work=5m", "b,4,10m,work=5m"], () => {
    process = start_command(arguments)
    wait(7m)
    process.signal(:kill)
    expect resumption_list() == ["a: unknown", "b: unknown"]

    result = run_command("out/resume.csv --nodes hosts --out out --time 1h")
    expect result.exit_code == 0 and not result.stderr.contains(" a: ")
  })
}

test "a job that can't be started isn't finished" with scenarios {
  with_jobs(["a,1,1m,work=1s"], () => {
    Exec.only_scripts = true
    is_missing = each(true, false)
    if not is_missing { Exec.register("sh", Script { runnable: false }) }

    expect run_command(arguments).exit_code == 1
    why = if is_missing { "couldn't start: no such file or folder" } else { "sh can't be run" }
    expect resumption_list() == ["a: failed: {why}"]
  })
}

test "storage that hangs on one job's results doesn't keep another past its limit" with scenarios {
  with_jobs(["a,2,10m,work=5m", "b,2,10m,work=1h"], () => {
    process = start_command(arguments)
    wait(1m)
    write_file("out/partial/a/more/big", "")
    set_disk_fault(:stalled("out/partial/a/more"))
    wait(19m)
    set_disk_fault(:ok)
    expect process.wait_for_exit(1m) == 1
    expect process.stderr().lines()[2..]
      == ["[10m0s] b: failed: ran past its limit", "[20m0s] a: finished"]
  })
}

test "a job whose results can't be put in place stays on the resumption list" with scenarios {
  with_jobs(["a,2,10m,work=5m", "b,2,10m,work=5m"], () => {
    process = start_command(arguments)
    wait(1m)
    main_host().edit_disk(disk => { disk.denied = ["out/results/a"] })
    expect process.wait_for_exit(1h) == 1
    expect resumption_list() == ["a: failed: out/partial/a: access is denied"]
    expect read_file("out/partial/a/answer") == "42" and read_file("out/results/b/answer") == "42"
  })
}

test "a report that can't be written has an exit code of its own" with scenarios {
  with_jobs(["a,4,10m,work=5m"], () => {
    process = start_command(arguments)
    wait(1m)
    set_disk_fault(:full)
    expect process.wait_for_exit(1h) == 4 and resumption_list() == ["a: unknown"]
  })
}

test "a second worker is kept out of the folder" with scenarios {
  with_jobs(["a,1,10m,work=5m"], () => {
    first = start_command(arguments)
    wait(1m)
    expect run_command(arguments) == refusal("another worker is using out")
    expect first.wait_for_exit(1h) == 0
  })
}

test "a researcher's own drafts folder survives a run in the folder that holds it" with scenarios {
  with_jobs(["a,1,1m,work=1s"], () => {
    write_file("drafts/thesis.tex", "mine")
    expect run_command("jobs.csv --nodes hosts --out . --time 1h").exit_code == 0
    expect read_file("drafts/thesis.tex") == "mine"
  })
}

test "whatever isn't a listed job's is left alone, wherever it is in the folder" with scenarios {
  places = ["", "partial/", "results/", "drafts/", "saves/", "made-by/", "logs/"]
  others = places.flat_map(place => ["out/{place}notes.txt", "out/{place}other/1/state"])
  rows = ["done,1,1m,work=1s,,", "bad,1,1m,exit=1,,", "saver,1,3h,work=3h saves=30s,4G,"]
  with_savers(rows, () => {
    for path in others { write_file(path, "mine") }
    for _ in 0..2 { expect run_command(saving).exit_code == 1 }
    expect others.filter(path => read_file(path) != "mine") == []
  })
}

test "bad input is refused before any job starts" with scenarios {
  with_jobs(["a,1,1m,work=1s"], () => {
    expect run_command("x --nodes hosts --out out --time 1h")
      == refusal("x: no such file or folder")
    expect run_command("{arguments} --grace 30m").stderr.contains("three times --grace")
    expect run_command("{arguments} --bandwidth fast")
      == refusal("--bandwidth must be a size, such as 2G")

    write_file("jobs.csv", "{header},save_size\na,1,1m,true,1G\n")
    expect run_command(arguments) == refusal("--bandwidth is needed, since a job has a save_size")

    write_file("hosts", "n[1-4]")
    expect run_command(arguments) == refusal("hosts: line 1: expected one host name")

    write_file("jobs.csv", "{header}\na,0,1m,true\n")
    expect run_command(arguments) == refusal("jobs.csv: line 2: nodes must be 1 or more")
  })
}

test "a long job is carried through three allocations by its saves" with scenarios {
  with_savers(["long,4,3h,work=150m saves=30s,4G,"], () => {
    expect run_command(saving).exit_code == 3 and resumption_list() == ["long: saved"]
    expect read_file("out/saves/long/1/c") == "3480"

    expect run_command(saving).exit_code == 3
    expect read_file("out/saves/long/2/c") == "6960" and read_file("out/saves/long/1/c") is none
    expect run_command(saving).exit_code == 0 and read_file("out/results/long/answer") == "42"
  })
}

test "saves take turns, and the least important is left out of a full window" with scenarios {
  rows = [
    "low,1,2h,work=2h saves=111s,8G,1",
    "wide,2,2h,work=2h saves=111s,8G,1",
    "high,1,2h,work=2h saves=111s,8G,5",
  ]
  with_savers(rows, () => {
    result = run_command(saving)
    expect result.exit_code == 3
    expect result.stderr.lines()[3..] == [
      "[53m15s] high: asked to save",
      "[55m11s] high: saved",
      "[55m11s] wide: asked to save",
      "[57m11s] wide: saved",
      "[59m30s] low: cut off",
    ]
  })
}

test "two writers save two jobs at once, and each gets twice as long to write" with scenarios {
  rows = [("a", 120), ("b", 135), ("c", 135), ("d", 135)].map(((name, seconds)) => {
    "{name},1,2h,work=2h saves={seconds}s,4G,"
  })

  with_savers(rows, () => {
    result = run_command("{saving} --writers 2 --save-window 7m")
    expect result.stderr.lines().filter(line => line.contains("asked")) == [
      "[53m0s] a: asked to save",
      "[53m0s] b: asked to save",
      "[55m0s] c: asked to save",
      "[55m30s] d: asked to save",  // It isn't due when b is done, so it works on.
    ]
    expect resumption_list() == ["a: saved", "b: saved", "c: saved", "d: saved"]
  })
}

test "a save that isn't confirmed leaves the previous one, and gives no results" with scenarios {
  with_savers(["job,4,3h,work=3h saves=30s,4G,"], () => {
    _ = run_command(saving)
    (command, status) = each(
      ("work=3h saves=10m", "cut off"),
      ("work=3h saves=30s save_exit=1", "failed: exit code 1"),
      ("work=3h saves=30s save_exit=0", "failed: exited with 0 and not 75 when asked to save"),
      // With 58m behind it, this exits by itself just after it has been asked.
      ("work=117m exit=75", "failed: it said that it had saved, but its save was empty"),
    )

    write_file("jobs.csv", "{header},save_size\njob,4,3h,{command},4G\n")
    _ = run_command("{saving} --accept-changed")
    expect resumption_list() == ["job: {status}"]
    expect read_file("out/saves/job/1/c") == "3480" and read_file("out/saves/job/2/a") is none
    expect read_file("out/results/job/nodes") is none
    expect (read_file("out/drafts/job/a") is not none) == command.ends_with("save_exit=0")
  })
}

test "a draft that a killed worker left isn't a request, or part of the next save" with scenarios {
  with_savers(["again,1,2m,work=1m saves=3s,1k,", "long,1,2h,work=2h saves=30s,4G,"], () => {
    for name in ["again", "long"] { write_file("out/drafts/{name}/half", "half a save") }
    result = run_command(saving)
    expect result.stderr.contains("[1m0s] again: finished") and resumption_list() == ["long: saved"]
    expect read_file("out/saves/long/1/c") == "3480" and read_file("out/saves/long/1/half") is none
  })
}

test "a job that ignores the request doesn't cost the others their saves" with scenarios {
  with_savers(["deaf,2,2h,work=2h,4G,", "other,1,2h,work=2h saves=30s,4G,"], () => {
    expect run_command(saving).exit_code == 1
    expect resumption_list()
      == ["deaf: failed: wrote nothing for a whole turn when asked to save", "other: saved"]
  })
}

test "a save that has begun and then stands still for a whole turn is stopped" with scenarios {
  with_savers(["job,4,2h,work=2h saves=1h,4G,"], () => {
    process = start_command(saving)
    wait(10m + 10s)
    process.signal(:term)
    expect process.wait_for_exit(1h) == 1
    expect process.stderr().contains("[13m10s] job: failed: wrote nothing for a whole turn")
  })
}

test "a save goes on while any file in it is growing, however deep" with scenarios {
  with_savers(["job,4,2h,work=2h saves=30m,4G,"], () => {
    process = start_command(saving)
    wait(10m + 10s)
    process.signal(:term)

    // The stand-in's own files come ten minutes apart.
    for minute in 1..=30 {
      wait(1m)
      write_file("out/drafts/job/more/d", "x".repeat(minute))
    }

    expect process.wait_for_exit(1h) == 3 and resumption_list() == ["job: saved"]
  })
}

test "a save that's confirmed in the grace period after the cutoff counts" with scenarios {
  with_savers(["job,4,2h,work=2h saves=99s ignores=TERM,4G,"], () => {
    expect run_command(saving).stderr.contains("[59m39s] job: saved")
  })
}

// Who sends a job SIGTERM while it has no turn, and its status if it then hasn't saved.
table Sender | row: Str           | status: Str? {
  outsider   | "2h,4G,work=1m"    | none
  its_limit  | "10m,4G,work=9h"   | "failed: ran past its limit"
  early_end  | "50m,400G,work=9h" | "interrupted"
  cutoff     | "2h,20G,work=9h"   | "cut off"
}

test "a job has saved unasked just if it saves at TERM, fills its save and gives 75"
    with scenarios {
  sender = each(Sender.all)
  signal = each("TERM", "USR1", "")
  (is_filled, code) = each((true, 75), (false, 75), (true, 1))
  habits = "saves_at=TERM save_exit={code} {if is_filled { "saves=3s" } else { "" }}"

  // At the cutoff, the other job has had the only turn that there's time for.
  list = """
    name,nodes,save_signal,limit,save_size,command
    job,1,{signal},{sender.row} {habits}
    other,3,,2h,20G,work=2h saves=5m
    """
  with_list(list, () => {
    process = start_command(saving)
    wait(20m)
    if sender is :early_end { process.signal(:term) }
    expect process.wait_for_exit(1h) is not none and not process.stderr().contains("job: asked")

    has_saved = signal == "TERM" and is_filled and code == 75
    status = if has_saved { "saved" } else { sender.status else "failed: exit code {code}" }
    expect resumption_list() == ["job: {status}", "other: saved"]
    expect (read_file("out/saves/job/1/c") is not none) == has_saved
  })
}

test "a job isn't sent its save signal if it has no folder to save in" with scenarios {
  with_list("{header},save_size,save_signal\njob,4,2h,work=2h,4G,USR1\n", () => {
    process = start_command(saving)
    wait(1m)
    main_host().edit_disk(disk => { disk.denied = ["out/drafts/job"] })
    wait(57m)
    main_host().edit_disk(disk => { disk.denied = [] })
    expect process.wait_for_exit(1h) == 3 and resumption_list() == ["job: cut off"]
    expect process.stderr().contains("job: couldn't be asked to save")
  })
}

test "a save isn't stopped because the worker can't read it" with scenarios {
  with_savers(["job,4,2h,work=2h saves=5m,4G,"], () => {
    process = start_command(saving)
    wait(10m + 10s)
    process.signal(:term)

    // The job is done in its fourth turn, and the three checks before that all fail.
    wait(1m)
    write_file("out/drafts/job/more/d", "")
    main_host().edit_disk(disk => { disk.denied = ["out/drafts/job/more"] })
    wait(4m)
    main_host().edit_disk(disk => { disk.denied = [] })
    expect process.wait_for_exit(1h) == 3 and resumption_list() == ["job: saved"]
  })
}

test "if the storage is much slower than was said, the first save still completes" with scenarios {
  with_savers(
    ["a,2,2h,work=2h saves=4m,4G,", "b,1,2h,work=2h saves=4m,4G,", "c,1,2h,work=2h saves=4m,4G,"],
    () => {
      expect run_command(saving).exit_code == 3
      expect resumption_list() == ["a: saved", "b: cut off", "c: cut off"]
    },
  )
}

test "a signal brings the final saves forward, and only Ctrl-C then skips them" with scenarios {
  rows = ["saver,2,50m,work=40m saves=30s,4G,", "plain,2,50m,work=40m,,", "next,1,1m,work=1s,,"]
  with_savers(rows, () => {
    process = start_command(saving)
    wait(10m)
    process.signal(each(:term, :int, :hup, :usr1, :usr2, :xcpu))
    wait(5s)
    second: unix.SignalKind = each(:term, :int, :usr1, :usr2, :xcpu)
    process.signal(second)

    expect process.wait_for_exit(2m) == 3
    status = if second is :int { "interrupted" } else { "saved" }
    expect resumption_list() == ["saver: {status}", "plain: interrupted", "next: not started"]
  })
}

test "a batch system's warning brings the final saves forward" with scenarios {
  with_savers(["long,1,2h,work=2h saves=30s,4G,"], () => {
    process = start_command(saving)
    wait(10m)
    process.signal(:usr1)
    expect process.wait_for_exit(2m) == 3 and resumption_list() == ["long: saved"]
  })
}

test "a warning doesn't cost a job that's near its limit its save" with scenarios {
  far = ["a", "b", "c"].map(name => "{name},1,2h,work=2h saves=1m,4G,")
  with_long_jobs(far + ["near,1,10m,work=2h saves=1m,4G,{each("1h", "")}"], () => {
    process = start_command(saving)
    wait(7m + 10s)
    process.signal(:usr1)
    expect process.wait_for_exit(1h) == 3 and not process.stderr().contains("back in the line")
    expect resumption_list() == ["a: saved", "b: saved", "c: saved", "near: saved"]
  })
}

test "a job that exits with 0 at the same signal as the worker's isn't finished" with scenarios {
  with_jobs(["job,4,50m,work=10m"], () => {
    process = start_command(arguments)
    wait(9m)

    // The worker is held still, so that it finds the signal and the exit together.
    process.signal(:stop)
    process.signal(each(:term, :usr1, :usr2, :xcpu))
    wait(2m)
    expect read_file("out/partial/job/answer") == "42"
    process.signal(:cont)
    expect process.wait_for_exit(1m) == 3 and resumption_list() == ["job: interrupted"]
  })
}

test "the summary and the idle table account for all of the node time" with scenarios {
  sim.set_max_delay(0ms)  // The figures are exact, so the fakes mustn't take any time.
  rows = [
    "first,2,30m,work=20m,,",
    "bad,1,30m,work=10m exit=1,,",
    "saver,4,2h,work=2h saves=30s,4G,",
    "late,1,50m,work=1m,,",
  ]

  with_savers(rows, () => {
    expect run_command(saving).stdout == """
      Ran for 58m30s of 1h0m0s on 4 nodes.
                                   jobs  node time   share
      finished                        1      40m0s   17.1%
      saved, to resume                1    2h34m0s   65.8%
      cut off, work lost              0         0s    0.0%
      failed                          1      10m0s    4.3%
      not started                     1         0s    0.0%
      idle, held for a large job             30m0s   12.8%
      idle, no waiting job fitted               0s    0.0%
      idle, no job was waiting                  0s    0.0%
      total                           4    3h54m0s  100.0%

      """

    // The tenth of a second is while the simulated disk syncs the last save.
    expect read_file("out/idle.csv") == """
      node,busy,idle,idle_reserved,idle_no_fit,idle_no_jobs
      n1,3510.0,0.1,0.0,0.1,0.0
      n2,3510.0,0.1,0.0,0.1,0.0
      n3,2910.0,600.1,600.0,0.1,0.0
      n4,2310.0,1200.1,1200.0,0.1,0.0

      """
  })
}

test "a save_every without a save_size is refused with its line" with scenarios {
  with_long_jobs(["long,1,10m,true,,45m"], () => {
    expect run_command(saving)
      == refusal("jobs.csv: line 2: a job with a save_every needs a save_size")
  })
}

test "the log says when a save_every is no use, since the turn is too long" with scenarios {
  with_long_jobs(["huge,1,30m,work=1h saves=3s,400G,5m", "plain,1,30m,work=1m,400G,"], () => {
    expect run_command(saving).stderr.lines() == [
      "[0s] huge: can't save: its turn is longer than --save-window",
      "[0s] huge: started on n1",
      "[0s] plain: started on n2",
      "[1m0s] plain: finished",
      "[30m0s] huge: failed: ran past its limit",
    ]
  })
}

test "a job goes on from each routine save, and the next waits for its nodes" with scenarios {
  with_long_jobs(["long,4,50m,work=25m saves=30s,4G,10m10s", "next,1,1m,work=1s,,"], () => {
    result = run_command(saving)
    expect result.exit_code == 0
      and result.stderr.lines() == [
        "[0s] long: started on n1,n2,n3,n4",
        "[10m10s] long: asked to save",
        "[10m50s] long: saved",
        "[10m50s] long: started on n1,n2,n3,n4",
        "[21m0s] long: asked to save",
        "[21m40s] long: saved",
        "[21m40s] long: started on n1,n2,n3,n4",
        "[26m0s] next: started on n1",
        "[26m0s] long: finished",
        "[26m1s] next: finished",
      ]
    expect read_file("out/saves/long/2/c") == "1240" and read_file("out/saves/long/1/c") is none
  })
}

test "a job that fails keeps its latest save, and only the time since then is failed"
    with scenarios {
  with_long_jobs(["long,1,50m,work=25m saves=30s exit=9,4G,10m10s"], () => {
    result = run_command(saving)
    expect result.exit_code == 1 and resumption_list() == ["long: failed: exit code 9"]
    expect tally_rows(result) == ["0 0s", "0 21m40s", "0 0s", "1 4m20s"]
    expect run_command(saving).stderr.contains("[4m20s] long: failed: exit code 9")
  })
}

test "a job that needs longer than its limit finishes by way of limit saves" with scenarios {
  with_long_jobs(["long,4,20m,work=30m saves=30s,4G,1h", "short,4,5m,work=2m,,"], () => {
    result = run_command(saving)
    expect result.exit_code == 0
      and result.stderr.lines() == [
        "[0s] long: started on n1,n2,n3,n4",
        "[18m15s] long: asked to save",
        "[18m50s] short: started on n1,n2,n3,n4",
        "[18m50s] long: saved, and back in the line",
        "[20m50s] long: started on n1,n2,n3,n4",
        "[20m50s] short: finished",
        "[32m30s] long: finished",
      ]
    expect tally_rows(result) == ["2 2h10m0s", "0 0s", "0 0s", "0 0s"]
  })
}

test "sixteen alike jobs all finish, though only nine turns fit before their limit" with scenarios {
  rows = List.filled_by(16, number => "j{number},1,10m,work=15m saves=3s,1k,4m")
  with_long_jobs(rows, () => {
    write_file("hosts", List.filled_by(16, number => "n{number}\n").join(""))
    result = run_command("{saving} --save-delay 1m --grace 30s")
    expect resumption_list() == [] and result.exit_code == 0
  })
}

test "a job that ends back in the line is saved, and what it lost is cut off" with scenarios {
  // The job's saves overrun their turns, so only the routine one is made.
  rows = ["long,1,20m,work=9h saves=114s,4G,10m10s", "rest,4,39m,work=38m,,"]
  with_long_jobs(rows, () => {
    result = run_command(saving)
    expect result.exit_code == 3 and resumption_list() == ["long: saved"]
    expect result.stderr.contains(
      "[20m0s] long: stopped at its limit, and back in the line with its last save"
    )
    expect tally_rows(result) == ["1 2h32m0s", "1 12m14s", "0 7m46s", "0 0s"]
    expect read_file("out/saves/long/1/c") == "620" and read_file("out/drafts/long/a") is none
  })
}

test "an unasked save is final, unless it's made at the stop for the job's limit" with scenarios {
  is_at_limit = each(true, false)

  // The limit is too short for the job to be asked.
  work = if is_at_limit { "9h" } else { "1m" }
  list = """
    {header},save_size,save_every,save_signal
    long,4,2m,work={work} saves_at=TERM saves=3s,4G,1h,TERM
    """
  with_list(list, () => {
    result = run_command(saving)
    expect result.exit_code == 3 and resumption_list() == ["long: saved"]
    expect result.stderr.count("started") == if is_at_limit { 29 } else { 1 }
  })
}

test "a job that crashes and then finishes has its lost time counted as failed" with scenarios {
  with_jobs(["flaky,2,90s,work=1m crashes=2"], () => {
    result = run_command("{arguments} --retries {each(2, Int.max_value())}")
    expect result.exit_code == 0 and resumption_list().is_empty()
    expect result.stderr.lines() == [
      "[0s] flaky: started on n1,n2",
      "[1m0s] flaky: failed: exit code 11, and will be tried again",
      "[1m0s] flaky: started on n1,n2",
      "[2m0s] flaky: failed: exit code 12, and will be tried again",
      "[2m0s] flaky: started on n1,n2",
      "[3m0s] flaky: finished",
    ]
    expect tally_rows(result) == ["1 2m0s", "0 0s", "0 0s", "0 4m0s"]
  })
}

test "a job that runs out of retries fails, and has more in the next allocation" with scenarios {
  with_jobs(["flaky,1,90s,work=1m crashes=4"], () => {
    result = run_command("{arguments} --retries 2")
    expect result.exit_code == 1 and result.stderr.ends_with("[3m0s] flaky: failed: exit code 13\n")
    expect resumption_list() == ["flaky: failed: exit code 13"]
    expect tally_rows(result) == ["0 0s", "0 0s", "0 0s", "1 3m0s"]

    next = run_command("out/resume.csv --nodes hosts --out out --time 1h --retries 1")
    expect next.exit_code == 0 and next.stderr.ends_with("[2m0s] flaky: finished\n")
  })
}

test "a retry takes the gap that a waiting job would have had" with scenarios {
  rows = ["slow,3,30m,work=3m", "flaky,1,1m,work=9s crashes=1", "wide,4,1m,true", "small,1,1m,true"]
  with_jobs(rows, () => {
    result = run_command("{arguments} --retries 1")
    expect result.exit_code == 0
    expect result.stderr.lines().filter(line => line.contains("started"))[2..] == [
      "[9s] flaky: started on n4",
      "[18s] small: started on n4",
      "[3m0s] wide: started on n1,n2,n3,n4",
    ]
  })
}

test "a retry carries on from the latest save" with scenarios {
  with_long_jobs(["long,1,50m,work=15m saves=30s crashes=1,4G,10m10s"], () => {
    result = run_command("{saving} --retries 1")
    expect result.exit_code == 0 and result.stderr.ends_with("[20m10s] long: finished\n")
    expect tally_rows(result) == ["1 15m30s", "0 0s", "0 0s", "0 4m40s"]
  })
}

test "a save that ended in a crash isn't resumed from, or taken for a request" with scenarios {
  with_long_jobs(["long,1,50m,work=15m saves=30s save_exit=1,4G,10m10s"], () => {
    expect run_command("{saving} --retries 1").stderr.lines()[2..] == [
      "[10m50s] long: failed: exit code 1, and will be tried again",
      "[10m50s] long: started on n1",
      "[21m0s] long: asked to save",
      "[21m40s] long: failed: exit code 1",
    ]
    expect read_file("out/saves/long/1/a") is none
  })
}

test "the log only promises a retry for a crash, and if there's time for one" with scenarios {
  (row, status) = each(
    ("1m,work=5m", "failed: ran past its limit"),
    ("50m,work=10m crashes=1", "failed: exit code 11"),
  )

  with_jobs(["job,1,{row}"], () => {
    result = run_command("{arguments} --retries 3")
    expect result.exit_code == 1 and resumption_list() == ["job: {status}"]
    expect result.stderr.lines().size == 2 and result.stderr.ends_with("job: {status}\n")
  })
}

test "a retry that never gets its nodes leaves the crash as the job's status" with scenarios {
  is_told_to_stop = each(true, false)
  with_jobs(["flaky,1,30m,work=5m crashes=1", "wide,4,29m,work=28m"], () => {
    process = start_command("{arguments} --retries 1")
    wait(10m)
    if is_told_to_stop { process.signal(:term) }
    expect process.wait_for_exit(1h) == 1 and process.stderr().count("flaky: started") == 1
    expect process.stderr().contains("[5m0s] wide: started")
    expect resumption_list()[0] == "flaky: failed: exit code 11"
  })
}

test "a bad or negative number of retries is refused" with scenarios {
  with_jobs(["a,1,1m,true"], () => {
    result = run_command("{arguments} --retries {each("many", "-1", "1.5", "")}")
    expect result.exit_code == 2 and result.stdout == "" and read_file("out/lock") is none
    expect result.stderr.lines()[0].contains("--retries")
  })
}

test "an empty list is done at once" with scenarios {
  with_jobs([], () => {
    result = run_command(arguments)
    expect result.exit_code == 0 and result.stdout.starts_with("Ran for 0s of 1h0m0s on 4 nodes.")
  })
}

// The stand-in panics if it's ever given a save that isn't whole.
test "whatever fails, the jobs are finished later, and none goes back to the start" with scenarios {
  short = "jobs.csv --nodes hosts --out out --time 4m --bandwidth 1G --save-window 100s"
  rows = ["a,2,1h,work=5m saves=3s,1G,", "b,1,1h,work=5m saves=3s,1G,", "c,1,3m,work=2m,,"]
  with_savers(rows[..2], () => {
    expect run_command(short).exit_code == 3
    write_file("jobs.csv", "{header},save_size,priority\n{rows.join("\n")}\n")

    _ = simulate(() => run_command(short))

    for name in ["a", "b"] {
      expect [1, 2].any(
        n => ["a", "b", "c"].all(part => read_file("out/saves/{name}/{n}/{part}") is not none)
      )
    }

    expect run_command(saving).exit_code == 0 and resumption_list().is_empty()
    for name in ["a", "b", "c"] { expect read_file("out/results/{name}/answer") == "42" }
  })
}

test "whatever fails, a long job keeps a whole save and carries on from its latest" with scenarios {
  set_time_limit(120s)

  // This has time for a routine save and a limit save.
  short = "jobs.csv --nodes hosts --out out --time 4m --bandwidth 1G --save-window 1m"
  with_long_jobs(["long,4,3m,work=20m saves=3s,1G,50s"], () => {
    first = run_command(short)
    expect first.exit_code == 3 and first.stderr.count("long: saved") == 2
    before = saved_seconds("long")

    _ = simulate(() => run_command(short))

    after = saved_seconds("long")
    expect after >= before

    // With no more saves to make, it takes just as long as the work that's left.
    write_file("jobs.csv", "{header}\nlong,4,30m,work=20m saves=3s\n")
    log = run_command(arguments).stderr
    expect log.contains("[{time.format_duration(20m - after * 1s)}] long: finished")
  })
}

// Returns how much work the stand-in's latest save holds.
fn saved_seconds(name: Str) -> Int {
  texts = List
    .filled_by(30, number => number)
    .filter_map(number => read_file("out/saves/{name}/{number}/c"))
  (texts.last() else panic("there's no save")).to_int() else panic("the save is empty")
}
