// The final saves: their turns, and what counts as a save.
import server/scenarios { main_host, read_file, run_command, start_command, wait, write_file }
import ./cluster { header, resumption_list, saving, with_list, with_savers }

test "a long job is carried through three allocations by its saves" with scenarios {
  with_savers(["long,4,3h,work=150m saves=30s,4G,"], () => {
    expect run_command(saving).exit_code == 3 and resumption_list() == ["long: saved"]
    expect read_file("out/saves/long/1/c") == "3480"

    expect run_command(saving).exit_code == 3
    expect read_file("out/saves/long/2/c") == "6960" and read_file("out/saves/long/1/c") is none
    expect run_command(saving).exit_code == 0 and read_file("out/results/long/answer") == "42"
  })
}

test "saves take turns, and the least important is left out of a full window" with scenarios {
  rows = [
    "low,1,2h,work=2h saves=111s,8G,1",
    "wide,2,2h,work=2h saves=111s,8G,1",
    "high,1,2h,work=2h saves=111s,8G,5",
  ]
  with_savers(rows, () => {
    result = run_command(saving)
    expect result.exit_code == 3
    expect result.stderr.lines()[3..] == [
      "[53m15s] high: asked to save",
      "[55m11s] high: saved",
      "[55m11s] wide: asked to save",
      "[57m11s] wide: saved",
      "[59m30s] low: cut off",
    ]
  })
}

test "priority can outweigh width, and only the job that was saved resumes" with scenarios {
  with_savers(["wide,2,2h,work=1h saves=30s,4G,1", "urgent,1,2h,work=1h saves=30s,4G,3"], () => {
    expect run_command("{saving} --save-window 100s").exit_code == 3
    expect resumption_list() == ["wide: cut off", "urgent: saved"]

    log = run_command("out/resume.csv --nodes hosts --out out --time 3h --bandwidth 100M").stderr
    expect log.lines()[2..] == ["[2m20s] urgent: finished", "[1h0m0s] wide: finished"]
  })
}

test "two writers save two jobs at once, and each gets twice as long to write" with scenarios {
  rows = [("a", 120), ("b", 135), ("c", 135), ("d", 135)].map(((name, seconds)) => {
    "{name},1,2h,work=2h saves={seconds}s,4G,"
  })

  with_savers(rows, () => {
    result = run_command("{saving} --writers 2 --save-window 7m")
    expect result.stderr.lines().filter(line => line.contains("asked")) == [
      "[53m0s] a: asked to save",
      "[53m0s] b: asked to save",
      "[55m0s] c: asked to save",
      "[55m30s] d: asked to save",  // It isn't due when b is done, so it works on.
    ]
    expect resumption_list() == ["a: saved", "b: saved", "c: saved", "d: saved"]
  })
}

test "a save that isn't confirmed leaves the previous one, and gives no results" with scenarios {
  with_savers(["job,4,3h,work=3h saves=30s,4G,"], () => {
    _ = run_command(saving)
    (command, status) = each(
      ("work=3h saves=10m", "cut off"),
      ("work=3h saves=30s save_exit=1", "failed: exit code 1"),
      ("work=3h saves=30s save_exit=0", "failed: exited with 0 and not 75 when asked to save"),
      // With 58m behind it, this exits by itself just after it has been asked.
      ("work=117m exit=75", "failed: it said that it had saved, but its save was empty"),
    )

    write_file("jobs.csv", "{header},save_size\njob,4,3h,{command},4G\n")
    _ = run_command("{saving} --accept-changed")
    expect resumption_list() == ["job: {status}"]
    expect read_file("out/saves/job/1/c") == "3480" and read_file("out/saves/job/2/a") is none
    expect read_file("out/results/job/nodes") is none
    expect (read_file("out/drafts/job/a") is not none) == command.ends_with("save_exit=0")
  })
}

test "a draft that a killed worker left isn't a request, or part of the next save" with scenarios {
  with_savers(["again,1,2m,work=1m saves=3s,1k,", "long,1,2h,work=2h saves=30s,4G,"], () => {
    for name in ["again", "long"] { write_file("out/drafts/{name}/half", "half a save") }
    result = run_command(saving)
    expect result.stderr.contains("[1m0s] again: finished") and resumption_list() == ["long: saved"]
    expect read_file("out/saves/long/1/c") == "3480" and read_file("out/saves/long/1/half") is none
  })
}

test "a save that's confirmed in the grace period after the cutoff counts" with scenarios {
  with_savers(["job,4,2h,work=2h saves=99s ignores=TERM,4G,"], () => {
    expect run_command(saving).stderr.contains("[59m39s] job: saved")
  })
}

// Who sends a job SIGTERM while it has no turn, and its status if it then hasn't saved.
table Sender | row: Str           | status: Str? {
  outsider   | "2h,4G,work=1m"    | none
  its_limit  | "10m,4G,work=9h"   | "failed: ran past its limit"
  early_end  | "50m,400G,work=9h" | "interrupted"
  cutoff     | "2h,20G,work=9h"   | "cut off"
}

test "a job has saved unasked just if it saves at TERM, fills its save and gives 75"
    with scenarios {
  sender = each(Sender.all)
  signal = each("TERM", "USR1", "")
  (is_filled, code) = each((true, 75), (false, 75), (true, 1))
  habits = "saves_at=TERM save_exit={code} {if is_filled { "saves=3s" } else { "" }}"

  // At the cutoff, the other job has had the only turn that there's time for.
  list = """
    name,nodes,save_signal,limit,save_size,command
    job,1,{signal},{sender.row} {habits}
    other,3,,2h,20G,work=2h saves=5m
    """
  with_list(list, () => {
    process = start_command(saving)
    wait(20m)
    if sender is :early_end { process.signal(:term) }
    expect process.wait_for_exit(1h) is not none and not process.stderr().contains("job: asked")

    has_saved = signal == "TERM" and is_filled and code == 75
    status = if has_saved { "saved" } else { sender.status else "failed: exit code {code}" }
    expect resumption_list() == ["job: {status}", "other: saved"]
    expect (read_file("out/saves/job/1/c") is not none) == has_saved
  })
}

test "a job isn't sent its save signal if it has no folder to save in" with scenarios {
  with_list("{header},save_size,save_signal\njob,4,2h,work=2h,4G,USR1\n", () => {
    process = start_command(saving)
    wait(1m)
    main_host().edit_disk(disk => { disk.denied = ["out/drafts/job"] })
    wait(57m)
    main_host().edit_disk(disk => { disk.denied = [] })
    expect process.wait_for_exit(1h) == 3 and resumption_list() == ["job: cut off"]
    expect process.stderr().contains("job: couldn't be asked to save")
  })
}

// The stand-in panics if it's ever given a save that isn't whole.
test "whatever fails, the jobs are finished later, and none goes back to the start" with scenarios {
  set_time_limit(120s)

  short = "jobs.csv --nodes hosts --out out --time 4m --bandwidth 1G --save-window 100s"
  rows = ["a,2,1h,work=5m saves=3s,1G,", "b,1,1h,work=5m saves=3s,1G,", "c,1,3m,work=2m,,"]
  with_savers(rows[..2], () => {
    expect run_command(short).exit_code == 3
    write_file("jobs.csv", "{header},save_size,priority\n{rows.join("\n")}\n")

    _ = simulate(() => run_command(short))

    for name in ["a", "b"] {
      expect [1, 2].any(
        n => ["a", "b", "c"].all(part => read_file("out/saves/{name}/{n}/{part}") is not none)
      )
    }

    expect run_command(saving).exit_code == 0 and resumption_list().is_empty()
    for name in ["a", "b", "c"] { expect read_file("out/results/{name}/answer") == "42" }
  })
}
