// What a run makes of the --out folder, and of the work that earlier runs left there.
import io
import server/scenarios { main_host, read_file, run_command, start_command, wait, write_file }
import ./cluster { arguments, header, refusal, resumption_list, saving, with_jobs, with_savers }

test "the next allocation runs only what the last one didn't finish" with scenarios {
  with_jobs(["a,4,40m,work=35m", "b,4,40m,work=35m"], () => {
    expect run_command(arguments).exit_code == 3
    result = run_command(arguments)
    expect result.exit_code == 0 and not result.stderr.contains(" a: ")
  })
}

test "results or a save that another command made aren't taken for a job's" with scenarios {
  with_savers(["run1,1,1m,heat=300K,,", "run2,1,2h,work=2h saves=30s,4G,"], () => {
    expect run_command(saving).exit_code == 3

    rows = ["other,1,1m,work=1s,", "run1,1,1m,heat=350K,", "run2,1,2h,work=1h saves=30s,4G"]
    write_file("jobs.csv", "{header},save_size\n{rows.join("\n")}\n")
    expect run_command(saving) == refusal(
      "a different command made the output, results or save of run1, run2. Use another name or "
        + "--out, or pass --accept-changed to keep that work for the new command"
    )

    accepted = run_command("{saving} --accept-changed")
    expect accepted.exit_code == 0 and accepted.stderr.contains("other: finished")
    expect accepted.stderr.contains("[2m0s] run2: finished")
      and not accepted.stderr.contains("run1")
    expect run_command(saving).exit_code == 0
  })
}

test "nor is the output that another command left half done" with scenarios {
  with_jobs(["heat,1,10m,work=5m exit=1", "melt,1,10m,work=5m exit=1"], () => {
    first = start_command(arguments)
    wait(1m)
    if each(true, false) { first.signal(:kill) }
    expect first.wait_for_exit(1h) is not none
    before = read_file("out/resume.csv")

    write_file("jobs.csv", "{header}\nheat,1,1m,heat=350K\nnew,1,1m,true\nmelt,1,1m,true\n")
    refused = run_command(arguments)
    expect refused.exit_code == 2 and refused.stdout == "" and refused.stderr.contains("heat, melt")
    expect read_file("out/resume.csv") == before and read_file("out/logs/new.log") is none

    write_file("out/partial/heat/old", "300K")
    expect run_command("{arguments} --accept-changed").exit_code == 0
    expect read_file("out/results/heat/old") == "300K" and run_command(arguments).exit_code == 0
  })
}

test "whatever fails, output is never left looking like another command's" with scenarios {
  with_jobs(["job,1,1m,heat=300K"], () => {
    expect run_command(arguments).exit_code == 0
    main_host().run_function(() => io.remove_tree("out/results/job"))
    write_file("jobs.csv", "{header}\njob,1,1m,heat=350K\n")
    _ = simulate(() => run_command(arguments))

    has_output = main_host().run_function(() => {
      ["results", "partial"].any(place => {
        not (io.list_names("out/{place}/job") catch io.Error { reason: :missing, .. } {
          []
        }).is_empty()
      })
    })

    write_file("jobs.csv", "{header}\njob,1,1m,heat=300K\n")
    expect run_command(arguments).exit_code == if has_output { 2 } else { 0 }
  })
}

test "a job whose record is removed or changed as it runs still gets its results" with scenarios {
  with_jobs(["job,1,10m,work=5m"], () => {
    process = start_command(arguments)
    wait(1m)
    write_file("out/made-by/job", "other")
    if each(true, false) { main_host().run_function(() => io.remove("out/made-by/job")) }
    expect process.wait_for_exit(1h) == 0 and read_file("out/made-by/job") == "work=5m"
  })
}

test "a failed job that made its own results folder doesn't pass for finished" with scenarios {
  with_jobs(["selfmade,1,1m,exit=1", "other,1,1m,exit=1"], () => {
    expect run_command(arguments).exit_code == 1
    for name in ["selfmade", "other"] { write_file("out/results/{name}/x", "half") }
    rows = resumption_list()

    expect run_command("{arguments} {each("", "--accept-changed")}") == refusal(
      "both results/NAME and partial/NAME are there for selfmade, other. Move one of the two "
        + "folders away"
    )

    write_file("jobs.csv", "{header}\nnew,1,1m,true\n")
    expect run_command(arguments).exit_code == 0 and resumption_list() == rows

    // One refusal names the jobs of both kinds.
    write_file("jobs.csv", "{header}\nselfmade,1,1m,exit=1\nnew,1,1m,false\n")
    log = run_command(arguments).stderr
    expect log.contains(" for selfmade. ") and log.contains(" of new. ")
  })
}

test "a second worker is kept out of the folder" with scenarios {
  with_jobs(["a,1,10m,work=5m"], () => {
    first = start_command(arguments)
    wait(1m)
    expect run_command(arguments) == refusal("another worker is using out")
    expect first.wait_for_exit(1h) == 0
  })
}

test "a researcher's own drafts folder survives a run in the folder that holds it" with scenarios {
  with_jobs(["a,1,1m,work=1s"], () => {
    write_file("drafts/thesis.tex", "mine")
    expect run_command("jobs.csv --nodes hosts --out . --time 1h").exit_code == 0
    expect read_file("drafts/thesis.tex") == "mine"
  })
}

test "whatever isn't a listed job's is left alone, wherever it is in the folder" with scenarios {
  places = ["", "partial/", "results/", "drafts/", "saves/", "made-by/", "logs/"]
  others = places.flat_map(place => ["out/{place}notes.txt", "out/{place}other/1/state"])
  rows = ["done,1,1m,work=1s,,", "bad,1,1m,exit=1,,", "saver,1,3h,work=3h saves=30s,4G,"]
  with_savers(rows, () => {
    for path in others { write_file(path, "mine") }
    for _ in 0..2 { expect run_command(saving).exit_code == 1 }
    expect others.filter(path => read_file(path) != "mine") == []
  })
}
