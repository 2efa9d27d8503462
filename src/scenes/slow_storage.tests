// Saves that outlast their turns, and storage that hangs.
import server/scenarios { main_host, run_command, set_disk_fault, start_command, wait, write_file }
import ./cluster { arguments, resumption_list, saving, with_jobs, with_savers }

test "a job that ignores the request doesn't cost the others their saves" with scenarios {
  with_savers(["deaf,2,2h,work=2h,4G,", "other,1,2h,work=2h saves=30s,4G,"], () => {
    expect run_command(saving).exit_code == 1
    expect resumption_list()
      == ["deaf: failed: wrote nothing for a whole turn when asked to save", "other: saved"]
  })
}

test "a save that has begun and then stands still for a whole turn is stopped" with scenarios {
  with_savers(["job,4,2h,work=2h saves=1h,4G,"], () => {
    process = start_command(saving)
    wait(10m + 10s)
    process.signal(:term)
    expect process.wait_for_exit(1h) == 1
    expect process.stderr().contains("[13m10s] job: failed: wrote nothing for a whole turn")
  })
}

test "a save goes on while any file in it is growing, however deep" with scenarios {
  with_savers(["job,4,2h,work=2h saves=30m,4G,"], () => {
    process = start_command(saving)
    wait(10m + 10s)
    process.signal(:term)

    // The stand-in's own files come ten minutes apart.
    for minute in 1..=30 {
      wait(1m)
      write_file("out/drafts/job/more/d", "x".repeat(minute))
    }

    expect process.wait_for_exit(1h) == 3 and resumption_list() == ["job: saved"]
  })
}

test "a save isn't stopped because the worker can't read it" with scenarios {
  with_savers(["job,4,2h,work=2h saves=5m,4G,"], () => {
    process = start_command(saving)
    wait(10m + 10s)
    process.signal(:term)

    // The job is done in its fourth turn, and the three checks before that all fail.
    wait(1m)
    write_file("out/drafts/job/more/d", "")
    main_host().edit_disk(disk => { disk.denied = ["out/drafts/job/more"] })
    wait(4m)
    main_host().edit_disk(disk => { disk.denied = [] })
    expect process.wait_for_exit(1h) == 3 and resumption_list() == ["job: saved"]
  })
}

test "if the storage is much slower than was said, the first save still completes" with scenarios {
  with_savers(
    ["a,2,2h,work=2h saves=4m,4G,", "b,1,2h,work=2h saves=4m,4G,", "c,1,2h,work=2h saves=4m,4G,"],
    () => {
      expect run_command(saving).exit_code == 3
      expect resumption_list() == ["a: saved", "b: cut off", "c: cut off"]
    },
  )
}

test "storage that hangs on one job's results doesn't keep another past its limit" with scenarios {
  with_jobs(["a,2,10m,work=5m", "b,2,10m,work=1h"], () => {
    process = start_command(arguments)
    wait(1m)
    write_file("out/partial/a/more/big", "")
    set_disk_fault(:stalled("out/partial/a/more"))
    wait(19m)
    set_disk_fault(:ok)
    expect process.wait_for_exit(1m) == 1
    expect process.stderr().lines()[2..]
      == ["[10m0s] b: failed: ran past its limit", "[20m0s] a: finished"]
  })
}
