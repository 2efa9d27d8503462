// A signal that ends the allocation early.
import unix
import server/scenarios { read_file, start_command, wait }
import ./cluster { arguments, resumption_list, saving, with_jobs, with_long_jobs, with_savers }

test "a signal brings the final saves forward, and only Ctrl-C then skips them" with scenarios {
  rows = ["saver,2,50m,work=40m saves=30s,4G,", "plain,2,50m,work=40m,,", "next,1,1m,work=1s,,"]
  with_savers(rows, () => {
    process = start_command(saving)
    wait(10m)
    process.signal(each(:term, :int, :hup, :usr1, :usr2, :xcpu))
    wait(5s)
    second: unix.SignalKind = each(:term, :int, :usr1, :usr2, :xcpu)
    process.signal(second)

    expect process.wait_for_exit(2m) == 3
    status = if second is :int { "interrupted" } else { "saved" }
    expect resumption_list() == ["saver: {status}", "plain: interrupted", "next: not started"]
  })
}

test "a batch system's warning brings the final saves forward" with scenarios {
  with_savers(["long,1,2h,work=2h saves=30s,4G,"], () => {
    process = start_command(saving)
    wait(10m)
    process.signal(:usr1)
    expect process.wait_for_exit(2m) == 3 and resumption_list() == ["long: saved"]
  })
}

test "a warning doesn't cost a job that's near its limit its save" with scenarios {
  far = ["a", "b", "c"].map(name => "{name},1,2h,work=2h saves=1m,4G,")
  with_long_jobs(far + ["near,1,10m,work=2h saves=1m,4G,{each("1h", "")}"], () => {
    process = start_command(saving)
    wait(7m + 10s)
    process.signal(:usr1)
    expect process.wait_for_exit(1h) == 3 and not process.stderr().contains("back in the line")
    expect resumption_list() == ["a: saved", "b: saved", "c: saved", "near: saved"]
  })
}

test "a job that the usual order saves keeps its save, though another has more work"
    with scenarios {
  // Only one has time to save. The second rescues more for each second, so it would usually go
  // first.
  with_savers(["more,1,5m,work=2h saves=3m,14G,3", "less,1,5m,work=2h saves=75s,4G,2"], () => {
    process = start_command(saving)
    wait(30s)
    process.signal(:usr1)
    expect process.wait_for_exit(1h) == 1
    expect resumption_list() == ["more: failed: ran past its limit", "less: saved"]
  })
}

test "after a warning, a save that doesn't begin is stopped though none is waiting" with scenarios {
  with_savers(["lone,1,2h,work=2h,4G,"], () => {
    process = start_command(saving)
    wait(1m)
    process.signal(:usr1)
    expect process.wait_for_exit(1h) == 1
    expect process.stderr().contains("[2m30s] lone: failed: wrote nothing for a whole turn")
  })
}

test "a job that exits with 0 at the same signal as the worker's isn't finished" with scenarios {
  with_jobs(["job,4,50m,work=10m"], () => {
    process = start_command(arguments)
    wait(9m)

    // The worker is held still, so that it finds the signal and the exit together.
    process.signal(:stop)
    process.signal(each(:term, :usr1, :usr2, :xcpu))
    wait(2m)
    expect read_file("out/partial/job/answer") == "42"
    process.signal(:cont)
    expect process.wait_for_exit(1m) == 3 and resumption_list() == ["job: interrupted"]
  })
}
