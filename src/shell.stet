// How a job's command is run by a shell, and how that shell's end is read.
part of worker

fn launch(workspace: Workspace, job: Job, hosts: [Text]) -> exec.StartResult {
  claim before exec.start(_, _) {
    Workspace.record_command(workspace, job.name, job.command) returned _
  }

  folders = workspace.prepare(job.name)
  workspace.record_command(job.name, job.command)

  options = exec.Start {
    output: :file(workspace.log(job.name), :append),
    error: :same_as_output,
    // A helper process tracks all that the job starts, and kills what's left when it exits.
    group: :tree(0s),
    env: [
      exec.Variable { name: "FILL_JOB", value: job.name },
      exec.Variable { name: "FILL_NODES", value: hosts.join(",") },
      exec.Variable { name: "FILL_NODE_COUNT", value: "{hosts.size}" },
      exec.Variable { name: "FILL_OUTPUT", value: folders.output },
      exec.Variable { name: "FILL_SAVE", value: folders.draft },
      exec.Variable { name: "FILL_RESTORE", value: folders.latest_save else "" },
    ],
  }

  exec.start(exec.any_program("sh", ["-c", shell_line(job)]), options)
}

// Signals go to the job's whole process group. The shell has to survive them, in order to pass on
// the program's exit code. When it's stopped, it waits for the step that's running, and only goes
// on if that has saved, since the rest of the line may complete the save.
fn shell_line(job: Job) -> Text {
  var traps = batch_signals.map(signal => {
    "trap '[ $? = {saved_code} ] || exit {signal.exit_code()}' {signal.name.upper_ascii()}"
  })

  if job.save_signal is some(signal) { traps.push("trap : {signal.name.upper_ascii()}") }
  "{traps.join("; ")}; {job.command}"
}

fn exit_of(result: exec.RunResult) -> Exit {
  // For a job that was stopped, the status only says so, and this says how it then ended.
  if result.stop_result is some(:exited(code)) { return :code(code) }
  match result.status {
    :exited(code) => :code(code)
    :killed(signal) => :signal(signal)
    :not_runnable => :error("sh can't be run")
    :failed(cause) => :error("couldn't start: {cause}")
    :needs_terminal => :error("needed the terminal")
    :canceled | :timed_out | :too_large => :error("was stopped")
  }
}
