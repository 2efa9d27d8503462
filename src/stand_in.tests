// A stand-in for `sh -c COMMAND` in scenario tests. It follows the README's rules for a job.
//
// The command is words such as `work=10m exit=3`:
// - work: how long the job takes
// - exit: its exit code when that's done
import io
import tasks
import time

fn word(name: Str) -> Text? {
  command = try Env.args().last()
  "{command}".words().filter_map(each_word => each_word.strip_prefix("{name}=")).first()
}

fn length(name: Str) -> Duration {
  time.parse_duration(word(name) else "0s") else panic("a typo")
}

fn folder(variable: Literal) -> Path { "{Env.get(variable) else panic("the worker sets it")}" }

pub fn run_job() -> u8 {
  work() catch io.Error(_) { 1 }
}

fn work() -> u8 {
  io.save("{folder("FILL_OUTPUT")}/nodes", Env.get("FILL_NODES") else "", durable: false)
  _ = tasks.sleep(length("work"))
  io.save("{folder("FILL_OUTPUT")}/answer", "42", durable: false)
  u8((word("exit") else "0").to_int() else panic("a typo"))
}
