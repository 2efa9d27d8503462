// A stand-in for `sh -c COMMAND` in scenario tests. It follows the README's rules for a job.
//
// The command is words such as `work=10m exit=3`:
// - work: how long the job takes
// - exit: its exit code when that's done
// - crashes: how many tries end in a crash instead. Crash number n exits with 10 + n
// - saves: how long it takes to save. Without this it ignores a request to
// - save_exit: its exit code after it has saved
// - ignores=TERM: it carries on at SIGTERM
// - saves_at=TERM: it saves unasked at SIGTERM, or after `work` as if someone else had sent that.
//   Without `saves` it leaves its save empty
import io
import sockets
import tasks
import time

fn word(name: Str) -> Text? {
  command = try Env.args().last()
  "{command}".words().filter_map(each_word => each_word.strip_prefix("{name}=")).first()
}

fn length(name: Str) -> Duration {
  time.parse_duration(word(name) else "0s") else panic("a typo")
}

fn folder(variable: Literal) -> Path { "{Env.get(variable) else panic("the worker sets it")}" }

pub fn run_job() -> u8 {
  {
    if word("saves_at") == "TERM" { return sockets.receive_signals([:term], save_at_signal) }
    if word("ignores") == "TERM" { sockets.receive_signals([:term], _ => work()) } else { work() }
  } catch io.Error(_) {
    1
  }
}

fn number(name: Str, usual: Str) -> u8 { u8((word(name) else usual).to_int() else panic("a typo")) }

fn work() -> u8 {
  io.save("{folder("FILL_OUTPUT")}/nodes", Env.get("FILL_NODES") else "", durable: false)
  var done = restore()
  while done < length("work") {
    if word("saves") is not none and io.exists(folder("FILL_SAVE")) { return save(done) }
    step = min(length("work") - done, 20s)
    if tasks.sleep(step) is not :woke { return 1 }
    done += step
  }

  for crash in 1..=number("crashes", "0") {
    mark: Path = "{folder("FILL_OUTPUT")}/crash{crash}"
    if io.exists(mark) { continue }
    io.save(mark, "", durable: false)
    return 10 + crash
  }

  io.save("{folder("FILL_OUTPUT")}/answer", "42", durable: false)
  number("exit", "0")
}

fn save_at_signal(signals: sockets.SignalQueue) -> u8 {
  _ = signals.next(wait: length("work"))
  io.make_folders(folder("FILL_SAVE"), durable: false)
  if word("saves") is none { number("save_exit", "75") } else { save(0s) }
}

// A save is three files, each of which holds the seconds of work that are done.
const parts: List<Text> = ["a", "b", "c"]

fn save(done: Duration) -> u8 {
  for part in parts {
    io.save("{folder("FILL_SAVE")}/{part}", "{done.seconds()}", durable: false)
    _ = tasks.sleep(length("saves") / parts.size)
  }

  number("save_exit", "75")
}

fn restore() -> Duration {
  if Env.get("FILL_RESTORE") == "" { return 0s }
  texts = parts.map(part => {
    io.read_text("{folder("FILL_RESTORE")}/{part}") catch io.Error { reason: :missing, .. } { "" }
  })

  if texts.any(text => text != texts[0]) { panic("the save isn't whole") }
  (texts[0].to_int() else panic("the save is empty")) * 1s
}
