// What became of a job in this allocation.
import ./terms { Obstacle }

pub type Exit = code(Int) | signal(Int) | error(Text)

// How a job was asked to save. A signal is sent as well as the folder being made.
pub type SaveRequest = folder | signal

pub type StopReason = limit | cutoff | stalled_save | slow_save | interruption

pub type Outcome =
  | not_started
  | unfit(Obstacle)
  | finished
  | saved
  | may_have_saved(StopReason?)  // It wasn't asked. Filing finds out whether it filled its save.
  | unconfirmed                  // It may have saved or finished, and there's no telling which.
  | stopped(StopReason)
  | crashed(Text)  // It ended by itself, with a bad exit code or at a signal.
  | failed(Text)

// A job exits with this code to say that its save is complete. It's EX_TEMPFAIL, "try again later".
pub const saved_code = 75

// Many programs exit with 0 at a signal, so a job that was sent one never counts as finished. One
// that saves at SIGTERM can't tell a stop from a request, so it may save without one.
pub fn judge(
  exit: Exit,
  request: SaveRequest?,
  stopped_for: StopReason?,
  saves_at_term: Bool,
) -> Outcome {
  claim (result is :finished)
    == (exit is :code(0) and stopped_for is none and request is not some(:signal))
  claim (result is :saved) == (exit is :code(75) and request is not none)

  if request is not none and exit == :code(saved_code) { return :saved }
  if saves_at_term and exit == :code(saved_code) { return :may_have_saved(stopped_for) }
  if stopped_for is some(reason) { return :stopped(reason) }
  match exit {
    :code(0) => if request is some(:signal) { :unconfirmed } else { :finished }
    :code(code) => :crashed("exit code {code}")
    :signal(number) => :crashed("killed by signal {number}")
    :error(message) => :failed(message)
  }
}

// Whether filing may find that this is a crash. An unasked 75 is one if it left no save.
pub fn Outcome.may_be_crash(self) -> Bool { self is :crashed(_) | :may_have_saved(none) }

pub fn Outcome.describe(self) -> Text {
  match self {
    :not_started => "not started"
    :unfit(obstacle) => "can't start: {obstacle.message}"
    :finished => "finished"
    :saved => "saved"
    :may_have_saved(_) => "may have saved"
    :unconfirmed => "failed: exited with 0 and not 75 when asked to save"
    :stopped(:limit) => "failed: ran past its limit"
    :stopped(:cutoff) => "cut off"
    :stopped(:interruption) => "interrupted"
    :stopped(:stalled_save) => "failed: wrote nothing for a whole turn when asked to save"
    :stopped(:slow_save) => "failed: was still writing its save after three turns"
    :crashed(why) | :failed(why) => "failed: {why}"
  }
}

// A failure needs a person's attention, whereas the others just need another allocation.
pub fn Outcome.is_failure(self) -> Bool {
  match self {
    :unfit(_) | :unconfirmed | :stopped(:limit | :stalled_save | :slow_save) => true
    :crashed(_) | :failed(_) => true
    :not_started | :finished | :saved | :may_have_saved(_) | :stopped(:cutoff | :interruption) =>
      false
  }
}
