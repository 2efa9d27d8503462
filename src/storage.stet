// Who is writing to the storage, and when the next of the final saves begins.
part warning

import ./bookings { Bookings }
import ./jobs { Count, JobId }
import ./timetable { FinalSaves }
import ./triage { Candidate }
import ./unsaved { Standing }

pub type SaveKind = routine | limit | final

// `limit` is when the job will be stopped. It's only set for a final turn, as no other outlasts it.
pub data Turn { kind: SaveKind, began: Duration, length: Duration, limit: Duration = forever }

pub fn Turn.end(self) -> Duration { @began + @length }

// Returns when a save may be stopped for another, even if it's still writing. A final one never is.
pub fn Turn.give_up_time(self) -> Duration? {
  if @kind is :final { none } else { @began + @length * 3 }
}

pub type Storage {
  pub readonly writers: Count,
  window: Duration,  // the most time that the saves may take from the jobs' work
  lead: Duration,    // how much earlier than they strictly need to the saves begin
  cutoff: Duration,
  warning: Warning? = none,
  pub readonly turns: Map<JobId, Turn> = Map(),  // the saves under way
}
  claim @turns.size <= @writers

pub fn Storage.new(writers: Count, window: Duration, lead: Duration, cutoff: Duration) -> Storage {
  Storage { writers, window, lead, cutoff }
}

// Returns when the next save is due, or none if nobody is waiting. That's as late as still leaves
// time for all of them, since a job that has saved does no more work.
pub fn Storage.next_due(self, waiting: [Candidate]) -> Duration? {
  if waiting.is_empty() { return none }
  if @warning is not none { return 0s }

  // Other kinds of turn only count if one of them runs into the final saves.
  due = @due_after(@turns.values().filter(turn => turn.kind is :final), waiting)
  if @interim_end() <= due { due } else { @due_after(@turns.values(), waiting) }
}

fn Storage.due_after(self, begun: [Turn], waiting: [Candidate]) -> Duration {
  turns = begun.map(turn => turn.length) + waiting.map(candidate => candidate.turn)
  @cutoff - @lead - min(triage.time_for_all(turns, @writers), @window)
}

// Returns when the routine and limit saves that are under way are meant to have ended.
pub fn Storage.interim_end(self) -> Duration {
  @turns.filter_map((_, turn) => if turn.kind is :final { none } else { turn.end() }).max() else 0s
}

pub fn Storage.final_saves(self, waiting: [Candidate], now: Duration) -> FinalSaves {
  turns = waiting.map(candidate => candidate.turn).filter(turn => now + turn <= @cutoff)
  FinalSaves {
    turns: turns.sorted().reversed(),
    due: @next_due(waiting) else forever,
    earliest: max(@cutoff - @lead - @window, now),
    cutoff: @cutoff,
  }
}

// Makes every save due at once. A second warning changes nothing.
pub fn Storage.warn(edit self) {
  if @warning is none { @warning = Warning {} }
}

// Gives a turn to one of the waiting jobs, if one is due and the storage has room.
pub fn Storage.begin_next(edit self, waiting: [Candidate], now: Duration) -> JobId? {
  claim @writers == old @writers
  claim every job: JobId { @turns.has(job) == ((old @turns).has(job) or result == job) }

  if @turns.size == @writers or now < try @next_due(waiting) { return none }
  usual = try @choose(waiting, now)
  chosen = @choose_to_go_ahead(usual, waiting, now) else usual
  @turns[chosen.job] = final_turn(chosen, now)
  chosen.job
}

fn final_turn(save: Candidate, now: Duration) -> Turn {
  Turn { kind: :final, began: now, length: save.turn, limit: save.limit }
}

pub fn Storage.free_writers(self) -> Size { @writers - @turns.size }

// Gives a job a turn that was planned elsewhere.
pub fn Storage.begin(edit self, job: JobId, turn: Turn) {
  require @free_writers() > 0

  @turns[job] = turn
}

// The most urgent save goes first, unless that would put off a long one for too long. That can only
// happen with several writers, since the order makes no difference to how long one takes.
fn Storage.choose(self, waiting: [Candidate], now: Duration) -> Candidate? {
  job = try triage.next_save(waiting, @cutoff - now)
  urgent = waiting.first_where(candidate => candidate.job == job) else panic("it's one of them")
  longest = waiting.max_by(candidate => (candidate.turn, -candidate.job))
    else panic("there's at least that one")

  planned_end = @end_of_saves(longest, waiting, now)
  is_too_late = @end_of_saves(urgent, waiting, now) > max(planned_end, @cutoff - @lead)
  if planned_end <= @cutoff and is_too_late { longest } else { urgent }
}

// Returns when the waiting saves would all be made, if `first` began now and the rest followed
// longest first, each on the next writer to come free.
fn Storage.end_of_saves(self, first: Candidate, waiting: [Candidate], now: Duration) -> Duration {
  var bookings = @bookings()
  var last = bookings.book(now, first.turn)
  for candidate in reverse waiting.sorted_by(other => other.turn) {
    if candidate.job != first.job { last = max(last, bookings.book(now, candidate.turn)) }
  }

  last
}

pub fn Storage.bookings(self) -> Bookings {
  Bookings.new(@writers, @turns.map((_, turn) => turn.end()))
}

// Returns whether a waiting job could still save in time, if only a writer were free.
pub fn Storage.is_holding_up(self, waiting: [Candidate], now: Duration) -> Bool {
  @turns.size == @writers and waiting.any(candidate => now + candidate.turn <= @cutoff)
}

// Counts the waiting jobs that could still save in time, if the final saves are due.
pub fn Storage.count_due(self, waiting: [Candidate], now: Duration) -> Size {
  if now < (@next_due(waiting) else return 0) { return 0 }
  waiting.count(candidate => now + candidate.turn <= @cutoff)
}

// Ends a job's turn, if it has one.
pub fn Storage.release(edit self, job: JobId) { @turns.swap_remove(job) }
