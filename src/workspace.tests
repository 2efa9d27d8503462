import system { FakeDisk }
import ./logbook { Backlog }

const folder = Workspace { top: "out" }

with Fs, Disk, FileInfo, FileControl = FakeDisk.new(), Logbook = Backlog.new()

// Writes a draft of two files as a job would, without syncing them.
fn write_draft(contents: Str) {
  _ = folder.prepare("job")
  folder.request_save("job")
  for part in ["a", "b"] {
    io.save("{folder.draft("job")}/{part}", contents, durable: false)
  }
}

fn save(contents: Str) {
  write_draft(contents)
  folder.confirm_save("job")
}

fn restored() -> Text {
  latest = folder.latest_save("job") else return "nothing"
  ["a", "b"].map(part => io.read_text("{latest}/{part}")).join(" ")
}

test "each confirmed save replaces the last, and other files are left alone" {
  folder.open(["job"])
  expect restored() == "nothing"
  save("1")
  io.save("out/saves/job/099", "mine")
  for count in 2..=11 { save("{count}") }
  expect restored() == "11 11" and io.list_names("out/saves/job") == ["099", "11"]
}

test "a job's saves are untouched by whatever is done with other files" {
  folder.open(["job"])
  save("mine")

  other = each("job.1", "jo", "saves", "1")
  for _ in 0..2 {
    _ = folder.prepare(other)
    folder.request_save(other)
    folder.confirm_save(other)
  }

  for name in [other, "job"] {
    folder.request_save(name)
    folder.discard_draft(name)
  }

  folder.publish_results("job")
  folder.open(["job", other])
  expect restored() == "mine mine"
  expect io.list_names("out/saves/{other}") == ["2"] and io.list_names("out/saves/job") == ["1"]
}

test "a save with the highest number there is isn't replaced by one that couldn't be found" {
  folder.open(["job"])
  save("old")
  io.rename_new("out/saves/job/1", "out/saves/job/4294967295")
  expect save("new") fails io.Error { reason: :too_large, .. }
  expect restored() == "old old"
}

test "a draft that was never confirmed is dropped, and the previous save stays" {
  folder.open(["job"])
  save("old")
  write_draft("new")
  expect folder.has_written_draft("job")

  folder.open(["job"])
  expect not io.exists(folder.draft("job")) and restored() == "old old"
}

type Step = runs | saves | finishes | results_taken | output_taken | saves_taken

// Each run of the job adds a step to its output, and a save holds how many there were.
test "whatever is taken away, a job never resumes ahead of its output" (steps: List<Step>) {
  folder.open(["job"])
  for step in steps.first_items(12) {
    match step {
      :results_taken => io.remove_tree(folder.results("job"))
      :output_taken => io.remove_tree(folder.output("job"))
      :saves_taken => io.remove_tree(folder.saves("job"))
      :runs | :saves | :finishes => if not folder.is_finished("job") { run_job(step) }
    }
  }
}

fn run_job(step: Step) {
  is_lost = restored() != "nothing" and not io.exists(folder.output("job"))
  given = folder.prepare("job") catch _ {
    expect is_lost and not io.exists(folder.output("job"))
    return
  }

  done = io.list_names(folder.output("job")).size
  if given.latest_save is not none {
    expect restored().words().all(count => count.to_int() is some(saved) and saved <= done)
  }

  io.save("{folder.output("job")}/{done}", "")
  if step is :saves { save("{done + 1}") }
  if step is :finishes { folder.publish_results("job") }
}

test "a folder that can't be read isn't taken for an empty one" {
  folder.open(["job"])
  save("old")
  write_draft("new")

  // The job would start again from nothing, or its half-done output would be published.
  Fs.denied = ["out/saves/job"]
  expect folder.prepare("job") fails io.Error { reason: :denied, .. }
  Fs.denied = ["out/drafts/job"]
  expect folder.has_written_draft("job") fails io.Error { reason: :denied, .. }
}

test "whenever the power fails, there's a whole save to resume from" {
  folder.open(["job"])
  save("old")
  write_draft("new")

  changes = each(0..=25)
  Disk.power_loss_after = changes
  var is_confirmed = true
  folder.confirm_save("job") catch _ { is_confirmed = false }

  // So no moment was left out.
  if changes == 25 { expect is_confirmed and Logbook.oldest() is none }

  Disk.restart(each(0..10))
  folder.open(["job"])
  expect restored() == "new new" or (restored() == "old old" and not is_confirmed)
}

test "whenever the power fails, a save is never ahead of the output that it carries on from" {
  folder.open(["job"])
  write_draft("new")
  io.make_folders("{folder.output("job")}/steps", durable: false)
  io.save("{folder.output("job")}/steps/1", "42", durable: false)

  changes = each(0..=25)
  Disk.power_loss_after = changes
  var is_confirmed = true
  folder.confirm_save("job") catch _ { is_confirmed = false }
  if changes == 25 { expect is_confirmed }

  Disk.restart(each(0..10))
  folder.open(["job"])
  if is_confirmed or restored() != "nothing" {
    expect restored() == "new new" and io.read_text("out/partial/job/steps/1") == "42"
  }
}

test "whenever the power fails, a job is unfinished or has all of its results" {
  folder.open(["job"])
  _ = folder.prepare("job")
  for part in ["a", "b"] {
    io.save("{folder.output("job")}/{part}", "42", durable: false)
  }

  changes = each(0..=12)
  Disk.power_loss_after = changes
  var is_published = true
  folder.publish_results("job") catch _ { is_published = false }
  if changes == 12 { expect is_published }

  Disk.restart(each(0..10))
  if is_published { expect folder.is_finished("job") }
  if io.exists(folder.results("job")) {
    expect ["a", "b"].all(part => io.read_text("out/results/job/{part}") == "42")
  }
}

test "whenever the power fails, a record isn't another command's, and a synced one is kept" {
  folder.open(["job"])
  if each(true, false) { folder.record_command_durably("job", "old") }
  folder.record_command("job", "new")
  is_synced = each(true, false)
  if is_synced { folder.record_command_durably("job", "new") }

  Disk.restart(each(0..30))
  recorded = folder.recorded_command("job")
  expect recorded == "new" or (recorded is none and not is_synced)
}

test "results that a killed worker hadn't synced are durable before the next relies on them" {
  folder.open(["job"])
  _ = folder.prepare("job")
  io.rename_new(folder.output("job"), folder.results("job"), durable: false)

  folder.open(["job"])
  Disk.restart(each(0..10))
  expect folder.is_finished("job")
}
