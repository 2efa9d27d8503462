const header = "name,nodes,limit,command\n"

// Returns the line and the message with which a list is refused.
fn refusal(text: Str) -> Text {
  _ = JobList.parse(text) catch e { return "{e.line}: {e.problem}" }
  "accepted"
}

test "columns come in any order, and a command may hold commas and quotes" {
  list = JobList.parse("command,limit,name,nodes\r\n\"echo \"\"a,b\"\"\", 1h30m ,run-1.a,4\r\n")
  expect list.jobs == [Job { name: "run-1.a", nodes: 4, limit: 90m, command: `echo "a,b"` }]
}

expect JobList.parse(header).jobs.is_empty()

test "a missing or misspelled column is refused" {
  expect refusal("name,nodes,command\n") == `1: the column "limit" is missing`
  expect refusal("name,nodes,limit,command,szie\n") == `1: the column "szie" is unknown`
  expect refusal("").starts_with("1: ")
}

test "spaces around a column's name are ignored, even in telling whether it's repeated" {
  list = JobList.parse(" name, nodes,\tlimit , command, status \na, 1, 1m, true, old\n")
  expect list.jobs == [Job { name: "a", nodes: 1, limit: 1m, command: "true" }]
  expect list.resumption_list([("a", "saved")])
    == "name,nodes,limit,command,status\na,1,1m,true,saved\n"

  repeated = refusal("name,nodes,limit,command,nodes\n")
  expect repeated.starts_with("1: ") and refusal("name,nodes,limit,command, nodes\n") == repeated
}

test "a name that isn't safe as a file's is refused" {
  name = each("", ".", "..", "../a", "a/b", "-rf", "a b", "é")
  expect refusal("{header}{name},1,1m,true").starts_with("2: name must be")
}

test "a bad cell is refused with its line" {
  expect refusal("{header}a,1,1m,true\na,1,1m,true") == "3: another job is named a"
  expect refusal("{header}a,{each("0", "-1", "x", "")},1m,true") == "2: nodes must be 1 or more"
  expect refusal("{header}a,1,{each("0s", "-1m", "60", "")},true").starts_with("2: limit must be")
  expect refusal("{header}a,1,1m, ") == "2: the command is empty"
  expect refusal("{header}a,1,1m").starts_with("2: ")
}

test "a damaged list is read or refused, and never panics" (position: u8, byte: Ascii) {
  var bytes = copy "{header}a,2,1h30m,\"echo a\"\n".bytes
  bytes[Int(position) % bytes.size] = byte
  _ = refusal(bytes.utf8_lossy())
}

test "a resumption list keeps the user's columns and spelling, and replaces the status" {
  list = JobList.parse("status,limit,name,nodes,command\nold,90m,a,1,x\nold,1h,b,2,y\n")
  expect list.resumption_list([("a", "cut off")])
    == "limit,name,nodes,command,status\n90m,a,1,x,cut off\n"
}

test "a resumption list reads back as the same jobs" (command: Text, status: Text) {
  list = JobList.parse("{header}a,2,1h,\"echo {command.replace("\"", "\"\"")}\"\n")
  expect JobList.parse(list.resumption_list([("a", status)])).jobs == list.jobs
}

test "a save's size and a priority may be given, or left empty" {
  columns = "name,nodes,limit,command,save_size,priority\n"
  list = JobList.parse("{columns}a,1,1h,x,1.5G,3\nb,1,1h,x,,\nc,1,1h,x,2KiB,\n")
  expect list.jobs.map(job => (job.save_size, job.priority))
    == [(some(1_500_000_000), 3), (none, 1), (some(2048), 1)]
  expect refusal("{columns}a,1,1h,x,{each("0", "big", "-1G")},").starts_with("2: save_size must")
  expect refusal("{columns}a,1,1h,x,,0") == "2: priority must be 1 or more"
}

test "a save's signal has to be one that a job can handle" {
  columns = "name,nodes,limit,command,save_size,save_signal\n"
  name = each("USR1", "USR2", "INT", "TERM")
  signal = JobList.parse("{columns}a,1,1h,x,1G,{name}").jobs[0].save_signal
  expect signal is some(kind) and kind.name == name.lower_ascii()
  expect refusal("{columns}a,1,1h,x,1G,KILL").starts_with("2: save_signal must")
  expect refusal("{columns}a,1,1h,x,,USR1") == "2: a job with a save_signal needs a save_size"
}

test "save_every is a length of time, for a job that can save" {
  columns = "name,nodes,limit,command,save_size,save_every\n"
  list = JobList.parse("{columns}a,1,1h,x,1G,45m\nb,1,1h,x,1G,\n")
  expect list.jobs.map(job => job.save_every) == [some(45m), none]
  expect refusal("{columns}a,1,1h,x,1G,{each("0s", "0", "-1m", "45", "often")}")
    == "2: save_every must be a length of time, such as 45m"
  expect refusal("{columns}a,1,1h,x,,45m") == "2: a job with a save_every needs a save_size"
}

test "a kept row has its own cells and status, under the columns of both lists" {
  var list = JobList.parse("{header}a,1,1h,x\n")
  has_status = each(true, false)
  (column, status) = if has_status { ("status,", `"failed: a, b",`) } else { ("", "") }
  list.keep_row(
    JobList.parse("{column}priority,command,name,limit,nodes\n{status}3,y,b,90m,2\n"),
    "b",
  )
  expect list.jobs.map(job => job.name) == ["a"]
  expect list.resumption_list([("a", "saved")]).lines() == [
    "name,nodes,limit,command,priority,status",
    "a,1,1h,x,,saved",
    "b,2,90m,y,3,{status.trim_suffix(",")}",
  ]
}
