// The job list: a CSV file with a row for each job, in the order of the line.
import csv
import settings
import time
import unix

// A job's position in the list.
pub type JobId = Size

pub type Count = Int where it >= 1
pub type Period = Duration where it > 0s, "must be longer than 0s"

// A name becomes the name of folders and of a log, so it has to be safe and short enough for that.
pub type Name = Text where is_name(it)

pub data Job {
  name: Name,
  nodes: Count,
  limit: Period,  // The job is stopped once it has run this long.
  command: Text,
  save_size: Count? = none,              // in bytes, or none if the job can't save
  priority: Count = 1,                   // multiplies the worth of its unsaved work
  save_signal: unix.SignalKind? = none,  // also sent when it's asked to save
  save_every: Period? = none,            // Without this, it's only asked for a final save.
}

// Returns when the job's limit ends, if it gets its nodes at `placed`.
pub fn Job.limit_end(self, placed: Duration) -> Duration { placed + @limit }

// A job's cells as they were written, by their columns.
type Row = Map<Text, Text>

pub type JobList {
  pub readonly jobs: List<Job>,
  columns: List<Text>,
  rows: Map<Text, Row>,       // by the job's name
  kept_rows: List<Row> = [],  // of other lists' jobs, which aren't run
}

pub data InvalidList { line: Int, problem: Text }

const required_columns: List<Text> = ["name", "nodes", "limit", "command"]

// A resumption list has this column, which is only for people to read.
const status_column = "status"

const optional_columns: List<Text> = [
  "save_size",
  "save_signal",
  "save_every",
  "priority",
  status_column,
]

fn is_name(text: Str) -> Bool {
  1 <= text.size <= 200
    and (text[0].is_letter() or text[0].is_digit())
    and text.bytes.all(byte => byte.is_letter() or byte.is_digit() or byte is '.' | '_' | '-')
}

pub fn JobList.parse(text: Str) -> JobList {
  read_rows(text) catch csv.ParseError(e) {
    fail InvalidList { line: e.line, problem: "{e.kind.message()}" }
  }
}

fn read_rows(text: Str) -> JobList {
  var reader = csv.named_reader(text, ',')
  reader.rename_columns(name => name.trim())
  check_columns(reader.names)

  columns = reader.names.filter(column => column != status_column)

  var jobs = List<Job>(), rows = Map<Text, Row>()
  while reader.next() {
    job = read_job(reader)
    if rows.has(job.name) { fail invalid(reader, "another job is named {job.name}") }
    rows[job.name] = Map.of(reader.names, column => (column, cell(reader, column)))
    jobs.push(job)
  }

  JobList { jobs, columns, rows }
}

pub fn JobList.has(self, name: Str) -> Bool { @rows.has(name) }

// Has each resumption list end with a job's row from an earlier one, which may have other columns.
pub fn JobList.keep_row(edit self, earlier: JobList, name: Str) {
  for column in earlier.columns { @columns.push_unique(column) }
  @kept_rows.push(earlier.rows[name])
}

// Writes a job list of the named jobs, each with its status, and then the rows that were kept.
pub fn JobList.resumption_list(self, statuses: [(Name, Text)]) -> Text {
  var writer = csv.Writer.for_programs(',', line_ending: :lf)
  header = @columns + [status_column]
  writer.write_row(header)
  for (name, status) in statuses { writer.write_row(cells_in(@rows[name], @columns) + [status]) }
  for row in @kept_rows { writer.write_row(cells_in(row, header)) }
  writer.take_text()
}

fn cells_in(row: Row, columns: [Text]) -> List<Text> {
  columns.map(column => row.get(column) else "")
}

// An unknown column is refused, since a misspelled one would otherwise be ignored for every job.
fn check_columns(columns: [Text]) {
  if required_columns.first_where(column => not columns.has(column)) is some(missing) {
    fail InvalidList { line: 1, problem: "the column \"{missing}\" is missing" }
  }

  known = required_columns + optional_columns
  if columns.first_where(column => not known.has(column)) is some(unknown) {
    fail InvalidList { line: 1, problem: "the column \"{unknown}\" is unknown" }
  }
}

fn read_job(row: csv.Reader) -> Job {
  name = Name.of(cell(row, "name")) else fail invalid(
    row,
    "name must be 1 to 200 letters, digits, dots, dashes or underscores, "
      + "and begin with a letter or a digit",
  )

  nodes = parse_count(cell(row, "nodes")) else fail invalid(row, "nodes must be 1 or more")
  limit = parse_period(cell(row, "limit"))
    else fail invalid(row, "limit must be a length of time, such as 90s or 1h30m")

  command = cell(row, "command")
  if command.is_empty() { fail invalid(row, "the command is empty") }

  var job = Job { name, nodes, limit, command }
  if optional_cell(row, "save_size") is some(size) {
    job.save_size = parse_size(size) else fail invalid(row, "save_size must be a size, such as 20G")
  }

  if optional_cell(row, "save_signal") is some(signal) {
    job.save_signal =
      parse_signal(signal) else fail invalid(row, "save_signal must be USR1, USR2, INT or TERM")
    if job.save_size is none {
      fail invalid(row, "a job with a save_signal needs a save_size")
    }
  }

  if optional_cell(row, "save_every") is some(period) {
    job.save_every = parse_period(period)
      else fail invalid(row, "save_every must be a length of time, such as 45m")
    if job.save_size is none {
      fail invalid(row, "a job with a save_every needs a save_size")
    }
  }

  if optional_cell(row, "priority") is some(priority) {
    job.priority = parse_count(priority) else fail invalid(row, "priority must be 1 or more")
  }

  job
}

// A column that the file leaves out reads as empty.
fn cell(row: csv.Reader, column: Str) -> Text { (row.get(column) else "").trim() }

fn optional_cell(row: csv.Reader, column: Str) -> Text? {
  text = cell(row, column)
  if text.is_empty() { none } else { text }
}

fn invalid(row: csv.Reader, problem: Str) -> InvalidList { InvalidList { line: row.line, problem } }

fn parse_count(text: Str) -> Count? { Count.of(try text.to_int()) }

pub fn parse_size(text: Str) -> Count? { Count.of(try settings.SizeBase.decimal.parse_size(text)) }

fn parse_period(text: Str) -> Period? { Period.of(try time.parse_duration(text)) }

table parse_signal(text: Str) -> unix.SignalKind? {
  "USR1" => :usr1
  "USR2" => :usr2
  "INT"  => :int
  "TERM" => :term
  else   => none
}
