// The log of events. Its lines wait here until standard error takes them, so that a reader who has
// stopped, such as a pager, doesn't hold up the worker's deadlines.
import io
import net { Net }
import printf
import tasks

const changed = tasks.Notify.new()

pub locked port Logbook = Backlog { add, oldest, drop_oldest }

pub type Backlog { lines: Deque<Text> }

pub fn Backlog.new() -> Backlog { Backlog { lines: Deque() } }

fn Backlog.add(edit self, line: Str) {
  @lines.push_back(printf.replace_control_chars(line))
  changed.wake_all()
}

fn Backlog.oldest(self) -> Text? { try @lines.first() }

fn Backlog.drop_oldest(edit self) {
  _ = @lines.pop_front()
  changed.wake_all()
}

// Prints the lines that are added while `work` runs, and waits for the last of them afterward.
pub fn print_during<R: Owned, E>(stream: net.ConnId?, work: fn() -> R fails E) -> R fails E {
  tasks.cancel_when(
    () => {
      result = work() catch e {
        wait_until_printed()
        fail e
      }

      wait_until_printed()
      result
    },
    () => print_lines(stream),
  )
}

fn wait_until_printed() {
  _ = changed.wait_until(forever, () => Logbook.oldest() is none)
}

// A line that can't be written is dropped, since there's nowhere left to say so.
fn print_lines(stream: net.ConnId?) {
  while changed.wait_for_item(() => Logbook.oldest()) is :ok(line) {
    if stream is some(conn) { _ = Net.write(conn, "{line}\n") } else { io.print_error(line) }
    Logbook.drop_oldest()
  }
}
