// When each of the storage's writers would come free, as turns are tried out in a plan.
import ./jobs { Count }

pub type Bookings { writers: Count, ends: Heap<Duration> }

// `ends` has the end of each turn that's under way.
pub fn Bookings.new(writers: Count, take ends: List<Duration>) -> Bookings {
  Bookings { writers, ends: Heap.of(ends, is_earlier) }
}

// Books a turn with the next writer to come free, and returns when it would end. If a writer's
// turn was to end before `earliest`, it's taken to be free by then.
pub fn Bookings.book(edit self, earliest: Duration, length: Duration) -> Duration {
  free = if @ends.size < @writers {
    earliest
  } else {
    @ends.pop(is_earlier) else panic("it's full")
  }

  end = max(free, earliest) + length
  @ends.push(end, is_earlier)
  end
}

// Returns when the next turn could begin.
pub fn Bookings.next_free(self, earliest: Duration) -> Duration {
  if @ends.size < @writers { return earliest }
  max(@ends.peek() else panic("it's full"), earliest)
}

fn is_earlier(time: Duration, other: Duration) -> Bool { time < other }
