// How long a call may take, on a line that all the calls to both servers share.

pub const calls_at_once = 8

// The slowest line that has to be enough.
const bytes_per_second = 10_000

// What any call gets, whatever its size.
pub const grace = 60s

// The time limit for a call that has the line to itself.
pub fn time_for(bytes: Size) -> Duration { grace + 1s * (bytes / bytes_per_second) }

// The copies that are being moved together. Each may have a call on the line until it's finished.
// `Move.copy_batch` keeps this up to date.
pub shared port Copying = Batch { start, finish_one, unfinished }

pub type Batch { left: Int = 0 }

default Copying = Batch {}

fn Batch.start(edit self, copies: Size) { @left = copies }
fn Batch.finish_one(edit self) { @left -= 1 }
fn Batch.unfinished(self) -> Int { @left }

// The time limit for sending a body. The network's buffers hide how much of it has arrived, so this
// allows for an even share with all the calls that may be made meanwhile.
pub fn time_to_send(bytes: Size) -> Duration {
  time_for(bytes * Copying.unfinished().clamp(1, calls_at_once))
}

// The time limit for receiving a body. It has until `alone_until`, and then for as long as it keeps
// up with the smallest share of the line. It can't get ahead by more than `grace`, so a quick start
// doesn't excuse a stall.
pub type Pace { alone_until: MonotonicTime, sharing_until: MonotonicTime }

// `time_alone` is the limit that the call would have with the line to itself.
pub fn Pace.new(time_alone: Duration, now: MonotonicTime) -> Pace {
  Pace { alone_until: now + time_alone, sharing_until: now + grace }
}

pub fn Pace.add(edit self, bytes: Size, now: MonotonicTime) {
  earned = 1s * bytes * calls_at_once / bytes_per_second
  @sharing_until = min(@sharing_until + earned, now + grace)
}

pub fn Pace.time_left(self, now: MonotonicTime) -> Duration {
  max(@alone_until, @sharing_until) - now
}
