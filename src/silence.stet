// When a connection is dropped for silence: 30 minutes after its last input, or when its latest
// reprieve runs out, whichever is later.
import tasks
import server/listener

pub const limit = 30m

// A room sends one of these with a message, and it replaces any that the player had before.
pub table Reprieve  | lasts: Duration {
  began_watching    | forever  // until `finished_watching` replaces it
  finished_watching | limit
  dealt_in          | limit  // not for a racer who's away, so that an abandoned seat is freed
}

// Keeps the rule for one connection.
pub type Timer { spared_until: MonotonicTime = MonotonicTime.distant_past() }

pub fn Timer.new() -> Timer { Timer {} }

pub fn Timer.grant(edit self, reprieve: Reprieve) {
  @spared_until = Clock.monotonic() + reprieve.lasts
}

// Reads as `Connection.read_line_or` does, and fails with `:idle` if the player is to be dropped.
// It also returns none when a reprieve runs out, so that the next call can look at the last input.
pub fn Timer.read_line_or(
  self,
  edit connection: listener.Connection,
  max_bytes: Int,
  key: tasks.Notify,
  is_ready: concurrent nonblocking fn() -> Bool,
) -> List<u8>? {
  // The listener's timeout always counts from the last input, so a reprieve has to turn it off.
  if not @is_spared() {
    connection.idle_timeout = limit
    return connection.read_line_or(max_bytes, key, is_ready)
  }

  connection.idle_timeout = forever
  tasks.cancel_when(
    () => connection.read_line_or(max_bytes, key, () => is_ready() or not @is_spared()),
    () => ring_alarm(@spared_until, key),
  )
}

fn Timer.is_spared(self) -> Bool { Clock.monotonic() < @spared_until }

// An alarm sleeps at least this long before each ring, so that it can't spin once its time is up.
const ring_interval = 1s

// Wakes the read at `time`. It goes on until it's canceled, since ending would cancel the read.
fn ring_alarm(time: MonotonicTime, key: tasks.Notify) {
  while tasks.sleep(max(time - Clock.monotonic(), ring_interval)) is :woke { key.wake_all() }
}
