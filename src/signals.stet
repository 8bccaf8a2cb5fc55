// What an index's threads wait on. A wake only tells them to look at the index again.
import tasks { Notify }

pub data Signals {
  work: Notify,  // For mergers: there may be something to do, or the import may be over.
  room: Notify,  // For throttled importers: the backlog has fallen.
  line: Notify,  // For importers that await a turn: the backlog has filled, or one was stopped.
}

pub fn Signals.new() -> Signals {
  Signals { work: Notify.new(), room: Notify.new(), line: Notify.new() }
}

// A claim can ask about the calls of this function, but not about those of `wake_all`.
pub fn wake(signal: Notify) { signal.wake_all() }
