// How far merging is behind, and the signals that tell waiting threads when that changes.
import tasks { Notify }
import ./catalog { Catalog }
import ./throttle { Throttle }

// It keeps the catalog's answers, so that a thread that only asks for one holds the lock briefly.
pub type Backlog {
  pub readonly size: Size = 0,
  pub readonly has_merge_due: Bool = false,  // A rewrite counts here, but not in `size`.
  pub readonly work_signal: Notify,          // Mergers wait on this.
  pub readonly room_signal: Notify,          // Importers wait on this.
  pub readonly line_signal: Notify,          // This tells those that await a turn to look again.
}

pub fn Backlog.new() -> Backlog {
  Backlog { work_signal: Notify.new(), room_signal: Notify.new(), line_signal: Notify.new() }
}

// A wake takes a system call and another thread's turn, so it's sent only if it could be awaited.
pub fn Backlog.recount(edit self, catalog: Catalog, throttle: Throttle) {
  claim @size == catalog.backlog()
  claim @has_merge_due == (catalog.count_mergeable() > 0 or catalog.has_rewrite_due())

  size = catalog.backlog()
  has_merge_due = size > catalog.count_being_merged() or catalog.has_rewrite_due()
  if has_merge_due and not @has_merge_due { wake(@work_signal) }
  if @size > max(size, throttle.free_backlog) { wake(@room_signal) }
  if @size < throttle.max_backlog <= size { wake(@line_signal) }
  (@size, @has_merge_due) = (size, has_merge_due)
}

// A claim can ask about the calls of this function, but not about those of `wake_all`.
pub fn wake(signal: Notify) { signal.wake_all() }
