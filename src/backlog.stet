// How far merging is behind, and which waiting threads to wake when that changes.
import ./catalog { Catalog }
import ./signals { Signals, wake }
import ./throttle { Throttle }

// It keeps the catalog's answers, so that a thread that only asks for one holds the lock briefly.
pub type Backlog {
  pub readonly size: Size = 0,
  pub readonly has_job_due: Bool = false,  // A rewrite counts here, but not in `size`.
}

pub fn Backlog.new() -> Backlog { Backlog {} }

// Whether no segment may be added until a merge ends.
pub fn Backlog.is_full(self, throttle: Throttle) -> Bool { @size >= throttle.max_backlog }

// A wake takes a system call and another thread's turn, so it's sent only if it could be awaited.
pub fn Backlog.recount(edit self, catalog: Catalog, throttle: Throttle, signals: Signals) {
  claim @size == catalog.backlog()
  claim @has_job_due == (catalog.count_mergeable() > 0 or catalog.has_rewrite_due())

  before = self
  @size = catalog.backlog()
  @has_job_due = @size > catalog.count_being_merged() or catalog.has_rewrite_due()

  if @has_job_due and not before.has_job_due { wake(signals.work) }
  if before.size > max(@size, throttle.free_backlog) { wake(signals.room) }
  if @is_full(throttle) and not before.is_full(throttle) { wake(signals.line) }
}
