// A text index in memory that threads can import into and search at the same time.
//
//     locked port Evidence = textindex.Index
//
//     with Evidence = textindex.Index.new() {
//       var batch = textindex.Batch.new()
//       batch.put(1, "A carbon tax cuts emissions.")
//       textindex.publish(Evidence, batch)
//
//       view = Evidence.view()
//       for card in view.search("carbon tax") { Console.print(card.text) }
//     }

pub module

import tasks
import ./src/backlog { Backlog }
import ./src/batch
import ./src/catalog { Catalog }
import ./src/draft { Draft }
import ./src/leases { Leases }
import ./src/line { Line, Notice, Ticket }
import ./src/live_segment { LiveSegment, have_one_version }
import ./src/merge { Merged }
import ./src/merge_policy
import ./src/plan { Plan }
import ./src/publication { Publication }
import ./src/ranked_query
import ./src/ranking
import ./src/segment { Segment }
import ./src/signals { Signals, wake }
import ./src/throttle
import ./src/view

// The slow work is done only by these functions, and never by a method of Index, under its lock.
claim never uses Segment.of except [publish]
claim never uses Publication.look_ahead except [publish]
claim never uses Draft.catch_up except [publish]
claim never uses line.rivals_of except [publish]
claim never uses Merged.of except [merge_once]

pub type Batch = batch.Batch
pub type Document = segment.Document
pub type Hit = ranking.Hit
pub type MergePolicy = merge_policy.MergePolicy
pub type Page = ranking.Page
pub type QueryError = ranked_query.QueryError
pub type Rank = ranking.Rank
pub type Throttle = throttle.Throttle
pub type View = view.View

// An importer's task was canceled, or passed its deadline. None of its batch was published.
pub data Canceled {}

Canceled is Shown {
  fn text(self) -> Text { "the import was canceled before its batch was published" }
}

// The state that threads share. Make a `locked port` from it. Its methods hold the lock, and the
// functions that take the port do their slow work between calls of them.
pub port type Index {
  catalog: Catalog,
  current: View,
  throttle: Throttle,
  signals: Signals,
  load: Backlog = Backlog.new(),
  leases: Leases = Leases.new(),
  line: Line = Line.new(),
  importers_left: i128 = 0,  // Any Size can be added, and an overflow would end the process.
}
  claim @importers_left >= 0

  // What's kept of the catalog's answers is never out of date.
  claim @catalog.is_shown_by(@current)
  claim @load.size == @catalog.backlog()
  claim @load.has_job_due == (@catalog.count_mergeable() > 0 or @catalog.has_rewrite_due())

  // Once the mergers have caught up, no segment in a new view is more than half deleted.
  claim if @catalog.busy.is_empty() and not @load.has_job_due { @current.is_compact() }

  // Only these two change the segments, and proved.stet covers their steps in any order.
  claim every method except [commit, finish_job] {
    is_permutation(@catalog.segments(), (old @catalog).segments())
  }

  // This only covers the methods that change the index, so each of the others says it for itself.
  claim every method { does_no_slow_work() }

  // An importer is expected until it says that it has finished.
  claim every method except [importer_finished] { @importers_left >= old @importers_left }

  // Mergers are woken when a job falls due, and when the importers finish.
  claim every method {
    if (@load.has_job_due and not old @load.has_job_due)
        or (old @is_importing() and not @is_importing()) {
      wake(@signals.work) called
    }
  }

  // Importers are woken as soon as there's room again, or no more need to pause.
  claim every method {
    if old @backlog() >= @throttle.max_backlog > @backlog()
        or (old @pause() > 0s and @pause() == 0s) {
      wake(@signals.room) called
    }
  }

  // Those that await a turn are woken when the backlog fills, since it throttles those ahead.
  claim every method {
    if old @backlog() < @throttle.max_backlog <= @backlog() { wake(@signals.line) called }
  }

pub fn Index.new(policy: MergePolicy = MergePolicy {}, throttle: Throttle = Throttle {}) -> Index
    uses tasks {
  catalog = Catalog.new(policy)
  Index { current: catalog.view(), catalog, throttle, signals: Signals.new() }
}

// Returns everything that has been published so far. It only raises a reference count.
pub fn Index.view(self) -> View {
  claim does_no_slow_work()

  @current
}

// Returns how many segments are being merged or could be. Rewrites don't count.
pub fn Index.backlog(self) -> Size {
  claim does_no_slow_work()

  @load.size
}

// Returns how long an importer would now pause before it publishes.
pub fn Index.pause(self) -> Duration {
  claim does_no_slow_work()
  claim if @has_nothing_to_merge() { result == 0s }
  claim result == @throttle.pause(@catalog.backlog())

  @throttle.pause(@backlog())
}

// Adds to the importers that `merge_while_importing` waits for. Call it before you start the
// threads.
pub fn Index.expect_importers(edit self, count: Size) {
  claim @importers_left == old @importers_left + count

  @importers_left += i128(count)
}

// Each expected importer calls this once, after its last publish, even if it failed or was
// canceled. It does nothing if no importer is expected.
pub fn Index.importer_finished(edit self) uses tasks {
  claim @importers_left == max(old @importers_left - 1, 0)

  if not @is_importing() { return }
  @importers_left -= 1
  wake(@signals.work)
}

pub fn Index.is_importing(self) -> Bool {
  claim does_no_slow_work()

  @importers_left > 0
}

// Indexes the batch on this thread, and then makes all of its changes visible at once. If merging
// has fallen behind it pauses first, and at the throttle's `max_backlog` it waits for a merge, so
// some other thread has to be merging by then. A batch that only deletes, or appends to missing
// documents, is never throttled.
//
// It may also wait its turn, if an earlier batch is appending to documents that it changes.
pub fn publish(index: port Index, changes: Batch) fails Canceled uses tasks {
  // Otherwise every id would be looked up under the lock.
  claim if succeeds { Publication.look_ahead called }

  var draft = first_draft(index, changes)
  if draft.adds_segment() { pause_for_mergers(index) }

  // Any other tasks on this thread run now, while nobody is waiting for this one.
  if not tasks.may_wait() { fail Canceled {} }

  ticket = line_up(index, draft)
  is_published = commit_in_turn(index, ticket, changes, edit draft)
  if ticket is some(held) { index.leave_line(held) }
  if not is_published { fail Canceled {} }
}

// A view keeps its segments in memory, so only a batch that has to read one takes it this early.
fn first_draft(index: port Index, changes: Batch) -> Draft {
  Draft.of(changes, if batch.has_notes(changes) { index.view() } else { view.empty() })
}

// The pause ends early if the mergers catch up.
fn pause_for_mergers(index: port Index) {
  pause = index.pause()
  if pause > 0s {
    _ = index.signals().room.wait_until(pause, () => index.pause() == 0s)
  }
}

// Returns none if the batch has neither notes nor rivals. It doesn't wait for one that joins after
// it has looked, so each importer may send that one back once.
fn line_up(index: port Index, draft: Draft) -> Ticket? {
  rivals = line.rivals_of(draft.changed_ids(), index.notices())
  if draft.noted_ids.is_empty() and rivals.is_empty() { return none }
  index.join_line(Frozen.of(draft.noted_ids), rivals)
}

// Returns false if the task is canceled first. Until the commit takes the lock, others may use up
// the room or move a document that gets a note, and then it tries again.
fn commit_in_turn(index: port Index, ticket: Ticket?, changes: Batch, edit draft: Draft) -> Bool {
  while wait_for_turn(index, ticket, draft) and wait_for_room(index, draft) {
    bring_up_to_date(index, changes, edit draft)
    if index.commit(draft) { return true }
  }

  false
}

// Returns false if the task is canceled first. A batch with no ticket has no turn to wait for.
//
// There are two signals to wait on: the ticket, which is woken when it gets its turn, and the
// line's own, which is woken when the backlog fills or someone in line is stopped. A wait takes
// only one, so the line's signal cancels the wait on the ticket instead. The loop then looks again,
// unless `may_wait` says that the task itself was canceled.
fn wait_for_turn(index: port Index, ticket: Ticket?, draft: Draft) -> Bool {
  while tasks.may_wait() {
    held = ticket else return true
    may_go = tasks.cancel_on_wake(index.signals().line, () => {
      held.wait_until(() => index.may_go(held, draft.adds_segment()))
    })

    if may_go { return true }
  }

  false
}

// Returns false if the task is canceled first. The first test spares most batches a trip to the
// lock for the signal.
fn wait_for_room(index: port Index, draft: Draft) -> Bool {
  index.has_room_for(draft) or index.signals().room.wait_until(() => index.has_room_for(draft))
}

// Redoes the notes whose documents have changed, and finds the versions that the batch replaces, so
// that the commit has little to do under the lock.
fn bring_up_to_date(index: port Index, changes: Batch, edit draft: Draft) {
  // The second look covers what was published or merged during the first.
  for _ in 0..2 {
    latest = index.view()
    draft.catch_up(changes, latest)
    draft.look_ahead(latest)
  }
}

// Does the cheapest merge that's due on this thread, or returns false if there's none. If a limit
// on memory or CPU time stops it, a later call does that merge, when it's the cheapest.
//
// In the public calls, a *rewrite* counts as a merge. It replaces one segment that's more than half
// deleted, and starts only if no other merge could.
pub fn merge_once(index: port Index) -> Bool {
  claim if result { Merged.of called and Merged.carry_deletions called }

  inputs = index.start_job() else return false
  var merged = Merged.of(inputs)

  // A long merge misses many deletions. This leaves only the last few to be carried under the lock.
  merged.carry_deletions(index.busy_segments())
  index.finish_job(edit merged)
  true
}

// Makes this thread a merger until its task is canceled. A merge that has begun is finished first.
pub fn keep_merging(index: port Index) uses tasks { merge_until(index, () => false) }

// Like `keep_merging`, but also returns once the expected importers have finished and no merge is
// due.
pub fn merge_while_importing(index: port Index) uses tasks {
  merge_until(index, () => index.is_import_over())
}

fn merge_until(index: port Index, is_done: nonblocking fn() -> Bool) {
  work = index.signals().work
  while tasks.may_wait() {
    if merge_once(index) { continue }
    if is_done() or not work.wait_until(() => index.is_job_due() or is_done()) { break }
  }

  // An abandoned job wakes only one merger on each core, which may have been this one.
  if index.is_job_due() { wake(work) }
}

internal fn Index.has_room_for(self, draft: Draft) -> Bool {
  claim does_no_slow_work()
  claim if @has_nothing_to_merge() { result }

  not draft.adds_segment() or not @load.is_full(@throttle)
}

internal fn Index.notices(self) -> List<Notice> {
  claim does_no_slow_work()

  @line.notices()
}

internal fn Index.join_line(edit self, noted_ids: Frozen<List<Int>>, rivals: Set<Ticket>) -> Ticket
    uses tasks {
  @line.join(noted_ids, rivals, @signals.line)
}

// A full backlog throttles those ahead, so a batch that needs no room passes them. One that does
// need it keeps its place, or it could take the room and change their cards every time.
internal fn Index.may_go(edit self, ticket: Ticket, needs_room: Bool) -> Bool uses tasks {
  claim if @catalog.backlog() >= @throttle.max_backlog { result or needs_room }

  @line.drop_stopped()
  @line.has_turn(ticket) or (not needs_room and @load.is_full(@throttle))
}

internal fn Index.leave_line(edit self, ticket: Ticket) uses tasks { @line.leave(ticket) }

// Returns false, and changes nothing, if other importers have taken the room, or a document that
// gets a note may have changed.
internal fn Index.commit(edit self, draft: Draft) -> Bool uses tasks {
  claim result
    == ((not draft.adds_segment() or old @catalog.backlog() < @throttle.max_backlog)
      and draft.is_current(old @current))
  claim if not result { identical(self, old self) }

  // No segment gets past a full backlog, whichever of the draft's layers has it.
  claim if old @catalog.backlog() >= @throttle.max_backlog {
    @catalog.segments().size <= (old @catalog).segments().size
  }

  claim if result
      and have_one_version((old @catalog).segments())
      and (old @catalog).is_known_to_all(draft.layers) {
    have_one_version(@catalog.segments()) and @catalog.has_published_all(draft.layers, old @catalog)
  }

  if not @has_room_for(draft) or not draft.is_current(@current) { return false }
  @catalog.publish_all(draft.layers)
  @current = @catalog.view()
  @load.recount(@catalog, @throttle, @signals)
  true
}

internal fn Index.is_job_due(self) -> Bool uses tasks {
  claim does_no_slow_work()

  @load.has_job_due or @leases.has_abandoned()
}

// Both are read in one step, so that neither a last publish nor a new import can slip in between.
internal fn Index.is_import_over(self) -> Bool uses tasks {
  claim does_no_slow_work()

  not @is_importing() and not @is_job_due()
}

internal fn Index.start_job(edit self) -> List<LiveSegment>? uses tasks {
  // A merger that's told of a job gets one, so it neither spins nor sleeps through its work.
  claim any Leases.abandoned returned stopped {
    (old @catalog).is_next_job(result, stopped, @catalog)
  }

  inputs = try @catalog.start_job(@leases.abandoned(@catalog.busy))
  @leases.grant(inputs, @signals.work)
  @load.recount(@catalog, @throttle, @signals)
  inputs
}

internal fn Index.busy_segments(self) -> List<LiveSegment> {
  claim does_no_slow_work()

  @catalog.busy
}

// `merged` still holds the inputs, so they aren't freed under the lock.
internal fn Index.finish_job(edit self, edit merged: Merged) uses tasks {
  claim if have_one_version((old @catalog).segments()) and (old @catalog).can_finish(old merged) {
    have_one_version(@catalog.segments()) and @catalog.has_the_documents_of(old @catalog)
  }

  @catalog.finish_job(edit merged)
  @leases.release(merged.inputs)
  @current = @catalog.view()
  @load.recount(@catalog, @throttle, @signals)
}

internal fn Index.signals(self) -> Signals {
  claim does_no_slow_work()

  @signals
}

spec fn Index.has_nothing_to_merge(self) -> Bool {
  @catalog.count_being_merged() == 0 and @catalog.count_mergeable() == 0
}

// Whether a call indexes, copies, searches and lists no documents.
spec fn does_no_slow_work() -> Bool {
  Segment.of never called
    and Segment.merge never called
    and Plan.new never called
    and View.search never called
    and View.ranked_search never called
    and LiveSegment.documents never called
}
