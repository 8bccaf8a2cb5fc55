// Proves that a view has just the last version of each document that was published, whatever order
// the threads take their steps in. Each method here is one step of `publish` or `merge_once`, and
// calls the real code. It's only here for its proofs, and the package's users can't import it.
import ./src/batch { Batch, notes_for, puts, touches }
import ./src/catalog { Catalog }
import ./src/draft { Draft }
import ./src/live_segment { SegmentNumber, have_one_version, hold }
import ./src/merge { Merged }
import ./src/merge_policy { MergePolicy }
import ./src/view { View }

// Whether this is the text that the id was last put with, and then each later batch's notes for it,
// once. There's none if it was deleted since, or never put.
spec fn is_latest(batches: [Batch], id: Int, text: [u8]) -> Bool {
  last = batches.last() else return false
  earlier = batches[..batches.size - 1]
  if notes_for(last, id) is some(notes) {
    any before: Text {
      is_latest(earlier, id, before) and text == before.bytes + notes
    }
  } else if touches(last, id) {
    puts(last, id, text)
  } else {
    is_latest(earlier, id, text)
  }
}

// A catalog, and all that any number of threads are holding between their turns with its lock.
pub type Threads {
  catalog: Catalog,
  published: List<Batch> = [],
  views: List<View> = [],
  importers: List<Importer> = [],
  mergers: List<Merged> = [],
}
  claim have_one_version(@catalog.segments())
  claim every id: Int, text: Text {
    hold(@catalog.segments(), id, text) == is_latest(@published, id, text)
  }

  // However long a thread is delayed, what it holds is still fit for its next step.
  claim every held in @views { @catalog.once_showed(held) }
  claim every importer in @importers { @catalog.is_source_of(importer.ready) }
  claim every merged in @mergers { @catalog.can_finish(merged) }

type Importer { changes: Batch, ready: Draft }
  claim @ready.is_made_from(@changes)

// A search sees one version of each document: the last that was published. So one that was deleted
// or revised never comes back, and no other is lost.
pub proof fn a_view_has_just_the_latest_versions(threads: Threads, shown: View) {
  require threads.catalog.is_shown_by(shown)

  claim shown.has_one_version()
  claim every id: Int, text: Text {
    shown.holds(id, text) == is_latest(threads.published, id, text)
  }
}

pub fn Threads.new(policy: MergePolicy) -> Threads { Threads { catalog: Catalog.new(policy) } }

pub fn Threads.take_view(edit self) {
  proof catalog.has_its_own_segments(@catalog)
  @views.push(@catalog.view())
}

// A draft is its importer's own, so nothing turns on how long after taking a view it reads it.
pub fn Threads.prepare(edit self, changes: Batch) {
  proof catalog.has_its_own_segments(@catalog)
  basis = if batch.has_notes(changes) { @catalog.view() } else { view.empty() }
  @importers.push(Importer { changes, ready: Draft.of(changes, basis) })
}

pub fn Threads.catch_up(edit self, importer: Size) {
  proof catalog.has_its_own_segments(@catalog)
  @importers[importer].ready.catch_up(@importers[importer].changes, @catalog.view())
}

// The view may be of any age.
pub fn Threads.look_ahead(edit self, importer: Size, held: Size) {
  @importers[importer].ready.look_ahead(@views[held])
}

pub fn Threads.commit(edit self, importer: Size) {
  spec changes = (old @importers)[importer].changes
  spec before = (old @catalog).segments()

  // A document that the batch doesn't name stays as it was.
  claim every id: Int, text: Text {
    touches(changes, id) or hold(@catalog.segments(), id, text) == hold(before, id, text)
  }

  // A note never brings a document back, or loses what another importer had just written.
  claim every id: Int, text: Text {
    if notes_for(changes, id) is not none and hold(@catalog.segments(), id, text) {
      any kept: Text {
        hold(before, id, kept) and kept.bytes.is_prefix_of(text.bytes)
      }
    }
  }

  if not @importers[importer].ready.is_current(@catalog.view()) { return }
  done = @importers.remove(importer)
  @catalog.publish_all(done.ready.layers)
  @published.push(done.changes)
  proof catalog.what_threads_hold_stays_fit(old @catalog, @catalog)
}

pub fn Threads.start_merge(edit self) {
  _ = @catalog.start_merge()
  proof catalog.what_threads_hold_stays_fit(old @catalog, @catalog)
}

pub fn Threads.start_rewrite(edit self) {
  _ = @catalog.start_rewrite()
  proof catalog.what_threads_hold_stays_fit(old @catalog, @catalog)
}

// Any choice of inputs will do, so this covers a merge or a rewrite, whether new or taken over.
pub fn Threads.copy_segments(edit self, numbers: [SegmentNumber]) {
  inputs = @catalog.busy.filter(live => numbers.has(live.number))
  prove have_one_version(inputs)
  proof catalog.has_its_own_segments(@catalog)
  @mergers.push(Merged.of(inputs))
}

pub fn Threads.carry_deletions(edit self, merger: Size) {
  proof catalog.has_its_own_segments(@catalog)
  @mergers[merger].carry_deletions(@catalog.busy)
}

pub fn Threads.finish_job(edit self, merger: Size) {
  var merged = @mergers.remove(merger)
  @catalog.finish_job(edit merged)
  proof catalog.what_threads_hold_stays_fit(old @catalog, @catalog)
}
