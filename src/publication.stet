// A batch that's ready to be published. Preparing one is the slow part of publishing, and takes no
// lock.
import ./batch { Batch }
import ./live_segment { LiveSegment, SegmentNumber }
import ./postings { Slot }
import ./segment { Segment }
import ./view { View }

pub type Publication {
  pub readonly segment: Frozen<Segment>?,  // There's none if the batch only deletes.
  changed_ids: List<Int>,
  older_versions: Map<SegmentNumber, OlderVersions> = Map(),
}

// Where one segment has the changed ids. That can't go out of date, since it ignores deletions.
// The segment is held so that if publishing empties it, it's freed after the lock is let go.
type OlderVersions { segment: Frozen<Segment>, slots: List<Slot> }

pub fn Publication.of(changes: Batch) -> Publication {
  documents = batch.documents(changes)
  Publication {
    segment: if documents.is_empty() { none } else { Frozen.of(Segment.of(documents)) },
    changed_ids: batch.changed_ids(changes),
  }
}

// Looks up the changed ids in each of the view's segments that it hasn't seen before. This only
// saves time for `delete_older_versions`, which is right whichever views it was given.
pub fn Publication.look_ahead(edit self, view: View) {
  for live in view.live_segments() {
    if @older_versions.has(live.number) { continue }
    slots = live.segment.slots_of(@changed_ids)
    @older_versions[live.number] = OlderVersions { segment: live.segment, slots }
  }
}

// Deletes from a segment each document that the batch revises or deletes.
pub fn Publication.delete_older_versions(self, edit live: LiveSegment) {
  match @older_versions.get(live.number) {
    some(older) => live.delete(older.slots)
    none => live.delete(live.segment.slots_of(@changed_ids))
  }
}
