// A batch that's ready to be published. Preparing one is the slow part of publishing, and takes no
// lock.
import ./batch { Batch, Contents }
import ./ids { Ids }
import ./live_segment { LiveSegment, SegmentNumber }
import ./postings { Slot }
import ./segment { Segment }
import ./view { View }

pub type Publication {
  pub readonly segment: Frozen<Segment>?,  // There's none if the batch only deletes.
  changed_ids: List<Int>,
  older_versions: List<OlderVersions> = [],
  // Numbers only go up, so any segment below this that's still in the index has been looked at.
  first_unseen: SegmentNumber = 0,
  // This is held so that a segment that publishing empties is freed after the lock is let go.
  last_view: View? = none,
}

// Where one segment has the changed ids. That can't go out of date, since it ignores deletions.
type OlderVersions { number: SegmentNumber, slots: List<Slot> }

pub fn Publication.of(changes: Batch) -> Publication {
  Contents { changed_ids, put_ids, texts } = batch.contents(changes)
  Publication {
    segment: if put_ids.is_empty() { none } else { Frozen.of(Segment.of(put_ids, texts)) },
    changed_ids,
  }
}

// Looks up the changed ids in each of the view's segments that it hasn't seen before. This only
// saves time for `delete_older_versions`, which is right whichever views it was given.
pub fn Publication.look_ahead(edit self, take view: View) {
  claim every live in view.live_segments() { @has_seen(live) }

  first_unseen = @first_unseen
  for live in view.live_segments() {
    if live.number < first_unseen { continue }
    slots = live.segment.ids.slots_of(@changed_ids)
    if not slots.is_empty() {
      @older_versions.push(OlderVersions { number: live.number, slots })
    }

    @first_unseen = max(@first_unseen, live.number + 1)
  }

  @last_view = view
}

// Deletes from a segment each document that the batch revises or deletes.
pub fn Publication.delete_older_versions(self, edit live: LiveSegment) {
  claim if @has_seen(old live) { Ids.slots_of never called }

  if not @has_seen(live) {
    live.delete(live.segment.ids.slots_of(@changed_ids))
  } else if @older_versions.first_where(older => older.number == live.number) is some(older) {
    live.delete(older.slots)
  }
}

pub fn Publication.has_seen(self, live: LiveSegment) -> Bool { live.number < @first_unseen }
