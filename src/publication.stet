// A batch that's ready to be published. Preparing one is the slow part of publishing, and takes no
// lock.
import ./batch { Batch, Contents }
import ./ids { Ids }
import ./live_segment { LiveSegment, SegmentNumber }
import ./postings { Slot }
import ./segment { Segment }
import ./view { View }

pub type Publication {
  pub readonly segment: Frozen<Segment>?,  // There's none if no document gets a text.
  pub readonly changed_ids: List<Int>,
  older_versions: List<OlderVersions> = [],
  // Numbers only go up, so any segment below this that's still in the index has been looked at.
  pub readonly first_unseen: SegmentNumber = 0,
  // This is held so that a segment that publishing empties is freed after the lock is let go.
  last_view: View? = none,
}
  claim @changed_ids.is_sorted()
  claim if @segment is some(added) {
    added.ids.by_slot.all_distinct(id => id)
      and every id in added.ids.by_slot { @changed_ids.has(id) }
  }

  claim every older in @older_versions { older.number < @first_unseen }

// Where one segment has the changed ids. That can't go out of date, since it ignores deletions.
type OlderVersions { number: SegmentNumber, slots: List<Slot> }

// The notes go on the texts that `basis` has.
pub fn Publication.of(changes: Batch, basis: View) -> Publication {
  claim if basis.has_one_version() { result.is_made_from(changes, basis) }
  claim result.first_unseen == 0

  Contents { changed_ids, put_ids, texts } = batch.contents(changes, basis)
  Publication {
    segment: if put_ids.is_empty() { none } else { Frozen.of(Segment.of(put_ids, texts)) },
    changed_ids,
  }
}

// Looks up the changed ids in each of the view's segments that it hasn't seen before. This only
// saves time for `delete_older_versions`, which is right whichever of the index's views it was
// given.
pub fn Publication.look_ahead(edit self, take view: View) {
  claim every live in view.live_segments() { @has_seen(live) }
  claim @last_view is some(held) and identical(held, view)
  claim identical(@segment, old @segment) and @changed_ids == old @changed_ids
  claim @first_unseen == old @first_unseen
    or any live in view.live_segments() { @first_unseen == live.number + 1 }

  // What it learns stays true of any segment that the index has later.
  claim every later: LiveSegment {
    if (old self).is_right_about(later) and foresees(view.live_segments(), later) {
      @is_right_about(later)
    }
  }

  first_unseen = @first_unseen
  spec seen = view.live_segments()
  for at, live in view.live_segments() {
    invariant @first_unseen >= first_unseen and (old @older_versions).is_prefix_of(@older_versions)
    invariant every position, older in @older_versions {
      position < old @older_versions.size
        or (older.number >= first_unseen and any earlier in seen {
          earlier.number == older.number
            and earlier.segment.ids.are_slots_of(@changed_ids, older.slots)
        })
    }

    invariant every earlier in seen[..at] {
      earlier.number < first_unseen or is_noted(@older_versions, @changed_ids, earlier)
    }

    if live.number < first_unseen { continue }
    slots = live.segment.ids.slots_of(@changed_ids)
    if not slots.is_empty() {
      @older_versions.push(OlderVersions { number: live.number, slots })
    }

    @first_unseen = max(@first_unseen, live.number + 1)
  }

  @last_view = view
}

// Deletes from a segment each document that the batch revises or deletes.
pub fn Publication.delete_older_versions(self, edit live: LiveSegment) {
  // Looking ahead spares the lock a lookup, and doesn't change what's deleted.
  claim if @has_seen(old live) { Ids.slots_of never called }
  claim live.follows(old live)
  claim if @is_right_about(old live) and live.has_distinct_ids() {
    every slot, id in live.segment.ids.by_slot {
      live.deleted.has(slot) == ((old live).deleted.has(slot) or @touches(id))
    }
  }

  if not @has_seen(live) {
    live.delete(live.segment.ids.slots_of(@changed_ids))
  } else if @older_versions.first_where(older => older.number == live.number) is some(older) {
    live.delete(older.slots)
  }
}

pub fn Publication.has_seen(self, live: LiveSegment) -> Bool { live.number < @first_unseen }

pub spec fn Publication.touches(self, id: Int) -> Bool {
  any changed in @changed_ids { changed == id }
}

pub spec fn Publication.puts(self, id: Int, text: [u8]) -> Bool {
  @segment is some(added)
    and any slot, put in added.ids.by_slot { put == id and added.text_at(slot) == text }
}

pub spec fn Publication.is_made_from(self, changes: Batch, basis: View) -> Bool {
  (every id: Int { @touches(id) == batch.touches(changes, id) })
    and every id: Int, text: Text { @puts(id, text) == batch.gives(changes, basis, id, text) }
}

// Whether what it has saved about this segment, if it has seen it, is what a lookup would find.
pub spec fn Publication.is_right_about(self, live: LiveSegment) -> Bool {
  live.number >= @first_unseen
    or (is_noted(@older_versions, @changed_ids, live) and every older in @older_versions {
      older.number != live.number or live.segment.ids.are_slots_of(@changed_ids, older.slots)
    })
}

// Whether the segment is listed, or else has none of the ids.
spec fn is_noted(listed: [OlderVersions], ids: [Int], live: LiveSegment) -> Bool {
  live.segment.ids.are_slots_of(ids, []) or any older in listed { older.number == live.number }
}

// Whether `later` is one of a view's segments, or else newer than all of them.
pub spec fn foresees(seen: [LiveSegment], later: LiveSegment) -> Bool {
  (every live in seen {
    live.number != later.number or identical(live.segment, later.segment)
  })
    and ((every live in seen { live.number < later.number })
      or any live in seen { live.number == later.number })
}
