// Finds which of some ids differ between two views of one index. The time goes by how much has
// happened between the views, so a million ids are quickly checked against a few changes.
//
// The ids must ascend.
import ./live_segment { LiveSegment, deleted_since }
import ./sorted_ids { is_among }
import ./view { View }

// Returns the ids whose documents were added, deleted or given another text.
pub fn changed(ids: [Int], earlier: View, later: View) -> Set<Int> {
  claim if ids.is_sorted() and are_in_order(earlier, later) {
    every id in ids { result.has(id) or is_unchanged(id, earlier, later) }
  }

  Set.of(moved(ids, earlier, later).filter(id => earlier.get(id) != later.get(id)))
}

// Returns the ids that have left or entered a segment, perhaps twice. That includes those that were
// only merged, but it reads no text, so it can run under the lock.
pub fn moved(ids: [Int], earlier: View, later: View) -> List<Int> {
  claim if ids.is_empty() { result.is_empty() }
  claim if ids.is_sorted() and are_in_order(earlier, later) {
    every id in ids { result.has(id) or is_unchanged(id, earlier, later) }
  }

  var found = List<Int>()
  if ids.is_empty() { return found }

  for at, before in earlier.live_segments() {
    invariant if ids.is_sorted() and are_in_order(earlier, later) {
      every live in earlier.live_segments()[..at] { are_kept_except(ids, found, live, later) }
    }

    found.append(match later.live_segments().first_where(live => live.number == before.number) {
      some(now) => deleted_among(ids, before, now)
      none => live_among(ids, before)
    })
  }

  spec left = found
  for at, now in later.live_segments() {
    invariant left.is_prefix_of(found)
    invariant if ids.is_sorted() and are_in_order(earlier, later) {
      every live in later.live_segments()[..at] { are_kept_except(ids, found, live, earlier) }
    }

    if not earlier.live_segments().any(live => live.number == now.number) {
      found.append(live_among(ids, now))
    }
  }

  found
}

fn live_among(ids: [Int], live: LiveSegment) -> List<Int> {
  claim if ids.is_sorted() and live.has_distinct_ids() {
    every id in ids { result.has(id) or not live.has(id) }
  }

  slots = live.segment.ids.slots_of(ids).filter(slot => not live.deleted.has(slot))
  slots.map(slot => live.segment.ids.by_slot[slot])
}

// This goes through the ids or the new deletions, whichever are fewer.
fn deleted_among(ids: [Int], before: LiveSegment, now: LiveSegment) -> List<Int> {
  claim if ids.is_sorted() and before.has_distinct_ids() and now.follows(before) {
    every id in ids { result.has(id) or now.has(id) or not before.has(id) }
  }

  deletions = before.live_count - now.live_count
  if deletions == 0 { return [] }
  if deletions > ids.size {
    return live_among(ids, before).filter(id => now.get(id) is none)
  }

  deleted = deleted_since(before, now).map(slot => now.segment.ids.by_slot[slot])
  prove if now.follows(before) {
    every slot, id in now.segment.ids.by_slot {
      deleted.has(id) or before.deleted.has(slot) or not now.deleted.has(slot)
    }
  }

  deleted.filter(id => is_among(ids, id))
}

// Whether they could be views of one index, taken in this order.
pub spec fn are_in_order(earlier: View, later: View) -> Bool {
  earlier.has_one_version()
    and later.has_one_version()
    and every before in earlier.live_segments() {
      every now in later.live_segments() { now.number != before.number or now.follows(before) }
    }
}

pub spec fn is_unchanged(id: Int, earlier: View, later: View) -> Bool {
  every text: Text { earlier.holds(id, text) == later.holds(id, text) }
}

// Whether each of the ids that's live in this segment is live in the other view's copy of it.
spec fn are_kept_except(ids: [Int], found: [Int], live: LiveSegment, other: View) -> Bool {
  every id in ids {
    found.has(id) or not live.has(id) or any twin in other.live_segments() {
      identical(twin.segment, live.segment) and twin.has(id)
    }
  }
}
