// Finds which of some ids differ between two views of one index. The time goes by how much has
// happened between the views, so a million ids are quickly checked against a few changes.
//
// The ids must ascend.
import ./live_segment { LiveSegment, deleted_since }
import ./view { View }

// Returns the ids whose documents were added, deleted or given another text.
pub fn changed(ids: [Int], earlier: View, later: View) -> Set<Int> {
  Set.of(moved(ids, earlier, later).filter(id => earlier.get(id) != later.get(id)))
}

// Returns the ids that have left or entered a segment, perhaps twice. That includes those that were
// only merged, but it reads no text, so it can run under the lock.
pub fn moved(ids: [Int], earlier: View, later: View) -> List<Int> {
  var found = List<Int>()
  if ids.is_empty() { return found }

  for before in earlier.live_segments() {
    found.append(match later.live_segments().first_where(live => live.number == before.number) {
      some(now) => deleted_among(ids, before, now)
      none => live_among(ids, before)
    })
  }

  for now in later.live_segments() {
    if not earlier.live_segments().any(live => live.number == now.number) {
      found.append(live_among(ids, now))
    }
  }

  found
}

fn live_among(ids: [Int], live: LiveSegment) -> List<Int> {
  slots = live.segment.ids.slots_of(ids).filter(slot => not live.deleted.has(slot))
  slots.map(slot => live.segment.ids.by_slot[slot])
}

// This goes through the ids or the new deletions, whichever are fewer.
fn deleted_among(ids: [Int], before: LiveSegment, now: LiveSegment) -> List<Int> {
  deletions = before.live_count - now.live_count
  if deletions == 0 { return [] }
  if deletions > ids.size {
    return live_among(ids, before).filter(id => now.get(id) is none)
  }

  deleted = deleted_since(before, now).map(slot => now.segment.ids.by_slot[slot])
  deleted.filter(id => ids.get(ids.partition_point(other => other < id)) == id)
}
