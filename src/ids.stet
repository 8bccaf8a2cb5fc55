// A segment's ids, by slot. They ascend within each part, so a search can stop early.
import masks
import ./keyed { Keyed }
import ./keys
import ./lexicon { most_documents }
import ./postings { Slot, no_slot }

const bucket_size = 16
const ids_per_bucket = 8

// Most lookups are for an id that isn't there, and those end at one comparison with a bucket's
// tags. An id whose bucket is full is left out, and is found by a binary search.
pub type Ids {
  pub readonly by_slot: List<Int>,
  tags: List<u16>,    // A few bits of an id's hash, or zero.
  slots: List<Slot>,  // The slot of each tag's id.
  lowest: Int,
  highest: Int,
}

// Puts each part's share of the ids in order, and also returns the slot that each id got. They must
// all be different, and it's quickest if they're in long runs that ascend.
pub fn arrange(take ids: List<Int>) -> (Ids, List<Slot>) {
  var slots = List.filled(ids.size, no_slot), spare = List<Keyed>()
  for base in 0..ids.size by most_documents {
    edit share = ids[base..].first_items(most_documents)
    var items = List.filled_by(share.size, at => Keyed { key: keyed.key_of(share[at]), value: at })
    var bounds: List<Int> = [0]
    for at in 1..share.size {
      if share[at] < share[at - 1] { bounds.push(at) }
    }

    bounds.push(share.size)
    keyed.merge_runs(edit items, edit bounds, edit spare)
    for place, item in items[..share.size] {
      share[place] = keyed.number_of(item.key)
      slots[base + item.value] = Slot(base + place)
    }
  }

  (Ids.of(ids), slots)
}

// The ids must already be in order.
pub simd fn Ids.of(take by_slot: List<Int>) -> Ids {
  if by_slot.size > no_slot { panic("a segment holds fewer than 2^32 documents") }
  var used = List.filled(by_slot.size / ids_per_bucket + 1, u8(0))
  var tags = List.filled(used.size * bucket_size, u16(0)), slots = List.filled(tags.size, Slot(0))
  for slot, id in by_slot {
    (bucket, tag) = bucket_and_tag(id, used.size)
    if used[bucket] == bucket_size { continue }
    tags[bucket * bucket_size + used[bucket]] = tag
    slots[bucket * bucket_size + used[bucket]] = Slot(slot)
    used[bucket] += 1
  }

  (lowest, highest) = (by_slot.min() else 0, by_slot.max() else 0)
  Ids { by_slot, tags, slots, lowest, highest }
}

inline fn bucket_and_tag(id: Int, bucket_count: Size) -> (Int, u16) {
  hash = u64.wrap(id) *% keys.golden_ratio
  (Int(hash.mul_high(u64(bucket_count))), u16.wrap(hash >> 24) | 1)
}

// `base` is the part's first slot.
pub fn Ids.of_part(self, base: Int) -> [Int] { @by_slot[base..].first_items(most_documents) }

// Starts loading what `slot_of` will read first.
pub inline fn Ids.prefetch(self, id: Int) {
  @tags.prefetch(bucket_and_tag(id, @tags.size / bucket_size).0 * bucket_size)
}

pub inline fn Ids.slot_of(self, id: Int) -> Slot? {
  (bucket, tag) = bucket_and_tag(id, @tags.size / bucket_size)
  tags = @tags.chunk(bucket, bucket_size)
  matches = masks.bitmask_x16(lane => tags[lane] == tag)
  if (matches == 0) & (tags[bucket_size - 1] == 0) { return none }
  @search(id, bucket * bucket_size, matches)
}

fn Ids.search(self, id: Int, start: Int, matches: u16) -> Slot? {
  var left = u64(matches)
  while left != 0 {
    slot = @slots[start + masks.first_set_bit(left)]
    if @by_slot[slot] == id { return slot }
    left = masks.clear_first_set_bit(left)
  }

  if @tags[start + bucket_size - 1] == 0 { return none }
  for base in 0..@by_slot.size by most_documents {
    ids = @of_part(base)
    place = ids.partition_point(other => other < id)
    if ids.get(place) == id { return Slot(base + place) }
  }

  none
}

// Returns the slots of those of the ids that are here. The ids must ascend.
pub simd fn Ids.slots_of(self, ids: [Int]) -> List<Slot> {
  from_lowest = ids[ids.partition_point(id => id < @lowest)..]
  var slots = List<Slot>()
  for id in from_lowest[..from_lowest.partition_point(id => id <= @highest)] {
    if @slot_of(id) is some(slot) { slots.push(slot) }
  }

  slots
}
