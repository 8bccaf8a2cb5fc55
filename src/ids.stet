// A segment's ids, by slot. They ascend within each part, so a search can stop early.
import masks
import ./keyed { Keyed }
import ./keys
import ./lexicon { documents_per_part }
import ./postings { Slot, no_slot }
import ./sorted_ids { is_among }

part proofs/ids

const bucket_size = 16
const ids_per_bucket = 8

// A binary search of a large batch takes about as long as this many lookups in the buckets.
const lookups_per_search = 32

// Most lookups are for an id that isn't there, and those end at one comparison with a bucket's
// tags. An id whose bucket is full is left out, and is found by a binary search.
pub type Ids {
  pub readonly by_slot: List<Int>,
  tags: List<u16>,    // A few bits of an id's hash, or zero.
  slots: List<Slot>,  // The slot of each tag's id.
  lowest: Int,
  highest: Int,
}
  claim @by_slot.size <= no_slot and parts_ascend(@by_slot, @by_slot.size)
  claim every id in @by_slot { @lowest <= id <= @highest }
  claim is_table_of(@by_slot, @tags, @slots)

// Puts each part's share of the ids in order, and also returns the slot that each id got. They must
// all be different, and it's quickest if they're in long runs that ascend.
pub fn arrange(take ids: List<Int>) -> (Ids, List<Slot>) {
  claim result.0.by_slot.size == ids.size and result.1.size == ids.size
  claim every at, slot in result.1 { result.0.by_slot.get(slot) == ids[at] }

  // No two ids share a slot, and no slot is left empty.
  claim result.1.all_distinct(slot => slot)
  claim every slot in 0..ids.size {
    any taken in result.1 { taken == slot }
  }

  spec given = ids
  var slots = List.filled(ids.size, no_slot), spare = List<Keyed>()
  for base in 0..ids.size by documents_per_part {
    spec done = min(base, ids.size)

    invariant base % documents_per_part == 0 and parts_ascend(ids, done)
    invariant every at in done..ids.size { ids[at] == given[at] }
    invariant every at in 0..done { slots[at] < done and ids[slots[at]] == given[at] }
    invariant every at in 0..done {
      every other in 0..at { slots[other] != slots[at] }
    }

    end = min(base + documents_per_part, ids.size)
    arrange_part(edit ids[base..end], edit slots[base..end], base, edit spare)
  }

  proof pigeonhole_in_range(slots, slot => Int(slot), 0, slots.size)
  prove parts_ascend(ids, ids.size)  // So `Ids.of` accepts them.
  (Ids.of(ids), slots)
}

// `base` is the part's first slot.
fn arrange_part(edit share: [Int], edit slots: [Slot], base: Size, edit spare: List<Keyed>) {
  require slots.size == share.size

  claim every later, id in share {
    every earlier in 0..later { share[earlier] <= id }
  }

  claim every at, slot in slots { share.get(slot - base) == (old share)[at] }
  claim slots.all_distinct(slot => slot)

  items = sorted_with_positions(share, edit spare)
  for place, item in items {
    invariant every earlier in 0..place {
      share[earlier] == keyed.number_of(items[earlier].key)
        and slots[items[earlier].value] == base + earlier
    }

    share[place] = keyed.number_of(item.key)
    slots[item.value] = Slot(base + place)
  }

  prove every at, slot in slots { items.get(slot - base) is some(item) and item.value == at }
}

// Returns the ids as keys, in order, each with its position as the value.
inline fn sorted_with_positions(ids: [Int], edit spare: List<Keyed>) -> List<Keyed> {
  claim result.size == ids.size and keyed.is_in_order(result, 0, result.size)
  claim every item in result { ids.get(item.value) == keyed.number_of(item.key) }
  claim result.all_distinct(item => item.value)
  claim every at in 0..ids.size { has_value(result, at) }

  var items = List.filled_by(ids.size, at => Keyed { key: keyed.key_of(ids[at]), value: at })
  var bounds = keyed.find_runs(items)
  keyed.merge_runs(edit items, edit bounds, edit spare)
  items.truncate(ids.size)
  items
}

pub simd fn Ids.of(take by_slot: List<Int>) -> Ids {
  require every slot in 1..by_slot.size {
    by_slot[slot - 1] <= by_slot[slot] or slot % documents_per_part == 0
  }

  claim result.by_slot == by_slot

  prove parts_ascend(by_slot, by_slot.size)
  if by_slot.size > no_slot { panic("a segment holds fewer than 2^32 documents") }
  var used = List.filled(by_slot.size / ids_per_bucket + 1, u8(0))
  var tags = List.filled(used.size * bucket_size, u16(0)), slots = List.filled(tags.size, Slot(0))
  for slot, id in by_slot {
    invariant every bucket, count in used {
      count <= bucket_size and (count < bucket_size or is_full(tags, bucket))
    }

    invariant every earlier in 0..slot {
      (bucket, tag) = bucket_and_tag(by_slot[earlier], used.size)
      is_full(tags, bucket)
        or is_listed(
          tags,
          slots,
          bucket * bucket_size,
          bucket * bucket_size + used[bucket],
          tag,
          earlier,
        )
    }

    (bucket, tag) = bucket_and_tag(id, used.size)
    if used[bucket] == bucket_size { continue }
    tags[bucket * bucket_size + used[bucket]] = tag
    slots[bucket * bucket_size + used[bucket]] = Slot(slot)
    used[bucket] += 1
  }

  (lowest, highest) = (by_slot.min() else 0, by_slot.max() else 0)
  Ids { by_slot, tags, slots, lowest, highest }
}

inline fn bucket_and_tag(id: Int, bucket_count: Size) -> (Int, u16) {
  claim 0 <= result.0 < max(bucket_count, 1) and result.1 != 0

  hash = u64.wrap(id) *% keys.golden_ratio
  (Int(hash.mul_high(u64(bucket_count))), u16.wrap(hash >> 24) | 1)
}

// `base` is the part's first slot.
pub fn Ids.of_part(self, base: Int) -> [Int] { @by_slot[base..].first_items(documents_per_part) }

// Starts loading what `slot_of` will read first.
pub inline fn Ids.prefetch(self, id: Int) {
  @tags.prefetch(bucket_and_tag(id, @tags.size / bucket_size).0 * bucket_size)
}

pub inline fn Ids.slot_of(self, id: Int) -> Slot? {
  claim @is_answer(id, result)

  (bucket, tag) = bucket_and_tag(id, @tags.size / bucket_size)
  tags = @tags.chunk(bucket, bucket_size)
  matches = masks.bitmask_x16(lane => tags[lane] == tag)
  if (matches == 0) & (tags[bucket_size - 1] == 0) { return none }
  @search(id, bucket * bucket_size, matches)
}

fn Ids.search(self, id: Int, start: Int, matches: u16) -> Slot? {
  claim if result is some(slot) { @by_slot.get(slot) == id }
  claim if result is none and @tags.get(start + bucket_size - 1) != 0 { not @by_slot.has(id) }
  claim every lane in 0..bucket_size {
    if result is none and has_bit(matches, lane) { not @leads_to(start + lane, id) }
  }

  var left = u64(matches)
  while left != 0 {
    invariant every lane in 0..bucket_size {
      if has_bit(matches, lane) and not has_bit(left, lane) { not @leads_to(start + lane, id) }
    }

    slot = @slots[start + masks.first_set_bit(left)]
    if @by_slot[slot] == id { return slot }
    left = masks.clear_first_set_bit(left)
  }

  if @tags[start + bucket_size - 1] == 0 { return none }
  for base in 0..@by_slot.size by documents_per_part {
    invariant base % documents_per_part == 0
      and every slot, other in @by_slot { slot >= base or other != id }

    ids = @of_part(base)
    place = ids.partition_point(other => other < id)
    if ids.get(place) == id { return Slot(base + place) }
  }

  none
}

// Returns the slots of those of the ids that are here. The ids must ascend.
pub simd fn Ids.slots_of(self, ids: [Int]) -> List<Slot> {
  claim if ids.is_sorted() { @are_slots_of(ids, result) }

  // This may run under the lock, so a small segment gets few lookups however many ids there are.
  claim Ids.slot_of.calls.size <= 64 * @by_slot.size

  from_lowest = ids[ids.partition_point(id => id < @lowest)..]
  in_range = from_lowest[..from_lowest.partition_point(id => id <= @highest)]

  if in_range.size > lookups_per_search * @by_slot.size { return @slots_among(in_range) }

  var slots = List<Slot>()
  for id in in_range {
    if @slot_of(id) is some(slot) { slots.push(slot) }
  }

  slots
}

// Like `slots_of`, but searches `ids` for each of the segment's own.
fn Ids.slots_among(self, ids: [Int]) -> List<Slot> {
  claim if ids.is_sorted() { @are_slots_of(ids, result) }

  var slots = List<Slot>()
  for slot, id in @by_slot {
    if is_among(ids, id) { slots.push(Slot(slot)) }
  }

  slots
}

spec fn Ids.is_answer(self, id: Int, answer: Slot?) -> Bool {
  if answer is some(slot) { @by_slot.get(slot) == id } else { not @by_slot.has(id) }
}

// Whether the ids before `end` ascend within each part.
pub spec fn parts_ascend(ids: [Int], end: Int) -> Bool {
  end <= ids.size and every later in 0..end {
    every earlier in later / documents_per_part * documents_per_part..later {
      ids[earlier] <= ids[later]
    }
  }
}

// Whether each of the slots has one of the ids, and each id that's here is at one of the slots.
pub spec fn Ids.are_slots_of(self, ids: [Int], slots: [Slot]) -> Bool {
  (every slot in slots { slot < @by_slot.size and ids.has(@by_slot[slot]) }) and every id in ids {
    not @by_slot.has(id) or any slot in slots { @by_slot[slot] == id }
  }
}
