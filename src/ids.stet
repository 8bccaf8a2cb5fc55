// A segment's ids: which slot has an id, and the order of the ids in each part. A document's *rank*
// is its position in its part's order.
import masks
import ./keyed { Keyed }
import ./lexicon { Place, most_documents }
import ./postings { Slot, no_slot }
import ./keys

const bucket_size = 16
const ids_per_bucket = 8

// Most lookups are for an id that isn't there, and those end at one comparison with a bucket's
// tags. An id whose bucket is full is left out, and is found by a binary search.
pub type Ids {
  sorted: List<Int> = [],
  places: List<Place> = [],   // By rank.
  ranks: List<Place> = [],    // By place.
  tags: List<u16> = [],       // A few bits of an id's hash, or zero.
  positions: List<u32> = [],  // Where each tag's id is in `sorted`.
  lowest: Int = Int.max_value(),
  highest: Int = Int.min_value(),
}

// The ids must all be different. Each gets its position as its slot.
pub fn Ids.of(ids: [Int]) -> Ids {
  var result = Ids.with_room(ids.size)
  for chunk in ids.chunks(most_documents) {
    var items =
      List.filled_by(chunk.size, place => Keyed { key: keyed.key_of(chunk[place]), value: place })
    keyed.sort(edit items)
    result.add_part(items)
  }

  result.fill_buckets()
  result
}

// `new_slots` is as for `Postings.merge`, and `size` is how many documents it keeps.
pub fn Ids.merge(inputs: [read Ids], new_slots: [List<Slot>], size: Size) -> Ids {
  var parts = List.filled_by(size.ceil_div(most_documents), _ => Runs {})
  for edit runs in parts { runs.items.reserve_exact(min(size, most_documents)) }
  for at, input in inputs {
    slots = new_slots[at]
    for base in 0..slots.size by most_documents {
      for position in base..min(base + most_documents, slots.size) {
        slot = slots[base + input.places[position]]
        if slot == no_slot { continue }
        item = Keyed { key: keyed.key_of(input.sorted[position]), value: slot % most_documents }
        parts[slot / most_documents].items.push(item)
      }

      for edit runs in parts {
        if runs.bounds.last() != runs.items.size { runs.bounds.push(runs.items.size) }
      }
    }
  }

  var result = Ids.with_room(size), spare = List<Keyed>()
  for edit runs in parts {
    count = runs.items.size
    keyed.merge_runs(edit runs.items, edit runs.bounds, edit spare)
    result.add_part(runs.items[..count])
  }

  result.fill_buckets()
  result
}

type Runs { items: List<Keyed> = [], bounds: List<Int> = [0] }

fn Ids.with_room(size: Size) -> Ids {
  if size > no_slot { panic("a segment holds fewer than 2^32 documents") }
  var ids = Ids {}
  ids.sorted.reserve_exact(size)
  ids.places.reserve_exact(size)
  ids.ranks = List.filled(size, 0)
  ids
}

// Takes each document's id and place, in order of id.
fn Ids.add_part(edit self, items: [Keyed]) {
  base = @sorted.size
  for rank, item in items {
    @sorted.push(keyed.number_of(item.key))
    @places.push(Place(item.value))
    @ranks[base + item.value] = Place(rank)
  }

  @lowest = min(@lowest, @sorted[base])
  @highest = max(@highest, @sorted[@sorted.size - 1])
}

fn Ids.fill_buckets(edit self) {
  var used = List.filled(@sorted.size / ids_per_bucket + 1, u8(0))
  @tags = List.filled(used.size * bucket_size, 0)
  @positions = List.filled(@tags.size, 0)
  for position, id in @sorted {
    (bucket, tag) = @bucket_and_tag(id)
    if used[bucket] == bucket_size { continue }
    @tags[bucket * bucket_size + used[bucket]] = tag
    @positions[bucket * bucket_size + used[bucket]] = u32(position)
    used[bucket] += 1
  }
}

inline fn Ids.bucket_and_tag(self, id: Int) -> (Int, u16) {
  hash = u64.wrap(id) *% keys.golden_ratio
  (Int.wrap(hash.mul_high(u64(@tags.size / bucket_size))), u16.wrap(hash >> 24) | 1)
}

pub fn Ids.size(self) -> Size { @sorted.size }

pub fn Ids.id(self, slot: Int) -> Int { @sorted[slot.round_down(most_documents) + @ranks[slot]] }

// One part's documents. `ids` and `places` are by rank, and `ranks` is by place.
pub data Order { ids: [Int], places: [Place], ranks: [Place] }

// `base` is the part's first slot.
pub fn Ids.order(self, base: Int) -> Order {
  end = min(base + most_documents, @sorted.size)
  Order { ids: @sorted[base..end], places: @places[base..end], ranks: @ranks[base..end] }
}

// Starts loading what `slot_of` will read first.
pub inline fn Ids.prefetch(self, id: Int) { @tags.prefetch(@bucket_and_tag(id).0 * bucket_size) }

pub inline fn Ids.slot_of(self, id: Int) -> Slot? {
  (bucket, tag) = @bucket_and_tag(id)
  tags = @tags.chunk(bucket, bucket_size)
  matches = masks.bitmask_x16(lane => tags[lane] == tag)
  if (matches == 0) & (tags[bucket_size - 1] == 0) { return none }

  position = try @position_of(id, bucket * bucket_size, matches)
  Slot(position.round_down(most_documents) + @places[position])
}

fn Ids.position_of(self, id: Int, start: Int, matches: u16) -> Int? {
  var left = u64(matches)
  while left != 0 {
    position = @positions[start + masks.first_set_bit(left)]
    if @sorted[position] == id { return position }
    left = masks.clear_first_set_bit(left)
  }

  if @tags[start + bucket_size - 1] == 0 { return none }
  for base in 0..@sorted.size by most_documents {
    ids = @sorted[base..].first_items(most_documents)
    rank = ids.partition_point(other => other < id)
    if ids.get(rank) == id { return base + rank }
  }

  none
}

// Returns the slots of those of the ids that are here. The ids must ascend.
pub simd fn Ids.slots_of(self, ids: [Int]) -> List<Slot> {
  in_range = ids[ids.partition_point(id => id < @lowest)..]
  var slots = List<Slot>()
  for id in in_range[..in_range.partition_point(id => id <= @highest)] {
    if @slot_of(id) is some(slot) { slots.push(slot) }
  }

  slots
}
