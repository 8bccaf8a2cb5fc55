// Finds the documents of one part that are in all of some rows. The rows are in the order that
// `sort` gives, and there's at least one.
import masks
import ./bitmaps
import ./lexicon { Place, Row, most_documents }

// Up to this many documents are each looked for in a list, a vector at a time. With more, it's
// quicker to mark them in a bitmap and read the list once.
const most_scans = 16

// Keeps its buffers from one part to the next.
pub type Finder {
  pub places: List<Place> = [],  // What `find` found, in no set order.
  others: List<Place> = [],
  marks: List<u64> = [],  // All zero between calls.
}

pub fn Finder.new() -> Finder { Finder {} }

// Puts the lists before the bitmaps, and the rarest of each first.
pub inline fn sort(edit rows: [Row]) {
  rows.sort_by(row => row.count + (Int(row.list.is_empty()) << 32))
}

// Finds the documents whose places are in `start..end`, of the part's `size`.
pub simd fn Finder.find(edit self, rows: [Row], start: Int, end: Int, size: Int) {
  require 0 <= start < end <= size <= most_documents

  if rows[0].list.is_empty() {
    @places.clear()
    var bits = shared_bits(rows, start / 64, end.ceil_div(64))
    bits[0] &= u64.max_value() <<% (start % 64)
    bits[bits.size - 1] &= u64.max_value() >> (63 - (end - 1) % 64)
    bitmaps.each_place(bits, offset => @places.push(Place(start / 64 * 64 + offset)))
    return
  }

  select(rows[0].list, start, end, size, edit @places)
  for row in rows[1..] {
    if @places.is_empty() { return }
    if row.list.is_empty() {
      retain(edit @places, place => bitmaps.has(row.bitmap, place))
    } else if @places.size <= most_scans {
      retain(edit @places, place => list_has(row.list, place))
    } else {
      select(row.list, start, end, size, edit @others)
      @marks.grow_to(most_documents / 64, 0)
      edit marks = @marks[..most_documents / 64]
      bitmaps.add_all(edit marks, @places)
      retain(edit @others, place => bitmaps.has(marks, place))
      for place in @places { marks[place / 64] = 0 }
      swap(edit @places, edit @others)
    }
  }
}

// Counts the documents that aren't in `deleted`, which is a bitmap that may end early.
pub simd fn Finder.count(edit self, rows: [Row], deleted: [u64], size: Int) -> Int {
  if rows[0].list.is_empty() {
    var bits = shared_bits(rows, 0, rows[0].bitmap.size)
    edit covered = bits[..deleted.size]
    for at, gone in deleted { covered[at] &= ~gone }
    return bitmaps.count(bits)
  }

  @find(rows, 0, size, size)
  @places.count(place => place >= 64 * deleted.size or not bitmaps.has(deleted, place))
}

inline fn shared_bits(rows: [Row], start: Int, end: Int) -> List<u64> {
  var bits = copy rows[0].bitmap[start..end]
  for row in rows[1..] {
    others = row.bitmap[start..start + bits.size]
    for at, edit shared in bits { shared &= others[at] }
  }

  bits
}

// Sets `out` to the places in `start..end`.
inline fn select(list: [Place], start: Int, end: Int, size: Int, edit out: List<Place>) {
  (first, span) = (Place(start), Place(end - 1 - start))
  out.clear()
  if list.size < 32 or (end - start) * 8 > size {
    out.extend(list)
    if end - start < size { retain(edit out, place => place -% first <= span) }
    return
  }

  for at in 0..list.size by 32 {
    base = min(at, list.size - 32)  // The last block overlaps the one before.
    block = list[base..base + 32]
    var inside = u64(masks.bitmask_x32(lane => block[lane] -% first <= span)) >> (at - base)
    while inside != 0 {
      out.push(list[at + masks.first_set_bit(inside)])
      inside = masks.clear_first_set_bit(inside)
    }
  }
}

inline fn list_has(list: [Place], wanted: Place) -> Bool {
  if list.size < 16 { return list.has(wanted) }
  var found = [u16(0); 16]
  for at in 0..list.size by 16 {
    base = min(at, list.size - 16)
    block = list[base..base + 16]
    for lane in 0..16 {
      found[lane] |= if block[lane] == wanted { 0xffff } else { 0 }
    }
  }

  masks.bitmask_x16(lane => found[lane] != 0) != 0
}

// List's `retain` would mispredict a branch at most items.
pub inline fn retain(edit places: List<Place>, is_kept: fn(Place) -> Bool) {
  var kept = 0
  for at in 0..places.size {
    place = places[at]
    places[kept] = place
    kept += Int(is_kept(place))
  }

  places.truncate(kept)
}
