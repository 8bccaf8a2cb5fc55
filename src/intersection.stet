// Finds the documents of one part that are in all of some rows. The rows are in the order that
// `sort` gives, and there's at least one.
import masks
import ./bitmaps
import ./lexicon { Place, Row, documents_per_part }

// Up to this many documents are each looked for in a list, a vector at a time. With more, it's
// quicker to mark them in a bitmap and read the list once.
const most_scans = 16

// Keeps its buffers from one part to the next.
pub type Finder {
  pub places: List<Place> = [],  // What `find` found, in no set order.
  others: List<Place> = [],
  marks: List<u64> = [],
}
  claim every bits in @marks { bits == 0 }

pub fn Finder.new() -> Finder { Finder {} }

// Puts the lists before the bitmaps, and the rarest of each first.
pub inline fn sort(edit rows: [Row]) {
  claim is_permutation(rows, old rows)
  claim if every row in rows { 0 <= row.count <= documents_per_part } {
    every row in rows { row.list.is_empty() or not rows[0].list.is_empty() }
  }

  rows.sort_by(row => row.count + (Int(row.list.is_empty()) << 32))
}

// Finds the documents whose places are in `start..end`, of the part's `size`.
pub simd fn Finder.find(edit self, rows: [Row], start: Int, end: Int, size: Int) {
  require 0 <= start < end <= size <= documents_per_part

  claim if are_ready(rows, size) { are_matches(@places, rows, start, end) }

  if rows[0].list.is_empty() {
    @places.clear()
    var bits = shared_bits(rows, start / 64, end.ceil_div(64))
    trim_ends(edit bits, start % 64, (end - 1) % 64)
    bitmaps.append_places(bits, start / 64 * 64, edit @places)
    return
  }

  select(rows[0].list, start, end, size, edit @places)
  for at in 1..rows.size {
    invariant if are_ready(rows, size) { are_matches(@places, rows[..at], start, end) }

    if @places.is_empty() { return }
    row = rows[at]
    if row.list.is_empty() {
      retain(edit @places, place => bitmaps.has(row.bitmap, place))
    } else if @places.size <= most_scans {
      retain(edit @places, place => list_has(row.list, place))
    } else {
      select(row.list, start, end, size, edit @others)
      @marks.grow_to(documents_per_part / 64, 0)
      retain_shared(edit @others, @places, edit @marks[..documents_per_part / 64])
      swap(edit @places, edit @others)
    }
  }
}

// Counts the documents that aren't in `deleted`, which is a bitmap that may end early.
pub simd fn Finder.count(edit self, rows: [Row], deleted: [u64], size: Int) -> Int {
  if rows[0].list.is_empty() {
    var bits = shared_bits(rows, 0, rows[0].bitmap.size)
    edit covered = bits[..deleted.size]
    for at, gone in deleted { covered[at] &= ~gone }
    return bitmaps.count(bits)
  }

  @find(rows, 0, size, size)
  @places.count(place => place >= 64 * deleted.size or not bitmaps.has(deleted, place))
}

inline fn shared_bits(rows: [Row], start: Int, end: Int) -> List<u64> {
  claim result.size == end - start and every offset in 0..64 * result.size {
    bitmaps.holds(result, offset)
      == every row in rows { bitmaps.holds(row.bitmap, 64 * start + offset) }
  }

  var bits = copy rows[0].bitmap[start..end]
  for done in 1..rows.size {
    invariant bits.size == end - start and every at, shared in bits {
      every bit in 0..64 {
        has_bit(shared, bit)
          == every row in rows[..done] { bitmaps.holds(row.bitmap, 64 * (start + at) + bit) }
      }
    }

    others = rows[done].bitmap[start..start + bits.size]
    for at, edit shared in bits { shared &= others[at] }
  }

  bits
}

// Clears the bits below `first` in the first word, and those above `last` in the last.
inline fn trim_ends(edit bits: [u64], first: Int, last: Int) {
  require 0 <= first < 64, 0 <= last < 64

  claim every place in 0..64 * bits.size {
    bitmaps.holds(bits, place)
      == (bitmaps.holds(old bits, place) and first <= place <= 64 * (bits.size - 1) + last)
  }

  bits[0] &= u64.max_value() <<% first
  bits[bits.size - 1] &= u64.max_value() >> (63 - last)
}

inline fn retain_shared(edit places: List<Place>, others: [Place], edit marks: [u64]) {
  spec was_clear = every bits in old marks { bits == 0 }

  claim if was_clear {
    every bits in marks { bits == 0 }
  }

  claim if was_clear {
    every place: Place {
      places.count_of(place) == if others.has(place) { (old places).count_of(place) } else { 0 }
    }
  }

  bitmaps.add_all(edit marks, others)
  retain(edit places, place => bitmaps.has(marks, place))
  for place in others { marks[place / 64] = 0 }
}

// Sets `out` to the places in `start..end`.
inline fn select(list: [Place], start: Int, end: Int, size: Int, edit out: List<Place>) {
  require 0 <= start < end <= size <= documents_per_part

  claim if every place in list { place < size } {
    every place: Place {
      out.count_of(place) == if start <= place < end { list.count_of(place) } else { 0 }
    }
  }

  (first, span) = (Place(start), Place(end - 1 - start))
  out.clear()
  if list.size < 32 or (end - start) * 8 > size {
    out.extend(list)
    if end - start < size { retain(edit out, place => place -% first <= span) }
    return
  }

  for at in 0..list.size by 32 {
    invariant every place: Place {
      out.count_of(place)
        == if start <= place < end { list[..min(at, list.size)].count_of(place) } else { 0 }
    }

    base = min(at, list.size - 32)  // The last block overlaps the one before.
    block = list[base..base + 32]
    var inside = u64(masks.bitmask_x32(lane => block[lane] -% first <= span)) >> (at - base)
    spec var next = at
    while inside != 0 {
      invariant at <= next <= base + 32 and every bit in 0..64 {
        has_bit(inside, bit) == (next <= at + bit < base + 32 and start <= list[at + bit] < end)
      }

      invariant every place: Place {
        out.count_of(place) == if start <= place < end { list[..next].count_of(place) } else { 0 }
      }

      proof skip_outside(list, next, at + masks.first_set_bit(inside), start, end)
      spec next = at + masks.first_set_bit(inside) + 1
      out.push(list[at + masks.first_set_bit(inside)])
      inside = masks.clear_first_set_bit(inside)
    }
  }
}

inline fn list_has(list: [Place], wanted: Place) -> Bool {
  claim result == list.has(wanted)

  if list.size < 16 { return list.has(wanted) }
  var found = [u16(0); 16]
  for at in 0..list.size by 16 {
    invariant (any lane in 0..16 { found[lane] != 0 }) == list[..min(at, list.size)].has(wanted)

    base = min(at, list.size - 16)
    block = list[base..base + 16]
    for lane in 0..16 {
      found[lane] |= if block[lane] == wanted { 0xffff } else { 0 }
    }
  }

  masks.bitmask_x16(lane => found[lane] != 0) != 0
}

// List's `retain` would mispredict a branch at most items.
pub inline fn retain(edit places: List<Place>, is_kept: fn(Place) -> Bool) {
  claim places == (old places).filter(place => is_kept(place))

  var kept = 0
  for at in 0..places.size {
    invariant 0 <= kept <= at and places[..kept] == (old places)[..at].filter(each => is_kept(each))
    invariant places[at..] == (old places)[at..]

    place = places[at]
    places[kept] = place
    kept += Int(is_kept(place))
  }

  places.truncate(kept)
}

pub spec fn is_in(row: Row, place: Int) -> Bool {
  if row.list.is_empty() {
    bitmaps.holds(row.bitmap, place)
  } else {
    any listed in row.list { listed == place }
  }
}

pub spec fn is_in_all(rows: [Row], place: Int) -> Bool {
  every row in rows { is_in(row, place) }
}

// Whether `places` has each document of `start..end` that's in all the rows, once, and no other.
pub spec fn are_matches(places: [Place], rows: [Row], start: Int, end: Int) -> Bool {
  every place: Place {
    places.count_of(place) == Int(start <= place < end and is_in_all(rows, place))
  }
}

// Whether a list comes first if there's any, and the lists have only the part's places, once each.
pub spec fn are_ready(rows: [Row], size: Int) -> Bool {
  every row in rows {
    (row.list.is_empty() or not rows[0].list.is_empty())
      and every place: Place { row.list.count_of(place) <= Int(place < size) }
  }
}

proof fn skip_outside(list: [Place], next: Int, stop: Int, start: Int, end: Int) {
  require 0 <= next <= stop < list.size, every at in next..stop { not start <= list[at] < end }

  claim every place: Place {
    if start <= place < end {
      list[..stop + 1].count_of(place) == list[..next].count_of(place) + Int(list[stop] == place)
    }
  }
}
