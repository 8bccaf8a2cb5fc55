// Finds the documents of one part that are in all of some rows. The rows are in the order that
// `sort` gives, and there's at least one. No filter here branches on whether a document passes.
import ./ascending
import ./bitmaps
import ./lexicon { Place, Row }

// Puts the lists before the bitmaps, and the rarest of each first.
pub fn sort(edit rows: [Row]) {
  rows.sort_by(row => row.count + (Int(row.list.is_empty()) << 32))
}

// Sets `places` to the documents that are also wanted, in ascending order. `is_wanted` is asked
// before any bitmap is probed, since each probe is likely to miss the cache.
pub inline fn find_all(rows: [Row], edit places: List<Place>, is_wanted: fn(Place) -> Bool) {
  places.clear()
  if rows[0].list.is_empty() {
    bitmaps.each_place(shared_bits(rows), place => places.push(place))
    retain(edit places, is_wanted)
    return
  }

  places.extend(rows[0].list)
  for row in rows[1..] {
    if not row.list.is_empty() { ascending.retain_shared(edit places, row.list) }
  }

  retain(edit places, is_wanted)
  retain_in_bitmaps(edit places, rows)
}

// Keeps the places that are in every row. It suits a few places, which may be in any order.
pub simd fn retain_found(edit places: List<Place>, rows: [Row]) {
  retain_in_bitmaps(edit places, rows)
  for row in rows {
    if not row.list.is_empty() { retain(edit places, place => ascending.has(row.list, place)) }
  }
}

// Counts the documents that aren't in `deleted`, which is a bitmap that may end early.
pub simd fn count(rows: [Row], deleted: [u64], edit scratch: List<Place>) -> Int {
  if rows[0].list.is_empty() {
    var bits = shared_bits(rows)
    edit covered = bits[..deleted.size]
    for at, gone in deleted { covered[at] &= ~gone }
    return bitmaps.count(bits)
  }

  find_all(rows, edit scratch, _ => true)
  covered = scratch[..scratch.partition_point(place => place < 64 * deleted.size)]
  scratch.size - covered.sum(place => Int(bitmaps.has(deleted, place)))
}

inline fn shared_bits(rows: [Row]) -> List<u64> {
  var bits = copy rows[0].bitmap
  for row in rows[1..] {
    others = row.bitmap[..bits.size]
    for at, edit shared in bits { shared &= others[at] }
  }

  bits
}

inline fn retain_in_bitmaps(edit places: List<Place>, rows: [Row]) {
  for row in rows {
    if not row.bitmap.is_empty() { retain(edit places, place => bitmaps.has(row.bitmap, place)) }
  }
}

// List's `retain` would mispredict a branch at most items.
pub inline fn retain(edit numbers: List<u16>, is_kept: fn(u16) -> Bool) {
  var kept = 0
  for at in 0..numbers.size {
    number = numbers[at]
    numbers[kept] = number
    kept += Int(is_kept(number))
  }

  numbers.truncate(kept)
}
