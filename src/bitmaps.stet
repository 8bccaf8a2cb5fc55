// Sets of places with a bit for each, which is how a common word's documents are kept.
import masks
import ./lexicon { Place }

pub inline fn has(bitmap: [u64], place: Place) -> Bool {
  ((bitmap[place >> 6] >> (place & 63)) & 1) == 1
}

pub inline fn add_all(edit bitmap: [u64], places: [Place]) {
  for place in places { bitmap[place >> 6] |= u64(1) << (place & 63) }
}

pub inline fn count(bitmap: [u64]) -> Int { bitmap.sum(bits => bits.count_ones()) }

// Calls `visit` with each place, in order.
pub inline fn each_place(bitmap: [u64], visit: fn(Place)) {
  for at, bits in bitmap {
    var left = bits
    while left != 0 {
      visit(Place(64 * at + masks.first_set_bit(left)))
      left = masks.clear_first_set_bit(left)
    }
  }
}
