// Sets of places with a bit for each, which is how a common word's documents are kept.
import masks
import ./lexicon { Place }

pub inline fn has(bitmap: [u64], place: Place) -> Bool {
  claim result == holds(bitmap, place)

  ((bitmap[place >> 6] >> (place & 63)) & 1) == 1
}

pub inline fn add_all(edit bitmap: [u64], places: [Place]) {
  claim every place: Place {
    holds(bitmap, place) == (holds(old bitmap, place) or places.has(place))
  }

  claim every at, bits in bitmap {
    bits == (old bitmap)[at] or any place in places { place / 64 == at }
  }

  for place in places { bitmap[place >> 6] |= u64(1) << (place & 63) }
}

pub inline fn unite(edit bitmap: [u64], other: [u64]) {
  require other.size == bitmap.size

  for at, edit bits in bitmap { bits |= other[at] }
}

pub inline fn intersect(edit bitmap: [u64], other: [u64]) {
  require other.size == bitmap.size

  for at, edit bits in bitmap { bits &= other[at] }
}

pub inline fn count(bitmap: [u64]) -> Int { bitmap.sum(bits => bits.count_ones()) }

// Counts the places that aren't in `other`, which may be of any size.
pub inline fn count_without(bitmap: [u64], other: [u64]) -> Int {
  var total = count(bitmap)
  for at, bits in other.first_items(bitmap.size) { total -= (bitmap[at] & bits).count_ones() }
  total
}

// Appends each place in order, with `base` added to it.
pub inline fn append_places(bitmap: [u64], base: Int, edit out: List<Place>) {
  claim every place: Place {
    out.count_of(place) == (old out).count_of(place) + Int(holds(bitmap, place - base))
  }

  for at, bits in bitmap {
    var left = bits
    while left != 0 {
      invariant every bit in 0..64 { has_bit(bits, bit) or not has_bit(left, bit) }
      invariant every place: Place {
        bit = place - base - 64 * at
        out.count_of(place)
          == (old out).count_of(place)
            + Int(holds(bitmap, place - base) and bit < 64 and not has_bit(left, bit))
      }

      out.push(Place(base + 64 * at + masks.first_set_bit(left)))
      left = masks.clear_first_set_bit(left)
    }
  }
}

// `has`, for any number. A bitmap has no places past its end.
pub spec fn holds(bitmap: [u64], place: Int) -> Bool {
  0 <= place < 64 * bitmap.size and has_bit(bitmap[place / 64], place % 64)
}
