// Sets of places with a bit for each, which is how a common word's documents are kept.
import masks
import ./lexicon { Place }

pub inline fn has(bitmap: [u64], place: Place) -> Bool {
  ((bitmap[place >> 6] >> (place & 63)) & 1) == 1
}

pub inline fn add_all(edit bitmap: [u64], places: [Place]) {
  for place in places { bitmap[place >> 6] |= u64(1) << (place & 63) }
}

pub inline fn count(bitmap: [u64]) -> Int { bitmap.sum(bits => bits.count_ones()) }

// Calls `visit` with each place, in order.
pub inline fn each_place(bitmap: [u64], visit: fn(Place)) {
  for at, bits in bitmap {
    var left = bits
    while left != 0 {
      visit(Place(64 * at + masks.first_set_bit(left)))
      left = masks.clear_first_set_bit(left)
    }
  }
}

// Packs some of a number's bits together at its low end, in six steps that each move bits twice as
// far as the one before. This is "compress" from Hacker's Delight.
pub type Packer { pub readonly kept: u64, steps: [u64; 6] }

pub fn Packer.new(kept: u64) -> Packer {
  var steps = [u64(0); 6], left = kept, gaps = ~kept <<% 1
  for step in 0..6 {
    var odd = gaps  // Whether each bit has an odd number of gaps below it.
    for power in 0..6 { odd ^= odd <<% (1 << power) }
    steps[step] = odd & left
    left = (left ^ steps[step]) | (steps[step] >> (1 << step))
    gaps &= ~odd
  }

  Packer { kept, steps }
}

pub inline fn Packer.pack(self, bits: u64) -> u64 {
  var packed = bits & @kept
  for step in 0..6 {
    moving = packed & @steps[step]
    packed = (packed ^ moving) | (moving >> (1 << step))
  }

  packed
}
