// Where a merge puts the documents of one lexicon.
import ./bitmaps { Packer }
import ./lexicon { Place }

// The documents that are kept stay in order, and take the places from `first` on.
pub type Renumbering {
  pub readonly first: Int,
  pub readonly kept_count: Int,
  moves: List<u32>,       // Each is a new place, plus `kept` if the document is kept.
  packers: List<Packer>,  // One for each 64 documents.
}

const kept = 1 << 16

pub simd fn Renumbering.new(size: Size, first: Int, is_kept: fn(Int) -> Bool) -> Renumbering {
  var next = first, moves = List.filled(size, u32(0)), packers = List<Packer>()
  packers.reserve_exact(size.ceil_div(64))
  for base in 0..size by 64 {
    var bits: u64 = 0
    for place in base..min(base + 64, size) {
      keeps = is_kept(place)
      moves[place] = if keeps { u32(kept + next) } else { 0 }
      bits |= u64(keeps) << (place - base)
      next += Int(keeps)
    }

    packers.push(Packer.new(bits))
  }

  Renumbering { first, kept_count: next - first, moves, packers }
}

pub fn Renumbering.keeps_all(self) -> Bool { @kept_count == @moves.size }

// Writes the new places of the documents that are kept to `out`. For each position in `places`, and
// for its end, sets `kept_before` to how many were written before it.
pub fn Renumbering.filter(self, places: [Place], edit out: [Place], edit kept_before: [Int]) {
  require kept_before.size == places.size + 1

  // It writes every place and advances only past those kept, since a branch would be mispredicted.
  var count = 0
  for at, place in places {
    move = @moves[place]
    kept_before[at] = count
    out[count] = Place.wrap(move)
    count += move >> 16
  }

  kept_before[places.size] = count
}

// Sets the bits of the kept documents' new places in `out`, which needs two numbers to spare.
pub simd fn Renumbering.add_bitmap(self, bitmap: [u64], edit out: [u64]) {
  require bitmap.size == @packers.size

  var next = @first
  for at, packer in @packers {
    bits = if packer.kept == u64.max_value() { bitmap[at] } else { packer.pack(bitmap[at]) }
    out[next >> 6] |= bits <<% (next & 63)
    out[(next >> 6) + 1] |= (bits >> 1) >> (63 - (next & 63))
    next += packer.kept.count_ones()
  }
}
