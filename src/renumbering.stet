// Where a merge puts the documents of one lexicon.
import hint
import ./bitmaps
import ./lexicon { Place }

pub type Renumbering {
  pub readonly kept_count: Int,
  moves: List<u32>,  // Each is a new place, plus `kept` if the document is kept.
}

const kept = 1 << 16

pub inline fn Renumbering.new(size: Size, new_place: fn(Int) -> Place?) -> Renumbering {
  moves =
    List.filled_by(size, place => if new_place(place) is some(to) { kept + u32(to) } else { 0 })
  Renumbering { kept_count: moves.count(move => move != 0), moves }
}

pub fn Renumbering.keeps_all(self) -> Bool { @kept_count == @moves.size }

// Writes the new places to `out`, if all are kept.
pub simd fn Renumbering.map(self, places: [Place], edit out: [Place]) {
  require out.size == places.size

  for at, place in places { out[at] = Place.wrap(@moves[place]) }
}

// Writes the new places of the documents that are kept to `out`. For each position in `places`, and
// for its end, sets `kept_before` to how many were written before it.
pub fn Renumbering.filter(self, places: [Place], edit out: [Place], edit kept_before: [Int]) {
  require out.size == places.size, kept_before.size == places.size + 1

  hint.no_inline()

  // It writes every place and advances only past those kept, since a branch would be mispredicted.
  var count = 0
  for at, place in places {
    move = @moves[place]
    kept_before[at] = count
    out[count] = Place.wrap(move)
    count += Int(move >= kept)
  }

  kept_before[places.size] = count
}

// Sets the bit at each kept document's new place.
pub simd fn Renumbering.add_bitmap(self, bitmap: [u64], edit out: [u64]) {
  bitmaps.each_place(bitmap, place => {
    move = @moves[place]
    out[Place.wrap(move) >> 6] |= u64(move >> 16) <<% (move & 63)
  })
}
