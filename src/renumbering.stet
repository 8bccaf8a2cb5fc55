// Where a merge puts the documents of one lexicon.
import masks
import ./lexicon { Place, documents_per_part }

pub type Renumbering {
  pub readonly kept_count: Int,
  pub readonly keeps_all: Bool,
  moves: List<Move>,  // This is padded to whole blocks of 64.
}

// A new place, or `left_out`.
type Move = u32 where it <= documents_per_part

const left_out: Move = documents_per_part

pub inline fn Renumbering.new(size: Size, new_place: fn(Int) -> Place?) -> Renumbering {
  var moves = List.filled(size.round_up(64), left_out)
  for place in 0..size {
    moves[place] = if new_place(place) is some(to) { to } else { left_out }
  }

  kept_count = moves.count(move => move != left_out)
  Renumbering { kept_count, keeps_all: kept_count == size, moves }
}

pub fn Renumbering.new_place(self, place: Place) -> Place? { Place.of(@moves[place]) }

// Writes the new places to `out`, if all are kept.
pub simd fn Renumbering.map(self, places: [Place], edit out: [Place]) {
  require out.size == places.size

  each_ahead(places, at => { out[at] = Place(@moves[places[at]]) })
}

// Calls `visit` with each position, in an unrolled loop that also starts loading what comes after
// `places`, since that's what the merge will ask for next.
inline fn each_ahead(places: [Place], visit: fn(Int)) {
  var at = 0
  while at + 16 <= places.size {
    places.prefetch(at + 1024)
    for lane in 0..16 { visit(at + lane) }
    at += 16
  }

  for last in at..places.size { visit(last) }
}

// Writes the new places of the documents that are kept to `out`. For each position in `places`, and
// for its end, sets `kept_before` to how many were written before it.
pub fn Renumbering.filter(self, places: [Place], edit out: [Place], edit kept_before: [Int]) {
  require out.size == places.size, kept_before.size == places.size + 1

  // It writes every place and advances only past those kept, since a branch would be mispredicted.
  var count = 0
  each_ahead(places, at => {
    move = @moves[places[at]]
    kept_before[at] = count
    out[count] = Place.wrap(move)  // What `left_out` wraps to is written over.
    count += Int(move < left_out)
  })

  kept_before[places.size] = count
}

// Sets the mark at each document's new place. The last mark is for those that are left out.
pub simd fn Renumbering.mark(self, bitmap: [u64], edit marks: [u8]) {
  require marks.size == documents_per_part + 1

  for at, bits in bitmap {
    if bits == 0 { continue }
    moves = @moves.chunk(at, 64)

    // Eight are marked at a time, with the last one over again, so the branch is easy to predict.
    last = u64(1) << (bits.bit_width() - 1)
    var left = bits
    while left != 0 {
      for _ in 0..8 {
        marks[moves[masks.first_set_bit(left | last)]] = 1
        left = masks.clear_first_set_bit(left)
      }
    }
  }
}
