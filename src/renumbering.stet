// Where a merge puts the documents of one lexicon.
import ./lexicon { Place }

// The documents that are kept stay in order, and take the places from `first` on.
pub type Renumbering {
  pub readonly first: Int,
  pub readonly kept_count: Int,
  moves: List<u32>,  // Each is a new place, plus `kept` if the document is kept.
}

const kept = 1 << 16

pub fn Renumbering.new(size: Size, first: Int, is_kept: fn(Int) -> Bool) -> Renumbering {
  var next = first
  moves = List.filled_by(size, place => {
    if not is_kept(place) { return u32(0) }
    next += 1
    u32(kept + next - 1)
  })

  Renumbering { first, kept_count: next - first, moves }
}

pub fn Renumbering.keeps_all(self) -> Bool { @kept_count == @moves.size }

// Writes the new places of the documents that are kept to `out`. For each position in `places`, and
// for its end, sets `kept_before` to how many were written before it.
pub fn Renumbering.filter(self, places: [Place], edit out: [Place], edit kept_before: [Int]) {
  require kept_before.size == places.size + 1

  // It writes every place and advances only past those kept, since a branch would be mispredicted.
  var count = 0
  for at, place in places {
    move = @moves[place]
    kept_before[at] = count
    out[count] = Place.wrap(move)
    count += move >> 16
  }

  kept_before[places.size] = count
}
