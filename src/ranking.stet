// The order of a ranked search's matches, and how they're cut into pages.

// The text is borrowed from the view.
pub data Hit { id: Int, text: Str, score: F64 }

// A place in the order, which needn't be any document's.
pub data Rank { score: F64, id: Int }

// `total` counts every match, on this page or not.
pub data Page { hits: List<Hit>, total: Size }

pub fn Hit.rank(self) -> Rank { Rank { score: @score, id: @id } }

fn Rank.is_before(self, other: Rank) -> Bool {
  @score > other.score or (@score == other.score and @id < other.id)
}

// Returns the best `limit` of the matches that rank after `after`.
pub fn page(take matches: List<Hit>, limit: Size?, after: Rank?) -> Page {
  total = matches.size
  if after is some(last) { matches.retain(hit => last.is_before(hit.rank())) }
  matches.sort_with((a, b) => a.rank().is_before(b.rank()))
  matches.truncate(limit else total)
  matches.shrink_to_fit()  // A page that's kept mustn't hold room for every match.
  Page { hits: matches, total }
}
