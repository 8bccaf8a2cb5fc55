// The order of a ranked search's matches, and how they're cut into pages.

// The text is borrowed from the view.
pub data Hit { id: Int, text: Str, score: F64 }

// A place in the order, which needn't be any document's.
pub data Rank { score: F64, id: Int }

// `total` counts every match, on this page or not.
pub data Page { hits: List<Hit>, total: Size }

pub fn Hit.rank(self) -> Rank { Rank { score: @score, id: @id } }

fn Rank.is_before(self, other: Rank) -> Bool {
  @score > other.score or (@score == other.score and @id < other.id)
}

// Returns the best `limit` of the matches that rank after `after`.
pub fn page(take matches: List<Hit>, limit: Size?, after: Rank?) -> Page {
  spec all = old matches

  claim result.total == all.size
  claim if limit is some(most) { result.hits.size <= most }
  claim every hit in result.hits {
    is_after(hit, after) and any other in all { identical(hit, other) }
  }

  claim if all.all_distinct(hit => hit.id) { result.hits.all_distinct(hit => hit.id) }
  claim if have_scores(all) { are_in_order(result.hits) }

  // A match is only left out if the page is full, and then it doesn't rank before any that's there.
  claim if have_scores(all) {
    every other in all {
      not is_after(other, after)
        or (any hit in result.hits { identical(hit, other) })
        or (limit == result.hits.size and every hit in result.hits { not outranks(other, hit) })
    }
  }

  total = matches.size
  if after is some(last) { matches.retain(hit => last.is_before(hit.rank())) }
  matches.sort_with((a, b) => a.rank().is_before(b.rank()))
  matches.truncate(limit else total)
  matches.shrink_to_fit()  // A page that's kept mustn't hold room for every match.
  Page { hits: matches, total }
}

spec fn outranks(hit: Hit, other: Hit) -> Bool {
  if hit.score == other.score { hit.id < other.id } else { hit.score > other.score }
}

pub spec fn is_after(hit: Hit, after: Rank?) -> Bool {
  last = after else return true
  if hit.score == last.score { hit.id > last.id } else { hit.score < last.score }
}

spec fn have_scores(hits: [Hit]) -> Bool {
  every hit in hits { not hit.score.is_nan() }
}

spec fn are_in_order(hits: [Hit]) -> Bool {
  every later, hit in hits {
    every earlier in 0..later { not outranks(hit, hits[earlier]) }
  }
}
