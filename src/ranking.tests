fn hits_of(scores: [(Int, F64)]) -> List<Hit> {
  scores.map(((id, score)) => Hit { id, text: "card", score })
}

fn ids_after(score: F64, id: Int) -> List<Int> {
  found = page(hits_of([(6, 1.0), (5, 0.5), (-1, 1.0), (2, 3.0)]), none, Rank { score, id })
  expect found.total == 4
  found.hits.map(hit => hit.id)
}

test "a page starts after any pair, whether or not a match has it" {
  expect ids_after(F64.infinity(), 0) == [2, -1, 6, 5]
  expect ids_after(1.0, Int.min_value()) == [-1, 6, 5] and ids_after(1.0, -1) == [6, 5]
  expect ids_after(1.0, Int.max_value()) == [5] and ids_after(0.7, 2) == [5]
  expect ids_after(each(0.5, 0.0, -1.0, 0.0 / 0.0), 5).is_empty()
}

test "pages of any size give each match once, though many tie" (scores: List<u8>) {
  matches = hits_of(List.filled_by(scores.size, at => (-at, F64(scores[at] % 3))))
  limit = each(1, 3, 1 << 56)
  var seen = List<Rank>()
  for _ in 0..=scores.size {
    found = page(matches, limit, seen.last())
    expect found.total == scores.size and found.hits.size == min(limit, scores.size - seen.size)
    seen.append(found.hits.map(hit => hit.rank()))
  }

  expect seen == matches.map(hit => hit.rank()).sorted_by(rank => (-rank.score, rank.id))
}
