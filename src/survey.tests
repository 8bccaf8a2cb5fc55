import ./ranked_query
import ./segment { Segment }

// Both segments have these cards, and the second has lost its first.
fn surveyed(query: Str) -> (List<Int>, List<Size>) {
  texts = ["carbon tax", "tax taxes carbon", "carbon levy", "levy", "..."]
  segment = Frozen.of(Segment.of([1, 2, 3, 4, 5], texts.map(text => Frozen.of(Text(text)))))
  var segments = [LiveSegment.new(0, segment), LiveSegment.new(1, segment)]
  segments[1].delete([0])
  found = Survey.of(segments, ranked_query.parse(query))
  (found.document_counts, found.candidates[0].list())
}

test "only the documents that have the wanted words are candidates, and only live ones count" {
  expect surveyed("tax*") == ([3], [0, 1])
  expect surveyed("carbon-levy") == ([5, 4], [2])
  expect surveyed("carbon taxes OR levy") == ([5, 2, 4], [1, 2])
  expect surveyed("dividend carbon") == ([0, 5], [])
  expect surveyed("-carbon").1.is_empty()
}
