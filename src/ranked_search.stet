// Finds and scores the matches of a ranked query. The word index proposes candidates, and each
// one's own text decides.
import ./bm25 { Collection, Scorer }
import ./live_segment { LiveSegment }
import ./ranked_query { RankedQuery }
import ./ranking { Hit }
import ./survey { Survey }
import ./tally { Tally }

// Returns every match, in no set order.
pub fn matches(segments: [LiveSegment], query: RankedQuery) -> List<Hit> {
  from segments

  surveyed = Survey.of(segments, query)
  scorer = Scorer.new(query, collection_of(segments), surveyed.document_counts)
  var tally = Tally.new(query), hits = List<Hit>()
  for at, live in segments {
    for slot in surveyed.candidates[at].list() {
      if live.deleted.has(slot) { continue }
      document = live.segment.document(slot)
      tally.count_in(document.text)
      if not query.is_met_by(tally.counts) { continue }
      score = scorer.score(tally, live.segment.length(slot))
      hits.push(Hit { id: document.id, text: document.text, score })
    }
  }

  hits
}

fn collection_of(segments: [LiveSegment]) -> Collection {
  Collection {
    document_count: segments.sum(live => live.live_count),
    word_count: segments.sum(live => live.live_words),
  }
}
