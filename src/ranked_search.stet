// Finds and scores the matches of a ranked query. The word index proposes candidates, and each
// one's own text decides.
import bitset { BitSet }
import ./bm25 { Collection, Scorer }
import ./live_segment { LiveSegment, have_one_version, hold, versions }
import ./ranked_query { RankedQuery }
import ./ranking { Hit }
import ./survey { Survey }
import ./tally { Tally }

// Returns every match, in no set order.
pub fn matches(segments: [LiveSegment], query: RankedQuery) -> List<Hit> {
  from segments
  claim every hit in result { hold(segments, hit.id, hit.text) }
  claim if have_one_version(segments) { result.all_distinct(hit => hit.id) }

  surveyed = Survey.of(segments, query)
  scorer = Scorer.new(query, collection_of(segments), surveyed.document_counts)
  var tally = Tally.new(query), hits = List<Hit>()
  for at, live in segments {
    invariant every hit in hits {
      hold(segments, hit.id, hit.text) and versions(segments[..at], hit.id) > 0
    }

    invariant if have_one_version(segments) { hits.all_distinct(hit => hit.id) }

    prove every hit in hits {
      if live.has(hit.id) { versions(segments, hit.id) >= 2 }
    }

    hits.append(matches_among(surveyed.candidates[at], live, query, scorer, edit tally))
  }

  hits
}

fn matches_among(
  candidates: BitSet,
  live: LiveSegment,
  query: RankedQuery,
  scorer: Scorer,
  edit tally: Tally,
) -> List<Hit> {
  from live
  claim every hit in result { live.holds(hit.id, hit.text) }
  claim if live.has_distinct_ids() { result.all_distinct(hit => hit.id) }

  slots = candidates.list()
  var hits = List<Hit>()
  for at, slot in slots {
    invariant every hit in hits {
      live.holds(hit.id, hit.text)
        and any earlier in 0..at { live.segment.ids.by_slot.get(slots[earlier]) == hit.id }
    }

    invariant if live.has_distinct_ids() { hits.all_distinct(hit => hit.id) }

    if live.deleted.has(slot) { continue }
    document = live.segment.document(slot)
    tally.count_in(document.text)
    if not query.is_met_by(tally.counts) { continue }
    score = scorer.score(tally, live.segment.length(slot))
    hits.push(Hit { id: document.id, text: document.text, score })
  }

  hits
}

fn collection_of(segments: [LiveSegment]) -> Collection {
  Collection {
    document_count: segments.sum(live => live.live_count),
    word_count: segments.sum(live => live.live_words),
  }
}
