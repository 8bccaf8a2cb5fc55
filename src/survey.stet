// What the word index can tell about a ranked query, without reading any text.
import bitset { BitSet }
import ./bitmaps
import ./lexicon { Place, documents_per_part }
import ./live_segment { LiveSegment }
import ./lookup
import ./ranked_query { RankedQuery, WordNumber }

pub data Survey {
  // For each word of a wanted term, how many live documents have it.
  document_counts: List<Int>,
  // For each segment, the slots of the documents that have the words that a match needs. They may
  // be deleted, have a phrase's words apart, or have an excluded term.
  candidates: List<BitSet>,
}

pub fn Survey.of(segments: [LiveSegment], query: RankedQuery) -> Survey {
  var document_counts = List.filled(query.words.size, 0)
  candidates = segments.map(live => {
    var slots = BitSet.new()
    for number in 0..live.segment.postings.parts.size {
      (places, counts) = survey_part(live, number, query)
      for place in places { slots.add(number * documents_per_part + place) }
      for word, count in counts { document_counts[word] += count }
    }

    slots
  })

  Survey { document_counts, candidates }
}

// Returns one part's candidates, and its share of the document counts.
fn survey_part(live: LiveSegment, number: Int, query: RankedQuery) -> (List<Place>, List<Int>) {
  base = number * documents_per_part
  (size, deleted) = (live.segment.ids.of_part(base).size, live.deleted_in_part(base))

  var counts = List.filled(query.words.size, 0), places = List<Place>()
  candidates = combine(query, size, word => {
    found =
      lookup.documents_with(query.words.key_at(word), live.segment.postings.parts[number], size)
    counts[word] = bitmaps.count_without(found, deleted)
    found
  })

  bitmaps.append_places(candidates, 0, edit places)
  (places, counts)
}

// Returns a bitmap of the documents that have all the words of an alternative in each wanted list.
fn combine(
  query: RankedQuery,
  size: Size,
  documents_with: fn(WordNumber) -> List<u64>,
) -> List<u64> {
  if query.wanted.is_empty() { return [] }

  var candidates = List.filled(size.ceil_div(64), u64.max_value())
  for alternatives in query.wanted {
    var with_any_term = List.filled(candidates.size, u64(0))
    for term in alternatives {
      var with_all_words = copy candidates
      for word in Set.of(query.terms.key_at(term)) {
        bitmaps.intersect(edit with_all_words, documents_with(word))
      }

      bitmaps.unite(edit with_any_term, with_all_words)
    }

    candidates = with_any_term
  }

  candidates
}
