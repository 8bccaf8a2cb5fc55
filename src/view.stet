// What a search reads: the whole index as it stood at one moment.
import ./live_segment { LiveSegment, have_one_version, hold }
import ./query { search_words }
import ./ranked_query { QueryError }
import ./ranked_search
import ./ranking { Page, Rank }
import ./search
import ./segment { Document }

// A counted reference to one set of segments. It's cheap to copy, any thread can read it without a
// lock, and its segments stay in memory until the last copy is dropped.
pub type View { segments: Frozen<List<LiveSegment>> }

internal fn View.of(take segments: Frozen<List<LiveSegment>>) -> View { View { segments } }

// Returns what every index shows at first.
pub fn empty() -> View { View.of(Frozen.of([])) }

internal fn View.live_segments(self) -> [LiveSegment] { @segments.value }

// Returns the documents that have every word of the query, in order of id. Case, accents and
// punctuation are ignored, and a query with no words finds nothing. To get a page at a time, which
// is much quicker for common words, pass a `limit`, and the last page's last id as `after`.
pub fn View.search(self, query: Str, limit: Size? = none, after: Int? = none) -> List<Document> {
  from self
  claim every document in result { @holds(document.id, document.text) }
  claim result.is_sorted_by(document => document.id)
  claim if limit is some(most) { result.size <= most }

  search.page(@segments, search_words(query), limit else @document_count(), after)
}

// Returns how many documents `search` would find, without fetching them.
pub fn View.count(self, query: Str) -> Int { search.count(@segments, search_words(query)) }

// Returns the best matches first, by BM25, with equal scores in order of id. The query may have
// "phrases", prefixes*, OR and -exclusions, as README.md describes. To get a page at a time, pass a
// `limit`, and the `rank()` of the last page's last hit as `after`.
pub fn View.ranked_search(self, query: Str, limit: Size? = none, after: Rank? = none) -> Page
    fails QueryError {
  from self
  claim if succeeds {
    every hit in result.hits { @holds(hit.id, hit.text) and ranking.is_after(hit, after) }
  }

  claim if succeeds and @has_one_version() { result.hits.all_distinct(hit => hit.id) }
  claim if succeeds and limit is some(most) { result.hits.size <= most }

  ranking.page(ranked_search.matches(@segments, ranked_query.parse(query)), limit, after)
}

// Returns the text of the document with this id.
pub simd fn View.get(self, id: Int) -> Str? {
  claim if @has_one_version() {
    every text: Text { (result == text) == @holds(id, text) }
  }

  proof live_segment.one_version_has_one_text(@segments, id)
  for live in @segments { live.segment.ids.prefetch(id) }
  for live in @segments {
    if live.get(id) is some(text) { return text }
  }

  none
}

// Returns every document, in order of id.
pub fn View.documents(self) -> List<Document> {
  var found = List<Document>()
  for live in @segments { found.append(live.documents()) }
  found.sort_by_int(document => document.id)
  found
}

pub fn View.document_count(self) -> Int { @segments.sum(live => live.live_count) }

pub fn View.segment_count(self) -> Size { @segments.size }

// Whether the view has a document with this id and this text.
pub spec fn View.holds(self, id: Int, text: [u8]) -> Bool { hold(@segments, id, text) }

// Whether it has no two documents with the same id.
pub spec fn View.has_one_version(self) -> Bool { have_one_version(@segments) }

// Whether its live documents are at least half of each segment's size.
pub spec fn View.is_compact(self) -> Bool {
  every live in @segments { live.segment.bytes <= 2 * live.live_bytes }
}
