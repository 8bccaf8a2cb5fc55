// What a search reads: the whole index as it stood at one moment.
import ./live_segment { LiveSegment }
import ./postings { Slot }
import ./segment { Document, Segment }
import ./words

// A counted reference to one set of segments. It's cheap to copy, any thread can read it without a
// lock, and its segments stay in memory until the last copy is dropped.
pub type View { segments: Frozen<List<LiveSegment>> }

internal fn View.of(take segments: Frozen<List<LiveSegment>>) -> View { View { segments } }

internal fn View.live_segments(self) -> [LiveSegment] { @segments.value }

// Returns the documents that have every word of the query, in order of id. Case, accents and
// punctuation are ignored, and a query with no words finds nothing. To get a page at a time, which
// is much quicker for common words, pass a `limit`, and the last page's last id as `after`.
pub fn View.search(self, query: Str, limit: Size? = none, after: Int? = none) -> List<Document> {
  from self

  wanted = words.split(query)
  var page = Page { limit: limit else @document_count() }
  for live in @segments {
    for slot in live.matching(wanted) {
      id = live.segment.ids.id(slot)
      if after is some(last) and id <= last { continue }
      page.offer(Hit { id, segment: live.segment.value, slot })
    }
  }

  page.trim()
  page.hits.map(hit => hit.segment.document(hit.slot))
}

// Returns how many documents `search` would find, without fetching them.
pub fn View.count(self, query: Str) -> Int {
  wanted = words.split(query)
  @segments.sum(live => live.matching(wanted).size)
}

// Returns the text of the document with this id.
pub simd fn View.get(self, id: Int) -> Str? {
  for live in @segments { live.segment.ids.prefetch(id) }
  for live in @segments {
    if live.get(id) is some(text) { return text }
  }

  none
}

// Returns every document, in order of id.
pub fn View.documents(self) -> List<Document> {
  var found = List<Document>()
  for live in @segments { found.append(live.documents()) }
  found.sort_by_int(document => document.id)
  found
}

pub fn View.document_count(self) -> Int { @segments.sum(live => live.live_count) }

pub fn View.segment_count(self) -> Size { @segments.size }

// A match whose text hasn't been fetched, since that costs a cache miss.
type Hit { id: Int, segment: read Segment, slot: Slot }

// Collects the hits with the lowest ids. Once it has enough, most others fail one comparison.
type Page { limit: Size, hits: List<Hit> = [], highest_wanted: Int = Int.max_value() }

fn Page.offer(edit self, hit: Hit) {
  from hit

  if hit.id > @highest_wanted { return }
  @hits.push(hit)
  if @hits.size > 2 * @limit { @trim() }
}

fn Page.trim(edit self) {
  @hits.sort_by_int(hit => hit.id)
  if @hits.get(@limit) is some(first_dropped) { @highest_wanted = first_dropped.id }
  @hits.truncate(@limit)
}
