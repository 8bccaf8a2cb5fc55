// A segment is some documents and their word index. It never changes once it's built.
import ./ascending
import ./postings { Postings, Slot }

// What a document takes beside its text: its id in two tables, its slot, and where its text is.
pub const bytes_per_document = 28

// The text is borrowed from wherever the document is kept.
pub data Document { id: Int, text: Str }

// A batch and each segment that the document passes through share one copy of its text.
pub data StoredDocument { id: Int, text: Frozen<Text> }

pub type Segment {
  ids: List<Int> = [],
  texts: List<Frozen<Text>> = [],
  pub readonly bytes: Size = 0,  // The measure of how much there is to copy.
  sorted_ids: List<Int> = [],
  slots_of_sorted_ids: List<Slot> = [],
  pub readonly postings: Postings,
}

// The documents must have different ids.
pub fn Segment.of(take documents: List<StoredDocument>) -> Segment {
  postings = Postings.of(documents.map(document => document.text.value[..]))
  Segment.with_postings(documents, postings)
}

// Builds a segment of documents whose words have already been indexed, in this order.
pub fn Segment.with_postings(
  take documents: List<StoredDocument>,
  take postings: Postings,
) -> Segment {
  var segment = Segment { postings }
  segment.ids = documents.map(document => document.id)
  segment.texts.reserve_exact(documents.size)
  for document in take documents {
    segment.bytes += document.text.size + bytes_per_document
    segment.texts.push(take document.text)
  }

  var by_id = List.filled_by(segment.ids.size, slot => (segment.ids[slot], Slot(slot)))
  by_id.sort_by_int(((id, _)) => id)
  segment.sorted_ids = by_id.map(((id, _)) => id)
  segment.slots_of_sorted_ids = by_id.map(((_, slot)) => slot)
  segment
}

pub fn Segment.document_count(self) -> Size { @ids.size }

pub fn Segment.id(self, slot: Int) -> Int { @ids[slot] }

pub fn Segment.document(self, slot: Int) -> Document {
  Document { id: @ids[slot], text: @texts[slot].value }
}

pub fn Segment.stored(self, slot: Int) -> StoredDocument {
  StoredDocument { id: @ids[slot], text: @texts[slot] }
}

// One document's share of `bytes`. The word index is taken to grow with the text.
pub fn Segment.bytes_of(self, slot: Int) -> Size { @texts[slot].size + bytes_per_document }

// Returns the slots of those of the ids that are here. The ids must ascend.
pub fn Segment.slots_of(self, ids: [Int]) -> List<Slot> {
  var slots = List<Slot>()
  ascending.each_shared(ids, @sorted_ids, (_, at) => slots.push(@slots_of_sorted_ids[at]))
  slots
}
