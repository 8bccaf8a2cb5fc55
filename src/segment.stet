// A segment is some documents and their word index. It never changes once it's built.
import ./ascending
import ./postings { Postings, Slot }

// What a document takes beside its text: its id in two tables, its slot, and where its text ends.
pub const bytes_per_document = 28

// The text is borrowed from wherever the document is kept.
pub data Document { id: Int, text: Str }

pub type Segment {
  ids: List<Int> = [],
  texts: Text = "",
  text_bounds: List<Int> = [0],
  sorted_ids: List<Int> = [],
  slots_of_sorted_ids: List<Slot> = [],
  pub readonly postings: Postings,
}

// The documents must have different ids.
pub fn Segment.of(documents: [Document]) -> Segment {
  Segment.with_postings(documents, Postings.of(documents.map(document => document.text)))
}

// Builds a segment of documents whose words have already been indexed, in this order.
pub fn Segment.with_postings(documents: [Document], take postings: Postings) -> Segment {
  var segment = Segment { postings }
  segment.ids = documents.map(document => document.id)
  segment.texts.reserve(documents.sum(document => document.text.size))
  segment.text_bounds.reserve_exact(documents.size)
  for document in documents {
    segment.texts.add(document.text)
    segment.text_bounds.push(segment.texts.size)
  }

  var by_id = List.filled_by(documents.size, slot => (documents[slot].id, Slot(slot)))
  by_id.sort_by_int(((id, _)) => id)
  segment.sorted_ids = by_id.map(((id, _)) => id)
  segment.slots_of_sorted_ids = by_id.map(((_, slot)) => slot)
  segment
}

pub fn Segment.document_count(self) -> Size { @ids.size }

pub fn Segment.id(self, slot: Int) -> Int { @ids[slot] }

pub fn Segment.document(self, slot: Int) -> Document {
  Document { id: @ids[slot], text: @texts[@text_bounds[slot]..@text_bounds[slot + 1]] }
}

// The measure of how much there is to copy. The word index is taken to grow with the text.
pub fn Segment.bytes(self) -> Size { @texts.size + @ids.size * bytes_per_document }

// One document's share of `bytes`.
pub fn Segment.bytes_of(self, slot: Int) -> Size {
  @text_bounds[slot + 1] - @text_bounds[slot] + bytes_per_document
}

// Returns the slots of those of the ids that are here. The ids must ascend.
pub fn Segment.slots_of(self, ids: [Int]) -> List<Slot> {
  var slots = List<Slot>()
  ascending.each_shared(ids, @sorted_ids, (_, at) => slots.push(@slots_of_sorted_ids[at]))
  slots
}
