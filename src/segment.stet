// A segment is some documents and their word index. It never changes once it's built.
import ./ids { Ids }
import ./postings { Postings, Slot, no_slot }

// What a document counts for beside its text, to cover its id and its place.
pub const bytes_per_document = 28

// The text is borrowed from wherever the document is kept.
pub data Document { id: Int, text: Str }

pub type Segment {
  pub readonly ids: Ids,
  texts: List<Frozen<Text>>,  // A batch and each segment that a document passes through share one.
  pub readonly bytes: Size,   // The measure of how much there is to copy.
  pub readonly postings: Postings,
}

// The ids must all be different.
pub fn Segment.of(ids: [Int], take texts: List<Frozen<Text>>) -> Segment {
  require ids.size == texts.size

  postings = Postings.of(texts.map(text => text.value[..]))
  Segment { ids: Ids.of(ids), bytes: bytes_of_all(texts), texts, postings }
}

// `new_slots` is as for `Postings.merge`, and `size` is how many documents it keeps.
pub fn Segment.merge(inputs: [read Segment], new_slots: [List<Slot>], size: Size) -> Segment {
  var texts = List<Frozen<Text>>(), ids = List<read Ids>(), indexes = List<read Postings>()
  texts.reserve_exact(size)
  for at, input in inputs {
    for slot, text in input.texts {
      if new_slots[at][slot] != no_slot { texts.push(text) }
    }

    ids.push(input.ids)
    indexes.push(input.postings)
  }

  Segment {
    bytes: bytes_of_all(texts),
    texts,
    ids: Ids.merge(ids, new_slots, size),
    postings: Postings.merge(indexes, new_slots),
  }
}

fn bytes_of_all(texts: [Frozen<Text>]) -> Size { texts.sum(text => text.size + bytes_per_document) }

pub fn Segment.document_count(self) -> Size { @texts.size }

pub fn Segment.text(self, slot: Int) -> Str { @texts[slot].value }

pub fn Segment.document(self, slot: Int) -> Document {
  Document { id: @ids.id(slot), text: @text(slot) }
}

// One document's share of `bytes`. The word index is taken to grow with the text.
pub fn Segment.bytes_of(self, slot: Int) -> Size { @texts[slot].size + bytes_per_document }
