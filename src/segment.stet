// A segment is some documents and their word index. It never changes once it's built.
import ./ids { Ids }
import ./postings { Postings, Slot, no_slot }

// What a document counts for beside its text, to cover its id and its place.
pub const bytes_per_document = 28

// The text is borrowed from wherever the document is kept.
pub data Document { id: Int, text: Str }

pub type Segment {
  pub readonly ids: Ids,
  texts: List<Frozen<Text>>,  // A batch and each segment that a document passes through share one.
  pub readonly bytes: Size,   // The measure of how much there is to copy.
  pub readonly postings: Postings,
}

// The ids must ascend. Each gets its position as its slot.
pub fn Segment.of(take sorted_ids: List<Int>, take texts: List<Frozen<Text>>) -> Segment {
  require sorted_ids.size == texts.size, sorted_ids.is_sorted()

  postings = Postings.of(texts.map(text => text.value[..]))
  bytes = texts.sum(text => text.size + bytes_per_document)
  Segment { ids: Ids.of(sorted_ids), bytes, texts, postings }
}

// `new_slots` is as for `Postings.merge`, and has to agree with `ids`.
pub fn Segment.merge(inputs: [read Segment], new_slots: [List<Slot>], take ids: Ids) -> Segment {
  var origins = List.filled(ids.by_slot.size, 0), indexes = List<read Postings>()
  for at, input in inputs {
    for slot, new_slot in new_slots[at] {
      if new_slot != no_slot { origins[new_slot] = (at << 32) + slot }
    }

    indexes.push(input.postings)
  }

  // Raising a count waits for memory, while these reads overlap and bring the counts near.
  var texts = List<Frozen<Text>>(), bytes = 0
  texts.reserve_exact(origins.size)
  for group in origins.chunks(256) {
    for origin in group { bytes += inputs[origin >> 32].bytes_of(origin & 0xffff_ffff) }
    for origin in group { texts.push(inputs[origin >> 32].texts[origin & 0xffff_ffff]) }
  }

  Segment { ids, texts, bytes, postings: Postings.merge(indexes, new_slots) }
}

pub fn Segment.document_count(self) -> Size { @texts.size }

pub fn Segment.text(self, slot: Int) -> Str { @texts[slot].value }

pub fn Segment.document(self, slot: Int) -> Document {
  Document { id: @ids.by_slot[slot], text: @text(slot) }
}

// One document's share of `bytes`. The word index is taken to grow with the text.
pub fn Segment.bytes_of(self, slot: Int) -> Size { @texts[slot].size + bytes_per_document }
