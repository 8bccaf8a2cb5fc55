// A segment is some documents and their word index. It never changes once it's built.
import ./address { Address }
import ./ids { Ids }
import ./postings { Postings, Slot, no_slot }

part proofs/segment

// What a document counts for beside its text, to cover its id and its place.
pub const bytes_per_document = 28

// A merge reads this many texts' sizes before it shares them, which is few enough to stay in cache.
const texts_per_pass = 256

// The text is borrowed from wherever the document is kept.
pub data Document { id: Int, text: Str }

pub type Segment {
  pub readonly ids: Ids,
  texts: List<Frozen<Text>>,  // A batch and each segment that a document passes through share one.
  pub readonly bytes: Size,   // The measure of how much there is to copy.
  pub readonly postings: Postings,
  pub readonly word_count: Size,
}
  claim @texts.size == @ids.by_slot.size
  claim @bytes == @texts.sum(text => text.size + bytes_per_document)
  claim @word_count == range_list(0, @texts.size).sum(slot => @postings.length_at(slot))

// The ids must ascend. Each gets its position as its slot.
pub fn Segment.of(take sorted_ids: List<Int>, take texts: List<Frozen<Text>>) -> Segment {
  require sorted_ids.size == texts.size, sorted_ids.is_sorted()

  claim result.ids.by_slot == sorted_ids
  claim every slot, text in texts { result.text_at(slot) == text.value }

  postings = Postings.of(texts.map(text => text.value[..]))
  bytes = texts.sum(text => text.size + bytes_per_document)
  Segment {
    ids: Ids.of(sorted_ids),
    bytes,
    word_count: total_length(postings, texts.size),
    texts,
    postings,
  }
}

// `new_slots` is as for `Postings.merge`, and has to agree with `ids`.
pub fn Segment.merge(inputs: [read Segment], new_slots: [List<Slot>], take ids: Ids) -> Segment {
  spec fits = new_slots.size == inputs.size
    and every at, input in inputs { new_slots[at].size == input.document_count() }

  claim identical(result.ids, ids)
  claim if fits and are_apart(new_slots) {
    every at, input in inputs {
      every slot, new_slot in new_slots[at] {
        new_slot == no_slot or result.text_at(new_slot) == input.text_at(slot)
      }
    }
  }

  origins = origins_of(new_slots, ids.by_slot.size)

  // Raising a count waits for memory, while these reads overlap and bring the counts near.
  var texts = List<Frozen<Text>>(), bytes = 0
  texts.reserve_exact(origins.size)
  for start in 0..origins.size by texts_per_pass {
    invariant texts.size == min(start, origins.size) and are_from(texts, inputs, origins)
    invariant bytes
      == origins[..texts.size].sum(origin => text_from(inputs, origin).size + bytes_per_document)

    end = min(start + texts_per_pass, origins.size)
    for at in start..end {
      invariant bytes
        == origins[..at].sum(origin => text_from(inputs, origin).size + bytes_per_document)

      bytes += inputs[address.segment_of(origins[at])].bytes_of(address.slot_of(origins[at]))
    }

    for at in start..end {
      invariant texts.size == at and are_from(texts, inputs, origins)

      texts.push(inputs[address.segment_of(origins[at])].texts[address.slot_of(origins[at])])
    }
  }

  var indexes = List<read Postings>()
  for input in inputs { indexes.push(input.postings) }
  postings = Postings.merge(indexes, new_slots)
  Segment { ids, word_count: total_length(postings, texts.size), texts, bytes, postings }
}

fn total_length(postings: Postings, document_count: Size) -> Size {
  claim result == range_list(0, document_count).sum(slot => postings.length_at(slot))

  var total = 0
  for slot in 0..document_count { total += postings.lengths[slot] }
  total
}

// Returns where each new slot's document is among the inputs.
inline fn origins_of(new_slots: [List<Slot>], size: Size) -> List<Address> {
  claim result.size == size
  claim if are_apart(new_slots) {
    every at, slots in new_slots { points_back(result, slots, at) }
  }

  var origins = List.filled(size, 0)
  for at, slots in new_slots {
    for slot, new_slot in slots {
      if new_slot != no_slot { origins[new_slot] = address.pack(at, slot) }
    }
  }

  origins
}

pub fn Segment.document_count(self) -> Size { @texts.size }

pub fn Segment.text(self, slot: Int) -> Str { @texts[slot].value }

pub fn Segment.document(self, slot: Int) -> Document {
  Document { id: @ids.by_slot[slot], text: @text(slot) }
}

// One document's share of `bytes`. The word index is taken to grow with the text.
pub fn Segment.bytes_of(self, slot: Int) -> Size { @texts[slot].size + bytes_per_document }

// Returns how many words a document has.
pub fn Segment.length(self, slot: Int) -> Size { @postings.lengths[slot] }

// `text`, for any number.
pub spec fn Segment.text_at(self, slot: Int) -> [u8] {
  if 0 <= slot < @texts.size { @texts[slot].value } else { [] }
}

// Whether no two documents go to the same slot.
pub spec fn are_apart(new_slots: [List<Slot>]) -> Bool {
  every at, slots in new_slots {
    every other_at, others in new_slots {
      every slot, new_slot in slots {
        every other, new_other in others {
          if new_slot == new_other and new_slot != no_slot { at == other_at and slot == other }
        }
      }
    }
  }
}
