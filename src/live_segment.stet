// A segment together with its deletions as they stood at one moment.
import bitset { BitSet }
import ./lexicon { documents_per_part }
import ./postings { Slot }
import ./segment { Document, Segment, bytes_per_document }

// An index never gives the same number to two segments.
pub type SegmentNumber = Int

// A copy shares the segment and the deletions by counted references. Deleting from one copy leaves
// the others as they were, which is what keeps a view stable.
pub type LiveSegment {
  pub readonly number: SegmentNumber,
  pub readonly segment: Frozen<Segment>,
  pub readonly deleted: Frozen<BitSet>,
  pub readonly live_count: Size,
  pub readonly live_bytes: Size,
  pub readonly live_words: Size,
}
  // An empty segment is dropped by the first of these, and merges are chosen by the second.
  claim @live_count == count_live(@deleted, @segment.document_count())
  claim @live_bytes == bytes_live(@segment, @deleted)

  // A deleted document doesn't count toward the average length, which scores go by.
  claim @live_words == words_live(@segment, @deleted)

pub fn LiveSegment.new(number: SegmentNumber, take segment: Frozen<Segment>) -> LiveSegment {
  LiveSegment {
    number,
    live_count: segment.document_count(),
    live_bytes: segment.bytes,
    live_words: segment.word_count,
    deleted: Frozen.of(BitSet.new()),
    segment,
  }
}

pub fn LiveSegment.with_number(self, number: SegmentNumber) -> LiveSegment {
  LiveSegment { ..self, number }
}

pub fn LiveSegment.is_mostly_deleted(self) -> Bool { @segment.bytes - @live_bytes > @live_bytes }

// Marks these documents as deleted. Some may be already.
pub fn LiveSegment.delete(edit self, slots: [Slot]) {
  claim @number == old @number and identical(@segment, old @segment)
  claim every slot: Int {
    @deleted.has(slot) == ((old @deleted).has(slot) or any named in slots { named == slot })
  }

  // An edit copies the bits if a view shares them, so don't start one for nothing.
  if slots.all(slot => @deleted.has(slot)) { return }

  var deleted = replace(edit @deleted, Frozen.of(BitSet.new())).into_owned()
  for slot in slots {
    invariant @live_count == count_live(deleted, @segment.document_count())
    invariant @live_bytes == bytes_live(@segment, deleted)
    invariant @live_words == words_live(@segment, deleted)

    if deleted.add(slot) {
      @live_count -= 1
      @live_bytes -= @segment.bytes_of(slot)
      @live_words -= @segment.length(slot)
    }
  }

  @deleted = Frozen.of(deleted)
}

// Returns a bitmap of one part's deleted places. It may end early, if the later ones are all live.
// `base` is the part's first slot.
pub inline fn LiveSegment.deleted_in_part(self, base: Size) -> [u64] {
  bits = @deleted.key()
  bits[min(base / 64, bits.size)..].first_items(documents_per_part / 64)
}

// Returns the slots that were deleted between two copies of a segment.
pub fn deleted_since(before: LiveSegment, now: LiveSegment) -> List<Size> {
  claim every slot: Size {
    result.has(slot) == (now.deleted.has(slot) and not before.deleted.has(slot))
  }

  var deleted = copy now.deleted.value
  deleted.remove_all(before.deleted)
  deleted.list()
}

pub inline fn LiveSegment.get(self, id: Int) -> Str? {
  claim if result is some(text) { @holds(id, text) }
  claim if result is none and @has_distinct_ids() { not @has(id) }

  slot = try @segment.ids.slot_of(id)
  if @deleted.has(slot) { none } else { @segment.text(slot) }
}

// Returns the live documents, in the order of their slots.
pub fn LiveSegment.documents(self) -> List<Document> {
  @deleted.complement(@segment.document_count()).iter().map(slot => @segment.document(slot))
}

// How many of the slots before `end` aren't deleted.
pub spec fn count_live(deleted: BitSet, end: Int) -> Int {
  range_list(0, end).count(slot => not deleted.has(slot))
}

spec fn bytes_live(segment: Segment, deleted: BitSet) -> Int {
  range_list(0, segment.document_count()).sum(slot => if deleted.has(slot) {
    0
  } else {
    segment.text_at(slot).size + bytes_per_document
  })
}

spec fn words_live(segment: Segment, deleted: BitSet) -> Int {
  range_list(0, segment.document_count())
    .sum(slot => if deleted.has(slot) { 0 } else { segment.postings.length_at(slot) })
}

// Whether it has a live document with this id.
pub spec fn LiveSegment.has(self, id: Int) -> Bool {
  any slot, other in @segment.ids.by_slot { other == id and not @deleted.has(slot) }
}

// Whether it has a live document with this id and this text.
pub spec fn LiveSegment.holds(self, id: Int, text: [u8]) -> Bool {
  any slot, other in @segment.ids.by_slot {
    other == id and not @deleted.has(slot) and @segment.text_at(slot) == text
  }
}

// Whether it's the same segment as `earlier`, perhaps with more deletions.
pub spec fn LiveSegment.follows(self, earlier: LiveSegment) -> Bool {
  @number == earlier.number
    and identical(@segment, earlier.segment)
    and every slot in 0..@segment.document_count() {
      @deleted.has(slot) or not earlier.deleted.has(slot)
    }
}

// Whether it has no id twice, even among its deleted documents.
pub spec fn LiveSegment.has_distinct_ids(self) -> Bool {
  @segment.ids.by_slot.all_distinct(id => id)
}

// Whether no document has two versions among these segments.
pub spec fn have_one_version(segments: [LiveSegment]) -> Bool {
  (every live in segments { live.has_distinct_ids() })
    and every id: Int { versions(segments, id) <= 1 }
}

pub spec fn versions(segments: [LiveSegment], id: Int) -> Int {
  segments.count(live => live.has(id))
}

pub spec fn hold(segments: [LiveSegment], id: Int, text: [u8]) -> Bool {
  any live in segments { live.holds(id, text) }
}

pub proof fn one_version_has_one_text(segments: [LiveSegment], id: Int) {
  claim every text: Text, other: Text {
    if have_one_version(segments) and hold(segments, id, text) and hold(segments, id, other) {
      text == other
    }
  }

  prove every at, live in segments {
    every earlier in 0..at {
      if live.has(id) and segments[earlier].has(id) { versions(segments, id) >= 2 }
    }
  }
}
