// Copies the live documents of several segments into one. That takes no lock, so documents may be
// deleted from the inputs meanwhile, and those deletions are carried into the result afterward.
import ./live_segment { LiveSegment, SegmentNumber }
import ./postings { Postings, Slot, no_slot }
import ./segment { Document, Segment }

pub type Merged {
  pub readonly inputs: List<LiveSegment>,  // As they were when the merge began.
  new_slots: List<List<Slot>>,             // For each input, where each of its documents went.
  segment: Frozen<Segment>,
}

pub fn Merged.of(take inputs: List<LiveSegment>) -> Merged {
  var survivors = List<Document>(), new_slots = List<List<Slot>>(), indexes = List<read Postings>()
  survivors.reserve_exact(inputs.sum(input => input.live_count))
  for input in inputs {
    var slots = List.filled(input.segment.document_count(), no_slot)
    for slot in 0..slots.size {
      if input.deleted.has(slot) { continue }
      if survivors.size == no_slot { panic("a segment holds fewer than 2^32 documents") }
      slots[slot] = Slot(survivors.size)
      survivors.push(input.segment.document(slot))
    }

    new_slots.push(slots)
    indexes.push(input.segment.postings)
  }

  segment = Frozen.of(Segment.with_postings(survivors, Postings.merge(indexes, new_slots)))
  Merged { inputs, new_slots, segment }
}

// Returns the merged segment, with each deletion that was made in an input since the merge began.
// `current` is the index's segments as they are now, which must still include every input.
pub fn Merged.carry_deletions(self, number: SegmentNumber, current: [LiveSegment]) -> LiveSegment {
  claim result.number == number
  claim every at in 0..@inputs.size {
    any now in current {
      now.number == @inputs[at].number and @has_carried(at, now, result)
    }
  }

  var output = LiveSegment.new(number, @segment)
  for at, input in @inputs {
    invariant output.number == number
    invariant every done in 0..at {
      any now in current {
        now.number == @inputs[done].number and @has_carried(done, now, output)
      }
    }

    now = current.first_where(live => live.number == input.number)
      else panic("a segment stays in the catalog until its merge ends")
    output.delete(deleted_since(input, now).map(slot => @new_slots[at][slot]))
  }

  output
}

fn deleted_since(before: LiveSegment, now: LiveSegment) -> List<Size> {
  claim every slot: Size {
    result.has(slot) == (now.deleted.has(slot) and not before.deleted.has(slot))
  }

  var deleted = copy now.deleted.value
  deleted.remove_all(before.deleted)
  deleted.list()
}

// Whether each document that's now deleted in an input was either left out, or deleted in `output`.
spec fn Merged.has_carried(self, at: Int, now: LiveSegment, output: LiveSegment) -> Bool {
  @inputs.get(at) is some(before)
    and if @new_slots.get(at) is some(new_slots) {
      every slot, new_slot in new_slots {
        if now.deleted.has(slot) { before.deleted.has(slot) or output.deleted.has(new_slot) }
      }
    }
}
