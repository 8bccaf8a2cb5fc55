// Copies the live documents of several segments into one. That takes no lock, so documents may be
// deleted from the inputs meanwhile, and those deletions are carried into the result afterward.
import ./ids
import ./live_segment { LiveSegment, SegmentNumber }
import ./postings { Slot, no_slot }
import ./segment { Segment }

// The catalog numbers the output when it takes it in.
const unnumbered: SegmentNumber = -1

pub type Merged {
  pub readonly inputs: List<LiveSegment>,  // As they were when deletions were last carried.
  new_slots: List<List<Slot>>,             // For each input, where each of its documents went.
  pub readonly output: LiveSegment,
}
  claim @new_slots.size == @inputs.size
    and every at, input in @inputs { stays_deleted(input, @new_slots[at], @output) }

pub fn Merged.of(take inputs: List<LiveSegment>) -> Merged {
  var segments = List<read Segment>(), survivors = List<Int>()
  survivors.reserve_exact(inputs.sum(input => input.live_count))
  for input in inputs {
    segments.push(input.segment.value)
    for slot, id in input.segment.ids.by_slot {
      if not input.deleted.has(slot) { survivors.push(id) }
    }
  }

  (arranged, slots) = ids.arrange(survivors)
  var new_slots = List<List<Slot>>(), first = 0
  for input in inputs {
    new_slots.push(number_survivors(input, slots[first..first + input.live_count]))
    first += input.live_count
  }

  segment = Frozen.of(Segment.merge(segments, new_slots, arranged))
  Merged { inputs, new_slots, output: LiveSegment.new(unnumbered, segment) }
}

// Returns the new slot of each of the input's documents, or `no_slot` if it's deleted, given those
// of the survivors.
fn number_survivors(input: LiveSegment, slots: [Slot]) -> List<Slot> {
  claim result.size == input.segment.document_count()
  claim every slot, new_slot in result {
    if input.deleted.has(slot) { new_slot == no_slot }
  }

  var new_slots = List.filled(input.segment.document_count(), no_slot), next = 0
  for slot in 0..new_slots.size {
    if input.deleted.has(slot) { continue }
    new_slots[slot] = slots[next]
    next += 1
  }

  new_slots
}

// Deletes from the output each document that has since been deleted from an input. `current` is the
// index's segments as they are now, which must still include every input.
pub fn Merged.carry_deletions(edit self, current: [LiveSegment]) {
  claim @inputs.size == old @inputs.size and @new_slots == old @new_slots
  claim every at, input in @inputs {
    input.number == (old @inputs)[at].number and any now in current { identical(input, now) }
  }

  for at in 0..@inputs.size {
    now = current.first_where(live => live.number == @inputs[at].number)
      else panic("a segment stays in the catalog until its merge ends")
    @output.delete(deleted_since(@inputs[at], now).map(slot => @new_slots[at][slot]))
    @inputs[at] = now
  }
}

fn deleted_since(before: LiveSegment, now: LiveSegment) -> List<Size> {
  claim every slot: Size {
    result.has(slot) == (now.deleted.has(slot) and not before.deleted.has(slot))
  }

  var deleted = copy now.deleted.value
  deleted.remove_all(before.deleted)
  deleted.list()
}

// Whether each document that's deleted in the input was left out of the output, or is deleted
// there.
spec fn stays_deleted(input: LiveSegment, new_slots: [Slot], output: LiveSegment) -> Bool {
  every slot, new_slot in new_slots {
    if input.deleted.has(slot) { new_slot == no_slot or output.deleted.has(new_slot) }
  }
}
