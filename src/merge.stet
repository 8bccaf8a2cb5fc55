// Copies the live documents of several segments into one. That takes no lock, so documents may be
// deleted from the inputs meanwhile, and those deletions are carried into the result afterward.
import ./ids
import ./live_segment {
  LiveSegment, SegmentNumber, count_live, deleted_since, have_one_version, hold,
}
import ./postings { Slot, no_slot }
import ./segment { Segment, are_apart }

part proofs/merge

// The catalog numbers the output when it takes it in.
const unnumbered: SegmentNumber = -1

// The lists are frozen, since a request that merges would copy plain ones while it held the lock.
pub type Merged {
  pub readonly inputs: Frozen<List<LiveSegment>>,  // As they were when deletions were last carried.
  new_slots: Frozen<List<List<Slot>>>,             // Where each input's documents went.
  pub readonly output: LiveSegment,
}
  claim @new_slots.size == @inputs.size
    and every at, input in @inputs { stays_deleted(input, @new_slots[at], @output) }

  // No two documents share a slot of the output, and it has no others.
  claim are_apart(@new_slots)
  claim every slot in 0..@output.segment.document_count() { is_taken(@new_slots, slot) }

pub fn Merged.of(take inputs: List<LiveSegment>) -> Merged {
  claim identical(result.inputs.value, inputs) and result.is_faithful()
  claim if have_one_version(inputs) { result.output.has_distinct_ids() } by {
    no_id_is_repeated(result)
  }

  survivors = surviving_ids(inputs)
  spec listed = survivors
  (arranged, slots) = ids.arrange(survivors)
  new_slots = share_out(inputs, slots)

  var segments = List<read Segment>()
  for at, input in inputs {
    invariant segments.size == at
      and every earlier in 0..at { identical(segments[earlier], inputs[earlier].segment.value) }

    segments.push(input.segment.value)
  }

  output = LiveSegment.new(unnumbered, Frozen.of(Segment.merge(segments, new_slots, arranged)))
  prove every at, input in inputs { is_copied(input, new_slots[at], output) }
  Merged { inputs: Frozen.of(inputs), new_slots: Frozen.of(new_slots), output }
}

fn surviving_ids(inputs: [LiveSegment]) -> List<Int> {
  claim result.size == live_before(inputs, inputs.size)
  claim every at, input in inputs {
    lists_ids(result, live_before(inputs, at), input, input.segment.document_count())
  }

  var survivors = List<Int>()
  survivors.reserve_exact(inputs.sum(input => input.live_count))
  for at, input in inputs {
    invariant survivors.size == live_before(inputs, at)
    invariant every earlier in 0..at {
      lists_ids(
        survivors,
        live_before(inputs, earlier),
        inputs[earlier],
        inputs[earlier].segment.document_count(),
      )
    }

    spec before = survivors
    for slot, id in input.segment.ids.by_slot {
      invariant survivors.size == before.size + count_live(input.deleted, slot)
      invariant before.is_prefix_of(survivors) and lists_ids(survivors, before.size, input, slot)

      if not input.deleted.has(slot) { survivors.push(id) }
    }
  }

  survivors
}

// Takes the new slots of all the survivors, and returns those of each input's documents.
fn share_out(inputs: [LiveSegment], slots: [Slot]) -> List<List<Slot>> {
  claim result.size == inputs.size
  claim every at, input in inputs {
    is_numbered(input, result[at], slots, live_before(inputs, at))
  }

  claim if slots.all_distinct(slot => slot) { are_apart(result) }
  claim if slots.size == live_before(inputs, inputs.size) {
    every slot in slots { is_taken(result, slot) }
  }

  var new_slots = List<List<Slot>>(), first = 0
  for at, input in inputs {
    invariant new_slots.size == at and first == live_before(inputs, at) and first <= slots.size

    // Each input takes the next stretch of the slots.
    invariant every earlier in 0..at {
      is_numbered(inputs[earlier], new_slots[earlier], slots, live_before(inputs, earlier))
    }

    invariant every earlier in 0..first { is_taken(new_slots, slots[earlier]) }

    new_slots.push(number_survivors(input, slots, first))
    first += input.live_count
  }

  proof if slots.all_distinct(slot => slot) { numbering_keeps_apart(inputs, new_slots, slots) }
  new_slots
}

// Returns the new slot of each of the input's documents, or `no_slot` if it's deleted, given that
// those of its survivors begin at `slots[first]`.
fn number_survivors(input: LiveSegment, slots: [Slot], first: Size) -> List<Slot> {
  claim is_numbered(input, result, slots, first)
  claim first + input.live_count <= max(slots.size, first)
  claim every at in first..first + input.live_count { result.has(slots[at]) }

  var new_slots = List.filled(input.segment.document_count(), no_slot), next = first
  for slot in 0..new_slots.size {
    invariant next == first + count_live(input.deleted, slot) and next <= max(slots.size, first)
    invariant every other, new_slot in new_slots {
      if other >= slot or input.deleted.has(other) {
        new_slot == no_slot
      } else {
        slots.get(first + count_live(input.deleted, other)) == new_slot
      }
    }

    invariant every at in first..next {
      any earlier in 0..slot { new_slots[earlier] == slots[at] }
    }

    if input.deleted.has(slot) { continue }
    new_slots[slot] = slots[next]
    next += 1
  }

  new_slots
}

// Deletes from the output each document that has since been deleted from an input. `current` is the
// index's segments as they are now, which must still include every input.
pub fn Merged.carry_deletions(edit self, current: [LiveSegment]) {
  spec is_sound = (old self).is_faithful() and (old self).is_behind(current)

  claim @inputs.size == old @inputs.size and @new_slots == old @new_slots
  claim every at, input in @inputs {
    input.number == (old @inputs)[at].number and any now in current { identical(input, now) }
  }

  claim if is_sound { @is_faithful() }
  claim identical(@output.segment, old @output.segment)

  for at in 0..@inputs.size {
    invariant if is_sound { @is_faithful() }
    invariant every later in at..@inputs.size { identical(@inputs[later], (old @inputs)[later]) }

    now = current.first_where(live => live.number == @inputs[at].number)
      else panic("a segment stays in the catalog until its merge ends")
    @output.delete(deleted_since(@inputs[at], now).map(slot => @new_slots[at][slot]))
    @inputs.edit_value(all => all[at] = now)
  }
}

// Whether each document that's deleted in the input was left out of the output, or is deleted
// there.
spec fn stays_deleted(input: LiveSegment, new_slots: [Slot], output: LiveSegment) -> Bool {
  every slot, new_slot in new_slots {
    if input.deleted.has(slot) { new_slot == no_slot or output.deleted.has(new_slot) }
  }
}

// Whether the output has just the documents that the inputs have.
pub spec fn Merged.is_faithful(self) -> Bool {
  every at, input in @inputs { is_copied(input, @new_slots[at], @output) }
}

// Whether each document is at its new slot, with its id, its text and any deletion. Only one that's
// deleted may be left out.
spec fn is_copied(input: LiveSegment, new_slots: [Slot], output: LiveSegment) -> Bool {
  new_slots.size == input.segment.document_count() and every slot, new_slot in new_slots {
    if new_slot == no_slot {
      input.deleted.has(slot)
    } else {
      output.segment.ids.by_slot.get(new_slot) == input.segment.ids.by_slot[slot]
        and output.segment.text_at(new_slot) == input.segment.text_at(slot)
        and output.deleted.has(new_slot) == input.deleted.has(slot)
    }
  }
}

spec fn is_taken(new_slots: [List<Slot>], slot: Int) -> Bool {
  any slots in new_slots {
    any new_slot in slots { new_slot == slot }
  }
}

// Whether the inputs are in `current` as they were, or with more deletions.
pub spec fn Merged.is_behind(self, current: [LiveSegment]) -> Bool {
  every input in @inputs {
    every now in current { now.number != input.number or now.follows(input) }
  }
}

// A merge loses no document, and brings none back.
pub proof fn output_has_just_the_inputs_documents(merged: Merged) {
  require merged.is_faithful()

  claim every id: Int {
    merged.output.has(id) == any input in merged.inputs { input.has(id) }
  }

  claim every id: Int, text: Text {
    merged.output.holds(id, text) == hold(merged.inputs, id, text)
  }

  prove every slot, id in merged.output.segment.ids.by_slot {
    merged.output.deleted.has(slot) or hold(merged.inputs, id, merged.output.segment.text_at(slot))
  } by {
    (at, old_slot) = origin(merged, slot)
    prove merged.inputs[at].holds(id, merged.inputs[at].segment.text_at(old_slot))
  }
}
