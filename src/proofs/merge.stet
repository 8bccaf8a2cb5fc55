// How a merge's survivors are counted off, so that each gets its own slot.
part of merge

spec fn live_before(inputs: [LiveSegment], end: Int) -> Int {
  claim result >= 0

  if 0 < end <= inputs.size { live_before(inputs, end - 1) + inputs[end - 1].live_count } else { 0 }
}

// Whether `ids` has the input's live ids before `end`, from `first` on.
spec fn lists_ids(ids: [Int], first: Int, input: LiveSegment, end: Int) -> Bool {
  every slot, id in input.segment.ids.by_slot {
    slot >= end or input.deleted.has(slot) or ids.get(first + count_live(input.deleted, slot)) == id
  }
}

spec fn is_numbered(input: LiveSegment, new_slots: [Slot], slots: [Slot], first: Int) -> Bool {
  new_slots.size == input.segment.document_count() and every slot, new_slot in new_slots {
    if input.deleted.has(slot) {
      new_slot == no_slot
    } else {
      slots.get(first + count_live(input.deleted, slot)) == new_slot
    }
  }
}

proof fn live_before_grows(inputs: [LiveSegment], earlier: Int, later: Int) {
  claim if 0 <= earlier < later <= inputs.size {
    live_before(inputs, earlier) + inputs[earlier].live_count <= live_before(inputs, later)
  }
}

proof fn count_live_grows(input: LiveSegment, earlier: Int, later: Int) {
  claim if 0 <= earlier < later <= input.segment.document_count()
      and not input.deleted.has(earlier) {
    0 <= count_live(input.deleted, earlier) < count_live(input.deleted, later)
  }
}

proof fn numbering_keeps_apart(inputs: [LiveSegment], new_slots: [List<Slot>], slots: [Slot]) {
  require new_slots.size == inputs.size, slots.all_distinct(slot => slot)
  require every at, input in inputs {
    is_numbered(input, new_slots[at], slots, live_before(inputs, at))
  }

  claim are_apart(new_slots)

  prove every a, one in new_slots {
    every b, other in new_slots {
      every i, x in one {
        every j, y in other {
          if x == y and x != no_slot { a == b and i == j }
        }
      }
    }
  } by {
    live_before_grows(inputs, a, b)
    count_live_grows(inputs[a], i, j)
  }
}

// The input and the slot that one of the output's documents came from.
spec fn origin(merged: Merged, slot: Int) -> (Int, Int) {
  claim if 0 <= slot < merged.output.segment.document_count() {
    merged.new_slots.get(result.0) is some(slots)
      and slots.get(result.1) is some(new_slot)
      and new_slot == slot
  }

  at = merged.new_slots.find_where(slots => any new_slot in slots { new_slot == slot })
    else return (0, 0)
  (at, merged.new_slots[at].find_where(new_slot => new_slot == slot) else 0)
}

proof fn no_id_is_repeated(merged: Merged) {
  require merged.is_faithful(), have_one_version(merged.inputs)
  require every slot in 0..merged.output.segment.document_count() {
    not merged.output.deleted.has(slot)
  }

  claim merged.output.has_distinct_ids()

  prove every a, one in merged.inputs {
    every b, other in merged.inputs {
      every id: Int { a == b or not (one.has(id) and other.has(id)) }
    }
  }

  output_ids = merged.output.segment.ids.by_slot
  prove every x in 0..output_ids.size {
    every y in 0..x { output_ids[x] != output_ids[y] }
  } by {
    (a, i) = origin(merged, x)
    (b, j) = origin(merged, y)
    prove merged.inputs[a].segment.ids.by_slot[i] == output_ids[x]
      and merged.inputs[a].has(output_ids[x])
    prove merged.inputs[b].segment.ids.by_slot[j] == output_ids[y]
      and merged.inputs[b].has(output_ids[y])
  }
}
