// How a merge's survivors are counted off, so that each gets its own slot.
part of merge

spec fn live_before(inputs: [LiveSegment], end: Int) -> Int {
  claim result >= 0

  if 0 < end <= inputs.size { live_before(inputs, end - 1) + inputs[end - 1].live_count } else { 0 }
}

// Whether `ids` has the input's live ids before `end`, from `first` on.
spec fn lists_ids(ids: [Int], first: Int, input: LiveSegment, end: Int) -> Bool {
  every slot, id in input.segment.ids.by_slot {
    slot >= end or input.deleted.has(slot) or ids.get(first + count_live(input.deleted, slot)) == id
  }
}

spec fn is_numbered(input: LiveSegment, new_slots: [Slot], slots: [Slot], first: Int) -> Bool {
  new_slots.size == input.segment.document_count() and every slot, new_slot in new_slots {
    if input.deleted.has(slot) {
      new_slot == no_slot
    } else {
      slots.get(first + count_live(input.deleted, slot)) == new_slot
    }
  }
}

proof fn live_before_grows(inputs: [LiveSegment], earlier: Int, later: Int) {
  claim if 0 <= earlier < later <= inputs.size {
    live_before(inputs, earlier) + inputs[earlier].live_count <= live_before(inputs, later)
  }
}

proof fn count_live_grows(input: LiveSegment, earlier: Int, later: Int) {
  claim if 0 <= earlier < later <= input.segment.document_count()
      and not input.deleted.has(earlier) {
    0 <= count_live(input.deleted, earlier) < count_live(input.deleted, later)
  }
}

proof fn numbering_keeps_apart(inputs: [LiveSegment], new_slots: [List<Slot>], slots: [Slot]) {
  require new_slots.size == inputs.size, slots.all_distinct(slot => slot)
  require every at, input in inputs {
    is_numbered(input, new_slots[at], slots, live_before(inputs, at))
  }

  claim are_apart(new_slots)

  prove every a, one in new_slots {
    every b, other in new_slots {
      every i, x in one {
        every j, y in other {
          if x == y and x != no_slot { a == b and i == j }
        }
      }
    }
  } by {
    live_before_grows(inputs, a, b)
    live_before_grows(inputs, b, a)
    count_live_grows(inputs[a], i, one.size)
    count_live_grows(inputs[b], j, other.size)
    count_live_grows(inputs[a], i, j)
    count_live_grows(inputs[a], j, i)
  }
}
