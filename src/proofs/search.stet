// Why a page misses no match, though it skips most of each part.
part of search

spec fn entry_at(scope: Scope, place: Int) -> Keyed {
  value = (scope.segment << 32) + scope.base + place
  Keyed {
    key: keyed.key_of(scope.ids.get(place) else 0),
    value: value.clamp(Int.min_value(), Int.max_value()),
  }
}

spec fn is_in_view(entry: Keyed, segments: [LiveSegment]) -> Bool {
  slot = entry.value & 0xffff_ffff
  segments.get(entry.value >> 32) is some(live)
    and live.segment.ids.by_slot.get(slot) == keyed.number_of(entry.key)
    and not live.deleted.has(slot)
}

spec fn count_up_to(found: [Keyed], id: Int) -> Int {
  found.count(entry => entry.key <= id + (1 << 63))
}

// Whether the id has been found, or else enough lower ones to fill the page.
spec fn Shortlist.covers(self, id: Int) -> Bool {
  count_up_to(@found, id) >= @limit or any entry in @found { entry.key == id + (1 << 63) }
}

spec fn covers_part(
  shortlist: Shortlist,
  plan: Plan,
  live: LiveSegment,
  scope: Scope,
  start: Int,
) -> Bool {
  every place, id in scope.ids {
    place < start or not is_wanted(plan, live, scope, place) or shortlist.covers(id)
  }
}

// Whether it covers all that `before` did, and has only added live documents from `start` on.
spec fn Shortlist.adds_to(
  self,
  before: Shortlist,
  live: LiveSegment,
  scope: Scope,
  start: Int,
) -> Bool {
  @limit == before.limit
    and (every id: Int { @covers(id) or not before.covers(id) })
    and every entry in @found {
      place = entry.value - (scope.segment << 32) - scope.base
      before.found.has(entry)
        or (place >= start
          and scope.ids.get(place) == keyed.number_of(entry.key)
          and not live.deleted.has(scope.base + place))
    }
}

proof fn entries_add_up(found: [Keyed], scope: Scope, taken: [Place]) {
  added = taken.map(place => entry_at(scope, place))

  claim every id: Int { count_up_to(found + added, id) >= count_up_to(found, id) }
  claim every id: Int {
    if every place in taken { place < scope.ids.size and scope.ids[place] <= id } {
      count_up_to(found + added, id) >= taken.size
    }
  }
}

proof fn keeping_the_lowest(found: [Keyed], limit: Size) {
  kept = found[..min(limit, found.size)]

  require keyed.is_in_order(found, 0, found.size)

  claim every id: Int {
    if count_up_to(found, id) >= limit { count_up_to(kept, id) >= limit }
  }

  claim every at in max(limit - 1, 0)..found.size {
    count_up_to(kept, found[at].key - (1 << 63)) >= limit
  }
}
