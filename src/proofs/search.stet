// Why a page misses no match, though it skips most of each part.
part of search

spec fn hit_at(scope: Scope, place: Int) -> Keyed {
  value = (scope.segment << 32) + scope.base + place
  Keyed {
    key: keyed.key_of(scope.ids.get(place) else 0),
    value: value.clamp(Int.min_value(), Int.max_value()),
  }
}

spec fn is_in_view(hit: Keyed, segments: [LiveSegment]) -> Bool {
  slot = hit.value & 0xffff_ffff
  segments.get(hit.value >> 32) is some(live)
    and live.segment.ids.by_slot.get(slot) == keyed.number_of(hit.key)
    and not live.deleted.has(slot)
}

spec fn count_up_to(found: [Keyed], id: Int) -> Int {
  found.count(hit => hit.key <= id + (1 << 63))
}

// Whether the id has been found, or else enough lower ones to fill the page.
spec fn Hits.covers(self, id: Int) -> Bool {
  count_up_to(@found, id) >= @limit or any hit in @found { hit.key == id + (1 << 63) }
}

spec fn covers_part(hits: Hits, plan: Plan, live: LiveSegment, scope: Scope, start: Int) -> Bool {
  every place, id in scope.ids {
    place < start or not is_wanted(plan, live, scope, place) or hits.covers(id)
  }
}

// Whether it covers all that `before` did, and has only added live documents from `start` on.
spec fn Hits.adds_to(self, before: Hits, live: LiveSegment, scope: Scope, start: Int) -> Bool {
  @limit == before.limit
    and (every id: Int { @covers(id) or not before.covers(id) })
    and every hit in @found {
      place = hit.value - (scope.segment << 32) - scope.base
      before.found.has(hit)
        or (place >= start
          and scope.ids.get(place) == keyed.number_of(hit.key)
          and not live.deleted.has(scope.base + place))
    }
}

proof fn hits_add_up(found: [Keyed], scope: Scope, taken: [Place]) {
  added = taken.map(place => hit_at(scope, place))

  claim every id: Int { count_up_to(found + added, id) >= count_up_to(found, id) }
  claim every id: Int {
    if every place in taken { place < scope.ids.size and scope.ids[place] <= id } {
      count_up_to(found + added, id) >= taken.size
    }
  }
}

proof fn keeping_the_lowest(found: [Keyed], limit: Size) {
  kept = found[..min(limit, found.size)]

  require keyed.is_in_order(found, 0, found.size)

  claim every id: Int {
    if count_up_to(found, id) >= limit { count_up_to(kept, id) >= limit }
  }

  claim every at in max(limit - 1, 0)..found.size {
    count_up_to(kept, found[at].key - (1 << 63)) >= limit
  }
}
