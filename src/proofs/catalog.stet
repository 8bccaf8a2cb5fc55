// Facts about lists of segments that the catalog's proofs use.
part of catalog

spec fn is_revised(live: LiveSegment, before: LiveSegment, publication: Publication) -> Bool {
  if not (publication.is_right_about(before) and before.has_distinct_ids()) { return true }
  (every id: Int {
    live.has(id) == (before.has(id) and not publication.touches(id))
  })
    and every id: Int, text: Text {
      live.holds(id, text) == (before.holds(id, text) and not publication.touches(id))
    }
}

proof fn joined_segments(first: [LiveSegment], second: [LiveSegment]) {
  claim every id: Int {
    versions(first + second, id) == versions(first, id) + versions(second, id)
  }

  claim every id: Int, text: Text {
    hold(first + second, id, text) == (hold(first, id, text) or hold(second, id, text))
  }
}

proof fn numbers_differ(segments: [LiveSegment]) {
  require every number: SegmentNumber { times_listed(segments, number) <= 1 }

  claim segments.all_distinct(live => live.number)

  prove every later, live in segments {
    every earlier in 0..later { segments[earlier].number != live.number }
  } by {
    prove times_listed(segments[..later], live.number) >= 1
      and times_listed(segments[later..], live.number) >= 1
  }
}

proof fn no_more_numbers_than_segments(numbers: [SegmentNumber], segments: [LiveSegment]) {
  require every number: SegmentNumber {
    numbers.count_of(number) <= times_listed(segments, number) <= 1
  }

  claim numbers.size <= segments.size

  pigeonhole(numbers, number => number, segments.map(live => live.number))
}
