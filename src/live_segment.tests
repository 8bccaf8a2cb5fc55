import ./segment { bytes_per_document }
import ./view { View }

fn ids_with_tax(live: LiveSegment) -> List<Int> {
  View.of(Frozen.of([live])).search("tax").map(document => document.id)
}

fn sample() -> LiveSegment {
  texts = ["café tax", "", "carbon tax"].map(text => Frozen.of(Text(text)))
  LiveSegment.new(1, Frozen.of(Segment.of([Int.min_value(), 0, Int.max_value()], texts)))
}

test "a document is found by its id" {
  live = sample()
  expect live.get(Int.max_value()) == "carbon tax" and live.get(Int.min_value()) == "café tax"
  expect live.get(0) == "" and live.get(1) is none
}

test "a deleted document isn't found, except in a copy from before" {
  before = sample()
  var live = copy before
  live.delete([2])
  expect live.get(Int.max_value()) is none and ids_with_tax(live) == [Int.min_value()]
  expect live.documents().map(document => document.id) == [Int.min_value(), 0]
  expect ids_with_tax(before) == [Int.min_value(), Int.max_value()] and before.live_count == 3
}

test "a document that's deleted twice is only subtracted once" {
  var live = sample()
  live.delete([0, 0])
  live.delete([0, 1])
  expect live.live_count == 1 and live.live_bytes == "carbon tax".size + bytes_per_document
  expect live.live_words == 2 and sample().live_words == 4
}

test "a part's bitmap has its own deletions, and no other part's" {
  ids = List.filled_by(2 * documents_per_part + 1, id => id)
  var live = LiveSegment.new(1, Frozen.of(Segment.of(ids, ids.map(_ => Frozen.of("")))))
  live.delete([Slot(1), Slot(documents_per_part + 66)])
  expect live.deleted_in_part(0).filter(bits => bits != 0) == [2]
  expect live.deleted_in_part(documents_per_part) == [0, 4]
  expect live.deleted_in_part(2 * documents_per_part).is_empty()
}
