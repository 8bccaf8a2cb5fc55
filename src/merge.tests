import ./view { View }

type Fate = kept | deleted_before | deleted_during

fn slots_with(fates: [Fate], fate: Fate) -> List<Slot> {
  List.filled_by(fates.size, slot => Slot(slot)).filter(slot => fates[slot] == fate)
}

fn expect_only_the_kept_survive(plan: [List<Fate>]) {
  var segments = List<LiveSegment>(), kept = List<Int>(), first_id = 0
  for number, fates in plan {
    ids = List.filled_by(fates.size, slot => first_id + slot)
    segment = Segment.of(ids, ids.map(id => Frozen.of("card {id}")))
    segments.push(LiveSegment.new(number, Frozen.of(segment)))
    segments[number].delete(slots_with(fates, :deleted_before))
    kept.append(slots_with(fates, :kept).map(slot => first_id + slot))
    first_id += fates.size
  }

  var merged = Merged.of(segments)
  for number, fates in plan { segments[number].delete(slots_with(fates, :deleted_during)) }
  merged.carry_deletions(segments.reversed())
  output = merged.output

  expect output.documents().map(document => document.id) == kept
  expect output.live_count == kept.size and View.of(Frozen.of([output])).count("card") == kept.size
  expect output.live_bytes == segments.sum(live => live.live_bytes)
  expect output.live_words == 2 * kept.size
  expect kept.all(id => output.get(id) == "card {id}")
  expect output.segment.document_count() == plan.flatten().count(fate => fate != :deleted_before)
}

test "no document that was deleted before or during a merge survives it" (plan: List<List<Fate>>) {
  expect_only_the_kept_survive(plan)
}

test "deletions are carried between any two words of the bit sets" {
  plan = [63, 64, 65, 200].map(size => List.filled_by(size, slot => Fate.all[(slot + size) % 3]))
  expect_only_the_kept_survive(plan)
}
