import ./catalog { Catalog }
import ./merge { Merged }
import ./merge_policy { MergePolicy }

const card_count = 300

type Id = Int where 0 <= it < 12

fn revise(edit segments: Catalog, id: Int, text: Str?) {
  var changes = Batch.new()
  if text is some(revised) { changes.put(id, revised) } else { changes.delete(id) }
  segments.publish(Publication.of(changes, segments.view()))
}

fn cards_and_notes() -> (Catalog, Batch) {
  var segments = Catalog.new(MergePolicy {}), notes = Batch.new()
  for quarter in 0..4 {
    var cards = Batch.new()
    for id in quarter..card_count by 4 {
      cards.put(id, "card")
      notes.append(id, " note")
    }

    segments.publish(Publication.of(cards, segments.view()))
  }

  (segments, notes)
}

fn sizes(ready: Draft) -> List<Size> { ready.layers.map(layer => layer.changed_ids.size) }

fn expect_one_note_each(take segments: Catalog, ready: Draft) {
  expected = segments.view().documents().map(card => (card.id, "{card.text} note"))
  segments.publish_all(ready.layers)
  expect segments.view().documents().map(card => (card.id, Text(card.text))) == expected
}

test "only the card that changed is indexed again, however often it changes" {
  var (segments, notes) = cards_and_notes()
  var ready = Draft.of(notes, segments.view())
  for version in 0..card_count {
    revise(edit segments, 7, "v{version}")
    expect not ready.is_current(segments.view())
    ready.catch_up(notes, segments.view())
    expect ready.is_current(segments.view()) and sizes(ready) == [card_count, 1]
  }
}

test "nothing is indexed again for a merge, or for a change to another card" {
  var (segments, notes) = cards_and_notes()
  var ready = Draft.of(notes, segments.view())
  revise(edit segments, card_count, "another")
  expect ready.is_current(segments.view())

  var merged = Merged.of(segments.start_merge() else panic("a merge is due"))
  segments.finish_job(edit merged)
  ready.catch_up(notes, segments.view())
  expect ready.is_current(segments.view()) and sizes(ready) == [card_count]
}

test "the layers leave one note on each card's last text" (rounds: List<List<(Id, Text?)>>) {
  var (segments, notes) = cards_and_notes()
  var ready = Draft.of(notes, segments.view())
  for revisions in rounds {
    for (id, text) in revisions { revise(edit segments, id, text) }
    ready.catch_up(notes, segments.view())
  }

  expect_one_note_each(segments, ready)
}

test "layers stay few, however slowly the changes die down" {
  var (segments, notes) = cards_and_notes()
  var ready = Draft.of(notes, segments.view()), first = 0
  for count in reverse 1..25 {
    for id in first..first + count { revise(edit segments, id, "revised") }
    first += count
    ready.catch_up(notes, segments.view())
    expect ready.layers.size <= 20
  }

  expect_one_note_each(segments, ready)
}
