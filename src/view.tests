import textindex { Index, merge_once, publish }
import ../tests/helpers { Evidence }
import ../tests/model { Changes, Model, batch_of, expect_same }

test "once mergers catch up, no segment is more than half deleted" (rounds: List<List<Changes>>)
    with Evidence = Index.new() {
  var model = Model.new(), held = List<(View, Model)>()
  for version, batches in rounds {
    for changes in batches {
      publish(Evidence, batch_of(changes, version))
      model.apply(changes, version)
    }

    held.push((Evidence.view(), model))
    while merge_once(Evidence) {}
    expect_same(Evidence.view(), model)
    for live in Evidence.view().live_segments() {
      kept = live.documents().sum(found => found.text.size + segment.bytes_per_document)
      expect live.segment.bytes <= 2 * kept
    }
  }

  for (earlier, expected) in held { expect_same(earlier, expected) }
}
