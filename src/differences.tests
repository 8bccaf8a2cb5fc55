import textindex { Index }
import ../tests/helpers { Evidence }
import ../tests/model { Changes, Id, batch_of }

with Evidence = Index.new()

fn publish(changes: Changes, version: Int = 0) -> View {
  textindex.publish(Evidence, batch_of(changes, version))
  Evidence.view()
}

test "the changed ids are just those that read differently" (
  batches: List<Changes>,
  watched: List<Id>,
) {
  var views: List<View> = [Evidence.view()]
  for version, changes in batches {
    views.push(publish(changes, version))
    if textindex.merge_once(Evidence) { views.push(Evidence.view()) }
  }

  ids = Set.of(watched.map(id => Int(id))).keys().sorted()
  for at, earlier in views {
    for later in views[at..] {
      expect changed(ids, earlier, later)
        == Set.of(ids.filter(id => earlier.get(id) != later.get(id)))
    }
  }
}

test "a merge moves a document without changing it" {
  for id in 0..4 { _ = publish([:put(id, [])]) }
  before = Evidence.view()
  expect textindex.merge_once(Evidence)
  expect moved([2], before, Evidence.view()).has(2)
  expect changed([2], before, Evidence.view()).is_empty()
}

test "a document doesn't move when its neighbors are revised or deleted" {
  before = publish([:put(1, []), :put(2, []), :put(3, [])])
  after = publish([:put(1, [:tax]), :delete(3)])
  expect moved([2], before, after) == [] and moved([0, 2, 4], before, after) == []
}
