import tasks
import textindex { Index, Throttle }
import ../tests/helpers { Evidence, put }

test "an importer has looked in every segment before it takes the lock"
    with Evidence = Index.new() {
  for round in 0..9 {
    before = Evidence.view()
    put(round % 6)

    ready = Evidence.commit.calls[round].args.draft.layers[0]
    expect before.live_segments().all(live => ready.has_seen(live))
    _ = textindex.merge_once(Evidence)
  }
}

test "an importer that waited for a merge has looked in its result too"
    with Evidence = Index.new(throttle: Throttle { free_backlog: 3, max_backlog: 4 }) {
  for id in 0..4 { put(id) }
  (_, merged) = tasks.all(
    () => put(4),
    () => {
      _ = tasks.sleep(1m)
      expect textindex.merge_once(Evidence)
      Evidence.view()
    },
  )

  ready = Evidence.commit.calls[4].args.draft.layers[0]
  expect merged.live_segments().all(live => ready.has_seen(live))
}
