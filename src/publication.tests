import textindex { Index }

locked port Evidence = Index

test "an importer has looked in every segment before it takes the lock"
    with Evidence = Index.new() {
  for round in 0..9 {
    before = Evidence.view()
    var changes = Batch.new()
    changes.put(round % 6, "card")
    textindex.publish(Evidence, changes)

    ready = Evidence.commit.calls[round].args.publication
    expect before.live_segments().all(live => ready.has_seen(live))
    _ = textindex.merge_once(Evidence)
  }
}
