// A segment that's mostly deleted is rewritten, so that its memory comes back. test/memory.stet
// measures that.
import cores
import sim
import tasks { Limits, StopReport }
import textindex { Batch, Index, merge_once }
import ./helpers { Evidence, delete_range, ids_found, put_range }

with Evidence = Index.new()

test "a segment is rewritten once more than half of it is deleted" {
  put_range(1, 10)
  held = Evidence.view()
  delete_range(1, 5)
  expect not merge_once(Evidence)
  delete_range(6, 6)
  expect Evidence.backlog() == 0
  expect merge_once(Evidence) and not merge_once(Evidence)
  expect Evidence.view().segment_count() == 1 and ids_found("card") == [7, 8, 9, 10]
  expect held.search("card").map(card => card.id) == [1, 2, 3, 4, 5, 6, 7, 8, 9, 10]
}

test "the half is measured in bytes, and not in cards" {
  var batch = Batch.new()
  batch.put(1, "card".pad_end(1000))
  for id in 2..=10 { batch.put(id, "card") }
  textindex.publish(Evidence, batch)

  (first, last, is_due) = each((1, 1, true), (2, 10, false))
  delete_range(first, last)
  expect merge_once(Evidence) == is_due
}

test "a merge goes before a rewrite that would copy less" {
  put_range(1, 10)
  delete_range(1, 9)
  for batch in 1..=4 { put_range(100 * batch, 100 * batch + 99) }
  expect Evidence.view().segment_count() == 5 and Evidence.backlog() == 4
  expect Evidence.view().count("card") == 401
  for is_due in [true, true, false] {
    expect merge_once(Evidence) == is_due
    expect Evidence.view().segment_count() == 2 and Evidence.backlog() == 0
    expect Evidence.view().count("card") == 401
  }
}

test "a sleeping merger wakes for each rewrite that a deletion makes due" {
  put_range(1, 10)
  _ = tasks.race(
    () => for last in [6, 9] {
      _ = tasks.sleep(1s)
      expect delete_range(1, last) succeeds
      _ = tasks.sleep(1s)
      expect not merge_once(Evidence)
    },
    () => textindex.keep_merging(Evidence),
  )
}

test "mergers leave no rewrite undone, while importers delete and a view is held" {
  put_range(1, 40)
  held = Evidence.view()
  Evidence.expect_importers(2)
  simulate(() => cores.each(4, thread => {
    if thread >= 2 { return textindex.merge_while_importing(Evidence) }
    for count in [12, 17, 19] {
      delete_range(20 * thread + 1, 20 * thread + count)
      expect ids_found("card").count(id => (id - 1) / 20 == thread) == 20 - count
    }

    Evidence.importer_finished()
  }))

  expect not merge_once(Evidence) and ids_found("card") == [20, 40] and held.count("card") == 40
}

test "only one of several mergers takes a stopped rewrite over" {
  put_range(1, 5000)
  delete_range(1, 3000)
  sim.allow_panics(1)
  expect tasks.isolated(Limits { memory: 20_000 }, () => merge_once(Evidence)) fails StopReport {
    reason: :memory,
    ..,
  }

  expect Evidence.backlog() == 0

  left = each(0, 2)
  delete_range(1, 5000 - left)
  did_merge = simulate(() => cores.map([0, 1, 2], _ => merge_once(Evidence)))
  expect did_merge.count(did => did) == 1 and Evidence.view().count("card") == left
  expect Evidence.view().segment_count() == Int(left > 0)
}
