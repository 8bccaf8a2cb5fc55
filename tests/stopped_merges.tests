// A limit may stop a merger partway, and its merge then has to be finished by another.
import cores
import sim
import tasks { Limits, StopReport }
import textindex { Batch, Index }
import ./helpers { Evidence, delete_range }

with Evidence = Index.new()

// Each card gets a word of its own, which makes more for a merge to copy.
fn put_distinct(first_id: Int, count: Int) {
  var batch = Batch.new()
  for id in first_id..first_id + count { batch.put(id, "card w{id}") }
  textindex.publish(Evidence, batch)
}

fn put_four_large_batches() {
  for batch in 0..4 { put_distinct(1000 * batch, count: 1000) }
}

fn stop_a_merge() {
  sim.allow_panics(1)
  expect tasks.isolated(
    limits: Limits { memory: 20_000 },
    () => textindex.merge_once(Evidence),
  ) fails StopReport { reason: :memory, .. }
}

test "the next merger finishes a stopped merge, without what was deleted since" {
  put_four_large_batches()
  for _ in 0..each(1, 2) { stop_a_merge() }

  deleted = each(0, 1500, 4000)
  delete_range(0, deleted - 1)

  expect textindex.merge_once(Evidence) and not textindex.merge_once(Evidence)
  expect Evidence.backlog() == 0 and Evidence.view().segment_count() == Int(deleted < 4000)
  expect Evidence.view().search("card").map(card => card.id)
    == List.filled_by(4000 - deleted, at => deleted + at)
}

test "a merge that keeps being stopped doesn't hold up smaller ones" {
  put_four_large_batches()
  stop_a_merge()
  for id in 4000..4005 { put_distinct(id, count: 1) }
  expect textindex.merge_once(Evidence) and Evidence.backlog() == 4
  expect textindex.merge_once(Evidence) and Evidence.backlog() == 0
}

test "a stopped merge goes before a new one that would copy more" {
  put_four_large_batches()
  stop_a_merge()
  for batch in 2..7 { put_distinct(5000 * batch, count: 5000) }
  expect textindex.merge_once(Evidence) and Evidence.view().segment_count() == 6
}

test "two stopped merges are taken over one by one, each with its own segments" {
  // The second merge is the cheaper, so it starts before the first is taken over.
  for round in 0..2 {
    for batch in 0..4 {
      put_distinct(4000 * round + 1000 * batch, count: 1000 - 100 * round)
    }

    expect Evidence.backlog() == 4 * round + 4
    stop_a_merge()
  }

  expect textindex.merge_once(Evidence) and Evidence.view().segment_count() == 5
  expect textindex.merge_once(Evidence) and Evidence.view().segment_count() == 2
}

test "a merge that a request finished isn't done again once that request has ended" {
  put_four_large_batches()
  expect tasks.isolated(() => textindex.merge_once(Evidence))
  expect not textindex.merge_once(Evidence) and Evidence.view().count("card") == 4000
}

test "only one of several mergers takes a stopped merge over" {
  for batch in 0..4 { put_distinct(100 * batch, count: 100) }
  stop_a_merge()
  did_merge = simulate(() => cores.map([0, 1, 2], _ => textindex.merge_once(Evidence)))
  expect did_merge.count(did => did) == 1 and Evidence.view().count("card") == 400
}
