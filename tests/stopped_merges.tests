// A limit may stop a merger partway, and its merge then has to be finished by another.
import cores
import sim
import tasks { Limits, StopReport }
import ../textindex { Batch, Index, MergePolicy, Throttle }
import ./helpers { Evidence, delete_range, ids_found, put }

with Evidence = Index.new()

// Each card gets a word of its own, which makes more for a merge to copy.
fn put_distinct(first_id: Int, count: Int) {
  var batch = Batch.new()
  for id in first_id..first_id + count { batch.put(id, "card w{id}") }
  textindex.publish(Evidence, batch)
}

fn put_four_large_batches() {
  for batch in 0..4 { put_distinct(1000 * batch, count: 1000) }
}

fn stop_a_merge() {
  sim.allow_panics(1)
  expect tasks.isolated(
    limits: Limits { memory: 20_000 },
    () => textindex.merge_once(Evidence),
  ) fails StopReport { reason: :memory, .. }
}

test "the next merger finishes a stopped merge, without what was deleted since" {
  put_four_large_batches()
  for _ in 0..each(1, 2) { stop_a_merge() }

  deleted = each(0, 1500, 4000)
  delete_range(0, deleted - 1)

  expect textindex.merge_once(Evidence) and not textindex.merge_once(Evidence)
  expect Evidence.backlog() == 0 and Evidence.view().segment_count() == Int(deleted < 4000)
  expect Evidence.view().search("card").map(card => card.id)
    == List.filled_by(4000 - deleted, at => deleted + at)
}

test "a merge that keeps being stopped doesn't hold up smaller ones" {
  put_four_large_batches()
  stop_a_merge()
  for id in 4000..4005 { put_distinct(id, count: 1) }
  expect textindex.merge_once(Evidence) and Evidence.backlog() == 4
  expect textindex.merge_once(Evidence) and Evidence.backlog() == 0
}

test "a stopped merge goes before a new one that would copy more" {
  put_four_large_batches()
  stop_a_merge()
  for batch in 2..7 { put_distinct(5000 * batch, count: 5000) }
  expect textindex.merge_once(Evidence) and Evidence.view().segment_count() == 6
}

test "two stopped merges are taken over one by one, each with its own segments" {
  // The second merge is the cheaper, so it starts before the first is taken over.
  for round in 0..2 {
    for batch in 0..4 {
      put_distinct(4000 * round + 1000 * batch, count: 1000 - 100 * round)
    }

    expect Evidence.backlog() == 4 * round + 4
    stop_a_merge()
  }

  expect textindex.merge_once(Evidence) and Evidence.view().segment_count() == 5
  expect textindex.merge_once(Evidence) and Evidence.view().segment_count() == 2
}

test "a merge that a request finished isn't done again once that request has ended" {
  put_four_large_batches()
  expect tasks.isolated(() => textindex.merge_once(Evidence))
  expect not textindex.merge_once(Evidence) and Evidence.view().count("card") == 4000
}

test "only one of several mergers takes a stopped merge over" {
  for batch in 0..4 { put_distinct(100 * batch, count: 100) }
  stop_a_merge()
  did_merge = simulate(() => cores.map([0, 1, 2], _ => textindex.merge_once(Evidence)))
  expect did_merge.count(did => did) == 1 and Evidence.view().count("card") == 400
}

fn stop_a_merge_after(delay: Duration) {
  tasks.isolated(() => {
    _ = Evidence.start_job()
    if tasks.sleep(delay) is :woke { panic("stopped in the middle of a merge") }
  }) catch StopReport(_) {}
}

test "a sleeping merger takes over from one that's stopped, and a waiting importer goes on"
    with Evidence = Index.new(throttle: Throttle { free_backlog: 3, max_backlog: 4 }) {
  sim.set_max_delay(0ms)
  sim.allow_panics(1)
  for id in 0..4 { put(id) }
  other_start = each(1m, 3m, 1h)
  start = Clock.monotonic()
  _ = tasks.all(
    () => {
      expect tasks.limit_waits(1h, () => put(4)) succeeds
      expect Clock.monotonic() - start == 10m
    },
    () => if tasks.sleep(2m) is :woke {
      tasks.limit_waits(1h, () => textindex.keep_merging(Evidence))
    },
    // The wake may go to this other merger, which is canceled at that moment.
    () => tasks.race(
      () => stop_a_merge_after(10m),
      () => if tasks.sleep(other_start) is :woke { textindex.keep_merging(Evidence) },
    ),
  )

  expect ids_found("card") == [0, 1, 2, 3, 4] and Evidence.view().segment_count() == 2
}

data Import { text_size: u8, is_merger_stopped: Bool }

test "merges start in order of cost, whether they're new or were stopped" (imports: List<Import>)
    with Evidence = Index.new(
      MergePolicy { min_segments: 2, max_segments: 3 },
      Throttle { free_backlog: 1 << 55, max_backlog: 1 << 56 },
    ) {
  for id, step in imports {
    put(id, "x".repeat(step.text_size))
    if step.is_merger_stopped { _ = tasks.isolated(() => Evidence.start_job()) }
  }

  var last_cost = 0.0, taken = Set<Int>()
  while Evidence.start_job() is some(inputs) {
    cost = F64(inputs.sum(input => input.live_bytes)) / F64(inputs.size - 1)
    expect cost >= last_cost
    for input in inputs { expect taken.add(input.number) }
    last_cost = cost
  }

  expect taken.size == Evidence.backlog()
}

test "a new merge goes before a stopped one of the same cost" {
  for id in 0..4 { put(id) }
  _ = tasks.isolated(() => Evidence.start_job())
  for id in 4..8 { put(id) }
  expect Evidence.start_job() is some(inputs) and inputs.all(input => input.number >= 4)
}
