import cores
import sim
import tasks
import textindex { Batch, Canceled, Index, Throttle }
import ./helpers { Evidence, delete, put }

with Evidence =
  Index.new(throttle: Throttle { free_backlog: 4, max_backlog: 8, longest_pause: 16s })

fn seconds_to_put(id: Int) -> Int {
  start = Clock.monotonic()
  put(id)
  (Clock.monotonic() - start).seconds()
}

fn merge_after(delay: Duration) {
  _ = tasks.sleep(delay)
  expect textindex.merge_once(Evidence)
}

test "an importer slows down gradually, and then waits for a merge" {
  sim.set_max_delay(0ms)
  expect List.filled_by(8, id => seconds_to_put(id)) == [0, 0, 0, 0, 0, 1, 4, 9]
  (waited, _) = tasks.all(() => seconds_to_put(8), () => merge_after(10m))
  expect waited == 600 and seconds_to_put(9) == 0
}

test "an importer that waits goes on as soon as there's room, though the backlog is still high" {
  sim.set_max_delay(0ms)
  pairs = textindex.MergePolicy { min_segments: 2, max_segments: 2 }
  with Evidence = Index.new(pairs, Throttle { free_backlog: 2, max_backlog: 8 }) {
    for id in 0..8 { put(id) }
    (waited, _) = tasks.all(() => seconds_to_put(8), () => merge_after(10m))
    expect waited == 600 and Evidence.backlog() == 8
  }
}

test "a pause ends as soon as the mergers catch up" {
  sim.set_max_delay(0ms)
  for id in 0..7 { put(id) }
  (waited, _) = tasks.all(() => seconds_to_put(7), () => merge_after(2s))
  expect waited == 2
}

test "every importer's pause ends when the mergers catch up" {
  sim.set_max_delay(0ms)
  for id in 0..7 { put(id) }
  (waited, _) =
    tasks.all(() => tasks.map([7, 8, 9], id => seconds_to_put(id)), () => merge_after(2s))
  expect waited == [2, 2, 2]
}

test "an importer that runs out of time in a pause or a wait publishes nothing" {
  count = each(7, 8)
  for id in 0..count { put(id) }

  var batch = Batch.new()
  batch.put(0, "revised")
  batch.delete(1)
  expect tasks.limit_waits(1s, () => textindex.publish(Evidence, batch)) fails Canceled {}
  expect Evidence.view().count("card") == count and Evidence.view().count("revised") == 0
}

test "deleting isn't held up by a full backlog" {
  for id in 0..8 { put(id) }
  tasks.limit_waits(1s, () => delete(0))
  expect Evidence.view().get(0) is none
}

test "a batch that comes to nothing isn't held up by a full backlog" with Evidence = Index.new() {
  sim.set_max_delay(0ms)
  for id in 1..=60 { put(id) }

  var undone = Batch.new()
  undone.put(99, "card")
  undone.delete(99)
  start = Clock.monotonic()
  for batch in [Batch.new(), undone] { textindex.publish(Evidence, batch) }
  expect Clock.monotonic() == start and Evidence.backlog() == 60
  expect Evidence.view().segment_count() == 60 and Evidence.view().get(99) is none
}

test "only one of several importers gets the last room" {
  for id in 0..7 { put(id) }
  simulate(() => cores.each(3, importer => {
    tasks.limit_waits(1h, () => put(10 + importer)) catch Canceled {} {}
  }))

  expect Evidence.view().segment_count() == 8
}

test "importers that keep filling the backlog all get through" {
  tight = Throttle { free_backlog: 0, max_backlog: 1 }
  with Evidence = Index.new(textindex.MergePolicy { min_segments: 2 }, tight) {
    Evidence.expect_importers(3)
    simulate(() => cores.each(4, thread => {
      if thread == 3 { return textindex.merge_while_importing(Evidence) }
      for card in 0..4 { put(10 * thread + card) }
      Evidence.importer_finished()
    }))

    expect Evidence.view().count("card") == 12
  }
}
