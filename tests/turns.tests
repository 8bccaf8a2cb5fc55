// Importers that change the cards that another is appending to.
import cores
import sim
import tasks { Limits, StopReport }
import ../textindex { Batch, Canceled, Index, MergePolicy, Throttle }
import ./helpers { Evidence, deletions, fill_backlog, notes, numbered, puts, text_of }
import ./model { Change, Model, Word, batch_of }

with Evidence = Index.new()

type ContestedId = Int where 1 <= it <= 3

fn publish(batch: Batch) { textindex.publish(Evidence, batch) }

fn texts() -> List<Text?> { [1, 2, 3].map(id => text_of(id)) }

fn publish_one_two_three() { publish(numbered(["one", "two", "three"])) }

test "however long others keep changing its cards, each sends a batch of notes back once at most" (
  others: [List<ContestedId>; 2],
) with Evidence = Index.new(throttle: Throttle { free_backlog: 100, max_backlog: 101 }) {
  publish_one_two_three()
  simulate(() => cores.each(3, thread => {
    deleted = others.get(thread) else return publish(notes([(1, " x"), (2, " x")]))
    for round in 0..12 {
      var batch = deletions(deleted.map(id => Int(id)))
      batch.put(1 + thread, "v{round}")
      publish(batch)
    }
  }))

  expect Evidence.commit.calls.count(call => call.result == false) <= others.size
}

// Returns how many minutes the publish took.
fn publish_after(delay: Duration, batch: Batch) -> Int {
  _ = tasks.sleep(delay)
  start = Clock.monotonic()
  publish(batch)
  (Clock.monotonic() - start).seconds() / 60
}

// Indexing takes no simulated time, so this stands for a batch that's slow to redo card 1.
fn hold_turn_for(time: Duration, is_stopped: Bool = false) {
  tasks.isolated(() => {
    ticket = Evidence.join_line(Frozen.of([1]), Set())
    _ = tasks.sleep(time)
    if is_stopped { panic("stopped in its turn") }
    Evidence.leave_line(ticket)
  }) catch StopReport(_) {}
}

test "only changes to its cards wait for a batch of notes, until it ends or is stopped" {
  sim.set_max_delay(0ms)
  sim.allow_panics(1)
  publish_one_two_three()
  var waiter = each(puts([(1, " waiter")]), notes([(1, " waiter")]), deletions([1]))
  waiter.append(2, " waiter")
  is_stopped = each(false, true)
  (_, waited, _) = tasks.all(
    () => hold_turn_for(10m, is_stopped),
    () => publish_after(1m, waiter),
    () => {
      // These don't wait for the batch that's waiting either, though it appends to their card.
      expect publish_after(2m, puts([(2, "new"), (3, "new")])) == 0
      for _ in 0..3 { expect publish_after(0s, notes([(2, "!")])) == 0 }
      expect texts() == ["one", "new!!!", "new"]
    },
  )

  expect waited == 9 and texts()[1] == "new!!! waiter"
}

test "those that wait go in order, and one that's canceled publishes nothing" {
  sim.set_max_delay(0ms)
  publish_one_two_three()
  (_, _, waited) = tasks.all(
    () => hold_turn_for(10m),
    () => {
      expect tasks.limit_waits(5m, () => publish_after(1m, notes([(1, " 1")]))) fails Canceled {}
    },
    () => tasks.map([2, 3, 4], minute => publish_after(1m * minute, notes([(1, " {minute}")]))),
  )

  expect waited == [8, 7, 6] and texts()[0] == "one 2 3 4"
}

test "a stop frees the others even if its wake goes to one that then gives up" {
  sim.set_max_delay(0ms)
  sim.allow_panics(1)
  (_, _, waited) = tasks.all(
    () => hold_turn_for(10m, is_stopped: true),
    () => {
      ticket = Evidence.join_line(Frozen.of([]), Set())
      _ = Evidence.signals().line.wait()
      Evidence.leave_line(ticket)
    },
    () => publish_after(1m, puts([(1, "new")])),
  )

  expect waited == 9
}

test "a throttled batch of notes doesn't hold up a deletion, and then goes before a later put" {
  sim.set_max_delay(0ms)
  publish_one_two_three()
  fill_backlog()
  _ = simulate(
    only: [],
    () => tasks.all(
      () => publish(notes([(1, " x"), (2, " x"), (3, " x")])),
      () => publish_after(1m, puts([(3, "new")])),
      () => {
        expect publish_after(2m, deletions([1])) == 0 and texts() == [none, "two", "three"]
        expect textindex.merge_once(Evidence)
      },
    ),
  )

  expect texts() == [none, "two x", "new"]
}

test "a deletion stops waiting its turn when the backlog fills" {
  sim.set_max_delay(0ms)
  publish_one_two_three()
  (_, waited, _) = tasks.all(
    () => hold_turn_for(1h),
    () => publish_after(1m, deletions([1])),
    () => if tasks.sleep(5m) is :woke { fill_backlog() },
  )

  expect waited == 4 and texts()[0] is none
}

test "a batch of notes that's canceled while it waits for room leaves nobody waiting" {
  publish_one_two_three()
  fill_backlog()
  expect tasks.limit_waits(1m, () => publish(notes([(1, " x")]))) fails Canceled {}
  expect textindex.merge_once(Evidence)
  expect publish_after(0s, notes([(1, " y")])) == 0 and texts()[0] == "one y"
}

// Moves a change to one of cards 1 to 3, so that batches often meet, and gives it its importer's
// own word, so that the texts show the order in which they were published.
fn contested(change: Change, importer: Int) -> Change {
  match change {
    :put(id, _) => :put(1 + id % 3, [Word.all[importer]])
    :append(id, _) => :append(1 + id % 3, [Word.all[importer]])
    :delete(id) => :delete(1 + id % 3)
  }
}

// The simulation may cancel or stop this at any point. The batch also deletes the card `marker`.
fn publish_at_risk(changes: [Change], marker: Int) {
  var batch = batch_of(changes, version: marker)
  batch.delete(marker)
  tasks.isolated(() => {
    publish(batch) catch Canceled {} {
      expect tasks.is_canceled() and not has_shown(marker)
      return
    }

    expect has_shown(marker)
  }) catch StopReport(_) {}
}

fn has_shown(marker: Int) -> Bool { Evidence.view().get(marker) is none }

test "batches that race all get through, in some order, whichever are canceled or stopped" (
  drawn: [[Change; 2]; 3],
  is_tight: Bool,
) {
  batches = [0, 1, 2].map(importer => drawn[importer].map(change => contested(change, importer)))
  throttle = if is_tight { Throttle { free_backlog: 0, max_backlog: 1 } } else { Throttle {} }
  with Evidence = Index.new(MergePolicy { min_segments: 2 }, throttle) {
    opening = List.filled_by(6, at => Change.put(1 + at, []))
    publish(batch_of(opening, version: 0))
    Evidence.expect_importers(3)
    simulate(() => cores.each(4, thread => {
      changes = batches.get(thread) else return textindex.merge_while_importing(Evidence)
      publish_at_risk(changes, marker: 4 + thread)
      Evidence.importer_finished()
    }))

    orders = [[4, 5, 6], [4, 6, 5], [5, 4, 6], [5, 6, 4], [6, 4, 5], [6, 5, 4]]
    outcomes = orders.map(order => {
      var model = Model.new()
      model.apply(opening, version: 0)
      for marker in order {
        if has_shown(marker) { model.apply(batches[marker - 4], version: marker) }
      }

      [1, 2, 3].map(id => model.texts.get(id).map(text => Text(text)))
    })

    expect outcomes.has(texts())
    expect publish_after(0s, notes([(1, " later"), (2, " later"), (3, " later")])) == 0
  }
}
