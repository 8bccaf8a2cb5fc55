// A segment that's mostly deleted is rewritten, so that its memory comes back. test/memory.stet
// measures that.
import cores
import sim
import tasks { Limits, StopReport }
import ../textindex { Batch, Index, Throttle, merge_once }
import ./helpers {
  Evidence, delete, delete_range, ids_found, ids_in, notes, numbered, put, put_range, view_of,
}
import ./six_cards

with Evidence = Index.new()

test "a segment is rewritten once more than half of it is deleted" {
  put_range(1, 10)
  held = Evidence.view()
  delete_range(1, 5)
  expect not merge_once(Evidence)
  delete_range(6, 6)
  expect Evidence.backlog() == 0
  expect merge_once(Evidence) and not merge_once(Evidence)
  expect Evidence.view().segment_count() == 1 and ids_found("card") == [7, 8, 9, 10]
  expect held.search("card").map(card => card.id) == [1, 2, 3, 4, 5, 6, 7, 8, 9, 10]
}

test "a card that gets a note counts as deleted from its old segment" {
  put_range(1, 10)
  textindex.publish(Evidence, notes(ids_in(1, 5).map(id => (id, " x"))))
  expect not merge_once(Evidence)
  textindex.publish(Evidence, notes([(6, " x")]))
  expect Evidence.backlog() == 0
  expect merge_once(Evidence) and not merge_once(Evidence)

  view = Evidence.view()
  expect view.segment_count() == 3 and view.count("card") == 10 and view.count("x") == 6
}

test "the half is measured in bytes, and not in cards" {
  var batch = Batch.new()
  batch.put(1, "card".pad_end(1000))
  for id in 2..=10 { batch.put(id, "card") }
  textindex.publish(Evidence, batch)

  (first, last, is_due) = each((1, 1, true), (2, 10, false))
  delete_range(first, last)
  expect merge_once(Evidence) == is_due
}

test "a merge goes before a rewrite that would copy less" {
  put_range(1, 10)
  delete_range(1, 9)
  for batch in 1..=4 { put_range(100 * batch, 100 * batch + 99) }
  expect Evidence.view().segment_count() == 5 and Evidence.backlog() == 4
  expect Evidence.view().count("card") == 401
  for is_due in [true, true, false] {
    expect merge_once(Evidence) == is_due
    expect Evidence.view().segment_count() == 2 and Evidence.backlog() == 0
    expect Evidence.view().count("card") == 401
  }
}

test "a sleeping merger wakes for each rewrite that a deletion makes due" {
  put_range(1, 10)
  _ = tasks.race(
    () => for last in [6, 9] {
      _ = tasks.sleep(1s)
      expect delete_range(1, last) succeeds
      _ = tasks.sleep(1s)
      expect not merge_once(Evidence)
    },
    () => textindex.keep_merging(Evidence),
  )
}

test "mergers leave no rewrite undone, while importers delete and a view is held" {
  put_range(1, 40)
  held = Evidence.view()
  Evidence.expect_importers(2)
  simulate(() => cores.each(4, thread => {
    if thread >= 2 { return textindex.merge_while_importing(Evidence) }
    for count in [12, 17, 19] {
      delete_range(20 * thread + 1, 20 * thread + count)
      expect ids_found("card").count(id => (id - 1) / 20 == thread) == 20 - count
    }

    Evidence.importer_finished()
  }))

  expect not merge_once(Evidence) and ids_found("card") == [20, 40] and held.count("card") == 40
}

test "only one of several mergers takes a stopped rewrite over" {
  put_range(1, 5000)
  delete_range(1, 3000)
  sim.allow_panics(1)
  expect tasks.isolated(Limits { memory: 20_000 }, () => merge_once(Evidence)) fails StopReport {
    reason: :memory,
    ..,
  }

  expect Evidence.backlog() == 0

  left = each(0, 2)
  delete_range(1, 5000 - left)
  did_merge = simulate(() => cores.map([0, 1, 2], _ => merge_once(Evidence)))
  expect did_merge.count(did => did) == 1 and Evidence.view().count("card") == left
  expect Evidence.view().segment_count() == Int(left > 0)
}

// Publishes a segment of cards from `first` on, and then deletes the first few.
fn put_and_delete(first: Int, deleted: Int, kept: Int) {
  put_range(first, first + deleted + kept - 1)
  delete_range(first, first + deleted - 1)
}

test "what's deleted or revised during a rewrite doesn't come back" {
  put_and_delete(1, deleted: 6, kept: 4)
  inputs = Evidence.start_job()

  var changes = Batch.new()
  changes.delete(7)
  changes.put(8, "revised")
  textindex.publish(Evidence, changes)

  Evidence.start_job.answer_next(inputs)
  expect merge_once(Evidence) and not merge_once(Evidence)
  expect ids_found("card") == [9, 10] and ids_found("revised") == [8]
  expect Evidence.view().get(7) is none
}

test "what's deleted before or during a rewrite counts toward no score" {
  alone = six_cards.expect_answers(view_of(six_cards.texts))

  var cards = numbered(six_cards.texts)
  for id in 10..110 { cards.put(id, "tax tax levy") }
  textindex.publish(Evidence, cards)
  for id in 10..100 { delete(id) }
  inputs = Evidence.start_job()
  for id in 100..110 { delete(id) }
  expect six_cards.expect_answers(Evidence.view()) == alone

  Evidence.start_job.answer_next(inputs)
  expect merge_once(Evidence) and six_cards.expect_answers(Evidence.view()) == alone

  // The deletions that were carried over make another rewrite due.
  expect merge_once(Evidence) and six_cards.expect_answers(Evidence.view()) == alone
}

test "rewrites never hold an importer up, whether they're due, under way or stopped"
    with Evidence = Index.new(throttle: Throttle { free_backlog: 0, max_backlog: 1 }) {
  for kept in [3, 2, 1] {
    put_and_delete(100 * kept, deleted: 6, kept: kept)
    if kept == 3 { expect Evidence.start_job() is not none }
    if kept == 2 {
      expect tasks.isolated(() => Evidence.start_job()) is not none
    }

    expect Evidence.backlog() == 0 and Evidence.pause() == 0s
  }

  expect tasks.limit_waits(1s, () => put(0)) succeeds
}

test "a segment joins no merge until its rewrite has ended" {
  put_and_delete(1, deleted: 9, kept: 1)
  inputs = Evidence.start_job()
  for id in 11..14 { put(id) }
  expect Evidence.backlog() == 0 and not merge_once(Evidence)

  Evidence.start_job.answer_next(inputs)
  expect merge_once(Evidence) and Evidence.backlog() == 4
}

type CardCount = Int where 1 <= it <= 20
data Revision { deleted: CardCount, kept: CardCount, is_merger_stopped: Bool }

test "rewrites start after all merges, in order of cost, whether they're new or were stopped" (
  revisions: List<Revision>,
) with Evidence = Index.new(throttle: Throttle { free_backlog: 1 << 55, max_backlog: 1 << 56 }) {
  for at, step in revisions {
    put_and_delete(100 * at, step.deleted, step.kept)
    if step.is_merger_stopped { _ = tasks.isolated(() => Evidence.start_job()) }
  }

  var merged = List<Int>(), rewritten = List<Int>()
  while Evidence.start_job() is some(inputs) {
    if inputs is [input] {
      rewritten.push(input.number)
    } else {
      expect rewritten.is_empty()
      merged.append(inputs.map(input => input.number))
    }
  }

  // No merge has finished, so each segment's number is its position in `revisions`.
  expect rewritten.map(at => revisions[at].kept).is_sorted() and Evidence.backlog() == merged.size
  for at, step in revisions {
    expect rewritten.count(number => number == at)
      == Int(step.deleted > step.kept and not merged.has(at))
  }
}

test "a stopped rewrite goes before a new one of the same cost" {
  put_and_delete(1, deleted: 6, kept: 4)
  _ = tasks.isolated(() => Evidence.start_job())
  put_and_delete(11, deleted: 6, kept: 4)
  expect Evidence.start_job() is some([input]) and input.number == 0
}
