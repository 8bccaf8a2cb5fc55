// Checks the rules on real threads, and that memory goes back once the last view lets go of it.
import cores
import random
import tasks
import textindex { Batch, Index, Throttle, View }
import ../tests/script_helpers { check, megabytes_in_use }

const importers = 3
const searchers = 2
const mergers = 2
const rounds = 3000
const contested_count = 5000
const throttle = Throttle { free_backlog: 6, max_backlog: 12, longest_pause: 1ms }

// Sizes here span fewer than 12 steps of the size ratio, and each step can have 3 settled segments.
const most_segments = 12 + 3 * 12

locked port Evidence = Index

// Each round revises cards that everyone revises, and replaces this importer's draft with another.
fn import_cards(importer: Int) {
  var rng = random.new(u64(importer))
  for round in 0..rounds {
    var batch = Batch.new()
    for _ in 0..30 {
      batch.put(rng.below(contested_count), "contested {importer} {round}")
    }

    draft = contested_count + importer * rounds + round
    batch.put(draft, "draft by{importer}")
    if round > 0 { batch.delete(draft - 1) }
    textindex.publish(Evidence, batch)
    drafts = Evidence.view().search("draft by{importer}").map(card => card.id)
    check(drafts == [draft], "a deleted draft never comes back")
  }

  Evidence.importer_finished()
}

fn search_while_importing() {
  var earlier = Evidence.view(), earlier_contents = contents(earlier)
  while Evidence.is_importing() {
    view = Evidence.view()
    ids = view.search("contested").map(card => card.id)
    check(ids == List.filled_by(contested_count, id => id), "one version of each card")
    check(ranked_ids(view).sorted() == ids, "ranked pages have each card once")
    check(view.segment_count() <= most_segments, "segments stay few")
    check(contents(earlier) == earlier_contents, "a view never changes")
    earlier_contents = contents(view)
    earlier = view
  }
}

fn ranked_ids(view: View) -> List<Int> {
  first = view.ranked_search("contest*", contested_count / 2).hits
  rest = view.ranked_search("contest*", after: first.last().map(hit => hit.rank())).hits
  (first + rest).map(hit => hit.id)
}

fn contents(view: View) -> Text {
  view.documents().map(card => "{card.id} {card.text}").join(",")
}

fn put_contested_cards(text: Str) {
  var batch = Batch.new()
  for id in 0..contested_count { batch.put(id, text) }
  textindex.publish(Evidence, batch)
}

fn check_threads() {
  put_contested_cards("contested")
  Evidence.expect_importers(importers)
  cores.each(importers + searchers + mergers, thread => {
    if thread < importers {
      import_cards(thread)
    } else if thread < importers + searchers {
      search_while_importing()
    } else {
      textindex.merge_while_importing(Evidence)
    }
  })

  check(Evidence.backlog() == 0, "the mergers catch up")
  check(Evidence.view().document_count() == contested_count + importers, "no card is lost")
}

fn check_freeing() {
  put_contested_cards("bulky".pad_end(20_000))
  var view = Evidence.view()
  put_contested_cards("slim")
  while_held = megabytes_in_use()
  check(view.count("bulky") == contested_count, "a view keeps its segments")

  view = Evidence.view()
  check(megabytes_in_use() < while_held - 90, "100 MB of revised text goes with its last view")
  check(view.count("slim") == contested_count, "a new view has the revisions")
}

// The second merger is usually asleep by the time that the first one's limit stops it.
fn check_stopped_merger() {
  for quarter in 0..4 {
    var batch = Batch.new()
    for id in quarter..400_000 by 4 { batch.put(id, "card w{id}") }
    textindex.publish(Evidence, batch)
  }

  Evidence.expect_importers(1)
  tasks.limit_waits(30s, () => cores.each(3, thread => {
    if thread == 0 {
      put_contested_cards("contested")
      Evidence.importer_finished()
    } else if thread == 1 {
      limits = tasks.Limits { memory: 20 << 20 }
      _ = tasks.isolated(limits, () => textindex.merge_once(Evidence)) catch tasks.StopReport(_) {}
    } else if tasks.sleep(2ms) is :woke {
      textindex.merge_while_importing(Evidence)
    }
  }))

  check(Evidence.backlog() == 0, "a stopped merge is taken over")
}

// Everyone adds a digit to the same two cards in each round.
fn check_notes() {
  put_contested_cards("")
  Evidence.expect_importers(importers)
  cores.each(importers + mergers, thread => {
    if thread >= importers { return textindex.merge_while_importing(Evidence) }
    var batch = Batch.new()
    for id in 0..2 { batch.append(id, "{thread}") }
    for _ in 0..rounds { textindex.publish(Evidence, batch) }
    Evidence.importer_finished()
  })

  view = Evidence.view()
  check(view.get(0) == view.get(1), "a batch's notes show together")
  for importer in 0..importers {
    check(view.get(0).map(text => text.count("{importer}")) == rounds, "each note is added once")
  }
}

fn check_notes_beside_revisions() {
  var cards = Batch.new(), notes = Batch.new()
  for id in 0..100_000 {
    cards.put(id, "card")
    notes.append(id, " noted")
  }

  textindex.publish(Evidence, cards)
  Evidence.expect_importers(1)
  tasks.limit_waits(30s, () => cores.each(3, thread => {
    if thread == 0 { return textindex.merge_while_importing(Evidence) }
    if thread == 1 {
      textindex.publish(Evidence, notes)
      return Evidence.importer_finished()
    }

    var rng = random.new(1)
    while Evidence.is_importing() and tasks.sleep(1ms) is :woke {
      var batch = Batch.new()
      batch.append(rng.below(100_000), " revised")
      textindex.publish(Evidence, batch)
    }
  }))

  check(Evidence.view().count("card noted") == 100_000, "a large batch of notes gets through")
}

// Returns whether the notes showed.
fn publish_notes_until(note: Str, deadline: Duration, limits: tasks.Limits) -> Bool {
  var batch = Batch.new()
  for id in 0..2 * contested_count { batch.append(id, " {note}") }
  var was_canceled = false
  tasks.limit_waits(deadline, () => {
    tasks.isolated(limits, () => textindex.publish(Evidence, batch))
  }) catch failure {
    was_canceled = failure is textindex.Canceled {}
  }

  noted = Evidence.view().count("steady {note}")
  check(noted == 0 or (noted == contested_count and not was_canceled), "all notes show, or none")
  noted > 0
}

// Each batch gets further than the last before its deadline cancels it or its limit stops it.
fn check_interrupted_notes() {
  var steady = Batch.new()
  for id in contested_count..2 * contested_count { steady.put(id, "steady") }
  textindex.publish(Evidence, steady)
  Evidence.expect_importers(2)
  tasks.limit_waits(2m, () => cores.each(3, thread => {
    if thread == 0 { return textindex.merge_while_importing(Evidence) }
    if thread == 1 {
      while Evidence.view().count("last") == 0 { put_contested_cards("contested") }
    } else {
      for step in 1..=40 {
        _ = publish_notes_until("late{step}", 1ms * step, tasks.Limits {})
        _ = publish_notes_until("large{step}", 2m, tasks.Limits { memory: 200_000 * step })
      }

      check(publish_notes_until("last", 2m, tasks.Limits {}), "later notes get through")
    }

    Evidence.importer_finished()
  }))
}

fn main() {
  with Evidence = Index.new(throttle: throttle) {
    check_threads()
    check_freeing()
    check_notes()
  }

  with Evidence = Index.new(throttle: Throttle { free_backlog: 3, max_backlog: 4 }) {
    check_stopped_merger()
  }

  with Evidence = Index.new() { check_notes_beside_revisions() }
  with Evidence = Index.new() { check_interrupted_notes() }
}
