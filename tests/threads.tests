// Importers, searchers and mergers at the same time, in many orders.
import cores
import tasks
import textindex { Batch, Index, MergePolicy, View }
import ./helpers { Evidence, delete, put }
import ./plain_ranking { Cards }

const importers = 3
const rounds = 4
const contested_ids = [1000, 1001]

fn eager_index() -> Index { Index.new(MergePolicy { min_segments: 2, max_segments: 3 }) }

// In each round an importer adds two cards, deletes one from its last round, and revises the two
// cards that everyone revises.
fn import_cards(importer: Int) {
  for round in 0..rounds {
    id = 100 * importer + 2 * round
    var batch = Batch.new()
    batch.put(id, "lasting by{importer}")
    batch.put(id + 1, "draft by{importer}")
    if round > 0 { batch.delete(id - 1) }
    for contested in contested_ids { batch.put(contested, "contested {importer} {round}") }
    textindex.publish(Evidence, batch)
    expect Evidence.view().search("draft by{importer}").map(card => card.id) == [id + 1]
  }
}

fn expect_whole_batches(view: View) {
  if view.document_count() == 0 { return }
  contested = view.search("contested")
  expect contested.map(card => card.id) == contested_ids and contested[0].text == contested[1].text
  for importer in 0..importers {
    expect view.count("draft by{importer}") == min(view.count("lasting by{importer}"), 1)
  }
}

fn expect_plain_ranking(view: View) {
  var cards = Cards.new()
  for card in view.documents() { cards.put(card.id, card.text) }
  expect cards.agree_with(view, "contested OR draft-by*", 3)
}

fn search_repeatedly() {
  var held = List<(View, Text)>()
  for _ in 0..rounds {
    view = Evidence.view()
    expect_whole_batches(view)
    expect_plain_ranking(view)
    held.push((view, contents(view)))
  }

  for (view, first_seen) in held { expect contents(view) == first_seen }
}

fn contents(view: View) -> Text {
  view.documents().map(card => "{card.id} {card.text}").join(",")
}

test "searches see whole batches while threads import and merge" with Evidence = eager_index() {
  Evidence.expect_importers(importers)
  simulate(() => cores.each(importers + 3, thread => {
    if thread < importers {
      import_cards(thread)
      Evidence.importer_finished()
    } else if thread == importers {
      search_repeatedly()
    } else {
      textindex.merge_while_importing(Evidence)
    }
  }))

  expect_whole_batches(Evidence.view())
  expect Evidence.view().count("lasting") == importers * rounds and Evidence.backlog() == 0
}

data GaveUp {}
unique type Importing {} cleanup Evidence.importer_finished()

fn import_beside_mergers(importer: Int, gives_up: Bool) {
  Evidence.expect_importers(1)
  cores.each(3, thread => {
    if thread > 0 { return textindex.merge_while_importing(Evidence) }
    _importing = Importing {}
    import_cards(importer)
    expect Evidence.is_importing()
    if gives_up { fail GaveUp {} }
  })
}

test "an importer's failure stops the mergers, and leaves the index usable"
    with Evidence = eager_index() {
  expect simulate(() => import_beside_mergers(0, gives_up: true)) fails GaveUp {}
  import_beside_mergers(1, gives_up: false)
  expect Evidence.view().count("lasting") == 2 * rounds and Evidence.backlog() == 0
}

test "an importer that fails without finishing stops its mergers, and is still expected"
    with Evidence = eager_index() {
  Evidence.expect_importers(1)
  expect simulate(() => cores.each(3, thread => {
    if thread == 0 { fail GaveUp {} }
    textindex.merge_while_importing(Evidence)
  })) fails GaveUp {}

  expect Evidence.is_importing()
}

test "a merge that the very last batch makes due isn't left undone" with Evidence = eager_index() {
  put(1)
  Evidence.expect_importers(1)
  merger = each(0, 1)
  simulate(() => cores.each(2, thread => {
    if thread == merger { return textindex.merge_while_importing(Evidence) }
    put(2)
    Evidence.importer_finished()
  }))

  expect Evidence.view().segment_count() == 1
}

test "a merger stays for the second of two imports that overlap" with Evidence = Index.new() {
  Evidence.expect_importers(1)
  Evidence.expect_importers(1)
  cores.each(2, thread => {
    if thread == 0 { return textindex.merge_while_importing(Evidence) }
    Evidence.importer_finished()
    expect Evidence.is_importing()
    for id in 0..100 { put(id) }
    Evidence.importer_finished()
  })

  expect not Evidence.is_importing() and Evidence.view().count("card") == 100
}

test "a finish that wasn't expected isn't counted against a later import"
    with Evidence = Index.new() {
  Evidence.importer_finished()
  expect not Evidence.is_importing()
  Evidence.expect_importers(1)
  Evidence.expect_importers(0)
  expect Evidence.is_importing()
  Evidence.importer_finished()
  expect not Evidence.is_importing()
}

table Team | size: Size {
  nobody   | 0
  one      | 1
  three    | 3
  largest  | 1 << 56
}

type ImportStep = begin(Team) | finish

test "after any calls, a merger waits just if an expected importer hasn't finished" (
  steps: List<ImportStep>,
) with Evidence = Index.new() {
  var unfinished = List<Int>()  // The importers that each import has left.
  for step in steps {
    match step {
      :begin(team) => {
        Evidence.expect_importers(team.size)
        unfinished.push(team.size)
      }
      :finish => {
        Evidence.importer_finished()
        if not unfinished.is_empty() { unfinished[0] -= 1 }
      }
    }

    unfinished.retain(left => left > 0)
    merging = tasks.within(1h, () => textindex.merge_while_importing(Evidence))
    expect (merging is :whole(_)) == unfinished.is_empty()
    expect Evidence.is_importing() == not unfinished.is_empty()
  }
}

test "a merger that's about to leave stays for an import that has just begun"
    with Evidence = eager_index() {
  for id in 0..2 { put(id) }
  merger = each(0, 1)
  simulate(() => cores.each(2, thread => {
    if thread == merger {
      textindex.merge_while_importing(Evidence)
      return delete(0)  // This shows that it has left.
    }

    // If this thread gets the merge, then one was due until after the import began.
    Evidence.expect_importers(1)
    if textindex.merge_once(Evidence) {
      _ = tasks.sleep(1h)
      expect Evidence.view().get(0) is not none
    }

    Evidence.importer_finished()
  }))
}
