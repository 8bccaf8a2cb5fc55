// Appending notes to cards.
import cores
import sim
import tasks
import textindex { Batch, Canceled, Index }
import ./helpers {
  Evidence, delete, fill_backlog, ids_found, notes, numbered, put, scores, text_of,
}

with Evidence = Index.new()

fn publish_tax_cards() {
  textindex.publish(Evidence, numbered(["A carbon tax cuts emissions.", "Raise the tax", ""]))
}

fn cards() -> List<(Int, Text)> {
  Evidence.view().documents().map(card => (card.id, Text(card.text)))
}

test "a note is found and scored with its card, and a held view doesn't have it" {
  publish_tax_cards()
  held = Evidence.view()
  textindex.publish(Evidence, notes([(1, " Smith 2026")]))

  view = Evidence.view()
  expect view.get(1) == "A carbon tax cuts emissions. Smith 2026" and view.document_count() == 3
  expect ids_found("carbon smith") == [1]
  expect scores(view, "tax") == "2 (0.490051), 1 (0.324140)"
  expect scores(view, `"emissions smith"`) == "1 (1.352868)"
  expect held.get(1) == "A carbon tax cuts emissions." and held.search("smith").is_empty()
}

test "nothing comes between a text and its note, and either may be empty" {
  publish_tax_cards()
  textindex.publish(Evidence, notes([(1, ""), (2, "es"), (3, "Café")]))
  expect cards() == [(1, "A carbon tax cuts emissions."), (2, "Raise the taxes"), (3, "Café")]
  expect ["tax", "taxes", "cafe", "es"].map(query => ids_found(query)) == [[1], [2], [3], []]
}

test "a note may finish its card's last word with a subscript or an accent, or after a soft hyphen" {
  textindex.publish(Evidence, numbered(["Cut CO", "The cafe", "emis\u{ad}"]))
  textindex.publish(Evidence, notes([(1, "₂"), (2, "\u{301} levy"), (3, "sions")]))
  view = Evidence.view()
  expect scores(view, "co2") == "1 (0.980829)"
  expect scores(view, `"cafe levy"`) == "2 (1.628547)"
  expect scores(view, "emissions") == "3 (1.233042)"
  for query in ["co", "emis"] { expect scores(view, query) == "" and ids_found(query) == [] }
}

test "a note on a missing card does nothing, then or later" {
  publish_tax_cards()
  batch = notes([(9, " #aff"), (2, " #aff")])
  expect batch.size() == 2
  textindex.publish(Evidence, batch)
  expect Evidence.view().get(9) is none and ids_found("aff") == [2]
  put(9, "New")
  expect Evidence.view().get(9) == "New"
}

test "a batch's changes to one id apply in order" {
  publish_tax_cards()
  var batch = notes([(1, " a"), (1, " b"), (2, " x")])
  batch.put(2, "Levy")
  batch.append(2, " y")
  batch.delete(3)
  batch.append(3, "z")
  batch.put(4, "Cap")
  batch.append(4, " it")
  batch.delete(4)
  expect batch.size() == 4
  textindex.publish(Evidence, batch)
  expect cards() == [(1, "A carbon tax cuts emissions. a b"), (2, "Levy y")]
}

test "a note goes on the text that its card has at each publish" {
  publish_tax_cards()
  batch = notes([(2, " now")])
  put(2, "Cut the levy")
  textindex.publish(Evidence, batch)
  expect Evidence.view().get(2) == "Cut the levy now"
  textindex.publish(Evidence, batch)
  expect Evidence.view().get(2) == "Cut the levy now now"
}

test "adding to a batch doesn't change a text that it has already published" {
  var batch = numbered(["Levy"])
  textindex.publish(Evidence, batch)
  batch.append(1, " it")
  expect cards() == [(1, "Levy")]
  for _ in 0..2 { textindex.publish(Evidence, batch) }
  expect cards() == [(1, "Levy it")]
}

test "a batch that only deletes, or appends to missing cards, isn't throttled" {
  sim.set_max_delay(0ms)
  publish_tax_cards()
  fill_backlog()
  var batch = notes([(9, " x")])
  batch.delete(3)
  start = Clock.monotonic()
  tasks.limit_waits(1s, () => textindex.publish(Evidence, batch))
  expect Clock.monotonic() == start and Evidence.view().get(3) is none
}

test "a note on a card is throttled, and isn't added if its publish is canceled" {
  publish_tax_cards()
  fill_backlog()
  batch = notes([(2, each("", " now"))])
  expect tasks.limit_waits(1h, () => textindex.publish(Evidence, batch)) fails Canceled {}
  expect Evidence.view().get(2) == "Raise the tax"
}

test "notes that waited for room go on the cards as they are afterward" {
  publish_tax_cards()
  fill_backlog()
  _ = tasks.all(
    () => textindex.publish(Evidence, notes([(1, " a"), (2, " b"), (3, " c"), (4, " d")])),
    () => {
      _ = tasks.sleep(1m)
      delete(1)
      while textindex.merge_once(Evidence) {}
    },
  )

  expect cards().filter(((id, _)) => id < 100) == [(2, "Raise the tax b"), (3, " c")]
}

test "a note whose card arrives after its publish began waits for room" {
  publish_tax_cards()
  at_start = Evidence.view()
  put(999, "New")
  fill_backlog()

  var batch = notes([(999, " x")])
  for id in [2, 3] { batch.delete(id) }
  Evidence.view.answer_next(at_start)
  _ = tasks.all(
    () => textindex.publish(Evidence, batch),
    () => {
      _ = tasks.sleep(1m)
      expect [2, 3, 999].map(id => text_of(id)) == ["Raise the tax", "", "New"]
      expect textindex.merge_once(Evidence)
    },
  )

  expect [2, 3, 999].map(id => text_of(id)) == [none, none, "New x"]
}

test "100,000 cards each get a note in one batch" {
  set_time_limit(120s)
  publish_tax_cards()
  var tags = Batch.new()
  for first in 10..100_010 by 1000 {
    var batch = Batch.new()
    for id in first..first + 1000 {
      batch.put(id, "evidence")
      tags.append(id, " #neg")
    }

    textindex.publish(Evidence, batch)
    while textindex.merge_once(Evidence) {}
  }

  textindex.publish(Evidence, tags)
  loop {
    view = Evidence.view()
    expect view.count("neg") == 100_000 and view.count("evidence") == 100_000
    expect view.document_count() == 100_003
    if not textindex.merge_once(Evidence) { break }
  }
}

test "threads that append at once lose and repeat no note"
    with Evidence = Index.new(textindex.MergePolicy { min_segments: 2 }) {
  for id in 1..=3 { put(id, "") }
  Evidence.expect_importers(3)
  simulate(() => cores.each(4, thread => {
    if thread == 3 { return textindex.merge_while_importing(Evidence) }
    note = "{thread} "
    for _ in 0..2 { textindex.publish(Evidence, notes([(1, note), (2, note)])) }
    Evidence.importer_finished()
  }))

  text = cards()[0].1
  expect text.words().list().sorted() == ["0", "0", "1", "1", "2", "2"]
  expect cards() == [(1, text), (2, text), (3, "")]
}

test "notes that race with another batch come wholly before it or after it" {
  publish_tax_cards()
  var other = Batch.new()
  other.delete(1)
  other.put(2, "Levy")
  other.put(4, "Cap")
  batches = [notes([(1, " a"), (2, " b"), (3, " c"), (4, " d")]), other]
  first = each(0, 1)
  simulate(() => cores.each(2, thread => textindex.publish(Evidence, batches[thread ^ first])))
  expect cards() == [(2, "Levy"), (3, " c"), (4, "Cap")]
    or cards() == [(2, "Levy b"), (3, " c"), (4, "Cap d")]
}
