// What the tests share: one port for the index, and short ways to change it and read it.
import textindex { Batch, Index, Throttle, View }

pub locked port Evidence = Index

// These make a batch, and publish nothing.

pub fn puts(cards: [(Int, Str)]) -> Batch {
  var batch = Batch.new()
  for (id, text) in cards { batch.put(id, text) }
  batch
}

// The ids start at 1.
pub fn numbered(texts: [Str]) -> Batch {
  puts(List.filled_by(texts.size, at => (at + 1, texts[at])))
}

pub fn notes(pairs: [(Int, Str)]) -> Batch {
  var batch = Batch.new()
  for (id, note) in pairs { batch.append(id, note) }
  batch
}

pub fn deletions(ids: [Int]) -> Batch {
  var batch = Batch.new()
  for id in ids { batch.delete(id) }
  batch
}

// Each of these publishes one batch. A range includes its last id.

pub fn put(id: Int, text: Str = "card") { textindex.publish(Evidence, puts([(id, text)])) }

pub fn delete(id: Int) { textindex.publish(Evidence, deletions([id])) }

pub fn put_range(first: Int, last: Int) {
  textindex.publish(Evidence, puts(ids_in(first, last).map(id => (id, "card"))))
}

pub fn delete_range(first: Int, last: Int) {
  textindex.publish(Evidence, deletions(ids_in(first, last)))
}

pub fn ids_in(first: Int, last: Int) -> List<Int> {
  List.filled_by(last + 1 - first, at => first + at)
}

// Puts cards from id 100 on, until the default throttle has no room.
pub fn fill_backlog() {
  var id = 100
  while Evidence.backlog() < Throttle {}.max_backlog {
    put(id, "Some other card")
    id += 1
  }
}

pub fn ids_found(query: Str) -> List<Int> { Evidence.view().search(query).map(card => card.id) }

pub fn text_of(id: Int) -> Text? { Evidence.view().get(id) }

// Returns a view of another index, which has just these cards.
pub fn view_of(texts: [Str]) -> View {
  with Evidence = Index.new() {
    textindex.publish(Evidence, numbered(texts))
    Evidence.view()
  }
}

// Returns each ranked hit's id and rounded score.
pub fn scores(view: View, query: Str) -> Text {
  page = view.ranked_search(query)
  expect page.total == page.hits.size and page.hits.all(hit => view.get(hit.id) == hit.text)
  page.hits.map(hit => "{hit.id} ({hit.score.to_fixed(6)})").join(", ")
}
