// The plain version of the index: a map from id to text, which a search reads from end to end. Only
// `batch_of` and `expect_same` touch the package.
import textindex { Batch, View }
import ./plain_ranking { Cards }

// With so few ids and words, changes often meet.
pub type Id = Int where 0 <= it < 12
pub type Word = carbon | tax | emissions | emissionless
pub type Words = List<Word> where it.size <= 4
pub type Change = put(Id, Words) | delete(Id) | append(Id, Words)
pub type Changes = List<Change> where it.size <= 5

pub type Model { pub readonly texts: Map<Int, Text> = Map() }

pub fn Model.new() -> Model { Model {} }

// The version makes each revision's text different from those before.
pub fn Model.apply(edit self, changes: [Change], version: Int) {
  for change in changes {
    match change {
      :put(id, words) => @texts[id] = text_of(words, version)
      :delete(id) => @texts.swap_remove(id)
      :append(id, words) => if edit @texts.get(id) is some(text) { text.add(note_of(words)) }
    }
  }
}

fn Model.search(self, query: Str) -> List<(Int, Text)> {
  @texts.filter((_, text) => query.words().all(word => text.words().has(word))).into_list().sorted()
}

fn text_of(words: [Word], version: Int) -> Text {
  "card v{version} {words.map(word => word.name).join(" ")}"
}

// A note may be empty, or run on from its card's last word.
fn note_of(words: [Word]) -> Text { words.map(word => word.name).join(" ") }

pub fn batch_of(changes: [Change], version: Int) -> Batch {
  var batch = Batch.new()
  for change in changes {
    match change {
      :put(id, words) => batch.put(id, text_of(words, version))
      :delete(id) => batch.delete(id)
      :append(id, words) => batch.append(id, note_of(words))
    }
  }

  batch
}

pub fn expect_same(view: View, model: Model) {
  expect view.document_count() == model.texts.size
  expect view.documents().map(found => (found.id, Text(found.text))) == model.search("card")
  for id in 0..12 { expect view.get(id) == model.texts.get(id) }
  for query in ["card", "emissions", "tax emissionless"] {
    expected = model.search(query)
    expect view.search(query).map(found => (found.id, Text(found.text))) == expected
    page = view.search(query, limit: 2, after: 3).map(found => (found.id, Text(found.text)))
    expect page == expected.filter(((id, _)) => id > 3).first_items(2)
    expect view.count(query) == expected.size
  }

  var cards = Cards.new()
  for id, text in model.texts { cards.put(id, text) }
  expect cards.agree_with(view, "carbon-tax OR emission*", 6)
}
