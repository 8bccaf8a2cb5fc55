// Compares the index with a plain map of each document's words, on generated and real text.
// test/large.stet does the same for segments of several parts.
import random { Rng }
import textindex { Batch, Index, View }
import ../src/words
import ./helpers { Evidence }

type Card { text: Text, words: Set<Text> }

fn plain_search(cards: Map<Int, Card>, query: Str) -> List<Int> {
  wanted = words.split(query)
  if wanted.is_empty() { return [] }
  cards
    .filter_map((id, card) => if wanted.all(word => card.words.has(word)) { id } else { none })
    .sorted()
}

fn put_in_both(edit batch: Batch, edit cards: Map<Int, Card>, id: Int, text: Str) {
  batch.put(id, text)
  cards[id] = Card { text, words: Set.of(words.split(text)) }
}

fn expect_plain_answers(view: View, cards: Map<Int, Card>, query: Str, limit: Size, after: Int) {
  expected = plain_search(cards, query)
  expect view.count(query) == expected.size
  expect view.search(query).map(found => found.id) == expected
  expect view.search(query, limit).map(found => found.id) == expected.first_items(limit)

  later = view.search(query, limit, after)
  expect later.map(found => found.id) == expected.filter(id => id > after).first_items(limit)
  expect later.all(found => found.text == cards.get(found.id)?.text)
}

// Each word is half as common as the one before.
const vocabulary: [Str] = [
  "The", "of", "environmentally", "tax,", "café", "“κλίμα”", "2027", "emissions", "isn’t",
  "co2emitters",
]

fn any_text(edit rng: Rng) -> Text {
  var text = ""
  for rank, word in vocabulary {
    if rng.below(1 << rank) == 0 { text.add("{word} ") }
  }

  text
}

test "generated collections give the plain answers" (seed: u64) with Evidence = Index.new() {
  set_time_limit(120s)
  check_any_collection(seed, scale: 1)
}

test "collections that are large enough for bitmaps give the plain answers"
    with Evidence = Index.new() {
  set_time_limit(120s)
  check_any_collection(u64(each(0..4)), scale: 12)
}

fn check_any_collection(seed: u64, scale: Int) {
  var rng = random.new(seed), cards = Map<Int, Card>()
  for _ in 0..10 {
    var batch = Batch.new()
    for _ in 0..scale * [3, 150, 200][rng.below(3)] {
      id = rng.below(2000 * scale) - 1000
      if rng.below(10) > 0 {
        put_in_both(edit batch, edit cards, id, any_text(edit rng))
      } else {
        batch.delete(id)
        cards.swap_remove(id)
      }
    }

    textindex.publish(Evidence, batch)
    while textindex.merge_once(Evidence) {}
  }

  for _ in 0..15 {
    query =
      List.filled_by(1 + rng.below(3), _ => vocabulary[rng.below(1 + rng.below(10))]).join(" ")
    expect_plain_answers(
      Evidence.view(),
      cards,
      query,
      1 + rng.below(25),
      rng.below(2200 * scale) - 1100,
    )
  }
}

test "a page is filled even if its matches are much further on than their counts suggest"
    with Evidence = Index.new() {
  var cards = Map<Int, Card>()
  for quarter in 0..4 {
    var batch = Batch.new()
    for id in quarter..2000 by 4 {
      put_in_both(
        edit batch,
        edit cards,
        id,
        if id > 1990 { "odd even" } else if id % 2 == 1 { "odd" } else { "even" },
      )
    }

    textindex.publish(Evidence, batch)
  }

  expect textindex.merge_once(Evidence)
  expect_plain_answers(Evidence.view(), cards, "odd even", 5, 1000)
}

const prose: [u8] = embed "../README.md"

test "real prose gives the plain answers" with Evidence = Index.new() {
  lines = (prose.utf8() else panic("it's text")).lines()
  var cards = Map<Int, Card>()
  for id, line in lines {
    var batch = Batch.new()
    put_in_both(edit batch, edit cards, id, line)
    textindex.publish(Evidence, batch)
    while textindex.merge_once(Evidence) {}
  }

  for line in lines {
    for query in [line] + line.words().list() {
      expect_plain_answers(Evidence.view(), cards, query, 2, 30)
    }
  }
}
