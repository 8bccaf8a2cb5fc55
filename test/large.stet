// Imports enough prose on real threads for segments of several parts, and compares the answers with
// those of a plain index.
import cores
import random
import textindex { Batch, Index, View }
import ../bench/corpus { Corpus }
import ../src/words
import ../tests/plain_ranking { Cards }
import ../tests/script_helpers { check }

const changes_each = 250_000
const ids_each = 600_000

locked port Evidence = Index

type Change { id: Int, text: Str? }

// Each importer has its own ids, in no order, so the end doesn't depend on how they take turns.
fn changes_of(corpus: Corpus, importer: Int) -> List<Change> {
  var rng = random.new(u64(importer)), bookmark = corpus.any_bookmark(edit rng)
  List.filled_by(changes_each, _ => Change {
    id: 2 * rng.below(ids_each) + importer - ids_each,
    text: if rng.below(10) == 0 {
      none
    } else {
      corpus.next_card(edit bookmark, edit rng).first_bytes(120)
    },
  })
}

fn import_cards(changes: [Change], batch_size: Int) {
  for group in changes.chunks(batch_size) {
    var batch = Batch.new()
    for change in group {
      if change.text is some(text) { batch.put(change.id, text) } else { batch.delete(change.id) }
    }

    textindex.publish(Evidence, batch)
  }

  Evidence.importer_finished()
}

fn check_answers(view: View, corpus: Corpus, changes: [Change]) {
  var texts = Map<Int, Str?>(), plain = Map<Text, Set<Int>>()
  for change in changes { texts[change.id] = change.text }
  for id, text in texts {
    check(view.get(id) == text, "card {id}")
    for word in words.split(text else continue) { plain.get_or_insert(word, Set()).add(id) }
  }

  var rng = random.new(9)
  for _ in 0..1500 {
    query = corpus.query(edit rng)
    expected = plain_search(plain, query)
    (limit, after) = (1 + rng.below(40), rng.below(2 * ids_each) - ids_each)
    later = expected.filter(id => id > after)
    check(view.count(query) == expected.size, "the count of {query}")
    check(view.search(query).map(card => card.id) == expected, "all of {query}")
    check(
      view.search(query, limit).map(card => card.id) == expected.first_items(limit),
      "a page of {query}",
    )
    check(
      view.search(query, limit, after).map(card => card.id) == later.first_items(limit),
      "a later page of {query}",
    )
  }

  check_ranked_answers(view, corpus, texts)
}

fn check_ranked_answers(view: View, corpus: Corpus, texts: Map<Int, Str?>) {
  var cards = Cards.new(), rng = random.new(10)
  for id, text in texts { cards.put(id, text else continue) }
  for joint in [" ", "-", "* ", " OR ", " -"] {
    for _ in 0..5 {
      query = corpus.query(edit rng).replace(" ", joint)
      check(cards.agree_with(view, query, 100_000), "the ranking of {query}")
    }
  }
}

fn plain_search(plain: Map<Text, Set<Int>>, query: Str) -> List<Int> {
  var sets = List<read Set<Int>>()
  for word in words.split(query) { sets.push(plain.get(word) else return []) }
  sets.sort_by(set => set.size)
  sets[0].keys().filter(id => sets.all(set => set.has(id))).sorted()
}

fn main() {
  corpus = Corpus.new()
  changes = [changes_of(corpus, 0), changes_of(corpus, 1)]

  // Most of the first importer's batches are more than a part by themselves.
  with Evidence = Index.new() {
    Evidence.expect_importers(2)
    cores.each(4, thread => {
      if thread >= 2 { return textindex.merge_while_importing(Evidence) }
      import_cards(changes[thread], [80_000, 25][thread])
    })

    check_answers(Evidence.view(), corpus, changes[0] + changes[1])
  }
}
