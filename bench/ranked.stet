// Times ranked searches of 600,000 cards of about 100 words, once the merges have finished. It
// panics if one is over its limit.
import random
import textindex { Batch, Index, View }
import ./corpus { Corpus }

const card_count = 600_000
const page_size = 20

locked port Evidence = Index

fn import_cards(corpus: Corpus) -> View {
  var rng = random.new(1), bookmark = corpus.any_bookmark(edit rng)
  with Evidence = Index.new() {
    for first in 0..card_count by 1000 {
      var batch = Batch.new()
      for id in first..first + 1000 { batch.put(id, corpus.next_card(edit bookmark, edit rng)) }
      textindex.publish(Evidence, batch)
      while textindex.merge_once(Evidence) {}
    }

    Evidence.view()
  }
}

// Returns a word that about 1,000 cards have.
fn rare_word(view: View, corpus: Corpus) -> Text {
  var rank = 1000
  while not 950 <= view.count(corpus.word(rank)) <= 1050 { rank += 1 }
  corpus.word(rank)
}

// It keeps the best of ten tries, since other programs may be running.
fn check_time(view: View, query: Str, allowed: Duration) {
  var total = 0
  times = List.filled_by(10, _ => {
    start = Clock.monotonic()
    total = view.ranked_search(query, page_size).total
    Clock.monotonic() - start
  })

  best = times.sorted()[0]
  Console.print("{query}: {total} matches in {best}")
  if best > allowed { panic("too slow: {query}") }
}

fn main() {
  corpus = Corpus.new()
  view = import_cards(corpus)
  (rare, common) = (rare_word(view, corpus), corpus.word(0))
  for query in [rare, "{rare}*", "{rare}-{common}", "{common}-{rare}*", "{rare} -{common}"] {
    check_time(view, query, 50ms)
  }

  check_time(view, common, 3s)
}
