// Times a batch that appends a note to each of 100,000 cards of about 100 words, first alone and
// then while another importer keeps revising them. It panics if the batch doesn't get through.
import cores
import random
import tasks
import textindex { Batch, Index }
import ./corpus { Corpus }

const card_count = 100_000
const patience = 30s

locked port Evidence = Index

fn import_cards(corpus: Corpus) {
  var rng = random.new(1), bookmark = corpus.any_bookmark(edit rng), batch = Batch.new()
  for id in 0..card_count { batch.put(id, corpus.next_card(edit bookmark, edit rng)) }
  textindex.publish(Evidence, batch)
}

fn keep_revising(corpus: Corpus, batch_size: Int) {
  var rng = random.new(2), bookmark = corpus.any_bookmark(edit rng)
  deadline = Clock.monotonic() + patience
  while Evidence.is_importing() {
    if Clock.monotonic() > deadline { panic("the notes never got through") }
    var batch = Batch.new()
    for _ in 0..batch_size {
      batch.put(rng.below(card_count), corpus.next_card(edit bookmark, edit rng))
    }

    textindex.publish(Evidence, batch)
    if tasks.sleep(1ms) is not :woke { return }
  }
}

fn time_notes(label: Str) {
  var batch = Batch.new()
  for id in 0..card_count { batch.append(id, " #neg") }
  start = Clock.monotonic()
  textindex.publish(Evidence, batch)
  Console.print("{label}: {Clock.monotonic() - start}")
}

fn main() {
  corpus = Corpus.new()
  with Evidence = Index.new() {
    import_cards(corpus)
    time_notes("alone")
    for batch_size in [1, 10, 50] {
      Evidence.expect_importers(1)
      cores.each(3, thread => {
        if thread == 0 { return keep_revising(corpus, batch_size) }
        if thread == 1 { return textindex.merge_while_importing(Evidence) }
        time_notes("with {batch_size} revised each millisecond")
        Evidence.importer_finished()
      })
    }
  }
}
