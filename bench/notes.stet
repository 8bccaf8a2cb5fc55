// Times batches that append a note to every card while other importers change those cards. It
// panics if one takes too long, or a card ends up wrong.
import cores
import random
import tasks
import textindex { Batch, Index }
import ../tests/script_helpers { check }
import ./corpus { Corpus }

const patience = 20s
const taggers = 32

locked port Evidence = Index

// The text that a card was last put with, and in which round of revisions.
data Put { text: Text, round: Int }

fn import_cards(corpus: Corpus, card_count: Size) -> List<Put> {
  var rng = random.new(1), bookmark = corpus.any_bookmark(edit rng), batch = Batch.new()
  puts = List.filled_by(card_count, _ => {
    Put { text: corpus.next_card(edit bookmark, edit rng), round: 0 }
  })

  for id, put in puts { batch.put(id, put.text) }
  textindex.publish(Evidence, batch)
  puts
}

fn time_to_tag(card_count: Size, tag: Str) -> Duration {
  var batch = Batch.new()
  for id in 0..card_count { batch.append(id, tag) }
  start = Clock.monotonic()
  tasks.limit_waits(patience, () => textindex.publish(Evidence, batch)) catch _ {
    panic("the notes never got through")
  }

  Clock.monotonic() - start
}

// It leaves card 0 alone, and stops once that has its note.
fn revise_until_tagged(corpus: Corpus, take puts: List<Put>, batch_size: Int, rest: Duration) {
  var rng = random.new(2), bookmark = corpus.any_bookmark(edit rng), round = 0
  while Evidence.view().get(0) == puts[0].text {
    round += 1
    var batch = Batch.new()
    for _ in 0..batch_size {
      id = 1 + rng.below(puts.size - 1)
      puts[id] = Put { text: corpus.next_card(edit bookmark, edit rng), round }
      batch.put(id, puts[id].text)
    }

    textindex.publish(Evidence, batch)
    if rest > 0s { _ = tasks.sleep(rest) }
  }

  // Only the last round may have shown after the notes.
  view = Evidence.view()
  was_last_later = view.documents().any(card => not card.text.ends_with(" #neg"))
  for id, put in puts {
    note = if was_last_later and put.round == round { "" } else { " #neg" }
    check(view.get(id) == put.text + note, "a card has its last text, and any later note once")
  }
}

fn check_beside_revisions(
  corpus: Corpus,
  card_count: Size,
  batch_size: Int,
  rest: Duration,
  limit: Duration,
) {
  with Evidence = Index.new() {
    puts = import_cards(corpus, card_count)
    Evidence.expect_importers(2)
    cores.each(3, thread => {
      if thread == 0 { return textindex.merge_while_importing(Evidence) }
      if thread == 1 {
        revise_until_tagged(corpus, puts, batch_size, rest)
      } else if tasks.sleep(200ms) is :woke {
        time = time_to_tag(card_count, " #neg")
        Console.print("{card_count} cards, {batch_size} revised with rests of {rest}: {time}")
        check(time < limit, "notes get through in time")
      }

      Evidence.importer_finished()
    })
  }
}

// The threads share the taggers' batches out.
fn time_for_all_tags(corpus: Corpus, card_count: Size, threads: Size) -> Duration {
  with Evidence = Index.new() {
    puts = import_cards(corpus, card_count)
    Evidence.expect_importers(threads)
    start = Clock.monotonic()
    cores.each(threads + 1, thread => {
      if thread == threads { return textindex.merge_while_importing(Evidence) }
      for tagger in 0..taggers {
        if tagger % threads == thread { _ = time_to_tag(card_count, " <{tagger}>") }
      }

      Evidence.importer_finished()
    })

    time = Clock.monotonic() - start
    cards = Evidence.view().documents()
    tags = cards[0].text[puts[0].text.size..]
    for tagger in 0..taggers {
      check(tags.count("<{tagger}>") == 1, "each tag is added once")
    }

    for id, put in puts {
      check(cards[id].text == put.text + tags, "all cards get the same tags")
    }

    time
  }
}

// It's tried again if it's slow, since the machine may have been busier for one of the two.
fn are_taggers_quick_at_once(corpus: Corpus) -> Bool {
  for _ in 0..3 {
    in_turn = time_for_all_tags(corpus, 10_000, threads: 1)
    at_once = time_for_all_tags(corpus, 10_000, threads: taggers)
    Console.print("{taggers} batches of tags: {in_turn} in turn, {at_once} at once")
    if at_once <= in_turn * 2 { return true }
  }

  false
}

fn main() {
  corpus = Corpus.new()
  with Evidence = Index.new() {
    card_count = import_cards(corpus, 100_000).size
    Console.print("{card_count} cards alone: {time_to_tag(card_count, " #neg")}")
  }

  check_beside_revisions(corpus, 100_000, batch_size: 50, rest: 1ms, limit: 5s)
  check_beside_revisions(corpus, 10_000, batch_size: 50, rest: 0s, limit: 2s)
  check_beside_revisions(corpus, 100_000, batch_size: 1000, rest: 0s, limit: 5s)
  check(are_taggers_quick_at_once(corpus), "tagging at once takes at most twice as long")
}
