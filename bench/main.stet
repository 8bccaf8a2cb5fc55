// Times the index while two threads import, one searches and two merge.
//
//     bench [CHANGES [BATCH_SIZE]]
import cores
import random
import textindex { Batch, Index }
import ./corpus { Corpus }

const importers = 2
const mergers = 2
const page_size = 20
const words_per_card = 100

locked port Evidence = Index

data Load { changes: Int, batch_size: Int, texts: List<Text>, queries: List<Text> }

// Of every ten changes, seven add a card, two revise an earlier one and one deletes an earlier one.
fn import_cards(load: Load, importer: Int) {
  var rng = random.new(u64(importer)), times = List<Duration>()
  share = load.changes / importers
  for start in 0..share by load.batch_size {
    var batch = Batch.new()
    for change in start..min(start + load.batch_size, share) {
      new_id = change * importers + importer
      text = load.texts[rng.below(load.texts.size)]
      match rng.below(10) {
        0 => batch.delete(rng.below(new_id + 1))
        1 | 2 => batch.put(rng.below(new_id + 1), text)
        else => batch.put(new_id, text)
      }
    }

    times.push(timed(() => textindex.publish(Evidence, batch)))
  }

  Evidence.importer_finished()
  if importer == 0 { report("index and publish a batch", times) }
}

fn search_while_importing(load: Load) {
  var view_times = List<Duration>(), search_times = List<Duration>()
  var hits = 0, most_segments = 0, largest_backlog = 0
  while Evidence.is_importing() {
    query = load.queries[search_times.size % load.queries.size]
    start = Clock.monotonic()
    view = Evidence.view()
    waited = Clock.monotonic() - start
    if view.segment_count() == 0 { continue }
    view_times.push(waited)
    search_times.push(timed(() => { hits += view.search(query, page_size).size }))
    most_segments = max(most_segments, view.segment_count())
    largest_backlog = max(largest_backlog, Evidence.backlog())
  }

  report("take a view", view_times)
  report("first page while importing", search_times)
  Console.print("{hits} hits, at most {most_segments} segments and a backlog of {largest_backlog}")
}

fn search_at_rest(load: Load) {
  view = Evidence.view()
  var hits = 0
  report("first page", load.queries.map(query => timed(() => {
    hits += view.search(query, page_size).size
  })))

  report("every hit", load.queries.map(query => timed(() => { hits += view.search(query).size })))
  report("count", load.queries.map(query => timed(() => { hits += view.count(query) })))
  Console.print(
    "{hits} hits, from {view.document_count()} cards in {view.segment_count()} segments"
  )
}

fn timed<E>(work: fn() fails E) -> Duration fails E {
  start = Clock.monotonic()
  work()
  Clock.monotonic() - start
}

fn report(label: Str, take times: List<Duration>) {
  times.sort()
  worst = times.last() else return
  Console.print(
    "{label}: median {times[times.size / 2]}, p99 {times[times.size * 99 / 100]}, worst {worst}"
  )
}

fn number_argument(at: Int, otherwise: Int) -> Int? {
  arguments = Env.args()
  number = try (arguments.get(at) else return otherwise).to_int()
  if number >= 1 { number } else { none }
}

fn main() -> u8 {
  (some(changes), some(batch_size)) = (
    number_argument(0, 1_000_000),
    number_argument(1, 1000),
  ) else {
    Log.line("usage: bench [CHANGES [BATCH_SIZE]]")
    return 2
  }

  source = Corpus.new()
  var rng = random.new(2)
  texts = List.filled_by(50_000, _ => source.text(edit rng, words_per_card))
  queries = List.filled_by(2000, _ => source.text(edit rng, 2))
  load = Load { changes, batch_size, texts, queries }

  with Evidence = Index.new() {
    Evidence.expect_importers(importers)
    elapsed = timed(() => cores.each(importers + mergers + 1, thread => {
      if thread < importers {
        import_cards(load, thread)
      } else if thread < importers + mergers {
        textindex.merge_while_importing(Evidence)
      } else {
        search_while_importing(load)
      }
    }))

    Console.print("{changes} changes in batches of {batch_size}, and all merges, took {elapsed}")
    search_at_rest(load)
  }

  0
}
