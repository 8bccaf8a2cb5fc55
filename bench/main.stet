// Times a season's import under search: two threads import, two merge and one searches. Then it
// searches and reads the settled index, and prints a checksum of the answers, which is the same in
// every run.
//
//     bench [CHANGES]
import cores
import random { Rng }
import tasks
import textindex { Batch, Index, View }
import ./corpus { Corpus }

const importers = 2
const mergers = 2
const searches = 20_000
const reads = 100_000
const page_size = 20

locked port Evidence = Index
locked port Progress = Counter { add, total }

type Counter { changes: Int = 0 }

fn Counter.add(edit self, changes: Int) { @changes += changes }
fn Counter.total(self) -> Int { @changes }

type Request = first_page | page_after(Int) | count
data Search { query: Text, request: Request }
data Load { changes: Int, corpus: Corpus, searches: List<Search> }

fn Load.new(changes: Int) -> Load {
  corpus = Corpus.new()
  var rng = random.new(2)
  planned = List.filled_by(2 * searches, _ => Search {
    query: corpus.query(edit rng),
    request: match rng.below(10) {
      0 => :page_after(any_id(edit rng, changes))
      1 | 2 => :count
      else => :first_page
    },
  })

  Load { changes, corpus, searches: planned }
}

fn any_id(edit rng: Rng, changes: Int) -> Int { rng.below(changes * 7 / 10 + 1) }

// Of every ten changes, seven add a card, two revise an earlier one and one deletes an earlier one.
// Each importer has its own ids, so the index ends the same however the threads take turns.
fn import_cards(load: Load, importer: Int) {
  var rng = random.new(u64(importer)), times = List<Duration>()
  var left = load.changes / importers, added = 0, bookmark = load.corpus.any_bookmark(edit rng)
  while left > 0 {
    size = min(left, if importer == 0 { 1000 } else { 1 + rng.below(50) })
    var batch = Batch.new()
    for _ in 0..size {
      earlier = rng.below(max(added, 1)) * importers + importer
      match rng.below(10) {
        0 => batch.delete(earlier)
        1 | 2 => batch.put(earlier, load.corpus.next_card(edit bookmark, edit rng))
        else => {
          batch.put(added * importers + importer, load.corpus.next_card(edit bookmark, edit rng))
          added += 1
        }
      }
    }

    times.push(timed(() => textindex.publish(Evidence, batch)))
    Progress.add(size)
    left -= size
  }

  Evidence.importer_finished()
  report(if importer == 0 { "publish 1,000" } else { "publish 1 to 50" }, times)
}

// Returns a checksum of the answer.
fn answer(view: View, search: Search) -> Int {
  page = match search.request {
    :count => return view.count(search.query)
    :first_page => view.search(search.query, page_size)
    :page_after(id) => view.search(search.query, page_size, after: id)
  }

  page.sum(card => card.id + card.text.size)
}

fn search_while_importing(load: Load) {
  var times = List<Duration>(), checksum = 0, most_segments = 0
  for number, search in load.searches[..searches] {
    while Progress.total() < load.changes * number / searches and Evidence.is_importing() {
      if tasks.sleep(1ms) is not :woke { return }
    }

    times.push(timed(() => {
      view = Evidence.view()
      checksum += answer(view, search)
      most_segments = max(most_segments, view.segment_count())
    }))
  }

  report("search while importing (sum {checksum}, at most {most_segments} segments)", times)
}

fn read_at_rest(load: Load) {
  var checksum = 0, pages = List<Duration>(), counts = List<Duration>(), rng = random.new(3)
  for search in load.searches[searches..] {
    time = timed(() => { checksum += answer(Evidence.view(), search) })
    if search.request is :count { counts.push(time) } else { pages.push(time) }
  }

  view = Evidence.view()
  reading = timed(
    () => for _ in 0..reads {
      if view.get(any_id(edit rng, load.changes)) is some(text) { checksum += text.size }
    }
  )

  report("page at rest", pages)
  report("count at rest", counts)
  Console.print("read by id: {reading} in all")
  Console.print("checksum {checksum}, of {view.document_count()} cards")
}

fn timed<E>(work: fn() fails E) -> Duration fails E {
  start = Clock.monotonic()
  work()
  Clock.monotonic() - start
}

fn report(label: Str, take times: List<Duration>) {
  times.sort()
  worst = times.last() else return
  total = times.sum(time => time.micros()) / 1000
  Console.print("{label}: {total}ms in all, median {times[times.size / 2]}, worst {worst}")
}

fn main() -> u8 {
  changes = match Env.args() {
    [] => 1_000_000
    [number] if number.to_int() is some(count) and count >= 1 => count
    else => {
      Log.line("usage: bench [CHANGES]")
      return 2
    }
  }

  load = Load.new(changes)
  with Evidence = Index.new(), Progress = Counter {} {
    Evidence.expect_importers(importers)
    importing = timed(() => cores.each(importers + mergers + 1, thread => {
      if thread < importers {
        import_cards(load, thread)
      } else if thread < importers + mergers {
        textindex.merge_while_importing(Evidence)
      } else {
        search_while_importing(load)
      }
    }))

    resting = timed(() => read_at_rest(load))
    segments = Evidence.view().segment_count()
    Console.print(
      "import {importing} + at rest {resting} = {importing + resting}, {segments} segments"
    )
  }

  0
}
