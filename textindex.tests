import sim
import ./tests/helpers {
  Evidence, delete, delete_range, ids_found, numbered, put, put_range, scores,
}
import ./tests/model { Changes, Model, batch_of, expect_same }
import ./tests/six_cards

test "a search finds the documents that have all of its words" with Evidence = Index.new() {
  put(7, "A carbon tax cuts emissions.")
  put(-2, "The TAX hurts cafés; carbon leaks abroad.")
  put(3, "Income tax")
  expect ids_found("Carbon, tax?") == [-2, 7] and ids_found("cafes") == [-2]
  expect ids_found("carbon dividend") == [] and ids_found("?!") == []
}

test "a pasted word is found by typing it" with Evidence = Index.new() {
  (pasted, typed) = each(
    ("⚠\u{fe0f}Warning", "warning"),
    ("emis\u{ad}sions", "emissions"),
    ("Hawai\u{2bb}i", "Hawai'i"),
    ("Obama\u{2bc}s", "Obama"),
    ("カ\u{3099}ス", "\u{30ac}ス"),
    ("ᏣᎳᎩ", "ꮳꮃꭹ"),
  )

  put(1, "The {pasted} card")
  expect ids_found(typed) == [1] and ids_found(pasted) == [1]
}

test "subscripts, half rings and mathematical letters are found as they'd be typed"
    with Evidence = Index.new() {
  texts: [Str] = [
    "CO₂ drives warming¹²",
    "CO2 and H₂O",
    "The Qurʾān in Shiʿa law",
    "𝑡ℎ𝑒 𝐁𝐨𝐥𝐝 claim of 𝟐𝟎𝟐𝟔",
    "碳税减少排放",
  ]
  publish(Evidence, numbered(texts))
  expect ids_found("co2") == [1, 2] and ids_found("CO₂") == [1, 2] and ids_found("h2o") == [2]
  expect ids_found("warming") == [1] and ids_found("the bold 2026") == [4]
  for query in ["qur'an", "Qurʾān", "shi'a"] { expect ids_found(query) == [3] }
  for query in ["co", "warming12", "quran", "排放"] { expect ids_found(query) == [] }

  shown = Evidence.view()
  expect scores(shown, "co2") == "1 (0.957974), 2 (0.957974)"
  expect scores(shown, each("the-bo*", "𝕥𝕙𝕖-ℬℴ*")) == "4 (2.003002)"
  for at, text in texts { expect shown.get(at + 1) == text }
}

test "pages of one view miss nothing, whatever happens between them" with Evidence = Index.new() {
  ids = [5, Int.max_value(), 9, 0, 7, 8, 3, 2, Int.min_value(), 1]
  for id in ids { put(id) }
  held = Evidence.view()
  expect held.search("card", limit: 0).is_empty()

  limit = each(1, 3, 10, 1 << 56)
  var seen = List<Int>()
  for _ in 0..=ids.size {
    page = held.search("card", limit, after: seen.last()).map(found => found.id)
    expect page.size == min(limit, ids.size - seen.size)
    for id in page { delete(id) }
    _ = merge_once(Evidence)
    seen.append(page)
  }

  expect seen == ids.sorted()
}

test "a segment goes once all of its documents are revised or deleted" with Evidence = Index.new() {
  put(1, "first draft")
  put(1, "second draft")
  expect Evidence.view().segment_count() == 1 and ids_found("draft") == [1]
  delete(1)
  expect Evidence.view().segment_count() == 0 and ids_found("draft") == []
}

test "each view keeps what was published before it" (batches: List<Changes>)
    with Evidence = Index.new() {
  var model = Model.new(), held = List<(View, Model)>()
  for version, changes in batches {
    publish(Evidence, batch_of(changes, version))
    model.apply(changes, version)
    held.push((Evidence.view(), model))
  }

  for (earlier, expected) in held { expect_same(earlier, expected) }
}

test "segments of similar size are merged once there are four" with Evidence = Index.new() {
  for id in 0..3 { put(id) }
  expect not merge_once(Evidence) and Evidence.backlog() == 0
  put(3)
  expect Evidence.backlog() == 4 and merge_once(Evidence)
  expect Evidence.view().segment_count() == 1 and ids_found("card") == [0, 1, 2, 3]
}

test "a merge that has started is no longer due, and is still in the backlog"
    with Evidence = Index.new() {
  for id in 0..4 { put(id) }
  expect Evidence.is_merge_due() and Evidence.start_merge() is not none
  expect not Evidence.is_merge_due() and Evidence.backlog() == 4
}

test "a merger carries the deletions that it missed before it takes the lock"
    with Evidence = Index.new() {
  for id in 0..4 { put(id) }
  inputs = Evidence.start_merge()
  delete(0)
  Evidence.start_merge.answer_next(inputs)
  expect merge_once(Evidence)
  expect Evidence.finish_merge.calls[0].args.merged.output.live_count == 3
}

// Segments here have 1 to 242 documents, which is five steps of the size ratio.
test "merging leaves at most three segments for each step in size" with Evidence = Index.new() {
  for id in 0..242 {
    put(id)
    while merge_once(Evidence) {}
    expect Evidence.view().segment_count() <= 15
  }
}

test "a merger wakes for new segments, and stops when it's canceled" with Evidence = Index.new() {
  _ = tasks.race(
    () => for round in 0..2 {
      for id in 0..4 { expect put(4 * round + id) succeeds }
      _ = tasks.sleep(1s)
      expect Evidence.view().segment_count() == round + 1
    },
    () => keep_merging(Evidence),
  )
}

fn stop_a_merge_after(delay: Duration) {
  tasks.isolated(() => {
    _ = Evidence.start_merge()
    if tasks.sleep(delay) is :woke { panic("stopped in the middle of a merge") }
  }) catch tasks.StopReport(_) {}
}

test "a sleeping merger takes over from one that's stopped, and a waiting importer goes on"
    with Evidence = Index.new(throttle: Throttle { free_backlog: 3, max_backlog: 4 }) {
  sim.set_max_delay(0ms)
  sim.allow_panics(1)
  for id in 0..4 { put(id) }
  other_start = each(1m, 3m, 1h)
  start = Clock.monotonic()
  _ = tasks.all(
    () => {
      expect tasks.limit_waits(1h, () => put(4)) succeeds
      expect Clock.monotonic() - start == 10m
    },
    () => if tasks.sleep(2m) is :woke { tasks.limit_waits(1h, () => keep_merging(Evidence)) },
    // The wake may go to this other merger, which is canceled at that moment.
    () => tasks.race(
      () => stop_a_merge_after(10m),
      () => if tasks.sleep(other_start) is :woke { keep_merging(Evidence) },
    ),
  )

  expect ids_found("card") == [0, 1, 2, 3, 4] and Evidence.view().segment_count() == 2
}

data Import { text_size: u8, is_merger_stopped: Bool }

test "merges start in order of cost, whether they're new or were stopped" (imports: List<Import>)
    with Evidence = Index.new(
      MergePolicy { min_segments: 2, max_segments: 3 },
      Throttle { free_backlog: 1 << 55, max_backlog: 1 << 56 },
    ) {
  for id, step in imports {
    put(id, "x".repeat(step.text_size))
    if step.is_merger_stopped { _ = tasks.isolated(() => Evidence.start_merge()) }
  }

  var last_cost = 0.0, taken = Set<Int>()
  while Evidence.start_merge() is some(inputs) {
    cost = F64(inputs.sum(input => input.live_bytes)) / F64(inputs.size - 1)
    expect cost >= last_cost
    for input in inputs { expect taken.add(input.number) }
    last_cost = cost
  }

  expect taken.size == Evidence.backlog()
}

test "a new merge goes before a stopped one of the same cost" with Evidence = Index.new() {
  for id in 0..4 { put(id) }
  _ = tasks.isolated(() => Evidence.start_merge())
  for id in 4..8 { put(id) }
  expect Evidence.start_merge() is some(inputs) and inputs.all(input => input.number >= 4)
}

// Publishes a segment of cards from `first` on, and then deletes the first few.
fn put_and_delete(first: Int, deleted: Int, kept: Int) {
  put_range(first, first + deleted + kept - 1)
  delete_range(first, first + deleted - 1)
}

test "what's deleted or revised during a rewrite doesn't come back" with Evidence = Index.new() {
  put_and_delete(1, deleted: 6, kept: 4)
  inputs = Evidence.start_merge()

  var changes = Batch.new()
  changes.delete(7)
  changes.put(8, "revised")
  publish(Evidence, changes)

  Evidence.start_merge.answer_next(inputs)
  expect merge_once(Evidence) and not merge_once(Evidence)
  expect ids_found("card") == [9, 10] and ids_found("revised") == [8]
  expect Evidence.view().get(7) is none
}

test "what's deleted before or during a rewrite counts toward no score"
    with Evidence = Index.new() {
  alone = with Evidence = Index.new() {
    publish(Evidence, numbered(six_cards.texts))
    six_cards.expect_answers(Evidence.view())
  }

  var cards = numbered(six_cards.texts)
  for id in 10..110 { cards.put(id, "tax tax levy") }
  publish(Evidence, cards)
  for id in 10..100 { delete(id) }
  inputs = Evidence.start_merge()
  for id in 100..110 { delete(id) }
  expect six_cards.expect_answers(Evidence.view()) == alone

  Evidence.start_merge.answer_next(inputs)
  expect merge_once(Evidence) and six_cards.expect_answers(Evidence.view()) == alone

  // The deletions that were carried over make another rewrite due.
  expect merge_once(Evidence) and six_cards.expect_answers(Evidence.view()) == alone
}

test "rewrites never hold an importer up, whether they're due, under way or stopped"
    with Evidence = Index.new(throttle: Throttle { free_backlog: 0, max_backlog: 1 }) {
  for kept in [3, 2, 1] {
    put_and_delete(100 * kept, deleted: 6, kept: kept)
    if kept == 3 { expect Evidence.start_merge() is not none }
    if kept == 2 {
      expect tasks.isolated(() => Evidence.start_merge()) is not none
    }

    expect Evidence.backlog() == 0 and Evidence.pause() == 0s
  }

  expect tasks.limit_waits(1s, () => put(0)) succeeds
}

test "a segment joins no merge until its rewrite has ended" with Evidence = Index.new() {
  put_and_delete(1, deleted: 9, kept: 1)
  inputs = Evidence.start_merge()
  for id in 11..14 { put(id) }
  expect Evidence.backlog() == 0 and not merge_once(Evidence)

  Evidence.start_merge.answer_next(inputs)
  expect merge_once(Evidence) and Evidence.backlog() == 4
}

type CardCount = Int where 1 <= it <= 20
data Revision { deleted: CardCount, kept: CardCount, is_merger_stopped: Bool }

test "rewrites start after all merges, in order of cost, whether they're new or were stopped" (
  revisions: List<Revision>,
) with Evidence = Index.new(throttle: Throttle { free_backlog: 1 << 55, max_backlog: 1 << 56 }) {
  for at, step in revisions {
    put_and_delete(100 * at, step.deleted, step.kept)
    if step.is_merger_stopped { _ = tasks.isolated(() => Evidence.start_merge()) }
  }

  var merged = List<Int>(), rewritten = List<Int>()
  while Evidence.start_merge() is some(inputs) {
    if inputs is [input] {
      rewritten.push(input.number)
    } else {
      expect rewritten.is_empty()
      merged.append(inputs.map(input => input.number))
    }
  }

  // No merge has finished, so each segment's number is its position in `revisions`.
  expect rewritten.map(at => revisions[at].kept).is_sorted() and Evidence.backlog() == merged.size
  for at, step in revisions {
    expect rewritten.count(number => number == at)
      == Int(step.deleted > step.kept and not merged.has(at))
  }
}

test "a stopped rewrite goes before a new one of the same cost" with Evidence = Index.new() {
  put_and_delete(1, deleted: 6, kept: 4)
  _ = tasks.isolated(() => Evidence.start_merge())
  put_and_delete(11, deleted: 6, kept: 4)
  expect Evidence.start_merge() is some([input]) and input.number == 0
}
