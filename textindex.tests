import ./tests/helpers {
  Evidence, delete, deletions, ids_found, notes, numbered, put, puts, scores,
}
import ./tests/model { Changes, Model, batch_of, expect_same }

test "a search finds the documents that have all of its words" with Evidence = Index.new() {
  put(7, "A carbon tax cuts emissions.")
  put(-2, "The TAX hurts cafés; carbon leaks abroad.")
  put(3, "Income tax")
  expect ids_found("Carbon, tax?") == [-2, 7] and ids_found("cafes") == [-2]
  expect ids_found("carbon dividend") == [] and ids_found("?!") == []
}

test "a pasted word is found by typing it" with Evidence = Index.new() {
  (pasted, typed) = each(
    ("⚠\u{fe0f}Warning", "warning"),
    ("emis\u{ad}sions", "emissions"),
    ("Hawai\u{2bb}i", "Hawai'i"),
    ("Obama\u{2bc}s", "Obama"),
    ("カ\u{3099}ス", "\u{30ac}ス"),
    ("ᏣᎳᎩ", "ꮳꮃꭹ"),
  )

  put(1, "The {pasted} card")
  expect ids_found(typed) == [1] and ids_found(pasted) == [1]
}

test "subscripts, half rings and mathematical letters are found as they'd be typed"
    with Evidence = Index.new() {
  texts: [Str] = [
    "CO₂ drives warming¹²",
    "CO2 and H₂O",
    "The Qurʾān in Shiʿa law",
    "𝑡ℎ𝑒 𝐁𝐨𝐥𝐝 claim of 𝟐𝟎𝟐𝟔",
    "碳税减少排放",
  ]
  publish(Evidence, numbered(texts))
  expect ids_found("co2") == [1, 2] and ids_found("CO₂") == [1, 2] and ids_found("h2o") == [2]
  expect ids_found("warming") == [1] and ids_found("the bold 2026") == [4]
  for query in ["qur'an", "Qurʾān", "shi'a"] { expect ids_found(query) == [3] }
  for query in ["co", "warming12", "quran", "排放"] { expect ids_found(query) == [] }

  shown = Evidence.view()
  expect scores(shown, "co2") == "1 (0.957974), 2 (0.957974)"
  expect scores(shown, each("the-bo*", "𝕥𝕙𝕖-ℬℴ*")) == "4 (2.003002)"
  for at, text in texts { expect shown.get(at + 1) == text }
}

test "a styled letter counts as the plain one, and a trademark sign or an aleph doesn't"
    with Evidence = Index.new() {
  publish(Evidence, numbered(["5 ℓ of ℝ", "Acme™ wins", "\u{2135}"]))
  expect ids_found("l r") == [1] and ids_found("acme") == [2] and ids_found("\u{2135}") == [3]
  expect ids_found("acmetm") == [] and ids_found("\u{5d0}") == []
}

test "pages of one view miss nothing, whatever happens between them" with Evidence = Index.new() {
  ids = [5, Int.max_value(), 9, 0, 7, 8, 3, 2, Int.min_value(), 1]
  for id in ids { put(id) }
  held = Evidence.view()
  expect held.search("card", limit: 0).is_empty()

  limit = each(1, 3, 10, 1 << 56)
  var seen = List<Int>()
  for _ in 0..=ids.size {
    page = held.search("card", limit, after: seen.last()).map(found => found.id)
    expect page.size == min(limit, ids.size - seen.size)
    for id in page { delete(id) }
    _ = merge_once(Evidence)
    seen.append(page)
  }

  expect seen == ids.sorted()
}

test "a segment goes once all of its documents are revised or deleted" with Evidence = Index.new() {
  put(1, "first draft")
  put(1, "second draft")
  expect Evidence.view().segment_count() == 1 and ids_found("draft") == [1]
  delete(1)
  expect Evidence.view().segment_count() == 0 and ids_found("draft") == []
}

test "a publish whose deadline has passed fails, though it has nothing to wait for"
    with Evidence = Index.new() {
  put(1)
  changes = each(puts([(2, "card")]), deletions([1]), notes([(1, " x")]))
  tasks.limit_waits(1s, () => {
    _ = tasks.sleep(2s)
    expect publish(Evidence, changes) fails Canceled {}
  })

  expect Evidence.view().documents() == [Document { id: 1, text: "card" }]
}

test "each view keeps what was published before it" (batches: List<Changes>)
    with Evidence = Index.new() {
  var model = Model.new(), held = List<(View, Model)>()
  for version, changes in batches {
    publish(Evidence, batch_of(changes, version))
    model.apply(changes, version)
    held.push((Evidence.view(), model))
  }

  for (earlier, expected) in held { expect_same(earlier, expected) }
}

test "segments of similar size are merged once there are four" with Evidence = Index.new() {
  for id in 0..3 { put(id) }
  expect not merge_once(Evidence) and Evidence.backlog() == 0
  put(3)
  expect Evidence.backlog() == 4 and merge_once(Evidence)
  expect Evidence.view().segment_count() == 1 and ids_found("card") == [0, 1, 2, 3]
}

test "a merge that has started is no longer due, and is still in the backlog"
    with Evidence = Index.new() {
  for id in 0..4 { put(id) }
  expect Evidence.is_job_due() and Evidence.start_job() is not none
  expect not Evidence.is_job_due() and Evidence.backlog() == 4
}

test "a merger carries the deletions that it missed before it takes the lock"
    with Evidence = Index.new() {
  for id in 0..4 { put(id) }
  inputs = Evidence.start_job()
  delete(0)
  Evidence.start_job.answer_next(inputs)
  expect merge_once(Evidence)
  expect Evidence.finish_job.calls[0].args.merged.output.live_count == 3
}

// Segments here have 1 to 242 documents, which is five steps of the size ratio.
test "merging leaves at most three segments for each step in size" with Evidence = Index.new() {
  for id in 0..242 {
    put(id)
    while merge_once(Evidence) {}
    expect Evidence.view().segment_count() <= 15
  }
}

test "a merger wakes for new segments, and stops when it's canceled" with Evidence = Index.new() {
  _ = tasks.race(
    () => for round in 0..2 {
      for id in 0..4 { expect put(4 * round + id) succeeds }
      _ = tasks.sleep(1s)
      expect Evidence.view().segment_count() == round + 1
    },
    () => keep_merging(Evidence),
  )
}
