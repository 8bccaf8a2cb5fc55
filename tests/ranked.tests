// The ranked search, on a few cards whose scores are known.
import textindex { Batch, Index, QueryError, Rank }
import ./helpers { Evidence, numbered, put, scores, view_of }
import ./six_cards { expect_answers }

test "words, phrases, prefixes, alternatives and exclusions get their scores" {
  _ = expect_answers(view_of(six_cards.texts))
}

test "a phrase's occurrences may overlap, and a repeated word weighs twice" {
  expect scores(view_of(["no no no", "no no way"]), `"no no"`) == "1 (0.501384), 2 (0.364643)"
}

test "each page starts after the last, and has the total" {
  view = view_of(six_cards.texts)
  var after: Rank? = none
  for expected in ["2 1", "6 5", ""] {
    page = view.ranked_search("tax", limit: 2, after: after)
    expect page.hits.map(hit => "{hit.id}").join(" ") == expected and page.total == 4
    after = page.hits.last().map(hit => hit.rank())
  }

  empty = view.ranked_search("tax", limit: 0)
  expect empty.hits.is_empty() and empty.total == 4
  rest = view.ranked_search("tax", after: Rank { score: 0.5, id: 99 })
  expect rest.hits.map(hit => hit.id) == [1, 6, 5] and rest.total == 4
}

test "the plain search still takes the syntax for punctuation" {
  view = view_of(six_cards.texts)
  query = each("tax*", "-tax", `"tax`)
  expect view.search(query).map(card => card.id) == [1, 2, 5, 6] and view.count(query) == 4
}

test "nothing matches without a wanted term, or among cards with no words" {
  expect scores(view_of(six_cards.texts), each("", "*", `""`, "-tax")) == ""
  expect scores(view_of(["", "..."]), "t*") == "" and scores(view_of([]), "tax") == ""
}

test "an unclosed quote is refused, or else a misplaced OR, even by an empty index" {
  view = view_of(six_cards.texts[..each(0, 6)])
  for query in [`"carbon tax`, `OR "tax`] {
    expect view.ranked_search(query) fails QueryError.unclosed_quote
  }

  for query in ["OR tax", "tax OR", "tax OR OR levy", "tax OR -levy", "tax OR *"] {
    expect view.ranked_search(query, limit: 0) fails QueryError.misplaced_or
  }
}

test "deleted and replaced cards count toward nothing, except in a view from before"
    with Evidence = Index.new() {
  textindex.publish(Evidence, numbered(six_cards.texts))
  held = Evidence.view()
  var batch = Batch.new()
  batch.delete(2)
  batch.put(6, "No tax.")
  batch.put(7, "...")
  textindex.publish(Evidence, batch)
  expect scores(Evidence.view(), "tax") == "6 (0.880441), 1 (0.640724), 5 (0.587413)"
  _ = expect_answers(held)
}

test "six batches give exactly the scores of one, before and after they're merged"
    with Evidence = Index.new() {
  alone = expect_answers(view_of(six_cards.texts))
  for at, text in six_cards.texts { put(at + 1, text) }

  expect expect_answers(Evidence.view()) == alone
  expect textindex.merge_once(Evidence)
  expect expect_answers(Evidence.view()) == alone
}

fn expect_a_tie(cards: [Text], query: Str) {
  hits = view_of(cards.map(text => text[..])).ranked_search(query).hits
  expect hits.map(hit => hit.id) == List.filled_by(cards.size, at => at + 1)
  expect hits.all(hit => hit.score == hits[0].score)
}

test "rounding breaks no tie between cards that have their terms' counts in another order" {
  counts = [1, each(2..6), each(6..10)]
  cards = List.filled_by(3, first => {
    "a ".repeat(counts[first])
      + "b ".repeat(counts[(first + 1) % 3])
      + "c ".repeat(counts[(first + 2) % 3])
  })

  expect_a_tie(cards, "a b c")
}

test "rounding breaks no tie between cards whose lengths make up for their counts" {
  // The average length is 3 × third, and each card's length plus a third is in step with its count.
  third = each(1..20)
  expect_a_tie(
    [1, 2, 3].map(count => "a ".repeat(count) + "x ".repeat((2 * count - 1) * third - count)),
    "a",
  )
}
