// Compares ranked answers after generated imports, revisions, notes and merges with the plain
// version, and with those of an index that got the same cards in one batch.
import random { Rng }
import textindex { Batch, Index, View }
import ./helpers { Evidence }
import ./plain_ranking { Cards }

const vocabulary: [Str] = [
  "tax", "no", "Taxes", "CAFÉ", "or", "environmentally", "environment", "κλίμα", "κλ", "co2",
  "co2emitters", "Straße", "t", "€",
]

const query_joints: [Str] = [
  " ",
  " OR ",
  "* ",
  "-",
  " -",
  "* OR ",
  `"`,
  " -“",
  "” ",
  " * ",
  "\u{a0}",
  " (–",
  "*), ",
  " \u{200e}OR\u{ad} ",
  " (−“",
]

// The earlier choices are likelier.
fn pick(edit rng: Rng, choices: [Str]) -> Text { choices[rng.below(1 + rng.below(choices.size))] }

fn any_text(edit rng: Rng, size: Int, joints: [Str]) -> Text {
  List.filled_by(size, _ => pick(edit rng, vocabulary) + pick(edit rng, joints)).join("")
}

fn any_query(edit rng: Rng) -> Text {
  any_text(edit rng, rng.below(4), query_joints) + any_text(edit rng, 1, ["", "*", `"`, " OR"])
}

// Returns the last view, and the cards that it should have.
fn any_history(edit rng: Rng, id_count: Int) -> (View, Map<Int, Text>) {
  var texts = Map<Int, Text>()
  with Evidence = Index.new() {
    for _ in 0..10 {
      var batch = Batch.new()
      for _ in 0..rng.below(id_count / 2) {
        id = rng.below(id_count) - 5
        if rng.below(5) == 0 {
          batch.delete(id)
          texts.swap_remove(id)
        } else {
          text = any_text(edit rng, rng.below(8), [" ", ", ", "—"])
          batch.put(id, text)
          texts[id] = text
        }

        if rng.below(3) == 0 {
          noted = rng.below(id_count) - 5
          note = any_text(edit rng, rng.below(3), [" ", "", "\u{301}"])
          batch.append(noted, note)
          if edit texts.get(noted) is some(text) { text.add(note) }
        }
      }

      textindex.publish(Evidence, batch)
      for _ in 0..rng.below(3) { _ = textindex.merge_once(Evidence) }
    }

    (Evidence.view(), texts)
  }
}

fn all_at_once(texts: Map<Int, Text>) -> (View, Cards) {
  var batch = Batch.new(), cards = Cards.new()
  for id, text in texts {
    batch.put(id, text)
    cards.put(id, text)
  }

  with Evidence = Index.new() {
    textindex.publish(Evidence, batch)
    (Evidence.view(), cards)
  }
}

fn check_any_history(seed: u64, id_count: Int) {
  var rng = random.new(seed)
  (view, texts) = any_history(edit rng, id_count)
  (fresh, cards) = all_at_once(texts)
  queries = List.filled_by(20, _ => any_query(edit rng))
  page_size = id_count / 10 + rng.below(5)
  expect queries.filter(query => not cards.agree_with(view, query, page_size)) == []
  for query in queries {
    page = view.ranked_search(query) catch _ { continue }
    expect page == fresh.ranked_search(query)
  }
}

test "a ranked answer is the plain one, and doesn't depend on the cards' history" (seed: u64) {
  set_time_limit(120s)
  check_any_history(seed, id_count: 30)
}

test "that holds of collections that are large enough for lexicons" {
  set_time_limit(120s)
  check_any_history(u64(each(0..4)), id_count: 2000)
}

test "any query gets the plain answer or refusal, from cards that have its text" (
  pieces: List<Text>,
) {
  set_time_limit(120s)
  query = pieces.join(each(" ", "* OR ", "-", `"`))
  all = pieces + [query]
  (view, cards) = all_at_once(Map.of_pairs(List.filled_by(all.size, id => (id, all[id]))))
  expect cards.agree_with(view, query, 5)
}
