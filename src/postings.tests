import random
import ./bitmaps
import ./lexicon { Row }
import ./query
import ./words

// Several of these are the start of one another, and the last two have the same hash.
table Word        | text: Str {
  a               | "a"
  tax             | "tax"
  emission        | "emission"
  emissions       | "emissions"
  emissionless    | "emissionless"
  sixteen         | "internationalize"
  seventeen       | "internationalized"
  other_seventeen | "internationalizes"
  twin            | "collidebrnxjkxt"
  other_twin      | "collidedndnosoq"
}

expect long_words.hash(Word.twin.text) == long_words.hash(Word.other_twin.text)

// Returns the slots of the documents that have all of the words.
fn Postings.matching(self, wanted: [Text]) -> List<Slot> {
  var slots = List<Slot>()
  for number, each_part in @parts {
    short = each_part.short.lexicon()
    lists = query.search_words(wanted.join(" ")).map(sought => match sought {
      :short(key) => short.find(key).map(row => places_in(row)) else []
      :long(hash, word) => each_part.long.find(word, hash).map(row => places_in(row)) else []
    })

    others = lists.map(list => Set.of(list))
    for place in (lists.first() else continue) {
      if others.all(set => set.has(place)) { slots.push(Slot(number * documents_per_part + place)) }
    }
  }

  slots
}

fn ShortWords.lexicon(self) -> Lexicon {
  match self {
    :few(source) => inversion.invert(source.size, source.mentions)
    :many(lexicon) => lexicon
  }
}

fn places_in(row: Row) -> List<Place> {
  var places = row.list.sorted()
  bitmaps.append_places(row.bitmap, 0, edit places)
  expect places.size == row.count
  places
}

fn text_of(document: [Word]) -> Text { document.map(word => word.text).join(" ") }

fn indexed(documents: [List<Word>]) -> Postings {
  texts = documents.map(document => text_of(document))
  well_formed(Postings.of(texts.map(text => text[..])))
}

// The proofs of lookups, intersections and pages take all of this for granted.
fn well_formed(take postings: Postings) -> Postings {
  for (size, rows) in contents(postings) {
    for at, (key, places) in rows {
      expect at == 0 or rows[at - 1].0 < key
      expect places.max() is some(last) and last < size
      expect every later in 1..places.size { places[later - 1] < places[later] }
    }
  }

  postings
}

test "a query matches the documents that have all of its words" (
  documents: List<List<Word>>,
  wanted: List<Word>,
) {
  var expected = List<Slot>()
  for slot, document in documents {
    if not wanted.is_empty() and wanted.all(word => document.has(word)) {
      expected.push(Slot(slot))
    }
  }

  expect indexed(documents).matching(words.split(text_of(wanted))) == expected
}

test "each of many words finds its own document" {
  texts = List.filled_by(1500, n => "w{n} samehead{n} sameheadandmuchmore{n}")
  postings = Postings.of(texts.map(text => text[..]))
  for slot, text in texts {
    expect words.split(text).all(word => postings.matching([word]) == [Slot(slot)])
  }
}

data Card { words: List<Word>, is_deleted: Bool }

test "merging gives the very index that the surviving texts would" (inputs: List<List<Card>>) {
  var survivors = List<List<Word>>(), new_slots = List<List<Slot>>()
  for cards in inputs {
    var slots = List<Slot>()
    for card in cards {
      slots.push(if card.is_deleted { no_slot } else { Slot(survivors.size) })
      if not card.is_deleted { survivors.push(card.words) }
    }

    new_slots.push(slots)
  }

  parts = inputs.map(cards => indexed(cards.map(card => card.words)))
  (result, expected) = (merged(parts, new_slots), indexed(survivors))
  expect contents(result) == contents(expected)
  expect result.lengths == survivors.map(document => document.size)
  expect Word.all.all(word => result.matching([word.text]) == expected.matching([word.text]))
}

// Each lexicon's size, and its keys with their documents, whether they're in a list or a bitmap.
fn contents(postings: Postings) -> List<(Int, List<(u64, List<Place>)>)> {
  postings.parts.flat_map(
    each_part => [each_part.short.lexicon(), each_part.long.lexicon].map(lexicon => {
      rows = lexicon.words.map(word => (word.key, places_in(lexicon.row(word.value))))
      (Int(lexicon.size), rows)
    })
  )
}

fn merged(inputs: [Postings], new_slots: [List<Slot>]) -> Postings {
  var borrowed = List<read Postings>()
  for input in inputs { borrowed.push(input) }
  well_formed(Postings.merge(borrowed, new_slots))
}

test "a merge may cut one part in two, or end just at a part's end" {
  set_time_limit(120s)

  // Every seventh document is left out, and the second input has two parts itself.
  kept = each(documents_per_part, documents_per_part + 1000)
  texts = List.filled_by(7, n => "all mod{n} longwordofmod{n}")
  sizes = [2100, kept * 7 / 6 - 2100]
  inputs = sizes.map(size => Postings.of(List.filled_by(size, n => texts[n % 7][..])))
  new_slots = List.filled_by(2, at => List.filled_by(sizes[at], n => {
    if n % 7 == 6 { no_slot } else { Slot(1800 * at + n - n / 7) }
  }))

  result = merged(inputs, new_slots)
  expect result.matching(["all"]) == List.filled_by(kept, n => Slot(n))
  expect result.matching(["mod2", "longwordofmod2"])
    == List.filled_by((kept - 2).ceil_div(6), n => Slot(6 * n + 2))
  expect result.matching(["mod6"]).is_empty()
    and result.parts.size == kept.ceil_div(documents_per_part)
}

test "words keep their documents as they become common and then rare" {
  set_time_limit(120s)

  var rng = random.new(u64(each(0..12))), texts = List<Text>(), index = Postings.of([])
  names = ["one", "half", "some", "few", "averyverylongword"]
  for _ in 0..4 {
    shares = names.map(_ => rng.choice([1, 2, 20, 200]) else 1)
    added = List.filled_by(rng.below(2 * lexicon_merge.least_size_for_bitmaps), _ => {
      List
        .filled_by(names.size, at => if rng.below(shares[at]) == 0 { names[at] } else { "" })
        .join(" ")
    })

    doomed = names[rng.below(names.size)]
    losses = rng.choice([0, 3, 97, 100]) else 0
    all = texts + added
    var kept = List
      .filled_by(all.size, n => n)
      .filter(n => not all[n].contains(doomed) or rng.below(100) >= losses)
    rng.shuffle(edit kept)
    var slots = List.filled(all.size, no_slot)
    for slot, n in kept { slots[n] = Slot(slot) }
    new_slots = [copy slots[..texts.size], copy slots[texts.size..]]

    index = merged([index, Postings.of(added.map(text => text[..]))], new_slots)
    texts = kept.map(n => all[n])
    expect index.lengths == texts.map(text => text.words().list().size)
    for name in names {
      expected = List.filled_by(texts.size, n => Slot(n)).filter(slot => texts[slot].contains(name))
      expect index.matching([name]) == expected
    }
  }
}

test "a common word may be left with two documents, one or none" {
  half = lexicon_merge.least_size_for_bitmaps / 2
  inputs = [Word.tax, :a].map(word => indexed(List.filled(half, [word])))
  common = merged(inputs, List.filled_by(2, at => List.filled_by(half, n => Slot(half * at + n))))
  expect not common.parts[0].short.lexicon().bitmaps.is_empty()

  for left in 0..3 {
    new_slots =
      List.filled_by(2 * half, n => if n < half - left { no_slot } else { Slot(n - half + left) })
    expect merged([common], [new_slots]).matching(["tax"]) == List.filled_by(left, n => Slot(n))
  }
}

test "texts are indexed in groups, and one that's too large goes alone" {
  large = " ".repeat(most_bytes + 1)
  expect next_group_size([large, "a"]) == 1 and next_group_size(["a", "b", large]) == 2
  expect next_group_size(List.filled(5000, "a"[..])) == inversion.most_at_once
}

test "more small indexes than one table takes are merged too" {
  set_time_limit(120s)

  small = Postings.of(List.filled(150, "tax"[..]))
  new_slots = List.filled_by(30, at => List.filled_by(150, n => Slot(150 * at + n)))
  expect merged(List.filled(30, small), new_slots).matching(["tax"]) == new_slots.flatten()
}
