import ./words

// Several of these share a head, or are the start of one another.
table Word        | text: Str {
  a               | "a"
  tax             | "tax"
  emission        | "emission"
  emissions       | "emissions"
  emissionless    | "emissionless"
  sixteen         | "internationalize"
  seventeen       | "internationalized"
  other_seventeen | "internationalizes"
}

fn text_of(document: [Word]) -> Text { document.map(word => word.text).join(" ") }

fn indexed(documents: [List<Word>]) -> Postings {
  texts = documents.map(document => text_of(document))
  Postings.of(texts.map(text => text[..]))
}

test "a query matches the documents that have all of its words" (
  documents: List<List<Word>>,
  query: List<Word>,
) {
  var expected = List<Slot>()
  for slot, document in documents {
    if not query.is_empty() and query.all(word => document.has(word)) { expected.push(Slot(slot)) }
  }

  expect indexed(documents).matching(words.split(text_of(query))) == expected
}

test "each of many words finds its own document" {
  texts = List.filled_by(1500, n => "w{n} samehead{n} sameheadandmuchmore{n}")
  postings = Postings.of(texts.map(text => text[..]))
  for slot, text in texts {
    expect words.split(text).all(word => postings.matching([word]) == [Slot(slot)])
  }
}

data Card { words: List<Word>, is_deleted: Bool }

test "merging gives the very index that the surviving texts would" (inputs: List<List<Card>>) {
  var survivors = List<List<Word>>(), new_slots = List<List<Slot>>()
  for cards in inputs {
    var slots = List<Slot>()
    for card in cards {
      slots.push(if card.is_deleted { no_slot } else { Slot(survivors.size) })
      if not card.is_deleted { survivors.push(card.words) }
    }

    new_slots.push(slots)
  }

  parts = inputs.map(cards => indexed(cards.map(card => card.words)))
  var borrowed = List<read Postings>()
  for each_part in parts { borrowed.push(each_part) }
  expect Postings.merge(borrowed, new_slots) == indexed(survivors)
}
