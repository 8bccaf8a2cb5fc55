fn inverted(texts: [Text]) -> Lexicon {
  (short, _, _) = mentions.of_texts(texts.map(text => text[..]))
  lexicon = invert(texts.size, short)
  expect lexicon == invert_by_sorting(texts.size, short)
  lexicon
}

test "the table gives the lexicon that sorting does" (documents: List<List<u8>>) {
  _ = inverted(documents.map(words => words.map(word => "w{word}").join(" ")))
}

test "words that all want the first or the last cells are still indexed" {
  top = each(u64(0), 0xff)
  count = each(longest_probe - 1, longest_probe, longest_probe + 1, 100)
  crowd = List
    .filled_by(30_000, n => "w{n}")
    .filter(word => keys.short_key(word) is some(key) and (key >> 56) == top)

  text = crowd[..count].join(" ")
  expect inverted([text, "", text]).words.size == count and inverted([text]).words.size == count
}

test "a word may be in every text of the largest group" {
  expect inverted(List.filled(most_at_once, Text("a b a"))).places.size == 2 * most_at_once
}
