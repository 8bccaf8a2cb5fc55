fn expect_same_as_sorting(owned: [Text]) {
  texts = owned.map(text => text[..])
  expect invert(texts).0 == invert_by_sorting(texts)
}

test "the table gives the lexicon that sorting does" (documents: List<List<u8>>) {
  expect_same_as_sorting(documents.map(words => words.map(word => "w{word}").join(" ")))
}

test "words that all want the first or the last cells are still indexed" {
  top = each(u64(0), 0xff)
  count = each(longest_probe - 1, longest_probe, longest_probe + 1, 100)
  crowd = List
    .filled_by(30_000, n => "w{n}")
    .filter(word => keys.short_key(word) is some(key) and (key >> 56) == top)

  text = crowd[..count].join(" ")
  expect_same_as_sorting([text, "", text])
  expect invert([text]).0.words.size == count
}

test "a word may be in every text of the largest group" {
  texts = List.filled(most_texts + 1, "a b a"[..])
  expect next_group_size(texts) == most_texts
  expect invert(texts[..most_texts]).0 == invert_by_sorting(texts[..most_texts])
}

test "a text that's too large for a group goes alone" {
  large = " ".repeat(most_bytes + 1)
  expect next_group_size([large, "a"]) == 1 and next_group_size(["a", "b", large]) == 2
}
