test "the shortcut for ASCII finds the same words as the rule" (bytes: List<u8>) {
  query = Text.from_latin1(bytes.map(byte => byte % 128))
  expect search_words(query) == words.split(query).map(word => search_word(word))
}
