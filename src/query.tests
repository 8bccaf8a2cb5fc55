test "the shortcut for ASCII finds the same words as the rule" (bytes: List<u8>) {
  query = Text.from_latin1(bytes.map(byte => byte % 128))
  expect terms(query) == words.split(query).map(word => term(word))
}
