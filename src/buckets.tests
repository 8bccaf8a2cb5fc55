import ./bitmaps

type Documents = List<List<u8>> where it.size <= capacity

test "a word is found in just the documents that have it" (documents: Documents) {
  var all = Mentions {}
  for place, words in documents {
    all.keys.extend(words.map(word => u64(word) *% keys.golden_ratio))
    all.places.grow_to(all.keys.size, Place(place))
  }

  if not suit(documents.size, all) { return }
  table = Buckets.of(documents.size, all)
  for word in 0..256 {
    expect table.has(u64(word) *% keys.golden_ratio) == documents.any(words => words.has(u8(word)))
    var found = List<Place>()
    bitmaps.append_places(table.find(u64(word) *% keys.golden_ratio), 0, edit found)
    expect found
      == List.filled_by(documents.size, n => Place(n)).filter(n => documents[n].has(u8(word)))
  }
}

test "one bucket may hold the most mentions" {
  key = u64.max_value()
  all = Mentions { keys: List.filled(most_mentions, key), places: List.filled(most_mentions, 191) }
  expect Buckets.of(capacity, all).find(key) == [0, 0, 1 << 63]
}
