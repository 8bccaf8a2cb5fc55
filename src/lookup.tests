import ./lexicon { Place }
import ./postings { Postings }
import ./lexicon_merge

const spellings: [Str] = [
  "e", "emission", "emissions", "emissionless", "emissionlessly", "emission2", "co2", "co2taxes",
  "co2δ", "κλιμα", "tax",
]

test "a word or a prefix is found in buckets, lists and bitmaps" {
  size = each(40, 300, lexicon_merge.least_size_for_bitmaps + 100)
  texts = List.filled_by(size, place => spellings[place % spellings.size])
  source = Postings.of(texts).parts[0]
  starts = spellings.flat_map(word => List.filled_by(word.size, at => word.first_bytes(at + 1)))
  for start in Set.of(starts.filter(start => not start.is_empty()).map(start => Text(start))) {
    for is_prefix in [false, true] {
      found = documents_with(Word { spelling: start, is_prefix }, source, size)
      expect List.filled_by(size, place => bitmaps.has(found, Place(place)))
        == texts.map(text => if is_prefix { text.starts_with(start) } else { text == start })
    }
  }
}
