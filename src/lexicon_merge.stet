// Joins lexicons without reading any text. It takes a narrow range of keys at a time, so that its
// scratch space stays in the processor's cache, and has few branches that depend on a word.
import ./keyed { Keyed }
import ./lexicon { Lexicon, Place, extent, size_of, start_of }
import ./renumbering { Renumbering }

// `words` is the lexicon's words, perhaps with other keys.
pub data Source { words: [Keyed], lexicon: read Lexicon, renumbering: read Renumbering }

const words_per_range = 768

// Most lists are no longer than this, and are copied as one vector.
const vector_size = 16

// The sources' words in one range of keys, with their lists already renumbered. The lists here only
// grow, so each has a count of what's in use.
type Range {
  words: List<Keyed> = [],
  word_count: Int = 0,
  places: List<Place> = [],
  place_count: Int = 0,
  bounds: List<Int> = [],  // Where each source's words are.
  spare: List<Keyed> = [],
  kept_before: List<Int> = [],
}

// The sources must be in the order of their new places. A word that only left-out documents had is
// dropped.
pub fn merge(sources: [Source]) -> Lexicon {
  var merged = Lexicon {}, range = Range {}, cursors = List.filled(sources.size, 0)
  word_total = sources.sum(source => source.words.size)
  merged.words.reserve_exact(word_total)
  merged.places.reserve_exact(sources.sum(source => source.lexicon.places.size) + vector_size)

  range_count = word_total.ceil_div(words_per_range)
  for number in 1..=range_count {
    (range.word_count, range.place_count) = (0, 0)
    range.bounds.clear()
    range.bounds.push(0)
    for at, source in sources {
      end = if number == range_count {
        source.words.size
      } else {
        keyed.position(source.words, u64.max_value() / u64(range_count) * u64(number))
      }

      range.add(source.words[cursors[at]..end], source)
      range.bounds.push(range.word_count)
      cursors[at] = end
    }

    keyed.merge_runs(edit range.words, edit range.bounds, edit range.spare)
    range.join_into(edit merged)
  }

  merged.words.shrink_to_fit()
  merged.places.shrink_to_fit()
  merged
}

simd fn Range.add(edit self, words: [Keyed], source: Source) {
  (some(first), some(last)) = (words.first(), words.last()) else return
  offset = start_of(first.value)
  places = source.lexicon.places[offset..start_of(last.value) + size_of(last.value)]
  @words.grow_to(@word_count + words.size, Keyed {})
  @places.grow_to(@place_count + places.size + vector_size, 0)
  edit new_words = @words[@word_count..@word_count + words.size]
  edit new_places = @places[@place_count..@place_count + places.size]
  base = @place_count

  if source.renumbering.keeps_all() {
    shift = Place(source.renumbering.first)
    for at, place in places { new_places[at] = place +% shift }
    moved = extent(base - offset, 0)
    for at, word in words {
      new_words[at] = Keyed { key: word.key, value: word.value +% moved }
    }

    @word_count += words.size
    @place_count += places.size
    return
  }

  @kept_before.grow_to(places.size + 1, 0)
  edit kept_before = @kept_before[..places.size + 1]
  source.renumbering.filter(places, edit new_places, edit kept_before)
  var count = 0, start = 0
  for word in words {
    end = kept_before[start_of(word.value) + size_of(word.value) - offset]
    new_words[count] = Keyed { key: word.key, value: extent(base + start, end - start) }
    count += Int(end != start)
    start = end
  }

  @word_count += count
  @place_count += start
}

// Appends the words, which are now in order, and joins the lists of those that are the same.
simd fn Range.join_into(self, edit merged: Lexicon) {
  var word_count = merged.words.size, place_count = merged.places.size
  merged.words.grow_by(@word_count, Keyed {})
  merged.places.grow_by(@place_count + vector_size, 0)

  var last_key: u64 = 0, joined = 0
  for word in @words[..@word_count] {
    (start, size) = (start_of(word.value), size_of(word.value))
    is_new = word.key != last_key
    word_count += Int(is_new)
    joined = (if is_new { extent(place_count, 0) } else { joined }) + size
    merged.words[word_count - 1] = Keyed { key: word.key, value: joined }
    last_key = word.key

    if size <= vector_size {
      merged.places[place_count..place_count + vector_size].copy_from(
        @places[start..start + vector_size]
      )
    } else {
      merged.places[place_count..place_count + size].copy_from(@places[start..start + size])
    }

    place_count += size
  }

  merged.words.truncate(word_count)
  merged.places.truncate(place_count)
}
