// Joins lexicons without reading any text. It takes a narrow range of keys at a time, so that its
// scratch space stays in the processor's cache, and has few branches that depend on a word.
import ./bitmaps
import ./keyed { Guide, Keyed }
import ./lexicon { Lexicon, Place, bitmap_flag, count_of, extent, is_bitmap, size_of, start_of }
import ./renumbering { Renumbering }

// `words` is the lexicon's words, perhaps with other keys.
pub data Source { words: [Keyed], lexicon: read Lexicon, renumbering: read Renumbering }

const words_per_range = 768

// Most lists are no longer than this, and are copied as one vector.
const vector_size = 16

// A word gets a bitmap if one in 32 documents has it, and keeps it down to one in 128. A bitmap is
// then up to twice the size of a list, and much quicker to merge and to search.
const common_share = 32
const lasting_share = 128
const least_size_for_bitmaps = 256

// The sources' words in one range of keys, with their lists already renumbered. The lists here only
// grow, so each has a count of what's in use.
type Range {
  words: List<Keyed> = [],
  word_count: Int = 0,
  places: List<Place> = [],
  place_count: Int = 0,
  bounds: List<Int> = [],  // Where each source's words are.
  // The source and the extent of each. A word's start is in this list.
  bitmaps: List<(Int, Int)> = [],
  spare: List<Keyed> = [],
  kept_before: List<Int> = [],
}

// A word that only left-out documents had is dropped.
pub fn merge(sources: [Source]) -> Lexicon {
  var merged = Lexicon { size: sources.sum(source => source.renumbering.kept_count) }
  var range = Range {}, cursors = List.filled(sources.size, 0)
  word_total = sources.sum(source => source.words.size)
  merged.words.reserve_exact(word_total)
  merged.places.reserve_exact(sources.sum(source => source.lexicon.places.size) + vector_size)

  range_count = word_total.ceil_div(words_per_range)
  for number in 1..=range_count {
    (range.word_count, range.place_count) = (0, 0)
    range.bitmaps.clear()
    range.bounds.clear()
    range.bounds.push(0)
    for at, source in sources {
      end = if number == range_count {
        source.words.size
      } else {
        guess = cursors[at] + source.words.size / range_count
        keyed.position(source.words, u64.max_value() / u64(range_count) * u64(number), guess)
      }

      range.add(source.words[cursors[at]..end], source, at)
      range.bounds.push(range.word_count)
      cursors[at] = end
    }

    keyed.merge_runs(edit range.words, edit range.bounds, edit range.spare)
    range.join_into(edit merged, sources)
  }

  merged.guide = Guide.of(merged.words)
  merged.words.shrink_to_fit()
  merged.places.shrink_to_fit()
  merged.bitmaps.shrink_to_fit()
  merged
}

simd fn Range.add(edit self, words: [Keyed], source: Source, source_number: Int) {
  var rest = words
  while not source.lexicon.bitmaps.is_empty()
      and rest.find_where(word => is_bitmap(word.value)) is some(at) {
    @add_lists(rest[..at], source)
    @words.grow_to(@word_count + 1, Keyed {})
    @words[@word_count] = Keyed {
      key: rest[at].key,
      value: extent(@bitmaps.size, size_of(rest[at].value)),
    }

    @word_count += 1
    @bitmaps.push((source_number, rest[at].value))
    rest = rest[at + 1..]
  }

  @add_lists(rest, source)
}

simd fn Range.add_lists(edit self, words: [Keyed], source: Source) {
  (some(first), some(last)) = (words.first(), words.last()) else return
  offset = start_of(first.value)
  places = source.lexicon.places[offset..start_of(last.value) + size_of(last.value)]
  @words.grow_to(@word_count + words.size, Keyed {})
  @places.grow_to(@place_count + places.size + vector_size, 0)
  edit new_words = @words[@word_count..@word_count + words.size]
  edit new_places = @places[@place_count..@place_count + places.size]
  base = @place_count

  if source.renumbering.keeps_all() {
    source.renumbering.map(places, edit new_places)
    moved = extent(base - offset, 0)
    for at, word in words {
      new_words[at] = Keyed { key: word.key, value: word.value +% moved }
    }

    @word_count += words.size
    @place_count += places.size
    return
  }

  @kept_before.grow_to(places.size + 1, 0)
  edit kept_before = @kept_before[..places.size + 1]
  source.renumbering.filter(places, edit new_places, edit kept_before)
  var count = 0, start = 0
  for word in words {
    end = kept_before[start_of(word.value) + size_of(word.value) - offset]
    new_words[count] = Keyed { key: word.key, value: extent(base + start, end - start) }
    count += Int(end != start)
    start = end
  }

  @word_count += count
  @place_count += start
}

// How much of the merged lexicon's lists is filled in.
type Filled { words: Int, places: Int }

// Appends the words, which are now in order, and joins the rows of those that are the same.
simd fn Range.join_into(self, edit merged: Lexicon, sources: [Source]) {
  var filled = Filled { words: merged.words.size, places: merged.places.size }
  merged.words.grow_by(@word_count, Keyed {})
  merged.places.grow_by(@place_count + vector_size, 0)

  var rest = @words[..@word_count]
  loop {
    stop = join_short(rest, @places, edit merged.words, edit merged.places, edit filled)
    if stop == rest.size { break }

    // That word has a long row, so what was done of it is done again.
    var start = stop, end = stop + 1
    while start > 0 and rest[start - 1].key == rest[stop].key { start -= 1 }
    while end < rest.size and rest[end].key == rest[stop].key { end += 1 }
    if start < stop {
      filled.words -= 1
      filled.places = start_of(merged.words[filled.words].value)
    }

    @join_long(rest[start..end], sources, edit merged, edit filled)
    rest = rest[end..]
  }

  merged.words.truncate(filled.words)
  merged.places.truncate(filled.places)
}

// Goes on until it meets a bitmap or a list that's longer than a vector, and returns its position.
inline fn join_short(
  words: [Keyed],
  places: [Place],
  edit out_words: [Keyed],
  edit out_places: [Place],
  edit filled: Filled,
) -> Int {
  var last_word = filled.words - 1
  var place_count = filled.places
  var last_key: u64 = 0
  var joined = 0
  var at = 0
  while at < words.size and size_of(words[at].value) <= vector_size {
    Keyed { key, value } = words[at]
    is_new = key != last_key
    last_word +%= Int(is_new)
    joined = (if is_new { extent(place_count, 0) } else { joined }) +% size_of(value)
    out_words[last_word] = Keyed { key, value: joined }
    start = start_of(value)
    out_places[place_count..place_count + vector_size].copy_from(places[start..start + vector_size])
    (last_key, place_count, at) = (key, place_count + size_of(value), at + 1)
  }

  filled = Filled { words: last_word + 1, places: place_count }
  at
}

// Appends one word, given each of its rows.
inline fn Range.join_long(
  self,
  rows: [Keyed],
  sources: [Source],
  edit merged: Lexicon,
  edit filled: Filled,
) {
  start = filled.places
  is_common = merged.size >= least_size_for_bitmaps
    and rows.sum(row => count_of(row.value)) * common_share >= merged.size

  var joined = 0
  if is_common or rows.any(row => is_bitmap(row.value)) {
    offset = merged.bitmaps.size
    count = @append_bitmap(rows, sources, edit merged)
    if count > 0 and count * lasting_share >= merged.size {
      joined = extent(offset, bitmap_flag + count)
    } else {
      merged.places.grow_by(count, 0)
      edit places = merged.places[start..]
      var next = 0
      bitmaps.each_place(merged.bitmaps[offset..], place => {
        places[next] = place
        next += 1
      })

      merged.bitmaps.truncate(offset)
      if count == 0 { return }
      filled.places += count
      joined = extent(start, count)
    }
  } else {
    for row in rows {
      for done in 0..size_of(row.value) by vector_size {
        (from, to) = (start_of(row.value) + done, filled.places + done)
        merged.places[to..to + vector_size].copy_from(@places[from..from + vector_size])
      }

      filled.places += size_of(row.value)
    }

    joined = extent(start, filled.places - start)
  }

  merged.words[filled.words] = Keyed { key: rows[0].key, value: joined }
  filled.words += 1
}

// Returns how many documents the new bitmap has.
simd fn Range.append_bitmap(self, rows: [Keyed], sources: [Source], edit merged: Lexicon) -> Int {
  offset = merged.bitmaps.size
  merged.bitmaps.grow_by(merged.size.ceil_div(64), 0)
  for row in rows {
    start = start_of(row.value)
    if is_bitmap(row.value) {
      (number, old_extent) = @bitmaps[start]
      bitmap = sources[number].lexicon.row(old_extent).bitmap
      sources[number].renumbering.add_bitmap(bitmap, edit merged.bitmaps[offset..])
    } else {
      bitmaps.add_all(edit merged.bitmaps[offset..], @places[start..start + size_of(row.value)])
    }
  }

  bitmaps.count(merged.bitmaps[offset..])
}
