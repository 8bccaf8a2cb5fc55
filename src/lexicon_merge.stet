// Joins lexicons without reading any text. It takes a narrow range of keys at a time, so that its
// scratch space stays in the processor's cache, and has few branches that depend on a word.
import masks
import ./bitmaps
import ./keyed { Guide, Keyed }
import ./keys { Key }
import ./lexicon {
  Lexicon, Place, bitmap_flag, documents_per_part, extent, is_bitmap, size_of, start_of,
}
import ./renumbering { Renumbering }

// `words` is the lexicon's words, perhaps with other keys.
pub data Source { words: [Keyed], lexicon: read Lexicon, renumbering: read Renumbering }

const words_per_range = 768

// Most lists are no longer than this, and are copied as one vector.
const vector_size = 16

// A word gets a bitmap if one in 32 documents has it. That's up to twice the size of its list, and
// much quicker to search. It's slower to merge, so a small lexicon has none.
const common_share = 32
pub const least_size_for_bitmaps = 4096

// The sources' words in one range of keys. Most lists here only grow, and have a count of what's in
// use.
type Range {
  words: List<Keyed> = [],
  word_count: Size = 0,
  bounds: List<Int> = [],    // Where each source's words are.
  places: List<Place> = [],  // The words' lists, already renumbered.
  place_count: Size = 0,
  bitmaps: List<Bitmap> = [],  // A word that has one is in `words` too, with an empty list.
  joined: List<Place> = [],    // The lists again, in order of key.
  spare: List<Keyed> = [],
  kept_before: List<Int> = [],
  marks: List<u8> = [],
}

type Bitmap { key: Key, source: Int, extent: Int }

// A word that only left-out documents had is dropped.
pub fn merge(sources: [Source]) -> Lexicon {
  var merged = Lexicon { size: sources.sum(source => source.renumbering.kept_count) }
  var range = Range {}, cursors = List.filled(sources.size, 0)
  place_room = sources.sum(source => places_expected(source))
  merged.places.reserve_exact(place_room)

  word_total = sources.sum(source => source.words.size)
  range_count = word_total.ceil_div(words_per_range)
  var word_room = 0
  for number in 1..=range_count {
    range.clear()
    for at, source in sources {
      end = if number == range_count {
        source.words.size
      } else {
        guess = cursors[at] + source.words.size / range_count
        keyed.position(source.words, u64.max_value() / u64(range_count) * u64(number), guess)
      }

      range.add(source.words[cursors[at]..end], source, at)
      cursors[at] = end
    }

    range.join()
    if number == 1 {
      // The first range is a fair sample, and a good estimate saves copying the words again.
      share = F64(range.word_count + 1) / F64(cursors.sum() + 1)
      word_room = (1.06 * share * F64(word_total)).to_int_clamped(0, word_total)
      merged.words.reserve_exact(word_room)
    }

    range.append_to(edit merged, sources)
  }

  shrink_if_wasteful(edit merged.words, word_room)
  shrink_if_wasteful(edit merged.places, place_room)

  // A small lexicon is soon merged again, so it isn't worth any more work.
  if merged.size >= least_size_for_bitmaps {
    merged.guide = Guide.of(merged.words)
    merged.bitmaps.shrink_to_fit()
  }

  merged
}

fn places_expected(source: Source) -> Int {
  all = source.lexicon.places.size
  share = F64(source.renumbering.kept_count) / F64(source.lexicon.size)
  (1.03 * share * F64(all)).to_int_clamped(0, all)
}

// Shrinking makes a copy, so it's only for a list that outgrew its room or left much of it unused.
fn shrink_if_wasteful<T: Plain>(edit list: List<T>, room: Int) {
  if not room * 3 / 4 <= list.size <= room { list.shrink_to_fit() }
}

fn Range.clear(edit self) {
  (@word_count, @place_count) = (0, 0)
  @bitmaps.clear()
  @bounds.clear()
  @bounds.push(0)
}

simd fn Range.add(edit self, words: [Keyed], source: Source, source_number: Int) {
  @words.grow_to(@word_count + words.size, Keyed {})
  var rest = words
  while not source.lexicon.bitmaps.is_empty()
      and rest.find_where(word => is_bitmap(word.value)) is some(at) {
    @add_lists(rest[..at], source)
    @words[@word_count] = Keyed { key: rest[at].key, value: extent(0, 0) }
    @word_count += 1
    @bitmaps.push(Bitmap { key: rest[at].key, source: source_number, extent: rest[at].value })
    rest = rest[at + 1..]
  }

  @add_lists(rest, source)
  @bounds.push(@word_count)
}

simd fn Range.add_lists(edit self, words: [Keyed], source: Source) {
  (some(first), some(last)) = (words.first(), words.last()) else return
  (base, offset) = (@place_count, start_of(first.value))
  places = source.lexicon.places[offset..start_of(last.value) + size_of(last.value)]
  @places.grow_to(base + places.size, 0)
  edit new_words = @words[@word_count..@word_count + words.size]
  edit new_places = @places[base..base + places.size]

  if source.renumbering.keeps_all {
    source.renumbering.map(places, edit new_places)
    moved = extent(base, 0) - extent(offset, 0)
    for at, word in words {
      words.prefetch(at + words_per_range / 3)
      new_words[at] = Keyed { key: word.key, value: word.value + moved }
    }

    @word_count += words.size
    @place_count += places.size
    return
  }

  @kept_before.grow_to(places.size + 1, 0)
  edit kept_before = @kept_before[..places.size + 1]
  source.renumbering.filter(places, edit new_places, edit kept_before)
  var count = 0, start = 0
  for at, word in words {
    words.prefetch(at + words_per_range / 3)
    end = kept_before[start_of(word.value) + size_of(word.value) - offset]
    new_words[count] = Keyed { key: word.key, value: extent(base + start, end - start) }
    count += Int(end != start)
    start = end
  }

  @word_count += count
  @place_count += start
}

// Leaves each word once, in order, with where its list ends in `joined` as its value.
fn Range.join(edit self) {
  keyed.merge_runs(edit @words, edit @bounds, edit @spare)
  @bitmaps.sort_by(bitmap => bitmap.key)
  @places.grow_to(@place_count + vector_size, 0)
  @joined.grow_to(@place_count + vector_size, 0)
  @word_count = join_lists(edit @words[..@word_count], @places, edit @joined)
}

simd fn join_lists(edit words: [Keyed], places: [Place], edit joined: [Place]) -> Size {
  var last = 0, end: Size = 0, last_key = (words.first() else return 0).key
  for at in 0..words.size {
    Keyed { key, value } = words[at]
    (start, size) = (start_of(value), size_of(value))
    joined[end..end + vector_size].copy_from(places[start..start + vector_size])
    if size > vector_size {
      for done in vector_size..size by vector_size {
        joined[end + done..][..vector_size].copy_from(places[start + done..][..vector_size])
      }
    }

    end += size
    last += Int(key != last_key)
    last_key = key
    words[last] = Keyed { key, value: end }
  }

  last + 1
}

simd fn Range.append_to(edit self, edit merged: Lexicon, sources: [Source]) {
  common = if merged.size < least_size_for_bitmaps {
    least_size_for_bitmaps
  } else {
    merged.size / common_share
  }

  var next = 0, start = 0, next_bitmap = 0
  while next < @word_count {
    // Plain lists are appended together, up to a word that has a bitmap or needs one.
    (first, offset, stop_key) =
      (start, merged.places.size - start, @bitmaps.get(next_bitmap)?.key else 0)
    var stop = next
    for edit word in @words[next..@word_count] {
      end = word.value
      if end - start >= common or word.key == stop_key { break }
      word.value = extent(start + offset, end - start)
      (start, stop) = (end, stop + 1)
    }

    merged.words.extend(@words[next..stop])
    merged.places.extend(@joined[first..start])
    if stop == @word_count { return }

    Keyed { key, value: end } = @words[stop]
    @marks.grow_to(documents_per_part + 1, 0)
    edit marks = @marks[..documents_per_part + 1]
    for place in @joined[start..end] { marks[place] = 1 }
    while @bitmaps.get(next_bitmap) is some(bitmap) and bitmap.key == key {
      source = sources[bitmap.source]
      source.renumbering.mark(source.lexicon.row(bitmap.extent).bitmap, edit marks)
      next_bitmap += 1
    }

    append_marked(edit merged, key, edit marks, common)
    (next, start) = (stop + 1, end)
  }
}

// Appends a word whose documents have a mark, and clears the marks.
inline fn append_marked(edit merged: Lexicon, key: Key, edit marks: [u8], common: Int) {
  offset = merged.bitmaps.size
  for base in 0..merged.size by 64 {
    edit block = marks[base..base + 64]
    merged.bitmaps.push(masks.bitmask_x64(lane => block[lane] != 0))
    block.fill(0)
  }

  count = bitmaps.count(merged.bitmaps[offset..])
  if count >= common {
    merged.words.push(Keyed { key, value: extent(offset, bitmap_flag + count) })
    return
  }

  if count > 0 {
    merged.words.push(Keyed { key, value: extent(merged.places.size, count) })
  }

  bitmaps.append_places(merged.bitmaps[offset..], 0, edit merged.places)
  merged.bitmaps.truncate(offset)
}
