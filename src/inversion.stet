// Turns the words of each document into the documents of each word. A hash table counts each word's
// documents, and since a key's top bits pick its cell, the table also very nearly sorts the words.
import hint
import masks
import ./bitmaps
import ./keyed { Keyed }
import ./keys { Key, Splitter }
import ./lexicon { Lexicon, Place, extent }
import ./long_words { LongWords }
import ./rows { Rows }

// More than this at once would outgrow the processor's cache.
const most_texts = 4096
const most_bytes = 1 << 20
const most_cell_bits = 16

// A word that's further than this from its own cell means that the table is too crowded.
const longest_probe = 48

type Shift = Int where 64 - most_cell_bits <= it < 64

type Table {
  shift: Shift,
  keys: List<Key>,  // Zero in an empty cell.
  // One more than the last document's place, above how many documents have the word.
  tallies: List<u32>,
  cells: List<u32>,  // The cell of each distinct word of each document.
  cell_count: Int = 0,
  is_crowded: Bool = false,
}

// Returns how many of the texts to pass to `invert` at once.
pub fn next_group_size(texts: [Str]) -> Size {
  var bytes = 0
  for at, text in texts {
    bytes += text.size
    if at == most_texts or (at > 0 and bytes > most_bytes) { return at }
  }

  texts.size
}

// Each text gets its position as its place.
pub fn invert(texts: [Str]) -> (Lexicon, LongWords) {
  require texts.size <= most_texts

  var splitter = Splitter.new(), table = Table.new(texts.sum(text => text.size))
  var ends = List<Int>(), spellings = Rows<u8> {}, places = List<Int>()
  ends.reserve_exact(texts.size)
  for place, text in texts {
    splitter.each_word(text, short => table.add(short, Place(place)), long => spellings.push(long))
    ends.push(table.cell_count)
    places.grow_to(spellings.bounds.size - 1, place)
  }

  short = if table.is_crowded { invert_by_sorting(texts) } else { table.into_lexicon(ends) }
  (short, LongWords.of(texts.size, spellings, places))
}

// This is several times slower than the table, but no choice of words can make it worse.
fn invert_by_sorting(texts: [Str]) -> Lexicon {
  var splitter = Splitter.new(), mentions = List<Keyed>()
  for place, text in texts {
    splitter.each_word(
      text,
      short => for key in short { mentions.push(Keyed { key, value: place }) },
      _ => {},
    )
  }

  keyed.sort(edit mentions)
  Lexicon.of_mentions(texts.size, mentions)
}

fn Table.new(bytes: Size) -> Table {
  bits = u64(bytes / 4).bit_width().clamp(4, most_cell_bits)
  size = (1 << bits) + longest_probe.round_up(64)
  var cells = List<u32>()
  cells.reserve_exact(min(bytes, most_bytes) / 5)
  Table {
    shift: 64 - bits,
    keys: List.filled(size.round_up(64), 0),
    tallies: List.filled(size.round_up(64), 0),
    cells,
  }
}

simd fn Table.add(edit self, words: [Key], place: Place) {
  if @is_crowded { return }
  @cells.grow_to(@cell_count + words.size, 0)
  edit cells = @cells[@cell_count..@cell_count + words.size]
  edit keys = @keys[..]
  edit tallies = @tallies[..keys.size]
  (shift, mark) = (@shift, (u32(place) + 1) << 16)

  // A new word and a repeated one take the same path, since neither can be predicted.
  var count = 0
  for key in words {
    var cell = Int(key >> shift)
    if min(keys[cell], keys[cell] ^ key) != 0 {
      hint.cold_path()
      cell = probe(keys, key, cell) else {
        @is_crowded = true
        return
      }
    }

    keys[cell] = key
    tally = tallies[cell]
    is_first_here = tally < mark
    tallies[cell] = (tally & 0xffff) +% mark +% u32(is_first_here)
    cells[count] = u32.wrap(cell)
    count += Int(is_first_here)
  }

  @cell_count += count
}

inline fn probe(keys: [Key], key: Key, home: Int) -> Int? {
  for cell in home + 1..home + longest_probe {
    if min(keys[cell], keys[cell] ^ key) == 0 { return cell }
  }

  none
}

// `ends` has where each document's cells end.
simd fn Table.into_lexicon(take self, ends: [Int]) -> Lexicon {
  var words = @words_in_order(), total = 0
  var next_free = take @tallies
  for edit word in words {
    cell = word.value
    count = Int(next_free[cell] & 0xffff)
    next_free[cell] = u32(total)
    word.value = extent(total, count)
    total += count
  }

  var places = List.filled(total, Place(0)), start = 0
  for at, end in ends {
    place = Place(at)
    for cell in @cells[start..end] {
      places[next_free[cell]] = place
      next_free[cell] +%= 1
    }

    start = end
  }

  Lexicon { size: ends.size, words, places }
}

// Each word's value is its cell.
simd fn Table.words_in_order(self) -> List<Keyed> {
  occupied = List.filled_by(@keys.size / 64, at => {
    block = @keys.chunk(at, 64)
    masks.bitmask_x64(lane => block[lane] != 0)
  })

  // Taking eight words at a time, even if there are fewer, avoids a branch that's hard to predict.
  var words = List.filled(bitmaps.count(occupied) + 8, Keyed {}), count = 0
  for at, bits in occupied {
    block = @keys.chunk(at, 64)
    var left = bits, next = count
    while left != 0 {
      for edit word in words[next..next + 8] {
        offset = masks.first_set_bit(left | (1 << 63))
        word = Keyed { key: block[offset], value: 64 * at + offset }
        left = masks.clear_first_set_bit(left)
      }

      next += 8
    }

    count += bits.count_ones()
  }

  words.truncate(count)
  for at in 1..count {
    word = words[at]
    var to = at
    while to > 0 and words[to - 1].key > word.key {
      words[to] = words[to - 1]
      to -= 1
    }

    if to != at { words[to] = word }
  }

  words
}
