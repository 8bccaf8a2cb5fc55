// Turns the words of each document into the documents of each word. A hash table counts each word's
// documents, and since a key's top bits pick its cell, the table also very nearly sorts the words.
import masks
import ./bitmaps
import ./keyed { Keyed }
import ./keys { Key }
import ./lexicon { Lexicon, Place, extent }
import ./mentions { Mentions }

const place_bits = 12
pub const most_at_once = 1 << place_bits  // The most documents that `invert` takes.

// A cell and a place have to fit in 32 bits.
const most_cell_bits = 19

// A word that's further than this from its own cell means that the table is too crowded.
const longest_probe = 48

type Shift = Int where 64 - most_cell_bits <= it < 64

type Table {
  shift: Shift,
  keys: List<Key>,  // Zero in an empty cell.
  // One more than the last document's place, above how many documents have the word.
  tallies: List<u32>,
  // Each distinct word of each document, as its cell above the document's place.
  postings: List<u32>,
}

pub fn invert(size: Size, mentions: Mentions) -> Lexicon {
  require size <= most_at_once

  var table = Table.new(mentions.keys.size)
  if table.fill(mentions) { table.into_lexicon(size) } else { invert_by_sorting(size, mentions) }
}

// This is several times slower than the table, but no choice of words can make it worse.
fn invert_by_sorting(size: Size, mentions: Mentions) -> Lexicon {
  var items = List.filled_by(mentions.keys.size, at => Keyed {
    key: mentions.keys[at],
    value: mentions.places[at],
  })

  keyed.sort(edit items)
  Lexicon.of_mentions(size, items)
}

fn Table.new(mention_count: Size) -> Table {
  // The longer the text, the fewer of its words are new.
  wanted = min(2 * mention_count, min(4096 + mention_count * 5 / 8, 49_152 + mention_count / 16))
  bits = u64(wanted).bit_width().clamp(6, most_cell_bits)
  size = (1 << bits) + longest_probe.round_up(64)
  Table {
    shift: 64 - bits,
    keys: List.filled(size, 0),
    tallies: List.filled(size, 0),
    postings: List.filled(mention_count, 0),
  }
}

// Returns false if the table is too crowded.
simd fn Table.fill(edit self, mentions: Mentions) -> Bool {
  edit keys = @keys[..]
  edit tallies = @tallies[..keys.size]
  edit postings = @postings[..mentions.keys.size]
  (shift, places) = (@shift, mentions.places[..mentions.keys.size])

  // An empty cell and the word's own take the same path, since neither can be predicted.
  var count = 0
  for at, key in mentions.keys {
    var cell = Int(key >> shift)
    while min(keys[cell], keys[cell] ^ key) != 0 {
      cell += 1
      if cell == Int(key >> shift) + longest_probe { return false }
    }

    keys[cell] = key
    (tally, place) = (Int(tallies[cell]), Int(places[at]))
    mark = (place + 1) << 16
    is_first_here = (tally ^ mark) > 0xffff
    tallies[cell] = u32((tally & 0xffff) + mark + Int(is_first_here))
    postings[count] = u32((cell << place_bits) | place)
    count += Int(is_first_here)
  }

  @postings.truncate(count)
  true
}

simd fn Table.into_lexicon(take self, size: Size) -> Lexicon {
  var words = @words_in_order(), total = 0
  var next_free = take @tallies
  for edit word in words {
    cell = word.value
    count = Int(next_free[cell] & 0xffff)
    next_free[cell] = u32(total)
    word.value = extent(total, count)
    total += count
  }

  var places = List.filled(total, Place(0))
  for posting in @postings {
    cell = posting >> place_bits
    places[next_free[cell]] = Place(posting % most_at_once)
    next_free[cell] += 1
  }

  Lexicon { size, words, places }
}

// Each word's value is its cell.
simd fn Table.words_in_order(self) -> List<Keyed> {
  occupied = List.filled_by(@keys.size / 64, at => {
    block = @keys.chunk(at, 64)
    masks.bitmask_x64(lane => block[lane] != 0)
  })

  // Taking eight words at a time, even if there are fewer, avoids a branch that's hard to predict.
  var words = List.filled(bitmaps.count(occupied) + 8, Keyed {}), count = 0
  for at, bits in occupied {
    block = @keys.chunk(at, 64)
    var left = bits, next = count
    while left != 0 {
      for edit word in words[next..next + 8] {
        offset = masks.first_set_bit(left | (1 << 63))
        word = Keyed { key: block[offset], value: 64 * at + offset }
        left = masks.clear_first_set_bit(left)
      }

      next += 8
    }

    count += bits.count_ones()
  }

  words.truncate(count)
  for at in 1..count {
    word = words[at]
    var to = at
    while to > 0 and words[to - 1].key > word.key {
      words[to] = words[to - 1]
      to -= 1
    }

    if to != at { words[to] = word }
  }

  words
}
