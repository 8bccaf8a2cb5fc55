// The words of up to 65,536 documents, by key, each with the documents that have it.
import ./keyed { Guide, Keyed }
import ./keys { Key }

// A document's position among those of its lexicon.
pub type Place = u16

// A segment's word index is in parts of this many documents, so that a place fits in two bytes.
pub const documents_per_part = 1 << 16

// The words are in order of key. Most have a list in `places`, and the lists are in the same order.
// A common word may have a bitmap instead. A list's own order is whatever a merge left it in, since
// sorting it would cost more than it saves.
pub data Lexicon {
  size: Size,
  words: List<Keyed> = [],
  guide: Guide = Guide.rough(),
  places: List<Place> = [],
  bitmaps: List<u64> = [],
}

// The documents that have a word. Just one of `list` and `bitmap` isn't empty.
pub data Row { count: Int, list: [Place], bitmap: [u64] }

// A word's value is the *extent* of its row: where that starts, and its size. The size is how many
// documents it has, plus `bitmap_flag` if it's a bitmap.
const size_bits = 18
pub const bitmap_flag = 1 << 17

pub inline fn extent(start: Int, size: Int) -> Int { (start << size_bits) | size }
pub inline fn start_of(extent: Int) -> Int { Int(u64.wrap(extent) >> size_bits) }
pub inline fn size_of(extent: Int) -> Int { extent & ((1 << size_bits) - 1) }
pub inline fn count_of(extent: Int) -> Int { extent & (bitmap_flag - 1) }
pub inline fn is_bitmap(extent: Int) -> Bool { (extent & bitmap_flag) != 0 }

// Takes each use of a word, with its place as the value, in order of key. A word's uses in one
// document have to be together.
pub fn Lexicon.of_mentions(size: Size, mentions: [Keyed]) -> Lexicon {
  var words = List<Keyed>(), places = List<Place>(), last = Keyed {}
  for mention in mentions {
    if mention == last { continue }
    if mention.key != last.key {
      words.push(Keyed { key: mention.key, value: extent(places.size, 0) })
    }

    words[words.size - 1].value += 1
    places.push(Place(mention.value))
    last = mention
  }

  Lexicon { size, words, places }
}

// Returns the position of the first word whose key is at least `key`.
pub inline fn Lexicon.position(self, key: Key) -> Int {
  keyed.position(@words, key, @guide.guess(@words, key))
}

// Starts loading what `position` will read.
pub inline fn Lexicon.prefetch(self, key: Key) {
  guess = @guide.guess(@words, key)
  for offset in [-4, 0, 3] { @words.prefetch(guess + offset) }
}

pub inline fn Lexicon.find(self, key: Key) -> Row? {
  claim if result is some(row) {
    any word in @words { word.key == key and row == @row(word.value) }
  }

  claim if result is none and keyed.is_in_order(@words, 0, @words.size) {
    every word in @words { word.key != key }
  }

  word = try @words.get(@position(key))
  if word.key == key { @row(word.value) } else { none }
}

pub inline fn Lexicon.row(self, extent: Int) -> Row {
  (start, count) = (start_of(extent), count_of(extent))
  if is_bitmap(extent) {
    Row { count, list: @places[..0], bitmap: @bitmaps[start..start + @size.ceil_div(64)] }
  } else {
    Row { count, list: @places[start..start + count], bitmap: @bitmaps[..0] }
  }
}
