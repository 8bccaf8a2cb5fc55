// The word index of a few documents: a hash table whose buckets hold every use of their words. It's
// much quicker to build and to merge than a lexicon, and at this size nearly as quick to search.
import ./keys { Key }
import ./lexicon { Place }
import ./mentions { Mentions }

pub const most_documents = 192
const most_mentions = 1 << 15

// A bit for each document.
pub type Found = [u64; most_documents / 64]

pub type Buckets {
  pub readonly size: Size,
  pub readonly mentions: Mentions,  // In order of bucket.
  bounds: List<u16>,
  shift: Shift,  // A key's top bits pick its bucket.
}

type Shift = Int where 48 <= it < 64

pub fn suit(size: Size, mentions: Mentions) -> Bool {
  size <= most_documents and mentions.keys.size <= most_mentions
}

// It's a counting sort.
pub simd fn Buckets.of(size: Size, unsorted: Mentions) -> Buckets {
  require suit(size, unsorted)

  count = unsorted.keys.size
  shift = Shift(64 - max(u64(count / 16).bit_width(), 1))
  var bounds = List.filled((1 << (64 - shift)) + 2, u16(0))
  edit counts = bounds[2..]
  for key in unsorted.keys { counts[Int(key >> shift)] += 1 }
  for at in 1..bounds.size { bounds[at] += bounds[at - 1] }

  var keys = List.filled(count, Key(0)), places = List.filled(count, Place(0))
  edit next_free = bounds[1..]
  old_places = unsorted.places[..count]
  for at, key in unsorted.keys {
    to = next_free[Int(key >> shift)]
    next_free[Int(key >> shift)] = to + 1
    (keys[to], places[to]) = (key, old_places[at])
  }

  Buckets { size, mentions: Mentions { keys, places }, bounds, shift }
}

// Starts loading what `find` will read.
pub inline fn Buckets.prefetch(self, key: Key) {
  start = @bounds[Int(key >> @shift)]
  @mentions.keys.prefetch(start)
  @mentions.places.prefetch(start)
}

pub inline fn Buckets.has(self, key: Key) -> Bool {
  bucket = Int(key >> @shift)
  @mentions.keys[@bounds[bucket]..@bounds[bucket + 1]].has(key)
}

// Returns the documents that have the word.
pub fn Buckets.find(self, key: Key) -> Found {
  var found: Found = [0; most_documents / 64]
  bucket = Int(key >> @shift)
  for at in @bounds[bucket]..@bounds[bucket + 1] {
    place = @mentions.places[at]
    found[place / 64] |= u64(@mentions.keys[at] == key) << (place % 64)
  }

  found
}
