// The word index of a few documents: a hash table whose buckets hold every use of their words. It's
// much quicker to build and to merge than a lexicon, and at this size nearly as quick to search.
import ./bitmaps
import ./keys { Key }
import ./lexicon { Place }
import ./mentions { Mentions }

part proofs/buckets

pub const capacity = 192  // In documents.
const most_mentions = 1 << 15

// A bit for each document.
pub type Found = [u64; capacity / 64]

pub type Buckets {
  pub readonly size: Size,
  pub readonly mentions: Mentions,  // In order of bucket.
  bounds: List<u16>,
  shift: Shift,  // A key's top bits pick its bucket.
}
  claim every at, key in @mentions.keys { is_in_bucket(@bounds, Int(key >> @shift), at) }

type Shift = Int where 48 <= it < 64

pub fn suit(size: Size, mentions: Mentions) -> Bool {
  size <= capacity and mentions.keys.size <= most_mentions
}

// It's a counting sort.
pub simd fn Buckets.of(size: Size, unsorted: Mentions) -> Buckets {
  require suit(size, unsorted)

  claim every key: Key, place: Place { result.mentions.has(key, place) == unsorted.has(key, place) }

  count = unsorted.keys.size
  shift = Shift(64 - max(u64(count / 16).bit_width(), 1))
  var bounds = bucket_starts(unsorted.keys, shift)
  var keys = List.filled(count, Key(0)), places = List.filled(count, Place(0))
  old_places = unsorted.places[..count]
  proof each_gets_its_own_target(unsorted.keys, shift)
  for at, key in unsorted.keys {
    invariant every bucket in -1..bounds.size - 1 {
      bounds[bucket + 1] == next_free(unsorted.keys, shift, bucket, at)
    }

    invariant every earlier in 0..at {
      to = target(unsorted.keys, shift, earlier)
      keys.get(to) == unsorted.keys[earlier] and places.get(to) == old_places[earlier]
    }

    to = bounds[Int(key >> shift) + 1]
    prove to == target(unsorted.keys, shift, at)
    bounds[Int(key >> shift) + 1] = to + 1
    (keys[to], places[to]) = (key, old_places[at])
  }

  prove every at, key in unsorted.keys {
    is_in_bucket(bounds, Int(key >> shift), target(unsorted.keys, shift, at))
  } by {
    target_is_in_its_bucket(unsorted.keys, shift, at)
  }

  Buckets { size, mentions: Mentions { keys, places }, bounds, shift }
}

// Returns a zero, and then where each bucket starts.
inline fn bucket_starts(keys: [Key], shift: Shift) -> List<u16> {
  claim every at, start in result { start == count_below(keys, shift, at - 1) }
  claim every key in keys { (key >> shift) + 2 < result.size }

  var bounds = List.filled((1 << (64 - shift)) + 2, u16(0))
  for done, key in keys {
    // Each bucket's count is kept two places on, so the running total below gives the next start.
    invariant every at, count in bounds { count == count_in(keys, shift, at - 2, done) }

    bounds[Int(key >> shift) + 2] += 1
  }

  for done in 1..bounds.size {
    invariant every at, count in bounds {
      count
        == if at < done {
          count_below(keys, shift, at - 1)
        } else {
          count_in(keys, shift, at - 2, keys.size)
        }
    }

    bounds[done] += bounds[done - 1]
  }

  bounds
}

// Starts loading what `find` will read.
pub inline fn Buckets.prefetch(self, key: Key) {
  start = @bounds[Int(key >> @shift)]
  @mentions.keys.prefetch(start)
  @mentions.places.prefetch(start)
}

pub inline fn Buckets.has(self, key: Key) -> Bool {
  claim result == @mentions.keys.has(key)

  bucket = Int(key >> @shift)
  @mentions.keys[@bounds[bucket]..@bounds[bucket + 1]].has(key)
}

// Returns the documents that have the word.
pub fn Buckets.find(self, key: Key) -> Found {
  claim every place: Place { bitmaps.holds(result, place) == @mentions.has(key, place) }

  var found: Found = [0; capacity / 64]
  bucket = Int(key >> @shift)
  for at in @bounds[bucket]..@bounds[bucket + 1] {
    invariant every seen: Place {
      bitmaps.holds(found, seen)
        == any earlier in Int(@bounds[bucket])..Int(at) { @mentions.is_at(earlier, key, seen) }
    }

    place = @mentions.places[at]
    found[place / 64] |= u64(@mentions.keys[at] == key) << (place % 64)
  }

  found
}

spec fn is_in_bucket(bounds: [u16], bucket: Int, at: Int) -> Bool {
  0 <= bucket < bounds.size - 1 and bounds[bucket] <= at < bounds[bucket + 1]
}
