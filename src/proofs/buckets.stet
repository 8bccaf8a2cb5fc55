// Why the counting sort gives each mention a place of its own, in its bucket.
part of buckets

spec fn count_below(keys: [Key], shift: Shift, bucket: Int) -> Int {
  keys.count(key => Int(key >> shift) < bucket)
}

// How many of the keys before `end` are in the bucket.
spec fn count_in(keys: [Key], shift: Shift, bucket: Int, end: Int) -> Int {
  keys[..end.clamp(0, keys.size)].count(key => Int(key >> shift) == bucket)
}

spec fn next_free(keys: [Key], shift: Shift, bucket: Int, done: Int) -> Int {
  count_below(keys, shift, bucket) + count_in(keys, shift, bucket, done)
}

// Where the sort puts the key at `at`.
spec fn target(keys: [Key], shift: Shift, at: Int) -> Int {
  next_free(keys, shift, Int((keys.get(at) else 0) >> shift), at)
}

proof fn target_is_in_its_bucket(keys: [Key], shift: Shift, at: Int) {
  require 0 <= at < keys.size

  bucket = Int(keys[at] >> shift)
  claim count_below(keys, shift, bucket)
    <= target(keys, shift, at)
    < count_below(keys, shift, bucket + 1)
  claim next_free(keys, shift, bucket - 1, keys.size) == count_below(keys, shift, bucket)
  claim next_free(keys, shift, bucket, keys.size) == count_below(keys, shift, bucket + 1)
}

proof fn targets_differ(keys: [Key], shift: Shift, earlier: Int, later: Int) {
  require 0 <= earlier < later < keys.size

  claim target(keys, shift, earlier) != target(keys, shift, later)

  (one, other) = (Int(keys[earlier] >> shift), Int(keys[later] >> shift))
  target_is_in_its_bucket(keys, shift, earlier)
  target_is_in_its_bucket(keys, shift, later)
  prove count_in(keys, shift, one, earlier) < count_in(keys, shift, one, later)

  prove if other < one {
    count_below(keys, shift, other + 1) <= count_below(keys, shift, one)
  }
}

proof fn each_gets_its_own_target(keys: [Key], shift: Shift) {
  claim every at in 0..keys.size {
    every earlier in 0..at { target(keys, shift, earlier) != target(keys, shift, at) }
  }

  claim every to in 0..keys.size {
    any at in 0..keys.size { target(keys, shift, at) == to }
  }

  prove every at in 0..keys.size {
    every earlier in 0..at { target(keys, shift, earlier) != target(keys, shift, at) }
  } by {
    targets_differ(keys, shift, earlier, at)
  }

  prove every at in 0..keys.size { 0 <= target(keys, shift, at) < keys.size } by {
    target_is_in_its_bucket(keys, shift, at)
  }

  pigeonhole_in_range(range_list(0, keys.size), at => target(keys, shift, at), 0, keys.size)
}
