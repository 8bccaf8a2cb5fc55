// Lists of numbers that are in order of a key.

part proofs/keyed

pub data Keyed { key: u64 = 0, value: Int = 0 }

// These convert between an Int and a key, and keep their order.
pub inline fn key_of(number: Int) -> u64 {
  claim result == number + (1 << 63)

  u64.wrap(number) ^ (1 << 63)
}

pub inline fn number_of(key: u64) -> Int {
  claim key == result + (1 << 63)

  Int.wrap(key ^ (1 << 63))
}

// Keeps the order of items whose keys are equal.
pub fn sort(edit items: [Keyed]) {
  claim is_in_order(items, 0, items.size) and is_permutation(items, old items)

  items.sort_by_int(item => number_of(item.key))
}

// Returns the `bounds` for `merge_runs`.
pub inline fn find_runs(items: [Keyed]) -> List<Int> {
  claim has_runs(items, result) and result.last() == items.size

  var bounds: List<Int> = [0]
  for at in 1..items.size {
    invariant has_runs(items, bounds)
      and is_in_order(items, bounds[bounds.size - 1], min(at, items.size))

    if items[at].key < items[at - 1].key { bounds.push(at) }
  }

  bounds.push(items.size)
  bounds
}

// Like `sort`, for items that are already in sorted runs. `bounds` has where each run starts, and
// then where the last ends. It's used up, and `spare` is only scratch space.
pub fn merge_runs(edit items: List<Keyed>, edit bounds: List<Int>, edit spare: List<Keyed>) {
  spec size = (old bounds).last() else 0
  spec had_runs = has_runs(old items, old bounds)

  claim if had_runs {
    is_in_order(items, 0, size) and is_permutation(items[..size], (old items)[..size])
  }

  spare.grow_to(items.size, Keyed {})
  while bounds.size > 2 {
    invariant if had_runs {
      has_runs(items, bounds) and bounds.last() == size and size <= spare.size
    }

    merge_pairs(items, edit bounds, edit spare)
    swap(edit items, edit spare)
  }
}

// Merges each pair of runs into one run of `out`.
inline fn merge_pairs(items: [Keyed], edit bounds: List<Int>, edit out: [Keyed]) {
  spec size = (old bounds).last() else 0
  spec had_runs = has_runs(items, old bounds) and size <= old out.size

  claim if had_runs { has_runs(out, bounds) and bounds.last() == size }
  claim if had_runs { is_permutation(out[..size], items[..size]) }

  runs = bounds.size - 1
  pairs = runs.ceil_div(2)
  for pair in 0..pairs {
    spec done = pair_start(old bounds, pair)

    invariant bounds.size == runs + 1 and every at, bound in bounds {
      bound == if at < pair { pair_start(old bounds, at) } else { (old bounds)[at] }
    }

    invariant if had_runs { is_permutation(out[..done], items[..done]) }
    invariant if had_runs {
      every at in 0..pair {
        is_in_order(out, pair_start(old bounds, at), pair_start(old bounds, at + 1))
      }
    }

    (start, middle, end) = (bounds[2 * pair], bounds[2 * pair + 1], bounds[min(2 * pair + 2, runs)])
    spec before = out
    merge_two(items[start..end], middle - start, edit out[start..end])
    proof if had_runs {
      prove out[..start] == before[..start] and is_in_order(out, start, end)
      permutations_join(out, items, start, end)
    }

    bounds[pair] = start
  }

  bounds[pairs] = bounds[runs]
  bounds.truncate(pairs + 1)
}

// Merges items[..middle] and items[middle..]. No branch depends on a key, so each step waits for
// the one before, and working from both ends at once nearly doubles the speed.
fn merge_two(items: [Keyed], middle: Size, edit out: [Keyed]) {
  require middle <= items.size, out.size == items.size
  claim if are_runs(items, middle) { out == merged(items[..middle], items[middle..]) }
  claim if are_runs(items, middle) {
    is_in_order(out, 0, out.size) and is_permutation(out, items)
  } by {
    merging_keeps_the_items(items[..middle], items[middle..])
    merging_keeps_the_order(items[..middle], items[middle..])
  }

  var left = 0, right = middle, last_left = middle - 1, last_right = items.size - 1
  var front = 0, back = items.size - 1
  loop {
    invariant 0 <= left <= middle <= right <= items.size and front == left + right - middle
    invariant -1 <= last_left < middle <= last_right + 1 <= items.size
      and back == last_left + last_right + 1 - middle
    invariant front <= back + 1
    invariant if are_runs(items, middle) { is_front(items, middle, left, right, out[..front]) }
    invariant if are_runs(items, middle) {
      is_back(items, middle, last_left + 1, last_right + 1, out[back + 1..])
    }

    ahead = min(middle - left, items.size - right)
    behind = min(last_left + 1, last_right + 1 - middle)
    steps = min(min(ahead, behind), (back + 1 - front) / 2)
    if steps <= 0 { break }
    for step in 0..steps {
      invariant 0 <= left <= middle - (steps - step)
        and middle <= right <= items.size - (steps - step)
        and front + step == left + right - middle
      invariant steps - step - 1 <= last_left < middle
        and middle + steps - step <= last_right + 1 <= items.size
        and back - step == last_left + last_right + 1 - middle
      invariant if are_runs(items, middle) {
        is_front(items, middle, left, right, out[..front + step])
      }

      invariant if are_runs(items, middle) {
        is_back(items, middle, last_left + 1, last_right + 1, out[back + 1 - step..])
      }

      proof if are_runs(items, middle) {
        front_step(items, middle, left, right, out[..front + step])
        back_step(items, middle, last_left + 1, last_right + 1, out[back + 1 - step..])
      }

      right_is_first = items[right].key < items[left].key
      out[front + step] = items[if right_is_first { right } else { left }]
      right += Int(right_is_first)
      left += Int(not right_is_first)

      left_is_last = items[last_right].key < items[last_left].key
      out[back - step] = items[if left_is_last { last_left } else { last_right }]
      last_left -= Int(left_is_last)
      last_right -= Int(not left_is_last)
    }

    (front, back) = (front + steps, back - steps)
  }

  // One of the runs is used up, or there's only one item left.
  rest = if left <= last_left { items[left..last_left + 1] } else { items[right..last_right + 1] }
  proof if are_runs(items, middle) {
    ends_meet(items, middle, left, right, last_left + 1, last_right + 1)
  }

  out[front..back + 1].copy_from(rest)
}

// Returns the position of the first item whose key is at least `key`, or the list's size. It's
// quickest if that's near `guess`, and is about a binary search at worst.
pub inline fn position(items: [Keyed], key: u64, guess: Int) -> Int {
  claim 0 <= result <= items.size
  claim if is_in_order(items, 0, items.size) { is_position(items, key, result) }

  low = (guess - 4).clamp(0, max(items.size - 8, 0))
  if low + 8 <= items.size {
    window = items[low..low + 8]
    var below = 0
    for at in 0..8 { below += Int(window[at].key < key) }
    if 0 < below < 8 { return low + below }
  }

  position_far(items, key, low)
}

fn position_far(items: [Keyed], key: u64, start: Int) -> Int {
  claim 0 <= result <= items.size
  claim if is_in_order(items, 0, items.size) { is_position(items, key, result) }

  var reach = 16
  loop {
    (low, high) = (max(start - reach, 0), min(start + reach, items.size))
    if (low == 0 or items[low].key < key) and (high == items.size or items[high - 1].key >= key) {
      return low + items[low..high].partition_point(item => item.key < key)
    }

    reach *= 4
  }
}

// Guesses where a key is in a list whose keys are spread evenly. It's a small fraction of the
// list's size, so it stays in the cache when the list doesn't.
pub type Guide {
  // At even steps through the keys, how far the list is from where an even spread would put it.
  drifts: List<i16> = [],
}

const items_per_step = 16

// This one needs no work to make, but reads the list once more for each guess.
pub fn Guide.rough() -> Guide { Guide {} }

pub fn Guide.of(items: [Keyed]) -> Guide {
  var drifts = List.filled(items.size / items_per_step + 2, i16(0))
  for at, item in items {
    step = Int(item.key.mul_high(u64(items.size))) / items_per_step + 1
    drifts[step] = i16.wrap(at + 1 - step * items_per_step)  // A wrong guess only costs time.
  }

  Guide { drifts }
}

// It has no branch that waits for memory, so several calls overlap.
pub inline fn Guide.guess(self, items: [Keyed], key: u64) -> Int {
  size = u64(items.size)
  even = Int(key.mul_high(size))
  if items.is_empty() { return 0 }
  if @drifts.is_empty() { return even + even - Int(items[even].key.mul_high(size)) }

  (step, past) = (even / items_per_step, even % items_per_step)
  even
    + (Int(@drifts[step]) * (items_per_step - past) + Int(@drifts[step + 1]) * past)
      / items_per_step
}

// Whether the keys of items[start..end] never go down.
pub spec fn is_in_order(items: [Keyed], start: Int, end: Int) -> Bool {
  0 <= start <= end <= items.size and every later in start..end {
    every earlier in start..later { items[earlier].key <= items[later].key }
  }
}

spec fn is_position(items: [Keyed], key: u64, position: Int) -> Bool {
  every at, item in items { (item.key < key) == (at < position) }
}

pub spec fn has_runs(items: [Keyed], bounds: [Int]) -> Bool {
  bounds.first() == 0
    and (every later, bound in bounds {
      bound <= items.size and every earlier in 0..later { bounds[earlier] <= bound }
    })
    and every run in 0..bounds.size - 1 { is_in_order(items, bounds[run], bounds[run + 1]) }
}
