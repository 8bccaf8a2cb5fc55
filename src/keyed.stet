// Lists of numbers that are in order of a key.

pub data Keyed { key: u64 = 0, value: Int = 0 }

// These convert between an Int and a key, and keep their order.
pub inline fn key_of(number: Int) -> u64 { u64.wrap(number) ^ (1 << 63) }
pub inline fn number_of(key: u64) -> Int { Int.wrap(key ^ (1 << 63)) }

// Keeps the order of items whose keys are equal.
pub fn sort(edit items: [Keyed]) { items.sort_by_int(item => number_of(item.key)) }

// Like `sort`, for items that are already in sorted runs. `bounds` has where each run starts, and
// then where the last ends. It's used up, and `spare` is only scratch space.
pub fn merge_runs(edit items: List<Keyed>, edit bounds: List<Int>, edit spare: List<Keyed>) {
  spare.grow_to(items.size, Keyed {})
  while bounds.size > 2 {
    runs = bounds.size - 1
    for run in 0..runs by 2 {
      end = bounds[min(run + 2, runs)]
      merge_two(
        items[bounds[run]..end],
        bounds[run + 1] - bounds[run],
        edit spare[bounds[run]..end],
      )
      bounds[run / 2] = bounds[run]
    }

    bounds[runs.ceil_div(2)] = bounds[runs]
    bounds.truncate(runs.ceil_div(2) + 1)
    swap(edit items, edit spare)
  }
}

// Merges items[..middle] and items[middle..]. No branch depends on a key, so each step waits for
// the one before, and working from both ends at once nearly doubles the speed.
fn merge_two(items: [Keyed], middle: Size, edit out: [Keyed]) {
  require middle <= items.size, out.size == items.size

  var left = 0, right = middle, last_left = middle - 1, last_right = items.size - 1
  var front = 0, back = items.size - 1
  loop {
    ahead = min(middle - left, items.size - right)
    behind = min(last_left + 1, last_right + 1 - middle)
    steps = min(min(ahead, behind), (back + 1 - front) / 2)
    if steps <= 0 { break }
    for step in 0..steps {
      right_is_first = items[right].key < items[left].key
      out[front + step] = items[if right_is_first { right } else { left }]
      right += Int(right_is_first)
      left += Int(not right_is_first)

      left_is_last = items[last_right].key < items[last_left].key
      out[back - step] = items[if left_is_last { last_left } else { last_right }]
      last_left -= Int(left_is_last)
      last_right -= Int(not left_is_last)
    }

    (front, back) = (front + steps, back - steps)
  }

  // One of the runs is used up, or there's only one item left.
  rest = if left <= last_left { items[left..last_left + 1] } else { items[right..last_right + 1] }
  out[front..back + 1].copy_from(rest)
}

// Returns the position of the first item whose key is at least `key`, or the list's size. It's
// quickest if that's near `guess`, and is about a binary search at worst.
pub inline fn position(items: [Keyed], key: u64, guess: Int) -> Int {
  low = (guess - 4).clamp(0, max(items.size - 8, 0))
  if low + 8 <= items.size {
    window = items[low..low + 8]
    var below = 0
    for at in 0..8 { below += Int(window[at].key < key) }
    if 0 < below < 8 { return low + below }
  }

  position_far(items, key, low)
}

fn position_far(items: [Keyed], key: u64, start: Int) -> Int {
  var reach = 16
  loop {
    (low, high) = (max(start - reach, 0), min(start + reach, items.size))
    if (low == 0 or items[low].key < key) and (high == items.size or items[high - 1].key >= key) {
      return low + items[low..high].partition_point(item => item.key < key)
    }

    reach *= 4
  }
}

// Guesses where a key is in a list whose keys are spread evenly. It's a small fraction of the
// list's size, so it stays in the cache when the list doesn't.
pub type Guide {
  // At even steps through the keys, how far the list is from where an even spread would put it.
  drifts: List<i16> = [],
}

const items_per_step = 16

// This one needs no work to make, but reads the list once more for each guess.
pub fn Guide.rough() -> Guide { Guide {} }

pub fn Guide.of(items: [Keyed]) -> Guide {
  var drifts = List.filled(items.size / items_per_step + 2, i16(0))
  for at, item in items {
    step = Int(item.key.mul_high(u64(items.size))) / items_per_step + 1
    drifts[step] = i16.wrap(at + 1 - step * items_per_step)  // A wrong guess only costs time.
  }

  Guide { drifts }
}

// It has no branch that waits for memory, so several calls overlap.
pub inline fn Guide.guess(self, items: [Keyed], key: u64) -> Int {
  size = u64(items.size)
  even = Int(key.mul_high(size))
  if items.is_empty() { return 0 }
  if @drifts.is_empty() { return even + even - Int(items[even].key.mul_high(size)) }

  (step, past) = (even / items_per_step, even % items_per_step)
  even
    + (Int(@drifts[step]) * (items_per_step - past) + Int(@drifts[step + 1]) * past)
      / items_per_step
}
