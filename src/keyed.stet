// Lists of numbers that are in order of a key.

pub data Keyed { key: u64 = 0, value: Int = 0 }

// These convert between an Int and a key, and keep their order.
pub inline fn key_of(number: Int) -> u64 { u64.wrap(number) ^ (1 << 63) }
pub inline fn number_of(key: u64) -> Int { Int.wrap(key ^ (1 << 63)) }

// Keeps the order of items whose keys are equal.
pub fn sort(edit items: [Keyed]) { items.sort_by_int(item => number_of(item.key)) }

// Like `sort`, for items that are already in sorted runs. `bounds` has where each run starts, and
// then where the last ends. It's used up, and `spare` is only scratch space.
pub fn merge_runs(edit items: List<Keyed>, edit bounds: List<Int>, edit spare: List<Keyed>) {
  spare.grow_to(items.size, Keyed {})
  while bounds.size > 2 {
    runs = bounds.size - 1
    for run in 0..runs by 2 {
      end = bounds[min(run + 2, runs)]
      merge_two(
        items[bounds[run]..end],
        bounds[run + 1] - bounds[run],
        edit spare[bounds[run]..end],
      )
      bounds[run / 2] = bounds[run]
    }

    bounds[runs.ceil_div(2)] = bounds[runs]
    bounds.truncate(runs.ceil_div(2) + 1)
    swap(edit items, edit spare)
  }
}

// Merges items[..middle] and items[middle..]. No branch depends on a key, so each step waits for
// the one before, and working from both ends at once nearly doubles the speed.
fn merge_two(items: [Keyed], middle: Size, edit out: [Keyed]) {
  require middle <= items.size, out.size == items.size

  var left = 0, right = middle, last_left = middle - 1, last_right = items.size - 1
  var front = 0, back = items.size - 1
  loop {
    ahead = min(middle - left, items.size - right)
    behind = min(last_left + 1, last_right + 1 - middle)
    steps = min(min(ahead, behind), (back + 1 - front) / 2)
    if steps <= 0 { break }
    for step in 0..steps {
      right_is_first = items[right].key < items[left].key
      out[front + step] = items[if right_is_first { right } else { left }]
      right += Int(right_is_first)
      left += Int(not right_is_first)

      left_is_last = items[last_right].key < items[last_left].key
      out[back - step] = items[if left_is_last { last_left } else { last_right }]
      last_left -= Int(left_is_last)
      last_right -= Int(not left_is_last)
    }

    (front, back) = (front + steps, back - steps)
  }

  // One of the runs is used up, or there's only one item left.
  rest = if left <= last_left { items[left..last_left + 1] } else { items[right..last_right + 1] }
  out[front..back + 1].copy_from(rest)
}

// Returns the position of the first item whose key is at least `key`, or the list's size. It's
// quickest if the keys are spread evenly, and is a binary search at worst.
pub fn position(items: [Keyed], key: u64) -> Int {
  if items.is_empty() { return 0 }
  position_near(items, key, guess(items, key))
}

// Starts loading what `position` will read. It has no branch that waits for memory, so several
// calls overlap.
pub inline fn prefetch(items: [Keyed], key: u64) {
  if items.is_empty() { return }
  at = guess(items, key)
  items.prefetch(at - 3)
  items.prefetch(at + 3)
}

// Each step moves by as many places as evenly spread keys would put between the two.
inline fn guess(items: [Keyed], key: u64) -> Int {
  size = u64(items.size)
  even = Int(key.mul_high(size))
  var at = even
  for _ in 0..2 {
    at = (at + even - Int(items[at].key.mul_high(size))).clamp(0, items.size - 1)
  }

  at
}

fn position_near(items: [Keyed], key: u64, start: Int) -> Int {
  var reach = 4
  loop {
    (low, high) = (max(start - reach, 0), min(start + reach, items.size))
    if (low == 0 or items[low].key < key) and (high == items.size or items[high - 1].key >= key) {
      return low + items[low..high].partition_point(item => item.key < key)
    }

    reach *= 4
  }
}
