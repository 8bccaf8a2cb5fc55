// Why merging from both ends, a pair of runs at a time, sorts the items and loses none.
part of keyed

// The plain merge, which takes the last item of either run.
spec fn merged(left: [Keyed], right: [Keyed]) -> [Keyed] {
  decreases left.size + right.size
  claim result.size == left.size + right.size

  if left.size == 0 or right.size == 0 { return left + right }
  if right[right.size - 1].key < left[left.size - 1].key {
    merged(left[..left.size - 1], right) + [left[left.size - 1]]
  } else {
    merged(left, right[..right.size - 1]) + [right[right.size - 1]]
  }
}

spec fn are_runs(items: [Keyed], middle: Int) -> Bool {
  is_in_order(items, 0, middle) and is_in_order(items, middle, items.size)
}

// Whether a merge takes all that's before `left` and `right` in their runs before any of the rest.
spec fn is_cut(items: [Keyed], middle: Int, left: Int, right: Int) -> Bool {
  0 <= left <= middle <= right <= items.size
    and (left == 0 or right == items.size or items[left - 1].key <= items[right].key)
    and (right == middle or left == middle or items[right - 1].key < items[left].key)
}

spec fn is_front(items: [Keyed], middle: Int, left: Int, right: Int, front: [Keyed]) -> Bool {
  is_cut(items, middle, left, right) and front == merged(items[..left], items[middle..right])
}

spec fn is_back(items: [Keyed], middle: Int, left: Int, right: Int, back: [Keyed]) -> Bool {
  is_cut(items, middle, left, right)
    and merged(items[..left], items[middle..right]) + back
      == merged(items[..middle], items[middle..])
}

spec fn pair_start(bounds: [Int], pair: Int) -> Int {
  bounds.get(min(2 * pair, bounds.size - 1)) else 0
}

proof fn front_step(items: [Keyed], middle: Int, left: Int, right: Int, front: [Keyed]) {
  require are_runs(items, middle),
    is_front(items, middle, left, right, front),
    left < middle,
    right < items.size

  claim if items[right].key < items[left].key {
    is_front(items, middle, left, right + 1, front + [items[right]])
  } else {
    is_front(items, middle, left + 1, right, front + [items[left]])
  }
}

proof fn back_step(items: [Keyed], middle: Int, left: Int, right: Int, back: [Keyed]) {
  require are_runs(items, middle),
    is_back(items, middle, left, right, back),
    left > 0,
    right > middle

  claim if items[right - 1].key < items[left - 1].key {
    is_back(items, middle, left - 1, right, [items[left - 1]] + back)
  } else {
    is_back(items, middle, left, right - 1, [items[right - 1]] + back)
  }
}

proof fn ends_meet(
  items: [Keyed],
  middle: Int,
  left: Int,
  right: Int,
  left_end: Int,
  right_end: Int,
) {
  require are_runs(items, middle), is_cut(items, middle, left, right)
  require 0 <= left_end <= middle <= right_end <= items.size
  decreases left_end + right_end

  claim if (left == left_end and right <= right_end) or (right == right_end and left <= left_end) {
    merged(items[..left_end], items[middle..right_end])
      == merged(items[..left], items[middle..right])
        + items[left..left_end]
        + items[right..right_end]
  }

  if left < left_end {
    ends_meet(items, middle, left, right, left_end - 1, right_end)
  }

  if right < right_end {
    ends_meet(items, middle, left, right, left_end, right_end - 1)
  }
}

proof fn merging_keeps_the_items(left: [Keyed], right: [Keyed]) {
  decreases left.size + right.size
  claim is_permutation(merged(left, right), left + right)

  if left.size > 0 and right.size > 0 {
    merging_keeps_the_items(left[..left.size - 1], right)
    merging_keeps_the_items(left, right[..right.size - 1])
  }
}

proof fn merging_keeps_the_order(left: [Keyed], right: [Keyed]) {
  require is_in_order(left, 0, left.size), is_in_order(right, 0, right.size)
  decreases left.size + right.size
  claim is_in_order(merged(left, right), 0, left.size + right.size)

  if left.size > 0 and right.size > 0 {
    merging_keeps_the_order(left[..left.size - 1], right)
    merging_keeps_the_order(left, right[..right.size - 1])
  }
}

proof fn permutations_join(a: [Keyed], b: [Keyed], middle: Int, end: Int) {
  require 0 <= middle <= end <= min(a.size, b.size)
  require is_permutation(a[..middle], b[..middle]), is_permutation(a[middle..end], b[middle..end])

  claim is_permutation(a[..end], b[..end])
}
