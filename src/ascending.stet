// Searches in lists of numbers that ascend, and have none twice.

// Calls `found` with the position in `a` and in `b` of each number that's in both, in order. The
// time depends mostly on the shorter list.
pub fn each_shared<T: Ordered + Plain>(a: [T], b: [T], found: fn(Int, Int)) {
  var in_a = 0, in_b = 0
  while in_a < a.size and in_b < b.size {
    if a[in_a] < b[in_b] {
      in_a = seek(a, in_a + 1, b[in_b])
    } else if b[in_b] < a[in_a] {
      in_b = seek(b, in_b + 1, a[in_a])
    } else {
      found(in_a, in_b)
      in_a += 1
      in_b += 1
    }
  }
}

// Returns the first position from `start` on whose number is at least `wanted`, or the list's size.
// Its strides double, so a number that's near is found sooner than by a binary search.
fn seek<T: Ordered + Plain>(numbers: [T], start: Int, wanted: T) -> Int {
  var low = start, high = start, stride = 1
  while high < numbers.size and numbers[high] < wanted {
    low = high + 1
    high += stride
    stride *= 2
  }

  low + numbers[low..min(high, numbers.size)].partition_point(number => number < wanted)
}
