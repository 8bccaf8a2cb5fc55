// Searches in lists of numbers that ascend, and have none twice.
import masks

const block_size = 16

// Keeps only the numbers that are also in `others`, which should be the longer list. Each is
// compared with a whole block at once, and no branch depends on whether it was found.
pub simd fn retain_shared(edit numbers: List<u16>, others: [u16]) {
  var kept = 0, start = 0
  for at in 0..numbers.size {
    number = numbers[at]
    if start + block_size <= others.size and others[start + block_size - 1] < number {
      start = seek_block(others, start + block_size, number)
    }

    numbers[kept] = number
    if start + block_size <= others.size {
      block = others[start..start + block_size]
      kept += Int(masks.bitmask_x16(lane => block[lane] == number) != 0)
    } else {
      kept += Int(others[start..].has(number))
    }
  }

  numbers.truncate(kept)
}

// Like `seek`, but it may stop up to a block short.
inline fn seek_block(numbers: [u16], start: Int, wanted: u16) -> Int {
  var at = start
  for _ in 0..8 {
    if at + block_size > numbers.size or numbers[at + block_size - 1] >= wanted { return at }
    at += block_size
  }

  seek(numbers, at, wanted)
}

// Returns the first position from `start` on whose number is at least `wanted`, or the list's size.
// Its strides double, so a number that's near is found sooner than by a binary search.
pub fn seek<T: Ordered + Plain>(numbers: [T], start: Int, wanted: T) -> Int {
  var low = start, high = start, stride = 1
  while high < numbers.size and numbers[high] < wanted {
    low = high + 1
    high += stride
    stride *= 2
  }

  low + numbers[low..min(high, numbers.size)].partition_point(number => number < wanted)
}

// A binary search that has no branch on the numbers, so several calls overlap.
pub inline fn has(numbers: [u16], wanted: u16) -> Bool {
  require not numbers.is_empty()

  var low = 0, size = numbers.size
  while size > 1 {
    half = size / 2
    low += half * Int(numbers[low + half] <= wanted)
    size -= half
  }

  numbers[low] == wanted
}
