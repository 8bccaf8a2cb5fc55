import random

test "merging runs is a stable sort" (runs: List<List<u8>>, spare_size: u8) {
  var items = List<Keyed>(), bounds: List<Int> = [0]
  for run in runs {
    for key in run.sorted() { items.push(Keyed { key: u64(key) << 56, value: items.size }) }
    bounds.push(items.size)
  }

  expected = items.sorted_by(item => item.key)
  var sorted = copy items, spare = List.filled(spare_size, Keyed {})
  sort(edit sorted)
  merge_runs(edit items, edit bounds, edit spare)
  expect items[..expected.size] == expected and sorted == expected
}

fn expect_every_position(keys: [u64]) {
  items = keys.sorted().map(key => Keyed { key })
  for key in keys.flat_map(key => [key -% 1, key, key +% 1]) + [0, u64.max_value()] {
    for guess in [
      Guide.of(items).guess(items, key),
      Guide.rough().guess(items, key),
      -9,
      0,
      items.size + 9,
    ] {
      expect position(items, key, guess) == items.count(item => item.key < key)
    }
  }
}

test "a key's position is found" (keys: List<u64>) { expect_every_position(keys) }

test "a key's position is found however unevenly the keys are spread" {
  lowest = each(u64(0), 1 << 63, u64.max_value() - 300)
  expect_every_position(List.filled_by(150, n => lowest + u64(n)) + [5, 5, u64.max_value()])
}

test "a guide's guesses are close" {
  var rng = random.new(1)
  var items = List.filled_by(30_000, _ => Keyed { key: u64(rng.below(1 << 32)) << 32 })
  sort(edit items)
  guide = Guide.of(items)
  var misses = 0
  for at, item in items { misses += Int((guide.guess(items, item.key) - at).abs() > 3) }
  expect misses < items.size / 10
}
